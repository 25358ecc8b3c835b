import ./helpers { at }

fn rain_for(edit weather: Weather, minutes: Size) -> Water {
  var water = Water()
  for minute in 0..minutes {
    weather.step()
    weather.rain(edit water, minute)
  }

  water
}

test "a held storm stays put, and rains hardest at its heart" {
  var weather = Weather()
  weather.hold(vec2(20.5, 12.5), :cloudburst)
  _ = rain_for(edit weather, 1000)
  water = rain_for(edit weather, 100)
  expect water.plots[at(20, 12)] == 1200
  expect 0 < water.plots[at(20, 17)] < 300 and water.plots[at(20, 18)] == 0
}

test "rain on the sea, the canal and the dikes is all counted" {
  var inland = Weather(), coastal = Weather()
  inland.hold(vec2(20, 12), :shower)
  coastal.hold(vec2(7, 4), :shower)
  (on_land, on_coast) = (rain_for(edit inland, 400), rain_for(edit coastal, 400))
  expect (on_land.fallen - on_coast.fallen).abs() < on_land.fallen / 50
  expect on_coast.sea > 0 and on_coast.canal > 0 and on_land.sea + on_land.canal == 0
  expect land.all_plots().all(plot => land.depth(plot) > 0 or on_coast.plots[plot] == 0)
}

test "a released storm rains itself out, and another comes only if the weather is wild" {
  var weather = Weather { is_wild: each(false, true) }
  weather.hold(vec2(20, 12), :gale)
  weather.release()
  _ = rain_for(edit weather, minutes_after_release)
  expect weather.storm is none
  _ = rain_for(edit weather, calm_minutes)
  expect (weather.storm is not none) == weather.is_wild
}

test "the forecast comes true, to within a fiftieth, if the storm is left alone" {
  var weather = Weather()
  weather.hold(vec2(10, 7), :gale)
  _ = rain_for(edit weather, 50)
  weather.release()
  forecast = weather.forecast(200)
  water = rain_for(edit weather, 200)
  expect (forecast.plots.sum() - water.plots.sum()).abs() < water.plots.sum() / 50
  expect (forecast.canal - water.canal).abs() < water.canal / 50
}
