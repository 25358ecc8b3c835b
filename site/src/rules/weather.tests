import random as generators
import ./helpers { at, calm_polder, pour, run_for }
import ./model
import ./tide
import ./water { sluice_per_minute }

fn rain_for(edit weather: Weather, minutes: Size) -> Water {
  var water = Water()
  for minute in 0..minutes {
    weather.step()
    weather.rain(edit water, minute)
  }

  water
}

test "a held storm stays put, and rains hardest at its heart" {
  var weather = Weather()
  weather.hold(vec2(20.5, 12.5), :cloudburst)
  _ = rain_for(edit weather, 1000)
  water = rain_for(edit weather, 100)
  expect water.plots[at(20, 12)] == 1200
  expect 0 < water.plots[at(20, 17)] < 300 and water.plots[at(20, 18)] == 0
}

test "rain on the sea, the canal and the dikes is all counted" {
  var inland = Weather(), coastal = Weather()
  inland.hold(vec2(20, 12), :shower)
  coastal.hold(vec2(7, 4), :shower)
  (on_land, on_coast) = (rain_for(edit inland, 400), rain_for(edit coastal, 400))
  expect (on_land.fallen - on_coast.fallen).abs() < on_land.fallen / 50
  expect on_coast.sea > 0 and on_coast.canal > 0 and on_land.sea + on_land.canal == 0
  expect land.all_plots().all(plot => land.depth(plot) > 0 or on_coast.plots[plot] == 0)
}

test "a released storm rains itself out, and another comes only if the weather is wild" {
  var weather = Weather { is_wild: each(false, true) }
  weather.hold(vec2(20, 12), :gale)
  weather.release()
  _ = rain_for(edit weather, minutes_after_release)
  expect weather.storm is none
  _ = rain_for(edit weather, calm_minutes)
  expect (weather.storm is not none) == weather.is_wild
}

test "the forecast comes true, to within a fiftieth, if the storm is left alone" {
  var weather = Weather()
  weather.hold(vec2(10, 7), :gale)
  _ = rain_for(edit weather, 50)
  weather.release()
  forecast = weather.forecast(200)
  water = rain_for(edit weather, 200)
  expect (forecast.plots.sum() - water.plots.sum()).abs() < water.plots.sum() / 50
  expect (forecast.canal - water.canal).abs() < water.canal / 50
}

// A storm of any force and age, which the wind has brought or the player has dragged anywhere.
fn some_weather(seed: u32) -> Weather {
  var rng = generators.new(seed)
  var weather = Weather { storm_count: rng.below(100) }
  for _ in 0..=rng.below(1100) { weather.step() }
  if rng.chance(0.4) { return weather }

  if rng.chance(0.5) { weather = Weather() }
  place = vec2(F32(rng.float() * 44 - 2), F32(rng.float() * 23 - 2))
  weather.hold(place, Force.all[rng.below(3)])
  for _ in 0..rng.below(40) { weather.step() }
  if rng.chance(0.5) {
    weather.release()
    for _ in 0..rng.below(minutes_after_release) { weather.step() }
  }

  weather
}

// Rain comes in whole units by chance, so the forecast may be out by `slack` and a fiftieth. It
// may also be up to a third too high for a storm that's still gathering, which is the safe side.
fn is_near(expected: Int, fell: Int, slack: Int, is_gathering: Bool) -> Bool {
  margin = slack + fell / 50
  fell - margin <= expected <= fell + margin + if is_gathering { expected / 4 } else { 0 }
}

fn expect_true_forecast(weather: Weather, minute: Size, minutes: Size) {
  (forecast, fell) = (weather.forecast(minutes), model.rain_to_come(weather, minute, minutes))
  is_gathering = (weather.storm?.age else 0) < 20
  for plot in land.all_plots() {
    expect is_near(forecast.plots[plot], fell.plots[plot], 45, is_gathering)
  }

  expect is_near(forecast.canal, fell.canal, 45, is_gathering)
}

test "the forecast comes true on every plot and on the canal, for any storm" (
  seed: u32,
  minute: u32,
) {
  set_time_limit(120s)
  expect_true_forecast(some_weather(seed), minute, tide.minutes_to_next_low(minute))
}

// The canal is where an error adds up most, and a near low tide leaves the least margin for it.
test "the forecast comes true at every minute of a cloudburst on the canal, however far it looks" {
  set_time_limit(120s)
  minutes = each(1, 19, 20, 29, 30, 31, 45, 100, tide.period)
  var weather = Weather { is_wild: false }
  weather.hold(vec2(each(-1, 8.3, 38), 5), :cloudburst)
  weather.release()
  for minute in 0..=minutes_after_release {
    expect_true_forecast(weather, minute, minutes)
    weather.step()
  }
}

// The rain and its forecast share a storm's shape, so this works that out afresh.
test "a storm's rain thins out from its heart to its rim, right up to the edges of the map" {
  (force, peak, radius) =
    each((Force.shower, 3.5, 3.6), (Force.gale, 6.0, 4.8), (Force.cloudburst, 12.0, 5.6))
  (x, y) = each((0.0, 9.0), (12.3, 12.8), (16.5, 5.2), (39.5, 18.5), (41.0, 10.0))
  var weather = Weather()
  weather.hold(vec2(F32(x), F32(y)), force)
  _ = rain_for(edit weather, 20)
  water = rain_for(edit weather, 100)

  var due = List.filled(land.plot_count, 0.0)
  for plot in land.all_plots().filter(plot => land.cover(plot) is not :sea | :canal) {
    (across, down) = (F64(land.column(plot)) + 0.5 - x, F64(land.row(plot)) + 0.5 - y)
    strength = max(1 - (across * across + down * down) / (radius * radius), 0)
    due[land.below(plot)] += 100 * peak * strength
  }

  for plot in land.all_plots() {
    expect (F64(water.plots[plot]) - due[plot]).abs() <= if due[plot] == 0 { 0 } else { 25 }
  }
}

test "the forecast expects the last quarter of an hour of a cloudburst on the canal" {
  var polder = calm_polder()
  run_for(edit polder, 200)
  pour(edit polder, 8, 5, 20)
  run_for(edit polder, 245)
  expect model.rain_to_come(polder.weather, polder.minute, 60).canal == 150
  expect 102 <= polder.forecast.canal <= 198
}

// Rain comes in whole units by chance, so each plot is given one more than its rate.
test "the sluice lets out a canal that has been topped up, along with any storm's rain on it" {
  for force in Force.all {
    for k in 0..400 {
      var weather = Weather(), rain = 0
      weather.hold(vec2(20 + F32(k % 10) / 10, 3 + F32(k / 10) / 10), force)
      storm = weather.storm else panic("there's no storm")
      storm.each_wet_plot(1, (plot, rate) => {
        if land.cover(plot) == :canal { rain += (rate + 1).to_int_clamped() }
      })

      expect 200 + rain <= sluice_per_minute
    }
  }
}
