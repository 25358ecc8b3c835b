import ./helpers { at }

const dry = Forecast { plots: List.filled(land.plot_count, 0) }

pub fn plan_for(puddles: [(Plot, Int)], forecast: Forecast = dry, minute: Size = 300) -> Plan {
  var water = Water()
  for (plot, amount) in puddles { water.rain_on_land(plot, amount) }
  plan(water, Works.first(), Network(Works.first()), forecast, minute)
}

// These are a home, a ditch and a field in Oudedorp.
pub fn village(on_home: Int) -> List<(Plot, Int)> {
  [(at(8, 7), on_home), (at(11, 8), 30), (at(8, 13), 700)]
}

test "a home that's only damp is drained with the fields" {
  expect plan_for(village(249)).needs == Portions { fields: [0, 979, 0, 0, 0] }
}

test "a threatened home asks for its own water and its ditch's, but not for the fields'" {
  expect plan_for(village(250)).needs
    == Portions { homes: [0, 280, 0, 0, 0], fields: [0, 700, 0, 0, 0] }
}

test "rain that's still to come threatens a dry home, and takes up room in the canal" {
  var forecast = Forecast { ..dry, canal: 8000 }
  forecast.plots[at(8, 7)] = 600
  made = plan_for([], forecast: forecast)
  expect (made.needs.homes, made.room) == ([0, 600, 0, 0, 0], 28_000)
}

test "no room is kept for more than the pumps can lift before low tide" {
  expect plan_for(village(900), minute: tide.period - 5).needs
    == Portions { homes: [0, 600, 0, 0, 0] }
}

test "land with no way to the canal asks for nothing" {
  expect plan_for([(at(38, 17), 5000)]).needs == Portions {}
}

test "the water and the rain on a flood meadow ask for nothing, unlike a plain meadow's" {
  var forecast = copy dry
  (forecast.plots[at(9, 16)], forecast.plots[at(8, 16)]) = (600, 70)
  expect plan_for([(at(9, 16), 3000), (at(8, 16), 100)], forecast: forecast).needs
    == Portions { fields: [0, 170, 0, 0, 0] }
}

test "fields pump while the open sluice has time to spare, and then make way for the homes" {
  flooded = land.homes.map(home => (home, 3000)) + [(at(1, 7), 9000)]
  expect plan_for(flooded, minute: 50).shares.fields[0] == 3600
  expect plan_for(flooded, minute: 198).shares.fields[0] == 0
  expect plan_for(flooded, minute: 300).shares.fields[0] == 0
}

// At minute 150 the sluice can let out 20,580 in the 49 minutes after this one. Of that, 360 is for
// this minute's work of the six pumps, and 1,000 for the rain on the canal. Oudedorp's home adds
// its 3,000, and Nieuwland's only the 2,940 that its one pump could lift. That leaves 13,280.
test "the sluice has time to spare only if it can also let out what's in the canal already" {
  (canal, minutes) = each((13_280, 49), (13_281, 594))
  var water = Water()
  water.rain_on_canal(at(0, 6), canal)
  for (plot, amount) in [(at(8, 7), 3000), (at(33, 8), 50_000), (at(1, 7), 50_000)] {
    water.rain_on_land(plot, amount)
  }

  made = plan(water, Works.first(), Network(Works.first()), Forecast { ..dry, canal: 1000 }, 150)
  expect made.needs
    == Portions { homes: [0, 3000, 0, 0, 60 * minutes], fields: [60 * minutes, 0, 0, 0, 0] }
}
