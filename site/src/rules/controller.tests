import random
import ./helpers { at, calm_polder, over, run_for, water_in }
import ./model
import ./polder { Polder, add_to_canal, empty_canal, pump_once, rain_on, set_minute }
import ./samples { after_pumps, scattered_polder }
import ./water { canal_brim, ditch_brim }
import ./weather { Force }

const dry = Forecast { plots: List.filled(land.plot_count, 0) }

pub fn plan_for(puddles: [(Plot, Int)], forecast: Forecast = dry, minute: Size = 300) -> Plan {
  var water = Water()
  for (plot, amount) in puddles { water.rain_on_land(plot, amount) }
  plan(water, Works.first(), Network(Works.first()), forecast, minute)
}

// These are a home, a ditch and a field in Oudedorp.
pub fn village(on_home: Int) -> List<(Plot, Int)> {
  [(at(8, 7), on_home), (at(11, 8), 30), (at(8, 13), 700)]
}

test "a home that's only damp is drained with the fields" {
  expect plan_for(village(249)).needs == Portions { fields: [0, 979, 0, 0, 0] }
}

test "a threatened home asks for its own water and its ditch's, but not for the fields'" {
  expect plan_for(village(250)).needs
    == Portions { homes: [0, 280, 0, 0, 0], fields: [0, 700, 0, 0, 0] }
}

test "rain that's still to come threatens a dry home, and takes up room in the canal" {
  var forecast = Forecast { ..dry, canal: 8000 }
  forecast.plots[at(8, 7)] = 600
  made = plan_for([], forecast: forecast)
  expect (made.needs.homes, made.room) == ([0, 600, 0, 0, 0], 28_000)
}

test "no room is kept for more than the pumps can lift before low tide" {
  expect plan_for(village(900), minute: tide.period - 5).needs
    == Portions { homes: [0, 600, 0, 0, 0] }
}

test "land with no way to the canal asks for nothing" {
  expect plan_for([(at(38, 17), 5000)]).needs == Portions {}
}

test "the water and the rain on a flood meadow ask for nothing, unlike a plain meadow's" {
  var forecast = copy dry
  (forecast.plots[at(9, 16)], forecast.plots[at(8, 16)]) = (600, 70)
  expect plan_for([(at(9, 16), 3000), (at(8, 16), 100)], forecast: forecast).needs
    == Portions { fields: [0, 170, 0, 0, 0] }
}

test "fields pump while the open sluice has time to spare, and then make way for the homes" {
  flooded = land.homes.map(home => (home, 3000)) + [(at(1, 7), 9000)]
  expect plan_for(flooded, minute: 50).shares.fields[0] == 3600
  expect plan_for(flooded, minute: 198).shares.fields[0] == 0
  expect plan_for(flooded, minute: 300).shares.fields[0] == 0
}

// At minute 150 the sluice can let out 20,580 in the 49 minutes after this one. Of that, 360 is for
// this minute's work of the six pumps, and 1,000 for the rain on the canal. Oudedorp's home adds
// its 3,000, and Nieuwland's only the 2,940 that its one pump could lift. That leaves 13,280.
test "the sluice has time to spare only if it can also let out what's in the canal already" {
  (canal, minutes) = each((13_280, 49), (13_281, 594))
  var water = Water()
  water.rain_on_canal(at(0, 6), canal)
  for (plot, amount) in [(at(8, 7), 3000), (at(33, 8), 50_000), (at(1, 7), 50_000)] {
    water.rain_on_land(plot, amount)
  }

  made = plan(water, Works.first(), Network(Works.first()), Forecast { ..dry, canal: 1000 }, 150)
  expect made.needs
    == Portions { homes: [0, 3000, 0, 0, 60 * minutes], fields: [60 * minutes, 0, 0, 0, 0] }
}

// ## In a whole polder

test "room is kept for a village that's still dry, when a storm is on its way there" {
  var polder = Polder(Works.first())
  run_for(edit polder, 300)
  expect water_in(polder, 2) == 0 and polder.plan.shares.homes[2] > 1000
}

test "a threatened home wins no room for the tulips below it, at another district's cost" {
  polder =
    after_pumps(35_000, [(8, 7, 750), (30, 12, 250), (26, 16, 400), (27, 16, 400), (28, 16, 200)])
  expect polder.plan.shares == Portions { homes: [0, 750, 0, 250, 0] }
}

test "only the ditches on a threatened home's way count as the homes', whatever is built" (
  seed: u32,
) {
  set_time_limit(120s)
  var polder = scattered_polder(seed)
  set_minute(edit polder, max(polder.minute, tide.low_minutes))
  before = copy polder.water
  pump_once(edit polder)
  expect polder.plan.needs == model.needs(polder, before)
}

test "at low tide, the plan is for an hour only if the sluice has time to spare" (seed: u32) {
  set_time_limit(120s)
  var polder = scattered_polder(seed)
  set_minute(edit polder, polder.minute % tide.low_minutes)
  before = copy polder.water
  pump_once(edit polder)
  expect polder.plan.needs == model.needs(polder, before)
}

// This goes by the rain that really falls, less what a forecast may be out by, and not by the
// program's forecast.
test "room is kept for the rain that really comes, on the homes and on the canal" (
  seed: u32,
  heart: Plot,
  force: Force,
  age: u8,
) {
  set_time_limit(120s)
  var polder = scattered_polder(seed)
  set_minute(edit polder, max(polder.minute, tide.low_minutes))
  polder.weather.hold(over(heart), force)
  polder.weather.release()
  for _ in 0..age { polder.weather.step() }
  minutes = tide.period - polder.minute
  var rain = model.rain_to_come(polder.weather, polder.minute, minutes)
  for edit fell in rain.plots { fell = max(fell * 49 / 50 - 45, 0) }

  before = copy polder.water
  pump_once(edit polder)
  expect polder.plan.room <= max(before.canal_room() - (rain.canal * 49 / 50 - 45), 0)
  for district, load in model.on_threatened_homes(polder.works, before, rain) {
    expect polder.plan.needs.homes[district]
      >= min(load, model.lift_rate(district, polder.works) * minutes)
  }
}

// The sluice is shut, no rain comes, and no water is deep enough to spill over a bank. So only what
// the fields lift or drain could take the homes' room.
test "homes that have the room they need keep it, however little there is to spare" (
  seed: u32,
  spare: u8,
) {
  set_time_limit(120s)
  var polder = scattered_polder(seed)
  polder.weather = calm_polder().weather
  set_minute(edit polder, polder.minute.clamp(tide.low_minutes, tide.period - 20))
  empty_canal(edit polder)
  fill = canal_brim - model.needs(polder, polder.water).homes.sum() - spare
  if fill < 0 { return }

  add_to_canal(edit polder, fill)
  pump_once(edit polder)
  for _ in 0..10 {
    polder.step()
    expect polder.plan.shares.homes == polder.plan.needs.homes
  }
}

// ## Pumping the fields at low tide

// Two polders differ only in a flood on the tulips. It's a dry day, so nothing takes the controller
// by surprise. A home that's only damp has to share with the fields.
test "what the tulips lift at low tide leaves no threatened home any wetter" {
  set_time_limit(120s)
  (minute, canal) = each((0, 0), (0, canal_brim), (100, 20_000), (150, 10_000), (150, 30_000))
  var spared = calm_polder()
  set_minute(edit spared, minute)
  add_to_canal(edit spared, canal)
  for home in land.homes { rain_on(edit spared, home, 3000) }
  var flooded = copy spared
  for y in 6..=12 { rain_on(edit flooded, at(3, y), 5000) }

  while spared.minute < tide.period {
    spared.step()
    flooded.step()
    for home in land.homes.filter(home => flooded.water.plots[home] >= 250) {
      expect flooded.water.plots[home] <= spared.water.plots[home]
    }
  }

  expect minute > 100 or flooded.moved[at(3, 6)] > 0
}

// No more rain comes, and no water is deep enough to spill over a bank.
test "what a district's fields lift at low tide leaves no other district's threatened home wetter" (
  seed: u32,
  district: District,
) {
  set_time_limit(120s)
  var rng = random.new(seed)
  built = if rng.chance(0.5) { Works.first() } else { scattered_polder(seed).works }
  var spared = calm_polder(works: built)
  set_minute(edit spared, rng.below(tide.low_minutes))
  add_to_canal(edit spared, canal_brim - rng.below(canal_brim) / rng.between(1, 10))
  elsewhere = land.homes.filter(home => land.district(home) != district)
  for home in elsewhere { rain_on(edit spared, home, rng.between(250, 500)) }
  var flooded = copy spared
  for plot in land.lowland.filter(it => land.district(it) == district and land.cover(it) != :home) {
    rain_on(edit flooded, plot, 400)
  }

  for _ in 0..120 {
    spared.step()
    flooded.step()
    for home in elsewhere.filter(home => flooded.water.plots[home] >= 250) {
      expect flooded.water.plots[home] <= spared.water.plots[home]
    }
  }
}

test "a district's own fields share its pumps, so they can leave its homes a little wetter" {
  var spared = calm_polder()
  homes = land.homes.filter(home => land.district(home) == 1)
  ditches =
    land.lowland.filter(plot => land.district(plot) == 1 and spared.works.at(plot).is_channel())
  for home in homes { rain_on(edit spared, home, 480) }
  for ditch in ditches.filter(it => land.depth(it) == 1) { rain_on(edit spared, ditch, ditch_brim) }

  var flooded = copy spared
  for ditch in ditches.filter(it => land.depth(it) == 2) {
    rain_on(edit flooded, ditch, ditch_brim)
  }

  run_for(edit spared, 60)
  run_for(edit flooded, 60)
  expect homes.sum(home => flooded.water.plots[home] - spared.water.plots[home]) == 72
}
