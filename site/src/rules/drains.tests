import ./controller { plan_for, village }
import ./helpers { at, calm_polder, is_field, run_for }
import ./model
import ./samples { after_pumps, scattered_polder }
import ./water { canal_brim }

test "fields hold their water back while their own district's homes are threatened" {
  field = Drain { plot: at(8, 13), ditch: at(8, 15), distance: 2, is_drained: true }
  needs = plan_for(village(250)).needs
  expect ditch_limit(Plan(280, needs), field, false) == 0
  expect ditch_limit(Plan(281, needs), field, false) == 200
  expect ditch_limit(plan_for(village(0)), field, false) == 400
}

test "a flood meadow fills its ditch a quarter full, unless a home is threatened or a share is short" {
  meadow = Drain { plot: at(10, 16), ditch: at(11, 16), distance: 1, is_drained: true }
  expect ditch_limit(plan_for(village(250)), meadow, true) == 0
  expect ditch_limit(Plan(729, plan_for(village(0)).needs), meadow, true) == 0
  expect ditch_limit(Plan(730, plan_for(village(0)).needs), meadow, true) == 100
}

test "inlets open for a threatened home or a short share, and not otherwise" {
  meadow = Drain { plot: at(10, 16), ditch: at(11, 16), distance: 1, is_drained: true }
  expect opens_inlet(plan_for(village(250)), meadow)
  expect opens_inlet(Plan(729, plan_for(village(0)).needs), meadow)
  expect not opens_inlet(Plan(730, plan_for(village(0)).needs), meadow)
}

// ## In a whole polder

test "the fields around a village drain into its ditch only what the village can spare" {
  fields = land.lowland.filter(plot => {
    land.district(plot) == 1 and land.depth(plot) == 1 and is_field(plot, Works.first())
  })

  puddles = fields.map(field => (land.column(field), land.row(field), Volume(150)))
  var polder = after_pumps(35_520 - 25, puddles + [(8, 7, 480)])
  polder.step()
  expect fields.sum(field => polder.moved[field]) == 25
}

// The sluice is shut on a full canal, and the controller has seen the water on these homes.
fn with_no_room(wet_homes: [Plot]) -> Polder {
  var polder = calm_polder()
  set_minute(edit polder, 300)
  add_to_canal(edit polder, canal_brim)
  for home in wet_homes { rain_on(edit polder, home, 480) }
  polder.step()
  polder
}

test "while a district's homes are short, its fields' drains stay shut, and no other district's do" {
  short = each(1..land.district_count)
  var polder = with_no_room(land.homes.filter(home => land.district(home) == short))
  fields = land.lowland.filter(plot => is_field(plot, polder.works))

  // These puddles are too shallow to run off over the ground.
  for field in fields { rain_on(edit polder, field, 150) }
  run_for(edit polder, 30)
  for district in 0..land.district_count {
    own = fields.filter(field => land.district(field) == district)
    expect own.any(field => polder.water.plots[field] < 150) == (district != short)
  }
}

test "every home's drain runs at its full pace while room is short" {
  home = land.homes[each(0..land.homes.size)]
  var polder = with_no_room([home])
  before = polder.water.plots[home]
  run_for(edit polder, 60)
  distance = model.outlets(home, polder.works)?.distance else panic("the home has no drain")
  expect before - polder.water.plots[home] == [360, 220, 110, 40][min(distance, 4) - 1]
}

// The drains and inlets have a minute by the polder's plan, with no water but this much in each
// ditch, and 1,000 on each flood meadow.
fn after_drains(planned: Polder, in_ditch: Volume, minute: Size) -> Polder {
  var polder = copy planned
  (polder.water, polder.minute) = (Water(), minute)
  for plot in land.lowland {
    if polder.works.at(plot).is_channel() { rain_on(edit polder, plot, in_ditch) }
    if polder.works.at(plot) == :flood_meadow { rain_on(edit polder, plot, 1000) }
  }

  polder.run_drains()
  polder
}

// The slowest drain lets out a unit every three minutes.
test "a flood meadow takes water and holds it just when it's called on, whatever is built" (
  seed: u32,
) {
  set_time_limit(120s)
  var polder = scattered_polder(seed)
  before = copy polder.water
  pump_once(edit polder)
  beside_full = after_drains(polder, 10_000, 0)
  beside_empty = [0, 1, 2].map(minute => after_drains(polder, 0, minute))
  for drain in polder.network.drains.filter(drain => polder.works.at(drain.plot) == :flood_meadow) {
    is_called_on = model.is_called_on(drain.plot, polder, before)
    expect (beside_full.water.plots[drain.plot] > 1000) == is_called_on
    expect beside_empty.all(it => it.water.plots[drain.plot] == 1000) == is_called_on
  }
}
