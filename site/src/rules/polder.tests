import shading { vec2 }
import ./checks { step_and_check }
import ./helpers { at, calm_polder, is_field, lifted, over, pour, run_for, run_until, water_in }
import ./model
import ./samples { after_pumps, beside_empty_canal, scattered_polder }
import ./score { Tally }
import ./water { canal_brim }
import ./weather { Force }

// ## Setting a polder up
// Only this module can change a polder's clock or its water, so other modules' tests use these.

pub fn set_minute(edit polder: Polder, minute: Size) { polder.minute = minute }

pub fn rain_on(edit polder: Polder, plot: Plot, amount: Volume) {
  polder.water.rain_on_land(plot, amount)
}

pub fn move_water(edit polder: Polder, from: Plot, to: Plot, most: Int) {
  polder.water.flow(from, to, most)
}

pub fn add_to_canal(edit polder: Polder, amount: Volume) {
  polder.water.rain_on_canal(at(0, 6), amount)
}

pub fn empty_canal(edit polder: Polder) {
  while polder.water.canal > 0 { polder.water.work_sluice(0) }
}

// The plan and one minute of the pumps, with nothing else of that minute.
pub fn pump_once(edit polder: Polder) { polder.run_pumps() }

// ## From the rain to the sea

test "rain on the deepest land is lifted through three stages, and all reaches the sea" {
  var polder = calm_polder()
  pour(edit polder, 18, 17, 60)
  run_for(edit polder, 6 * tide.period)
  (bottom, middle, top) =
    (polder.moved[at(20, 13)], polder.moved[at(20, 9)], polder.moved[at(20, 6)])
  expect 0 < bottom < middle <= top
  expect polder.water.sea == polder.water.fallen
}

test "a pump with no ditch above it doesn't keep the last of the water from the one beside it" {
  var polder = calm_polder()
  polder.build(at(2, 13), :pump)
  rain_on(edit polder, at(3, 16), 300)
  run_for(edit polder, 150)
  expect (water_in(polder, 0), polder.water.sea) == (0, 300)
}

test "Nieuwland's lake stays until the player builds the missing stages" {
  var polder = calm_polder()
  pour(edit polder, 37, 17, 100)
  run_for(edit polder, 3 * tide.period)
  expect water_in(polder, 4) > 20_000

  for y in 10..=17 {
    polder.build(at(36, y), if y == 10 or y == 14 { :pump } else { :ditch })
  }

  run_for(edit polder, 6 * tide.period)
  expect water_in(polder, 4) == 0
}

test "with the village threatened, the tulips' pump waits, and the tulips take the silt" {
  var polder = calm_polder()
  run_for(edit polder, tide.low_minutes)
  pour(edit polder, 3, 10, 150)
  expect lifted(polder)[0] > 0

  pour(edit polder, 12, 9, 150)
  before = polder.moved[at(3, 6)]
  run_for(edit polder, 30)
  expect polder.moved[at(3, 6)] == before and polder.silt.is_stained(at(1, 10))
}

test "flood meadows fill up, and leave less water in every home of their district" {
  var plain = calm_polder(), marked = calm_polder()
  for (x, y) in [(8, 6), (9, 6), (13, 6), (14, 6), (15, 6), (8, 8)] {
    marked.build(at(x, y), :flood_meadow)
  }

  pour(edit plain, 12, 9, 150)
  pour(edit marked, 12, 9, 150)
  run_for(edit plain, 250)
  run_for(edit marked, 250)
  expect marked.water.plots[at(9, 6)] >= flow.meadow_brim > plain.water.plots[at(9, 6)] * 3
  for home in land.lowland.filter(plot => land.cover(plot) == :home and land.district(plot) == 1) {
    expect marked.water.plots[home] < plain.water.plots[home] - 50
  }
}

test "a ditch finds one level, even if it leads nowhere" {
  var polder = calm_polder()
  for x in 35..=37 { polder.build(at(x, 17), :ditch) }
  rain_on(edit polder, at(35, 17), 300)
  polder.step()
  expect [35, 36, 37].all(x => polder.water.plots[at(x, 17)] == 100)
}

test "a flood meadow stays dry while the canal has room and no home is threatened" {
  var polder = calm_polder()
  polder.build(at(6, 9), :flood_meadow)
  for y in 6..=12 { rain_on(edit polder, at(3, y), 600) }
  run_for(edit polder, 10)
  expect polder.water.plots[at(5, 9)] > 200 and polder.water.plots[at(6, 9)] == 0
}

// ## Homes before fields, ditch by ditch

test "the fields around a village drain into its ditch only what the village can spare" {
  fields = land.lowland.filter(plot => {
    land.district(plot) == 1 and land.depth(plot) == 1 and is_field(plot, Works.first())
  })

  puddles = fields.map(field => (land.column(field), land.row(field), Volume(150)))
  var polder = after_pumps(35_520 - 25, puddles + [(8, 7, 480)])
  polder.step()
  expect fields.sum(field => polder.moved[field]) == 25
}

// The sluice is shut on a full canal, and the controller has seen the water on these homes.
fn with_no_room(wet_homes: [Plot]) -> Polder {
  var polder = calm_polder()
  set_minute(edit polder, 300)
  add_to_canal(edit polder, canal_brim)
  for home in wet_homes { rain_on(edit polder, home, 480) }
  polder.step()
  polder
}

test "while a district's homes are short, its fields' drains stay shut, and no other district's do" {
  short = each(1..land.district_count)
  var polder = with_no_room(land.homes.filter(home => land.district(home) == short))
  fields = land.lowland.filter(plot => is_field(plot, polder.works))

  // These puddles are too shallow to run off over the ground.
  for field in fields { rain_on(edit polder, field, 150) }
  run_for(edit polder, 30)
  for district in 0..land.district_count {
    own = fields.filter(field => land.district(field) == district)
    expect own.any(field => polder.water.plots[field] < 150) == (district != short)
  }
}

test "a flood meadow takes water for its own district's homes, and not for another's" {
  (home, is_own) = each((at(30, 12), true), (at(8, 7), false))
  var polder = calm_polder()
  set_minute(edit polder, 300)
  rain_on(edit polder, home, 480)
  for y in 6..=13 { rain_on(edit polder, at(27, y), 480) }
  run_for(edit polder, 5)
  expect (polder.water.plots[at(28, 13)] > 0) == is_own
}

test "every home's drain runs at its full pace while room is short" {
  home = land.homes[each(0..land.homes.size)]
  var polder = with_no_room([home])
  before = polder.water.plots[home]
  run_for(edit polder, 60)
  distance = model.outlets(home, polder.works)?.distance else panic("the home has no drain")
  expect before - polder.water.plots[home] == [360, 220, 110, 40][min(distance, 4) - 1]
}

// The dead ends are full, so the pumps that feed them are as idle as those with no ditch above.
test "every ditch that leads to the canal is emptied to the last drop, whatever is built" (
  seed: u32,
) {
  set_time_limit(120s)
  var polder = calm_polder(works: scattered_polder(seed).works)
  ditches = land.lowland.filter(plot => polder.works.at(plot).is_channel())
  drained = ditches.filter(ditch => model.leads_to_canal(ditch, polder.works))
  for k, ditch in ditches {
    rain_on(edit polder, ditch, if drained.has(ditch) { k % 5 } else { ditch_brim })
  }

  run_for(edit polder, 30)
  expect drained.sum(ditch => polder.water.plots[ditch]) == 0
}

// ## Flood meadows

// The four that Oudedorp begins with.
const village_meadows: List<Plot> = [at(9, 16), at(10, 16), at(9, 17), at(10, 17)]

fn with_full_meadows(canal: Volume, puddles: [(Int, Int, Volume)] = []) -> Polder {
  full = village_meadows.map(meadow => (land.column(meadow), land.row(meadow), Volume(5000)))
  after_pumps(canal, full + puddles)
}

fn on_flood_meadows(polder: Polder, district: District) -> Int {
  land.lowland
    .filter(plot => land.district(plot) == district and polder.works.at(plot) == :flood_meadow)
    .sum(plot => polder.water.plots[plot])
}

test "flood meadows that hold more than the canal could are drained once the homes are safe" {
  var polder = calm_polder()
  meadows = land.lowland.filter(plot => {
    land.district(plot) == 1 and land.cover(plot) == :meadow and polder.works.at(plot) == :nothing
  })

  expect meadows.size == 33
  for meadow in meadows { polder.build(meadow, :flood_meadow) }
  run_for(edit polder, 200)
  pour(edit polder, 12, 12, 150)
  run_until(edit polder, 2452)
  var in_all = 0
  while polder.minute < 2696 {
    polder.step()
    in_all += lifted(polder)[1]
  }

  expect in_all > 12_000
  run_until(edit polder, 4850)
  expect on_flood_meadows(polder, 1) < 11_000
}

test "full flood meadows ask for no room, and drain into a canal that couldn't take all they hold" {
  var polder = with_full_meadows(20_000)
  expect polder.plan.needs == Portions {}
  run_until(edit polder, 420)
  expect (on_flood_meadows(polder, 1), polder.water.canal) == (18_700, 21_265)
}

test "the tulips aren't rationed for the water on a neighbor's flood meadows" {
  polder = with_full_meadows(30_000, puddles: [(3, 6, 400), (3, 7, 400), (3, 8, 400)])
  expect (polder.plan.needs.fields[0], polder.plan.shares.fields[0]) == (1200, 1200)
  expect polder.moved[at(3, 6)] == 60
}

test "flood meadows hold their water while their district is short of room, until the sluice opens" {
  var polder = with_full_meadows(canal_brim)
  polder.step()
  expect polder.plan.shares.fields[1] < polder.plan.needs.fields[1]
  for (minute, held) in [(301, 19_990), (743, 19_990), (900, 18_300)] {
    run_until(edit polder, minute)
    expect on_flood_meadows(polder, 1) == held
  }
}

test "flood meadows ask for no room while a home is threatened, and hold their water until it's safe" {
  var polder = with_full_meadows(0, puddles: [(8, 7, 480)])
  expect polder.plan.needs == Portions { homes: [0, 480, 0, 0, 0] }
  run_until(edit polder, 363)
  expect (on_flood_meadows(polder, 1), polder.water.plots[at(8, 7)]) == (20_000, 249)
  run_until(edit polder, 420)
  expect on_flood_meadows(polder, 1) == 19_382
}

test "no share and no pump's work depends on what the flood meadows hold, whatever is built" (
  seed: u32,
) {
  set_time_limit(120s)
  var low = scattered_polder(seed)
  var full = copy low
  for meadow in land.lowland.filter(plot => full.works.at(plot) == :flood_meadow) {
    rain_on(edit full, meadow, flow.meadow_brim - full.water.plots[meadow])
  }

  pump_once(edit low)
  pump_once(edit full)
  expect full.plan.needs == low.plan.needs and full.plan.shares == low.plan.shares
  expect full.moved == low.moved
}

// The drains and inlets have a minute by the polder's plan, with no water but this much in each
// ditch, and 1,000 on each flood meadow.
fn after_drains(planned: Polder, in_ditch: Volume, minute: Size) -> Polder {
  var polder = copy planned
  (polder.water, polder.minute) = (Water(), minute)
  for plot in land.lowland {
    if polder.works.at(plot).is_channel() { rain_on(edit polder, plot, in_ditch) }
    if polder.works.at(plot) == :flood_meadow { rain_on(edit polder, plot, 1000) }
  }

  polder.run_drains()
  polder
}

// The slowest drain lets out a unit every three minutes.
test "a flood meadow takes water and holds it just when it's called on, whatever is built" (
  seed: u32,
) {
  set_time_limit(120s)
  var polder = scattered_polder(seed)
  before = copy polder.water
  pump_once(edit polder)
  beside_full = after_drains(polder, 10_000, 0)
  beside_empty = [0, 1, 2].map(minute => after_drains(polder, 0, minute))
  for drain in polder.network.drains.filter(drain => polder.works.at(drain.plot) == :flood_meadow) {
    is_called_on = model.is_called_on(drain.plot, polder, before)
    expect (beside_full.water.plots[drain.plot] > 1000) == is_called_on
    expect beside_empty.all(it => it.water.plots[drain.plot] == 1000) == is_called_on
  }
}

// Diepmeer's lowest terrace has lost its pump, and a gale is held there from minute 200 to 350.
// This returns minute 2,049, and the score from minute 200.
fn cut_off_in_gale(meadows: [Plot]) -> (Polder, Tally) {
  var polder = calm_polder(), tally = Tally {}
  polder.build(at(20, 13), :nothing)
  for meadow in meadows { polder.build(meadow, :flood_meadow) }
  run_until(edit polder, 200)
  polder.weather.hold(vec2(20, 14), :gale)
  while polder.minute < 2049 {
    if polder.minute == 350 { polder.weather.release() }
    polder.step()
    tally.count(polder)
    expect polder.plan.needs.homes[2] == 0
  }

  (polder, tally)
}

test "flood meadows save the homes that are cut off with them, which still need no room" {
  meadows = land.lowland.filter(plot => {
    is_free = land.cover(plot) == :meadow and plot != at(20, 13) and is_field(plot, Works.first())
    is_free and land.district(plot) == 2 and land.depth(plot) == 3
  })

  (polder, tally) = cut_off_in_gale(meadows)
  expect (meadows.size, tally.homes.sum(), on_flood_meadows(polder, 2)) == (14, 78, 39_185)
}

test "a flood meadow on the terrace above isn't flooded for homes that are cut off from it" {
  (polder, tally) = cut_off_in_gale([at(19, 11)])
  expect (tally.homes.sum(), on_flood_meadows(polder, 2)) == (10_405, 0)
  expect land.homes.all(home => land.district(home) != 2 or polder.water.plots[home] >= 350)
}

// ## Whatever happens

type Move = build(Plot, Work) | favor(District) | hold(Plot, Force) | release | wait(u8)

test "the rules hold on scattered works, as the canal fills or empties" (seed: u32) {
  set_time_limit(120s)
  var polder = scattered_polder(seed)
  for _ in 0..20 { step_and_check(edit polder) }
}

test "the rules hold beside an empty canal, as the sluice shuts or opens" (seed: u32) {
  set_time_limit(120s)
  var polder = beside_empty_canal(seed)
  for _ in 0..5 { step_and_check(edit polder) }
}

test "the rules hold whatever the player does" (moves: List<Move>) {
  set_time_limit(120s)
  var polder = Polder(Works.first())
  for move in moves[..min(moves.size, 10)] {
    match move {
      :build(plot, work) => polder.build(plot, work) catch _ {}
      :favor(district) => polder.toggle_favor(district)
      :hold(plot, force) => polder.weather.hold(over(plot), force)
      :release => polder.weather.release()
      :wait(minutes) => for _ in 0..minutes { step_and_check(edit polder) }
    }
  }
}

test "the rules hold through a week of wild weather" {
  set_time_limit(120s)
  var polder = Polder(Works.first())
  for _ in 0..7 * 24 * 60 { step_and_check(edit polder) }
  expect polder.water.sea > polder.water.fallen * 3 / 4
}

test "the rules hold while a cloudburst leaves each district's homes short in turn" {
  set_time_limit(120s)
  (district, home) = each((1, at(12, 9)), (2, at(18, 15)), (3, at(30, 12)), (4, at(34, 8)))
  var polder = calm_polder(), minutes_short = 0
  add_to_canal(edit polder, canal_brim)
  set_minute(edit polder, 100)
  polder.weather.hold(over(home), :cloudburst)
  while polder.minute < tide.period + tide.low_minutes {
    if polder.minute == 700 { polder.weather.release() }
    if polder.minute == 400 { add_to_canal(edit polder, polder.water.canal_room()) }

    step_and_check(edit polder)
    if polder.plan.shares.homes[district] < polder.plan.needs.homes[district] { minutes_short += 1 }
  }

  expect minutes_short > 300
}
