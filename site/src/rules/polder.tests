import ./checks { step_and_check }
import ./helpers { at, calm_polder, lifted, over, pour, run_for, water_in }
import ./model
import ./samples { beside_empty_canal, scattered_polder }
import ./water { canal_brim }
import ./weather { Force }

// ## Setting a polder up
// Only this module can change a polder's clock or its water, so other modules' tests use these.

pub fn set_minute(edit polder: Polder, minute: Size) { polder.minute = minute }

pub fn rain_on(edit polder: Polder, plot: Plot, amount: Volume) {
  polder.water.rain_on_land(plot, amount)
}

pub fn move_water(edit polder: Polder, from: Plot, to: Plot, most: Int) {
  polder.water.flow(from, to, most)
}

pub fn add_to_canal(edit polder: Polder, amount: Volume) {
  polder.water.rain_on_canal(at(0, 6), amount)
}

pub fn empty_canal(edit polder: Polder) {
  while polder.water.canal > 0 { polder.water.work_sluice(0) }
}

// The plan and one minute of the pumps, with nothing else of that minute.
pub fn pump_once(edit polder: Polder) { polder.run_pumps() }

// ## From the rain to the sea

test "rain on the deepest land is lifted through three stages, and all reaches the sea" {
  var polder = calm_polder()
  pour(edit polder, 18, 17, 60)
  run_for(edit polder, 6 * tide.period)
  (bottom, middle, top) =
    (polder.moved[at(20, 13)], polder.moved[at(20, 9)], polder.moved[at(20, 6)])
  expect 0 < bottom < middle <= top
  expect polder.water.sea == polder.water.fallen
}

test "a pump with no ditch above it doesn't keep the last of the water from the one beside it" {
  var polder = calm_polder()
  polder.build(at(2, 13), :pump)
  rain_on(edit polder, at(3, 16), 300)
  run_for(edit polder, 150)
  expect (water_in(polder, 0), polder.water.sea) == (0, 300)
}

test "Nieuwland's lake stays until the player builds the missing stages" {
  var polder = calm_polder()
  pour(edit polder, 37, 17, 100)
  run_for(edit polder, 3 * tide.period)
  expect water_in(polder, 4) > 20_000

  for y in 10..=17 {
    polder.build(at(36, y), if y == 10 or y == 14 { :pump } else { :ditch })
  }

  run_for(edit polder, 6 * tide.period)
  expect water_in(polder, 4) == 0
}

test "with the village threatened, the tulips' pump waits, and the tulips take the silt" {
  var polder = calm_polder()
  run_for(edit polder, tide.low_minutes)
  pour(edit polder, 3, 10, 150)
  expect lifted(polder)[0] > 0

  pour(edit polder, 12, 9, 150)
  before = polder.moved[at(3, 6)]
  run_for(edit polder, 30)
  expect polder.moved[at(3, 6)] == before and polder.silt.is_stained(at(1, 10))
}

test "a ditch finds one level, even if it leads nowhere" {
  var polder = calm_polder()
  for x in 35..=37 { polder.build(at(x, 17), :ditch) }
  rain_on(edit polder, at(35, 17), 300)
  polder.step()
  expect [35, 36, 37].all(x => polder.water.plots[at(x, 17)] == 100)
}

// The dead ends are full, so the pumps that feed them are as idle as those with no ditch above.
test "every ditch that leads to the canal is emptied to the last drop, whatever is built" (
  seed: u32,
) {
  set_time_limit(120s)
  var polder = calm_polder(works: scattered_polder(seed).works)
  ditches = land.lowland.filter(plot => polder.works.at(plot).is_channel())
  drained = ditches.filter(ditch => model.leads_to_canal(ditch, polder.works))
  for k, ditch in ditches {
    rain_on(edit polder, ditch, if drained.has(ditch) { k % 5 } else { ditch_brim })
  }

  run_for(edit polder, 30)
  expect drained.sum(ditch => polder.water.plots[ditch]) == 0
}

// ## Whatever happens

type Move = build(Plot, Work) | favor(District) | hold(Plot, Force) | release | wait(u8)

test "the rules hold on scattered works, as the canal fills or empties" (seed: u32) {
  set_time_limit(120s)
  var polder = scattered_polder(seed)
  for _ in 0..20 { step_and_check(edit polder) }
}

test "the rules hold beside an empty canal, as the sluice shuts or opens" (seed: u32) {
  set_time_limit(120s)
  var polder = beside_empty_canal(seed)
  for _ in 0..5 { step_and_check(edit polder) }
}

test "the rules hold whatever the player does" (moves: List<Move>) {
  set_time_limit(120s)
  var polder = Polder(Works.first())
  for move in moves[..min(moves.size, 10)] {
    match move {
      :build(plot, work) => polder.build(plot, work) catch _ {}
      :favor(district) => polder.toggle_favor(district)
      :hold(plot, force) => polder.weather.hold(over(plot), force)
      :release => polder.weather.release()
      :wait(minutes) => for _ in 0..minutes { step_and_check(edit polder) }
    }
  }
}

test "the rules hold through a week of wild weather" {
  set_time_limit(120s)
  var polder = Polder(Works.first())
  for _ in 0..7 * 24 * 60 { step_and_check(edit polder) }
  expect polder.water.sea > polder.water.fallen * 3 / 4
}

test "the rules hold while a cloudburst leaves each district's homes short in turn" {
  set_time_limit(120s)
  (district, home) = each((1, at(12, 9)), (2, at(18, 15)), (3, at(30, 12)), (4, at(34, 8)))
  var polder = calm_polder(), minutes_short = 0
  add_to_canal(edit polder, canal_brim)
  set_minute(edit polder, 100)
  polder.weather.hold(over(home), :cloudburst)
  while polder.minute < tide.period + tide.low_minutes {
    if polder.minute == 700 { polder.weather.release() }
    if polder.minute == 400 { add_to_canal(edit polder, polder.water.canal_room()) }

    step_and_check(edit polder)
    if polder.plan.shares.homes[district] < polder.plan.needs.homes[district] { minutes_short += 1 }
  }

  expect minutes_short > 300
}
