// The flood meadows in a whole polder, which the drains, the needs and the shares all have a part
// in.
import shading { vec2 }
import ./flow
import ./helpers { at, calm_polder, is_field, lifted, pour, run_for, run_until }
import ./land { District, Plot }
import ./polder { Polder, pump_once, rain_on, set_minute }
import ./samples { after_pumps, scattered_polder }
import ./score { Tally }
import ./sharing { Portions }
import ./water { Volume, canal_brim }
import ./works { Works }

fn on_flood_meadows(polder: Polder, district: District) -> Int {
  land.lowland
    .filter(plot => land.district(plot) == district and polder.works.at(plot) == :flood_meadow)
    .sum(plot => polder.water.plots[plot])
}

// ## Taking water

test "flood meadows fill up, and leave less water in every home of their district" {
  var plain = calm_polder(), marked = calm_polder()
  for (x, y) in [(8, 6), (9, 6), (13, 6), (14, 6), (15, 6), (8, 8)] {
    marked.build(at(x, y), :flood_meadow)
  }

  pour(edit plain, 12, 9, 150)
  pour(edit marked, 12, 9, 150)
  run_for(edit plain, 250)
  run_for(edit marked, 250)
  expect marked.water.plots[at(9, 6)] >= flow.meadow_brim > plain.water.plots[at(9, 6)] * 3
  for home in land.lowland.filter(plot => land.cover(plot) == :home and land.district(plot) == 1) {
    expect marked.water.plots[home] < plain.water.plots[home] - 50
  }
}

test "a flood meadow stays dry while the canal has room and no home is threatened" {
  var polder = calm_polder()
  polder.build(at(6, 9), :flood_meadow)
  for y in 6..=12 { rain_on(edit polder, at(3, y), 600) }
  run_for(edit polder, 10)
  expect polder.water.plots[at(5, 9)] > 200 and polder.water.plots[at(6, 9)] == 0
}

test "a flood meadow takes water for its own district's homes, and not for another's" {
  (home, is_own) = each((at(30, 12), true), (at(8, 7), false))
  var polder = calm_polder()
  set_minute(edit polder, 300)
  rain_on(edit polder, home, 480)
  for y in 6..=13 { rain_on(edit polder, at(27, y), 480) }
  run_for(edit polder, 5)
  expect (polder.water.plots[at(28, 13)] > 0) == is_own
}

// Diepmeer's lowest terrace has lost its pump, and a gale is held there from minute 200 to 350.
// This returns minute 2,049, and the score from minute 200.
fn cut_off_in_gale(meadows: [Plot]) -> (Polder, Tally) {
  var polder = calm_polder(), tally = Tally {}
  polder.build(at(20, 13), :nothing)
  for meadow in meadows { polder.build(meadow, :flood_meadow) }
  run_until(edit polder, 200)
  polder.weather.hold(vec2(20, 14), :gale)
  while polder.minute < 2049 {
    if polder.minute == 350 { polder.weather.release() }
    polder.step()
    tally.count(polder)
    expect polder.plan.needs.homes[2] == 0
  }

  (polder, tally)
}

test "flood meadows save the homes that are cut off with them, which still need no room" {
  meadows = land.lowland.filter(plot => {
    is_free = land.cover(plot) == :meadow and plot != at(20, 13) and is_field(plot, Works.first())
    is_free and land.district(plot) == 2 and land.depth(plot) == 3
  })

  (polder, tally) = cut_off_in_gale(meadows)
  expect (meadows.size, tally.homes.sum(), on_flood_meadows(polder, 2)) == (14, 78, 39_185)
}

test "a flood meadow on the terrace above isn't flooded for homes that are cut off from it" {
  (polder, tally) = cut_off_in_gale([at(19, 11)])
  expect (tally.homes.sum(), on_flood_meadows(polder, 2)) == (10_405, 0)
  expect land.homes.all(home => land.district(home) != 2 or polder.water.plots[home] >= 350)
}

// ## Holding it, and letting it go

// The four that Oudedorp begins with.
const village_meadows: List<Plot> = [at(9, 16), at(10, 16), at(9, 17), at(10, 17)]

fn with_full_meadows(canal: Volume, puddles: [(Int, Int, Volume)] = []) -> Polder {
  full = village_meadows.map(meadow => (land.column(meadow), land.row(meadow), Volume(5000)))
  after_pumps(canal, full + puddles)
}

test "flood meadows that hold more than the canal could are drained once the homes are safe" {
  var polder = calm_polder()
  meadows = land.lowland.filter(plot => {
    land.district(plot) == 1 and land.cover(plot) == :meadow and polder.works.at(plot) == :nothing
  })

  expect meadows.size == 33
  for meadow in meadows { polder.build(meadow, :flood_meadow) }
  run_for(edit polder, 200)
  pour(edit polder, 12, 12, 150)
  run_until(edit polder, 2452)
  var in_all = 0
  while polder.minute < 2696 {
    polder.step()
    in_all += lifted(polder)[1]
  }

  expect in_all > 12_000
  run_until(edit polder, 4850)
  expect on_flood_meadows(polder, 1) < 11_000
}

test "full flood meadows ask for no room, and drain into a canal that couldn't take all they hold" {
  var polder = with_full_meadows(20_000)
  expect polder.plan.needs == Portions {}
  run_until(edit polder, 420)
  expect (on_flood_meadows(polder, 1), polder.water.canal) == (18_700, 21_265)
}

test "the tulips aren't rationed for the water on a neighbor's flood meadows" {
  polder = with_full_meadows(30_000, puddles: [(3, 6, 400), (3, 7, 400), (3, 8, 400)])
  expect (polder.plan.needs.fields[0], polder.plan.shares.fields[0]) == (1200, 1200)
  expect polder.moved[at(3, 6)] == 60
}

test "flood meadows hold their water while their district is short of room, until the sluice opens" {
  var polder = with_full_meadows(canal_brim)
  polder.step()
  expect polder.plan.shares.fields[1] < polder.plan.needs.fields[1]
  for (minute, held) in [(301, 19_990), (743, 19_990), (900, 18_300)] {
    run_until(edit polder, minute)
    expect on_flood_meadows(polder, 1) == held
  }
}

test "flood meadows ask for no room while a home is threatened, and hold their water until it's safe" {
  var polder = with_full_meadows(0, puddles: [(8, 7, 480)])
  expect polder.plan.needs == Portions { homes: [0, 480, 0, 0, 0] }
  run_until(edit polder, 363)
  expect (on_flood_meadows(polder, 1), polder.water.plots[at(8, 7)]) == (20_000, 249)
  run_until(edit polder, 420)
  expect on_flood_meadows(polder, 1) == 19_382
}

test "no share and no pump's work depends on what the flood meadows hold, whatever is built" (
  seed: u32,
) {
  set_time_limit(120s)
  var low = scattered_polder(seed)
  var full = copy low
  for meadow in land.lowland.filter(plot => full.works.at(plot) == :flood_meadow) {
    rain_on(edit full, meadow, flow.meadow_brim - full.water.plots[meadow])
  }

  pump_once(edit low)
  pump_once(edit full)
  expect full.plan.needs == low.plan.needs and full.plan.shares == low.plan.shares
  expect full.moved == low.moved
}
