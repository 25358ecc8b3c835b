import shading { vec2 }
import ./checks { is_about_to_empty }
import ./helpers { at, calm_polder, gets, lifted, pour, run_for, run_until }
import ./model
import ./polder { Polder, pump_once }
import ./samples { after_pumps, beside_empty_canal, scattered_polder, wet_village }
import ./sharing { Portions }
import ./water { canal_brim }
import ./works { Works }

const field_pump = 6 * land.columns + 3
const village_pump = 6 * land.columns + 12

// Runs both pumps for a minute, with 100 minutes to go until low tide unless it says otherwise. It
// returns what the field's lifted, and then the village's.
fn on_shares(
  room: Volume,
  needs: Portions,
  minute: Size = tide.period - 100,
  favored: District? = none,
) -> (Int, Int) {
  var water = Water()
  water.rain_on_canal(at(0, 6), canal_brim - room)
  water.rain_on_land(field_pump, 400)
  water.rain_on_land(village_pump, 400)
  plan = Plan(room, needs, ways: Set.of([village_pump]), favored: favored)
  var spare_room: Volume = plan.spare_room()
  result = lift_shares(edit water, [field_pump, village_pump], plan, minute, edit spare_room)
  expect result.sum() == result[field_pump] + result[village_pump]
  (result[field_pump], result[village_pump])
}

const after_storm = Portions { homes: [0, 3000, 0, 0, 0], fields: [5000, 0, 0, 0, 0] }

test "with room for all, every pump runs flat out" {
  expect on_shares(8000, after_storm) == (60, 60)
}

test "a field's pump waits while the homes need the room, even though it's first in line" {
  expect on_shares(3000, after_storm) == (0, 60)
  expect on_shares(10, after_storm) == (0, 10)
}

test "a short share is made to last until low tide, and is then used freely" {
  expect on_shares(5000, after_storm) == (20, 60)
  expect on_shares(5000, after_storm, minute: tide.period) == (60, 60)
}

test "a favored district's share is made to last too, if it's short" {
  soaked = Portions { fields: [5000, 3000, 0, 0, 0] }
  expect on_shares(2000, soaked, favored: 0) == (20, 0)
  expect on_shares(5500, soaked, favored: 0) == (60, 5)
}

test "nothing is lifted into a full canal" { expect on_shares(0, after_storm) == (0, 0) }

test "a lower stage stops when the ditch above it is full" {
  var water = Water(), moved = 0, spare_room: Volume = 0
  water.rain_on_land(at(3, 13), 400)
  water.rain_on_land(at(3, 12), ditch_brim - 70)
  for _ in 0..3 {
    plan = Plan(0, Portions {})
    moved += lift_to_ditches(edit water, [at(3, 13)], Set(), plan, edit spare_room)[at(3, 13)]
  }

  expect (moved, water.plots[at(3, 12)]) == (70, ditch_brim)
}

// ## Homes before fields, pump by pump

test "the ditch below a threatened village counts as the fields', and has its turn if there's room" {
  polder = after_pumps(0, wet_village)
  expect polder.plan.needs == Portions { homes: [0, 280, 0, 0, 0], fields: [0, 300, 0, 0, 0] }
  expect (polder.moved[at(10, 6)], polder.moved[at(11, 13)]) == (30, 60)
}

test "the pump below a village that's short of room waits, and another district's doesn't" {
  polder = after_pumps(35_800, wet_village + [(3, 13, 300)])
  expect (polder.plan.shares.homes[1], polder.plan.needs.homes[1]) == (200, 280)
  expect [at(10, 6), at(11, 13), at(3, 13)].map(pump => polder.moved[pump]) == [30, 0, 60]
}

test "the pump below the village waits out a gale, and the village's own pumps run" {
  var polder = calm_polder()
  run_for(edit polder, 200)
  pour(edit polder, 12, 18, 200)
  polder.weather.hold(vec2(12, 8), :gale)
  before = copy polder.moved
  while polder.minute < 743 {
    if polder.minute == 500 { polder.weather.release() }
    polder.step()
    expect polder.plan.shares.homes[1] < polder.plan.needs.homes[1]
  }

  expect polder.moved[at(11, 13)] - before[at(11, 13)] == 0
  expect [at(10, 6), at(12, 6)].sum(pump => polder.moved[pump] - before[pump]) == 14_530
}

test "every stage above a threatened home counts as its own, and runs while room is short" {
  polder = after_pumps(35_800, [(18, 14, 600), (20, 13, 100), (20, 9, 100), (20, 6, 100)])
  expect polder.plan.needs == Portions { homes: [0, 0, 900, 0, 0] }
  expect polder.plan.shares == Portions { homes: [0, 0, 200, 0, 0] }
  expect [13, 9, 6].all(y => polder.moved[at(20, y)] == 60)
}

// Graswijk's home, the pump on its way, and one on the canal that joins no ditch.
fn with_lone_pump(canal: Volume) -> Polder {
  after_pumps(canal, [(30, 12, 1000), (27, 6, 100), (31, 6, 400)], new_pump: at(31, 6))
}

test "a pump on the canal that serves no home has the fields' share, if there's room" {
  polder = with_lone_pump(0)
  expect polder.plan.shares == Portions { homes: [0, 0, 0, 1100, 0], fields: [0, 0, 0, 400, 0] }
  expect (polder.moved[at(27, 6)], polder.moved[at(31, 6)]) == (60, 60)
}

test "a pump on the canal that serves no home waits while its district's homes are short" {
  polder = with_lone_pump(35_500)
  expect (polder.moved[at(27, 6)], polder.moved[at(31, 6)]) == (60, 0)
  expect polder.plan.needs == Portions { homes: [0, 0, 0, 1100, 0], fields: [0, 0, 0, 400, 0] }
  expect polder.plan.shares == Portions { homes: [0, 0, 0, 500, 0] }
}

// The home's water is too shallow to spill onto the fields, which would free some of its room.
test "a pump that serves no home lifts only what its district's homes can spare" {
  spare = each(0, 25)
  var polder =
    after_pumps(35_420 - spare, [(30, 12, 480), (27, 6, 100), (31, 6, 400)], new_pump: at(31, 6))
  run_for(edit polder, 100)
  expect polder.moved[at(31, 6)] == spare
}

test "the pump below a village lifts into its ditch only what the village can spare" {
  spare = each(0, 25)
  polder = after_pumps(35_720 - spare, wet_village)
  expect (polder.moved[at(10, 6)], polder.moved[at(11, 13)]) == (30, spare)
}

// Whether a pump lifts fields' water into the canal, or onto a threatened home's way there.
fn lifts_into_room(pump: Plot, ways: Set<Plot>, works: Works) -> Bool {
  above = pump - land.columns
  not ways.has(pump)
    and (land.depth(pump) == 1 or (ways.has(above) and model.leads_to_canal(above, works)))
}

test "a pump waits just when it's on no home's way, and the homes are short or can spare no more" (
  seed: u32,
) {
  set_time_limit(120s)
  var polder = scattered_polder(seed)
  before = copy polder.water
  pump_once(edit polder)

  // What tops up the canal has a test of its own.
  expect is_about_to_empty(polder) or polder.lifts.top_up.sum() == 0
  by_plan = List.filled_by(land.plot_count, it => polder.lifts.of(it) - polder.lifts.top_up[it])
  (needs, shares, ways) = (polder.plan.needs, polder.plan.shares, model.ways(polder, before))
  takers = polder.network.pumps().filter(pump => lifts_into_room(pump, ways, polder.works))
  left = max(polder.plan.room - needs.homes.sum(), 0) - takers.sum(pump => by_plan[pump])
  expect left >= 0
  for pump in polder.network.pumps() {
    district = land.district(pump)
    load = min(before.plots[pump], pump_per_minute)
    expect by_plan[pump] <= 60
    if shares.homes[district] < needs.homes[district] and not ways.has(pump) {
      expect by_plan[pump] == 0
    } else if takers.has(pump) and left == 0 {
      continue
    } else if land.depth(pump) > 1 {
      expect by_plan[pump] >= min(load, ditch_brim - before.plots[pump - land.columns])
    } else if by_plan[pump] < load {
      // Its district has used up the homes' share, and has begun on the fields' if there is one.
      expect lifted(polder)[district] >= shares.homes[district] + min(shares.fields[district], 1)
    }
  }
}

// ## Topping up the canal

test "flooded homes with no share go on lifting while the sluice will let it out" {
  var polder = calm_polder()
  polder.toggle_favor(2)
  run_until(edit polder, 500)
  polder.weather.hold(vec2(17, 8), :cloudburst)
  run_until(edit polder, 869)
  expect (lifted(polder), polder.water.canal) == ([0, 52, 60, 0, 0], 200)
  for minute in 870..=943 {
    expect gets(polder, 1).0 == 0
    polder.step()
    expect lifted(polder) == [0, if minute < 943 { 120 } else { 0 }, 60, 0, 0]
    if minute == 900 {
      expect (polder.plan.room, gets(polder, 2).0) == (14_695, 14_695)
      polder.weather.release()
    }
  }

  expect gets(polder, 1).0 == 0
}

test "fields with no share top up the canal after the homes, until the sluice's last minute" {
  var polder = calm_polder()
  polder.weather.hold(vec2(9, 6), :cloudburst)
  for (minute, from_tulips) in [(50, 29), (100, 50), (198, 60), (199, 0)] {
    run_until(edit polder, minute)
    expect lifted(polder) == [from_tulips, 120, 0, 0, 0]
  }
}

test "equals top up the canal from west to east, and the favored district before them" {
  (favored, amounts) = each((none, [60, 120, 20, 0, 0]), (some(District(2)), [20, 120, 60, 0, 0]))
  var polder = calm_polder()
  if favored is some(district) { polder.toggle_favor(district) }
  for (heart, until) in [(vec2(2, 9), 40), (vec2(22, 7), 80), (vec2(12, 6), 150)] {
    polder.weather.hold(heart, :cloudburst)
    run_until(edit polder, until)
  }

  expect List.filled_by(5, d => gets(polder, d).0 > 0) == [false, true, false, false, false]
  expect lifted(polder) == amounts and polder.water.canal == 200
}

test "pumps go beyond their shares just until the canal holds 200, homes first and then the favored" (
  seed: u32,
) {
  set_time_limit(120s)
  var polder = beside_empty_canal(seed)
  before = copy polder
  pump_once(edit polder)
  (pumps, ways) = (model.canal_pumps(polder.works), model.ways(polder, before.water))
  var canal = before.water.canal
  shared = polder.lifts.on_shares
  var water = copy before.water, spare_room: Volume = polder.plan.spare_room()
  expect shared == lift_shares(edit water, pumps, polder.plan, polder.minute, edit spare_room)
  for pump in pumps { canal += shared[pump] }
  for (is_on_way, is_favored) in [(true, true), (true, false), (false, true), (false, false)] {
    var could = 0, did = 0
    for pump in pumps {
      d = land.district(pump)
      if ways.has(pump) != is_on_way or (polder.works.favored == d) != is_favored { continue }
      is_held_back = not is_on_way and polder.plan.shares.homes[d] < polder.plan.needs.homes[d]
      most = if is_held_back { 0 } else { min(before.water.plots[pump], 60) }
      expect shared[pump] <= polder.lifts.of(pump) <= most
      could += most - shared[pump]
      did += polder.lifts.top_up[pump]
    }

    will_be_open = (polder.minute + 1) % 744 < 200
    expect did == if will_be_open { min(could, max(200 - canal, 0)) } else { 0 }
    canal += did
  }

  expect polder.water.canal == canal
}
