import ./helpers { at }
import ./sharing { Portions }
import ./water { canal_brim }

const field_pump = 6 * land.columns + 3
const village_pump = 6 * land.columns + 12

// Runs both pumps for a minute, with 100 minutes to go until low tide unless it says otherwise. It
// returns what the field's lifted, and then the village's.
fn lifted(
  room: Volume,
  needs: Portions,
  minute: Size = tide.period - 100,
  favored: District? = none,
) -> (Int, Int) {
  var water = Water()
  water.rain_on_canal(at(0, 6), canal_brim - room)
  water.rain_on_land(field_pump, 400)
  water.rain_on_land(village_pump, 400)
  plan = Plan(room, needs, ways: Set.of([village_pump]), favored: favored)
  var spare_room: Volume = plan.spare_room()
  result = lift_shares(edit water, [field_pump, village_pump], plan, minute, edit spare_room)
  expect result.sum() == result[field_pump] + result[village_pump]
  (result[field_pump], result[village_pump])
}

const after_storm = Portions { homes: [0, 3000, 0, 0, 0], fields: [5000, 0, 0, 0, 0] }

test "with room for all, every pump runs flat out" { expect lifted(8000, after_storm) == (60, 60) }

test "a field's pump waits while the homes need the room, even though it's first in line" {
  expect lifted(3000, after_storm) == (0, 60)
  expect lifted(10, after_storm) == (0, 10)
}

test "a short share is made to last until low tide, and is then used freely" {
  expect lifted(5000, after_storm) == (20, 60)
  expect lifted(5000, after_storm, minute: tide.period) == (60, 60)
}

test "a favored district's share is made to last too, if it's short" {
  soaked = Portions { fields: [5000, 3000, 0, 0, 0] }
  expect lifted(2000, soaked, favored: 0) == (20, 0)
  expect lifted(5500, soaked, favored: 0) == (60, 5)
}

test "nothing is lifted into a full canal" { expect lifted(0, after_storm) == (0, 0) }

test "a lower stage stops when the ditch above it is full" {
  var water = Water(), moved = 0, spare_room: Volume = 0
  water.rain_on_land(at(3, 13), 400)
  water.rain_on_land(at(3, 12), ditch_brim - 70)
  for _ in 0..3 {
    plan = Plan(0, Portions {})
    moved += lift_to_ditches(edit water, [at(3, 13)], Set(), plan, edit spare_room)[at(3, 13)]
  }

  expect (moved, water.plots[at(3, 12)]) == (70, ditch_brim)
}
