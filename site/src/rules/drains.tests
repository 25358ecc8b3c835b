import ./controller { plan_for, village }
import ./helpers { at }

test "fields hold their water back while their own district's homes are threatened" {
  field = Drain { plot: at(8, 13), ditch: at(8, 15), distance: 2, is_drained: true }
  needs = plan_for(village(250)).needs
  expect ditch_limit(Plan(280, needs), field, false) == 0
  expect ditch_limit(Plan(281, needs), field, false) == 200
  expect ditch_limit(plan_for(village(0)), field, false) == 400
}

test "a flood meadow fills its ditch a quarter full, unless a home is threatened or a share is short" {
  meadow = Drain { plot: at(10, 16), ditch: at(11, 16), distance: 1, is_drained: true }
  expect ditch_limit(plan_for(village(250)), meadow, true) == 0
  expect ditch_limit(Plan(729, plan_for(village(0)).needs), meadow, true) == 0
  expect ditch_limit(Plan(730, plan_for(village(0)).needs), meadow, true) == 100
}

test "inlets open for a threatened home or a short share, and not otherwise" {
  meadow = Drain { plot: at(10, 16), ditch: at(11, 16), distance: 1, is_drained: true }
  expect opens_inlet(plan_for(village(250)), meadow)
  expect opens_inlet(Plan(729, plan_for(village(0)).needs), meadow)
  expect not opens_inlet(Plan(730, plan_for(village(0)).needs), meadow)
}
