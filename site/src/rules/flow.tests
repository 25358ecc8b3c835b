import ./helpers { at }

fn wet(plot: Plot, amount: Volume) -> Water {
  var water = Water()
  water.rain_on_land(plot, amount)
  water
}

fn spread_for_an_hour(edit water: Water, works: Works) {
  for _ in 0..60 { spread(edit water, works) }
}

test "a puddle stays where it fell" {
  var water = wet(at(1, 8), furrow_height)
  spread_for_an_hour(edit water, Works())
  expect water.plots[at(1, 8)] == furrow_height
}

test "a flood spills down a terrace, but never up one or across a dike" {
  var above = wet(at(6, 10), 9000), below = wet(at(6, 11), 5000)
  spread_for_an_hour(edit above, Works())
  spread_for_an_hour(edit below, Works())
  expect above.plots[at(6, 11)] > 0 and below.plots[at(6, 10)] == 0
  expect land.all_plots().all(plot => land.column(plot) < 7 or above.plots[plot] == 0)
}

test "a flood meadow's banks keep its water in" {
  var water = wet(at(28, 13), meadow_brim)
  spread_for_an_hour(edit water, Works.first())
  expect water.plots[at(28, 13)] == meadow_brim
}

fn drained_in_an_hour(plot: Plot, distance: Int, ditch_limit: Volume) -> Int {
  var water = wet(plot, 1000)
  drain = Drain { plot, ditch: at(11, 7), distance, is_drained: true }
  for minute in 0..60 { _ = run_drain(edit water, drain, ditch_limit, minute) }
  water.plots[drain.ditch]
}

test "a drain is quicker near its ditch and from a home, and stops at its limit" {
  expect drained_in_an_hour(at(8, 8), 1, ditch_brim) == 180
  expect drained_in_an_hour(at(8, 8), 5, ditch_brim) == 20
  expect drained_in_an_hour(at(10, 7), 1, ditch_brim) == 360
  expect drained_in_an_hour(at(10, 7), 1, 50) == 50
}

test "an inlet takes the top half of a ditch, and only into a marked meadow" {
  var water = wet(at(27, 13), ditch_brim)
  for plot in [at(26, 12), at(28, 13)] {
    drain = Drain { plot, ditch: at(27, 13), distance: 1, is_drained: true }
    for _ in 0..60 { _ = run_inlet(edit water, Works.first(), drain) }
  }

  expect (water.plots[at(26, 12)], water.plots[at(28, 13)]) == (0, ditch_brim / 2)
}

test "a reach finds one level, and the odd units go to its pump" {
  plots: List<Plot> = [at(3, 6), at(3, 7), at(3, 8)]
  var water = wet(at(3, 8), 302)
  level(edit water, Reach { plots, outfalls: [], district: 0, is_drained: true })
  expect plots.map(plot => water.plots[plot]) == [102, 100, 100]
}
