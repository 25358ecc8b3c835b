// A minute of the water that moves without a pump: over the ground, down the drains, along the
// ditches and into the flood meadows.
import ./land { Plot }
import ./network { Drain, Reach }
import ./water { Volume, Water, ditch_brim }
import ./works { Works }

// Heights are given as the volume that fills a plot that high.
const terrace_height = 10_000
const furrow_height = 150
const bank_height = 500
pub const meadow_brim = 5000

const inlet_per_minute = 30

// Nothing here adds any water, or gets it into the canal or the sea.
pub spec fn stays_on_land(before: Water, after: Water) -> Bool {
  after.fallen == before.fallen and after.canal == before.canal and after.sea == before.sea
}

// ## Over the ground

// Each pair of low plots that share a side.
const borders: List<(Plot, Plot)> = land.lowland.flat_map(plot => {
  land.neighbors(plot)
    .filter(other => other > plot and land.depth(other) > 0)
    .map(other => (plot, other))
})

// Water that's deep enough to cross the border between two plots runs to the one where it's lower.
pub fn spread(edit water: Water, works: Works) {
  claim stays_on_land(old water, water)

  for (a, b) in borders {
    if water.plots[a] <= furrow_height and water.plots[b] <= furrow_height { continue }
    sill = max(rim(works, a), rim(works, b))
      + if land.depth(a) == land.depth(b) { 0 } else { bank_height }
    drop = max(surface(water, works, a), sill) - max(surface(water, works, b), sill)
    if drop > 0 { water.flow(a, b, drop / 16) } else { water.flow(b, a, -drop / 16) }
  }
}

fn ground(plot: Plot) -> Int { -land.depth(plot) * terrace_height }

fn surface(water: Water, works: Works, plot: Plot) -> Int {
  ground(plot) + water.plots[plot] - if works.at(plot).is_channel() { ditch_brim } else { 0 }
}

// The height of the edge of a plot, which water has to top to get in or out.
fn rim(works: Works, plot: Plot) -> Int {
  ground(plot) + match works.at(plot) {
    :flood_meadow => meadow_brim
    :ditch | :pump => bank_height
    :nothing => if land.cover(plot) == :home { bank_height } else { furrow_height }
  }
}

// ## Through the drains

// A drain is slower the farther it has to run.
table drain_per_hour(distance: Int) -> Int {
  1    => 180
  2    => 110
  3    => 55
  else => 20
}

// Lets a plot's water into its ditch, as long as that holds less than `ditch_limit`.
pub fn run_drain(edit water: Water, drain: Drain, ditch_limit: Volume, minute: Size) -> Volume {
  claim result == 0 or (old water.plots)[drain.ditch] + result <= ditch_limit
  claim every plot: Plot {
    water.plots[plot] >= (old water.plots)[plot] - if plot == drain.plot { result } else { 0 }
  }

  claim stays_on_land(old water, water)

  // Homes have gutters. An hour's amount is dealt out to its minutes in whole units.
  per_hour = drain_per_hour(drain.distance) * if land.cover(drain.plot) == :home { 2 } else { 1 }
  turn = (minute + drain.plot) % 60
  per_minute = (turn + 1) * per_hour / 60 - turn * per_hour / 60
  water.flow(drain.plot, drain.ditch, min(per_minute, ditch_limit - water.plots[drain.ditch]))
}

// Lets water out of a ditch that's over half full, into a meadow that has been marked for it.
pub fn run_inlet(edit water: Water, works: Works, drain: Drain) -> Volume {
  claim works.at(drain.plot) == :flood_meadow or identical(water, old water)
  claim result == 0 or land.cover(drain.plot) == :meadow
  claim stays_on_land(old water, water)

  if works.at(drain.plot) != :flood_meadow { return 0 }
  spare = water.plots[drain.ditch] - ditch_brim / 2
  room = meadow_brim - water.plots[drain.plot]
  water.flow(drain.ditch, drain.plot, min(inlet_per_minute, min(spare, room)))
}

// ## Along the ditches

// Evens out a reach, by gathering its water on one plot and dealing it out again. What doesn't
// divide stays on that first plot. If the reach leads to the canal, that's a pump that leads there
// too, so none is left stranded.
pub fn level(edit water: Water, reach: Reach) {
  claim stays_on_land(old water, water)

  first = reach.plots.first() else return
  for plot in reach.plots[1..] { water.flow(plot, first, water.plots[plot]) }
  even = water.plots[first] / reach.plots.size
  for plot in reach.plots[1..] { water.flow(first, plot, even) }
}
