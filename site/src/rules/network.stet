// Where water can go, which is worked out afresh whenever the works change.
import ./land { District, Plot }
import ./works { Works }

// Ditches that are joined on one terrace, so that their water finds one level. Its pumps lift to
// its `outfalls`. It `is_drained` if any of them leads, stage by stage, to the canal, and those
// that do are listed first.
pub data Reach { plots: List<Plot>, outfalls: List<Plot>, district: District, is_drained: Bool }

// A plot's drain, which runs under the ground to a ditch that's `distance` plots away.
pub data Drain { plot: Plot, ditch: Plot, distance: Int, is_drained: Bool }

// For each plot of ditch that has a way to a pump, `downstream` has the next plot on that way.
pub data Network {
  reaches: List<Reach>,
  drained_ditches: Set<Plot>,
  drains: List<Drain>,
  canal_pumps: List<Plot>,
  stage_pumps: List<Plot>,
  downstream: Map<Plot, Plot>,
}

// The network lists once each pump that has somewhere to lift to, and nothing else as a pump. Each
// drain runs from a plot that isn't dug to one that is, and a reach is all ditch.
pub spec fn Network.fits(self, works: Works) -> Bool {
  every plot: Plot {
    is_pump = works.at(plot) == :pump
    @canal_pumps.has(plot) == (is_pump and land.depth(plot) == 1)
      and @stage_pumps.has(plot)
        == (is_pump and land.depth(plot) > 1 and works.at(plot - land.columns).is_channel())
  }
    and @canal_pumps.all_distinct(pump => pump)
    and @stage_pumps.all_distinct(pump => pump)
    and every drain in @drains {
      not works.at(drain.plot).is_channel() and works.at(drain.ditch).is_channel()
    }
    and every reach in @reaches { is_all_ditch(reach.plots, works) }
}

spec fn is_all_ditch(plots: [Plot], works: Works) -> Bool {
  every plot in plots { works.at(plot).is_channel() }
}

pub fn Network.new(works: Works) -> Network {
  claim result.fits(works)

  proof land.lowland_is_complete()
  pumps = land.lowland.filter(plot => works.at(plot) == :pump)
  canal_pumps = pumps.filter(pump => land.depth(pump) == 1)
  stage_pumps = pumps.filter(pump => land.depth(pump) > 1 and works.at(outfall(pump)).is_channel())
  reaches = find_reaches(works)
  var downstream = Map<Plot, Plot>()
  for plot, trail in explore(canal_pumps + stage_pumps, plot => works.at(plot).is_channel()) {
    if trail.distance > 0 { downstream[plot] = trail.back }
  }

  drained_ditches = Set.of(reaches.filter(reach => reach.is_drained).flat_map(reach => reach.plots))
  drains = find_drains(works, reaches)
  Network { reaches, drained_ditches, drains, canal_pumps, stage_pumps, downstream }
}

// The pumps that have somewhere to lift to.
pub fn Network.pumps(self) -> List<Plot> { @canal_pumps + @stage_pumps }

// The plots whose water has a way to the canal.
pub fn Network.drained_plots(self) -> Set<Plot> {
  Set.of(
    @drained_ditches.keys() + @drains.filter(drain => drain.is_drained).map(drain => drain.plot)
  )
}

// Every plot of ditch on the way up from these: their own reaches, and each reach that those lift
// into, stage by stage. Going from the lowest reach to the highest finds them all in one pass.
pub fn Network.ways_from(self, ditches: [Plot]) -> Set<Plot> {
  var entrances = Set.of(ditches), ways = Set<Plot>()
  for reach in reverse @reaches {
    if not reach.plots.any(plot => entrances.has(plot)) { continue }
    ways.extend(reach.plots)
    entrances.extend(reach.outfalls)
  }

  ways
}

// Every plot of the reaches that these ditches are in.
pub fn Network.joined_to(self, ditches: [Plot]) -> Set<Plot> {
  claim every plot: Plot {
    result.has(plot) == any reach in @reaches {
      reach.plots.has(plot) and any ditch in ditches { reach.plots.has(ditch) }
    }
  }

  var joined = Set<Plot>()
  for reach in @reaches {
    if ditches.any(ditch => reach.plots.has(ditch)) { joined.extend(reach.plots) }
  }

  joined
}

// The plot that a pump lifts its water to.
pub fn outfall(pump: Plot) -> Plot { pump - land.columns }

// Higher reaches come first, so each can tell whether the one that it feeds is drained.
fn find_reaches(works: Works) -> List<Reach> {
  claim every reach in result { is_all_ditch(reach.plots, works) }

  var reaches = List<Reach>(), seen = Set<Plot>(), drained = Set<Plot>()
  for start in land.lowland.sorted_by(land.depth) {
    invariant every reach in reaches { is_all_ditch(reach.plots, works) }

    if seen.has(start) or not works.at(start).is_channel() { continue }
    plots = explore([start], plot => works.at(plot).is_channel()).keys()
    prove is_all_ditch(plots, works)
    pumps = plots.filter(plot => works.at(plot) == :pump)
    outlets = pumps.filter(pump => land.depth(pump) == 1 or drained.has(outfall(pump)))
    prove is_all_ditch(outlets + plots.filter(plot => not outlets.has(plot)), works)
    is_drained = not outlets.is_empty()
    for plot in plots {
      seen.add(plot)
      if is_drained { drained.add(plot) }
    }

    reaches.push(Reach {
      plots: outlets + plots.filter(plot => not outlets.has(plot)),
      outfalls: pumps.map(outfall),
      district: land.district(start),
      is_drained,
    })
  }

  reaches
}

// A plot drains to the nearest ditch on its terrace that leads to the canal. Only if there's no
// such ditch does it use a dead end.
fn find_drains(works: Works, reaches: [Reach]) -> List<Drain> {
  proved require every reach in reaches { is_all_ditch(reach.plots, works) }
  claim every drain in result {
    not works.at(drain.plot).is_channel() and works.at(drain.ditch).is_channel()
  }

  to_canal = explore(reaches.filter(it => it.is_drained).flat_map(it => it.plots), _ => true)
  to_any = explore(reaches.flat_map(reach => reach.plots), _ => true)
  prove every _, trail in to_canal { works.at(trail.start).is_channel() }
  prove every _, trail in to_any { works.at(trail.start).is_channel() }
  land.lowland.filter(plot => not works.at(plot).is_channel()).filter_map(plot => {
    trail = try (if to_canal.has(plot) { to_canal.get(plot) } else { to_any.get(plot) })
    Drain { plot, ditch: trail.start, distance: trail.distance, is_drained: to_canal.has(plot) }
  })
}

// The shortest way to a plot from one of the starts. `back` is the plot before it on that way.
data Trail { start: Plot, back: Plot, distance: Int }

// Searches outward from the starts, without leaving their terraces.
fn explore(starts: [Plot], can_enter: fn(Plot) -> Bool) -> Map<Plot, Trail> {
  claim every plot, trail in result {
    starts.has(trail.start) and (starts.has(plot) or can_enter(plot))
  }

  var trails = Map<Plot, Trail>(), waiting = Deque<(Plot, Trail)>()
  for start in starts {
    waiting.push_back((start, Trail { start, back: start, distance: 0 }))
  }

  while waiting.pop_front() is some((plot, trail)) {
    invariant every (found, way) in waiting {
      starts.has(way.start) and (starts.has(found) or can_enter(found))
    }

    if trails.has(plot) { continue }
    trails[plot] = trail
    for next in land.neighbors(plot) {
      if land.depth(next) == land.depth(plot) and can_enter(next) {
        waiting.push_back((next, Trail { ..trail, back: plot, distance: trail.distance + 1 }))
      }
    }
  }

  trails
}
