// Which drains may run, how full each may fill its ditch, and which flood meadows take water in.
// flow.stet then moves the water.
part of polder

// While a district's homes need room, its fields leave the top half of a ditch to the homes'
// drains. That's also the half that an inlet takes from.
const level_beside_homes = ditch_brim / 2

// A flood meadow is meant to hold water, so it drains last. It stops below the levels at which the
// homes and the fields do, and so never takes their place in a ditch that's busy.
const flood_meadow_level = ditch_brim / 4

// The drains and inlets are set by the last minute's plan.
fn Polder.run_drains(edit self) {
  claim flow.stays_on_land(old @water, @water)
  claim every plot: Plot {
    not @works.at(plot).is_channel() or @moved[plot] == (old @moved)[plot]
  }

  claim shuts_drains(@plan, @works, @network, old @moved, @moved)

  // No water leaves such a field by another way, either.
  claim every plot: Plot {
    not is_shut(plot, @plan, @works, @network) or @water.plots[plot] >= (old @water.plots)[plot]
  }

  // The only land that's flooded on purpose is a marked meadow, up to its banks, and only when its
  // own district has a threatened home or is short of room, or a cut-off home needs its ditch.
  claim every plot: Plot {
    d = land.district(plot)
    if not @works.at(plot).is_channel() and @water.plots[plot] > (old @water.plots)[plot] {
      @works.at(plot) == :flood_meadow
        and @water.plots[plot] <= flow.meadow_brim
        and (@plan.needs.homes[d] > 0
          or @plan.shares.fields[d] < @plan.needs.fields[d]
          or any drain in @network.drains { drain.plot == plot and @plan.cut_off.has(drain.ditch) })
    }
  }

  for drain in @network.drains {
    var limit = ditch_limit(@plan, drain, @works.at(drain.plot) == :flood_meadow)
    uses_spare_room = takes_room(@plan, drain)
    if uses_spare_room { limit = min(limit, @water.plots[drain.ditch] + @spare_room) }
    amount = flow.run_drain(edit @water, drain, limit, @minute)
    if uses_spare_room { @spare_room -= amount }
    @moved[drain.plot] += amount
    if opens_inlet(@plan, drain) { _ = flow.run_inlet(edit @water, @works, drain) }
  }
}

// How full a plot's drain may fill its ditch. This puts homes first within a district too, since
// a field could otherwise pass its water off as theirs.
fn ditch_limit(plan: Plan, drain: Drain, is_flood_meadow: Bool) -> Volume {
  spec d = land.district(drain.plot)

  claim if land.cover(drain.plot) == :home {
    result == ditch_brim
  } else if plan.shares.homes[d] < plan.needs.homes[d] {
    result == 0
  }

  district = land.district(drain.plot)
  if land.cover(drain.plot) == :home { return ditch_brim }
  if is_flood_meadow {
    return if opens_inlet(plan, drain) { 0 } else { flood_meadow_level }
  }

  if plan.needs.homes[district] == 0 { return ditch_brim }
  if plan.shares.fields[district] == 0 { 0 } else { level_beside_homes }
}

// Once a field's water is on a threatened home's way to the canal, it takes up room.
fn takes_room(plan: Plan, drain: Drain) -> Bool {
  land.cover(drain.plot) != :home and drain.is_drained and plan.ways.has(drain.ditch)
}

// Whether the flood meadow with this drain takes water in. It's kept for when it does some good.
fn opens_inlet(plan: Plan, drain: Drain) -> Bool {
  district = land.district(drain.plot)
  plan.needs.homes[district] > 0
    or plan.shares.fields[district] < plan.needs.fields[district]
    or plan.cut_off.has(drain.ditch)
}

// ## What the claims mean

// Whether this is a field, in a district whose homes are short of room. A flood meadow is shut
// sooner: as soon as its district has a threatened home, or less room than it needs, or a cut-off
// home needs its ditch.
spec fn is_shut(plot: Plot, plan: Plan, works: Works, network: Network) -> Bool {
  d = land.district(plot)
  if works.at(plot) == :flood_meadow {
    plan.needs.homes[d] > 0
      or plan.shares.fields[d] < plan.needs.fields[d]
      or every drain in network.drains { drain.plot != plot or plan.cut_off.has(drain.ditch) }
  } else {
    land.cover(plot) != :home
      and not works.at(plot).is_channel()
      and plan.shares.homes[d] < plan.needs.homes[d]
  }
}

spec fn shuts_drains(
  plan: Plan,
  works: Works,
  network: Network,
  moved_before: ByPlot,
  moved: ByPlot,
) -> Bool {
  every plot: Plot {
    not is_shut(plot, plan, works, network) or moved[plot] == moved_before[plot]
  }
}
