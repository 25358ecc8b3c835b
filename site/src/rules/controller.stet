// The controller, which looks ahead to the next low tide and decides who has to wait.
import ./land { District, Plot }
import ./network { Drain, Network, Reach }
import ./pumping { pump_per_minute }
import ./sharing { ByDistrict, Plan, Portions }
import ./tide
import ./water { Volume, Water, ditch_brim, sluice_per_minute }
import ./weather { Forecast }
import ./works { Works }

const threat_level = 250

// A home is threatened if, undrained, it would stand in 25 mm of water by the next low tide.
pub fn is_threatened(plot: Plot, water: Water, forecast: Forecast) -> Bool {
  land.cover(plot) == :home and expected(plot, water, forecast) >= threat_level
}

pub fn plan(
  water: Water,
  works: Works,
  network: Network,
  forecast: Forecast,
  minute: Size,
) -> Plan {
  claim result.room == max(water.canal_room() - forecast.canal, 0)
  claim result.favored == works.favored

  // No threatened home is overlooked, as long as it has a way to the canal.
  claim every d: District {
    result.needs.homes[d] >= owed_to_homes(d, water.canal, water, network, forecast, minute)
  }

  // A district with no threatened home asks for nothing in its homes' name.
  claim every d: District {
    has_threat(d, water, network, forecast) or result.needs.homes[d] == 0
  }

  // The homes ask for nothing but what's on them, and in the ditches on their ways.
  claim every d: District {
    result.needs.homes[d]
      <= on_all_homes(d, network.drains, water, forecast)
        + in_ditches_on(result.ways, d, network.reaches, water, forecast)
  }

  claim keeps_no_room_for_meadows(result, water, works, network, forecast)

  // No threatened home that's cut off is overlooked either, and no other ditch is taken for one's.
  claim every ditch: Plot {
    result.cut_off.has(ditch) == drains_cut_off_home(ditch, water, network, forecast)
  }

  ways = threatened_ways(water, network, forecast)
  var needs = Portions {}
  for district in 0..land.district_count {
    invariant every d in 0..district {
      on_threatened_homes(d, network.drains, water, forecast)
        <= needs.homes[d]
        <= on_all_homes(d, network.drains, water, forecast)
          + in_ditches_on(ways, d, network.reaches, water, forecast)
    }

    invariant every d in 0..district {
      has_threat(d, water, network, forecast) or needs.homes[d] == 0
    }

    invariant every d in 0..district {
      needs.homes[d] + needs.fields[d] == off_flood_meadows(d, water, works, network, forecast)
    }

    (needs.homes[district], needs.fields[district]) =
      needs_of(district, ways, water, works, network, forecast)
  }

  // It's no use keeping room for more than a district's pumps could lift in the time.
  minutes = minutes_ahead(needs, water, network, forecast, minute)
  spec wanted = needs.homes
  prove every d: District {
    owed_to_homes(d, water.canal, water, network, forecast, minute)
      <= min(wanted[d], could_lift(d, network, minutes))
  } by {
    more_water_is_owed_more(d, wanted, water, network, forecast, minute)
  }

  for district in 0..land.district_count {
    // The districts that are done have been capped, and the rest still want all that they did.
    invariant every d: District {
      needs.homes[d]
        == if d < district { min(wanted[d], could_lift(d, network, minutes)) } else { wanted[d] }
    }

    invariant every d: District {
      needs.homes[d] + needs.fields[d] <= off_flood_meadows(d, water, works, network, forecast)
    }

    most = pump_rate(network, district) * minutes
    needs.homes[district] = min(needs.homes[district], most)
    needs.fields[district] = min(needs.fields[district], most - needs.homes[district])
  }

  prove needs.homes.sum() + needs.fields.sum()
    <= range_list(0, land.district_count)
      .map(d => off_flood_meadows(d, water, works, network, forecast))
      .sum()
  Plan(
    max(water.canal_room() - forecast.canal, 0),
    needs,
    ways: ways,
    cut_off: cut_off_reaches(water, network, forecast),
    favored: works.favored,
  )
}

// Whether a threatened home with no way to the canal drains to this ditch, or to one that's joined
// to it on its terrace.
spec fn drains_cut_off_home(
  ditch: Plot,
  water: Water,
  network: Network,
  forecast: Forecast,
) -> Bool {
  any drain in network.drains {
    land.cover(drain.plot) == :home
      and water.plots[drain.plot] + forecast.plots[drain.plot] >= 250
      and not drain.is_drained
      and any reach in network.reaches { reach.plots.has(drain.ditch) and reach.plots.has(ditch) }
  }
}

// No district asks for room for what's on a flood meadow. So nobody has to wait if there's room for
// the rest of the water.
pub spec fn keeps_no_room_for_meadows(
  plan: Plan,
  water: Water,
  works: Works,
  network: Network,
  forecast: Forecast,
) -> Bool {
  rest = range_list(0, land.district_count)
    .map(d => off_flood_meadows(d, water, works, network, forecast))
  every d: District { plan.needs.homes[d] + plan.needs.fields[d] <= rest[d] }
    and (rest.sum() > plan.room or plan.shares == plan.needs)
}

// The least room that a district's threatened homes have to ask for, while the canal holds `canal`.
// It's all of their water that the pumps could lift in the time that has to be planned for.
pub spec fn owed_to_homes(
  district: District,
  canal: Int,
  water: Water,
  network: Network,
  forecast: Forecast,
  minute: Size,
) -> Int {
  threatened = range_list(0, land.district_count)
    .map(d => on_threatened_homes(d, network.drains, water, forecast))
  minutes = minutes_to_plan(threatened, canal + forecast.canal, network, minute)
  min(threatened[district], could_lift(district, network, minutes))
}

// It's the time to the next low tide, unless the sluice is open and has time to spare. That is, in
// the minutes after this one it can let out what's `in_canal`, this minute's work of every pump,
// and all that the pumps could lift of what's `on_homes`.
spec fn minutes_to_plan(on_homes: [Int], in_canal: Int, network: Network, minute: Size) -> Int {
  open_for = tide.low_minutes_left(minute) - 1
  from_homes =
    range_list(0, land.district_count).sum(d => min(on_homes[d], could_lift(d, network, open_for)))
  to_let_out = in_canal + network.canal_pumps.size * pump_per_minute + from_homes
  if open_for > 0 and to_let_out <= open_for * sluice_per_minute {
    min(open_for, 60)
  } else {
    tide.minutes_to_next_low(minute)
  }
}

// With more water to lift than is on the threatened homes, the plan looks at least as far ahead.
proof fn more_water_is_owed_more(
  district: District,
  wanted: ByDistrict,
  water: Water,
  network: Network,
  forecast: Forecast,
  minute: Size,
) {
  require every d: District {
    on_threatened_homes(d, network.drains, water, forecast) <= wanted[d]
  }

  spec minutes = minutes_to_plan(wanted, water.canal + forecast.canal, network, minute)
  claim owed_to_homes(district, water.canal, water, network, forecast, minute)
    <= min(wanted[district], could_lift(district, network, minutes))
}

spec fn could_lift(district: District, network: Network, minutes: Int) -> Int {
  network.canal_pumps.count(pump => land.district(pump) == district) * pump_per_minute * minutes
}

pub spec fn has_threat(
  district: District,
  water: Water,
  network: Network,
  forecast: Forecast,
) -> Bool {
  on_threatened_homes(district, network.drains, water, forecast) > 0
}

// What the homes are owed depends on no water on the land but their own.
pub proof fn only_homes_count(before: Water, after: Water, network: Network, forecast: Forecast) {
  require every plot: Plot {
    land.cover(plot) != :home or after.plots[plot] == before.plots[plot]
  }

  claim every d: District {
    on_threatened_homes(d, network.drains, after, forecast)
      == on_threatened_homes(d, network.drains, before, forecast)
  }
}

spec fn on_threatened_homes(
  district: District,
  drains: [Drain],
  water: Water,
  forecast: Forecast,
) -> Int {
  drains.sum(drain => {
    load = water.plots[drain.plot] + forecast.plots[drain.plot]
    is_home = land.cover(drain.plot) == :home and land.district(drain.plot) == district
    if is_home and drain.is_drained and load >= threat_level { load } else { 0 }
  })
}

spec fn on_all_homes(district: District, drains: [Drain], water: Water, forecast: Forecast) -> Int {
  drains.sum(drain => {
    is_home = land.cover(drain.plot) == :home and land.district(drain.plot) == district
    if is_home { water.plots[drain.plot] + forecast.plots[drain.plot] } else { 0 }
  })
}

// The water and the rain that have a way to the canal from a district, but for its flood meadows'.
spec fn off_flood_meadows(
  district: District,
  water: Water,
  works: Works,
  network: Network,
  forecast: Forecast,
) -> Int {
  on_unmarked_land(district, network.drains, works, water, forecast)
    + in_ditches(district, network.reaches, water, forecast)
}

spec fn on_unmarked_land(
  district: District,
  drains: [Drain],
  works: Works,
  water: Water,
  forecast: Forecast,
) -> Int {
  drains.sum(drain => {
    is_own = drain.is_drained and land.district(drain.plot) == district
    load = water.plots[drain.plot] + forecast.plots[drain.plot]
    if is_own and works.at(drain.plot) != :flood_meadow { load } else { 0 }
  })
}

spec fn in_ditches(district: District, reaches: [Reach], water: Water, forecast: Forecast) -> Int {
  reaches.sum(reach => if reach.is_drained and reach.district == district {
    in_plots(reach.plots, water, forecast)
  } else {
    0
  })
}

spec fn in_plots(plots: [Plot], water: Water, forecast: Forecast) -> Int {
  plots.sum(plot => water.plots[plot] + forecast.plots[plot])
}

spec fn in_ditches_on(
  ways: Set<Plot>,
  district: District,
  reaches: [Reach],
  water: Water,
  forecast: Forecast,
) -> Int {
  reaches.sum(reach => if reach.is_drained and reach.district == district {
    in_plots_on(ways, reach.plots, water, forecast)
  } else {
    0
  })
}

spec fn in_plots_on(ways: Set<Plot>, plots: [Plot], water: Water, forecast: Forecast) -> Int {
  plots.sum(plot => if ways.has(plot) { water.plots[plot] + forecast.plots[plot] } else { 0 })
}

fn threatened_ways(water: Water, network: Network, forecast: Forecast) -> Set<Plot> {
  drains = network.drains.filter(drain => is_threatened(drain.plot, water, forecast))
  network.ways_from(drains.map(drain => drain.ditch))
}

fn cut_off_reaches(water: Water, network: Network, forecast: Forecast) -> Set<Plot> {
  claim every ditch: Plot {
    result.has(ditch) == drains_cut_off_home(ditch, water, network, forecast)
  }

  drains =
    network.drains.filter(it => not it.is_drained and is_threatened(it.plot, water, forecast))
  network.joined_to(drains.map(drain => drain.ditch))
}

// How much a district can lift into the canal in a minute.
fn pump_rate(network: Network, district: District) -> Volume {
  network.canal_pumps.count(pump => land.district(pump) == district) * pump_per_minute
}

// Room is usually kept until the next low tide. But if the open sluice has time to let out all
// that's in the canal, and all that the homes can add, then what a field lifts now costs the homes
// no room. It's then enough to plan for the next hour.
fn minutes_ahead(
  needs: Portions,
  water: Water,
  network: Network,
  forecast: Forecast,
  minute: Size,
) -> Volume {
  claim result >= 1 and (tide.is_low(minute) or result == tide.minutes_to_next_low(minute))
  claim result == minutes_to_plan(needs.homes, water.canal + forecast.canal, network, minute)

  open_for = tide.low_minutes_left(minute) - 1
  var to_let_out = water.canal + forecast.canal + network.canal_pumps.size * pump_per_minute
  for district in 0..land.district_count {
    to_let_out += min(needs.homes[district], pump_rate(network, district) * open_for)
  }

  has_time = open_for > 0 and to_let_out <= sluice_per_minute * open_for
  if has_time { min(open_for, 60) } else { tide.minutes_to_next_low(minute) }
}

// What a district would have to lift to be dry by the next low tide. If a home is threatened, the
// water on its homes counts as theirs, and so does the water in the ditches on their `ways`.
// Land that has no way to the canal asks for nothing, since it couldn't use it. Nor does a flood
// meadow, since it holds its water just when room is short.
fn needs_of(
  district: District,
  ways: Set<Plot>,
  water: Water,
  works: Works,
  network: Network,
  forecast: Forecast,
) -> (Volume, Volume) {
  claim result.0 >= on_threatened_homes(district, network.drains, water, forecast)
  claim result.0 + result.1 == off_flood_meadows(district, water, works, network, forecast)
  claim has_threat(district, water, network, forecast) or result.0 == 0
  claim result.0
    <= on_all_homes(district, network.drains, water, forecast)
      + in_ditches_on(ways, district, network.reaches, water, forecast)

  var on_homes: Volume = 0, on_fields: Volume = 0, on_ways: Volume = 0, is_at_risk = false
  for at, drain in network.drains {
    invariant on_homes <= on_all_homes(district, network.drains[..at], water, forecast)
    invariant on_homes + on_fields
      == on_unmarked_land(district, network.drains[..at], works, water, forecast)

    if not drain.is_drained or land.district(drain.plot) != district { continue }
    load = expected(drain.plot, water, forecast)
    if land.cover(drain.plot) == :home {
      on_homes += load
      if is_threatened(drain.plot, water, forecast) { is_at_risk = true }
    } else if works.at(drain.plot) != :flood_meadow {
      on_fields += load
    }
  }

  for at, reach in network.reaches {
    invariant on_ways == in_ditches_on(ways, district, network.reaches[..at], water, forecast)

    if not reach.is_drained or reach.district != district { continue }
    spec before = on_ways
    spec both_before = on_ways + on_fields
    for k, plot in reach.plots {
      invariant on_ways == before + in_plots_on(ways, reach.plots[..k], water, forecast)
      invariant on_ways + on_fields == both_before + in_plots(reach.plots[..k], water, forecast)

      load = expected(plot, water, forecast)
      if ways.has(plot) { on_ways += load } else { on_fields += load }
    }
  }

  if is_at_risk { (on_homes + on_ways, on_fields) } else { (0, on_homes + on_ways + on_fields) }
}

fn expected(plot: Plot, water: Water, forecast: Forecast) -> Volume {
  water.plots[plot] + forecast.plots[plot]
}

// Whether the flood meadow with this drain takes water in. It's kept for when it does some good.
pub fn opens_inlet(plan: Plan, drain: Drain) -> Bool {
  district = land.district(drain.plot)
  plan.needs.homes[district] > 0
    or plan.shares.fields[district] < plan.needs.fields[district]
    or plan.cut_off.has(drain.ditch)
}

// How full a plot's drain may fill its ditch. This puts homes first within a district too, since
// a field could otherwise pass its water off as theirs.
pub fn ditch_limit(plan: Plan, drain: Drain, is_flood_meadow: Bool) -> Volume {
  spec d = land.district(drain.plot)

  claim if land.cover(drain.plot) == :home {
    result == ditch_brim
  } else if plan.shares.homes[d] < plan.needs.homes[d] {
    result == 0
  }

  district = land.district(drain.plot)
  if land.cover(drain.plot) == :home { return ditch_brim }
  if is_flood_meadow {
    return if opens_inlet(plan, drain) { 0 } else { ditch_brim / 4 }
  }

  if plan.needs.homes[district] == 0 { return ditch_brim }
  if plan.shares.fields[district] == 0 { 0 } else { ditch_brim / 2 }
}
