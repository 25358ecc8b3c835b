// The controller, which looks ahead to the next low tide and decides who has to wait.
import ./land { District, Plot }
import ./needs_spec {
  along_ways, could_lift, drains_cut_off_home, has_threat, keeps_no_room_for_meadows,
  minutes_to_plan, more_water_is_owed_more, off_flood_meadows, on_all_homes, on_threatened_homes,
  on_unmarked_land, owed_to_homes, total_load,
}
import ./network { Drain, Network }
import ./pumping { pump_per_minute }
import ./sharing { Plan, Portions }
import ./tide
import ./water { Volume, Water, ditch_brim, sluice_per_minute }
import ./weather { Forecast }
import ./works { Works }

const threat_level = 250

// A home is threatened if, undrained, it would stand in 25 mm of water by the next low tide.
pub fn is_threatened(plot: Plot, water: Water, forecast: Forecast) -> Bool {
  land.cover(plot) == :home and expected(plot, water, forecast) >= threat_level
}

pub fn plan(
  water: Water,
  works: Works,
  network: Network,
  forecast: Forecast,
  minute: Size,
) -> Plan {
  claim result.room == max(water.canal_room() - forecast.canal, 0)
  claim result.favored == works.favored

  // No threatened home is overlooked, as long as it has a way to the canal.
  claim every d: District {
    result.needs.homes[d] >= owed_to_homes(d, water.canal, water, network, forecast, minute)
  }

  // A district with no threatened home asks for nothing in its homes' name.
  claim every d: District {
    has_threat(d, water, network, forecast) or result.needs.homes[d] == 0
  }

  // The homes ask for nothing but what's on them, and in the ditches on their ways.
  claim every d: District {
    result.needs.homes[d]
      <= on_all_homes(d, network.drains, water, forecast)
        + along_ways(result.ways, d, network.reaches, water, forecast)
  }

  claim keeps_no_room_for_meadows(result, water, works, network, forecast)

  // No threatened home that's cut off is overlooked either, and no other ditch is taken for one's.
  claim every ditch: Plot {
    result.cut_off.has(ditch) == drains_cut_off_home(ditch, water, network, forecast)
  }

  ways = threatened_ways(water, network, forecast)
  var needs = Portions {}
  for district in 0..land.district_count {
    invariant every d in 0..district {
      on_threatened_homes(d, network.drains, water, forecast)
        <= needs.homes[d]
        <= on_all_homes(d, network.drains, water, forecast)
          + along_ways(ways, d, network.reaches, water, forecast)
    }

    invariant every d in 0..district {
      has_threat(d, water, network, forecast) or needs.homes[d] == 0
    }

    invariant every d in 0..district {
      needs.homes[d] + needs.fields[d] == off_flood_meadows(d, water, works, network, forecast)
    }

    (needs.homes[district], needs.fields[district]) =
      needs_of(district, ways, water, works, network, forecast)
  }

  // It's no use keeping room for more than a district's pumps could lift in the time.
  minutes = minutes_ahead(needs, water, network, forecast, minute)
  spec wanted = needs.homes
  prove every d: District {
    owed_to_homes(d, water.canal, water, network, forecast, minute)
      <= min(wanted[d], could_lift(d, network, minutes))
  } by {
    more_water_is_owed_more(d, wanted, water, network, forecast, minute)
  }

  for district in 0..land.district_count {
    // The districts that are done have been capped, and the rest still want all that they did.
    invariant every d: District {
      needs.homes[d]
        == if d < district { min(wanted[d], could_lift(d, network, minutes)) } else { wanted[d] }
    }

    invariant every d: District {
      needs.homes[d] + needs.fields[d] <= off_flood_meadows(d, water, works, network, forecast)
    }

    most = pump_rate(network, district) * minutes
    needs.homes[district] = min(needs.homes[district], most)
    needs.fields[district] = min(needs.fields[district], most - needs.homes[district])
  }

  prove needs.homes.sum() + needs.fields.sum()
    <= range_list(0, land.district_count)
      .map(d => off_flood_meadows(d, water, works, network, forecast))
      .sum()
  Plan(
    max(water.canal_room() - forecast.canal, 0),
    needs,
    ways: ways,
    cut_off: cut_off_reaches(water, network, forecast),
    favored: works.favored,
  )
}

fn threatened_ways(water: Water, network: Network, forecast: Forecast) -> Set<Plot> {
  drains = network.drains.filter(drain => is_threatened(drain.plot, water, forecast))
  network.ways_from(drains.map(drain => drain.ditch))
}

fn cut_off_reaches(water: Water, network: Network, forecast: Forecast) -> Set<Plot> {
  claim every ditch: Plot {
    result.has(ditch) == drains_cut_off_home(ditch, water, network, forecast)
  }

  drains =
    network.drains.filter(it => not it.is_drained and is_threatened(it.plot, water, forecast))
  network.joined_to(drains.map(drain => drain.ditch))
}

// How much a district can lift into the canal in a minute.
fn pump_rate(network: Network, district: District) -> Volume {
  network.canal_pumps.count(pump => land.district(pump) == district) * pump_per_minute
}

// Room is usually kept until the next low tide. But if the open sluice has time to let out all
// that's in the canal, and all that the homes can add, then what a field lifts now costs the homes
// no room. It's then enough to plan for the next hour.
fn minutes_ahead(
  needs: Portions,
  water: Water,
  network: Network,
  forecast: Forecast,
  minute: Size,
) -> Volume {
  claim result >= 1 and (tide.is_low(minute) or result == tide.minutes_to_next_low(minute))
  claim result == minutes_to_plan(needs.homes, water.canal + forecast.canal, network, minute)

  open_for = tide.low_minutes_left(minute) - 1
  var to_let_out = water.canal + forecast.canal + network.canal_pumps.size * pump_per_minute
  for district in 0..land.district_count {
    to_let_out += min(needs.homes[district], pump_rate(network, district) * open_for)
  }

  has_time = open_for > 0 and to_let_out <= sluice_per_minute * open_for
  if has_time { min(open_for, 60) } else { tide.minutes_to_next_low(minute) }
}

// What a district would have to lift to be dry by the next low tide. If a home is threatened, the
// water on its homes counts as theirs, and so does the water in the ditches on their `ways`.
// Land that has no way to the canal asks for nothing, since it couldn't use it. Nor does a flood
// meadow, since it holds its water just when room is short.
fn needs_of(
  district: District,
  ways: Set<Plot>,
  water: Water,
  works: Works,
  network: Network,
  forecast: Forecast,
) -> (Volume, Volume) {
  claim result.0 >= on_threatened_homes(district, network.drains, water, forecast)
  claim result.0 + result.1 == off_flood_meadows(district, water, works, network, forecast)
  claim has_threat(district, water, network, forecast) or result.0 == 0
  claim result.0
    <= on_all_homes(district, network.drains, water, forecast)
      + along_ways(ways, district, network.reaches, water, forecast)

  var on_homes: Volume = 0, on_fields: Volume = 0, on_ways: Volume = 0, is_at_risk = false
  for at, drain in network.drains {
    invariant on_homes <= on_all_homes(district, network.drains[..at], water, forecast)
    invariant on_homes + on_fields
      == on_unmarked_land(district, network.drains[..at], works, water, forecast)

    if not drain.is_drained or land.district(drain.plot) != district { continue }
    load = expected(drain.plot, water, forecast)
    if land.cover(drain.plot) == :home {
      on_homes += load
      if is_threatened(drain.plot, water, forecast) { is_at_risk = true }
    } else if works.at(drain.plot) != :flood_meadow {
      on_fields += load
    }
  }

  for at, reach in network.reaches {
    invariant on_ways == along_ways(ways, district, network.reaches[..at], water, forecast)

    if not reach.is_drained or reach.district != district { continue }
    spec before = on_ways
    spec both_before = on_ways + on_fields
    for k, plot in reach.plots {
      invariant on_ways
        == before + total_load(reach.plots[..k].filter(it => ways.has(it)), water, forecast)
      invariant on_ways + on_fields == both_before + total_load(reach.plots[..k], water, forecast)

      load = expected(plot, water, forecast)
      if ways.has(plot) { on_ways += load } else { on_fields += load }
    }
  }

  if is_at_risk { (on_homes + on_ways, on_fields) } else { (0, on_homes + on_ways + on_fields) }
}

fn expected(plot: Plot, water: Water, forecast: Forecast) -> Volume {
  water.plots[plot] + forecast.plots[plot]
}

// Whether the flood meadow with this drain takes water in. It's kept for when it does some good.
pub fn opens_inlet(plan: Plan, drain: Drain) -> Bool {
  district = land.district(drain.plot)
  plan.needs.homes[district] > 0
    or plan.shares.fields[district] < plan.needs.fields[district]
    or plan.cut_off.has(drain.ditch)
}

// How full a plot's drain may fill its ditch. This puts homes first within a district too, since
// a field could otherwise pass its water off as theirs.
pub fn ditch_limit(plan: Plan, drain: Drain, is_flood_meadow: Bool) -> Volume {
  spec d = land.district(drain.plot)

  claim if land.cover(drain.plot) == :home {
    result == ditch_brim
  } else if plan.shares.homes[d] < plan.needs.homes[d] {
    result == 0
  }

  district = land.district(drain.plot)
  if land.cover(drain.plot) == :home { return ditch_brim }
  if is_flood_meadow {
    return if opens_inlet(plan, drain) { 0 } else { ditch_brim / 4 }
  }

  if plan.needs.homes[district] == 0 { return ditch_brim }
  if plan.shares.fields[district] == 0 { 0 } else { ditch_brim / 2 }
}
