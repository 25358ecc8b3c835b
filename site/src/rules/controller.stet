// The controller, which looks ahead to the next low tide and decides who has to wait.
import ./land { District, Plot }
import ./network { Drain, Network }
import ./pumping { pump_per_minute }
import ./sharing { Plan, Portions }
import ./tide
import ./water { Volume, Water, ditch_brim }
import ./weather { Forecast }

const threat_level = 250

// A home is threatened if, undrained, it would stand in 25 mm of water by the next low tide.
pub fn is_threatened(plot: Plot, water: Water, forecast: Forecast) -> Bool {
  land.cover(plot) == :home and expected(plot, water, forecast) >= threat_level
}

pub fn plan(water: Water, network: Network, forecast: Forecast, minute: Size) -> Plan {
  claim result.room == max(water.canal_room() - forecast.canal, 0)

  // No threatened home is overlooked, as long as it has a way to the canal.
  claim every drain in network.drains {
    spec d = land.district(drain.plot)
    if drain.is_drained and is_threatened(drain.plot, water, forecast) {
      result.needs.homes[d]
        >= min(expected(drain.plot, water, forecast), capacity(network, d, minute))
    }
  }

  var needs = Portions {}
  for district in 0..land.district_count {
    most = capacity(network, district, minute)
    (homes, fields) = needs_of(district, water, network, forecast)

    // It's no use keeping room for more than the district's pumps could lift in the time.
    needs.homes[district] = min(homes, most)
    needs.fields[district] = min(fields, most - needs.homes[district])
  }

  Plan(max(water.canal_room() - forecast.canal, 0), needs)
}

fn capacity(network: Network, district: District, minute: Size) -> Volume {
  pumps = network.canal_pumps.count(pump => land.district(pump) == district)
  pumps * pump_per_minute * tide.minutes_to_next_low(minute)
}

// What a district would have to lift to be dry by the next low tide. If a home is threatened, the
// water on its homes counts as theirs, and so does the water in the ditches, which is in their way.
// Land that has no way to the canal asks for nothing, since it couldn't use it.
fn needs_of(
  district: District,
  water: Water,
  network: Network,
  forecast: Forecast,
) -> (Volume, Volume) {
  claim every drain in network.drains {
    if drain.is_drained
        and land.district(drain.plot) == district
        and is_threatened(drain.plot, water, forecast) {
      result.0 >= expected(drain.plot, water, forecast)
    }
  }

  var on_homes: Volume = 0, on_fields: Volume = 0, in_ditches: Volume = 0, has_threat = false
  for drain in network.drains {
    if not drain.is_drained or land.district(drain.plot) != district { continue }
    load = expected(drain.plot, water, forecast)
    if land.cover(drain.plot) == :home {
      on_homes += load
      if is_threatened(drain.plot, water, forecast) { has_threat = true }
    } else {
      on_fields += load
    }
  }

  for reach in network.reaches {
    if not reach.is_drained or reach.district != district { continue }
    for plot in reach.plots { in_ditches += expected(plot, water, forecast) }
  }

  if has_threat {
    (on_homes + in_ditches, on_fields)
  } else {
    (0, on_homes + in_ditches + on_fields)
  }
}

fn expected(plot: Plot, water: Water, forecast: Forecast) -> Volume {
  water.plots[plot] + forecast.plots[plot]
}

// Whether a district's flood meadows take water in. They're kept for when they do some good.
pub fn opens_inlets(plan: Plan, district: District) -> Bool {
  plan.needs.homes[district] > 0 or plan.shares.fields[district] < plan.needs.fields[district]
}

// How full a plot's drain may fill its ditch. This puts homes first within a district too, since
// a field could otherwise pass its water off as theirs.
pub fn ditch_limit(plan: Plan, drain: Drain, is_flood_meadow: Bool) -> Volume {
  spec d = land.district(drain.plot)

  claim if land.cover(drain.plot) == :home {
    result == ditch_brim
  } else if plan.shares.homes[d] < plan.needs.homes[d] {
    result == 0
  }

  district = land.district(drain.plot)
  if land.cover(drain.plot) == :home { return ditch_brim }
  if is_flood_meadow {
    return if opens_inlets(plan, district) { 0 } else { ditch_brim / 4 }
  }

  if plan.needs.homes[district] == 0 { return ditch_brim }
  if plan.shares.fields[district] == 0 { 0 } else { ditch_brim / 2 }
}
