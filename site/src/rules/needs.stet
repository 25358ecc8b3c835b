// Which homes are threatened, and how much each district's homes and fields have to lift.
import ./land { District, Plot }
import ./needs_spec {
  along_ways, drains_cut_off_home, has_threat, off_flood_meadows, on_all_homes, on_threatened_homes,
  on_unmarked_land, total_load,
}
import ./network { Network }
import ./sharing { Portions }
import ./water { Volume, Water }
import ./weather { Forecast }
import ./works { Works }

const threat_level = 250

// A home is threatened if, undrained, it would stand in 25 mm of water by the next low tide.
pub fn is_threatened(plot: Plot, water: Water, forecast: Forecast) -> Bool {
  land.cover(plot) == :home and expected(plot, water, forecast) >= threat_level
}

fn expected(plot: Plot, water: Water, forecast: Forecast) -> Volume {
  water.plots[plot] + forecast.plots[plot]
}

// The ditches and pumps that the threatened homes' water goes through.
pub fn threatened_ways(water: Water, network: Network, forecast: Forecast) -> Set<Plot> {
  drains = network.drains.filter(drain => is_threatened(drain.plot, water, forecast))
  network.ways_from(drains.map(drain => drain.ditch))
}

// The reaches that threatened homes drain to, if those have no way to the canal.
pub fn cut_off_reaches(water: Water, network: Network, forecast: Forecast) -> Set<Plot> {
  claim every ditch: Plot {
    result.has(ditch) == drains_cut_off_home(ditch, water, network, forecast)
  }

  drains =
    network.drains.filter(it => not it.is_drained and is_threatened(it.plot, water, forecast))
  network.joined_to(drains.map(drain => drain.ditch))
}

// What each district would have to lift to be dry by the next low tide.
pub fn to_lift(
  ways: Set<Plot>,
  water: Water,
  works: Works,
  network: Network,
  forecast: Forecast,
) -> Portions {
  claim every d: District {
    on_threatened_homes(d, network.drains, water, forecast)
      <= result.homes[d]
      <= on_all_homes(d, network.drains, water, forecast)
        + along_ways(ways, d, network.reaches, water, forecast)
  }

  claim every d: District {
    has_threat(d, water, network, forecast) or result.homes[d] == 0
  }

  claim every d: District {
    result.homes[d] + result.fields[d] == off_flood_meadows(d, water, works, network, forecast)
  }

  var wanted = Portions {}
  for district in 0..land.district_count {
    (wanted.homes[district], wanted.fields[district]) =
      needs_of(district, ways, water, works, network, forecast)
  }

  wanted
}

// What one district's homes have to lift, and then its fields. If a home is threatened, the water
// on its homes counts as theirs, and so does the water in the ditches on their `ways`.
// Land that has no way to the canal asks for nothing, since it couldn't use it. Nor does a flood
// meadow, since it holds its water just when room is short.
fn needs_of(
  district: District,
  ways: Set<Plot>,
  water: Water,
  works: Works,
  network: Network,
  forecast: Forecast,
) -> (Volume, Volume) {
  claim result.0 >= on_threatened_homes(district, network.drains, water, forecast)
  claim result.0 + result.1 == off_flood_meadows(district, water, works, network, forecast)
  claim has_threat(district, water, network, forecast) or result.0 == 0
  claim result.0
    <= on_all_homes(district, network.drains, water, forecast)
      + along_ways(ways, district, network.reaches, water, forecast)

  var on_homes: Volume = 0, on_fields: Volume = 0, on_ways: Volume = 0, is_at_risk = false
  for at, drain in network.drains {
    invariant on_homes <= on_all_homes(district, network.drains[..at], water, forecast)
    invariant on_homes + on_fields
      == on_unmarked_land(district, network.drains[..at], works, water, forecast)

    if not drain.is_drained or land.district(drain.plot) != district { continue }
    load = expected(drain.plot, water, forecast)
    if land.cover(drain.plot) == :home {
      on_homes += load
      if is_threatened(drain.plot, water, forecast) { is_at_risk = true }
    } else if works.at(drain.plot) != :flood_meadow {
      on_fields += load
    }
  }

  for at, reach in network.reaches {
    invariant on_ways == along_ways(ways, district, network.reaches[..at], water, forecast)

    if not reach.is_drained or reach.district != district { continue }
    spec before = on_ways
    spec both_before = on_ways + on_fields
    for k, plot in reach.plots {
      invariant on_ways
        == before + total_load(reach.plots[..k].filter(it => ways.has(it)), water, forecast)
      invariant on_ways + on_fields == both_before + total_load(reach.plots[..k], water, forecast)

      load = expected(plot, water, forecast)
      if ways.has(plot) { on_ways += load } else { on_fields += load }
    }
  }

  if is_at_risk { (on_homes + on_ways, on_fields) } else { (0, on_homes + on_ways + on_fields) }
}
