// The controller, which looks ahead to the next low tide and decides who has to wait.
import ./land { District, Plot }
import ./needs
import ./needs_spec {
  along_ways, could_lift, drains_cut_off_home, has_threat, keeps_no_room_for_meadows,
  minutes_to_plan, more_water_is_owed_more, off_flood_meadows, on_all_homes, owed_to_homes,
}
import ./network { Network }
import ./pumping { pump_per_minute }
import ./sharing { Plan, Portions }
import ./tide
import ./water { Volume, Water, sluice_per_minute }
import ./weather { Forecast }
import ./works { Works }

pub fn plan(
  water: Water,
  works: Works,
  network: Network,
  forecast: Forecast,
  minute: Size,
) -> Plan {
  claim result.room == max(water.canal_room() - forecast.canal, 0)
  claim result.favored == works.favored

  // No threatened home is overlooked, as long as it has a way to the canal.
  claim every d: District {
    result.needs.homes[d] >= owed_to_homes(d, water.canal, water, network, forecast, minute)
  }

  // A district with no threatened home asks for nothing in its homes' name.
  claim every d: District {
    has_threat(d, water, network, forecast) or result.needs.homes[d] == 0
  }

  // The homes ask for nothing but what's on them, and in the ditches on their ways.
  claim every d: District {
    result.needs.homes[d]
      <= on_all_homes(d, network.drains, water, forecast)
        + along_ways(result.ways, d, network.reaches, water, forecast)
  }

  claim keeps_no_room_for_meadows(result, water, works, network, forecast)

  // No threatened home that's cut off is overlooked either, and no other ditch is taken for one's.
  claim every ditch: Plot {
    result.cut_off.has(ditch) == drains_cut_off_home(ditch, water, network, forecast)
  }

  ways = needs.threatened_ways(water, network, forecast)
  wanted = needs.to_lift(ways, water, works, network, forecast)
  minutes = minutes_ahead(wanted, water, network, forecast, minute)
  asked = capped(wanted, network, minutes)
  prove every d: District {
    owed_to_homes(d, water.canal, water, network, forecast, minute) <= asked.homes[d]
  } by {
    more_water_is_owed_more(d, wanted.homes, water, network, forecast, minute)
  }

  prove asked.homes.sum() + asked.fields.sum()
    <= range_list(0, land.district_count)
      .map(d => off_flood_meadows(d, water, works, network, forecast))
      .sum()
  room = max(water.canal_room() - forecast.canal, 0)
  cut_off = needs.cut_off_reaches(water, network, forecast)
  Plan(room, asked, ways: ways, cut_off: cut_off, favored: works.favored)
}

// Room is usually kept until the next low tide. But if the open sluice has time to let out all
// that's in the canal, and all that the homes can add, then what a field lifts now costs the homes
// no room. It's then enough to plan for the next hour.
fn minutes_ahead(
  wanted: Portions,
  water: Water,
  network: Network,
  forecast: Forecast,
  minute: Size,
) -> Volume {
  claim result >= 1 and (tide.is_low(minute) or result == tide.minutes_to_next_low(minute))
  claim result == minutes_to_plan(wanted.homes, water.canal + forecast.canal, network, minute)

  open_for = tide.low_minutes_left(minute) - 1
  var to_let_out = water.canal + forecast.canal + network.canal_pumps.size * pump_per_minute
  for district in 0..land.district_count {
    to_let_out += min(wanted.homes[district], pump_rate(network, district) * open_for)
  }

  has_time = open_for > 0 and to_let_out <= sluice_per_minute * open_for
  if has_time { min(open_for, 60) } else { tide.minutes_to_next_low(minute) }
}

// It's no use keeping room for more than a district's pumps could lift in the time. Its homes have
// the first call on them.
fn capped(wanted: Portions, network: Network, minutes: Volume) -> Portions {
  claim every d: District {
    result.homes[d] == min(wanted.homes[d], could_lift(d, network, minutes))
      and result.fields[d] <= wanted.fields[d]
  }

  var asked = Portions {}
  for district in 0..land.district_count {
    most = pump_rate(network, district) * minutes
    asked.homes[district] = min(wanted.homes[district], most)
    asked.fields[district] = min(wanted.fields[district], most - asked.homes[district])
  }

  asked
}

// How much a district can lift into the canal in a minute.
fn pump_rate(network: Network, district: District) -> Volume {
  network.canal_pumps.count(pump => land.district(pump) == district) * pump_per_minute
}
