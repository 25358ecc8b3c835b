// What the claims about the controller mean. Nothing here runs. It works the needs out again in its
// own way, so that a slip in needs.stet or controller.stet isn't made here too.
import ./land { District, Plot }
import ./network { Drain, Network, Reach }
import ./pumping { pump_per_minute }
import ./sharing { ByDistrict, Plan }
import ./tide
import ./water { Water, sluice_per_minute }
import ./weather { Forecast }
import ./works { Works }

// ## Where the water is
// A plot's load is its water and its forecast rain. These add up the loads of some of a district's
// plots.

pub spec fn total_load(plots: [Plot], water: Water, forecast: Forecast) -> Int {
  plots.sum(plot => water.plots[plot] + forecast.plots[plot])
}

pub spec fn on_all_homes(
  district: District,
  drains: [Drain],
  water: Water,
  forecast: Forecast,
) -> Int {
  drains.sum(drain => {
    is_home = land.cover(drain.plot) == :home and land.district(drain.plot) == district
    if is_home { water.plots[drain.plot] + forecast.plots[drain.plot] } else { 0 }
  })
}

pub spec fn on_threatened_homes(
  district: District,
  drains: [Drain],
  water: Water,
  forecast: Forecast,
) -> Int {
  drains.sum(drain => {
    load = water.plots[drain.plot] + forecast.plots[drain.plot]
    is_home = land.cover(drain.plot) == :home and land.district(drain.plot) == district
    if is_home and drain.is_drained and load >= 250 { load } else { 0 }
  })
}

pub spec fn on_unmarked_land(
  district: District,
  drains: [Drain],
  works: Works,
  water: Water,
  forecast: Forecast,
) -> Int {
  drains.sum(drain => {
    is_own = drain.is_drained and land.district(drain.plot) == district
    load = water.plots[drain.plot] + forecast.plots[drain.plot]
    if is_own and works.at(drain.plot) != :flood_meadow { load } else { 0 }
  })
}

pub spec fn in_all_ditches(
  district: District,
  reaches: [Reach],
  water: Water,
  forecast: Forecast,
) -> Int {
  reaches.sum(reach => if reach.is_drained and reach.district == district {
    total_load(reach.plots, water, forecast)
  } else {
    0
  })
}

// The part of that which is on these ways.
pub spec fn along_ways(
  ways: Set<Plot>,
  district: District,
  reaches: [Reach],
  water: Water,
  forecast: Forecast,
) -> Int {
  reaches.sum(reach => if reach.is_drained and reach.district == district {
    total_load(reach.plots.filter(plot => ways.has(plot)), water, forecast)
  } else {
    0
  })
}

// The water and the rain that have a way to the canal from a district, but for its flood meadows'.
pub spec fn off_flood_meadows(
  district: District,
  water: Water,
  works: Works,
  network: Network,
  forecast: Forecast,
) -> Int {
  on_unmarked_land(district, network.drains, works, water, forecast)
    + in_all_ditches(district, network.reaches, water, forecast)
}

// ## What the plan has to allow for

pub spec fn has_threat(
  district: District,
  water: Water,
  network: Network,
  forecast: Forecast,
) -> Bool {
  on_threatened_homes(district, network.drains, water, forecast) > 0
}

// The least room that a district's threatened homes have to ask for, while the canal holds `canal`.
// It's all of their water that the pumps could lift in the time that has to be planned for.
pub spec fn owed_to_homes(
  district: District,
  canal: Int,
  water: Water,
  network: Network,
  forecast: Forecast,
  minute: Size,
) -> Int {
  threatened = range_list(0, land.district_count)
    .map(d => on_threatened_homes(d, network.drains, water, forecast))
  minutes = minutes_to_plan(threatened, canal + forecast.canal, network, minute)
  min(threatened[district], could_lift(district, network, minutes))
}

// It's the time to the next low tide, unless the sluice is open and has time to spare. That is, in
// the minutes after this one it can let out what's `in_canal`, this minute's work of every pump,
// and all that the pumps could lift of what's `on_homes`.
pub spec fn minutes_to_plan(on_homes: [Int], in_canal: Int, network: Network, minute: Size) -> Int {
  open_for = tide.low_minutes_left(minute) - 1
  from_homes =
    range_list(0, land.district_count).sum(d => min(on_homes[d], could_lift(d, network, open_for)))
  to_let_out = in_canal + network.canal_pumps.size * pump_per_minute + from_homes
  if open_for > 0 and to_let_out <= open_for * sluice_per_minute {
    min(open_for, 60)
  } else {
    tide.minutes_to_next_low(minute)
  }
}

pub spec fn could_lift(district: District, network: Network, minutes: Int) -> Int {
  network.canal_pumps.count(pump => land.district(pump) == district) * pump_per_minute * minutes
}

// No district asks for room for what's on a flood meadow. So nobody has to wait if there's room for
// the rest of the water.
pub spec fn keeps_no_room_for_meadows(
  plan: Plan,
  water: Water,
  works: Works,
  network: Network,
  forecast: Forecast,
) -> Bool {
  rest = range_list(0, land.district_count)
    .map(d => off_flood_meadows(d, water, works, network, forecast))
  every d: District { plan.needs.homes[d] + plan.needs.fields[d] <= rest[d] }
    and (rest.sum() > plan.room or plan.shares == plan.needs)
}

// Whether a threatened home with no way to the canal drains to this ditch, or to one that's joined
// to it on its terrace.
pub spec fn drains_cut_off_home(
  ditch: Plot,
  water: Water,
  network: Network,
  forecast: Forecast,
) -> Bool {
  any drain in network.drains {
    land.cover(drain.plot) == :home
      and water.plots[drain.plot] + forecast.plots[drain.plot] >= 250
      and not drain.is_drained
      and any reach in network.reaches { reach.plots.has(drain.ditch) and reach.plots.has(ditch) }
  }
}

// ## Lemmas

// With more water to lift than is on the threatened homes, the plan looks at least as far ahead.
pub proof fn more_water_is_owed_more(
  district: District,
  wanted: ByDistrict,
  water: Water,
  network: Network,
  forecast: Forecast,
  minute: Size,
) {
  require every d: District {
    on_threatened_homes(d, network.drains, water, forecast) <= wanted[d]
  }

  spec minutes = minutes_to_plan(wanted, water.canal + forecast.canal, network, minute)
  claim owed_to_homes(district, water.canal, water, network, forecast, minute)
    <= min(wanted[district], could_lift(district, network, minutes))
}

// What the homes are owed depends on no water on the land but their own.
pub proof fn only_homes_count(before: Water, after: Water, network: Network, forecast: Forecast) {
  require every plot: Plot {
    land.cover(plot) != :home or after.plots[plot] == before.plots[plot]
  }

  claim every d: District {
    on_threatened_homes(d, network.drains, after, forecast)
      == on_threatened_homes(d, network.drains, before, forecast)
  }
}
