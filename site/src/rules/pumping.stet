// A minute's work of the pumps. Each function adds what a pump lifts to its plot's entry in
// `moved`. The fields' water takes up room as soon as it's in the canal or on a threatened home's
// way there, so that has to come out of `spare_room`.
import ./land { District, Plot }
import ./network
import ./sharing { ByDistrict, Plan }
import ./tide
import ./water { Volume, Water, ditch_brim }

pub const pump_per_minute = 60

// The sluice can let out this much in a minute, along with the heaviest rain on the canal.
const top_up_level = 200

pub type ByPlot = List<Volume> where it.size == land.plot_count

// How much a district may lift into the canal this minute. Homes take their share at once. While
// the sluice is shut, a share that's too small for the fields is spread over the time to the next
// low tide. Otherwise the room would go to whoever had the most pumps.
fn allowance(plan: Plan, district: District, minute: Size) -> Volume {
  claim 0 <= result - plan.shares.homes[district] <= plan.shares.fields[district]
  claim plan.shares.fields[district] == 0 or result > plan.shares.homes[district]

  (homes, fields) = (plan.shares.homes[district], plan.shares.fields[district])
  is_rationed = fields < plan.needs.fields[district] and not tide.is_low(minute)
  homes + if is_rationed { fields.ceil_div(tide.minutes_to_next_low(minute)) } else { fields }
}

// No field takes room that a home needs. If any district has lifted more than its homes asked for,
// the canal can still hold all that every district's homes have left to lift.
pub spec fn keeps_room_for_homes(needs: ByDistrict, lifted: ByDistrict, room_left: Int) -> Bool {
  if any d: District { lifted[d] > needs[d] } {
    room_left >= range_list(0, land.district_count).sum(d => max(needs[d] - lifted[d], 0))
  } else {
    true
  }
}

// While a district's homes are short of room, its pumps that are on none of their ways lift
// nothing.
pub spec fn holds_back_fields(plan: Plan, moved_before: ByPlot, moved: ByPlot) -> Bool {
  every pump: Plot {
    d = land.district(pump)
    plan.shares.homes[d] == plan.needs.homes[d]
      or plan.ways.has(pump)
      or moved[pump] == moved_before[pump]
  }
}

// All that the pumps that serve no threatened home have lifted into the canal, or onto such a
// home's way there.
pub spec fn lifted_from_fields(plan: Plan, drained_ditches: Set<Plot>, moved: ByPlot) -> Int {
  range_list(0, land.plot_count).sum(pump => {
    is_on_way = pump >= land.columns
      and plan.ways.has(pump - land.columns)
      and drained_ditches.has(pump - land.columns)
    if not plan.ways.has(pump) and (land.depth(pump) == 1 or is_on_way) { moved[pump] } else { 0 }
  })
}

// What a pump would lift in a minute, if nothing stopped it.
pub spec fn load(pump: Plot, water: Water) -> Int { min(water.plots[pump], pump_per_minute) }

// Returns how much each district lifted.
pub fn run_canal_pumps(
  edit water: Water,
  pumps: [Plot],
  plan: Plan,
  minute: Size,
  edit moved: ByPlot,
  edit spare_room: Volume,
) -> ByDistrict {
  proved require plan.room <= water.canal_room()
  proved require every pump in pumps { land.depth(pump) == 1 }
  claim water.canal == old water.canal + result.sum()
  claim water.fallen == old water.fallen and water.sea == old water.sea
  claim every d: District { result[d] <= plan.shares.homes[d] + plan.shares.fields[d] }

  // Only the pumps' plots lose water, and it's all counted against their own districts.
  claim every plot: Plot {
    lost = (old water.plots)[plot] - water.plots[plot]
    moved[plot] == (old moved)[plot] + lost
      and 0 <= lost <= if pumps.has(plot) { result[land.district(plot)] } else { 0 }
  }

  claim keeps_room_for_homes(plan.needs.homes, result, plan.room - result.sum())
  claim spare_room <= old spare_room
  claim holds_back_fields(plan, old moved, moved)
  claim every ditches: Set<Plot> {
    lifted_from_fields(plan, ditches, moved) + spare_room
      == lifted_from_fields(plan, ditches, old moved) + old spare_room
  }

  // A pump on a threatened home's way lifts its whole load, unless the homes' share is used up.
  claim every pump in pumps {
    not plan.ways.has(pump)
      or moved[pump] - (old moved)[pump] >= load(pump, old water)
      or result[land.district(pump)] >= plan.shares.homes[land.district(pump)]
  }

  // While the homes need all of the room, a district that has no home in danger lifts nothing.
  claim if plan.needs.homes.sum() >= plan.room {
    every plot: Plot {
      plan.needs.homes[land.district(plot)] > 0 or water.plots[plot] == (old water.plots)[plot]
    }
  }

  var lifted = sharing.zeros()
  for at, pump in pumps {
    invariant every d: District { lifted[d] <= plan.shares.homes[d] + plan.shares.fields[d] }
    invariant water.canal == old water.canal + lifted.sum()
    invariant every plot: Plot {
      moved[plot] >= (old moved)[plot]
        and water.plots[plot] + moved[plot] == (old water.plots)[plot] + (old moved)[plot]
    }

    invariant every done in pumps[..at] {
      not plan.ways.has(done)
        or moved[done] - (old moved)[done] >= load(done, old water)
        or lifted[land.district(done)] >= plan.shares.homes[land.district(done)]
    }

    invariant every ditches: Set<Plot> {
      lifted_from_fields(plan, ditches, moved) + spare_room
        == lifted_from_fields(plan, ditches, old moved) + old spare_room
    }

    if plan.holds_back(pump) { continue }
    district = land.district(pump)
    most = min(allowance(plan, district, minute) - lifted[district], pump_per_minute)
    takes_room = not plan.ways.has(pump)
    spec before = water
    amount = water.lift_to_canal(pump, if takes_room { min(most, spare_room) } else { most })
    prove takes_room
      or amount >= load(pump, before)
      or lifted[district] + amount >= plan.shares.homes[district]
    if takes_room { spare_room -= amount }
    lifted[district] += amount
    spec moved_before = moved
    moved[pump] += amount
    prove every ditches: Set<Plot> {
      lifted_from_fields(plan, ditches, moved)
        == lifted_from_fields(plan, ditches, moved_before) + if takes_room { amount } else { 0 }
    }
  }

  lifted
}

// The lowest turn tops up the canal first.
fn turn(plan: Plan, pump: Plot) -> Int {
  (if plan.ways.has(pump) { 0 } else { 2 })
    + if plan.favored == land.district(pump) { 0 } else { 1 }
}

// Once the shares have been lifted, the pumps go on until the canal holds what the sluice will let
// out in the next minute. That takes nobody's room. `moved_before` is `moved` as this minute began,
// and `lifted` is what each district has lifted since.
pub fn top_up_canal(
  edit water: Water,
  pumps: [Plot],
  plan: Plan,
  minute: Size,
  moved_before: ByPlot,
  edit moved: ByPlot,
  edit lifted: ByDistrict,
) {
  proved require every pump in pumps { land.depth(pump) == 1 }
  claim water.canal - old water.canal == lifted.sum() - old lifted.sum()
  claim water.fallen == old water.fallen and water.sea == old water.sea
  claim every d: District { lifted[d] >= (old lifted)[d] }
  claim water.canal == old water.canal or (tide.is_low_next_minute(minute) and water.canal <= 200)
  claim holds_back_fields(plan, old moved, moved)

  // Only the pumps' plots lose water, and it's all counted against their own districts.
  claim every plot: Plot {
    (lost, d) = ((old water.plots)[plot] - water.plots[plot], land.district(plot))
    moved[plot] == (old moved)[plot] + lost
      and 0 <= lost <= if pumps.has(plot) { lifted[d] - (old lifted)[d] } else { 0 }
  }

  // It takes no pump over a minute's work.
  claim every plot: Plot {
    moved[plot] <= max((old moved)[plot], moved_before[plot] + 60)
  }

  claim if tide.is_low_next_minute(minute) and water.canal < 200 {
    every pump in pumps { is_spent(pump, plan, water, moved_before, moved) }
  }

  // A pump gets a turn only when those on a threatened home's way are spent, if it isn't on one,
  // and when the favored district's are, among its own kind.
  claim every later in pumps {
    moved[later] == (old moved)[later] or every pump in pumps {
      not goes_before(pump, later, plan) or is_spent(pump, plan, water, moved_before, moved)
    }
  }

  claim every ditches: Set<Plot> {
    lifted_from_fields(plan, ditches, moved) - lifted_from_fields(plan, ditches, old moved)
      == lifted_from_fields(plan, Set(), moved) - lifted_from_fields(plan, Set(), old moved)
      <= water.canal - old water.canal
  }

  if not tide.is_low_next_minute(minute) { return }
  for pump in pumps.sorted_by(pump => turn(plan, pump)) {
    most = min(pump_per_minute - (moved[pump] - moved_before[pump]), top_up_level - water.canal)
    if most <= 0 or plan.holds_back(pump) { continue }
    amount = water.lift_to_canal(pump, most)
    lifted[land.district(pump)] += amount
    moved[pump] += amount
  }
}

// Whether a pump can lift no more this minute, however much room there is.
spec fn is_spent(
  pump: Plot,
  plan: Plan,
  water: Water,
  moved_before: ByPlot,
  moved: ByPlot,
) -> Bool {
  plan.holds_back(pump) or water.plots[pump] == 0 or moved[pump] - moved_before[pump] >= 60
}

spec fn goes_before(pump: Plot, other: Plot, plan: Plan) -> Bool {
  if plan.ways.has(pump) != plan.ways.has(other) {
    plan.ways.has(pump)
  } else {
    plan.favored == land.district(pump) and plan.favored != land.district(other)
  }
}

pub spec fn lifts_what_fits(pump: Plot, water: Water, amount: Int) -> Bool {
  pump >= land.columns
    and amount >= min(load(pump, water), ditch_brim - water.plots[pump - land.columns])
}

pub fn run_stage_pumps(
  edit water: Water,
  pumps: [Plot],
  drained_ditches: Set<Plot>,
  plan: Plan,
  edit moved: ByPlot,
  edit spare_room: Volume,
) {
  proved require every pump in pumps { land.depth(pump) > 1 }

  // No pump raises a ditch above its brim, however many of them feed it.
  claim every plot: Plot {
    water.plots[plot] <= max((old water.plots)[plot], ditch_brim)
  }

  claim every plot: Plot { pumps.has(plot) or moved[plot] == (old moved)[plot] }
  claim every plot: Plot {
    water.plots[plot] == (old water.plots)[plot]
      or any pump in pumps { plot == pump or plot == pump - land.columns }
  }

  claim holds_back_fields(plan, old moved, moved)
  claim lifted_from_fields(plan, drained_ditches, moved) + spare_room
    == lifted_from_fields(plan, drained_ditches, old moved) + old spare_room
  claim lifted_from_fields(plan, Set(), moved) == lifted_from_fields(plan, Set(), old moved)

  // A pump on a threatened home's way lifts as much of its load as the ditch above has room for.
  claim every pump in pumps {
    not plan.ways.has(pump) or lifts_what_fits(pump, old water, moved[pump] - (old moved)[pump])
  }

  claim water.canal == old water.canal and water.sea == old water.sea
  claim water.fallen == old water.fallen

  for at, pump in pumps {
    invariant every plot: Plot {
      lifted = moved[plot] - (old moved)[plot]
      lifted >= 0
        and water.plots[plot] >= (old water.plots)[plot] - lifted
        and (plot < land.columns
          or water.plots[plot - land.columns] <= (old water.plots)[plot - land.columns] + lifted)
    }

    invariant every done in pumps[..at] {
      not plan.ways.has(done) or lifts_what_fits(done, old water, moved[done] - (old moved)[done])
    }

    invariant lifted_from_fields(plan, drained_ditches, moved) + spare_room
      == lifted_from_fields(plan, drained_ditches, old moved) + old spare_room

    if plan.holds_back(pump) { continue }
    outfall = network.outfall(pump)
    takes_room = not plan.ways.has(pump) and plan.ways.has(outfall) and drained_ditches.has(outfall)
    most = if takes_room { min(pump_per_minute, spare_room) } else { pump_per_minute }
    amount = water.lift_to_ditch(pump, outfall, most)
    if takes_room { spare_room -= amount }
    moved[pump] += amount
  }
}
