// A minute's work of the pumps, in three rounds. Those on the canal lift their districts' shares,
// then they top up the canal, and then the lower stages lift into the ditches above them. The
// fields' water takes up room as soon as it's in the canal or on a threatened home's way there, so
// in the first round and the last, that has to come out of `spare_room`.
import ./land { District, Plot }
import ./network
import ./sharing { ByDistrict, Plan }
import ./tide
import ./water { Volume, Water, ditch_brim }

pub const pump_per_minute = 60

// The sluice can let out this much in a minute, along with the heaviest rain on the canal.
const top_up_level = 200

pub type ByPlot = List<Volume> where it.size == land.plot_count

pub fn zeros() -> ByPlot { List.filled(land.plot_count, 0) }

// What the pump on each plot lifted in each round of one minute.
pub data Lifts { on_shares: ByPlot = zeros(), top_up: ByPlot = zeros(), to_ditch: ByPlot = zeros() }

pub fn Lifts.of(self, pump: Plot) -> Volume { @on_shares[pump] + @top_up[pump] + @to_ditch[pump] }

// Adds each of these pumps' lifts to all that it has `moved`.
pub fn Lifts.add_to(self, edit moved: ByPlot, pumps: [Plot]) {
  proved require pumps.all_distinct(pump => pump)
  claim every plot: Plot {
    moved[plot] == (old moved)[plot] + if pumps.has(plot) { @of(plot) } else { 0 }
  }

  for pump in pumps { moved[pump] += @of(pump) }
}

pub fn Lifts.has_topped_up(self, district: District) -> Bool {
  land.lowland.any(pump => @top_up[pump] > 0 and land.district(pump) == district)
}

// ## Lifting the shares

// How much a district may lift into the canal this minute. Homes take their share at once. While
// the sluice is shut, a share that's too small for the fields is spread over the time to the next
// low tide. Otherwise the room would go to whoever had the most pumps.
fn allowance(plan: Plan, district: District, minute: Size) -> Volume {
  claim 0 <= result - plan.shares.homes[district] <= plan.shares.fields[district]
  claim plan.shares.fields[district] == 0 or result > plan.shares.homes[district]

  (homes, fields) = (plan.shares.homes[district], plan.shares.fields[district])
  is_rationed = fields < plan.needs.fields[district] and not tide.is_low(minute)
  homes + if is_rationed { fields.ceil_div(tide.minutes_to_next_low(minute)) } else { fields }
}

pub fn lift_shares(
  edit water: Water,
  pumps: [Plot],
  plan: Plan,
  minute: Size,
  edit spare_room: Volume,
) -> ByPlot {
  proved require plan.room <= water.canal_room()
  proved require every pump in pumps { land.depth(pump) == 1 }
  claim lifts_into_canal(pumps, result, old water, water)
  claim every d: District {
    in_district(result, d) <= plan.shares.homes[d] + plan.shares.fields[d]
  }

  claim keeps_room_for_homes(plan.needs.homes, result, plan.room - result.sum())
  claim holds_back_fields(plan, result)
  claim spare_room == old spare_room - off_ways(result, plan)

  // A pump on a threatened home's way lifts its whole load, unless the homes' share is used up.
  claim every pump in pumps {
    not plan.ways.has(pump)
      or result[pump] >= load(pump, old water)
      or in_district(result, land.district(pump)) >= plan.shares.homes[land.district(pump)]
  }

  var lifted = zeros(), used = sharing.zeros()
  for at, pump in pumps {
    invariant every d: District {
      used[d] == in_district(lifted, d) and used[d] <= plan.shares.homes[d] + plan.shares.fields[d]
    }

    invariant water.canal == old water.canal + lifted.sum() and lifted.sum() == used.sum()
    invariant every plot: Plot { water.plots[plot] + lifted[plot] == (old water.plots)[plot] }
    invariant spare_room == old spare_room - off_ways(lifted, plan)
    invariant every done in pumps[..at] {
      not plan.ways.has(done)
        or lifted[done] >= load(done, old water)
        or used[land.district(done)] >= plan.shares.homes[land.district(done)]
    }

    if plan.holds_back(pump) { continue }
    district = land.district(pump)
    most = min(allowance(plan, district, minute) - used[district], pump_per_minute)
    takes_room = not plan.ways.has(pump)
    spec before = water
    amount = water.lift_to_canal(pump, if takes_room { min(most, spare_room) } else { most })
    prove takes_room
      or amount >= load(pump, before)
      or used[district] + amount >= plan.shares.homes[district]
    if takes_room { spare_room -= amount }
    used[district] += amount
    lifted[pump] += amount
  }

  prove every d: District {
    max(plan.needs.homes[d] - in_district(lifted, d), 0) + used[d]
      <= max(plan.needs.homes[d], plan.shares.homes[d] + plan.shares.fields[d])
  }

  prove plan.shares.homes == plan.needs.homes
    or every d: District { used[d] <= plan.needs.homes[d] }
  lifted
}

// ## Topping up the canal

// The pumps top up in this order. Those with the same turn go from west to east.
type Turn = favored_homes | other_homes | favored_fields | other_fields

fn turn(plan: Plan, pump: Plot) -> Turn {
  is_favored = plan.favored == land.district(pump)
  if plan.ways.has(pump) {
    if is_favored { :favored_homes } else { :other_homes }
  } else {
    if is_favored { :favored_fields } else { :other_fields }
  }
}

// The pumps go on until the canal holds what the sluice will let out in the next minute, which
// takes nobody's room. They're given from west to east, and have just lifted `on_shares`.
pub fn top_up_canal(
  edit water: Water,
  pumps: [Plot],
  plan: Plan,
  minute: Size,
  on_shares: ByPlot,
) -> ByPlot {
  proved require every pump in pumps { land.depth(pump) == 1 }
  claim lifts_into_canal(pumps, result, old water, water)
  claim water.canal == old water.canal or (tide.is_low_next_minute(minute) and water.canal <= 200)
  claim holds_back_fields(plan, result)

  // It takes no pump over a minute's work.
  claim every plot: Plot { result[plot] == 0 or on_shares[plot] + result[plot] <= 60 }

  claim if tide.is_low_next_minute(minute) and water.canal < 200 {
    every pump in pumps { is_spent(pump, plan, water, on_shares[pump] + result[pump]) }
  }

  // A pump gets a turn only when those on a threatened home's way are spent, if it isn't on one,
  // and when the favored district's are, among its own kind.
  claim every later in pumps {
    result[later] == 0 or every pump in pumps {
      not goes_before(pump, later, plan)
        or is_spent(pump, plan, water, on_shares[pump] + result[pump])
    }
  }

  var lifted = zeros()
  if not tide.is_low_next_minute(minute) { return lifted }
  for pump in pumps.sorted_by(pump => Int(turn(plan, pump))) {
    most = min(pump_per_minute - on_shares[pump] - lifted[pump], top_up_level - water.canal)
    if most <= 0 or plan.holds_back(pump) { continue }
    lifted[pump] += water.lift_to_canal(pump, most)
  }

  lifted
}

// ## The lower stages

pub fn lift_to_ditches(
  edit water: Water,
  pumps: [Plot],
  drained_ditches: Set<Plot>,
  plan: Plan,
  edit spare_room: Volume,
) -> ByPlot {
  proved require every pump in pumps { land.depth(pump) > 1 }

  // No pump raises a ditch above its brim, however many of them feed it.
  claim every plot: Plot {
    water.plots[plot] <= max((old water.plots)[plot], ditch_brim)
  }

  claim every plot: Plot { pumps.has(plot) or result[plot] == 0 }
  claim every plot: Plot {
    water.plots[plot] == (old water.plots)[plot]
      or any pump in pumps { plot == pump or plot == pump - land.columns }
  }

  claim holds_back_fields(plan, result)
  claim spare_room == old spare_room - onto_ways(result, plan, drained_ditches)

  // A pump on a threatened home's way lifts as much of its load as the ditch above has room for.
  claim every pump in pumps {
    not plan.ways.has(pump) or lifts_what_fits(pump, old water, result[pump])
  }

  claim water.canal == old water.canal and water.sea == old water.sea
  claim water.fallen == old water.fallen

  var lifted = zeros()
  for pump in pumps {
    invariant every plot: Plot {
      (now, was) = (water.plots, old water.plots)
      now[plot] >= was[plot] - lifted[plot]
        and (plot < land.columns
          or now[plot - land.columns] <= was[plot - land.columns] + lifted[plot])
    }

    invariant spare_room == old spare_room - onto_ways(lifted, plan, drained_ditches)

    if plan.holds_back(pump) { continue }
    outfall = network.outfall(pump)
    takes_room = not plan.ways.has(pump) and plan.ways.has(outfall) and drained_ditches.has(outfall)
    most = if takes_room { min(pump_per_minute, spare_room) } else { pump_per_minute }
    amount = water.lift_to_ditch(pump, outfall, most)
    if takes_room { spare_room -= amount }
    lifted[pump] += amount
  }

  lifted
}

// ## What the claims mean

// Only these pumps have lifted anything. Their plots have lost just that, the canal has gained it,
// and no other water has moved.
spec fn lifts_into_canal(pumps: [Plot], lifted: ByPlot, before: Water, after: Water) -> Bool {
  after.canal == before.canal + lifted.sum()
    and after.fallen == before.fallen
    and after.sea == before.sea
    and every plot: Plot {
      after.plots[plot] == before.plots[plot] - lifted[plot]
        and (pumps.has(plot) or lifted[plot] == 0)
    }
}

pub spec fn in_district(lifted: ByPlot, district: District) -> Int {
  range_list(0, land.plot_count)
    .sum(pump => if land.district(pump) == district { lifted[pump] } else { 0 })
}

// The part that was lifted by pumps that serve no threatened home.
pub spec fn off_ways(lifted: ByPlot, plan: Plan) -> Int {
  range_list(0, land.plot_count).sum(pump => if plan.ways.has(pump) { 0 } else { lifted[pump] })
}

// The part that such pumps lifted onto a threatened home's way to the canal.
pub spec fn onto_ways(lifted: ByPlot, plan: Plan, drained_ditches: Set<Plot>) -> Int {
  range_list(0, land.plot_count).sum(pump => {
    feeds_way = pump >= land.columns
      and plan.ways.has(pump - land.columns)
      and drained_ditches.has(pump - land.columns)
    if feeds_way and not plan.ways.has(pump) { lifted[pump] } else { 0 }
  })
}

// No field takes room that a home needs. If any district has lifted more than its homes asked for,
// the canal can still hold all that every district's homes have left to lift.
pub spec fn keeps_room_for_homes(needs: ByDistrict, lifted: ByPlot, room_left: Int) -> Bool {
  if any d: District { in_district(lifted, d) > needs[d] } {
    room_left
      >= range_list(0, land.district_count).sum(d => max(needs[d] - in_district(lifted, d), 0))
  } else {
    true
  }
}

// While a district's homes are short of room, its pumps that are on none of their ways lift
// nothing.
spec fn holds_back_fields(plan: Plan, lifted: ByPlot) -> Bool {
  every pump: Plot {
    d = land.district(pump)
    plan.shares.homes[d] == plan.needs.homes[d] or plan.ways.has(pump) or lifted[pump] == 0
  }
}

// What a pump would lift in a minute, if nothing stopped it.
pub spec fn load(pump: Plot, water: Water) -> Int { min(water.plots[pump], pump_per_minute) }

pub spec fn lifts_what_fits(pump: Plot, water: Water, amount: Int) -> Bool {
  pump >= land.columns
    and amount >= min(load(pump, water), ditch_brim - water.plots[pump - land.columns])
}

// Whether a pump that has lifted this much can lift no more this minute, whatever room there is.
spec fn is_spent(pump: Plot, plan: Plan, water: Water, amount: Int) -> Bool {
  plan.holds_back(pump) or water.plots[pump] == 0 or amount >= 60
}

spec fn goes_before(pump: Plot, other: Plot, plan: Plan) -> Bool {
  if plan.ways.has(pump) != plan.ways.has(other) {
    plan.ways.has(pump)
  } else {
    plan.favored == land.district(pump) and plan.favored != land.district(other)
  }
}
