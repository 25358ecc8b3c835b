// The whole of the rules, a minute at a time.
import ./controller
import ./flow
import ./land { District, Plot }
import ./network { Network }
import ./pumping { ByPlot }
import ./sharing { ByDistrict, Plan, Portions }
import ./silt { Silt }
import ./tide
import ./water { Volume, Water }
import ./weather { Forecast, Weather }
import ./works { Work, Works }

// `moved` is all that has ever passed through each plot's pump or drain, and `lifted` is what each
// district lifted into the canal in the last minute. Of that, `on_shares` came before the canal was
// topped up. `spare_room` is the room that no home needed when the plan was made, less what the
// fields have taken since.
pub type Polder {
  pub readonly minute: Size = 0,
  pub readonly water: Water = Water(),
  pub readonly works: Works,
  pub readonly network: Network,
  pub weather: Weather = Weather(),
  pub readonly forecast: Forecast = Weather().forecast(0),
  pub readonly plan: Plan = Plan(0, Portions {}),
  pub readonly silt: Silt = Silt(),
  pub readonly moved: ByPlot = List.filled(land.plot_count, 0),
  pub readonly lifted: ByDistrict = sharing.zeros(),
  pub readonly on_shares: ByDistrict = sharing.zeros(),
  pub readonly released: Volume = 0,
  spare_room: Volume = 0,
}
  claim @network.fits(@works)

pub fn Polder.new(works: Works) -> Polder { Polder { works, network: Network(works) } }

// Building moves no water and leaves the plan alone. A ditch that's filled in leaves its water
// standing on the plot.
pub fn Polder.build(edit self, plot: Plot, work: Work) {
  claim identical(@water, old @water)
  claim identical(@plan, old @plan) and @minute == old @minute

  if @works.at(plot) == work { return }
  @works.build(plot, work)
  @network = Network(@works)
}

// The plan is left alone, so the change takes effect in the next minute.
pub fn Polder.toggle_favor(edit self, district: District) {
  claim @works.has_toggled_favor(old @works, district) and @differs_only_in_works(old self)

  @works.toggle_favor(district)
}

// Puts these works in place of all that stand, as if they had just been built.
pub fn Polder.rebuild(edit self, works: Works) {
  claim @works == works and @differs_only_in_works(old self)

  @works = works
  @network = Network(works)
}

pub spec fn Polder.differs_only_in_works(self, other: Polder) -> Bool {
  identical(@minute, other.minute)
    and identical((@water, @silt, @weather), (other.water, other.silt, other.weather))
    and identical((@forecast, @plan, @spare_room), (other.forecast, other.plan, other.spare_room))
    and identical((@moved, @lifted, @released), (other.moved, other.lifted, other.released))
    and identical(@on_shares, other.on_shares)
}

pub fn Polder.step(edit self) {
  claim @minute == old @minute + 1 and @works == old @works
  claim @plan.favored == @works.favored

  // The storm takes no notice of the works or the water.
  claim identical(@weather.storm, (old @weather).next_storm())

  // The sluice runs in each minute of a low tide, and in no other.
  claim if tide.is_low(@minute) {
    min(old @water.canal, water.sluice_per_minute) <= @released <= water.sluice_per_minute
  } else {
    @released == 0
  }

  // Apart from the rain, water leaves the land only by the pumps, and the canal only by the sluice.
  claim @water.plots.sum() >= old @water.plots.sum() - @lifted.sum()
  claim @water.canal >= old @water.canal + @lifted.sum() - @released
  claim @water.sea >= old @water.sea + @released

  // No flood goes unrecorded.
  claim every plot: Plot {
    silt.standing(plot, @water, @works) < silt.flood_level or @silt.is_stained(plot)
  }

  claim @plans_for_real_water()
  claim @costs_homes_no_room()

  // Whenever a district has lifted more than its homes need, the canal is left with room for all
  // that every home has still to lift.
  claim pumping.keeps_room_for_homes(@plan.needs.homes, @on_shares, @room_left())

  // No district lifts more than its share, but to top up a canal that's about to drain.
  claim @keeps_to_shares()
  claim @counts_canal_pumps(old @moved)

  // All that was in such a canal goes out by the sluice.
  claim if tide.is_low_next_minute(old @minute) and old @water.canal <= 200 {
    @released >= old @water.canal
  }

  // While a district's homes are short, its pumps that are on none of their ways lift nothing. Its
  // fields' drains are shut a minute later.
  claim every pump: Plot {
    d = land.district(pump)
    @works.at(pump) != :pump
      or @plan.shares.homes[d] == @plan.needs.homes[d]
      or @plan.ways.has(pump)
      or @moved[pump] == (old @moved)[pump]
  }

  // This also covers the flood meadows that have to hold their water.
  claim shuts_drains(old @plan, @works, @network, old @moved, @moved)

  @minute += 1
  @weather.step()
  @weather.rain(edit @water, @minute)
  @released = @water.work_sluice(@minute)
  flow.spread(edit @water, @works)
  @run_drains()
  for reach in @network.reaches { flow.level(edit @water, reach) }
  @run_pumps()
  @silt.settle(@water, @works, @minute)
}

// The controller makes its plan for the water as it stands, and the pumps follow it for a minute.
fn Polder.run_pumps(edit self) {
  claim @plan.favored == @works.favored
  claim @plans_for_real_water()
  claim @costs_homes_no_room()
  claim pumping.keeps_room_for_homes(@plan.needs.homes, @on_shares, @room_left())
  claim controller.keeps_no_room_for_meadows(@plan, old @water, @works, @network, @forecast)
  claim pumping.holds_back_fields(@plan, old @moved, @moved)
  claim @takes_only_spare_room(old @moved)
  claim @water.canal == old @water.canal + @lifted.sum()
  claim @keeps_to_shares()
  claim @counts_canal_pumps(old @moved)
  claim every plot: Plot {
    @works.at(plot) == :pump or @moved[plot] == (old @moved)[plot]
  }

  // Nobody waits beside an empty canal that's about to drain, unless it's for their own homes.
  claim if tide.is_low_next_minute(@minute) and @water.canal < 200 {
    every pump in @network.canal_pumps {
      @plan.holds_back(pump) or @moved[pump] - (old @moved)[pump] >= pumping.load(pump, old @water)
    }
  }

  // The pumps raise no ditch above its brim, and move no water that isn't in a ditch.
  claim every plot: Plot {
    (was, now) = ((old @water.plots)[plot], @water.plots[plot])
    if @works.at(plot).is_channel() { now <= max(was, water.ditch_brim) } else { now == was }
  }

  // Every pump on a threatened home's way has its turn, if it has somewhere to lift to.
  claim every pump: Plot {
    (amount, d) = (@moved[pump] - (old @moved)[pump], land.district(pump))
    if @works.at(pump) == :pump and @plan.ways.has(pump) {
      if land.depth(pump) == 1 {
        amount >= pumping.load(pump, old @water) or @lifted[d] >= @plan.shares.homes[d]
      } else if @works.at(pump - land.columns).is_channel() {
        pumping.lifts_what_fits(pump, old @water, amount)
      }
    }
  }

  spec before = @water
  @forecast = @weather.forecast(tide.minutes_to_next_low(@minute))
  @plan = controller.plan(@water, @works, @network, @forecast, @minute)
  @spare_room = @plan.spare_room()
  moved_before = copy @moved
  @on_shares = pumping.run_canal_pumps(
    edit @water,
    @network.canal_pumps,
    @plan,
    @minute,
    edit @moved,
    edit @spare_room,
  )
  @lifted = @on_shares
  pumping.top_up_canal(
    edit @water,
    @network.canal_pumps,
    @plan,
    @minute,
    moved_before,
    edit @moved,
    edit @lifted,
  )
  pumping.run_stage_pumps(
    edit @water,
    @network.stage_pumps,
    @network.drained_ditches,
    @plan,
    edit @moved,
    edit @spare_room,
  )
  proof controller.only_homes_count(before, @water, @network, @forecast)
  prove every d: District { @plan.needs.homes[d] >= @owed_to_homes(d) }
  prove @still_owed()
    <= range_list(0, land.district_count).sum(d => max(@plan.needs.homes[d] - @on_shares[d], 0))
  prove every d: District {
    controller.has_threat(d, @water, @network, @forecast) or @plan.needs.homes[d] == 0
  }
}

// The drains and inlets are set by the last minute's plan.
fn Polder.run_drains(edit self) {
  claim flow.stays_on_land(old @water, @water)
  claim every plot: Plot {
    not @works.at(plot).is_channel() or @moved[plot] == (old @moved)[plot]
  }

  claim shuts_drains(@plan, @works, @network, old @moved, @moved)

  // No water leaves such a field by another way, either.
  claim every plot: Plot {
    not is_shut(plot, @plan, @works, @network) or @water.plots[plot] >= (old @water.plots)[plot]
  }

  // The only land that's flooded on purpose is a marked meadow, up to its banks, and only when its
  // own district has a threatened home or is short of room, or a cut-off home needs its ditch.
  claim every plot: Plot {
    d = land.district(plot)
    if not @works.at(plot).is_channel() and @water.plots[plot] > (old @water.plots)[plot] {
      @works.at(plot) == :flood_meadow
        and @water.plots[plot] <= flow.meadow_brim
        and (@plan.needs.homes[d] > 0
          or @plan.shares.fields[d] < @plan.needs.fields[d]
          or any drain in @network.drains { drain.plot == plot and @plan.cut_off.has(drain.ditch) })
    }
  }

  for drain in @network.drains {
    var limit = controller.ditch_limit(@plan, drain, @works.at(drain.plot) == :flood_meadow)

    // Once a field's water is on a threatened home's way to the canal, it takes up room.
    takes_room =
      land.cover(drain.plot) != :home and drain.is_drained and @plan.ways.has(drain.ditch)
    if takes_room { limit = min(limit, @water.plots[drain.ditch] + @spare_room) }
    amount = flow.run_drain(edit @water, drain, limit, @minute)
    if takes_room { @spare_room -= amount }
    @moved[drain.plot] += amount
    if controller.opens_inlet(@plan, drain) { _ = flow.run_inlet(edit @water, @works, drain) }
  }
}

// The plan is made from this minute's forecast, for the canal as it was before the pumps ran, and
// for the water that's really on the homes.
spec fn Polder.plans_for_real_water(self) -> Bool {
  @forecast == @weather.forecast(tide.minutes_to_next_low(@minute))
    and @plan.room == max(@water.canal_room() + @lifted.sum() - @forecast.canal, 0)
    and every d: District { @plan.needs.homes[d] >= @owed_to_homes(d) }
}

spec fn Polder.owed_to_homes(self, district: District) -> Int {
  canal = @water.canal - @lifted.sum()
  controller.owed_to_homes(district, canal, @water, @network, @forecast, @minute)
}

// What was lifted into the canal after the shares.
spec fn Polder.topped_up(self) -> Int { @lifted.sum() - @on_shares.sum() }

spec fn Polder.keeps_to_shares(self) -> Bool {
  every d: District {
    @on_shares[d] <= min(@lifted[d], @plan.shares.homes[d] + @plan.shares.fields[d])
  } and (@topped_up() == 0 or (tide.is_low_next_minute(@minute) and @water.canal <= 200))
}

// Whatever a pump has lifted into the canal is counted in its own district's `lifted`.
spec fn Polder.counts_canal_pumps(self, moved_before: ByPlot) -> Bool {
  every pump in @network.canal_pumps {
    @moved[pump] - moved_before[pump] <= @lifted[land.district(pump)]
  }
}

// The fields' pumps together take no more than the room that no home needs. Only those on the canal
// may lift more, and only to top it up.
spec fn Polder.takes_only_spare_room(self, moved_before: ByPlot) -> Bool {
  spare = max(@plan.room - @plan.needs.homes.sum(), 0)
  in_all = pumping.lifted_from_fields(@plan, @network.drained_ditches, @moved)
    - pumping.lifted_from_fields(@plan, @network.drained_ditches, moved_before)
  into_canal = pumping.lifted_from_fields(@plan, Set(), @moved)
    - pumping.lifted_from_fields(@plan, Set(), moved_before)
  in_all <= spare + min(into_canal, @topped_up())
}

// The room in the canal before it was topped up, less what its own rain is expected to take.
spec fn Polder.room_left(self) -> Int { @water.canal_room() + @topped_up() - @forecast.canal }

// This doesn't mention the plan. If a district with no threatened home has lifted anything, the
// canal still has room for all that's owed to every district's homes.
spec fn Polder.costs_homes_no_room(self) -> Bool {
  every d: District {
    controller.has_threat(d, @water, @network, @forecast)
      or @on_shares[d] == 0
      or @room_left() >= @still_owed()
  }
}

spec fn Polder.still_owed(self) -> Int {
  range_list(0, land.district_count).sum(d => max(@owed_to_homes(d) - @on_shares[d], 0))
}

// Whether this is a field, in a district whose homes are short of room. A flood meadow is shut
// sooner: as soon as its district has a threatened home, or less room than it needs, or a cut-off
// home needs its ditch.
spec fn is_shut(plot: Plot, plan: Plan, works: Works, network: Network) -> Bool {
  d = land.district(plot)
  if works.at(plot) == :flood_meadow {
    plan.needs.homes[d] > 0
      or plan.shares.fields[d] < plan.needs.fields[d]
      or every drain in network.drains { drain.plot != plot or plan.cut_off.has(drain.ditch) }
  } else {
    land.cover(plot) != :home
      and not works.at(plot).is_channel()
      and plan.shares.homes[d] < plan.needs.homes[d]
  }
}

spec fn shuts_drains(
  plan: Plan,
  works: Works,
  network: Network,
  moved_before: ByPlot,
  moved: ByPlot,
) -> Bool {
  every plot: Plot {
    not is_shut(plot, plan, works, network) or moved[plot] == moved_before[plot]
  }
}
