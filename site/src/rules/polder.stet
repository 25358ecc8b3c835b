// The whole of the rules, a minute at a time.
import ./controller
import ./flow
import ./land { District, Plot }
import ./needs_spec
import ./network { Drain, Network }
import ./pumping { ByPlot, Lifts, in_district }
import ./sharing { Plan, Portions }
import ./silt { Silt }
import ./tide
import ./water { Volume, Water, ditch_brim }
import ./weather { Forecast, Weather }
import ./works { Work, Works }

part drains

// `lifts` is what the pumps did in the last minute, and `released` what the sluice did. `moved` is
// all that has ever passed through each plot's pump or drain. `spare_room` is the room that no home
// needed when the plan was made, less what the fields have taken since.
pub type Polder {
  pub readonly minute: Size = 0,
  pub readonly water: Water = Water(),
  pub readonly works: Works,
  pub readonly network: Network,
  pub weather: Weather = Weather(),
  pub readonly forecast: Forecast = Weather().forecast(0),
  pub readonly plan: Plan = Plan(0, Portions {}),
  pub readonly silt: Silt = Silt(),
  pub readonly lifts: Lifts = Lifts {},
  pub readonly released: Volume = 0,
  pub readonly moved: ByPlot = pumping.zeros(),
  spare_room: Volume = 0,
}
  claim @network.fits(@works)

pub fn Polder.new(works: Works) -> Polder { Polder { works, network: Network(works) } }

// Building moves no water and leaves the plan alone. A ditch that's filled in leaves its water
// standing on the plot.
pub fn Polder.build(edit self, plot: Plot, work: Work) {
  claim identical(@water, old @water)
  claim identical(@plan, old @plan) and @minute == old @minute

  if @works.at(plot) == work { return }
  @works.build(plot, work)
  @network = Network(@works)
}

// The plan is left alone, so the change takes effect in the next minute.
pub fn Polder.toggle_favor(edit self, district: District) {
  claim @works.has_toggled_favor(old @works, district) and @differs_only_in_works(old self)

  @works.toggle_favor(district)
}

// Puts these works in place of all that stand, as if they had just been built.
pub fn Polder.rebuild(edit self, works: Works) {
  claim @works == works and @differs_only_in_works(old self)

  @works = works
  @network = Network(works)
}

pub spec fn Polder.differs_only_in_works(self, other: Polder) -> Bool {
  identical(@minute, other.minute)
    and identical((@water, @silt, @weather), (other.water, other.silt, other.weather))
    and identical((@forecast, @plan, @spare_room), (other.forecast, other.plan, other.spare_room))
    and identical((@lifts, @released, @moved), (other.lifts, other.released, other.moved))
}

pub fn Polder.step(edit self) {
  claim @minute == old @minute + 1 and @works == old @works
  claim @plan.favored == @works.favored

  // The storm takes no notice of the works or the water.
  claim identical(@weather.storm, (old @weather).next_storm())

  // The sluice runs in each minute of a low tide, and in no other.
  claim if tide.is_low(@minute) {
    min(old @water.canal, water.sluice_per_minute) <= @released <= water.sluice_per_minute
  } else {
    @released == 0
  }

  // Apart from the rain, water leaves the land only by the pumps, and the canal only by the sluice.
  claim @water.plots.sum() >= old @water.plots.sum() - @lifted_to_canal()
  claim @water.canal >= old @water.canal + @lifted_to_canal() - @released
  claim @water.sea >= old @water.sea + @released

  // No flood goes unrecorded.
  claim every plot: Plot {
    silt.standing(plot, @water, @works) < silt.flood_level or @silt.is_stained(plot)
  }

  claim @plans_for_real_water()
  claim @costs_homes_no_room()

  // Whenever a district has lifted more than its homes need, the canal is left with room for all
  // that every home has still to lift.
  claim pumping.keeps_room_for_homes(@plan.needs.homes, @lifts.on_shares, @room_left())

  // No district lifts more than its share, but to top up a canal that's about to drain.
  claim @keeps_to_shares()
  claim @records_lifts(old @moved)

  // All that was in such a canal goes out by the sluice.
  claim if tide.is_low_next_minute(old @minute) and old @water.canal <= 200 {
    @released >= old @water.canal
  }

  // While a district's homes are short, its pumps that are on none of their ways lift nothing. Its
  // fields' drains are shut a minute later.
  claim @holds_back_fields()

  // This also covers the flood meadows that have to hold their water.
  claim shuts_drains(old @plan, @works, @network, old @moved, @moved)

  @minute += 1
  @weather.step()
  @weather.rain(edit @water, @minute)
  @released = @water.work_sluice(@minute)
  flow.spread(edit @water, @works)
  @run_drains()
  for reach in @network.reaches { flow.level(edit @water, reach) }
  @run_pumps()
  @silt.settle(@water, @works, @minute)
}

// The controller makes its plan for the water as it stands, and the pumps follow it for a minute.
fn Polder.run_pumps(edit self) {
  claim @plan.favored == @works.favored
  claim @plans_for_real_water()
  claim @costs_homes_no_room()
  claim pumping.keeps_room_for_homes(@plan.needs.homes, @lifts.on_shares, @room_left())
  claim needs_spec.keeps_no_room_for_meadows(@plan, old @water, @works, @network, @forecast)
  claim @holds_back_fields()
  claim @takes_only_spare_room()
  claim @water.canal == old @water.canal + @lifted_to_canal()
  claim @keeps_to_shares()
  claim @records_lifts(old @moved)
  claim every plot: Plot {
    @works.at(plot) == :pump or @moved[plot] == (old @moved)[plot]
  }

  // Nobody waits beside an empty canal that's about to drain, unless it's for their own homes.
  claim if tide.is_low_next_minute(@minute) and @water.canal < 200 {
    every pump in @network.canal_pumps {
      @plan.holds_back(pump) or @lifts.of(pump) >= pumping.load(pump, old @water)
    }
  }

  // The pumps raise no ditch above its brim, and move no water that isn't in a ditch.
  claim every plot: Plot {
    (was, now) = ((old @water.plots)[plot], @water.plots[plot])
    if @works.at(plot).is_channel() { now <= max(was, ditch_brim) } else { now == was }
  }

  // Every pump on a threatened home's way has its turn, if it has somewhere to lift to.
  claim every pump: Plot {
    (amount, d) = (@lifts.of(pump), land.district(pump))
    if @works.at(pump) == :pump and @plan.ways.has(pump) {
      if land.depth(pump) == 1 {
        amount >= pumping.load(pump, old @water)
          or in_district(@lifts.on_shares, d) >= @plan.shares.homes[d]
      } else if @works.at(pump - land.columns).is_channel() {
        pumping.lifts_what_fits(pump, old @water, amount)
      }
    }
  }

  spec before = @water
  @forecast = @weather.forecast(tide.minutes_to_next_low(@minute))
  @plan = controller.plan(@water, @works, @network, @forecast, @minute)
  @spare_room = @plan.spare_room()
  (on_canal, below) = (@network.canal_pumps, @network.stage_pumps)
  on_shares = pumping.lift_shares(edit @water, on_canal, @plan, @minute, edit @spare_room)
  top_up = pumping.top_up_canal(edit @water, on_canal, @plan, @minute, on_shares)
  to_ditch =
    pumping.lift_to_ditches(edit @water, below, @network.drained_ditches, @plan, edit @spare_room)
  @lifts = Lifts { on_shares, top_up, to_ditch }
  @lifts.add_to(edit @moved, on_canal)
  @lifts.add_to(edit @moved, below)

  proof needs_spec.only_homes_count(before, @water, @network, @forecast)
  prove every d: District { @plan.needs.homes[d] >= @owed_to_homes(d) }
  prove @still_owed() <= range_list(0, land.district_count)
    .sum(d => max(@plan.needs.homes[d] - in_district(@lifts.on_shares, d), 0))
  prove every d: District {
    needs_spec.has_threat(d, @water, @network, @forecast) or @plan.needs.homes[d] == 0
  }
}

// ## What the claims mean

// The plan is made from this minute's forecast, for the canal as it was before the pumps ran, and
// for the water that's really on the homes.
spec fn Polder.plans_for_real_water(self) -> Bool {
  @forecast == @weather.forecast(tide.minutes_to_next_low(@minute))
    and @plan.room == max(@water.canal_room() + @lifted_to_canal() - @forecast.canal, 0)
    and every d: District { @plan.needs.homes[d] >= @owed_to_homes(d) }
}

spec fn Polder.owed_to_homes(self, district: District) -> Int {
  canal = @water.canal - @lifted_to_canal()
  needs_spec.owed_to_homes(district, canal, @water, @network, @forecast, @minute)
}

spec fn Polder.lifted_to_canal(self) -> Int { @lifts.on_shares.sum() + @lifts.top_up.sum() }

spec fn Polder.keeps_to_shares(self) -> Bool {
  every d: District {
    in_district(@lifts.on_shares, d) <= @plan.shares.homes[d] + @plan.shares.fields[d]
  } and (@lifts.top_up.sum() == 0 or (tide.is_low_next_minute(@minute) and @water.canal <= 200))
}

// Only a pump on the canal has lifted into it, and only a lower stage into a ditch. Each pump's
// lift has been added to what it has moved.
spec fn Polder.records_lifts(self, moved_before: ByPlot) -> Bool {
  every plot: Plot {
    (@network.canal_pumps.has(plot) or @lifts.on_shares[plot] + @lifts.top_up[plot] == 0)
      and (@network.stage_pumps.has(plot) or @lifts.to_ditch[plot] == 0)
      and (@works.at(plot) != :pump or @moved[plot] == moved_before[plot] + @lifts.of(plot))
  }
}

spec fn Polder.holds_back_fields(self) -> Bool {
  every pump: Plot {
    d = land.district(pump)
    @plan.shares.homes[d] == @plan.needs.homes[d] or @plan.ways.has(pump) or @lifts.of(pump) == 0
  }
}

// Topping up apart, the fields' pumps together take no more than the room that no home needs.
spec fn Polder.takes_only_spare_room(self) -> Bool {
  pumping.off_ways(@lifts.on_shares, @plan)
      + pumping.onto_ways(@lifts.to_ditch, @plan, @network.drained_ditches)
    <= max(@plan.room - @plan.needs.homes.sum(), 0)
}

// The room in the canal before it was topped up, less what its own rain is expected to take.
spec fn Polder.room_left(self) -> Int {
  @water.canal_room() + @lifts.top_up.sum() - @forecast.canal
}

// This doesn't mention the plan. If a district with no threatened home has lifted anything, the
// canal still has room for all that's owed to every district's homes.
spec fn Polder.costs_homes_no_room(self) -> Bool {
  every d: District {
    needs_spec.has_threat(d, @water, @network, @forecast)
      or in_district(@lifts.on_shares, d) == 0
      or @room_left() >= @still_owed()
  }
}

spec fn Polder.still_owed(self) -> Int {
  range_list(0, land.district_count)
    .sum(d => max(@owed_to_homes(d) - in_district(@lifts.on_shares, d), 0))
}
