// The rules that have to hold after every minute, whatever a test has built or poured.
import ./helpers { gets, is_field, lifted }
import ./land { Plot }
import ./model
import ./polder { Polder }
import ./tide
import ./water { canal_brim }

// This watches the water itself, and not the controller's own figures.
pub fn step_and_check(edit polder: Polder) {
  (water_before, moved_before) = (copy polder.water, copy polder.moved)
  (last_plan, will_empty) = (copy polder.plan, is_about_to_empty(polder))
  polder.step()
  after = polder.water
  expect not will_empty or after.canal == lifted(polder).sum()
  expect after.fallen == after.plots.sum() + after.canal + after.sea and after.canal <= canal_brim
  expect tide.is_low(polder.minute) or after.canal >= water_before.canal

  // With no rain, the sea rises by just what the sluice lets out at this minute of the tide.
  if after.fallen == water_before.fallen {
    let_out = if polder.minute % 744 < 200 { min(water_before.canal, 420) } else { 0 }
    expect after.sea == water_before.sea + let_out
  }

  // The drains follow the last minute's plan.
  for plot in land.lowland.filter(plot => polder.moved[plot] > moved_before[plot]) {
    district = land.district(plot)
    is_short = last_plan.shares.homes[district] < last_plan.needs.homes[district]
    expect not (is_short and is_field(plot, polder.works))
  }

  // Pumps move no home's water, so the homes that are threatened now are those that were planned
  // for.
  ways = model.ways(polder, after)
  expect polder.plan.ways == ways
  for pump in polder.network.pumps().filter(pump => polder.lifts.of(pump) > 0) {
    district = land.district(pump)
    expect ways.has(pump) or polder.plan.shares.homes[district] == polder.plan.needs.homes[district]
  }

  expect_room_for_homes(polder, ways)
  expect_fair_shares(polder)
  for district, amount in lifted(polder) {
    expect amount <= gets(polder, district).0 or is_about_to_empty(polder)
  }
}

// Whether the canal holds so little that the sluice will let it all out in the next minute.
pub fn is_about_to_empty(polder: Polder) -> Bool {
  (polder.minute + 1) % 744 < 200 and polder.water.canal <= 200
}

fn expect_fair_shares(polder: Polder) {
  exact = model.shares(polder.plan.room, polder.plan.needs, polder.works.favored)
  for k, share in polder.plan.shares.homes + polder.plan.shares.fields {
    expect (F64(share) - exact[k]).abs() < 1
  }
}

// Whenever a pump lifts fields' water into the canal, in any district, the canal can still take its
// own rain and the water on the threatened homes, unless it's about to be emptied. This reads
// nothing from the plan.
fn expect_room_for_homes(polder: Polder, ways: Set<Plot>) {
  from_fields = model.canal_pumps(polder.works)
    .filter(pump => not ways.has(pump))
    .sum(pump => polder.lifts.of(pump))
  if from_fields == 0 or is_about_to_empty(polder) { return }

  (to_next_low, open_for) = (744 - polder.minute % 744, 199 - polder.minute % 744)
  rain = polder.weather.forecast(to_next_low)
  in_canal = polder.water.canal + rain.canal
  var before_shutting = 0, before_next_low = 0
  for district, load in model.on_threatened_homes(polder.works, polder.water, rain) {
    rate = model.lift_rate(district, polder.works)
    before_shutting += min(load, rate * open_for)
    before_next_low += min(load, rate * (to_next_low - 1))
  }

  is_emptied_in_time = open_for > 0 and in_canal + before_shutting <= 420 * open_for
  expect is_emptied_in_time or in_canal + before_next_low <= canal_brim
}
