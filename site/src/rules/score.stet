// What a set of works costs, and how it fares in a storm.
import ./land { District, Plot }
import ./polder { Polder }
import ./pumping { pump_per_minute }
import ./sharing { ByDistrict }
import ./silt
import ./works { Work, Works }

// This and the prices are in guilders.
pub const budget = 300

table price(work: Work) -> Int {
  :nothing      => 0
  :ditch        => 1
  :flood_meadow => 2
  :pump         => 10
}

pub fn cost(works: Works) -> Int { land.lowland.sum(plot => price(works.at(plot))) }

// For each district, the minutes that its homes and its crops were flooded, added up over their
// plots, and the minutes in which it waited for room.
pub data Tally {
  homes: ByDistrict = sharing.zeros(),
  crops: ByDistrict = sharing.zeros(),
  waits: ByDistrict = sharing.zeros(),
}

// Counts the minute that has just ended.
pub fn Tally.count(edit self, polder: Polder) {
  for district in 0..land.district_count {
    @homes[district] += flooded(homes_in[district], polder)
    @crops[district] += flooded(crops_in[district], polder)
    if has_waited(district, polder) { @waits[district] += 1 }
  }
}

fn by_district(plots: [Plot]) -> List<List<Plot>> {
  List.filled_by(land.district_count, d => plots.filter(plot => land.district(plot) == d))
}

const homes_in: List<List<Plot>> = by_district(land.homes)
const crops_in: List<List<Plot>> = by_district(land.lowland.filter(it => land.cover(it).is_crop()))

fn flooded(plots: [Plot], polder: Polder) -> Int {
  plots.count(plot => silt.standing(plot, polder.water, polder.works) >= silt.flood_level)
}

// No pump can lift into the plot of one on the canal. So if there's water there at the end of the
// minute, that pump lifted less than stood there.
fn has_waited(district: District, polder: Polder) -> Bool {
  polder.network.canal_pumps.any(pump => {
    land.district(pump) == district
      and polder.lifts.of(pump) < pump_per_minute
      and polder.water.plots[pump] > 0
  })
}

pub data Score { works: Works, tally: Tally }

pub fn Score.is_within_budget(self) -> Bool { cost(@works) <= budget }

fn Score.rank(self) -> (Int, Int, Int) { (@tally.homes.sum(), @tally.crops.sum(), cost(@works)) }

// The best of two scores, either of which may be missing. Works over the budget don't count.
pub fn best(earlier: Score?, later: Score?) -> Score? {
  claim result is none or result == earlier or result == later
  claim if result is some(found) { cost(found.works) <= 300 }
  claim is_no_worse(result, earlier) and is_no_worse(result, later)

  // The later has to be better, and not just as good.
  claim if earlier is some(first) and cost(first.works) <= 300 and is_no_worse(earlier, later) {
    result == earlier
  }

  var found: Score? = none
  for candidate in [earlier, later] {
    score = candidate else continue
    if found is some(held) and held.rank() <= score.rank() { continue }
    if score.is_within_budget() { found = score }
  }

  found
}

// If `other` is within the budget, then `best` has no more flooded homes. With as many it has no
// more flooded crops, and with as many of those too it costs no more.
pub spec fn is_no_worse(best: Score?, other: Score?) -> Bool {
  theirs = other else return true
  if cost(theirs.works) > 300 { return true }
  ours = best else return false
  homes = ours.tally.homes.sum() - theirs.tally.homes.sum()
  crops = ours.tally.crops.sum() - theirs.tally.crops.sum()
  if homes != 0 { return homes < 0 }
  if crops != 0 { return crops < 0 }
  cost(ours.works) <= cost(theirs.works)
}
