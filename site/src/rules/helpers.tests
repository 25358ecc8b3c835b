import ./land { Plot }
import ./polder { Polder }

pub fn at(x: Int, y: Int) -> Plot { land.plot_at(x, y) else panic("that's off the map") }

// What each district lifted into the canal in the last minute.
pub fn lifted(polder: Polder) -> List<Int> {
  var by_district = List.filled(land.district_count, 0)
  for pump in polder.network.canal_pumps {
    by_district[land.district(pump)] += polder.lifts.of(pump)
  }

  by_district
}
