// A slow, plain account of the homes' ways and of who needs what, to check the controller against.
// It walks from plot to plot, and knows nothing of the network's reaches.
import ./land { District, Plot }
import ./polder { Polder }
import ./water { Water }
import ./works { Works }

// Every plot of ditch that water can get to from these, along a terrace or up through a mill.
fn reached_from(ditches: [Plot], works: Works) -> Set<Plot> {
  var reached = Set<Plot>(), waiting: List<Plot> = ditches
  while waiting.pop() is some(plot) {
    if not works.at(plot).is_channel() or not reached.add(plot) { continue }
    waiting.extend(land.neighbors(plot).filter(next => land.depth(next) == land.depth(plot)))
    if works.at(plot) == :pump { waiting.push(plot - land.columns) }
  }

  reached
}

fn leads_to_canal(ditch: Plot, works: Works) -> Bool {
  reached_from([ditch], works).any(plot => works.at(plot) == :pump and land.depth(plot) == 1)
}

// The ways of the homes that are threatened, with this water and the polder's forecast.
pub fn ways(polder: Polder, water: Water) -> Set<Plot> {
  threatened = polder.network.drains.filter(drain => {
    land.cover(drain.plot) == :home
      and water.plots[drain.plot] + polder.forecast.plots[drain.plot] >= 250
  })

  reached_from(threatened.map(drain => drain.ditch), polder.works)
}

// What a district's homes and its fields have to lift, however long that would take.
pub fn needs(district: District, polder: Polder, water: Water) -> (Int, Int) {
  on_ways = ways(polder, water).filter(plot => land.district(plot) == district)
  has_threat = on_ways.any(plot => leads_to_canal(plot, polder.works))
  var homes = 0, fields = 0
  for plot in land.lowland.filter(plot => land.district(plot) == district) {
    load = water.plots[plot] + polder.forecast.plots[plot]
    if load == 0 { continue }
    ditch = polder.network.drains.first_where(drain => drain.plot == plot)?.ditch else plot
    if not leads_to_canal(ditch, polder.works) { continue }
    is_homes = on_ways.has(plot) or (has_threat and land.cover(plot) == :home)
    if is_homes { homes += load } else { fields += load }
  }

  (homes, fields)
}
