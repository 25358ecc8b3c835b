// A slow, plain account of the homes' ways and of who needs what, to check the controller against.
// It walks from plot to plot, and knows nothing of the network's reaches.
import ./land { District, Plot }
import ./polder { Polder }
import ./sharing { Portions }
import ./water { Water }
import ./works { Works }

// Every plot of ditch that water can get to from these, along a terrace or up through a mill.
fn reached_from(ditches: [Plot], works: Works) -> Set<Plot> {
  var reached = Set<Plot>(), waiting: List<Plot> = ditches
  while waiting.pop() is some(plot) {
    if not works.at(plot).is_channel() or not reached.add(plot) { continue }
    waiting.extend(land.neighbors(plot).filter(next => land.depth(next) == land.depth(plot)))
    if works.at(plot) == :pump { waiting.push(plot - land.columns) }
  }

  reached
}

fn leads_to_canal(ditch: Plot, works: Works) -> Bool {
  reached_from([ditch], works).any(plot => works.at(plot) == :pump and land.depth(plot) == 1)
}

// The ways of the homes that are threatened, with this water and the polder's forecast.
pub fn ways(polder: Polder, water: Water) -> Set<Plot> {
  threatened = polder.network.drains.filter(drain => {
    land.cover(drain.plot) == :home
      and water.plots[drain.plot] + polder.forecast.plots[drain.plot] >= 250
  })

  reached_from(threatened.map(drain => drain.ditch), polder.works)
}

// How much a district's mills can lift into the canal in a minute.
pub fn lift_rate(district: District, works: Works) -> Int {
  mills = land.lowland.filter(plot => works.at(plot) == :pump and land.depth(plot) == 1)
  60 * mills.count(mill => land.district(mill) == district)
}

// What everyone asks for, which is no more than their mills could lift in the time that's planned.
pub fn needs(polder: Polder, water: Water) -> Portions {
  wanted = List.filled_by(5, district => to_lift(district, polder, water))
  rates = List.filled_by(5, district => lift_rate(district, polder.works))
  open_for = 199 - polder.minute % 744
  var spare = 420 * open_for - water.canal - polder.forecast.canal - rates.sum()
  for district, (homes, _) in wanted { spare -= min(homes, rates[district] * open_for) }
  minutes = if open_for > 0 and spare >= 0 { min(open_for, 60) } else { 744 - polder.minute % 744 }

  var asked = Portions {}
  for district, (homes, fields) in wanted {
    most = rates[district] * minutes
    asked.homes[district] = min(homes, most)
    asked.fields[district] = min(fields, max(most - homes, 0))
  }

  asked
}

// What a district's homes and its fields have to lift, however long that would take.
fn to_lift(district: District, polder: Polder, water: Water) -> (Int, Int) {
  on_ways = ways(polder, water).filter(plot => land.district(plot) == district)
  has_threat = on_ways.any(plot => leads_to_canal(plot, polder.works))
  var homes = 0, fields = 0
  for plot in land.lowland.filter(plot => land.district(plot) == district) {
    load = water.plots[plot] + polder.forecast.plots[plot]
    if load == 0 { continue }
    ditch = polder.network.drains.first_where(drain => drain.plot == plot)?.ditch else plot
    if not leads_to_canal(ditch, polder.works) { continue }
    is_homes = on_ways.has(plot) or (has_threat and land.cover(plot) == :home)
    if is_homes { homes += load } else { fields += load }
  }

  (homes, fields)
}
