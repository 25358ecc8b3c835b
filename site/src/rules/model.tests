// A slow, plain account of the drains, the homes' ways and who needs what, to check the controller
// against. It walks from plot to plot, and knows nothing of the network's reaches.
import ./land { District, Plot }
import ./polder { Polder }
import ./sharing { Portions }
import ./water { Volume, Water }
import ./weather { Forecast, Weather }
import ./works { Works }

// The rain that really falls after this minute, if the storm is let go and no other blows in.
pub fn rain_to_come(now: Weather, minute: Size, minutes: Size) -> Forecast {
  var weather = copy now, water = Water(), on_canal: Volume = 0
  weather.release()
  weather.is_wild = false
  for passed in 1..=minutes {
    weather.step()
    weather.rain(edit water, minute + passed)

    // The canal is kept empty, so that none runs off it.
    on_canal += water.work_sluice(0)
  }

  Forecast { plots: water.plots, canal: on_canal + water.canal }
}

// Every plot of ditch that water can get to from these, along a terrace or up through a pump.
fn reached_from(ditches: [Plot], works: Works) -> Set<Plot> {
  var reached = Set<Plot>(), waiting: List<Plot> = ditches
  while waiting.pop() is some(plot) {
    if not works.at(plot).is_channel() or not reached.add(plot) { continue }
    waiting.extend(land.neighbors(plot).filter(next => land.depth(next) == land.depth(plot)))
    if works.at(plot) == :pump { waiting.push(plot - land.columns) }
  }

  reached
}

pub fn leads_to_canal(ditch: Plot, works: Works) -> Bool {
  reached_from([ditch], works).any(plot => works.at(plot) == :pump and land.depth(plot) == 1)
}

// The ditches that a plot may drain to, which are all the same distance away.
pub data Outlets { ditches: List<Plot>, distance: Int, is_drained: Bool }

// Looks along the terrace in widening rings. It settles for a dead end if it finds nothing better.
pub fn outlets(plot: Plot, works: Works) -> Outlets? {
  var ring: List<Plot> = [plot], seen = Set.of([plot]), distance = 0, dead_ends: Outlets? = none
  while not ring.is_empty() {
    ditches = ring.filter(near => works.at(near).is_channel())
    drained = ditches.filter(ditch => leads_to_canal(ditch, works))
    if not drained.is_empty() {
      return Outlets { ditches: drained, distance, is_drained: true }
    }

    if dead_ends is none and not ditches.is_empty() {
      dead_ends = Outlets { ditches, distance, is_drained: false }
    }

    var wider = List<Plot>()
    for next in ring.flat_map(land.neighbors) {
      if land.depth(next) == land.depth(plot) and seen.add(next) { wider.push(next) }
    }

    ring = wider
    distance += 1
  }

  dead_ends
}

// No rule chooses among ditches that are equally near, so that's left to the program.
fn ditch_of(plot: Plot, polder: Polder) -> Plot? {
  if polder.works.at(plot).is_channel() { return plot }
  ditches = (try outlets(plot, polder.works)).ditches
  chosen = polder.network.drains.first_where(drain => drain.plot == plot)?.ditch
  ditches.first_where(ditch => chosen == ditch) else ditches[0]
}

// The ways of the homes that are threatened, with this water and the polder's forecast.
pub fn ways(polder: Polder, water: Water) -> Set<Plot> {
  threatened = land.homes.filter(home => water.plots[home] + polder.forecast.plots[home] >= 250)
  reached_from(threatened.filter_map(home => ditch_of(home, polder)), polder.works)
}

// Whether a flood meadow has to take water and hold it, with this water and the polder's plan. It
// does for its district's threatened homes or short share, and for any threatened home that drains
// to a ditch that's joined to its own on that terrace.
pub fn is_called_on(meadow: Plot, polder: Polder, water: Water) -> Bool {
  d = land.district(meadow)
  if on_threatened_homes(polder.works, water, polder.forecast)[d] > 0 { return true }
  if polder.plan.shares.fields[d] < polder.plan.needs.fields[d] { return true }
  ditch = ditch_of(meadow, polder) else return false
  joined = reached_from([ditch], polder.works).filter(plot => land.depth(plot) == land.depth(ditch))
  land.homes.any(home => {
    water.plots[home] + polder.forecast.plots[home] >= 250
      and ditch_of(home, polder) is some(theirs)
      and joined.has(theirs)
  })
}

// The water and the rain on each district's threatened homes, if they have a way to the canal.
pub fn on_threatened_homes(works: Works, water: Water, rain: Forecast) -> List<Int> {
  var loads = List.filled(5, 0)
  for home in land.homes {
    load = water.plots[home] + rain.plots[home]
    if load >= 250 and outlets(home, works)?.is_drained == true {
      loads[land.district(home)] += load
    }
  }

  loads
}

pub fn canal_pumps(works: Works) -> List<Plot> {
  land.lowland.filter(plot => works.at(plot) == :pump and land.depth(plot) == 1)
}

// How much a district's pumps can lift into the canal in a minute.
pub fn lift_rate(district: District, works: Works) -> Int {
  60 * canal_pumps(works).count(pump => land.district(pump) == district)
}

// What everyone asks for, which is no more than their pumps could lift in the time that's planned.
pub fn needs(polder: Polder, water: Water) -> Portions {
  wanted = List.filled_by(5, district => to_lift(district, polder, water))
  rates = List.filled_by(5, district => lift_rate(district, polder.works))
  open_for = 199 - polder.minute % 744
  var spare = 420 * open_for - water.canal - polder.forecast.canal - rates.sum()
  for district, (homes, _) in wanted { spare -= min(homes, rates[district] * open_for) }
  minutes = if open_for > 0 and spare >= 0 { min(open_for, 60) } else { 744 - polder.minute % 744 }

  var asked = Portions {}
  for district, (homes, fields) in wanted {
    most = rates[district] * minutes
    asked.homes[district] = min(homes, most)
    asked.fields[district] = min(fields, max(most - homes, 0))
  }

  asked
}

// Everyone's share, with nothing rounded: the five districts' homes, and then their fields. They
// queue in four groups, and a group that can't have all that it needs shares what's left.
pub fn shares(room: Int, asked: Portions, favored: District?) -> List<F64> {
  wanted = (asked.homes + asked.fields).map(need => F64(need))
  var given = List.filled(10, 0.0), left = F64(room)
  for (are_homes, is_favored) in [(true, true), (true, false), (false, true), (false, false)] {
    group = List
      .filled_by(10, k => k)
      .filter(k => (k < 5) == are_homes and (favored == k % 5) == is_favored)
    total = group.sum(k => wanted[k])
    for k in group {
      given[k] = if total <= left { wanted[k] } else { wanted[k] * left / total }
    }

    left = max(left - total, 0.0)
  }

  given
}

// What a district's homes and its fields have to lift, however long that would take. What's on a
// flood meadow doesn't count until it's in a ditch.
fn to_lift(district: District, polder: Polder, water: Water) -> (Int, Int) {
  on_ways = ways(polder, water).filter(plot => land.district(plot) == district)
  has_threat = on_ways.any(plot => leads_to_canal(plot, polder.works))
  var homes = 0, fields = 0
  for plot in land.lowland.filter(plot => land.district(plot) == district) {
    load = water.plots[plot] + polder.forecast.plots[plot]
    if load == 0 or polder.works.at(plot) == :flood_meadow { continue }
    ditch = ditch_of(plot, polder) else continue
    if not leads_to_canal(ditch, polder.works) { continue }
    is_homes = on_ways.has(plot) or (has_threat and land.cover(plot) == :home)
    if is_homes { homes += load } else { fields += load }
  }

  (homes, fields)
}
