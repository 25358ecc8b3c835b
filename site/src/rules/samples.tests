// Polders in the states that the tests of several modules begin from.
import random
import shading { vec2 }
import ./helpers { at, calm_polder }
import ./land { Plot }
import ./polder { Polder, add_to_canal, empty_canal, move_water, pump_once, rain_on, set_minute }
import ./tide
import ./water { Volume, canal_brim }
import ./works { Works }

// The plan and one minute of the pumps, with the sluice shut, no storm and no water but this.
pub fn after_pumps(canal: Volume, puddles: [(Int, Int, Volume)], new_pump: Plot? = none) -> Polder {
  var polder = calm_polder()
  if new_pump is some(plot) { polder.build(plot, :pump) }
  set_minute(edit polder, 300)
  add_to_canal(edit polder, canal)
  for (x, y, amount) in puddles { rain_on(edit polder, at(x, y), amount) }
  pump_once(edit polder)
  polder
}

// A home in Oudedorp, a pump on its way, and the pump below the village.
pub const wet_village: List<(Int, Int, Volume)> = [(8, 7, 250), (10, 6, 30), (11, 13, 300)]

// Ditches and pumps are scattered so that they fork, join and come to dead ends, or else are few
// and far between. Some meadows are marked, a few homes are damp or threatened, the canal is often
// nearly full, and there may be a storm or a favored district.
pub fn scattered_polder(seed: u32) -> Polder {
  var rng = random.new(seed)
  var works = if rng.chance(0.5) { Works.first() } else { Works() }
  dug = if rng.chance(0.25) { rng.float() * 0.05 } else { 0.1 + rng.float() * 0.5 }
  (pumped, wet) = (if rng.chance(0.25) { 0.05 } else { 0.3 }, rng.float() * 0.5)
  marked = if rng.chance(0.5) { 0.0 } else { rng.float() }
  for plot in land.lowland {
    if works.at(plot) == :nothing and rng.chance(marked) {
      works.build(plot, :flood_meadow) catch _ {}
    }

    if rng.chance(dug) {
      works.build(plot, :ditch) catch _ {}
    }

    if rng.chance(pumped) {
      works.build(plot, :pump) catch _ {}
    }
  }

  var polder = Polder(works)
  set_minute(edit polder, rng.below(tide.period))
  add_to_canal(edit polder, canal_brim - rng.below(canal_brim) / rng.between(1, 40))
  for plot in land.lowland {
    if works.at(plot) == :pump or rng.chance(wet) { rain_on(edit polder, plot, rng.below(450)) }
  }

  if rng.chance(0.3) {
    polder.weather.hold(vec2(F32(rng.below(land.columns)), 12), :shower)
  }

  if rng.chance(0.5) { polder.toggle_favor(rng.below(land.district_count)) }
  polder
}

// The canal is nearly empty, it's close to a turn of the sluice, and some districts are so deep in
// water that the others often get no share.
pub fn beside_empty_canal(seed: u32) -> Polder {
  var polder = scattered_polder(seed), rng = random.new(seed +% 1)
  empty_canal(edit polder)
  add_to_canal(edit polder, if rng.chance(0.7) { 0 } else { rng.below(250) })
  set_minute(edit polder, [190, 197, 198, 199, 742, 743][rng.below(6)])
  for district in 0..land.district_count {
    if rng.chance(0.6) { continue }
    for home in land.homes.filter(home => land.district(home) == district) {
      rain_on(edit polder, home, 40_000)
    }

    // With little in its pumps' plots, it leaves the canal nearly empty.
    for pump in polder.network.canal_pumps.filter(pump => land.district(pump) == district) {
      move_water(edit polder, pump, at(0, 18), polder.water.plots[pump] - rng.below(40))
    }
  }

  polder
}
