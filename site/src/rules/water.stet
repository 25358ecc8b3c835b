// The account of all the water, in whole cubic meters. Ten of them cover a plot by a millimeter.
// Other modules can only change it through these methods, so its rules hold whatever they do.
import ./land { Plot }
import ./tide

pub const canal_brim = 36_000
pub const ditch_brim = 400
pub const sluice_per_minute = 420

pub type Volume = Int where it >= 0

// The canal is never overtopped.
pub type CanalVolume = Int where 0 <= it <= canal_brim

// `plots` has the water that stands on each plot, or in its ditch if it has one.
pub type Water {
  pub readonly plots: List<Volume>,
  pub readonly canal: CanalVolume = 0,
  pub readonly sea: Volume = 0,
  pub readonly fallen: Volume = 0,
} where plots.size == land.plot_count
  // Every unit of rain is on the land, in a channel or in the sea.
  claim @fallen == @plots.sum() + @canal + @sea

pub fn Water.new() -> Water { Water { plots: List.filled(land.plot_count, 0) } }

pub fn Water.canal_room(self) -> Volume { canal_brim - @canal }

// ## Rain

pub fn Water.rain_on_land(edit self, plot: Plot, amount: Volume) {
  claim @fallen == old @fallen + amount and @plots[plot] == old @plots[plot] + amount

  @plots[plot] += amount
  @fallen += amount
}

// What the canal has no room for runs off onto the plot `beside` it.
pub fn Water.rain_on_canal(edit self, beside: Plot, amount: Volume) {
  claim @fallen == old @fallen + amount and @sea == old @sea
  claim @canal == min(old @canal + amount, canal_brim)

  kept = min(amount, @canal_room())
  @canal += kept
  @plots[beside] += amount - kept
  @fallen += amount
}

pub fn Water.rain_on_sea(edit self, amount: Volume) {
  claim @fallen == old @fallen + amount and @sea == old @sea + amount

  @sea += amount
  @fallen += amount
}

// ## Moving it
// Each of these moves as much as it can, up to `most`, and returns how much that was.

pub fn Water.flow(edit self, from: Plot, to: Plot, most: Int) -> ignorable Volume {
  claim result == max(min(most, old @plots[from]), 0)
  claim from == to or @plots[to] == old @plots[to] + result
  claim every other: Plot {
    other == from or other == to or @plots[other] == (old @plots)[other]
  }

  claim @canal == old @canal and @sea == old @sea and @fallen == old @fallen

  amount = max(min(most, @plots[from]), 0)
  @plots[from] -= amount
  @plots[to] += amount
  amount
}

pub fn Water.lift_to_ditch(edit self, from: Plot, ditch: Plot, most: Volume) -> Volume {
  claim result == min(min(most, old @plots[from]), max(ditch_brim - old @plots[ditch], 0))
  claim result == 0 or @plots[ditch] <= ditch_brim
  claim every plot: Plot { @plots[plot] <= max((old @plots)[plot], ditch_brim) }
  claim @canal == old @canal and @sea == old @sea and @fallen == old @fallen

  @flow(from, ditch, min(most, ditch_brim - @plots[ditch]))
}

pub fn Water.lift_to_canal(edit self, from: Plot, most: Volume) -> Volume {
  claim result == min(min(most, old @plots[from]), canal_brim - old @canal)
  claim @canal == old @canal + result and @plots[from] == old @plots[from] - result
  claim every other: Plot { other == from or @plots[other] == (old @plots)[other] }
  claim @sea == old @sea and @fallen == old @fallen

  amount = min(min(most, @plots[from]), @canal_room())
  @plots[from] -= amount
  @canal += amount
  amount
}

// The canal drains at low tide, and at no other time.
pub fn Water.work_sluice(edit self, minute: Size) -> ignorable Volume {
  claim result == if tide.is_low(minute) { min(old @canal, sluice_per_minute) } else { 0 }
  claim @canal == old @canal - result and @sea == old @sea + result
  claim @plots == old @plots and @fallen == old @fallen

  if not tide.is_low(minute) { return 0 }
  amount = min(@canal, sluice_per_minute)
  @canal -= amount
  @sea += amount
  amount
}
