// The sea, the sands that it uncovers at low tide, and the canal behind the dike.
import shading { Rgb, Vec2, exp, fract, mix, noise, saturate, sin, smoothstep, srgb, vec2 }
import ./fields
import ./picture
import ./shapes { box, stripes }
import ./sky { Sky }

const deep_sea = srgb(0x14507e)
const shallow_sea = srgb(0x3fb0b8)
const foam = srgb(0xf2fbf8)
const dry_sand = srgb(0xecd9a8)
const wet_sand = srgb(0xb9a67e)
const basalt = srgb(0x5d6670)
const canal_water = srgb(0x1b5078)
const timber = srgb(0x5a4130)
const towpath = srgb(0xd8c5a0)

// The light that ripples catch, from 0.0 to 1.0.
pub fn glints(at: Vec2, time: F32) -> F32 {
  one = noise(at * vec2(2.2, 11) + vec2(time * 0.35, time * 0.2))
  other = noise(at * vec2(3.1, 8) - vec2(time * 0.45, time * 0.3))
  smoothstep(0.46, 0.8, one * other)
}

// How high the seabed is, on the scale of the tide. The sluice has scoured a channel through it.
fn seabed(at: Vec2) -> F32 {
  banks = noise(at * vec2(0.22, 0.5)) * 0.9 + noise(at * vec2(0.9, 1.7)) * 0.25
  off_channel = at.x - picture.sluice_x
  at.y * 0.9 - 2.6 + banks - exp(-off_channel * off_channel * 0.5) * smoothstep(-1, 3, at.y) * 2.6
}

pub fn sea(at: Vec2, sky: Sky) -> Rgb {
  swash = sin(sky.time * 1.1 + noise(at * 0.4) * 6) * 0.06
  depth = sky.tide * 1.05 + 0.15 + swash - seabed(at)
  ribs = sin(at.y * 30 + noise(at * 1.6) * 14) * 0.03
  sand = wet_sand.mix(dry_sand, smoothstep(0, -0.9, depth)) * (1 + ribs)

  open_water = shallow_sea.mix(deep_sea, 1 - exp(-max(depth, 0) * 0.6))
  water = sand.mix(open_water, 0.45 + smoothstep(0, 0.5, depth) * 0.55)
  crest = smoothstep(0.86, 0.98, sin(depth * 6 + sky.time * 1.1 + noise(at * 0.7) * 3))
  breakers = crest * smoothstep(1.5, 0.2, depth) * smoothstep(0.3, 0.6, noise(at * 1.3 + 40))
  lace = smoothstep(0.1, 0.02, min(depth, 3.02 - at.y) - noise(at * 7) * 0.07)
  surf = saturate(breakers * 0.7 + lace * 0.8 + glints(at, sky.time) * 0.2)
  shore = sky.paint(sand, water.mix(foam, surf), -depth)
  sky.paint(shore, basalt * (0.7 + noise(at * 13) * 0.8), 2.93 + noise(at * 6) * 0.07 - at.y)
}

// Where the canal's surface meets its far bank. More of the bank shows as the water falls.
pub fn canal_waterline(sky: Sky) -> F32 { mix(4.5, 4.14, sky.canal) }

pub fn canal(at: Vec2, sky: Sky) -> Rgb {
  outline = box(at, vec2(picture.width / 2, 4.93), vec2(picture.width / 2 - 0.3, 0.6)) - 0.25
  bank = sky.paint(fields.grass(at), towpath, outline - 0.07)
  planks = sky.paint(timber, timber * 0.5, stripes(at.x, 0.16, 0.012))
  below_waterline = at.y - canal_waterline(sky)
  water = canal_water.mix(foam, glints(at, sky.time) * 0.08)
    * (0.6 + smoothstep(0, 0.5, below_waterline) * 0.4)
  sky.paint(bank, sky.paint(planks, water, -below_waterline), outline)
}
