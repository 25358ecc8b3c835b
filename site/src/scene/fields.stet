// What covers the land: grass, crops, the villages' yards and the roads along the dikes.
import shading { Rgb, Vec2, floor, fract, noise, sin, smoothstep, srgb, vec2 }
import ./picture
import ./shapes { disc, parcel, scatter, stripes }
import ./sky { Sky }
import ./tiles { Tile }

const deep_grass = srgb(0x5c9a48)
const pale_grass = srgb(0x93c25a)
const daisy = srgb(0xfaf6dc)
const earth = srgb(0x6d6a3c)
const leaves = srgb(0x3d7d45)
const pale_cabbage = srgb(0x9fd6a4)
const red_cabbage = srgb(0x8a62a8)
const straw = srgb(0xecc860)
const ripe_straw = srgb(0xd39f3c)
const cobbles = srgb(0xb9b8b0)
const paving = srgb(0xd8c5a0)

const tulip_colors: [Rgb; 6] = [
  srgb(0xe5383b),
  srgb(0xffd23f),
  srgb(0xf47cb0),
  srgb(0xf8862f),
  srgb(0xfbd9d2),
  srgb(0xa566c0),
]

pub fn grass(at: Vec2) -> Rgb {
  patches =
    noise(at * 0.6) * 0.6 + noise(at * vec2(2.1, 3.3)) * 0.28 + noise(at * vec2(16, 9)) * 0.12
  deep_grass.mix(pale_grass, patches)
}

pub fn color(tile: Tile, at: Vec2, sky: Sky) -> Rgb {
  if tile.cover == :dike { return dike(at, sky) }
  verge = meadow(at, sky) * (1.06 - tile.depth * 0.07)
  if tile.cover == :meadow or tile.work != :nothing { return verge }

  crop = match tile.cover {
    :tulips => tulips(at, tile.seed, sky)
    :wheat => wheat(at, tile.seed, sky)
    :cabbages => cabbages(at, tile.seed, sky)
    else => cobbles * (0.85 + noise(at * 16) * 0.3)
  }

  sky.paint(verge, crop, parcel(at, tile.joins) + 0.07)
}

fn meadow(at: Vec2, sky: Sky) -> Rgb {
  mown = grass(at) * (1 + sky.coverage(stripes(at.x, 1, 0.25)) * 0.07)
  tuft = (at * 4).map(floor)
  chance = scatter(tuft)
  flower = disc(
    at * 4,
    tuft + vec2(0.2 + fract(chance * 31) * 0.6, 0.2 + fract(chance * 57) * 0.6),
    0.1,
  ) / 4
  sky.paint(mown, daisy, flower, smoothstep(1.3, 1.45, chance + noise(at * 0.8) * 0.7))
}

// Tulips grow in long beds, which are a plot wide and all of one color.
fn tulips(at: Vec2, seed: F32, sky: Sky) -> Rgb {
  petals = tulip_colors[(fract(seed + floor(at.x) * 0.29) * 6).to_int_clamped(0, 5)]
  blooms = noise(at * 22)
  bed = leaves.mix(petals, 0.12)
  sky.paint(bed, petals * (0.75 + blooms * 0.35), stripes(at.x, 0.25, 0.07 + blooms * 0.045))
}

fn wheat(at: Vec2, seed: F32, sky: Sky) -> Rgb {
  gust = sin(at.x * 1.7 + at.y * 0.9 + noise(at * 0.9) * 5 - sky.time * 1.5) * 0.22
  ears = straw.mix(ripe_straw, 0.2 + seed * 0.2 + gust + noise(at * vec2(26, 9)) * 0.35)
  sky.paint(ears, ripe_straw * 0.75, stripes(at.y, 0.2, 0.015), 0.5)
}

fn cabbages(at: Vec2, seed: F32, sky: Sky) -> Rgb {
  in_bed = (at * 4).map(fract) - 0.5
  radius = 0.33 + scatter((at * 4).map(floor)) * 0.1
  head = if seed < 0.15 { red_cabbage } else { pale_cabbage }
  sky.paint(earth, head * (0.85 - in_bed.y * 0.7 - in_bed.x * 0.3), (in_bed.length() - radius) / 4)
}

// A path runs along the sea dike, and down each dike between the districts.
fn dike(at: Vec2, sky: Sky) -> Rgb {
  turf = grass(at) * 1.08
  wobble = (noise(at * 3) - 0.5) * 0.05
  if at.y < 4 {
    return sky.paint(turf, paving, (at.y - 3.62).abs() - 0.09 + wobble)
  }

  if at.x < 0 or at.x >= picture.width { return turf * (1 - smoothstep(4, 6.5, at.y) * 0.3) }
  sky.paint(turf, paving, (fract(at.x) - 0.42).abs() - 0.12 + wobble)
}
