// Water on the low land: in its ditches, over its fields, and in the stains that it leaves.
import shading {
  Rgb, Vec2, floor, fract, log2, mix, noise, saturate, smoothstep, srgb, vec2, white,
}
import ./coast
import ./fields
import ./shapes { box, parcel, stripes }
import ./sky { Sky }
import ./tiles { Tile, Tiles }

const mud = srgb(0x55563a)
const low_ditch = srgb(0x2b6480)
const shallow_flood = srgb(0x58b9dc)
const deep_flood = srgb(0x2477b8)
const pale_silt = srgb(0xc9a262)
const dark_silt = srgb(0x7d4f28)
const marker = srgb(0x2a6fc9)

// Paints all of that over the color of the dry ground.
pub fn over(dry: Rgb, tile: Tile, at: Vec2, tiles: Tiles, sky: Sky) -> Rgb {
  // The ground is uneven, so the water gathers in puddles before it covers a plot.
  hollows = noise(at * 1.7) * 0.55 + noise(at * vec2(3.6, 5.5)) * 0.33 + noise(at * 11) * 0.12
  levels = blended_levels(tile, at, tiles)
  var color = stain(dry, levels.y * (0.7 + noise(at * 0.9) * 0.45 + hollows * 0.2), levels.x, at)
  if tile.work is :ditch | :pump { color = ditch(color, tile, at, sky) }
  color = flood(color, levels.x, hollows, at, sky)
  if tile.work == :flood_meadow { color = ring_bank(color, tile, at, sky) }
  color
}

// The levels of flood and of silt, blended between the plots that no wall or bank keeps apart.
fn blended_levels(tile: Tile, at: Vec2, tiles: Tiles) -> Vec2 {
  var sum = Vec2.zero(), total: F32 = 0
  for corner in 0..4 {
    middle = (at + vec2(F32(corner % 2), F32(corner / 2)) - 0.5).map(floor) + 0.5
    other = tiles.at(middle)
    is_joined =
      other.depth == tile.depth and (other.work == :flood_meadow) == (tile.work == :flood_meadow)
    weight = if is_joined {
      (1 - (at.x - middle.x).abs()) * (1 - (at.y - middle.y).abs())
    } else {
      0
    }

    sum += vec2(other.flood, other.silt) * weight
    total += weight
  }

  sum / total
}

// Silt dries in rings, like tea in a saucer. The deeper the flood was, the more of them there are.
fn stain(under: Rgb, level: F32, still_flooded: F32, at: Vec2) -> Rgb {
  rings = log2(max(level, 0.01)) * 3
  tidemark = smoothstep(0.28, 0.05, fract(rings)) * 0.55
  darkness = saturate(floor(rings) * 0.07 + tidemark)
  silt = pale_silt.mix(dark_silt, darkness) * (0.92 + noise(at * 24) * 0.16)
  opacity = smoothstep(0, 0.04, rings) * min(0.6 + darkness * 0.5, 0.9)
  under.mix(silt, opacity * smoothstep(1.5, 0.7, still_flooded))
}

// A ditch widens and brightens as it fills.
fn ditch(under: Rgb, tile: Tile, at: Vec2, sky: Sky) -> Rgb {
  (local, links) = (at.map(fract) - 0.5, tile.links)
  down = box(local, vec2(0, links.z - links.x), vec2(0, links.z + links.x))
  across = box(local, vec2(links.y - links.w, 0), vec2(links.y + links.w, 0))
  from_middle = min(down, across)
  verge = sky.paint(under, fields.grass(at) * 0.8, from_middle - 0.34 + noise(at * 9) * 0.05)
  bed = sky.paint(verge, mud, from_middle - 0.22)
  water =
    low_ditch.mix(deep_flood * 1.1, tile.ditch_fill).mix(white, coast.glints(at, sky.time) * 0.15)
  sky.paint(bed, water, from_middle - mix(0.11, 0.22, tile.ditch_fill))
}

fn flood(under: Rgb, level: F32, hollows: F32, at: Vec2, sky: Sky) -> Rgb {
  damp = under * (1 - saturate(level * 2) * 0.18)
  depth = level - (1.45 - hollows * 1.5) - 0.1
  if depth <= 0 { return damp }

  sunken = white.mix(shallow_flood, smoothstep(0, 0.2, depth) * 0.7)
  water = shallow_flood.mix(deep_flood, saturate(log2(1 + depth) * 0.42))
  shine = coast.glints(at, sky.time) * 0.25 + smoothstep(0.1, 0.02, depth) * 0.35
  opacity = smoothstep(0, 0.03, depth) * min(0.66 + depth * 0.12, 0.94)
  (damp * sunken).mix(water.mix(white, shine), opacity)
}

// A flood meadow has a bank around it, with a row of blue and white markers on top.
fn ring_bank(under: Rgb, tile: Tile, at: Vec2, sky: Sky) -> Rgb {
  inside = -parcel(at, tile.links)
  hatched = sky.paint(under, marker, stripes(at.x + at.y, 0.25, 0.02), 0.35)
  bank = sky.paint(
    hatched * (0.7 + smoothstep(0.13, 0.26, inside) * 0.3),
    fields.grass(at) * 1.15,
    inside - 0.14,
  )
  posts = sky.paint(marker, white, stripes(at.x + at.y, 0.33, 0.08))
  sky.paint(bank, posts, (inside - 0.07).abs() - 0.035)
}
