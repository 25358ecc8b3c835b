// The shader for everything that lies flat, and for the walls between the terraces.
import shading { Rgb, Vec2, floor, fract, noise, smoothstep, srgb, vec2 }
import ./coast
import ./fields
import ./floods
import ./picture { wall_height }
import ./shapes { scatter, stripes }
import ./sky { Sky }
import ./tiles { Tile, Tiles }

const brick = srgb(0xa8583f)
const fieldstone = srgb(0x9a9484)
const clay = srgb(0x7a5a3e)
const peat = srgb(0x3b2b25)
const bedrock = srgb(0x14202b)

// The soil fades into the color of the page, whatever the light.
pub fn color_at(at: Vec2, tiles: Tiles, sky: Sky) -> Rgb {
  lit = surface(at, tiles, sky) * sky.light_at(at)
  lit.mix(bedrock, smoothstep(1.8, 2.5, at.y - picture.south_edge))
}

// This follows the line of sight down through the terraces, until it meets one's floor or its wall.
fn surface(at: Vec2, tiles: Tiles, sky: Sky) -> Rgb {
  var on_map = at, depth: F32 = 0, tile = tiles.at(at)
  for _ in 0..3 {
    if tile.depth > depth {
      depth += 1
      on_map.y -= wall_height
      tile = tiles.at(on_map)
    }
  }

  if tile.depth < depth {
    return wall(at, 1 - (1 - fract(on_map.y)) / wall_height, depth, sky)
  }

  if on_map.y > picture.south_edge { return soil(at, on_map.y - picture.south_edge, sky) }
  match tile.cover {
    :sea => coast.sea(at, sky)
    :canal => coast.canal(at, sky)
    :dike => fields.color(tile, on_map, sky)
    else => floods.over(fields.color(tile, on_map, sky), tile, on_map, tiles, sky)
      * shelter(tile, on_map, tiles)
  }
}

// How much sun gets past the higher ground around a point. It comes from the northwest.
fn shelter(tile: Tile, on_map: Vec2, tiles: Tiles) -> F32 {
  (x, y) = (fract(on_map.x), fract(on_map.y))
  west = max(tile.depth - tiles.at(on_map - vec2(1, 0)).depth, 0)
  east = max(tile.depth - tiles.at(on_map + vec2(1, 0)).depth, 0)
  north = max(tile.depth - tiles.at(on_map - vec2(0, 1)).depth, 0)
  cast = smoothstep(0.04, -0.04, x - west * 0.17) * min(west, 1)
  tucked = smoothstep(0.14, 0, 1 - x) * min(east, 1) + smoothstep(0.3, 0, y) * north
  1 - min(cast * 0.5 + tucked * 0.45, 0.6)
}

// `down` runs from 0.0 at the top of the wall to 1.0 at its foot. Only the canal's is of brick.
fn wall(at: Vec2, down: F32, depth: F32, sky: Sky) -> Rgb {
  course = floor(down * 4)
  along = at.x + course * 0.15
  block = (if depth == 1 { brick } else { fieldstone })
    * (0.72 + scatter(vec2(floor(along / 0.3), course)) * 0.3)
  joints = min(stripes(along + 0.15, 0.3, 0.008), stripes(down + 0.125, 0.25, 0.012) * wall_height)
  face = sky.paint(block, block * 0.5, joints, 0.8) * (1 - down * 0.45)
  sky.paint(face, fields.grass(at) * 0.6, down * wall_height - 0.03 - noise(at * vec2(9, 0)) * 0.08)
}

// The land is cut away along its southern edge, which shows how far each district has sunk.
fn soil(at: Vec2, below_turf: F32, sky: Sky) -> Rgb {
  level = at.y - picture.south_edge + noise(at * vec2(0.4, 1)) * 0.3
  layers = clay.mix(peat, smoothstep(0, 2.2, floor(level * 3) / 3))
    * (0.88 + noise(at * vec2(7, 16)) * 0.24)
  sky.paint(layers, fields.grass(at) * 0.5, below_turf - 0.04 - noise(at * vec2(9, 0)) * 0.08)
}
