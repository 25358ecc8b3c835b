// What the ground's shader is told about each plot.
import gpu
import shading { Vec2, Vec4, floor, random, vec4 }
import ../rules/land { Cover, Plot }
import ./picture

// A parcel is a block of plots that have the same crop. `joins` has a 1.0 for each side on which it
// goes on, in the order north, east, south and west. `seed` is the same all down a parcel's column.
pub data Tile { cover: Cover, depth: F32, seed: F32 = 0, joins: Vec4 = Vec4.zero() }

pub type Tiles { buffer: gpu.Buffer<Tile> }

pub fn Tiles.new() -> Tiles { Tiles { buffer: gpu.Buffer.of(bare_tiles) } }

// The tile at a point of the map. The sea goes on to the north, and high ground to either side.
pub fn Tiles.at(self, on_map: Vec2) -> Tile {
  column = floor(on_map.x).to_int_clamped(0, land.columns - 1)
  row = floor(on_map.y).to_int_clamped(0, land.rows - 1)
  tile = @buffer.items()[row * land.columns + column]
  is_beyond = on_map.x < 0 or on_map.x >= picture.width
  if is_beyond and tile.cover != :sea { Tile { cover: :dike, depth: 0 } } else { tile }
}

const bare_tiles: List<Tile> = land.all_plots().map(plot => Tile {
  cover: land.cover(plot),
  depth: F32(land.depth(plot)),
  seed: random(parcel_top(plot)),
  joins: sides(plot, other => is_same_parcel(plot, other)),
})

fn is_same_parcel(a: Plot, b: Plot) -> Bool {
  land.cover(a) == land.cover(b) and land.depth(a) == land.depth(b)
}

fn parcel_top(plot: Plot) -> Plot {
  var top = plot
  while top >= land.columns and is_same_parcel(top, top - land.columns) { top -= land.columns }
  top
}

fn sides(plot: Plot, joins: fn(Plot) -> Bool) -> Vec4 {
  (x, y) = (land.column(plot), land.row(plot))
  flags = [(x, y - 1), (x + 1, y), (x, y + 1), (x - 1, y)].map(((column, row)) => {
    if land.plot_at(column, row) is some(other) and joins(other) { F32(1) } else { F32(0) }
  })

  vec4(flags[0], flags[1], flags[2], flags[3])
}
