// What the ground's shader is told about each plot.
import gpu
import shading { Vec2, Vec4, floor, random, vec4 }
import ../rules/land { Cover, Plot }
import ../rules/polder { Polder }
import ../rules/silt { flood_level }
import ../rules/water { ditch_brim }
import ../rules/works { Work, Works }
import ./picture

// `joins` and `links` have a 1.0 or a 0.0 for each side, in the order north, east, south and west.
pub data Tile {
  cover: Cover,
  depth: F32,
  seed: F32 = 0,              // This is the same all down a column of one crop.
  joins: Vec4 = Vec4.zero(),  // The sides on which the same crop goes on.
  work: Work = :nothing,
  links: Vec4 = Vec4.zero(),  // The sides on which its ditch or its flood meadow goes on.
  ditch_fill: F32 = 0,
  flood: F32 = 0,  // This and `silt` are 1.0 at the level that counts as a flood.
  silt: F32 = 0,
}

pub type Tiles { buffer: gpu.Buffer<Tile> }

pub fn Tiles.new(polder: Polder) -> Tiles {
  var tiles = bare_tiles
  for plot in land.lowland {
    work = polder.works.at(plot)
    edit tile = tiles[plot]
    tile.work = work
    if work != :nothing {
      tile.links = sides(plot, other => is_linked(polder.works, plot, other))
    }

    tile.ditch_fill = min(F32(polder.water.plots[plot]) / F32(ditch_brim), 1)
    tile.flood = F32(silt.standing(plot, polder.water, polder.works)) / F32(flood_level)
    tile.silt = F32(polder.silt.mark(plot)) / F32(flood_level)
  }

  Tiles { buffer: gpu.Buffer.of(tiles) }
}

// A ditch runs up to the wall at a pump, and goes on above it.
fn is_linked(works: Works, plot: Plot, other: Plot) -> Bool {
  if land.depth(plot) != land.depth(other) {
    is_north_south = land.column(plot) == land.column(other)
    return is_north_south and works.at(max(plot, other)) == :pump and works.at(plot).is_channel()
  }

  if works.at(plot).is_channel() {
    works.at(other).is_channel()
  } else {
    works.at(other) == :flood_meadow
  }
}

// The tile at a point of the map. The sea goes on to the north, and high ground to either side.
pub fn Tiles.at(self, on_map: Vec2) -> Tile {
  column = floor(on_map.x).to_int_clamped(0, land.columns - 1)
  row = floor(on_map.y).to_int_clamped(0, land.rows - 1)
  tile = @buffer.items()[row * land.columns + column]
  is_beyond = on_map.x < 0 or on_map.x >= picture.width
  if is_beyond and tile.cover != :sea { Tile { cover: :dike, depth: 0 } } else { tile }
}

const bare_tiles: List<Tile> = land.all_plots().map(plot => Tile {
  cover: land.cover(plot),
  depth: F32(land.depth(plot)),
  seed: random(parcel_top(plot)),
  joins: sides(plot, other => is_same_parcel(plot, other)),
})

fn is_same_parcel(a: Plot, b: Plot) -> Bool {
  land.cover(a) == land.cover(b) and land.depth(a) == land.depth(b)
}

fn parcel_top(plot: Plot) -> Plot {
  var top = plot
  while top >= land.columns and is_same_parcel(top, top - land.columns) { top -= land.columns }
  top
}

fn sides(plot: Plot, joins: fn(Plot) -> Bool) -> Vec4 {
  (x, y) = (land.column(plot), land.row(plot))
  flags = [(x, y - 1), (x + 1, y), (x, y + 1), (x - 1, y)].map(((column, row)) => {
    if land.plot_at(column, row) is some(other) and joins(other) { F32(1) } else { F32(0) }
  })

  vec4(flags[0], flags[1], flags[2], flags[3])
}
