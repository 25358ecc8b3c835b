// The lie of the land, which never changes. It's a grid of plots, each of one hectare. The sea is
// in the north, and the canal runs behind its dike. South of that, five districts go down in
// terraces.

pub const columns = 40
pub const rows = 19
pub const plot_count = columns * rows
pub const canal_row = 4
pub const first_land_row = 6
pub const district_count = 5

// Plots are numbered row by row, from the northwest corner.
pub type Plot = Int where 0 <= it < plot_count
pub type District = Int where 0 <= it < district_count

// How many terraces a plot is below the canal.
pub type Depth = Int where 0 <= it <= 3

pub table Cover | symbol: u8 {
  sea           | '~'
  dike          | '#'
  canal         | '='
  home          | 'H'
  meadow        | '.'
  tulips        | 't'
  wheat         | 'w'
  cabbages      | 'c'
}

pub const district_names: List<Text> = [
  "Tulpwaard", "Oudedorp", "Diepmeer", "Graswijk", "Nieuwland",
]

// The dikes that part the districts run down these columns.
pub const dike_columns: List<Int> = [7, 16, 24, 32]

const cover_map = """
  ~~~~~~~~~~~~~~~~~~~~~~~~~~~~~~~~~~~~~~~~
  ~~~~~~~~~~~~~~~~~~~~~~~~~~~~~~~~~~~~~~~~
  ~~~~~~~~~~~~~~~~~~~~~~~~~~~~~~~~~~~~~~~~
  ########################################
  ========================================
  ========================================
  ttt.ttt#........#ww...cc#.......#...www.
  ttt.ttt#HHH..HH.#ww...cc#.....ww#...www.
  ttt.ttt#.HH.HHH.#ww...cc#.....ww#HH.....
  .......#........#ww.....#.......#.....H.
  ttt....#HHH.HH.H#cc..www#cc.....#ttt....
  ttt.ttt#.HH.H.H.#cc..www#cc.....#ttt.ccc
  ttt.ttt#........#.......#cc...H.#ttt.ccc
  .......#cc...www#.......#.......#.......
  ttt....#cc...www#.H...H.#.......#ww.....
  ttt.ttt#........#HH..HH.#....ttt#ww..ttt
  .......#....tttt#.......#www.ttt#ww..ttt
  ..t.ttt#....tttt#www.ccc#www....#ccc.ttt
  ..t.ttt#....tttt#www.ccc#www....#ccc....
  """

const depth_map = """
  0000000000000000000000000000000000000000
  0000000000000000000000000000000000000000
  0000000000000000000000000000000000000000
  0000000000000000000000000000000000000000
  0000000000000000000000000000000000000000
  0000000000000000000000000000000000000000
  1111111011111111011111110111111101111111
  1111111011111111011111110111111101111111
  1111111011111111011111110111111101111111
  1111111011111111011222220111111101111111
  1111111011111111022222220111111102222111
  1111222011111111022222220111111102222222
  1111222022211111022222220111111102222222
  2222222022222222023333320111111102222222
  2222222022222222033333330111222202223333
  2222222022222222033333330222222203333333
  2222222022222222033333330222222203333333
  2222222022222222033333330222222203333333
  2222222022222222033333330222222203333333
  """

// The symbols of a map that's drawn in text, with one for each plot.
pub fn symbols(map: Str) -> List<u8> { map.bytes.filter(symbol => symbol != '\n') }

fn read_cover(symbol: u8) -> Cover {
  Cover.all.first_where(kind => kind.symbol == symbol) else panic("the map has an unknown symbol")
}

fn read_depth(symbol: u8) -> Depth {
  Depth.of(Int(symbol) - '0') else panic("the map has an unknown depth")
}

const covers: List<Cover> = symbols(cover_map).map(read_cover)
const depths: List<Depth> = symbols(depth_map).map(read_depth)

// The plots that lie below the canal, where rain collects.
pub const lowland: List<Plot> = all_plots().filter(plot => depth(plot) > 0)
pub const homes: List<Plot> = lowland.filter(plot => cover(plot) == :home)

pub proof fn lowland_is_complete() {
  claim every plot: Plot { lowland.has(plot) == (depth(plot) > 0) }
  claim lowland.all_distinct(plot => plot)
}

pub fn all_plots() -> List<Plot> { List.filled_by(plot_count, plot => plot) }

pub fn cover(plot: Plot) -> Cover { covers[plot] }
pub fn depth(plot: Plot) -> Depth { depths[plot] }
pub fn column(plot: Plot) -> Int { plot % columns }
pub fn row(plot: Plot) -> Int { plot / columns }

pub fn Cover.is_crop(self) -> Bool { self is :tulips | :wheat | :cabbages }

pub fn plot_at(x: Int, y: Int) -> Plot? {
  if 0 <= x < columns and 0 <= y < rows { y * columns + x } else { none }
}

// A dike counts with the district to its west.
pub fn district(plot: Plot) -> District { dike_columns.count(dike => dike < column(plot)) }

// The plots that share a side with this one. The one to the north comes first.
pub fn neighbors(plot: Plot) -> List<Plot> {
  (x, y) = (column(plot), row(plot))
  [plot_at(x, y - 1), plot_at(x - 1, y), plot_at(x + 1, y), plot_at(x, y + 1)].filter_map(it => it)
}

// The low plot that rain runs off onto, from a dike or over the side of a full canal.
pub fn below(plot: Plot) -> Plot {
  x = if dike_columns.has(column(plot)) { column(plot) - 1 } else { column(plot) }
  max(row(plot), first_land_row) * columns + x
}
