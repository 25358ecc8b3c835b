// What the player has built: ditches, pumps, and meadows that may be flooded on purpose. The
// district that they favor counts as one of the works too.
import ./land { District, Plot }

// A pump stands in a stretch of ditch, and lifts its water one step up, to the plot on its north.
// It's drawn as a windmill, so the page's guide also calls it a mill.
pub table Work | symbol: u8 {
  nothing      | '.'
  ditch        | '+'
  pump         | 'P'
  flood_meadow | 'F'
}

pub fn Work.is_channel(self) -> Bool { self is :ditch | :pump }

pub table Refusal | reason: Str {
  not_lowland     | "Only the low land can be built on."
  lived_in        | "People live there."
  no_step         | "A pump lifts one step, so it has to stand at the foot of a wall."
  not_meadow      | "Only a meadow may be flooded on purpose."
}

pub fn refusal(plot: Plot, work: Work) -> Refusal? {
  if work == :nothing { return none }
  if land.depth(plot) == 0 or plot < land.columns { return :not_lowland }
  if land.cover(plot) == :home { return :lived_in }
  if work == :pump and land.depth(plot - land.columns) != land.depth(plot) - 1 { return :no_step }
  if work == :flood_meadow and land.cover(plot) != :meadow { return :not_meadow }
  none
}

pub type Works { plots: List<Work>, pub readonly favored: District? = none }
  where plots.size == land.plot_count
  claim every plot: Plot { refusal(plot, @plots[plot]) is none }

pub fn Works.new() -> Works { Works { plots: List.filled(land.plot_count, :nothing) } }

pub fn Works.at(self, plot: Plot) -> Work {
  // No home or crop is ever marked to be flooded.
  claim result != :flood_meadow or land.cover(plot) == :meadow
  claim refusal(plot, result) is none

  @plots[plot]
}

// Replaces whatever was on the plot.
pub fn Works.build(edit self, plot: Plot, work: Work) {
  claim succeeds == (refusal(plot, work) is none)
  claim if succeeds { @plots[plot] == work } else { identical(self, old self) }
  claim @favored == old @favored

  if refusal(plot, work) is some(why) { fail why }
  @plots[plot] = work
}

// Moves the favor to this district, or ends it if it's there already.
pub fn Works.toggle_favor(edit self, district: District) {
  claim @has_toggled_favor(old self, district)

  @favored = if @favored == district { none } else { district }
}

// Nothing has been built or cleared, no other district is favored, and this one is if it wasn't.
pub spec fn Works.has_toggled_favor(self, before: Works, district: District) -> Bool {
  @plots == before.plots
    and every d: District { (@favored == d) == (d == district and before.favored != d) }
}

// Nieuwland's lower terraces are left for the player to drain.
const first_works_map = """
  ........................................
  ........................................
  ........................................
  ........................................
  ........................................
  ........................................
  ...P......P+P.......P......P.......P....
  ...+.......+........+......+.......+....
  ...+.......+........+......+.......+....
  .+++++..++++++++....P......++++..++++...
  ...+.......+........+......+............
  ...+.......+........+......+............
  ...+.......+.....+++++.....+FF..........
  ...P.......P........P....+++FF..........
  ...++++....+........+....+..............
  ...+....++++........+....P..............
  .+++++...FF+......++++...++++...........
  ...+.....FF+........+.......+...........
  ...........+............................
  """

// The works that the world begins with.
pub fn Works.first() -> Works {
  var works = Works()
  for plot, symbol in land.symbols(first_works_map) {
    work = Work.all.first_where(kind => kind.symbol == symbol) else panic("an unknown symbol")
    works.build(plot, work) catch why { panic("plot {plot}: {why.reason}") }
  }

  works
}
