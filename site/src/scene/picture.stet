// How the land is laid out in the picture. One unit is the side of a plot. It's seen from above and
// a little to the south, so each terrace is drawn lower than the last, behind a wall.
import shading { Camera2d, Vec2, floor, vec2 }
import ../rules/land { Plot }

pub const wall_height: F32 = 0.6
pub const width = F32(land.columns)
pub const south_edge = F32(land.rows)
pub const sluice_x = width / 2

// The part that's worth seeing, which has a margin of woods, sea and soil.
const bounds = Camera2d { top_left: vec2(-0.7, -0.5), size: vec2(width + 1.4, south_edge + 3) }

// Where a point of the map is drawn, if it's on a terrace of this depth.
pub fn place(on_map: Vec2, depth: F32) -> Vec2 { on_map + vec2(0, depth * wall_height) }

pub fn middle_of(plot: Plot) -> Vec2 {
  place(vec2(F32(land.column(plot)), F32(land.row(plot))) + 0.5, F32(land.depth(plot)))
}

// The plot that's drawn at a point. A wall counts as part of the plot at its foot.
pub fn plot_under(at: Vec2) -> Plot? {
  column = floor(at.x).to_int_clamped(-1, land.columns)
  for row in 0..land.rows {
    plot = try land.plot_at(column, row)
    if 0 <= at.y < middle_of(plot).y + 0.5 { return plot }
  }

  none
}

// Shows all of it in a window of this many pixels. Any height that's left over goes to the sea.
pub fn camera(window: Vec2) -> Camera2d {
  size = window * max(bounds.size.x / window.x, bounds.size.y / window.y)
  Camera2d { top_left: bounds.top_left + (bounds.size - size) * vec2(0.5, 1), size }
}
