// A stroke of a tool that builds, which follows the pointer over the ground and the pumps' towers.
import shading { Vec2 }
import ./rules/land { Plot }
import ./rules/session { Session }
import ./rules/works { Work, Works }
import ./scene/machines
import ./scene/picture
import ./tools

// It has reached the plot `end`, which is none while it's off the map. It goes by the towers that
// stood `before` it, so that clearing one doesn't leave the pointer on the plot behind.
pub data Stroke { work: Work, end: Plot?, before: Works }

// Builds from the stroke's end up to this point of the picture.
pub fn Stroke.extend(edit self, edit session: Session, at: Vec2) {
  ground = picture.plot_under(at)
  if machines.tower_at(at, @before) is some(pump) {
    @extend_to_tower(edit session, pump, ground else pump)
  } else if ground is some(plot) {
    tools.drag(edit session, @work, @end else plot, plot)
    @end = plot
  } else {
    @end = none
  }
}

// A tower stands in front of the plots around its pump's. So the stroke heads for the `hidden` plot
// that's behind the pointer, but stops at the first of those that it comes to, and takes in the
// pump. If the pointer goes on, so does the stroke, from where it stopped.
fn Stroke.extend_to_tower(edit self, edit session: Session, pump: Plot, hidden: Plot) {
  from = @end else pump
  stop = tools.line(from, hidden).first_where(plot => are_touching(plot, pump)) else hidden
  tools.drag(edit session, @work, from, stop)
  tools.drag(edit session, @work, pump, pump)
  @end = stop
}

// Whether two plots touch, if only by a corner.
fn are_touching(a: Plot, b: Plot) -> Bool {
  (land.column(a) - land.column(b)).abs() <= 1 and (land.row(a) - land.row(b)).abs() <= 1
}
