import shading { vec2 }
import ./rules/helpers { at, calm_polder }

// The plots that a stroke changes, if it begins on a plot and goes through these points.
fn changed(work: Work, start: Plot, points: [Vec2]) -> List<Plot> {
  var session = Session(calm_polder()), stroke = Stroke { work, end: start, before: Works.first() }
  for point in points { stroke.extend(edit session, point) }
  land.lowland.filter(plot => session.works().at(plot) != Works.first().at(plot))
}

// This is on the tower of the pump at (12, 6), in front of the ditch at (11, 6).
fn on_tower() -> Vec2 { picture.middle_of(at(12, 6)) + vec2(-0.6, 0.1) }

test "a stroke that ends on a tower takes in its pump, and not the plot behind" {
  expect changed(:nothing, at(14, 6), [on_tower()]) == [at(12, 6)]
  expect changed(:nothing, at(14, 6), [on_tower(), on_tower()]) == [at(12, 6)]
}

test "a stroke that goes on from a tower takes in the plot behind it too" {
  expect changed(:nothing, at(14, 6), [on_tower(), picture.middle_of(at(11, 6))])
    == [at(11, 6), at(12, 6)]
}

test "a stroke that leaves the map begins afresh where it comes back" {
  points = [picture.middle_of(at(0, 7)), vec2(-3, 9), picture.middle_of(at(0, 10))]
  expect changed(:ditch, at(0, 6), points) == [at(0, 6), at(0, 7), at(0, 10)]
}
