// Shapes for the shaders. Each gives a point's distance from its outline, which is negative inside.
import shading { Vec2, Vec4, fract, saturate, sin, vec2 }

pub fn disc(at: Vec2, center: Vec2, radius: F32) -> F32 { (at - center).length() - radius }

pub fn box(at: Vec2, center: Vec2, half_size: Vec2) -> F32 {
  beyond = (at - center).abs() - half_size
  beyond.max(Vec2.zero()).length() + min(max(beyond.x, beyond.y), 0)
}

// A line with round ends.
pub fn stroke(at: Vec2, from: Vec2, to: Vec2, radius: F32) -> F32 {
  along = saturate((at - from).dot(to - from) / max((to - from).length_squared(), 0.00001))
  (at - from.mix(to, along)).length() - radius
}

// Parallel lines that are `spacing` apart, with one through the middle of each space.
pub fn stripes(x: F32, spacing: F32, half_width: F32) -> F32 {
  (fract(x / spacing) - 0.5).abs() * spacing - half_width
}

// The outline of a block of plots, near the plot that a point is in. `joins` has a 1.0 for each
// side on which the block goes on.
pub fn parcel(at: Vec2, joins: Vec4) -> F32 {
  (x, y) = (fract(at.x), fract(at.y))
  -min(min(y + joins.x, 1 - x + joins.y), min(1 - y + joins.z, x + joins.w))
}

// A number from 0.0 to 1.0 that looks random, and is always the same for the same point.
pub fn scatter(point: Vec2) -> F32 { fract(sin(point.dot(vec2(1.271, 3.117))) * 437.585) }
