// A brush for the things that stand on the land, which are painted one shape over another.
import shading { Rgb, Rgba, Vec2, black, saturate, smoothstep, transparent, vec2 }

// `color` and `glow` are already scaled by their opacity. Daylight doesn't change what glows.
pub type Ink { pixel: F32, color: Rgba = transparent, glow: Rgb = black }

pub fn Ink.new(pixel: F32) -> Ink { Ink { pixel } }

// Paints a shape whose outline is `distance` away.
pub fn Ink.paint(edit self, color: Rgb, distance: F32, opacity: F32 = 1) {
  amount = saturate(0.5 - distance / @pixel) * opacity
  @color = @color.mix(color.opaque(), amount)
  @glow = @glow * (1 - amount)
}

// The same with a thin dark edge, which makes a shape stand out from the grass.
pub fn Ink.outline(edit self, color: Rgb, distance: F32) {
  @paint(color * 0.2, distance - 0.018, 0.7)
  @paint(color, distance)
}

pub fn Ink.shine(edit self, color: Rgb, distance: F32) {
  @paint(black, distance)
  @glow += color * saturate(0.5 - distance / @pixel)
}

// A pool of lamplight, which lies over whatever has been painted so far.
pub fn Ink.halo(edit self, color: Rgb, from_center: Vec2, radius: F32) {
  @glow += color * smoothstep(radius, 0, from_center.length()).powi(2)
}

// A soft shadow on the ground, which falls to the east of a thing's foot.
pub fn Ink.shadow(edit self, at: Vec2, radius: F32) {
  off_center = ((at - vec2(radius * 0.4, 0)) * vec2(1, 2.6)).length()
  @paint(black, -1, smoothstep(radius, radius * 0.6, off_center) * 0.42)
}

pub fn Ink.under(self, light: Rgb) -> Rgba { (@color.rgb() * light + @glow).with_alpha(@color.a) }
