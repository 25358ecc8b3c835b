// The conditions of one frame, which every shader is given.
import shading { Rgb, saturate }

// `time` is in seconds, `pixel` is the size of one in the picture, and `tide` runs from -1.0 to
// 1.0. `canal` is how full that is, from 0.0 to 1.0.
pub data Sky { time: F32, pixel: F32, tide: F32, canal: F32 }

// How much of a pixel is inside a shape whose outline is this far away.
pub fn Sky.coverage(self, distance: F32) -> F32 { saturate(0.5 - distance / @pixel) }

// Paints a shape over a color.
pub fn Sky.paint(self, under: Rgb, color: Rgb, distance: F32, opacity: F32 = 1) -> Rgb {
  under.mix(color, @coverage(distance) * opacity)
}
