// The conditions of one frame, which every shader is given.
import shading { Rgb, Vec2, noise, rgb, saturate, smoothstep, white }

// `time` is in seconds, `pixel` is the size of one in the picture, and `tide` runs from -1.0 to
// 1.0. `canal` is how full that is, from 0.0 to 1.0, and `night` has the same range.
pub data Sky {
  time: F32,
  pixel: F32,
  tide: F32,
  canal: F32,
  rain: Rainfall,
  daylight: Rgb,
  night: F32,
}

// Where it's raining. `power` is 0.0 if it isn't, and `weight` is 1.0 for the heaviest storm.
pub data Rainfall { at: Vec2 = Vec2.zero(), radius: F32 = 1, power: F32 = 0, weight: F32 = 0 }

// The light that falls on a point, which is dim and blue under the storm.
pub fn Sky.light_at(self, at: Vec2) -> Rgb {
  from_storm = (at - @rain.at).length() / @rain.radius + noise(at * 0.6 + @time * 0.2) * 0.2
  gloom = smoothstep(1.3, 0.7, from_storm) * @rain.power * (0.6 + @rain.weight * 0.3)
  @daylight * white.mix(rgb(0.22, 0.28, 0.44), gloom * (1 - @night * 0.5))
}

// How much of a pixel is inside a shape whose outline is this far away.
pub fn Sky.coverage(self, distance: F32) -> F32 { saturate(0.5 - distance / @pixel) }

// Paints a shape over a color.
pub fn Sky.paint(self, under: Rgb, color: Rgb, distance: F32, opacity: F32 = 1) -> Rgb {
  under.mix(color, @coverage(distance) * opacity)
}
