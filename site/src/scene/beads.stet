// Beads, each of which stands for 150 cubic meters of water, and how they're painted.
import shading { Quad, Rgb, Rgba, Vec2, saturate, smoothstep, srgb, vec2, white }
import ./sky { Sky }

pub const volume = 150
pub const radius: F32 = 0.14

pub const water_color = srgb(0x6fdcff)
pub const homes_color = srgb(0xff8a78)
pub const fields_color = srgb(0xb4e86a)
pub const rain_color = srgb(0xc9cfe6)

// A ring is the place for a bead that hasn't come yet.
pub data Bead { at: Vec2, radius: F32, color: Rgb, is_ring: Bool = false }

pub fn Bead.quad(self) -> Quad { Quad.square(@at, @radius * 2.2) }

// The color is scaled by its opacity, so the halo can add light without hiding anything.
pub fn Bead.color_at(self, in_picture: Vec2, sky: Sky) -> Rgba {
  from_center = (in_picture - @at) / @radius
  outline = (from_center.length() - 1) * @radius
  if @is_ring {
    return @color.opaque() * sky.coverage((outline + 0.022).abs() - 0.022)
  }

  // Light goes in at the top left, and gathers at the bottom right, as it does in a drop.
  body = @color * (0.3 + saturate(from_center.dot(vec2(0.3, 0.45)) + 0.55) * 0.85)
  glint = smoothstep(0.42, 0.2, (from_center + vec2(0.3, 0.36)).length())
  halo = @color * (smoothstep(2.2, 0.8, from_center.length()).powi(2) * (0.14 + sky.night * 0.2))
  halo.with_alpha(0).mix(body.mix(white, glint).opaque(), sky.coverage(outline))
}
