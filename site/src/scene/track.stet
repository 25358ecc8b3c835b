// Where a trial's storm will go: hatching on the plots that it wets, and arrows along its way.
import gpu
import graphics { RenderPass }
import shading { Quad, Rgba, Vec2, black, srgb, vec2, white }
import ../rules/land
import ../rules/weather { Storm }
import ./ink { Ink }
import ./picture
import ./shapes { disc, stripes, stroke }
import ./sky { Sky }
import ./storm

const hatching = srgb(0x7b4fe0)

// An arrow is drawn each time that the storm's heart has moved this many plots.
const arrow_spacing: F32 = 1.5

// `share` is 1.0 on the plot that gets the most rain.
data Patch { at: Vec2, share: F32 }

// The first has no length, and is drawn as a dot.
data Arrow { from: Vec2, to: Vec2 }

pub type Track { patches: List<Patch>, arrows: List<Arrow> }

// `storms` has the storm as it is in each of its minutes.
pub fn Track.new(storms: [Storm]) -> Track {
  var rain = List.filled(land.plot_count, F32(0)), arrows = List<Arrow>()
  for now in storms {
    now.each_wet_plot(now.power(), (plot, rate) => { rain[plot] += rate })
    heart = storm.rainfall(now, 0).at
    from = arrows.last()?.to else heart
    if arrows.is_empty() or (heart - from).length() >= arrow_spacing {
      arrows.push(Arrow { from, to: heart })
    }
  }

  most = rain.max() else 0
  patches = land.all_plots()
    .filter(plot => rain[plot] > 0)
    .map(plot => Patch { at: picture.middle_of(plot), share: rain[plot] / most })
  Track { patches, arrows }
}

pub fn Track.draw(self, edit pass: RenderPass, sky: Sky) {
  pass.draw_quads(
    gpu.Buffer.of(@patches),
    :alpha,
    patch => Quad.square(patch.at, 0.5),
    (pixel, patch) => patch.color_at(pixel.position_2d(), sky),
  )
  pass.draw_quads(
    gpu.Buffer.of(@arrows),
    :premultiplied,
    arrow => arrow.quad(),
    (pixel, arrow) => arrow.color_at(pixel.position_2d(), sky),
  )
}

// The lines are thicker where more will fall.
fn Patch.color_at(self, at: Vec2, sky: Sky) -> Rgba {
  lines = stripes(at.x - at.y, 0.5, 0.015 + @share * 0.06)
  hatching.with_alpha(0.06 + sky.coverage(lines) * 0.6)
}

fn Arrow.quad(self) -> Quad {
  Quad.rectangle(@from.mix(@to, 0.5), (@to - @from).abs() + 1, 0)
}

fn Arrow.color_at(self, at: Vec2, sky: Sky) -> Rgba {
  along = (@to - @from).normalize_or_zero()
  (tip, across) = (@to - along * 0.25, vec2(-along.y, along.x) * 0.22)
  back = tip - along * 0.3
  barbs = min(stroke(at, tip, back + across, 0.055), stroke(at, tip, back - across, 0.055))
  shape = if (@to - @from).length() < 0.5 {
    disc(at, @to, 0.28)
  } else {
    min(stroke(at, @from + along * 0.25, tip, 0.055), barbs)
  }

  var ink = Ink(sky.pixel)
  ink.paint(black, shape - 0.05, 0.6)
  ink.shine(white, shape)
  ink.under(white)
}
