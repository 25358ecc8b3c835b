// The border round the favored district. It glows, so that it shows at night and in the rain.
import gpu
import graphics { RenderPass }
import shading { Quad, Rgba, Vec2, black, srgb, vec2, white }
import ../rules/land { District }
import ./ink { Ink }
import ./picture
import ./shapes { box }
import ./sky { Sky }

// The favored card's border has this color too.
const pink = srgb(0xff8fd8)

data Border { middle: Vec2, half_size: Vec2 }

// It takes in the wall below the canal, and runs just outside the district's plots.
fn Border.new(district: District) -> Border {
  middles = land.lowland.filter(plot => land.district(plot) == district).map(picture.middle_of)
  top_left = middles[0] - vec2(0.6, 0.6 + picture.wall_height)
  bottom_right = middles[middles.size - 1] + 0.6
  Border { middle: top_left.mix(bottom_right, 0.5), half_size: (bottom_right - top_left) / 2 }
}

pub fn draw(edit pass: RenderPass, district: District, sky: Sky) {
  pass.draw_quads(
    gpu.Buffer.of([Border(district)]),
    :premultiplied,
    border => Quad.rectangle(border.middle, border.half_size * 2 + 1, 0),
    (pixel, border) => border.color_at(pixel.position_2d(), sky),
  )
}

fn Border.color_at(self, at: Vec2, sky: Sky) -> Rgba {
  from_line = (box(at, @middle, @half_size - 0.2) - 0.2).abs()
  var ink = Ink(sky.pixel)
  ink.paint(black, from_line - 0.17, 0.7)
  ink.shine(pink, from_line - 0.11)
  ink.under(white)
}
