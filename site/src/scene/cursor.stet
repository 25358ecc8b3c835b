// The marks that show where a tool will build.
import shading { Vec2, black, sin, srgb, vec2, white }
import ../rules/land { Plot }
import ../rules/polder { Polder }
import ../rules/works { Work }
import ./ink { Ink }
import ./picture
import ./props { Prop }
import ./shapes { box, stroke }

const refused = srgb(0xff5d52)

// The work that the player is about to build, and the plot that they're pointing at.
pub data Cursor { work: Work, plot: Plot? }

// A frame around the plot under the pointer, and an arrow wherever a pump could stand.
pub fn Cursor.marks(self, polder: Polder) -> List<Prop> {
  var marks = List<Prop>()
  for plot in land.lowland {
    is_site =
      @work == :pump and works.refusal(plot, :pump) is none and polder.works.at(plot) != :pump
    if is_site {
      marks.push(Prop { kind: :pump_site, foot: picture.middle_of(plot) })
    }
  }

  if @plot is some(plot) {
    sign: F32 = if works.refusal(plot, @work) is none { 0 } else { 1 }
    marks.push(Prop { kind: :frame, foot: picture.middle_of(plot) + vec2(0, 0.5), sign })
  }

  marks
}

pub fn frame(edit ink: Ink, at: Vec2, is_refused: Bool) {
  edge = (box(at, vec2(0, -0.5), vec2(0.4, 0.4)) - 0.08).abs()
  ink.paint(black, edge - 0.07, 0.4)
  ink.shine(if is_refused { refused } else { white }, edge - 0.04)
}

pub fn arrow(edit ink: Ink, at: Vec2, time: F32) {
  side = vec2(at.x.abs(), at.y + 0.5 + sin(time * 4) * 0.05)
  chevron = stroke(side, vec2(0, -0.1), vec2(0.18, 0.1), 0.05)
  ink.paint(black, chevron - 0.03, 0.4)
  ink.shine(white, chevron)
}
