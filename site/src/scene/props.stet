// The things that stand on the land. Each is cut out of one quad by its shader.
import shading { Quad, Rgba, Vec2, vec2 }
import ./buildings
import ./cursor
import ./ink { Ink }
import ./nature
import ./sky { Sky }

// `reach` is how far it spreads to each side of its foot, and `height` how far above.
pub table Kind | reach: F32 | height: F32 {
  house        | 0.75       | 1.45
  windmill     | 0.95       | 1.95
  screw        | 0.25       | 1.15
  sluice       | 1.4        | 1.55
  tree         | 0.95       | 1.5
  cow          | 0.45       | 0.4
  sheep        | 0.35       | 0.35
  swan         | 0.4        | 0.35
  boat         | 0.85       | 1.05
  frame        | 0.65       | 1.15
  pump_site    | 0.35       | 0.85
}

// What `amount` and `sign` mean depends on the kind. A `facing` of -1.0 mirrors it.
pub data Prop {
  kind: Kind,
  foot: Vec2,
  seed: F32 = 0,
  amount: F32 = 0,
  sign: F32 = 0,
  facing: F32 = 1,
}

const below_foot: F32 = 0.25

pub fn Prop.quad(self) -> Quad {
  Quad {
    center: @foot + vec2(0, (below_foot - @kind.height) / 2),
    across: vec2(@kind.reach, 0),
    down: vec2(0, (below_foot + @kind.height) / 2),
  }
}

pub fn Prop.color_at(self, in_picture: Vec2, sky: Sky) -> Rgba {
  at = (in_picture - @foot) * vec2(@facing, 1)
  var ink = Ink(sky.pixel)
  match @kind {
    :house => buildings.house(edit ink, at, @seed, @amount, @sign, sky)
    :windmill => buildings.windmill(edit ink, at, @amount, @sign, sky)
    :screw => buildings.screw(edit ink, at, @amount)
    :sluice => buildings.sluice(edit ink, at, @amount, sky.time)
    :tree => nature.tree(edit ink, at, @seed, @amount, sky.time)
    :cow => nature.cow(edit ink, at, @seed, sky.time)
    :sheep => nature.sheep(edit ink, at, @seed, sky.time)
    :swan => nature.swan(edit ink, at, sky.time)
    :boat => nature.boat(edit ink, at, @seed, sky.time)
    :frame => cursor.frame(edit ink, at, @sign > 0)
    :pump_site => cursor.arrow(edit ink, at, sky.time)
  }

  ink.under(sky.light_at(@foot))
}
