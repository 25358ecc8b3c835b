// Where the homes, the trees, the animals and the boats are.
import shading { Vec2, cos, modulo, random, sign, sin, vec2 }
import ../rules/needs
import ../rules/land { Plot }
import ../rules/polder { Polder }
import ../rules/silt { flood_level }
import ./picture
import ./props { Kind, Prop }

// `time` is in seconds.
pub fn add_props(edit props: List<Prop>, polder: Polder, time: F32) {
  props.extend(trees)
  for plot in land.homes { props.push(house(plot, polder)) }
  for plot in pastures {
    if animal(plot, polder, time) is some(found) { props.push(found) }
  }

  for k in 0..12 {
    props.push(wandering(:sheep, vec2(F32(k) * 3.3 + 1.2, 3.4), k, time))
  }

  for k in 0..6 { props.push(boat(k, time)) }
}

fn house(plot: Plot, polder: Polder) -> Prop {
  Prop {
    kind: :house,
    foot: picture.middle_of(plot) + vec2(0, 0.3),
    seed: random(plot),
    amount: F32(polder.water.plots[plot]) / F32(flood_level),
    sign: if needs.is_threatened(plot, polder.water, polder.forecast) { 1 } else { 0 },
  }
}

// ## Trees

const trees: List<Prop> = woods() + poplars()

// There are woods on the high ground to either side, which a wide window shows.
fn woods() -> List<Prop> {
  List.filled_by(560, k => {
    outward = 0.75 + F32(k / 28) * 0.85 + random(k * 3) * 0.6
    x = if k % 2 == 0 { -outward } else { picture.width + outward }
    y = 5.4 + F32(k / 2 % 14) * 0.96 + random(k * 3 + 1) * 0.9
    Prop { kind: :tree, foot: vec2(x, y), seed: random(k * 3 + 2), amount: 1 }
  })
}

fn poplars() -> List<Prop> {
  land.dike_columns.flat_map(column => List.filled_by(9, k => Prop {
    kind: :tree,
    foot: vec2(F32(column) + 0.76, 7.4 + F32(k) * 1.4),
    seed: random(column * 9 + k) * 0.7,
    amount: 2.3,
  }))
}

// ## What moves

// Graswijk lives by its cattle, and the other districts keep a few sheep.
const cattle_district = 3

const pastures: List<Plot> = land.lowland.filter(plot => {
  share: F32 = if land.district(plot) == cattle_district { 0.3 } else { 0.13 }
  land.cover(plot) == :meadow and random(plot + 5000) < share
})

// The flock leaves a meadow that's getting wet, and a swan comes once it's a lake.
fn animal(plot: Plot, polder: Polder, time: F32) -> Prop? {
  volume = polder.water.plots[plot]
  if polder.works.at(plot).is_channel() or flood_level / 2 < volume < flood_level * 3 / 2 {
    return none
  }

  grazer: Kind = if land.district(plot) == cattle_district { :cow } else { :sheep }
  wandering(
    if volume > flood_level { :swan } else { grazer },
    picture.middle_of(plot) + vec2(0, 0.15),
    plot,
    time,
  )
}

fn wandering(kind: Kind, around: Vec2, number: Int, time: F32) -> Prop {
  seed = random(number)
  phase = time * (0.1 + seed * 0.1) + seed * 60
  foot = around + vec2(sin(phase) * 0.25, sin(phase * 0.7) * 0.1)
  Prop { kind, foot, seed, facing: if cos(phase) < 0 { -1 } else { 1 } }
}

// The boats keep out beyond the sands, and come round again once they're well out of sight.
fn boat(number: Int, time: F32) -> Prop {
  facing = sign(F32(number % 2) - 0.5)
  x = modulo(F32(number) * 27 + 34 + time * facing * (0.22 + random(number) * 0.12), 80) - 20
  Prop { kind: :boat, foot: vec2(x, 0.65 - F32(number) * 0.45), seed: random(number + 3), facing }
}
