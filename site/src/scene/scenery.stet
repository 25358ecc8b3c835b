// Where the homes stand.
import shading { random, vec2 }
import ../rules/controller
import ../rules/land { Plot }
import ../rules/polder { Polder }
import ../rules/silt { flood_level }
import ./picture
import ./props { Prop }

pub fn add_props(edit props: List<Prop>, polder: Polder) {
  for plot in land.homes {
    props.push(Prop {
      kind: :house,
      foot: picture.middle_of(plot) + vec2(0, 0.3),
      seed: random(plot),
      amount: flood_on(plot, polder),
      sign: if controller.is_threatened(plot, polder.water, polder.forecast) { 1 } else { 0 },
    })
  }
}

fn flood_on(plot: Plot, polder: Polder) -> F32 { F32(polder.water.plots[plot]) / F32(flood_level) }
