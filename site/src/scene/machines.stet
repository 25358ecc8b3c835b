// The moving parts of the sluice, and of the windmill that each pump is drawn as. They follow what
// the water really does.
import math { tau }
import shading { Vec2, mix, modulo, random, vec2 }
import ../rules/land { Plot }
import ../rules/polder { Polder }
import ../rules/pumping { pump_per_minute }
import ../rules/tide
import ../rules/works { Works }
import ./buildings
import ./picture
import ./props { Prop }

// `pace` is 1.0 when the pump runs flat out.
data Windmill { turn: F32, pace: F32 = 0 }

// No windmill is shown waiting until the machines have watched a minute go by.
pub type Machines {
  windmills: Map<Plot, Windmill> = Map(),
  gates_open: F32,
  has_watched: Bool = false,
}

pub fn Machines.new(polder: Polder) -> Machines { Machines { gates_open: gates_goal(polder) } }

fn gates_goal(polder: Polder) -> F32 {
  if tide.is_low(polder.minute) { 1 } else { 0 }
}

// Call this after each of the polder's minutes. A windmill stands still in the first that it's
// seen.
pub fn Machines.follow(edit self, polder: Polder) {
  @windmills.retain((plot, _) => polder.works.at(plot) == :pump)
  for plot in pumps(polder) {
    if edit @windmills.get(plot) is some(windmill) {
      windmill.pace = mix(windmill.pace, F32(polder.lifts.of(plot)) / F32(pump_per_minute), 0.15)
    } else {
      @windmills[plot] = Windmill { turn: random(plot) }
    }
  }

  @gates_open = mix(@gates_open, gates_goal(polder), 0.2)
  @has_watched = true
}

// The square root lets a pump that's only trickling still be seen to turn.
pub fn Machines.turn(edit self, seconds: F32) {
  for _, edit windmill in @windmills {
    windmill.turn = modulo(windmill.turn + windmill.pace.sqrt() * seconds * 4, tau)
  }
}

fn pumps(polder: Polder) -> List<Plot> {
  land.lowland.filter(plot => polder.works.at(plot) == :pump)
}

// A tower stands beside its screw, so it's drawn mostly over the plots to the west.
fn tower_foot(pump: Plot) -> Vec2 { picture.middle_of(pump) + vec2(-0.6, 0.2) }

// The pump whose windmill has its tower at a point of the picture.
pub fn tower_at(at: Vec2, works: Works) -> Plot? {
  land.lowland.first_where(plot => {
    works.at(plot) == :pump and buildings.is_on_tower(at - tower_foot(plot))
  })
}

pub fn Machines.add_props(self, edit props: List<Prop>, polder: Polder) {
  props.push(Prop { kind: :sluice, foot: vec2(picture.sluice_x, 4.3), amount: @gates_open })
  for plot in pumps(polder) {
    windmill = @windmills.get(plot) else Windmill { turn: random(plot) }
    is_waiting = @has_watched and windmill.pace < 0.004 and polder.water.plots[plot] > 0
    middle = picture.middle_of(plot)
    props.push(Prop { kind: :screw, foot: middle - vec2(0, 0.25), amount: windmill.turn })
    props.push(Prop {
      kind: :windmill,
      foot: tower_foot(plot),
      amount: windmill.turn,
      sign: if is_waiting { 1 } else { 0 },
    })
  }
}
