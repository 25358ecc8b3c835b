// Beads on their way to the sea. One sets out whenever a bead's worth of water has really passed
// through a drain, a pump or the sluice, and goes as far as the next place where it may have to
// wait.
import math { pi }
import shading { Vec2, clamp, random, saturate, sin, vec2 }
import ../rules/land { Plot }
import ../rules/network
import ../rules/polder { Polder }
import ./beads { Bead }
import ./berths
import ./picture { middle_of, sluice_x }

// Each leg is a straight line, and `speed` is in plots a minute.
table Leg | speed: F32 {
  drain   | 0.06
  ditch   | 0.12
  climb   | 0.12
  canal   | 0.4
  gate    | 0.2
  sea     | 0.1
}

// `plot` is the one that this leg ends at, or the last that it passed.
data Journey {
  leg: Leg,
  from: Vec2,
  to: Vec2,
  plot: Plot,
  gone: F32 = 0,
  is_for_homes: Bool = false,
}

// `sent` is how many beads have set out from each plot.
pub type Journeys {
  under_way: List<Journey> = [],
  sent: List<Int>,
  released: Int = 0,
  count: Int = 0,
}

pub fn Journeys.new(polder: Polder) -> Journeys {
  Journeys { sent: polder.moved.map(volume => volume / beads.volume) }
}

// Call this after each of the polder's minutes.
pub fn Journeys.follow(edit self, polder: Polder) {
  for edit journey in @under_way { journey.gone += journey.leg.speed }
  @under_way = @under_way.filter_map(journey => {
    if journey.gone < journey.length() { journey } else { journey.next_leg(polder) }
  })

  for drain in polder.network.drains {
    if @is_due(drain.plot, polder) { @set_out(:drain, drain.plot, drain.ditch, polder) }
  }

  for pump in polder.network.pumps() {
    if @is_due(pump, polder) { @set_out(:climb, pump, network.outfall(pump), polder) }
  }

  @released += polder.released
  while @released >= beads.volume {
    @released -= beads.volume
    @leave_canal()
  }
}

fn Journeys.is_due(edit self, plot: Plot, polder: Polder) -> Bool {
  due = polder.moved[plot] / beads.volume
  replace(edit @sent[plot], due) < due
}

fn Journeys.set_out(edit self, leg: Leg, from: Plot, to: Plot, polder: Polder) {
  is_for_homes = polder.plan.shares.homes[land.district(from)] > 0
    and (leg == :climb or land.cover(from) == :home)
  @under_way.push(Journey { leg, from: middle_of(from), to: middle_of(to), plot: to, is_for_homes })
}

fn Journeys.leave_canal(edit self) {
  @count += 1
  across = random(@count) - 0.5
  @under_way.push(Journey {
    leg: :gate,
    from: vec2(sluice_x + across * 1.4, 4.7),
    to: vec2(sluice_x + across * 0.7, 2.8),
    plot: 0,
    gone: random(-@count) * 0.2,
  })
}

fn Journey.length(self) -> F32 { (@to - @from).length() }

fn Journey.next_leg(self, polder: Polder) -> Journey? {
  onward = Journey { ..self, from: @to, gone: @gone - @length() }
  match @leg {
    :canal | :sea => none
    :gate => Journey {
      ..onward,
      leg: :sea,
      to: vec2(sluice_x + (@to.x - sluice_x) * 7, 0.2 + (@to.x - sluice_x).abs() * 3),
    }
    :climb if land.cover(@plot) == :canal => {
      queue = berths.queue_length(polder.water.canal)
      Journey {
        ..onward,
        leg: :canal,
        to: vec2(clamp(@to.x, sluice_x - queue, sluice_x + queue), 5.3),
      }
    }
    else => {
      next = try polder.network.downstream.get(@plot)
      Journey { ..onward, leg: :ditch, to: middle_of(next), plot: next }
    }
  }
}

// `since` is the part of a minute that has passed since the last call of `follow`.
pub fn Journeys.as_beads(self, since: F32) -> List<Bead> {
  @under_way.map(journey => {
    progress = saturate((journey.gone + journey.leg.speed * since) / max(journey.length(), 0.01))
    size: F32 = match journey.leg {
      :drain => 0.3 + progress * 0.45
      :climb => 0.85 + sin(progress * pi) * 0.3
      :sea => (1 - progress).sqrt() * 0.85 + 0.01
      else => 0.85
    }

    Bead {
      at: journey.from.mix(journey.to, progress),
      radius: beads.radius * size,
      color: if journey.is_for_homes { beads.homes_color } else { beads.water_color },
    }
  })
}
