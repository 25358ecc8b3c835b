// The canal as a gauge. It has a berth for each bead that it can hold, and they fill outward from
// the sluice. The berths that are still empty show whom the controller is keeping them for.
import shading { Rgb, Vec2, saturate, sin, vec2 }
import ../rules/polder { Polder }
import ../rules/water { canal_brim }
import ./beads { Bead }
import ./coast
import ./picture { sluice_x }
import ./sky { Sky }

const count = canal_brim / beads.volume
const lanes = 3
const spacing: F32 = 0.49

// How far from the sluice the beads reach, when the canal holds this much.
pub fn queue_length(volume: Int) -> F32 {
  (F32(volume) / F32(beads.volume * lanes * 2) + 0.5) * spacing
}

fn place(berth: Int, sky: Sky) -> Vec2 {
  (side, lane, rank) = (F32(berth % 2 * 2 - 1), F32(berth / 2 % lanes), F32(berth / (2 * lanes)))
  middle = (coast.canal_waterline(sky) + 5.78) / 2
  vec2(sluice_x + side * (rank + 0.5) * spacing, middle + (lane - 1) * 0.39)
}

pub fn as_beads(polder: Polder, sky: Sky) -> List<Bead> {
  filled = polder.water.canal
  kept_for_homes = filled + polder.plan.shares.homes.sum()
  kept_for_fields = kept_for_homes + polder.plan.shares.fields.sum()
  List.filled_by(count, berth => {
    (at, volume) = (place(berth, sky), berth * beads.volume + beads.volume / 2)
    if volume < filled { return afloat(at, polder.released > 0, sky) }
    if volume < kept_for_homes { return ring(at, beads.homes_color) }
    if volume < kept_for_fields { return ring(at, beads.fields_color * 0.8) }
    if volume >= canal_brim - polder.forecast.canal { return ring(at, beads.rain_color * 0.6) }
    Bead { ..ring(at, beads.water_color * 0.4), radius: 0.03 }
  })
}

fn ring(at: Vec2, color: Rgb) -> Bead { Bead { at, radius: beads.radius, color, is_ring: true } }

// Beads bob in their berths, and surge toward the sluice while it's open.
fn afloat(at: Vec2, is_draining: Bool, sky: Sky) -> Bead {
  from_sluice = at.x - sluice_x
  bob = vec2(0, sin(sky.time * 2 + at.x * 1.3 + at.y * 3) * 0.025)
  surge = if is_draining { saturate(sin(from_sluice.abs() * 1.2 + sky.time * 9)) } else { 0 }
  Bead {
    at: at + bob - vec2(from_sluice, 0).normalize_or_zero() * (surge * 0.16),
    radius: beads.radius,
    color: beads.water_color * (0.9 + surge * 0.5),
  }
}
