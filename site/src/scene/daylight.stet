// The light of the day. Nights are short and moonlit, so that there's always something to see.
import shading { Rgb, rgb, smoothstep, white }

const minutes_a_day = 24 * 60
const golden_light = rgb(1.15, 0.8, 0.55)
const moonlight = rgb(0.16, 0.24, 0.54)

// The polder's clock starts at dawn, and this many minutes of each day pass before it's dark.
const day_minutes: F32 = 1170

// How many minutes it is from the nearest dawn or dusk, which is negative at night.
fn from_twilight(minute: Size) -> F32 {
  of_day = F32(minute % minutes_a_day)
  if of_day < day_minutes { return min(of_day, day_minutes - of_day) }
  -min(of_day - day_minutes, F32(minutes_a_day) - of_day)
}

pub fn night(minute: Size) -> F32 { smoothstep(70, -30, from_twilight(minute)) }

pub fn color(minute: Size) -> Rgb {
  golden_light.mix(white, smoothstep(70, 240, from_twilight(minute))).mix(moonlight, night(minute))
}
