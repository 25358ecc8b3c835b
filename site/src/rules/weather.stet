// The storm, which the player drags or the wind brings, and the forecast of its rain.
import shading { Vec2, random, saturate, vec2 }
import ./land { Plot }
import ./water { Volume, Water }

// `peak` is how much falls on a plot in a minute at the storm's heart, and `radius` is in plots.
pub table Force | label: Str   | peak: F32 | radius: F32 {
  shower        | "Shower"     | 3.5       | 3.6
  gale          | "Gale"       | 6.0       | 4.8
  cloudburst    | "Cloudburst" | 12.0      | 5.6
}

const gathering_minutes: F32 = 20
const fading_minutes: F32 = 120
const minutes_after_release = 260
const calm_minutes = 600

// `at` is measured in plots from the northwest corner, and `wind` in plots a minute.
pub data Storm { at: Vec2, wind: Vec2, force: Force, age: Int = 0, minutes_left: Int }

// It rises from 0.0 to 1.0 as the storm gathers, and falls again as it rains itself out.
pub fn Storm.power(self) -> F32 {
  saturate(min(F32(@age) / gathering_minutes, F32(@minutes_left) / fading_minutes))
}

fn Storm.later(self, minutes: Int) -> Storm {
  Storm {
    ..self,
    at: @at + @wind * F32(minutes),
    age: @age + minutes,
    minutes_left: @minutes_left - minutes,
  }
}

// How many minutes at full power would bring as much rain as the storm's next `minutes`.
fn Storm.power_over(self, minutes: Int) -> F32 {
  var total: F32 = 0
  for passed in 1..=minutes { total += @later(passed).power() }
  total
}

// Calls `f` with each plot under the storm, and how much falls on it in a minute at this `power`.
pub fn Storm.each_wet_plot(self, power: F32, f: fn(Plot, F32)) {
  (radius, peak) = (@force.radius, @force.peak * power)
  (least, most) = (@at - radius, @at + radius + 1)
  for y in least.y.to_int_clamped(0, land.rows)..most.y.to_int_clamped(0, land.rows) {
    for x in least.x.to_int_clamped(0, land.columns)..most.x.to_int_clamped(0, land.columns) {
      off_center = (vec2(F32(x), F32(y)) + 0.5 - @at).length_squared() / (radius * radius)
      if off_center < 1 { f(y * land.columns + x, peak * (1 - off_center)) }
    }
  }
}

// With `is_wild`, a new storm blows in from the west ten hours after the last has gone.
pub type Weather {
  pub readonly storm: Storm? = none,
  pub readonly is_held: Bool = false,
  pub is_wild: Bool = true,
  calm_left: Int = 0,
  storm_count: Int = 0,
}

pub fn Weather.new() -> Weather { Weather {} }

// A clear sky that stays clear.
pub fn Weather.calm() -> Weather { Weather { is_wild: false } }

// Brings the storm to a place, or gathers one there, and keeps it raining until it's released.
pub fn Weather.hold(edit self, at: Vec2, force: Force) {
  age = (@storm.map(storm => storm.power() * gathering_minutes) else 0).round().to_int_clamped()
  @storm = Storm { at, wind: vec2(0.02, 0), force, age, minutes_left: minutes_after_release }
  @is_held = true
}

pub fn Weather.release(edit self) { @is_held = false }

pub fn Weather.step(edit self) {
  storm = @storm else {
    @calm_left -= 1
    if @is_wild and @calm_left <= 0 { @blow_in() }
    return
  }

  next = if @is_held { Storm { ..storm, age: storm.age + 1 } } else { storm.later(1) }
  @storm = if next.minutes_left > 0 { next } else { none }
  @calm_left = calm_minutes
}

// The storm that will be in the sky a minute from now.
pub fn Weather.next_storm(self) -> Storm? {
  var next = self
  next.step()
  next.storm
}

fn Weather.blow_in(edit self) {
  seed = @storm_count * 2 + 2
  (start, end) = (vec2(-5, 8 + random(seed) * 8), vec2(45, 8 + random(seed + 1) * 8))
  force: Force = if @storm_count % 3 == 1 { :shower } else { :gale }
  minutes = 1100
  @storm = Storm { at: start, wind: (end - start) / F32(minutes), force, minutes_left: minutes }
  @storm_count += 1
}

// ## Rain

// Lets a minute's rain fall. It comes in whole units, so a fraction is the chance of one more.
pub fn Weather.rain(self, edit water: Water, minute: Size) {
  claim water.canal >= old water.canal and water.sea >= old water.sea
  claim water.plots.sum() >= old water.plots.sum()

  storm = @storm else return
  storm.each_wet_plot(storm.power(), (plot, rate) => {
    amount = (rate + random(minute *% land.plot_count +% plot)).to_int_clamped(0, 100)
    match land.cover(plot) {
      :sea => water.rain_on_sea(amount)
      :canal => water.rain_on_canal(land.below(plot), amount)
      else => water.rain_on_land(land.below(plot), amount)
    }
  })
}

// The rain that's expected to end up on each plot, and in the canal.
pub data Forecast { plots: List<Volume>, canal: Volume = 0 } where plots.size == land.plot_count

const forecast_step = 30

// The controller can't know what the player will do, so it expects the storm to go with the wind.
// Each half hour's rain is put where the storm is halfway through it. Its power is added up minute
// by minute, since that changes too fast to be judged by the middle.
pub fn Weather.forecast(self, minutes: Int) -> Forecast {
  var forecast = Forecast { plots: List.filled(land.plot_count, 0) }
  storm = @storm else return forecast
  end = min(minutes, storm.minutes_left)
  for start in 0..end by forecast_step {
    length = min(forecast_step, end - start)
    power = storm.later(start).power_over(length)
    storm.later(start + length / 2).each_wet_plot(power, (plot, rain) => {
      amount = (rain + 0.5).to_int_clamped(0, 100 * forecast_step)
      match land.cover(plot) {
        :sea => {}
        :canal => forecast.canal += amount
        else => forecast.plots[land.below(plot)] += amount
      }
    })
  }

  forecast
}
