// Helpers that the tests of several modules share.
import shading { Vec2, vec2 }
import ./land { District, Plot }
import ./polder { Polder }
import ./replay { Recorder, Recording }
import ./score { Score }
import ./weather { Force }
import ./works { Works }

// ## Places

pub fn at(x: Int, y: Int) -> Plot { land.plot_at(x, y) else panic("that's off the map") }

// The place of a storm that's held at a plot.
pub fn over(plot: Plot) -> Vec2 { vec2(F32(land.column(plot)), F32(land.row(plot))) }

pub fn is_field(plot: Plot, works: Works) -> Bool {
  land.cover(plot) != :home and not works.at(plot).is_channel()
}

// ## Playing

// No storm blows in by itself.
pub fn calm_polder(works: Works = Works.first()) -> Polder {
  var polder = Polder(works)
  polder.weather.is_wild = false
  polder
}

pub fn run_for(edit polder: Polder, minutes: Int) {
  for _ in 0..minutes { polder.step() }
}

pub fn run_until(edit polder: Polder, minute: Size) { run_for(edit polder, minute - polder.minute) }

// Holds a cloudburst at a place for this long, and lets it go.
pub fn pour(edit polder: Polder, x: F32, y: F32, minutes: Int) {
  polder.weather.hold(vec2(x, y), :cloudburst)
  run_for(edit polder, minutes)
  polder.weather.release()
}

// ## Recording a storm

// Plays until a storm has ended. `meddle` is the player, and has a turn before each minute.
pub fn record(take first: Polder, meddle: fn(edit Polder)) -> Recording {
  var polder = first, recorder = Recorder()
  loop {
    meddle(edit polder)
    if recorder.watch(polder) is some(ended) { return ended }
    polder.step()
  }
}

// The storm that the world opens with.
pub fn first_storm() -> Recording {
  record(Polder(Works.first()), (edit _) => {})
}

// A storm that's held from one minute to another, over these works.
pub fn held_storm(works: Works, heart: Vec2, force: Force, from: Size, to: Size) -> Recording {
  record(calm_polder(works: works), (edit polder) => {
    if polder.minute == from { polder.weather.hold(heart, force) }
    if polder.minute == to { polder.weather.release() }
  })
}

// It's held at (20, 14) from minute 200.
pub fn gale_on_diepmeer(minutes: Size = 150, works: Works = Works.first()) -> Recording {
  held_storm(works, vec2(20, 14), :gale, 200, 200 + minutes)
}

// ## Reading the figures

pub fn water_in(polder: Polder, district: District) -> Int {
  land.lowland.filter(plot => land.district(plot) == district).sum(plot => polder.water.plots[plot])
}

// What each district lifted into the canal in the last minute.
pub fn lifted(polder: Polder) -> List<Int> {
  var by_district = List.filled(land.district_count, 0)
  for pump in polder.network.canal_pumps {
    by_district[land.district(pump)] += polder.lifts.of(pump)
  }

  by_district
}

// A district's share, and its need.
pub fn gets(polder: Polder, district: District) -> (Int, Int) {
  (shares, needs) = (polder.plan.shares, polder.plan.needs)
  (shares.homes[district] + shares.fields[district], needs.homes[district] + needs.fields[district])
}

// The minutes that homes were flooded, those that crops were, and the cost.
pub fn totals(scored: Score) -> (Int, Int, Int) {
  (scored.tally.homes.sum(), scored.tally.crops.sum(), score.cost(scored.works))
}
