import shading { Vec2, vec2 }
import ./land { Plot }
import ./weather { Force }
import ./works { Work }

// Plays until a storm has ended. `meddle` is the player, and has a turn before each minute.
fn record(take first: Polder, meddle: fn(edit Polder)) -> Recording {
  var polder = first, recorder = Recorder()
  loop {
    meddle(edit polder)
    if recorder.watch(polder) is some(ended) { return ended }
    polder.step()
  }
}

fn calm_polder() -> Polder {
  var polder = Polder(Works.first())
  polder.weather.is_wild = false
  polder
}

// A gale that's held at (20, 14) from minute 200.
fn held_for(minutes: Size) -> Recording {
  record(calm_polder(), (edit polder) => {
    if polder.minute == 200 { polder.weather.hold(vec2(20, 14), :gale) }
    if polder.minute == 200 + minutes { polder.weather.release() }
  })
}

fn run_through(storm: Recording, works: Works) -> Run {
  var run = Run(storm, works)
  while run.score(storm) is none { run.step(storm) }
  run
}

test "the world's first storm is run from minute 0 to 2,540, and no other blows in" {
  storm = record(Polder(Works.first()), (edit _) => {})
  expect storm.start.minute == 0 and storm.start.water.fallen == 0
  run = run_through(storm, Works.first())
  expect run.polder.minute == 2540
  expect (run.polder.water.fallen, run.polder.water.sea) == (189_812, 164_271)
  expect run.tally == Tally {
    homes: [0, 198, 205, 281, 0],
    crops: [12_068, 4506, 3238, 74, 28_028],
    waits: [1124, 679, 623, 523, 501],
  }
}

test "a held gale is run from the minute before it, and the run then stands still" {
  storm = held_for(150)
  var run = run_through(storm, Works.first())
  run.step(storm)
  expect (storm.start.minute, run.polder.minute) == (200, 2049)
  expect run.tally
    == Tally { homes: [0, 0, 2705, 0, 0], crops: [0, 0, 12_425, 0, 0], waits: [0, 550, 0, 313, 0] }
}

// The score of a storm that's held from one minute to another, over these works.
fn tally_of(works: Works, heart: Vec2, force: Force, from: Size, to: Size) -> Tally {
  var first = calm_polder()
  first.rebuild(works)
  storm = record(first, (edit polder) => {
    if polder.minute == from { polder.weather.hold(heart, force) }
    if polder.minute == to { polder.weather.release() }
  })

  run_through(storm, works).tally
}

test "topping up the canal spares homes and crops that have no share, and costs other homes nothing" {
  var favoring = Works.first()
  favoring.toggle_favor(2)
  expect tally_of(favoring, vec2(17, 8), :cloudburst, 500, 900).homes[1] == 31_064
  expect tally_of(Works.first(), vec2(17, 8), :cloudburst, 500, 900).homes[1] == 20_545
  tally = tally_of(Works.first(), vec2(9, 6), :cloudburst, 0, 199)
  expect (tally.crops[0], tally.homes[1]) == (17_335, 16_053)
}

// A storm goes on for 259 minutes after it's let go.
test "a storm of 4,320 minutes can be run again, and a longer one is no longer kept" {
  set_time_limit(120s)
  expect not held_for(4061).is_too_long() and held_for(4061).end() == 200 + 4320 + 1440
  expect held_for(4062).is_too_long() and held_for(6000).skies.size == 4321
}

test "a storm that's caught in its last minute goes on, and a minute later it has ended" {
  (minute, last) = each((1100, 1100 + 259), (1101, 1100))
  storm = record(Polder(Works.first()), (edit polder) => {
    if polder.minute == minute { polder.weather.hold(vec2(3, 12), :shower) }
    polder.weather.release()
  })

  expect storm.start.minute == 0 and storm.end() == last + 1440
}

type Meddling = hold(Plot, Force) | release | toggle_wild

// Each of the player's turns comes up to 15 minutes after the last.
test "however a storm was dragged, any works get its rain and its forecasts, minute for minute" (
  turns: List<(u8, Meddling)>,
  built: List<(Plot, Work)>,
) {
  set_time_limit(120s)
  var world = Polder(Works.first()), recorder = Recorder(), history = List<Polder>()
  world.weather.hold(vec2(12, 8), :gale)
  for (wait, meddling) in turns[..min(turns.size, 8)] {
    match meddling {
      :hold(plot, force) =>
        world.weather.hold(vec2(F32(land.column(plot)), F32(land.row(plot))), force)
      :release => world.weather.release()
      :toggle_wild => world.weather.is_wild = not world.weather.is_wild
    }

    for _ in 0..wait % 16 {
      expect recorder.watch(world) is none
      world.step()
      history.push(world)
    }
  }

  storm = recorder.current else return
  var other = Works.first()
  for (plot, work) in built {
    other.build(plot, work) catch _ {}
  }

  var same = Run(storm, Works.first()), changed = Run(storm, other)
  for then in history {
    same.step(storm)
    changed.step(storm)
    expect same.polder.water == then.water and same.polder.silt == then.silt
    expect changed.polder.water.fallen == then.water.fallen
    expect changed.polder.forecast == then.forecast and changed.polder.weather == then.weather
  }
}
