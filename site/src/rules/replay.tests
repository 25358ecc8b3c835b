import shading { Vec2, vec2 }
import ./helpers { first_storm, gale_on_diepmeer, held_storm, over, record }
import ./land { Plot }
import ./weather { Force }
import ./works { Work }

fn run_through(storm: Recording, works: Works) -> Run {
  var run = Run(storm, works)
  while run.score(storm) is none { run.step(storm) }
  run
}

test "the world's first storm is run from minute 0 to 2,540, and no other blows in" {
  storm = first_storm()
  expect storm.start.minute == 0 and storm.start.water.fallen == 0
  run = run_through(storm, Works.first())
  expect run.polder.minute == 2540
  expect (run.polder.water.fallen, run.polder.water.sea) == (189_812, 164_271)
  expect run.tally == Tally {
    homes: [0, 198, 205, 281, 0],
    crops: [12_068, 4506, 3238, 74, 28_028],
    waits: [1124, 679, 623, 523, 501],
  }
}

test "a held gale is run from the minute before it, and the run then stands still" {
  storm = gale_on_diepmeer()
  var run = run_through(storm, Works.first())
  run.step(storm)
  expect (storm.start.minute, run.polder.minute) == (200, 2049)
  expect run.tally
    == Tally { homes: [0, 0, 2705, 0, 0], crops: [0, 0, 12_425, 0, 0], waits: [0, 550, 0, 313, 0] }
}

// How these works fare in a cloudburst that's held from one minute to another.
fn in_cloudburst(works: Works, heart: Vec2, from: Size, to: Size) -> Tally {
  run_through(held_storm(works, heart, :cloudburst, from, to), works).tally
}

test "topping up the canal spares homes and crops that have no share, and costs other homes nothing" {
  var favoring = Works.first()
  favoring.toggle_favor(2)
  expect in_cloudburst(favoring, vec2(17, 8), 500, 900).homes[1] == 31_064
  expect in_cloudburst(Works.first(), vec2(17, 8), 500, 900).homes[1] == 20_545
  tally = in_cloudburst(Works.first(), vec2(9, 6), 0, 199)
  expect (tally.crops[0], tally.homes[1]) == (17_335, 16_053)
}

// A storm goes on for 259 minutes after it's let go.
test "a storm of 4,320 minutes can be run again, and a longer one is no longer kept" {
  set_time_limit(120s)
  expect not gale_on_diepmeer(minutes: 4061).is_too_long()
    and gale_on_diepmeer(minutes: 4061).end() == 200 + 4320 + 1440
  expect gale_on_diepmeer(minutes: 4062).is_too_long()
    and gale_on_diepmeer(minutes: 6000).skies.size == 4321
}

test "a storm that's caught in its last minute goes on, and a minute later it has ended" {
  (minute, last) = each((1100, 1100 + 259), (1101, 1100))
  storm = record(Polder(Works.first()), (edit polder) => {
    if polder.minute == minute { polder.weather.hold(vec2(3, 12), :shower) }
    polder.weather.release()
  })

  expect storm.start.minute == 0 and storm.end() == last + 1440
}

type Meddling = hold(Plot, Force) | release | toggle_wild

// Each of the player's turns comes up to 15 minutes after the last.
test "however a storm was dragged, any works get its rain and its forecasts, minute for minute" (
  turns: List<(u8, Meddling)>,
  built: List<(Plot, Work)>,
) {
  set_time_limit(120s)
  var world = Polder(Works.first()), recorder = Recorder(), history = List<Polder>()
  world.weather.hold(vec2(12, 8), :gale)
  for (wait, meddling) in turns[..min(turns.size, 8)] {
    match meddling {
      :hold(plot, force) => world.weather.hold(over(plot), force)
      :release => world.weather.release()
      :toggle_wild => world.weather.is_wild = not world.weather.is_wild
    }

    for _ in 0..wait % 16 {
      expect recorder.watch(world) is none
      world.step()
      history.push(world)
    }
  }

  storm = recorder.current else return
  var other = Works.first()
  for (plot, work) in built {
    other.build(plot, work) catch _ {}
  }

  var same = Run(storm, Works.first()), changed = Run(storm, other)
  for then in history {
    same.step(storm)
    changed.step(storm)
    expect same.polder.water == then.water and same.polder.silt == then.silt
    expect changed.polder.water.fallen == then.water.fallen
    expect changed.polder.forecast == then.forecast and changed.polder.weather == then.weather
  }
}
