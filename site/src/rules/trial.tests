import ./helpers { at, first_storm, gale_on_diepmeer, totals }

fn work_out_before(edit trial: Trial) -> Score {
  loop {
    if trial.before() is some(before) { return before }
    trial.step_before()
  }
}

// Runs the storm to its end, and goes back to building.
fn run_once(edit trial: Trial) -> Score {
  trial.start()
  while trial.stage == :running { trial.step() }
  trial.reset(copy trial.run.polder.works)
  trial.latest else panic("the run has no score")
}

// Every plot that can take a ditch, and has nothing built on it, gets one.
fn dug_up(first: Works) -> Works {
  var dug = copy first
  for plot in land.lowland.filter(plot => first.at(plot) == :nothing) {
    dug.build(plot, :ditch) catch _ {}
  }

  dug
}

test "Before needs no run, and a run with nothing changed scores the same" {
  var trial = Trial(first_storm())
  before = work_out_before(edit trial)
  expect totals(before) == (684, 47_914, 209)
  expect trial.latest is none and trial.best() == before and trial.run.polder.minute == 0
  expect run_once(edit trial) == before
}

test "draining Nieuwland saves crops, but Before is still the best, since homes come first" {
  var trial = Trial(first_storm())
  before = work_out_before(edit trial)
  for y in 10..=16 {
    trial.build(at(35, y), if y == 10 or y == 15 { :pump } else { :ditch })
  }

  latest = run_once(edit trial)
  expect totals(latest) == (686, 28_843, 234) and latest.tally.crops[4] == 8793
  expect trial.best() == before
}

test "digging everywhere floods nothing, but is over the budget and can't be best" {
  var trial = Trial(first_storm())
  before = work_out_before(edit trial)
  trial.build(at(35, 10), :pump)
  trial.put_back(before.works)
  trial.put_back(dug_up(trial.run.polder.works))
  latest = run_once(edit trial)
  expect totals(latest) == (0, 0, 209 + 336) and not latest.is_within_budget()
  expect trial.best() == before
}

test "two flood meadows are best for a gale on Diepmeer, and better still without a spare pump" {
  var trial = Trial(gale_on_diepmeer())
  expect totals(work_out_before(edit trial)) == (2705, 12_425, 209)
  for x in [19, 21] { trial.build(at(x, 14), :flood_meadow) }
  expect totals(run_once(edit trial)) == (1138, 7060, 213) and trial.best() == trial.latest
  trial.build(at(3, 13), :nothing)
  cheaper = run_once(edit trial)
  expect totals(cheaper) == (1138, 7060, 203) and trial.best() == cheaper

  trial.put_back(Works.first())
  expect totals(run_once(edit trial)) == (2705, 12_425, 209) and trial.best() == cheaper
}

test "Before wins a tie, even with a run that finished before it was worked out" {
  var trial = Trial(gale_on_diepmeer())
  trial.build(at(3, 17), :nothing)
  trial.build(at(3, 18), :ditch)
  latest = run_once(edit trial)
  expect trial.best() is none
  before = work_out_before(edit trial)
  expect totals(latest) == totals(before) and latest != before and trial.best() == before
}

test "if Before is over the budget, there's no best until a run is within it" {
  var trial = Trial(gale_on_diepmeer(works: dug_up(Works.first())))
  _ = work_out_before(edit trial)
  expect trial.best() is none
  trial.put_back(Works.first())
  expect run_once(edit trial) == trial.best()
}

test "time stands still but for a run, and nothing is built during one or after it" {
  var trial = Trial(gale_on_diepmeer())
  trial.step()
  expect trial.run.polder.minute == 200

  trial.start()
  trial.step()
  expect trial.build(at(19, 14), :ditch) fails Refusal.running
  expect trial.put_back(Works()) fails Refusal.running
  for _ in 0..3000 { trial.step() }
  trial.start()
  expect (trial.stage, trial.run.polder.minute) == (:finished, 2049)
  expect trial.build(at(19, 14), :ditch) fails Refusal.finished
  expect trial.run.polder.works == Works.first() and trial.run.polder.silt.is_stained(at(17, 17))
}
