// A trial of one storm: building on the world as it was, running the storm, and the three scores.
import ./land { District, Plot }
import ./replay { Recording, Run }
import ./score { Score, Tally }
import ./works { Work, Works }

pub type Stage = building | running | finished

pub table Refusal | reason: Str {
  no_storm        | "No storm has ended yet, so there's none to try."
  too_long        | "The last storm lasted over 4,320 minutes, which is too long to try again."
  storm_is_set    | "A trial has just its own storm. Leave it to bring another."
  running         | "Nothing can be built during a run. Stop it first."
  finished        | "This run has finished. Go back to building first."
}

// `run` is the one that's shown, which waits at its start while the player builds. `unseen` is a
// run of the works that stood when the storm began, and `best_run` leaves that one out.
pub type Trial {
  pub readonly storm: Recording,
  pub readonly stage: Stage = :building,
  pub readonly run: Run,
  pub readonly latest: Score? = none,
  unseen: Run,
  best_run: Score? = none,
}
  // Before is for the works that stood when the storm began.
  claim @unseen.polder.works == @storm.start.works
  // A run starts from the minute before the storm, with nothing counted, and stops at its end.
  claim @stage != :building
    or (@run.polder.minute == @storm.start.minute and @run.tally == Tally {})
  claim (@stage == :finished) == (@run.polder.minute == @storm.end())
  claim @run.polder.minute <= @storm.end()
  // The best run is within the budget, and no worse than the latest.
  claim if @best_run is some(found) { score.cost(found.works) <= 300 }
  claim score.is_no_worse(@best_run, @latest)

pub fn Trial.new(take storm: Recording) -> Trial {
  run = Run(storm, storm.start.works)
  Trial { storm, run, unseen: run }
}

// ## Building

// Goes back to the minute before the storm, with these works. A run that's under way gets no score.
pub fn Trial.reset(edit self, works: Works) {
  claim @stage == :building and @run.polder.works == works
  claim identical(@run.polder.water, @storm.start.water)
  claim identical(self, Trial { ..old self, run: @run, stage: @stage })

  @run = Run(@storm, works)
  @stage = :building
}

pub fn Trial.refusal_to_build(self) -> Refusal? {
  match @stage {
    :building => none
    :running => Refusal.running
    :finished => Refusal.finished
  }
}

pub fn Trial.build(edit self, plot: Plot, work: Work) {
  claim succeeds == (old @stage == :building and works.refusal(plot, work) is none)
  claim if fails { identical(self, old self) } else { @run.polder.works.at(plot) == work }

  if @refusal_to_build() is some(why) { fail why }
  if @run.polder.works.at(plot) == work { return }
  var built = copy @run.polder.works
  built.build(plot, work)
  @reset(built)
}

pub fn Trial.toggle_favor(edit self, district: District) {
  claim succeeds == (old @stage == :building)
  claim if fails {
    identical(self, old self)
  } else {
    @run.polder.works.has_toggled_favor(old @run.polder.works, district)
  }

  claim score.cost(@run.polder.works) == score.cost(old @run.polder.works)

  if @refusal_to_build() is some(why) { fail why }
  var changed = copy @run.polder.works
  changed.toggle_favor(district)
  @reset(changed)
}

pub fn Trial.put_back(edit self, works: Works) {
  claim fails == (old @stage == :running)
  claim if fails { identical(self, old self) } else { @run.polder.works == works }

  if @stage == :running { fail Refusal.running }
  @reset(works)
}

// ## Running

pub fn Trial.start(edit self) {
  if @stage == :building { @stage = :running }
}

// Time passes only during a run.
pub fn Trial.step(edit self) {
  claim old @stage == :running or identical(self, old self)

  // Only a run that reaches its end gets a score, and the best never gets worse.
  claim if old @stage == :running and @stage == :finished {
    @latest == Score { works: old @run.polder.works, tally: @run.tally }
  } else {
    @latest == old @latest and @best_run == old @best_run
  }

  claim score.is_no_worse(@best_run, old @best_run)

  if @stage != :running { return }
  @run.step(@storm)
  finished = @run.score(@storm) else return
  @best_run = score.best(@best_run, finished)
  @latest = finished
  @stage = :finished
}

// ## The scores

// Works out one more minute of Before's score.
pub fn Trial.step_before(edit self) { @unseen.step(@storm) }

// This is none until it has been worked out.
pub fn Trial.before(self) -> Score? { @unseen.score(@storm) }

// Before counts as the earliest, even if a run finishes sooner. So there's no best until it's
// known.
pub fn Trial.best(self) -> Score? {
  claim if result is some(found) { score.cost(found.works) <= 300 }
  claim score.is_no_worse(result, @before())
  claim @before() is none or score.is_no_worse(result, @best_run)
  claim @before() is none or score.is_no_worse(result, @latest)

  score.best(try @before(), @best_run)
}
