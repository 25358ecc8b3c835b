// A trial of one storm: building on the world as it was, running the storm, and the three scores.
import ./land { Plot }
import ./replay { Recording, Run }
import ./score { Score }
import ./works { Work, Works }

pub type Stage = building | running | finished

pub table Refusal | reason: Str {
  no_storm        | "No storm has ended yet, so there's none to try."
  too_long        | "The last storm lasted over 4,320 minutes, which is too long to try again."
  storm_is_set    | "A trial has just its own storm. Leave it to bring another."
  running         | "Nothing can be built during a run. Stop it first."
  finished        | "This run has finished. Go back to building first."
}

// `run` is the one that's shown, which waits at its start while the player builds. `unseen` is a
// run of the works that stood when the storm began, and `best_run` leaves that one out.
pub type Trial {
  pub readonly storm: Recording,
  pub readonly stage: Stage = :building,
  pub readonly run: Run,
  pub readonly latest: Score? = none,
  unseen: Run,
  best_run: Score? = none,
}

pub fn Trial.new(take storm: Recording) -> Trial {
  run = Run(storm, storm.start.works)
  Trial { storm, run, unseen: run }
}

// ## Building

// Goes back to the minute before the storm, with these works. A run that's under way gets no score.
pub fn Trial.reset(edit self, works: Works) {
  @run = Run(@storm, works)
  @stage = :building
}

pub fn Trial.refusal_to_build(self) -> Refusal? {
  match @stage {
    :building => none
    :running => Refusal.running
    :finished => Refusal.finished
  }
}

pub fn Trial.build(edit self, plot: Plot, work: Work) {
  if @refusal_to_build() is some(why) { fail why }
  if @run.polder.works.at(plot) == work { return }
  var built = copy @run.polder.works
  built.build(plot, work)
  @reset(built)
}

pub fn Trial.put_back(edit self, works: Works) {
  if @stage == :running { fail Refusal.running }
  @reset(works)
}

// ## Running

pub fn Trial.start(edit self) {
  if @stage == :building { @stage = :running }
}

// Time passes only during a run.
pub fn Trial.step(edit self) {
  if @stage != :running { return }
  @run.step(@storm)
  finished = @run.score(@storm) else return
  @best_run = score.best(@best_run, finished)
  @latest = finished
  @stage = :finished
}

// ## The scores

// Works out one more minute of Before's score.
pub fn Trial.step_before(edit self) { @unseen.step(@storm) }

// This is none until it has been worked out.
pub fn Trial.before(self) -> Score? { @unseen.score(@storm) }

// Before counts as the earliest, even if a run finishes sooner. So there's no best until it's
// known.
pub fn Trial.best(self) -> Score? { score.best(try @before(), @best_run) }
