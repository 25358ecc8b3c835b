// Everything that's being played: the world, its last storm, and any trial of that storm.
import shading { Vec2 }
import ./land { District, Plot }
import ./polder { Polder }
import ./replay { Recorder }
import ./trial { Refusal, Trial }
import ./weather { Force }
import ./works { Work, Works }

// A trial has a polder of its own, and the world waits until it's left. Between visits it's kept
// in `last`, with its scores, until another storm ends.
pub type Session {
  pub readonly world: Polder,
  pub trial: Trial? = none,
  last: Trial? = none,
  recorder: Recorder = Recorder(),
}

pub fn Session.new(take world: Polder) -> Session { Session { world } }

// The polder that the player sees.
pub fn Session.polder(self) -> read Polder {
  if @trial is some(open) { open.run.polder } else { @world }
}

pub fn Session.works(self) -> read Works { @polder().works }
pub fn Session.is_time_passing(self) -> Bool { @trial is none or @trial?.stage == :running }

// During a trial, the world stays as it was left, and so does the record of a storm in its sky.
spec fn Session.spares_world(self, before: Session) -> Bool {
  before.trial is none
    or (@trial is not none and identical((@world, @recorder), (before.world, before.recorder)))
}

pub fn Session.step(edit self) {
  claim @spares_world(old self)

  if edit @trial is some(open) { return open.step() }
  if @recorder.watch(@world) is some(ended) { @last = Trial(ended) }
  @world.step()
}

// ## The player's tools

// Why the tool that builds this can't be used now. The storm tool builds none.
pub fn Session.refusal_to_use(self, work: Work?) -> Refusal? {
  open = try @trial
  if work is none { Refusal.storm_is_set } else { open.refusal_to_build() }
}

pub fn Session.build(edit self, plot: Plot, work: Work) {
  claim @spares_world(old self)
  claim @works().favored == (old self).works().favored

  if edit @trial is some(open) { open.build(plot, work) } else { @world.build(plot, work) }
}

pub fn Session.toggle_favor(edit self, district: District) {
  claim @spares_world(old self) and @world.differs_only_in_works(old @world)
  claim succeeds == (old @trial is none or (old @trial)?.stage == :building)
  claim fails or @works().has_toggled_favor((old self).works(), district)

  if edit @trial is some(open) {
    open.toggle_favor(district)
  } else {
    @world.toggle_favor(district)
  }
}

pub fn Session.hold_storm(edit self, at: Vec2, force: Force) {
  claim @spares_world(old self)

  if @trial is none { @world.weather.hold(at, force) }
}

pub fn Session.release_storm(edit self) {
  claim @spares_world(old self)

  if @trial is none { @world.weather.release() }
}

pub fn Session.set_wild(edit self, is_wild: Bool) {
  claim @spares_world(old self)

  if @trial is none { @world.weather.is_wild = is_wild }
}

// ## Into a trial, and out again

pub fn Session.refusal_to_try(self) -> Refusal? {
  last = @last else return Refusal.no_storm
  if last.storm.is_too_long() { Refusal.too_long } else { none }
}

pub fn Session.try_again(edit self) {
  claim identical((@world, @recorder), (old @world, old @recorder))
  claim if old @trial is none and succeeds {
    @trial?.stage == :building and @works() == @world.works
  }

  if @trial is not none { return }
  if @refusal_to_try() is some(why) { fail why }
  @trial = @last.take()
  if edit @trial is some(open) { open.reset(@world.works) }
}

pub fn Session.leave(edit self, brings_works: Bool) {
  claim @trial is none and identical(@recorder, old @recorder)
  claim if brings_works {
    @world.works == (old self).works() and @world.differs_only_in_works(old @world)
  } else {
    identical(@world, old @world)
  }

  left = @trial.take() else return
  if brings_works { @world.rebuild(left.run.polder.works) }
  @last = left
}
