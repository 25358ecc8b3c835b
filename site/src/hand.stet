// The player's hand on the map: the tool that it holds, where it is, and what pressing does.
import shading { Vec2, exp }
import widgets/toasts
import ./game
import ./report
import ./rules/land { Plot }
import ./rules/trial
import ./rules/weather { Force }
import ./rules/works { Work, Works }
import ./scene/machines
import ./scene/picture
import ./scene/cursor { Cursor }
import ./scene/storm
import ./tools { Tool }

pub var tool = Tool.storm
pub var force = Force.gale

// The storm tool is no use in a trial, so it's put aside if the player enters one with it.
var is_storm_aside = false

// The plot that the pointer is over, or the pump if it's on one's tower.
pub var plot: Plot? = none

// A storm is held by the point that's `grip` away from the heart of its rain.
// A stroke has reached the plot `end`. It goes by the towers that stood `before` it, so that
// clearing one doesn't leave the pointer on the plot behind.
type Drag = storm(to: Vec2, grip: Vec2) | works(end: Plot?, before: Works)

var drag: Drag? = none

// Why the tool can't be used just now.
pub live refusal = game.session.refusal_to_use(@tool.work)

pub live pointing: Cursor? = if @refusal is none and @tool.work is some(work) {
  Cursor { work, plot: @plot }
} else {
  none
}

// What there is to say about the plot under the pointer, or else about the tool.
pub live hint: Text = if @plot is some(plot)
    and @drag is none
    and report.describe(plot, game.session.polder()) is some(text) {
  text
} else {
  @refusal?.reason else @tool.hint
}

pub fn choose(chosen: Tool) {
  release()
  @tool = chosen
}

pub fn choose_force(chosen: Force) {
  @force = chosen
  choose(:storm)
}

pub fn put_storm_aside() {
  if @tool != :storm { return }
  @is_storm_aside = true
  choose(:ditch)
}

// Call this whenever a trial ends.
pub fn take_storm_back() {
  if @is_storm_aside { choose(:storm) }
  @is_storm_aside = false
}

fn pointed_at(at: Vec2, standing: Works) -> Plot? {
  if machines.tower_at(at, standing) is some(pump) { pump } else { picture.plot_under(at) }
}

// `at` is a point of the picture.
pub fn press(at: Vec2) {
  @plot = pointed_at(at, game.session.works())
  if @refusal is some(why) { return refuse(why.reason) }
  work = @tool.work else {
    @drag =
      :storm(at, game.session.world.weather.storm.map(it => storm.grip(it, at)) else Vec2.zero())
    return
  }

  pressed = @plot else return
  if work != :pump { @drag = :works(pressed, game.session.works()) }
  game.press(work, pressed) catch why {
    match why {
      works.Refusal(refusal) => refuse(refusal.reason)
      trial.Refusal(refusal) => refuse(refusal.reason)
    }
  }
}

pub fn refuse(reason: Str) { toasts.show(reason, kind: :warning) }

pub fn move(at: Vec2) {
  @plot = pointed_at(at, game.session.works())
  match @drag {
    some(:storm(_, grip)) => @drag = :storm(at, grip)
    some(:works(end, before)) => if @tool.work is some(work) {
      @plot = pointed_at(at, before)
      @drag = :works(extend_stroke(work, end, at, before), before)
    }
    none => {}
  }
}

// Returns the stroke's new end. On a tower, it takes in the pump but stops short of the ground
// behind, and it goes on from there if the pointer does.
fn extend_stroke(work: Work, end: Plot?, at: Vec2, before: Works) -> Plot? {
  ground = picture.plot_under(at)
  pump = machines.tower_at(at, before) else {
    if ground is some(now) { game.drag(work, end else now, now) }
    return ground
  }

  from = end else pump
  beside = tools.first_beside(pump, from, ground else pump)
  game.drag(work, from, beside)
  game.drag(work, pump, pump)
  beside
}

pub fn release() {
  @drag = none
  game.release_storm()
}

pub fn leave() { @plot = none }

// Call this with the time that has passed. A storm is heavy, so it glides after the pointer.
pub fn pull_storm(seconds: F64) {
  some(:storm(to, grip)) = @drag else return
  goal = storm.on_map(to - grip)
  from = game.session.world.weather.storm?.at else goal
  game.hold_storm(goal.mix(from, exp(F32(seconds) * -9)), @force)
}
