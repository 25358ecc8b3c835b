// The player's hand on the map: the tool that it holds, where it is, and what pressing does.
import shading { Vec2, exp }
import widgets/toasts
import ./game
import ./report
import ./rules/land { Plot }
import ./rules/trial
import ./rules/weather { Force }
import ./rules/works
import ./scene/picture
import ./scene/cursor { Cursor }
import ./scene/storm
import ./tools { Tool }

pub var tool = Tool.storm
pub var force = Force.gale

// The storm tool is no use in a trial, so it's put aside if the player enters one with it.
var is_storm_aside = false

// The plot that the pointer is over.
pub var plot: Plot? = none

// A storm is held by the point that's `grip` away from the heart of its rain.
type Drag = storm(to: Vec2, grip: Vec2) | works

var drag: Drag? = none

// Why the tool can't be used just now.
pub live refusal = game.session.refusal_to_use(@tool.work)

pub live pointing: Cursor? = if @refusal is none and @tool.work is some(work) {
  Cursor { work, plot: @plot }
} else {
  none
}

// What there is to say about the plot under the pointer, or else about the tool.
pub live hint: Text = if @plot is some(plot)
    and @drag is none
    and report.describe(plot, game.session.polder()) is some(text) {
  text
} else {
  @refusal?.reason else @tool.hint
}

pub fn choose(chosen: Tool) {
  release()
  @tool = chosen
}

pub fn choose_force(chosen: Force) {
  @force = chosen
  choose(:storm)
}

pub fn put_storm_aside() {
  if @tool != :storm { return }
  @is_storm_aside = true
  choose(:ditch)
}

// Call this whenever a trial ends.
pub fn take_storm_back() {
  if @is_storm_aside { choose(:storm) }
  @is_storm_aside = false
}

// `at` is a point of the picture.
pub fn press(at: Vec2) {
  @plot = picture.plot_under(at)
  if @refusal is some(why) { return refuse(why.reason) }
  work = @tool.work else {
    @drag =
      :storm(at, game.session.world.weather.storm.map(it => storm.grip(it, at)) else Vec2.zero())
    return
  }

  pressed = @plot else return
  if work != :pump { @drag = :works }
  game.press(work, pressed) catch why {
    match why {
      works.Refusal(refusal) => refuse(refusal.reason)
      trial.Refusal(refusal) => refuse(refusal.reason)
    }
  }
}

pub fn refuse(reason: Str) { toasts.show(reason, kind: :warning) }

pub fn move(at: Vec2) {
  last = replace(edit @plot, picture.plot_under(at))
  match @drag {
    some(:storm(_, grip)) => @drag = :storm(at, grip)
    some(:works) => if @tool.work is some(work) and @plot is some(now) {
      game.drag(work, last else now, now)
    }
    none => {}
  }
}

pub fn release() {
  @drag = none
  game.release_storm()
}

pub fn leave() { @plot = none }

// Call this with the time that has passed. A storm is heavy, so it glides after the pointer.
pub fn pull_storm(seconds: F64) {
  some(:storm(to, grip)) = @drag else return
  goal = storm.on_map(to - grip)
  from = game.session.world.weather.storm?.at else goal
  game.hold_storm(goal.mix(from, exp(F32(seconds) * -9)), @force)
}
