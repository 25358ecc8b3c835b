// The player's hand on the map: the tool that it holds, where it is, and what pressing does.
import shading { Vec2, exp }
import widgets/toasts
import ./game
import ./report
import ./rules/land { Plot }
import ./rules/trial
import ./rules/weather { Force }
import ./rules/works { Works }
import ./scene/machines
import ./scene/picture
import ./scene/cursor { Cursor }
import ./scene/storm
import ./stroke { Stroke }
import ./tools { Tool }

pub var tool = Tool.storm
pub var force = Force.gale

// The storm tool is no use in a trial, so it's put aside if the player enters one with it.
var is_storm_aside = false

// The plot that the pointer is over, or the pump if it's on one's tower.
pub var plot: Plot? = none

// What a press has taken hold of. A storm is held by the point that's `grip` away from the heart of
// its rain, and is pulled `to` the pointer.
type Held = storm(to: Vec2, grip: Vec2) | stroke(Stroke)

var held: Held? = none

// Why the tool can't be used just now.
pub live refusal = game.session.refusal_to_use(@tool.work)

pub live pointing: Cursor? = if @refusal is none and @tool.work is some(work) {
  Cursor { work, plot: @plot }
} else {
  none
}

// What there is to say about the plot under the pointer, or else about the tool.
pub live hint: Text = if @plot is some(plot)
    and @held is none
    and report.describe(plot, game.session.polder()) is some(text) {
  text
} else {
  @refusal?.reason else @tool.hint
}

pub fn choose(chosen: Tool) {
  release()
  @tool = chosen
}

pub fn choose_force(chosen: Force) {
  @force = chosen
  choose(:storm)
}

pub fn put_storm_aside() {
  if @tool != :storm { return }
  @is_storm_aside = true
  choose(:ditch)
}

// Call this whenever a trial ends.
pub fn take_storm_back() {
  if @is_storm_aside { choose(:storm) }
  @is_storm_aside = false
}

fn pointed_at(at: Vec2, standing: Works) -> Plot? {
  if machines.tower_at(at, standing) is some(pump) { pump } else { picture.plot_under(at) }
}

// `at` is a point of the picture.
pub fn press(at: Vec2) {
  @plot = pointed_at(at, game.session.works())
  if @refusal is some(why) { return refuse(why.reason) }
  work = @tool.work else {
    grip = game.session.world.weather.storm.map(it => storm.grip(it, at)) else Vec2.zero()
    @held = :storm(at, grip)
    return
  }

  pressed = @plot else return

  // Pumps are placed one at a time, so that tool has no stroke.
  if work != :pump {
    @held = :stroke(Stroke { work, end: pressed, before: game.session.works() })
  }

  game.press(work, pressed) catch why {
    match why {
      works.Refusal(refusal) => refuse(refusal.reason)
      trial.Refusal(refusal) => refuse(refusal.reason)
    }
  }
}

pub fn refuse(reason: Str) { toasts.show(reason, kind: :warning) }

// Whatever is held follows.
pub fn move(at: Vec2) {
  @plot = if @held is some(:stroke(stroke)) {
    pointed_at(at, stroke.before)
  } else {
    pointed_at(at, game.session.works())
  }

  if edit @held is some(:storm(to, _)) { to = at }
  if edit @held is some(:stroke(stroke)) { game.extend(edit stroke, at) }
}

pub fn release() {
  @held = none
  game.release_storm()
}

// Call this when the pointer goes off the canvas.
pub fn point_away() { @plot = none }

// Call this with the time that has passed. A storm is heavy, so it glides after the pointer.
pub fn pull_storm(seconds: F64) {
  some(:storm(to, grip)) = @held else return
  goal = storm.on_map(to - grip)
  from = game.session.world.weather.storm?.at else goal
  game.hold_storm(goal.mix(from, exp(F32(seconds) * -9)), @force)
}
