// The state of the page. The polder is kept here, so it outlasts the loss of a GPU.
import browser
import shading { Camera2d, Vec2 }
import ./report { Report, Scores }
import ./rules/land { District, Plot }
import ./rules/weather { Force }
import ./rules/polder { Polder }
import ./rules/session { Session }
import ./rules/trial { Stage }
import ./rules/works { Work, Works }
import ./scene/cursor { Cursor }
import ./scene/scene { Scene }
import ./scene/track { Track }
import ./stroke { Stroke }
import ./tools

const minutes_a_second = 20.0
const opening_minutes = 300

// Minutes that nobody watches are worked out this many at a time, with a break for the page.
const minutes_a_slice = 20

pub table Pace | speed: F64 {
  paused       | 0.0
  normal       | 1.0
  fast         | 4.0
}

pub var pace = Pace.normal
pub var session = Session(Polder(Works.first()))
var scene = Scene(@session.polder())

// This is none outside a trial.
pub live stage: Stage? = @session.trial?.stage

pub live favored: District? = @session.works().favored

// The panels are brought up to date a few times a second, which is slow enough to read.
pub var latest = Report(@session.polder())

task keep_reporting {
  loop {
    await sleep(200ms)
    @latest = Report(@session.polder())
  }
}

// The part of a minute that has passed since the polder's last step.
var unspent = 0.0

task open { start_over() }

// The world opens in the middle of its first storm, so that there's something to watch.
pub fn start_over() {
  @session = Session(Polder(Works.first()))
  @left_behind = none
  show_afresh()
  for _ in 0..opening_minutes { step() }
  @latest = Report(@session.polder())
}

// Call this when the polder that's shown has been swapped for another.
fn show_afresh() {
  skip_to_end.stop()
  @scene = Scene(@session.polder(), track: @session.trial.map(open => Track(open.storm.storms())))
  @unspent = 0
  @latest = Report(@session.polder())
}

fn step() {
  if not @session.is_time_passing() { return }
  @session.step()
  @scene.follow(@session.polder())
}

pub fn advance(seconds: F64) {
  if not @session.is_time_passing() { return }
  @unspent += seconds * @pace.speed * minutes_a_second
  while @unspent >= 1 {
    step()
    @unspent -= 1
  }

  @scene.animate(seconds * min(@pace.speed, 2))
}

pub fn draw(canvas: HTMLCanvasElement, camera: Camera2d, pointing: Cursor?) {
  @scene.draw(canvas, @session.polder(), F32(@unspent), camera, pointing, @stage)
}

// ## What the player can do

pub fn toggle_pace(chosen: Pace) {
  @pace = if @pace == chosen { :normal } else { chosen }
}

pub fn set_wild(is_wild: Bool) { @session.set_wild(is_wild) }
pub fn toggle_favor(district: District) { @session.toggle_favor(district) }
pub fn hold_storm(at: Vec2, force: Force) { @session.hold_storm(at, force) }
pub fn release_storm() { @session.release_storm() }
pub fn press(work: Work, plot: Plot) { tools.press(edit @session, work, plot) }
pub fn extend(edit stroke: Stroke, at: Vec2) { stroke.extend(edit @session, at) }

// ## Trials

// How the world was being shown when the trial began.
data Showing { scene: Scene, pace: Pace, unspent: F64 }

var left_behind: Showing? = none

pub live scores = if @session.trial is some(open) {
  Scores { before: open.before(), latest: open.latest, best: open.best() }
} else {
  Scores {}
}

task work_out_before {
  run while @stage is not none and @scores.before is none

  loop {
    await sleep(1ms)
    if edit @session.trial is some(open) {
      for _ in 0..minutes_a_slice { open.step_before() }
    }
  }
}

pub fn try_again() {
  if @stage is not none { return }
  @session.try_again()
  @left_behind = Showing { scene: @scene, pace: @pace, unspent: @unspent }
  @pace = :normal
  show_afresh()
}

pub fn leave(brings_works: Bool) {
  left = @left_behind.take() else return
  @session.leave(brings_works)
  show_afresh()
  (@scene, @pace, @unspent) = (left.scene, left.pace, left.unspent)
}

pub fn run() {
  if edit @session.trial is some(open) { open.start() }
  if @pace == :paused { @pace = :normal }
}

pub action skip_to_end() {
  skip if running

  while @stage == :running {
    for _ in 0..minutes_a_slice { step() }
    await sleep(1ms)
  }
}

pub fn back_to_building() {
  if edit @session.trial is some(open) {
    open.reset(copy open.run.polder.works)
    show_afresh()
  }
}

pub fn put_back(works: Works) {
  if edit @session.trial is some(open) {
    open.put_back(works)
    show_afresh()
  }
}
