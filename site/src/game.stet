// The state of the page. The polder is kept here, so it outlasts the loss of a GPU.
import browser
import shading { Camera2d, Vec2 }
import ./report { Report }
import ./rules/land { Plot }
import ./rules/weather { Force }
import ./rules/polder { Polder }
import ./rules/session { Session }
import ./rules/works { Work, Works }
import ./scene/cursor { Cursor }
import ./scene/scene { Scene }
import ./tools

const minutes_a_second = 20.0
const opening_minutes = 300

pub table Pace | speed: F64 {
  paused       | 0.0
  normal       | 1.0
  fast         | 4.0
}

pub var pace = Pace.normal
pub var session = Session(Polder(Works.first()))
var scene = Scene(@session.polder())

// The panels are brought up to date a few times a second, which is slow enough to read.
pub var latest = Report(@session.polder())

task keep_reporting {
  loop {
    await sleep(200ms)
    @latest = Report(@session.polder())
  }
}

// The part of a minute that has passed since the polder's last step.
var unspent = 0.0

task open { start_over() }

// The world opens in the middle of its first storm, so that there's something to watch.
pub fn start_over() {
  @session = Session(Polder(Works.first()))
  @scene = Scene(@session.polder())
  for _ in 0..opening_minutes { step() }
  @latest = Report(@session.polder())
}

fn step() {
  @session.step()
  @scene.follow(@session.polder())
}

pub fn advance(seconds: F64) {
  @unspent += seconds * @pace.speed * minutes_a_second
  while @unspent >= 1 {
    step()
    @unspent -= 1
  }

  @scene.animate(seconds * min(@pace.speed, 2))
}

pub fn draw(canvas: HTMLCanvasElement, camera: Camera2d, pointing: Cursor?) {
  @scene.draw(canvas, @session.polder(), F32(@unspent), camera, pointing)
}

// ## What the player can do

pub fn toggle_pace(chosen: Pace) {
  @pace = if @pace == chosen { :normal } else { chosen }
}

pub fn set_wild(is_wild: Bool) { @session.set_wild(is_wild) }
pub fn hold_storm(at: Vec2, force: Force) { @session.hold_storm(at, force) }
pub fn release_storm() { @session.release_storm() }
pub fn press(work: Work, plot: Plot) { tools.press(edit @session, work, plot) }
pub fn drag(work: Work, from: Plot, to: Plot) { tools.drag(edit @session, work, from, to) }
