// The state of the page. The polder is kept here, so it outlasts the loss of a GPU.
import browser
import shading { Vec2, vec2 }
import ./rules/polder { Polder }
import ./rules/works { Works }
import ./scene/picture
import ./scene/scene { Scene }

const minutes_a_second = 20.0

var polder = Polder(Works.first())
var scene = Scene(@polder)

// The part of a minute that has passed since the polder's last step.
var unspent = 0.0

// The world opens in the middle of its first storm, so that there's something to watch.
task open {
  for _ in 0..300 { step() }
}

fn step() {
  @polder.step()
  @scene.follow(@polder)
}

pub fn advance(seconds: F64) {
  @unspent += seconds * minutes_a_second
  while @unspent >= 1 {
    step()
    @unspent -= 1
  }

  @scene.animate(seconds)
}

pub fn draw(canvas: HTMLCanvasElement) {
  window = vec2(F32(max(canvas.width, 1)), F32(max(canvas.height, 1)))
  @scene.draw(canvas, @polder, F32(@unspent), picture.camera(window))
}
