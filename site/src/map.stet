// The canvas: it finds a GPU, runs the frames, and passes the pointer to the hand or the lens.
import browser
import gpu
import graphics
import shading { Vec2 }
import extra/gestures { Motion }
import extra/zoomable/buttons
import ./game
import ./hand
import ./lens { Lens, most_zoom }

var screen: HTMLCanvasElement? = none
var has_gpu: Bool? = none
var viewing = Lens {}
var pointers = gestures.Pointers.new()

// The cards are laid out to this width.
pub live land_width = @viewing.land_width()

// A finger that lands may be the first of a pinch, so it does nothing until it moves or lifts. A
// storm can also be held still, so it takes a finger that has rested for `resting_seconds`.
data Touch { at: Vec2, seconds: F64 = 0 }

const resting_seconds = 0.3

var pending_touch: Touch? = none

// The right and middle buttons move the map, as two fingers do.
var is_panning = false

// A browser may take its GPU away, as after a long sleep, and then have none for a while.
task find_gpu {
  loop {
    @has_gpu = await gpu.start()
    if @has_gpu == true {
      await gpu.lost()
      @has_gpu = none
    }

    await sleep(2s)
  }
}

task play {
  run while @has_gpu == true and @screen is some(canvas)

  var last_frame = await Window.next_frame()
  loop {
    now = await Window.next_frame()

    // A hidden tab gets no frames, so the gap is limited.
    seconds = min((now - last_frame) / 1000.0, 0.25)
    last_frame = now
    hand.pull_storm(seconds)
    rest_finger(seconds)
    game.advance(seconds)
    fit(canvas)
    game.draw(canvas, @viewing.camera(), hand.pointing)
  }
}

fn fit(canvas: HTMLCanvasElement) {
  graphics.resize_to_display(canvas)
  (width, height) = (F64(max(canvas.client_width, 1)), F64(max(canvas.client_height, 1)))
  if width != @viewing.width { @viewing = Lens(width, height) }
  if height != @viewing.height { @viewing.height = height }
}

fn press(event: PointerEvent) {
  @pointers.press(event)
  @is_panning = event.button != 0 or @pointers.count() > 1
  at = @viewing.point_at(event.x, event.y)
  if @is_panning {
    let_go()
  } else if event.touch {
    @pending_touch = Touch { at }
  } else {
    hand.press(at)
  }
}

fn move(event: PointerEvent) {
  if @pointers.move(event) is some(motion) {
    if @is_panning { return @viewing.follow(motion) }
    press_pending()
  } else if @pointers.count() > 0 and hand.tool != :storm {
    // A click that slips a little isn't a stroke.
    return
  }

  if @pending_touch is none { hand.move(@viewing.point_at(event.x, event.y)) }
}

fn lift(event: PointerEvent) {
  if @pointers.lift(event) { press_pending() }
  let_go()

  // The tower that was under the pointer may have gone.
  hand.move(@viewing.point_at(event.x, event.y))
}

fn rest_finger(seconds: F64) {
  touch = @pending_touch else return
  waited = touch.seconds + seconds
  @pending_touch = Touch { ..touch, seconds: waited }
  if hand.tool == :storm and waited >= resting_seconds { press_pending() }
}

// A storm makes up for the wait, since a tap lets go of it before the next frame.
fn press_pending() {
  touch = @pending_touch.take() else return
  hand.press(touch.at)
  hand.pull_storm(touch.seconds)
}

fn let_go() {
  @pending_touch = none
  hand.release()
}

fn zoom_by(scale: F64) {
  @viewing.follow(Motion { x: @viewing.width / 2, y: @viewing.height / 2, scale })
}

pub view MapCanvas() {
  <canvas
    role="img"
    aria-label="Five districts of low fields, in terraces below a canal and the sea"
    class="tool-{hand.tool.name}"
    class.is-refused={hand.refusal is not none}
    on.mount={@screen = element}
    on.pointerdown={press(event)}
    on.pointermove={move(event)}
    on.pointerup={lift(event)}
    on.pointercancel={
      @pointers.cancel(event)
      let_go()
    }
    on.pointerleave={hand.point_away()}
    on.wheel.prevent={@viewing.follow(gestures.wheel(event, always_zooms: true))}
    on.contextmenu={event.prevent_default()}
  ></canvas>
  if @has_gpu == false {
    <p class="no-gpu">"This page needs WebGPU."</p>
  } else {
    <div class="zoom">
      <buttons.Buttons
        can_zoom_in={@viewing.zoom.scale < most_zoom}
        can_zoom_out={@viewing.zoom.scale > 1}
        on.zoom={zoom_by(value)}
      />
    </div>
  }
}
