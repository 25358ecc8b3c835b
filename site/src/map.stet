// The canvas: it finds a GPU, runs the frames, and passes its events to the pointer or the lens.
import browser
import gpu
import graphics
import shading { Vec2 }
import extra/gestures { Motion }
import extra/zoomable/buttons
import ./game
import ./hand
import ./lens { Lens, most_zoom }
import ./pointer

var screen: HTMLCanvasElement? = none
var has_gpu: Bool? = none
var viewing = Lens {}

// The cards are laid out to this width.
pub live land_width = @viewing.land_width()

// A browser may take its GPU away, as after a long sleep, and then have none for a while.
task find_gpu {
  loop {
    @has_gpu = await gpu.start()
    if @has_gpu == true {
      await gpu.lost()
      @has_gpu = none
    }

    await sleep(2s)
  }
}

task play {
  run while @has_gpu == true and @screen is some(canvas)

  var last_frame = await Window.next_frame()
  loop {
    now = await Window.next_frame()

    // A hidden tab gets no frames, so the gap is limited.
    seconds = min((now - last_frame) / 1000.0, 0.25)
    last_frame = now
    hand.pull_storm(seconds)
    pointer.rest(seconds)
    game.advance(seconds)
    fit(canvas)
    game.draw(canvas, @viewing.camera(), hand.pointing)
  }
}

fn fit(canvas: HTMLCanvasElement) {
  graphics.resize_to_display(canvas)
  (width, height) = (F64(max(canvas.client_width, 1)), F64(max(canvas.client_height, 1)))
  if width != @viewing.width { @viewing = Lens(width, height) }
  if height != @viewing.height { @viewing.height = height }
}

fn under(event: PointerEvent) -> Vec2 { @viewing.point_at(event.x, event.y) }

fn zoom_by(scale: F64) {
  @viewing.follow(Motion { x: @viewing.width / 2, y: @viewing.height / 2, scale })
}

pub view MapCanvas() {
  <canvas
    role="img"
    aria-label="Five districts of low fields, in terraces below a canal and the sea"
    class="tool-{hand.tool.name}"
    class.is-refused={hand.refusal is not none}
    on.mount={@screen = element}
    on.pointerdown={pointer.press(event, under(event))}
    on.pointermove={if pointer.move(event, under(event)) is some(pan) { @viewing.follow(pan) }}
    on.pointerup={pointer.lift(event, under(event))}
    on.pointercancel={pointer.cancel(event)}
    on.pointerleave={hand.point_away()}
    on.wheel.prevent={@viewing.follow(gestures.wheel(event, always_zooms: true))}
    on.contextmenu={event.prevent_default()}
  ></canvas>
  if @has_gpu == false {
    <p class="no-gpu">"This page needs WebGPU."</p>
  } else {
    <div class="zoom">
      <buttons.Buttons
        can_zoom_in={@viewing.zoom.scale < most_zoom}
        can_zoom_out={@viewing.zoom.scale > 1}
        on.zoom={zoom_by(value)}
      />
    </div>
  }
}
