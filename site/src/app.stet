// The page: it finds a GPU, runs the frames and lays out the map and the panels.
import browser
import gpu
import graphics
import shading { Vec2, vec2 }
import widgets/shortcuts
import widgets/toasts
import widgets/tooltips
import ./game
import ./hand
import ./panels/districts
import ./panels/gauges
import ./panels/toolbar
import ./scene/picture

var screen: HTMLCanvasElement? = none
var has_gpu: Bool? = none

// A browser may take its GPU away, as after a long sleep, and then have none for a while.
task find_gpu {
  loop {
    @has_gpu = await gpu.start()
    if @has_gpu == true {
      await gpu.lost()
      @has_gpu = none
    }

    await sleep(2s)
  }
}

task play {
  run while @has_gpu == true and @screen is some(canvas)

  var last_frame = await Window.next_frame()
  loop {
    now = await Window.next_frame()

    // A hidden tab gets no frames, so the gap is limited.
    seconds = min((now - last_frame) / 1000.0, 0.25)
    last_frame = now
    hand.pull_storm(seconds)
    game.advance(seconds)
    graphics.resize_to_display(canvas)
    game.draw(
      canvas,
      picture.camera(vec2(F32(max(canvas.width, 1)), F32(max(canvas.height, 1)))),
      hand.pointing,
    )
  }
}

fn point_of(event: PointerEvent) -> Vec2 {
  window = vec2(F32(max(event.width, 1)), F32(max(event.height, 1)))
  camera = picture.camera(window)
  camera.top_left + vec2(F32(event.x), F32(event.y)) / window * camera.size
}

view Page() {
  var keys = shortcuts.Listener()

  <main
    class="dark"
    on.keydown={if @keys.press(event, toolbar.commands) is some(chosen) { toolbar.run(chosen) }}
  >
    <div class="stage">
      <canvas
        role="img"
        aria-label="Five districts of low fields, in terraces below a canal and the sea"
        class="tool-{hand.tool.name}"
        on.mount={@screen = element}
        on.pointerdown={if event.button == 0 { hand.press(point_of(event)) }}
        on.pointermove={hand.move(point_of(event))}
        on.pointerup={hand.release()}
        on.pointercancel={hand.release()}
        on.pointerleave={hand.leave()}
      ></canvas>
      <hgroup>
        <h1>"Lifting Rain to the Sea"</h1>
        <p>"One canal, five districts, and a sluice that opens only at low tide"</p>
      </hgroup>
      <gauges.Tide/>
      if @has_gpu == false { <p class="no-gpu">"This page needs WebGPU."</p> }
    </div>
    <div class="dock">
      <districts.Districts/>
      <toolbar.Toolbar/>
      <div class="footnotes"><p class="hint">{hand.hint}</p><gauges.Account/></div>
    </div>
    <toasts.ToastList/>
    <tooltips.Tooltips/>
  </main>
}
