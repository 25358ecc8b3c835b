// The page: it finds a GPU, runs the frames and lays out the map and the panels.
import browser
import gpu
import graphics
import ./game

var screen: HTMLCanvasElement? = none
var has_gpu: Bool? = none

// A browser may take its GPU away, as after a long sleep, and then have none for a while.
task find_gpu {
  loop {
    @has_gpu = await gpu.start()
    if @has_gpu == true {
      await gpu.lost()
      @has_gpu = none
    }

    await sleep(2s)
  }
}

task play {
  run while @has_gpu == true and @screen is some(canvas)

  var last_frame = await Window.next_frame()
  loop {
    now = await Window.next_frame()

    // A hidden tab gets no frames, so the gap is limited.
    game.advance(min((now - last_frame) / 1000.0, 0.25))
    last_frame = now
    graphics.resize_to_display(canvas)
    game.draw(canvas)
  }
}

view Page() {
  <main>
    <div class="stage">
      <canvas
        role="img"
        aria-label="Five districts of low fields, in terraces below a canal and the sea"
        on.mount={@screen = element}
      ></canvas>
      if @has_gpu == false { <p class="no-gpu">"This page needs WebGPU."</p> }
    </div>
  </main>
}
