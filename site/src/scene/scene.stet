// Draws the polder, from the ground up.
import browser
import graphics
import shading { Camera2d, black }
import ../rules/polder { Polder }
import ../rules/tide
import ../rules/water
import ./ground
import ./sky { Sky }
import ./tiles { Tiles }

pub type Scene { seconds: F64 = 0 }

pub fn Scene.new() -> Scene { Scene {} }

pub fn Scene.step(edit self, seconds: F64) { @seconds += seconds }

pub fn Scene.draw(self, canvas: HTMLCanvasElement, polder: Polder, camera: Camera2d) {
  frame = graphics.Frame.new(canvas)
  sky = Sky {
    time: F32(@seconds),
    pixel: camera.size.y / F32(frame.height),
    tide: F32(tide.height(F64(polder.minute))),
    canal: F32(polder.water.canal) / F32(water.canal_brim),
  }

  tiles = Tiles(polder)
  frame.render_to_screen(black, (edit pass) => {
    pass.camera = camera
    pass.fill(pixel => ground.color_at(pixel.position_2d(), tiles, sky))
  })
}
