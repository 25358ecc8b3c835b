// Draws the polder, from the ground up.
import browser
import gpu
import graphics
import shading { Camera2d, black }
import ../rules/polder { Polder }
import ../rules/tide
import ../rules/water
import ./ground
import ./machines { Machines }
import ./props { Prop }
import ./scenery
import ./sky { Sky }
import ./tiles { Tiles }

pub type Scene { seconds: F64 = 0, machines: Machines = Machines() }

pub fn Scene.new() -> Scene { Scene {} }

// Call this after each of the polder's minutes.
pub fn Scene.follow(edit self, polder: Polder) { @machines.follow(polder) }

// Call this once a frame, with the time that has passed.
pub fn Scene.animate(edit self, seconds: F64) {
  @seconds += seconds
  @machines.turn(F32(seconds))
}

// They're sorted from north to south, so that the nearer ones are drawn in front.
fn Scene.props(self, polder: Polder) -> List<Prop> {
  var props = List<Prop>()
  scenery.add_props(edit props, polder)
  @machines.add_props(edit props, polder)
  props.sorted_by(prop => prop.foot.y)
}

pub fn Scene.draw(self, canvas: HTMLCanvasElement, polder: Polder, camera: Camera2d) {
  frame = graphics.Frame.new(canvas)
  sky = Sky {
    time: F32(@seconds),
    pixel: camera.size.y / F32(frame.height),
    tide: F32(tide.height(F64(polder.minute))),
    canal: F32(polder.water.canal) / F32(water.canal_brim),
  }

  tiles = Tiles(polder)
  frame.render_to_screen(black, (edit pass) => {
    pass.camera = camera
    pass.fill(pixel => ground.color_at(pixel.position_2d(), tiles, sky))
    pass.draw_quads(
      gpu.Buffer.of(@props(polder)),
      :premultiplied,
      prop => prop.quad(),
      (pixel, prop) => prop.color_at(pixel.position_2d(), sky),
    )
  })
}
