// Draws the polder, from the ground up.
import browser
import gpu
import graphics { RenderPass }
import shading { Camera2d, black }
import ../rules/polder { Polder }
import ../rules/tide
import ../rules/trial { Stage }
import ../rules/water
import ./beads { Bead }
import ./berths
import ./border
import ./cursor { Cursor }
import ./daylight
import ./ground
import ./journeys { Journeys }
import ./machines { Machines }
import ./props { Prop }
import ./scenery
import ./sky { Rainfall, Sky }
import ./storm
import ./tiles { Tiles }
import ./track { Track }

// While time stands still in a trial, the land is lit as at this minute, or it could stay dark.
const midday = 585

// Only a trial's scene has a `track`.
pub type Scene { seconds: F64 = 0, machines: Machines, journeys: Journeys, track: Track? }

pub fn Scene.new(polder: Polder, take track: Track? = none) -> Scene {
  Scene { machines: Machines(polder), journeys: Journeys(polder), track }
}

// Call this after each of the polder's minutes.
pub fn Scene.follow(edit self, polder: Polder) {
  @machines.follow(polder)
  @journeys.follow(polder)
}

// Call this once a frame, with the time that has passed.
pub fn Scene.animate(edit self, seconds: F64) {
  @seconds += seconds
  @machines.turn(F32(seconds))
}

// They're sorted from north to south, so that the nearer ones are drawn in front.
fn Scene.props(self, polder: Polder) -> List<Prop> {
  var props = List<Prop>()
  scenery.add_props(edit props, polder, F32(@seconds))
  @machines.add_props(edit props, polder)
  props.sorted_by(prop => prop.foot.y)
}

// `since` is the part of a minute that has passed since the polder's last step.
pub fn Scene.draw(
  self,
  canvas: HTMLCanvasElement,
  polder: Polder,
  since: F32,
  camera: Camera2d,
  pointing: Cursor?,
  stage: Stage?,
) {
  frame = graphics.Frame.new(canvas)
  drift = if polder.weather.is_held { 0 } else { since }
  lit_at = if stage == :building or stage == :finished { midday } else { polder.minute }
  sky = Sky {
    time: F32(@seconds),
    pixel: camera.size.y / F32(frame.height),
    tide: F32(tide.height(F64(polder.minute) + since)),
    canal: F32(polder.water.canal) / F32(water.canal_brim),
    rain: polder.weather.storm.map(it => storm.rainfall(it, drift)) else Rainfall {},
    daylight: daylight.color(lit_at),
    night: daylight.night(lit_at),
  }

  (tiles, standing) = (Tiles(polder), @props(polder))
  frame.render_to_screen(black, (edit pass) => {
    pass.camera = camera
    pass.fill(pixel => ground.color_at(pixel.position_2d(), tiles, sky))
    if stage == :building and @track is some(way) { way.draw(edit pass, sky) }
    if polder.works.favored is some(district) { border.draw(edit pass, district, sky) }
    draw_beads(edit pass, berths.as_beads(polder, sky), sky)
    draw_props(edit pass, standing + (pointing.map(it => it.marks(polder)) else []), sky)
    draw_beads(edit pass, @journeys.as_beads(since), sky)
    if sky.rain.power > 0 { storm.draw(edit pass, standing, sky) }
  })
}

fn draw_props(edit pass: RenderPass, props: List<Prop>, sky: Sky) {
  pass.draw_quads(
    gpu.Buffer.of(props),
    :premultiplied,
    prop => prop.quad(),
    (pixel, prop) => prop.color_at(pixel.position_2d(), sky),
  )
}

fn draw_beads(edit pass: RenderPass, beads: List<Bead>, sky: Sky) {
  pass.draw_quads(
    gpu.Buffer.of(beads),
    :premultiplied,
    bead => bead.quad(),
    (pixel, bead) => bead.color_at(pixel.position_2d(), sky),
  )
}
