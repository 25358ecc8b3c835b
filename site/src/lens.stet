// The part of the picture that the player has zoomed in on.
import shading { Camera2d, Vec2, vec2 }
import extra/gestures { Motion }
import extra/zoomable/zoom { Extent, Zoom }
import ./scene/picture

pub const most_zoom = 5.0

// The window's width and height are in the page's pixels.
pub data Lens { zoom: Zoom = Zoom(), width: F64 = 1, height: F64 = 1 }

// A phone would make the plots too small to touch, so it starts closer in, at the west end.
pub fn Lens.new(width: F64, height: F64) -> Lens {
  scale = if width < 600 { (height / width * 1.5).clamp(1, 2.4) } else { 1 }
  Lens { zoom: Zoom(scale, 0.5 / scale, 1 - 0.5 / scale), width, height }
}

fn extent(pixels: F64) -> Extent { Extent(pixels, pixels) }

pub fn Lens.follow(edit self, motion: Motion) {
  @zoom.follow(motion, extent(@width), extent(@height), most_zoom)
}

// The point of the picture that's at a pixel of the window.
pub fn Lens.point_at(self, x: F64, y: F64) -> Vec2 {
  whole = picture.camera(vec2(F32(@width), F32(@height)))
  across = zoom.point_at(x, @zoom.x, @zoom.scale, extent(@width))
  down = zoom.point_at(y, @zoom.y, @zoom.scale, extent(@height))
  whole.top_left + vec2(F32(across), F32(down)) * whole.size
}

// How many pixels wide the land is, when all of it is shown.
pub fn Lens.land_width(self) -> F64 {
  @width * F64(picture.width / picture.camera(vec2(F32(@width), F32(@height))).size.x)
}

pub fn Lens.camera(self) -> Camera2d {
  top_left = @point_at(0, 0)
  Camera2d { top_left, size: @point_at(@width, @height) - top_left }
}
