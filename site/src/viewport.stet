// Which part of the map the canvas shows. Positions on the canvas are in CSS pixels.
import shading { Camera2d, Vec2, vec2 }
import extra/gestures { Motion }
import extra/zoomable/zoom { Extent, Zoom }
import ./draw/plate

pub const most_zoom = 5.0

// The whole picture is the plate, and a little of the desk around it.
const size = (plate.half_size + 0.3) * 2
const top_left = plate.center - size / 2

pub data Viewport { width: F64 = 1.0, height: F64 = 1.0, zoom: Zoom = Zoom.new() }

pub fn Viewport.resize(edit self, width: F64, height: F64) {
  (@width, @height) = (max(width, 1.0), max(height, 1.0))
}

fn Viewport.extents(self) -> (Extent, Extent) {
  scale = min(@width / size.x, @height / size.y)
  (Extent.new(@width, size.x * scale), Extent.new(@height, size.y * scale))
}

pub fn Viewport.place_at(self, x: F64, y: F64) -> Vec2 {
  (across, down) = @extents()
  right = zoom.point_at(x, @zoom.x, @zoom.scale, across)
  below = zoom.point_at(y, @zoom.y, @zoom.scale, down)
  top_left + size * vec2(F32(right), F32(below))
}

pub fn Viewport.position_of(self, place: Vec2) -> (F64, F64) {
  (across, down) = @extents()
  point = (place - top_left) / size
  (
    zoom.drawn_at(point.x, @zoom.x, @zoom.scale, across),
    zoom.drawn_at(point.y, @zoom.y, @zoom.scale, down),
  )
}

pub fn Viewport.camera(self) -> Camera2d {
  corner = @place_at(0.0, 0.0)
  Camera2d { top_left: corner, size: @place_at(@width, @height) - corner }
}

pub fn Viewport.cell_size(self) -> F64 { @width / @camera().size.x }

pub fn Viewport.follow(edit self, motion: Motion) {
  (across, down) = @extents()
  @zoom.follow(motion, across, down, most_zoom)
}

// Moves the map just enough that a place is well inside the canvas, or as far as the map will go.
pub fn Viewport.bring_into_view(edit self, place: Vec2) {
  (x, y) = @position_of(place)
  dx = x.clamp(@width * 0.2, @width * 0.8) - x
  dy = y.clamp(@height * 0.2, @height * 0.8) - y
  @follow(Motion { x, y, dx, dy })
}
