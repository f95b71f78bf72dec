// Which part of space a picture shows, and how large.
import vectors { vec2 }
import ./dots { Cell, dots_across, dots_down }
import ./orbit { Vector }

// Steps closer than the view that fits everything. Two steps double the size.
pub type Zoom = Int where -8 <= it <= 4

// Meters of space to leave around what has to be seen.
const margin = 5.0

// `corner` is the place at the top left of the picture.
pub type Camera { corner: Vector, pub readonly meters_per_dot: F64 }

// A view of all the points, on a picture of this many cells. They may take up at most `share` of
// its width and height.
pub fn Camera.fitting(points: [Vector], cells: (Size, Size), share: F64) -> Camera {
  require not points.is_empty()

  var low = points[0], high = points[0]
  for point in points { (low, high) = (low.min(point), high.max(point)) }
  needed = (high - low + 2.0 * margin).over(size_in_dots(cells) * share).max_abs_component()

  // The scale changes in steps, since a picture of so few dots shimmers while it's being resized.
  Camera.centered_on(low.mix(high, 0.5), ((needed.log2() * 4.0).ceil() / 4.0).exp2(), cells)
}

// A view of the craft and the port. When it's zoomed in too far to be sure of both, it slides
// toward the craft.
pub fn Camera.following(craft: Vector, port: Vector, cells: (Size, Size), zoom: Zoom) -> Camera {
  magnification = (F64(zoom) / 2.0).exp2()
  scale = Camera.fitting([craft, port], cells, 0.7).meters_per_dot / magnification
  Camera.centered_on(craft.mix(port, min(0.5 / magnification, 0.5)), scale, cells)
}

fn Camera.centered_on(center: Vector, meters_per_dot: F64, cells: (Size, Size)) -> Camera {
  half = size_in_dots(cells) / 2.0
  corner = center / meters_per_dot + vec2(-half.x, half.y)

  // It moves by whole dots, so that the station keeps its shape as it slides.
  Camera { corner: corner.map(F64.round) * meters_per_dot, meters_per_dot }
}

// A picture with no cells is given the size of one, so that the scale is still a number.
fn size_in_dots(cells: (Size, Size)) -> Vector {
  vec2(F64(max(cells.0, 1) * dots_across), F64(max(cells.1, 1) * dots_down))
}

// The dot may be outside the picture.
pub fn Camera.dot_at(self, place: Vector) -> (Int, Int) {
  offset = (place - @corner) / @meters_per_dot
  (offset.x.round().to_int_clamped(), (-offset.y).round().to_int_clamped())
}

pub fn Camera.cell_at(self, place: Vector) -> Cell {
  (x, y) = @dot_at(place)
  (x.floor_div(dots_across), y.floor_div(dots_down))
}

pub fn Camera.place_at(self, x: Int, y: Int) -> Vector {
  @corner + vec2(F64(x), F64(-y)) * @meters_per_dot
}
