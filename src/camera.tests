type Coordinate = Int where -1000 <= it <= 1000
type Cells = Size where 15 <= it <= 400

fn Camera.shows(self, place: Vector, cells: (Size, Size)) -> Bool {
  (column, row) = @cell_at(place)
  0 <= column < cells.0 and 0 <= row < cells.1
}

test "ahead is to the right, and the Earth is below" {
  camera = Camera.centered_on(vec2(0.0, 0.0), 2.0, (50, 20))
  expect camera.dot_at(vec2(0.0, 0.0)) == (50, 40)
  expect camera.dot_at(vec2(20.0, -8.0)) == (60, 44)
  expect camera.place_at(60, 44) == vec2(20.0, -8.0)
}

test "the craft is always in view, and so is the port unless the player zooms in" (
  x: Coordinate,
  y: Coordinate,
  cells: (Cells, Cells),
  zoom: Zoom,
) {
  (craft, port) = (vec2(F64(x), F64(y)), vec2(-24.0, 0.0))
  camera = Camera.following(craft, port, cells, zoom)
  expect camera.shows(craft, cells)
  expect zoom > 0 or camera.shows(port, cells)
}
