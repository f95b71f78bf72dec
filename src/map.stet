// Pictures of the station, the craft and its paths.
import vectors { vec2 }
import extra/tui { Frame, Style }
import ./burn_marks { Obstructions }
import ./camera { Camera, Zoom }
import ./dots { Cell, Dots, dots_across, dots_down }
import ./flight { Flight }
import ./forecast { Forecast }
import ./missions { Ending, Mission }
import ./orbit { Craft, Thruster, Vector, full_turn }
import ./palette
import ./station { Kind, Rectangle, craft_radius }

// How many of the track's latest points are drawn behind the craft.
const trail_points = 1000

// How far the guide lines reach from the port, in meters.
const guide_length = 14.0

// A craft whose radius is under this many dots is drawn as an arrow.
const smallest_radius = 3.0

// The gap between the forecast's dots.
const dot_spacing = 3.0

const arrows = ["▶", "◥", "▲", "◤", "◀", "◣", "▼", "◢"]

// `puff` is a thruster whose exhaust can still be seen. The craft is shown as it will be at the
// forecast's cursor, or at its end if that's sooner.
pub fn draw_flight(
  edit frame: Frame,
  flight: Flight,
  forecast: Forecast,
  zoom: Zoom = 0,
  puff: Thruster? = none,
) {
  craft = forecast.at_cursor else forecast.last()
  port = flight.mission.berth.face
  camera = Camera.following(craft.position, port, (frame.columns, frame.rows), zoom)
  var dots = Dots.new(frame.columns, frame.rows)
  label_port(edit frame, camera, flight.mission)
  draw_guides(edit dots, camera, flight.mission)
  draw_line(edit dots, camera, flight.track.last_items(trail_points), palette.trail)
  draw_forecast(edit dots, camera, forecast)
  draw_station(edit dots, camera, flight.mission)
  dots.paint(edit frame)

  end = camera.cell_at(forecast.last().position)
  figure = CraftFigure.of(craft, camera, frame)
  scale = Scale.of(camera, frame.rows - 2)
  draw_edges(edit frame, forecast.cursor)
  draw_ending(edit frame, end, forecast.ending)
  if puff is some(thruster) { draw_puff(edit frame, camera, craft, thruster) }
  figure.draw(edit frame)
  scale.draw(edit frame)

  // The marks come last, so that nothing can hide one.
  var spared = Set.of(figure.cells() + scale.cells())
  if forecast.ending is not none { spared.add(end) }
  obstructions = Obstructions { spared, craft_box: box_around(craft, camera) }
  burn_marks.draw(edit frame, burn_cells(camera, flight, forecast), obstructions)
}

// The whole of a flight, from its start, with a mark wherever a thruster fired.
pub fn draw_approach(edit frame: Frame, flight: Flight) {
  path = flight.track + [flight.craft.position]
  camera = Camera.fitting(path + [flight.mission.berth.face], (frame.columns, frame.rows), 0.85)
  var dots = Dots.new(frame.columns, frame.rows)
  draw_line(edit dots, camera, path, palette.approach)
  draw_station(edit dots, camera, flight.mission)
  dots.paint(edit frame)

  for pulse in flight.pulses { mark(edit frame, camera, pulse.position, "•", palette.pulse) }
  CraftFigure.of(flight.craft, camera, frame).draw(edit frame)
  mark(edit frame, camera, flight.mission.start.position, "S", palette.heading)
  Scale.of(camera, frame.rows - 1).draw(edit frame)
}

fn mark(edit frame: Frame, camera: Camera, place: Vector, symbol: Str, style: Style) {
  (column, row) = camera.cell_at(place)
  frame.put(column, row, symbol, style)
}

// The Earth slides by along the bottom, to show which way the station is going, and two labels say
// which way a craft drifts.
fn draw_edges(edit frame: Frame, seconds: Int) {
  for column in 0..frame.columns {
    ground = F64(column + seconds / 10)
    is_land = (ground / 3.0).sin() + (ground / 7.3).sin() > 0.6
    frame.put(column, frame.rows - 1, "▄", if is_land { palette.land } else { palette.ocean })
  }

  lower = "lower pulls ahead →"
  frame.put(0, 0, "← higher falls behind", palette.faint)
  frame.put(frame.columns - lower.char_count() - 1, frame.rows - 2, lower, palette.faint)
}

// From far away the port is only a dot or two, so an arrow points at it.
fn label_port(edit frame: Frame, camera: Camera, mission: Mission) {
  if not is_distant(camera) { return }
  berth = mission.berth
  arrow = match berth {
    :rear => "→"
    :front => "←"
    :top => "↓"
    :bottom => "↑"
  }

  place = berth.face + berth.outward * (F64(dots_down) * camera.meters_per_dot)
  mark(edit frame, camera, place, arrow, palette.port)
}

fn is_distant(camera: Camera) -> Bool { craft_radius < smallest_radius * camera.meters_per_dot }

// Exhaust leaves on the side opposite the push. For a turn, it leaves sideways from the nose.
fn draw_puff(edit frame: Frame, camera: Camera, craft: Craft, thruster: Thruster) {
  nose = craft.nose()
  away = if thruster.twist == 0 {
    -thruster.push
  } else {
    nose - nose.perpendicular() * F64(thruster.twist)
  }

  reach = craft_radius + F64(dots_down) * camera.meters_per_dot
  mark(edit frame, camera, craft.position + away.normalize_or_zero() * reach, "*", palette.pulse)
}

fn draw_station(edit dots: Dots, camera: Camera, mission: Mission) {
  for obstacle in mission.obstacles {
    draw_rectangle(edit dots, camera, obstacle.shape, obstacle.kind, style_of(obstacle.kind))
  }

  draw_rectangle(edit dots, camera, mission.berth.collar(), :hull, palette.port)
}

table style_of(kind: Kind) -> Style {
  :hull    => palette.hull
  :panel   => palette.panel
  :visitor => palette.visitor
}

// Each kind has its own texture, so that they can be told apart without color.
fn draw_rectangle(edit dots: Dots, camera: Camera, shape: Rectangle, kind: Kind, style: Style) {
  (left, top) = camera.dot_at(shape.center + vec2(-shape.half.x, shape.half.y))
  (right, bottom) = camera.dot_at(shape.center + vec2(shape.half.x, -shape.half.y))
  dots.fill((left, top), (right, bottom), style, (x, y) => {
    is_edge = x == left or x == right or y == top or y == bottom
    is_edge or match kind {
      :hull => true
      :panel => (y - top) % 3 == 0 or x == (left + right) / 2
      :visitor => (x - left + y - top) % 2 == 0
    }
  })
}

// Two dashed lines, between which the craft's center is within the limit on its offset.
fn draw_guides(edit dots: Dots, camera: Camera, mission: Mission) {
  berth = mission.berth
  aside = berth.outward.perpendicular() * (F64(mission.limits.offset_cm) / 100.0)
  if aside.length() < 1.5 * camera.meters_per_dot { return }

  var distance = 0.0
  while distance < guide_length {
    for side in [aside, -aside] {
      (x, y) = camera.dot_at(berth.face + berth.outward * distance + side)
      dots.plot(x, y, palette.guide)
    }

    distance += 2.0 * camera.meters_per_dot
  }
}

fn draw_line(edit dots: Dots, camera: Camera, points: [Vector], style: Style) {
  for index in 1..points.size {
    dots.line(camera.dot_at(points[index - 1]), camera.dot_at(points[index]), style)
  }
}

fn draw_forecast(edit dots: Dots, camera: Camera, forecast: Forecast) {
  var last = forecast.path[0].position
  for craft in forecast.path {
    if (craft.position - last).length() < dot_spacing * camera.meters_per_dot { continue }
    (x, y) = camera.dot_at(craft.position)
    dots.plot(x, y, palette.forecast)
    last = craft.position
  }
}

fn draw_ending(edit frame: Frame, cell: Cell, ending: Ending?) {
  match ending {
    some(:docked(_)) => frame.put(cell.0, cell.1, "✓", palette.good)
    some(:bounced(_) | :hit(_)) => frame.put(cell.0, cell.1, "✗", palette.bad)
    some(:lost | :called_off) | none => {}
  }
}

// The cell of each burn that the flight will reach.
fn burn_cells(camera: Camera, flight: Flight, forecast: Forecast) -> List<Cell> {
  var cells = List<Cell>()
  for second, _ in flight.plan.burns {
    from_now = second - flight.seconds
    if from_now >= forecast.seconds() { continue }
    cells.push(camera.cell_at(forecast.path[from_now].position))
  }

  cells
}

// The top left and bottom right cells. A disc has a dot to spare on each side.
fn box_around(craft: Craft, camera: Camera) -> (Cell, Cell) {
  reach = if is_distant(camera) { 0.0 } else { craft_radius + camera.meters_per_dot }
  to_top_left = vec2(-reach, reach)
  (camera.cell_at(craft.position + to_top_left), camera.cell_at(craft.position - to_top_left))
}

// From close up, the craft is the disc that collides, with a wedge that points at its nose.
type CraftFigure = arrow(Cell, symbol: Text) | disc(Dots)

fn CraftFigure.of(craft: Craft, camera: Camera, frame: Frame) -> CraftFigure {
  if is_distant(camera) {
    eighth = full_turn / arrows.size
    direction = (craft.heading + eighth / 2) / eighth % arrows.size
    return :arrow(camera.cell_at(craft.position), arrows[direction])
  }

  nose = craft.nose()
  (x, y) = camera.dot_at(craft.position)
  reach = (craft_radius / camera.meters_per_dot).ceil().to_int_clamped()
  var dots = Dots.new(frame.columns, frame.rows)
  dots.fill((x - reach, y - reach), (x + reach, y + reach), palette.craft, (dot_x, dot_y) => {
    offset = camera.place_at(dot_x, dot_y) - camera.place_at(x, y)
    (along, across) = (nose.dot(offset), nose.cross(offset).abs())
    is_rim = offset.length() > craft_radius - 0.7 * camera.meters_per_dot
    is_wedge = along > -0.4 * craft_radius and across < 0.45 * (craft_radius - along)
    offset.length() <= craft_radius + 0.3 * camera.meters_per_dot and (is_rim or is_wedge)
  })

  :disc(dots)
}

fn CraftFigure.draw(self, edit frame: Frame) {
  match self {
    :arrow((column, row), symbol) => frame.put(column, row, symbol, palette.craft)
    :disc(dots) => dots.paint(edit frame)
  }
}

fn CraftFigure.cells(self) -> List<Cell> {
  match self {
    :arrow(cell, _) => [cell]
    :disc(dots) => dots.used_cells()
  }
}

// A ruler of a round length, at the start of a row. There's none if the view is too wide for any.
type Scale { row: Int, ruler: Text? }

fn Scale.of(camera: Camera, row: Int) -> Scale {
  meters_per_cell = camera.meters_per_dot * F64(dots_across)
  lengths = [1, 2, 5, 10, 20, 50, 100, 200, 500, 1000, 2000, 5000]
  meters = lengths.first_where(length => F64(length) >= 5.0 * meters_per_cell)
    else return Scale { row, ruler: none }
  cells = (F64(meters) / meters_per_cell).round().to_int_clamped()
  Scale { row, ruler: "├{"─".repeat(cells - 1)}┤ {meters} m" }
}

fn Scale.draw(self, edit frame: Frame) {
  if @ruler is some(ruler) { frame.put(0, @row, ruler, palette.faint) }
}

// With the one after the ruler, since a count of burns there would read as "50 m2".
fn Scale.cells(self) -> List<Cell> {
  ruler = @ruler else return []
  List.filled_by(ruler.char_count() + 1, column => (column, @row))
}
