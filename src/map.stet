// Pictures of the station, the craft and its paths.
import vectors { vec2 }
import extra/tui { Frame, Style }
import ./camera { Camera, Zoom }
import ./dots { Cell, Dots, dots_across, dots_down }
import ./flight { Flight }
import ./forecast { Forecast }
import ./missions { Mission }
import ./orbit { Craft, Thruster, Vector, full_turn }
import ./palette
import ./station { Kind, Rectangle, craft_radius }

// How many of the track's latest points are drawn behind the craft.
const trail_points = 1000

// How far the guide lines reach from the port, in meters.
const guide_length = 14.0

// A craft whose radius is under this many dots is drawn as an arrow.
const smallest_radius = 3.0

// The gap between the forecast's dots.
const dot_spacing = 3.0

const arrows = ["▶", "◥", "▲", "◤", "◀", "◣", "▼", "◢"]

// `puff` is a thruster whose exhaust can still be seen. The craft is shown as it will be at the
// forecast's cursor, or at its end if that's sooner.
pub fn draw_flight(
  edit frame: Frame,
  flight: Flight,
  forecast: Forecast,
  zoom: Zoom = 0,
  puff: Thruster? = none,
) {
  craft = forecast.at_cursor else forecast.last()
  port = flight.mission.berth.face
  camera = Camera.following(craft.position, port, (frame.columns, frame.rows), zoom)
  var dots = Dots.new(frame.columns, frame.rows)
  label_port(edit frame, camera, flight.mission)
  draw_guides(edit dots, camera, flight.mission)
  draw_line(edit dots, camera, flight.track.last_items(trail_points), palette.trail)
  draw_forecast(edit dots, camera, forecast)
  draw_station(edit dots, camera, flight.mission)
  dots.paint(edit frame)

  draw_edges(edit frame, forecast.cursor)
  draw_forecast_end(edit frame, camera, forecast)
  if puff is some(thruster) { draw_puff(edit frame, camera, craft, thruster) }
  craft_cells = draw_craft(edit frame, camera, craft)
  scale_cells = draw_scale(edit frame, camera, frame.rows - 2)

  // The marks come last, so that nothing can hide one.
  draw_burns(edit frame, camera, flight, forecast, craft, craft_cells + scale_cells)
}

// The whole of a flight, from its start, with a mark wherever a thruster fired.
pub fn draw_approach(edit frame: Frame, flight: Flight) {
  path = flight.track + [flight.craft.position]
  camera = Camera.fitting(path + [flight.mission.berth.face], (frame.columns, frame.rows), 0.85)
  var dots = Dots.new(frame.columns, frame.rows)
  draw_line(edit dots, camera, path, palette.approach)
  draw_station(edit dots, camera, flight.mission)
  dots.paint(edit frame)

  for pulse in flight.pulses { mark(edit frame, camera, pulse.position, "•", palette.pulse) }
  _ = draw_craft(edit frame, camera, flight.craft)
  mark(edit frame, camera, flight.mission.start.position, "S", palette.heading)
  _ = draw_scale(edit frame, camera, frame.rows - 1)
}

fn mark(edit frame: Frame, camera: Camera, place: Vector, symbol: Str, style: Style) {
  (column, row) = camera.cell_at(place)
  frame.put(column, row, symbol, style)
}

// The Earth slides by along the bottom, to show which way the station is going, and two labels say
// which way a craft drifts.
fn draw_edges(edit frame: Frame, seconds: Int) {
  for column in 0..frame.columns {
    ground = F64(column + seconds / 10)
    is_land = (ground / 3.0).sin() + (ground / 7.3).sin() > 0.6
    frame.put(column, frame.rows - 1, "▄", if is_land { palette.land } else { palette.ocean })
  }

  lower = "lower pulls ahead →"
  frame.put(0, 0, "← higher falls behind", palette.faint)
  frame.put(frame.columns - lower.char_count() - 1, frame.rows - 2, lower, palette.faint)
}

// From far away the port is only a dot or two, so an arrow points at it.
fn label_port(edit frame: Frame, camera: Camera, mission: Mission) {
  if not is_distant(camera) { return }
  berth = mission.berth
  arrow = match berth {
    :rear => "→"
    :front => "←"
    :top => "↓"
    :bottom => "↑"
  }

  place = berth.face + berth.outward * (F64(dots_down) * camera.meters_per_dot)
  mark(edit frame, camera, place, arrow, palette.port)
}

fn is_distant(camera: Camera) -> Bool { craft_radius < smallest_radius * camera.meters_per_dot }

// Exhaust leaves on the side opposite the push. For a turn, it leaves sideways from the nose.
fn draw_puff(edit frame: Frame, camera: Camera, craft: Craft, thruster: Thruster) {
  nose = craft.nose()
  away = if thruster.twist == 0 {
    -thruster.push
  } else {
    nose - nose.perpendicular() * F64(thruster.twist)
  }

  reach = craft_radius + F64(dots_down) * camera.meters_per_dot
  mark(edit frame, camera, craft.position + away.normalize_or_zero() * reach, "*", palette.pulse)
}

fn draw_station(edit dots: Dots, camera: Camera, mission: Mission) {
  for obstacle in mission.obstacles {
    draw_rectangle(edit dots, camera, obstacle.shape, obstacle.kind, style_of(obstacle.kind))
  }

  draw_rectangle(edit dots, camera, mission.berth.collar(), :hull, palette.port)
}

table style_of(kind: Kind) -> Style {
  :hull    => palette.hull
  :panel   => palette.panel
  :visitor => palette.visitor
}

// Each kind has its own texture, so that they can be told apart without color.
fn draw_rectangle(edit dots: Dots, camera: Camera, shape: Rectangle, kind: Kind, style: Style) {
  (left, top) = camera.dot_at(shape.center + vec2(-shape.half.x, shape.half.y))
  (right, bottom) = camera.dot_at(shape.center + vec2(shape.half.x, -shape.half.y))
  dots.fill((left, top), (right, bottom), style, (x, y) => {
    is_edge = x == left or x == right or y == top or y == bottom
    is_edge or match kind {
      :hull => true
      :panel => (y - top) % 3 == 0 or x == (left + right) / 2
      :visitor => (x - left + y - top) % 2 == 0
    }
  })
}

// Two dashed lines, between which the craft's center is within the limit on its offset.
fn draw_guides(edit dots: Dots, camera: Camera, mission: Mission) {
  berth = mission.berth
  aside = berth.outward.perpendicular() * (F64(mission.limits.offset_cm) / 100.0)
  if aside.length() < 1.5 * camera.meters_per_dot { return }

  var distance = 0.0
  while distance < guide_length {
    for side in [aside, -aside] {
      (x, y) = camera.dot_at(berth.face + berth.outward * distance + side)
      dots.plot(x, y, palette.guide)
    }

    distance += 2.0 * camera.meters_per_dot
  }
}

fn draw_line(edit dots: Dots, camera: Camera, points: [Vector], style: Style) {
  for index in 1..points.size {
    dots.line(camera.dot_at(points[index - 1]), camera.dot_at(points[index]), style)
  }
}

fn draw_forecast(edit dots: Dots, camera: Camera, forecast: Forecast) {
  var last = forecast.path[0].position
  for craft in forecast.path {
    if (craft.position - last).length() < dot_spacing * camera.meters_per_dot { continue }
    (x, y) = camera.dot_at(craft.position)
    dots.plot(x, y, palette.forecast)
    last = craft.position
  }
}

fn draw_forecast_end(edit frame: Frame, camera: Camera, forecast: Forecast) {
  end = forecast.last().position
  match forecast.ending {
    some(:docked(_)) => mark(edit frame, camera, end, "✓", palette.good)
    some(:bounced(_) | :hit(_)) => mark(edit frame, camera, end, "✗", palette.bad)
    some(:lost | :called_off) | none => {}
  }
}

// Marks the burns that the flight will reach. There's often one just where the craft is, or where
// the flight ends, so a mark that would be in the way of either, or of a `spared` cell, goes above
// it. If that would take it out of view, it goes in the nearest free cell.
fn draw_burns(
  edit frame: Frame,
  camera: Camera,
  flight: Flight,
  forecast: Forecast,
  craft: Craft,
  spared: [Cell],
) {
  reach = if is_distant(camera) { 0.0 } else { craft_radius + camera.meters_per_dot }
  (left, top) = camera.cell_at(craft.position + vec2(-reach, reach))
  (right, bottom) = camera.cell_at(craft.position + vec2(reach, -reach))
  var taken = Set.of(spared), burns_in = Map<Cell, Int>()
  if forecast.ending is not none { _ = taken.add(camera.cell_at(forecast.last().position)) }

  for second, _ in flight.plan.burns {
    from_now = second - flight.seconds
    if from_now >= forecast.seconds() { continue }
    own = camera.cell_at(forecast.path[from_now].position)
    var cell = copy own
    while (left <= cell.0 <= right and top <= cell.1 <= bottom) or taken.has(cell) { cell.1 -= 1 }
    if is_in_view(frame, own) and not is_in_view(frame, cell) {
      cell = nearest_free_cell(frame, own, taken)
    }

    burns_in.increment(cell)
  }

  for (column, row), burns in burns_in {
    symbol = if burns == 1 { "◆" } else if burns <= 9 { "{burns}" } else { "+" }
    frame.put(column, row, symbol, palette.burn)
  }
}

fn is_in_view(frame: Frame, cell: Cell) -> Bool {
  0 <= cell.0 < frame.columns and 0 <= cell.1 < frame.rows
}

// It's `own` if the frame is so small that every cell is taken.
fn nearest_free_cell(frame: Frame, own: Cell, taken: Set<Cell>) -> Cell {
  var nearest = own, least = Int.max_value()
  for row in 0..frame.rows {
    for column in 0..frame.columns {
      (across, down) = ((column - own.0) * dots_across, (row - own.1) * dots_down)
      squared = across * across + down * down
      if squared < least and not taken.has((column, row)) {
        (nearest, least) = ((column, row), squared)
      }
    }
  }

  nearest
}

// From close up, the craft is the disc that collides, with a wedge that points at its nose. Returns
// the cells that it's drawn in.
fn draw_craft(edit frame: Frame, camera: Camera, craft: Craft) -> List<Cell> {
  if is_distant(camera) {
    eighth = full_turn / arrows.size
    arrow = arrows[(craft.heading + eighth / 2) / eighth % arrows.size]
    mark(edit frame, camera, craft.position, arrow, palette.craft)
    return [camera.cell_at(craft.position)]
  }

  nose = craft.nose()
  (x, y) = camera.dot_at(craft.position)
  reach = (craft_radius / camera.meters_per_dot).ceil().to_int_clamped()
  var dots = Dots.new(frame.columns, frame.rows)
  dots.fill((x - reach, y - reach), (x + reach, y + reach), palette.craft, (dot_x, dot_y) => {
    offset = camera.place_at(dot_x, dot_y) - camera.place_at(x, y)
    (along, across) = (nose.dot(offset), nose.cross(offset).abs())
    is_rim = offset.length() > craft_radius - 0.7 * camera.meters_per_dot
    is_wedge = along > -0.4 * craft_radius and across < 0.45 * (craft_radius - along)
    offset.length() <= craft_radius + 0.3 * camera.meters_per_dot and (is_rim or is_wedge)
  })

  dots.paint(edit frame)
  dots.used_cells()
}

// A ruler of a round length. Returns its cells and the one after, since a count of burns there
// would read as "50 m2".
fn draw_scale(edit frame: Frame, camera: Camera, row: Int) -> List<Cell> {
  meters_per_cell = camera.meters_per_dot * F64(dots_across)
  lengths = [1, 2, 5, 10, 20, 50, 100, 200, 500, 1000, 2000, 5000]
  meters = lengths.first_where(length => F64(length) >= 5.0 * meters_per_cell) else return []
  cells = (F64(meters) / meters_per_cell).round().to_int_clamped()
  ruler = "├{"─".repeat(cells - 1)}┤ {meters} m"
  frame.put(0, row, ruler, palette.faint)
  List.filled_by(ruler.char_count() + 1, column => (column, row))
}
