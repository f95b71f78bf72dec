import ./flights { fire_each, flight_from, signed_taps }
import ./frames { Glyph, glyphs_of }
import ./missions
import ./orbit { Thruster, lap_seconds }
import ./plan { Burn }

const cells = (60, 20)

type Taps = Int where -20 <= it <= 20

// From the map on the smallest terminal up.
type Columns = Size where 45 <= it <= 100
type Rows = Size where 11 <= it <= 40

// The map of a flight, with the planner's cursor this many seconds ahead.
fn map_of(flight: Flight, lead: Size = 0) -> Frame {
  var frame = Frame.new(cells)
  draw_flight(edit frame, flight, Forecast.of(flight, lead))
  frame
}

fn camera_on(flight: Flight, zoom: Zoom = 0) -> Camera {
  Camera.following(flight.craft.position, flight.mission.berth.face, cells, zoom)
}

// What's in the cell that shows this place, unless it's blank.
fn glyph_at(flight: Flight, place: Vector) -> Glyph? {
  glyphs_of(map_of(flight)).get(camera_on(flight).cell_at(place))
}

fn cells_with(symbol: Char, frame: Frame) -> List<Cell> {
  glyphs_of(frame).filter_map((cell, glyph) => if glyph.char == symbol { cell } else { none })
}

type Dot = (Int, Int)

// A frame, read back. `dots` are those in one style, and `covered` has the cells that show
// something else.
data Picture { dots: Set<Dot> = Set(), covered: Set<Cell> = Set() }

// Unicode's order for the dots of a Braille pattern, from its lowest bit.
const braille_order = [(0, 0), (0, 1), (0, 2), (1, 0), (1, 1), (1, 2), (0, 3), (1, 3)]

fn Picture.of(frame: Frame, style: Style) -> Picture {
  var picture = Picture {}
  for (column, row), glyph in glyphs_of(frame) {
    if glyph.style == style and glyph.char is '⠁'..='⣿' {
      for bit, (x, y) in braille_order {
        if (Int(glyph.char) >> bit) % 2 == 1 { picture.dots.add((column * 2 + x, row * 4 + y)) }
      }
    } else {
      picture.covered.add((column, row))
    }
  }

  picture
}

fn Picture.can_show(self, dot: Dot) -> Bool {
  0 <= dot.0 < cells.0 * 2 and 0 <= dot.1 < cells.1 * 4 and not @covered.has((dot.0 / 2, dot.1 / 4))
}

// Whether every dot this near to one passes a test.
fn all_around(dot: Dot, reach: Int, passes: fn(Dot) -> Bool) -> Bool {
  for x in dot.0 - reach..=dot.0 + reach {
    for y in dot.1 - reach..=dot.1 + reach {
      if not passes((x, y)) { return false }
    }
  }

  true
}

// Each place that the craft is at until a lap after its last burn. It's flown, and not forecast.
fn places_ahead(start: Flight) -> List<Vector> {
  var flight = copy start, places: List<Vector> = [start.craft.position]
  last_burn = start.plan.burns.keys().max() else start.seconds
  while flight.ending is none and flight.seconds < last_burn + lap_seconds {
    flight.step()
    places.push(flight.craft.position)
  }

  places
}

// Returns how many dots the forecast has.
fn expect_true_forecast(flight: Flight, zoom: Zoom) -> Int {
  var frame = Frame.new(cells), bare = Frame.new(cells)
  forecast = Forecast.of(flight)
  draw_flight(edit frame, flight, forecast, zoom)
  draw_flight(edit bare, flight, Forecast { ..forecast, path: [flight.craft], ending: none }, zoom)
  picture = Picture.of(frame, palette.forecast)
  camera = camera_on(flight, zoom)
  path = places_ahead(flight).map(place => camera.dot_at(place))

  // No dot is off the path. A cell has one style, so a guide or the trail may lend it some dots.
  lent = Picture.of(bare, palette.guide).dots.union(Picture.of(bare, palette.trail).dots)
  on_path = Set.of(path)
  expect Picture.of(bare, palette.forecast).dots.is_empty()
  for dot in picture.dots { expect on_path.has(dot) or lent.has(dot) }

  // No place on it is more than three dots from one, or from the craft, unless that can't be seen.
  for dot in on_path {
    expect not all_around(dot, 3, near => {
      picture.can_show(near) and not picture.dots.has(near) and near != path[0]
    })
  }

  picture.dots.size
}

// Draws a forecast that goes from the craft to one cell, has a burn there, and ends in another.
fn expect_marked(craft: Craft, size: (Size, Size), zoom: Zoom, burn: Cell, end: Cell) {
  var flight = flight_from(craft), bare = Frame.new(size), marked = Frame.new(size)
  camera = Camera.following(craft.position, flight.mission.berth.face, size, zoom)
  path =
    [burn, end].map(((column, row)) => Craft { position: camera.place_at(2 * column, 4 * row) })
  forecast = Forecast { path: [craft] + path, ending: :hit(:panel), cursor: 0, at_cursor: craft }
  draw_flight(edit bare, flight, forecast, zoom)
  flight.plan.put(1, Burn { up: 1 })
  draw_flight(edit marked, flight, forecast, zoom)

  // The mark is the only change, and takes nothing from the craft, the ending or the scale.
  (before, after) = (glyphs_of(bare), glyphs_of(marked))
  changes = after.entry_list().filter(cell => before.get(cell.key) != cell.value)
  expect changes.map(cell => cell.value.char) == ['◆']
  expect before.all((cell, _) => after.has(cell))
  mark = changes[0].key
  expect before.get(mark)?.style != palette.craft and mark != end
  (scale, _) = bare.text().lines()[size.1 - 2].cut('m')
  expect marked.text().lines()[size.1 - 2].starts_with("{scale}m") and scale.contains("┤")

  // It's in the burn's own cell if those are clear of it, and else just far enough to pass them.
  radius = craft_radius / camera.meters_per_dot
  from_craft = (path[0].position - craft.position).length() / camera.meters_per_dot
  is_clear = from_craft > 1.5 * radius + 6.0 and burn != end and burn.1 != size.1 - 2
  moved = vec2(F64(2 * (mark.0 - burn.0)), F64(4 * (mark.1 - burn.1))).length()
  expect moved <= if is_clear { 0.0 } else { 2.0 * radius + 14.0 }
}

// How many burns the marks stand for, at least. A + stands for ten or more.
fn burns_marked(frame: Frame) -> Int {
  glyphs_of(frame).values().sum(glyph => {
    Glyph { char, style } = glyph
    if style != palette.burn { 0 } else if char == '◆' { 1 } else { char.to_digit(10) else 10 }
  })
}

test "the map shows each thing where it is" {
  flight = flight_from(Craft { position: vec2(60.0, 0.0) })
  expect glyph_at(flight, vec2(-24.0, 0.0))?.style == palette.port
  expect glyph_at(flight, vec2(0.0, 0.0))?.char == '⣿'
  expect glyph_at(flight, vec2(14.0, 18.0))?.style == palette.panel
  expect glyph_at(flight, vec2(29.0, 0.0))?.style == palette.visitor
  expect glyph_at(flight, vec2(60.0, 0.0))?.style == palette.craft
  expect glyph_at(flight, vec2(45.0, 0.0)) is none
}

test "a distant craft is an arrow that points the way it does" {
  (heading, arrow) = each((0, '▶'), (900, '▲'), (2200, '◣'), (3500, '▶'))
  start = Craft { position: vec2(-200.0, 0.0), heading }
  expect glyph_at(flight_from(start), start.position)?.char == arrow
}

test "the forecast is dotted along its path, and marks a collision" {
  flight = flight_from(Craft { position: vec2(-60.0, 0.0), velocity: vec2(0.12, 0.0) })
  forecast = Forecast.of(flight)
  expect forecast.ending == :hit(:panel)
  expect glyph_at(flight, forecast.path[forecast.seconds()].position)?.char == '✗'

  (glyphs, camera) = (glyphs_of(map_of(flight)), camera_on(flight))
  styles = forecast.path.map(craft => glyphs.get(camera.cell_at(craft.position))?.style)
  dotted = styles.count(style => style == palette.forecast)
  expect dotted > forecast.path.size / 2
  expect expect_true_forecast(flight, 0) >= 15
}

test "a forecast that goes around a whole lap is dotted to its end, and isn't a solid line" {
  flight = flight_from(Craft { position: vec2(-200.0, 0.0), velocity: vec2(0.0, -0.03) })
  camera = camera_on(flight)

  // The loop is an ellipse of 105 by 53 m, so it's 255 m around.
  expected = 255.0 / (3.0 * camera.meters_per_dot)
  expect (F64(expect_true_forecast(flight, 0)) - expected).abs() <= 2.0
}

test "any forecast is dotted all along the path that's flown, and nowhere else" (
  ahead: Taps,
  up: Taps,
  wait: u8,
  zoom: Zoom,
) {
  var flight = Flight.new(missions.all[each(0..missions.all.size)])
  fire_each(edit flight, signed_taps(ahead: ahead))
  for _ in 0..wait { flight.step() }
  fire_each(edit flight, signed_taps(up: up))
  _ = expect_true_forecast(flight, zoom)
}

test "the end of a forecast has a tick for a docking and a cross for a bounce" {
  (speed, symbol) = each((0.1, '✓'), (0.2, '✗'))
  flight = flight_from(Craft { position: vec2(-34.0, 0.0), velocity: vec2(speed, 0.0) })
  places = places_ahead(flight)
  expect glyph_at(flight, places[places.size - 1])?.char == symbol
}

test "the plot has room for the whole approach, and marks its pulses" {
  var flight = Flight.new(missions.all[0])
  for thruster in [Thruster.up, :down] {
    for _ in 0..10 { flight.fire(thruster) }
    for _ in 0..2000 { flight.step() }
  }

  var frame = Frame.new((50, 20))
  draw_approach(edit frame, flight)
  rows = frame.runs().filter(row => row.any(run => run.style == palette.approach))
  expect rows.size >= 8
  for symbol in ["S", "•", "▶"] { expect frame.text().count(symbol) == 1 }
}

test "an arrow points at a distant port" {
  flight = flight_from(Craft { position: vec2(-300.0, 0.0) })
  expect glyphs_of(map_of(flight)).values().has(Glyph { char: '→', style: palette.port })
}

test "the plot of any approach has the whole path that was flown, and nothing else" (
  legs: [(Thruster, Taps, u8)],
) {
  var flight = Flight.new(missions.all[each(0..missions.all.size)])
  var places: List<Vector> = [flight.craft.position]
  for (thruster, taps, wait) in legs.first_items(6) {
    for _ in 0..taps.abs() { flight.fire(thruster) }
    for _ in 0..4 * Int(wait) {
      flight.step()
      places.push(flight.craft.position)
    }
  }

  var frame = Frame.new(cells)
  draw_approach(edit frame, flight)
  picture = Picture.of(frame, palette.approach)
  camera =
    Camera.fitting(flight.track + [flight.craft.position, flight.mission.berth.face], cells, 0.85)
  on_path = Set.of(places.map(place => camera.dot_at(place)))

  // The plot joins points of the track with straight lines, so it may be a dot or two to one side.
  for dot in picture.dots { expect not all_around(dot, 2, near => not on_path.has(near)) }
  for dot in on_path {
    expect 0 <= dot.0 < cells.0 * 2 and 0 <= dot.1 < cells.1 * 4
    expect not all_around(dot, 1, near => picture.can_show(near) and not picture.dots.has(near))
  }
}

test "any plan is dotted all along the path that's flown, and nowhere else" (
  burns: [(u8, Taps, Taps)],
  zoom: Zoom,
) {
  var flight = Flight.new(missions.all[each(0..missions.all.size)])
  for (second, ahead, up) in burns.first_items(3) {
    flight.plan.put(8 * Int(second), Burn { ahead: ahead / 4, up: up / 4 })
  }

  _ = expect_true_forecast(flight, zoom)
}

test "each burn that will be reached is marked where it fires" {
  var flight = flight_from(Craft { position: vec2(-200.0, 0.0), velocity: vec2(0.0, -0.05) })
  for _ in 0..100 { flight.step() }
  for second in [600, 1500, 2400] { flight.plan.put(second, Burn { up: 1 }) }
  camera = camera_on(flight)
  marks = cells_with('◆', map_of(flight))

  for _ in 0..3000 { flight.step() }
  expect marks.size == 3
  for pulse in flight.pulses { expect marks.has(camera.cell_at(pulse.position)) }
}

test "a burn's mark hides neither the craft nor the ending, and one that's too late has none" {
  var flight = Flight.new(missions.all[1])
  flight.plan.put(540, Burn { ahead: -1 })
  flight.plan.put(1450, Burn { ahead: -1 })
  flight.plan.put(4570, Burn { ahead: 3 })
  flight.plan.put(5442, Burn { turn_left: 1 })  // It docks at this second.
  expect cells_with('◆', map_of(flight)).size == 1

  flight.plan.put(5441, Burn { turn_left: 1 })
  ([craft], [end]) =
    (cells_with('▶', map_of(flight)), cells_with('✓', map_of(flight))) else panic("one is hidden")
  expect cells_with('◆', map_of(flight)).has((end.0, end.1 - 1))

  // The first two are that close.
  expect cells_with('2', map_of(flight)).has((craft.0, craft.1 - 1))
}

test "burns in one cell are marked by how many they are" {
  (burns, symbol) = each((1, '◆'), (2, '2'), (9, '9'), (10, '+'))
  var flight = Flight.new(missions.all[1])
  for second in 0..burns { flight.plan.put(second, Burn { turn_left: 1 }) }
  marks = glyphs_of(map_of(flight)).values().filter(glyph => glyph.style == palette.burn)
  expect marks.map(glyph => glyph.char) == [symbol]
}

test "a burn's mark leaves all of a craft that's seen from close up" {
  var flight = flight_from(Craft { position: vec2(-30.0, 0.0) })
  bare = map_of(flight)
  flight.plan.put(0, Burn { turn_left: 1 })
  marked = map_of(flight)
  expect marked.text().count("◆") == 1 and Picture.of(bare, palette.craft).dots.size > 20
  expect Picture.of(marked, palette.craft).dots == Picture.of(bare, palette.craft).dots
}

test "the craft is drawn where it will be at the cursor, and pointing as it will" {
  var flight = Flight.new(missions.all[1])
  flight.plan.put(0, Burn { up: -3, turn_left: 1 })
  (lead, arrow) = each((0, '▶'), (450, '▲'), (900, '◀'), (6750, '▼'))
  found = cells_with(arrow, map_of(flight, lead))

  for _ in 0..lead { flight.step() }
  camera = camera_on(flight)
  expect found == [camera.cell_at(flight.craft.position)]
}

test "a burn anywhere in the map is marked close by, at any zoom and size" (
  size: (Columns, Rows),
  zoom: Zoom,
  gap: u8,
  column: u8,
  end_rise: u8,
) {
  craft = Craft { position: vec2(-26.1 - F64(gap).powi(2) / 100.0, 0.0) }
  for row in 0..size.1 {
    burn = (column % size.0, row)
    expect_marked(craft, size, zoom, burn, (burn.0, row - end_rise % 3))
  }
}

test "a burn under a craft that fills the map is marked, whatever the map's shape" {
  size = each((45, 11), (45, 23), (49, 17), (45, 60), (160, 11))
  craft = Craft { position: vec2(-26.1, 0.0), heading: each(0, 450) }
  for row in [0, size.1 / 2, size.1 - 2, size.1 - 1] {
    for column in [0, size.0 / 2, size.0 - 1] {
      expect_marked(craft, size, 4, (column, row), (column, row))
    }
  }
}

test "every burn that's flown within the map's view is counted in a mark" (
  size: (Columns, Rows),
  seconds: [u8],
  cursor: u8,
) {
  // The burns and the cursor count back from the second at which it docks.
  var flight = Flight.new(missions.all[0])
  flight.plan.put(0, Burn { ahead: 9, up: -4 })
  for early in seconds.first_items(8) { flight.plan.put(354 - Int(early), Burn { turn_left: 1 }) }
  lead = 354 - Int(cursor)
  forecast = Forecast.of(flight, lead)
  var flown = copy flight
  for _ in 0..354 { flown.step() }
  places = Map.of(flown.pulses, pulse => (pulse.second, pulse.position)).values()

  for zoom in [-8, 0, 2, 3, 4] {
    var frame = Frame.new(size)
    draw_flight(edit frame, flight, forecast, zoom)
    camera = Camera.following(forecast.path[lead].position, flight.mission.berth.face, size, zoom)
    in_view = places.count(place => {
      (column, row) = camera.cell_at(place)
      0 <= column < size.0 and 0 <= row < size.1
    })

    expect in_view <= burns_marked(frame) <= places.size
  }
}
