import extra/tui
import ./missions
import ./orbit { Thruster }

// What's in the cell that shows this place.
fn run_at(flight: Flight, place: Vector) -> tui.Run {
  var frame = Frame.new((60, 20))
  draw_flight(edit frame, flight, Forecast.of(flight), 0)
  camera = Camera.following(flight.craft.position, flight.mission.berth.face, (60, 20), 0)
  (column, row) = camera.cell_at(place)
  var start = 0
  for run in frame.runs()[row] {
    if run.text.char_list().get(column - start) is some(char) {
      return tui.Run { text: "{char}", style: run.style }
    }

    start += run.text.char_count()
  }

  tui.Run { text: " " }
}

fn flight_from(start: Craft) -> Flight { Flight.new(Mission { ..missions.all[0], start }) }

test "the map shows each thing where it is" {
  flight = flight_from(Craft { position: vec2(60.0, 0.0) })
  expect run_at(flight, vec2(-24.0, 0.0)).style == palette.port
  expect run_at(flight, vec2(0.0, 0.0)).text == "⣿"
  expect run_at(flight, vec2(14.0, 18.0)).style == palette.panel
  expect run_at(flight, vec2(29.0, 0.0)).style == palette.visitor
  expect run_at(flight, vec2(60.0, 0.0)).style == palette.craft
  expect run_at(flight, vec2(45.0, 0.0)).text == " "
}

test "a distant craft is an arrow that points the way it does" {
  (heading, arrow) = each((0, "▶"), (900, "▲"), (2200, "◣"), (3500, "▶"))
  start = Craft { position: vec2(-200.0, 0.0), heading }
  expect run_at(flight_from(start), start.position).text == arrow
}

test "the forecast is dotted along its path, and marks a collision" {
  flight = flight_from(Craft { position: vec2(-60.0, 0.0), velocity: vec2(0.12, 0.0) })
  forecast = Forecast.of(flight)
  expect forecast.ending == :hit(:panel)
  expect run_at(flight, forecast.path[forecast.seconds()].position).text == "✗"

  dotted = forecast.path.count(craft => run_at(flight, craft.position).style == palette.forecast)
  expect dotted > forecast.path.size / 2
}

test "the plot has room for the whole approach, and marks its pulses" {
  var flight = Flight.new(missions.all[0])
  for thruster in [Thruster.up, :down] {
    for _ in 0..10 { flight.fire(thruster) }
    for _ in 0..2000 { flight.step() }
  }

  var frame = Frame.new((50, 20))
  draw_approach(edit frame, flight)
  rows = frame.runs().filter(row => row.any(run => run.style == palette.approach))
  expect rows.size >= 8
  for symbol in ["S", "•", "▶"] { expect frame.text().count(symbol) == 1 }
}

test "an arrow points at a distant port" {
  flight = flight_from(Craft { position: vec2(-300.0, 0.0) })
  var frame = Frame.new((60, 20))
  draw_flight(edit frame, flight, Forecast.of(flight))
  expect frame.runs()
    .any(row => row.any(run => run.text.contains("→") and run.style == palette.port))
}
