import vectors { vec2 }
import ./missions { Mission }
import ./orbit { Thruster }

test "a flight that's left alone follows its forecast" (burns: [(Thruster, u8)]) {
  var flight = Flight.new(missions.all[0])
  for (thruster, wait) in burns {
    flight.fire(thruster)
    for _ in 0..wait { flight.step() }
  }

  forecast = Forecast.of(flight)
  for foreseen in forecast.path[1..] {
    expect flight.ending is none
    flight.step()
    expect flight.craft == foreseen
  }

  expect flight.ending == forecast.ending
}

test "a forecast stops at a docking" {
  start = Craft { position: vec2(-27.0, 0.0), velocity: vec2(0.06, 0.0) }
  forecast = Forecast.of(Flight.new(Mission { ..missions.all[0], start }))
  expect forecast.ending is some(:docked(_)) and forecast.seconds() == 17
}

test "a forecast that meets nothing covers a lap, and finds its nearest pass" {
  var flight = Flight.new(missions.all[0])
  flight.fire(:up)
  forecast = Forecast.of(flight)
  expect forecast.ending is none and forecast.seconds() == lap_seconds
  expect forecast.nearest_to(vec2(-500.0, 0.0)) == lap_seconds / 2
}
