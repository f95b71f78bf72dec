import vectors { vec2 }
import ./flights { flight_from }
import ./missions
import ./orbit { Craft }

// How long a craft that's at rest this far ahead flies in one real second.
fn seconds_flown(take pace: Pace, ahead: F64) -> Int {
  var flight = flight_from(Craft { position: vec2(ahead, 0.0) })
  for _ in 0..20 { pace.advance(edit flight) }
  flight.seconds
}

test "the clock runs at the chosen speed, and not at all while it's paused" {
  gear: Gear = each(0..speeds.size)
  expect seconds_flown(Pace { gear, is_paused: false }, -60.0) == speeds[gear]
  expect seconds_flown(Pace { gear, is_paused: true }, -60.0) == 0
}

test "the clock slows down 30 m from the port and again at 5 m, but doesn't speed up there" {
  expect seconds_flown(Pace { gear: 6, is_paused: false }, -56.1) == 200
  expect seconds_flown(Pace { gear: 6, is_paused: false }, -55.9) == 50
  expect seconds_flown(Pace { gear: 6, is_paused: false }, -31.1) == 50
  expect seconds_flown(Pace { gear: 6, is_paused: false }, -30.9) == 10
  expect seconds_flown(Pace { gear: 0, is_paused: false }, -30.9) == 1
}

test "the speeds stop at each end" {
  var pace = Pace { is_paused: false }
  for _ in 0..20 { pace.speed_up() }
  expect seconds_flown(pace, -60.0) == 200
  for _ in 0..20 { pace.slow_down(Flight.new(missions.all[0])) }
  expect seconds_flown(pace, -60.0) == 1
}
