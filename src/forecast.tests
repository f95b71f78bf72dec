import vectors { vec2 }
import ./flights { flight_from }
import ./missions { Mission }
import ./orbit { Thruster }
import ./plan { Burn }

test "a flight that's left alone follows its forecast" (burns: [(Thruster, u8)]) {
  var flight = Flight.new(missions.all[0])
  for (thruster, wait) in burns {
    flight.fire(thruster)
    for _ in 0..wait { flight.step() }
  }

  forecast = Forecast.of(flight)
  for foreseen in forecast.path[1..] {
    expect flight.ending is none
    flight.step()
    expect flight.craft == foreseen
  }

  expect flight.ending == forecast.ending
}

test "a forecast stops at a docking" {
  start = Craft { position: vec2(-27.0, 0.0), velocity: vec2(0.06, 0.0) }
  forecast = Forecast.of(flight_from(start))
  expect forecast.ending is some(:docked(_)) and forecast.seconds() == 17
}

test "a forecast that meets nothing covers a lap, and finds its nearest pass" {
  var flight = Flight.new(missions.all[0])
  flight.fire(:up)
  forecast = Forecast.of(flight)
  expect forecast.ending is none and forecast.seconds() == lap_seconds
  expect forecast.nearest_to(vec2(-500.0, 0.0)) == lap_seconds / 2
}

test "a forecast looks a lap past the last burn, or past the cursor if that's later" {
  var flight = Flight.new(missions.all[0])
  flight.plan.put(700, Burn { turn_left: -1 })
  flight.plan.put(300, Burn { turn_left: 1 })
  for _ in 0..100 { flight.step() }
  (lead, latest) = each((0, 600), (599, 600), (600, 600), (601, 601), (10_800, 10_800))
  expect Forecast.of(flight, lead).seconds() == latest + lap_seconds
}

type Taps = Int where -6 <= it <= 6
type Lead = Int where 0 <= it <= 1100

test "a flight with any plan follows its forecast, even if the fuel runs out" (
  burns: [(u8, Taps, Taps, Taps)],
  fuel: u8,
  lead: Lead,
) {
  var flight = Flight.new(Mission { ..missions.all[each(0..missions.all.size)], fuel: fuel % 40 })
  for (second, ahead, up, turn_left) in burns {
    flight.plan.put(4 * Int(second), Burn { ahead, up, turn_left })
  }

  forecast = Forecast.of(flight, lead / 4 * 4)
  var at_cursor: Craft? = none
  for second, foreseen in forecast.path[1..] {
    expect flight.ending is none
    fired = flight.pulses.size
    var leaving = flight.craft
    flight.step()
    for pulse in flight.pulses[fired..] { leaving = leaving.after_pulse(pulse.thruster) }
    if second == lead / 4 * 4 { at_cursor = leaving }
    expect flight.craft == foreseen
  }

  expect flight.ending == forecast.ending and forecast.at_cursor == at_cursor
}
