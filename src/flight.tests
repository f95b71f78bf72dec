import vectors { vec2 }
import ./flights { fire_each, flight_from, signed_taps }
import ./missions

fn Flight.coast(edit self, seconds: Int) {
  for _ in 0..seconds { @step() }
}

fn ending_from(start: Craft) -> Ending? {
  var flight = flight_from(start)
  flight.coast(20_000)
  flight.ending
}

const gentle = Craft { position: vec2(-27.0, 0.0), velocity: vec2(0.05, 0.0) }

test "a gentle, centered and straight approach docks" {
  expect ending_from(gentle) is some(:docked(_))
}

test "an approach that's off center, crooked or fast bounces" {
  start = each(
    Craft { ..gentle, position: vec2(-27.0, 1.3) },
    Craft { ..gentle, heading: 101 },
    Craft { ..gentle, heading: 1800 },
    Craft { ..gentle, velocity: vec2(0.13, 0.0) },
  )
  expect ending_from(start) is some(:bounced(_))
}

test "a perfect approach to the wrong port is a collision" {
  start = Craft { position: vec2(0.0, 7.5), velocity: vec2(0.0, -0.05), heading: 2700 }
  expect ending_from(start) == :hit(:hull)
}

test "thrusting straight at the port misses it, at any speed that could dock" {
  var flight = Flight.new(missions.all[0])
  for _ in 0..each(1..=12) { flight.fire(:ahead) }
  flight.coast(100_000)
  expect flight.ending is some(:hit(_) | :lost)
}

test "a craft in a higher orbit is lost behind the station" {
  expect ending_from(Craft.circling_at(vec2(0.0, 100.0))) == :lost
}

test "an empty tank fires nothing, and the craft can still coast in" {
  var flight = Flight.new(Mission { ..missions.all[0], start: gentle, fuel: 2 })
  for _ in 0..50 { flight.fire(:ahead) }
  expect flight.fuel == 0 and flight.pulses.size == 2
  expect flight.craft.velocity.x.is_near(0.07, 1e-12)
  flight.coast(100)
  expect flight.ending is some(:docked(_))
}

test "nothing changes once a mission is over" {
  var flight = flight_from(gentle)
  flight.coast(100)
  docked = copy flight
  flight.fire(each(Thruster.all))
  flight.step()
  flight.call_off()
  expect flight == docked
}

test "the track and the speeds follow the craft, and don't grow while it's still" {
  var still = Flight.new(missions.all[0]), moving = flight_from(gentle)
  still.coast(1000)
  moving.coast(1000)
  expect still.track == [still.craft.position] and still.speeds == [Speed { second: 0, mm: 0 }]
  expect moving.track[0] == gentle.position and moving.speeds[0] == Speed { second: 0, mm: 50 }
  expect (moving.track[moving.track.size - 1] - moving.craft.position).length() < 0.3
}

test "a burn fires as the clock leaves its second, in the order of the keys, and only once" {
  var flight = Flight.new(missions.all[0])
  flight.plan.put(10, Burn { ahead: -2, up: 1, turn_left: -1 })
  flight.coast(10)
  expect flight.fuel == 80 and flight.plan.burns.size == 1
  flight.step()
  expect flight.fuel == 76 and flight.plan.burns.is_empty()
  flight.coast(10)
  expect flight.pulses.map(pulse => (pulse.second, pulse.thruster))
    == [(10, :back), (10, :back), (10, :up), (10, :turn_right)]
}

test "a tap leaves the plan alone, and the plan's last pulses then fire nothing" {
  var flight = Flight.new(Mission { ..missions.all[0], fuel: 4 })
  flight.plan.put(0, Burn { ahead: 1, up: -1, turn_left: 1 })
  flight.plan.put(5, Burn { up: 1 })
  for _ in 0..2 { flight.fire(:back) }
  expect flight.plan.burns.size == 2
  flight.coast(6)
  expect flight.pulses.map(pulse => pulse.thruster) == [:back, :back, :ahead, :down]
  expect flight.fuel == 0 and flight.plan.burns.is_empty()
}

test "a burn that the flight doesn't reach never fires" {
  var flight = flight_from(gentle)
  flight.plan.put(each(21, 22), Burn { up: 1 })
  flight.coast(100)
  expect flight.ending is some(:docked(_)) and flight.seconds == 21 and flight.fuel == 80
}

type Taps = Int where -15 <= it <= 15

test "a plan flies as the same pulses do by hand" (burns: [(u8, Taps, Taps, Taps)]) {
  var planned = Flight.new(missions.all[each(0..missions.all.size)])
  var by_hand = copy planned, second = 0
  for (wait, ahead, up, turn_left) in burns {
    planned.plan.put(second, Burn { ahead, up, turn_left })
    fire_each(edit by_hand, signed_taps(ahead, up, turn_left))
    by_hand.coast(Int(wait) + 1)
    second += Int(wait) + 1
  }

  planned.coast(second)
  expect planned.ending is not none or planned.plan.burns.is_empty()
  planned.plan = Plan.new()
  expect planned == by_hand
}
