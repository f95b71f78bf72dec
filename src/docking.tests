import math { tau }
import vectors { vec2 }
import ./flight { Flight }
import ./missions
import ./orbit { Thruster, lap_seconds }

const limits = Limits { offset_cm: 100, angle_tenths: 50, closing_mm: 80 }

test "each port measures along and across its own axis" {
  expected = Reading { offset_cm: 50, angle_tenths: 30, closing_mm: 125 }
  (berth, craft) = each(
    (Berth.rear, Craft { position: vec2(-30.0, 0.5), velocity: vec2(0.125, 0.5), heading: 3570 }),
    (Berth.front, Craft { position: vec2(30.0, 0.5), velocity: vec2(-0.125, 0.5), heading: 1830 }),
    (Berth.top, Craft { position: vec2(-0.5, 9.0), velocity: vec2(0.5, -0.125), heading: 2670 }),
    (Berth.bottom, Craft { position: vec2(0.5, -9.0), velocity: vec2(0.5, 0.125), heading: 930 }),
  )
  expect Reading.of(craft, berth) == expected
}

test "rounding never brings a craft within the limits" {
  craft = Craft { position: vec2(-26.0, each(1.0001, -1.0001)), velocity: vec2(0.080001, 0.0) }
  reading = Reading.of(craft, :rear)
  expect not limits.allows_offset(reading) and not limits.allows_closing(reading)
}

test "an angle between two tenths rounds up, on either side of the axis" {
  (heading, spin, part, tenths) = each(
    (50, 2, 1, 51),
    (50, -2, 1, 50),
    (3550, -2, 1, 51),
    (3550, 2, 1, 50),
    (49, 2, whole / 2, 50),
    (0, -2, whole / 4, 1),
    (1799, 2, whole * 3 / 4, 1800),
  )
  craft = Craft { position: vec2(-26.0, 0.0), heading, spin }.after(part)
  expect Reading.of(craft, :rear).angle_tenths == tenths
}

test "a reading may be at every limit, but not past any one" {
  edge = Reading { offset_cm: 100, angle_tenths: 50, closing_mm: 80 }
  expect limits.allows(edge)
  expect not limits.allows(Reading { ..edge, offset_cm: 101 })
  expect not limits.allows(Reading { ..edge, angle_tenths: 51 })
  expect not limits.allows(Reading { ..edge, closing_mm: 81 })
}

test "a craft that scrapes the port while backing away doesn't dock, however slowly it goes" {
  berth = each(Berth.all)
  still = Craft { position: berth.face + berth.outward * 2.0, heading: berth.heading }
  backing = Craft { ..still, velocity: berth.outward * each(0.5, 0.001, 0.000999, 1e-6, 1e-12) }
  expect limits.allows(Reading.of(still, berth))
  expect not limits.allows(Reading.of(backing, berth))
}

// An exact model of what pulses add to a craft's motion. After whole quarters of a lap every sine
// and cosine is 0, 1 or -1, so it needs no floats. Speeds are in mm/s, and the height is in mm
// times the radians that the station turns in a second.
data Motion { ahead: Int = 0, up: Int = 0, height: Int = 0 }

fn Motion.add_pulse(edit self, thruster: Thruster, quarters_ago: Int) {
  (ahead, up) = match thruster {
    :ahead => (10, 0)
    :back => (-10, 0)
    :up => (0, 10)
    :down => (0, -10)
    :turn_left | :turn_right => (0, 0)
  }

  (cosine, sine) = [(1, 0), (0, 1), (-1, 0), (0, -1)][quarters_ago % 4]
  @ahead += (4 * cosine - 3) * ahead - 2 * sine * up
  @up += 2 * sine * ahead + cosine * up
  @height += 2 * (1 - cosine) * ahead + sine * up
}

// For a flight that has fired only at whole quarters of a lap, and is at one now.
fn expect_exact_reading(flight: Flight) {
  var motion = Motion {}
  for pulse in flight.pulses {
    motion.add_pulse(pulse.thruster, (flight.seconds - pulse.second) * 4 / lap_seconds)
  }

  // Every mission starts with no speed along its port's axis.
  berth = flight.mission.berth
  reading = Reading.of(flight.craft, berth)
  expect reading.closing_mm == match berth {
    :rear => motion.ahead
    :front => -motion.ahead
    :top => -motion.up
    :bottom => motion.up
  }

  expect reading.is_backing_away == (reading.closing_mm < 0)

  // Those for the rear and front ports also start on that axis.
  if berth is :rear | :front {
    offset_cm = F64(motion.height.abs()) * F64(lap_seconds) / tau / 10.0
    expect F64(reading.offset_cm) == offset_cm.ceil()
  }
}

type Taps = Int where 1 <= it <= 12
type Move = fire(Thruster, Taps) | coast_quarter_lap

test "readings are exact, whatever the order of pulses and coasts" (moves: [Move]) {
  var flight = Flight.new(missions.all[each(0..missions.all.size)])
  for move in moves {
    match move {
      :fire(thruster, taps) => for _ in 0..taps { flight.fire(thruster) }
      :coast_quarter_lap => for _ in 0..lap_seconds / 4 { flight.step() }
    }

    if flight.ending is not none { return }
    expect_exact_reading(flight)
  }
}

// A float's error grows with the size of the path and the time flown.
test "readings are still exact after the longest coasts" {
  (mission, thruster, taps, laps) = each(
    (0, Thruster.up, 25, 100),
    (1, Thruster.back, 7, 1),
    (2, Thruster.down, 12, 1),
    (4, Thruster.up, 12, 1),
    (5, Thruster.ahead, 8, 1),
  )
  var flight = Flight.new(missions.all[mission])
  for _ in 0..taps { flight.fire(thruster) }
  for _ in 0..laps * 4 {
    for _ in 0..lap_seconds / 4 { flight.step() }
    expect flight.ending is none
    expect_exact_reading(flight)
  }
}

// Pulses a second apart that all but cancel. The true speeds are 2.6e-5, 3e-8 and 1e-10 mm/s.
test "the least real closing speed still rounds up, and the least retreat still counts" {
  burns: List<List<(Thruster, Int)>> = [
    [(:back, 1), (:ahead, 1)],
    [(:up, 1), (:down, 2), (:up, 1)],
    [(:ahead, 1), (:back, 3), (:ahead, 3), (:back, 1)],
  ]
  var craft = missions.all[0].start
  for (thruster, taps) in burns[each(0..burns.size)] {
    craft = craft.after_second()
    for _ in 0..taps { craft = craft.after_pulse(thruster) }
  }

  expect Reading.of(craft, :rear).closing_mm == 1

  // The front port faces the other way.
  expect Reading.of(craft, :front).closing_mm == 0 and Reading.of(craft, :front).is_backing_away
}
