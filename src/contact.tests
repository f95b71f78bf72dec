// Flights that touch something, against a slow model that shares no motion or geometry with the
// game.
import math { tau }
import random
import vectors { vec2 }
import ./flight { Flight }
import ./forecast { Forecast }
import ./missions { Mission }
import ./orbit { Craft, Vector }
import ./station { Obstacle, Rectangle }

data Motion { position: Vector, velocity: Vector }

// Hill's equations, summed as a power series. It's good for a few seconds, forward or back.
fn Motion.after(self, seconds: F64) -> Motion {
  rate = tau / (92.0 * 60.0)
  var sum = self, term = self
  for order in 1..=6 {
    pull =
      term.velocity.perpendicular() * (2.0 * rate) + vec2(0.0, 3.0 * rate * rate * term.position.y)
    share = seconds / F64(order)
    term = Motion { position: term.velocity * share, velocity: pull * share }
    sum = Motion { position: sum.position + term.position, velocity: sum.velocity + term.velocity }
  }

  sum
}

// From the craft's rim to a shape, in meters. It's negative where they overlap.
fn gap(shape: Rectangle, position: Vector) -> F64 {
  nearest = position.max(shape.center - shape.half).min(shape.center + shape.half)
  (position - nearest).length() - 2.0
}

fn shapes_of(mission: Mission) -> List<Rectangle> {
  mission.obstacles.map(obstacle => obstacle.shape) + [mission.berth.collar()]
}

const seconds_flown = 3
const slices = 250

// When a craft first touches a shape. A graze is within 1 mm of being a touch or a miss, and so may
// count as either. It's given the earliest time at which it could.
data Meeting { seconds: F64, is_graze: Bool }

fn meeting(shape: Rectangle, start: Motion) -> Meeting? {
  if gap(shape, start.position) > (start.velocity.length() + 0.1) * F64(seconds_flown) {
    return none
  }

  var graze: Meeting? = none, least = F64.infinity()
  for slice in 1..=seconds_flown * slices {
    var early = F64(slice - 1) / F64(slices), late = F64(slice) / F64(slices)
    now = gap(shape, start.after(late).position)
    least = min(least, now)
    if least >= 0.001 { continue }
    first = graze else Meeting { seconds: early, is_graze: true }
    graze = first
    if now > max(least, 0.0) { break }  // It's clear and drawing away.
    if now > -0.001 { continue }

    early = first.seconds
    for _ in 0..50 {
      middle = (early + late) / 2.0
      if gap(shape, start.after(middle).position) <= 0.0 { late = middle } else { early = middle }
    }

    return Meeting { seconds: late, is_graze: false }
  }

  graze
}

// Whether a reading is this amount rounded up, as nearly as the model can tell.
fn reads_as(reading: Int, amount: F64) -> Bool {
  amount - 1e-6 <= F64(reading) < amount + 1.0 + 1e-6
}

// Flies a craft that would be moving like this after `lead` seconds, and has the flight and its
// forecast end as the model does.
fn expect_as_modeled(scene: Mission, aim: Motion, lead: F64, heading: Int = 0, spin: Int = 0) {
  start = aim.after(-lead)
  if shapes_of(scene).any(shape => gap(shape, start.position) <= 0.0) { return }
  craft = Craft { position: start.position, velocity: start.velocity, heading, spin }
  var flight = Flight.new(Mission { ..scene, start: craft })
  before = copy flight
  for _ in 0..seconds_flown { flight.step() }
  meetings = shapes_of(scene).filter_map(shape => meeting(shape, start))
  match meetings.min_by(met => met.seconds) {
    none => expect flight.ending is none
    some(Meeting { is_graze: true, .. }) => {}
    some(Meeting { seconds, .. }) => {
      expect flight.seconds == seconds.ceil().to_int()
      expect_contact(flight, start.after(seconds), F64(heading) + F64(spin) * seconds)
    }
  }

  if flight.ending is not none {
    forecast = Forecast.of(before)
    expect forecast.ending == flight.ending and forecast.path.last() == flight.craft
  }
}

// `heading` is in tenths of a degree.
fn expect_contact(flight: Flight, touch: Motion, heading: F64) {
  (berth, limits) = (flight.mission.berth, flight.mission.limits)
  expect (flight.craft.position - touch.position).length() < 1e-8
  expect reads_as(flight.speed().mm, touch.velocity.length() * 1000.0)
  expect flight.speeds.last()?.mm == flight.speed().mm

  hit = flight.mission.obstacles.first_where(obstacle => gap(obstacle.shape, touch.position) < 1e-9)
  if hit is some(obstacle) {
    expect flight.ending == :hit(obstacle.kind)
    return
  }

  some(:docked(reading) | :bounced(reading)) = flight.ending else panic("it missed the port")
  turn = heading - F64(berth.heading)
  offset = berth.outward.cross(touch.position - berth.face).abs() * 100.0
  angle = (turn - (turn / 3600.0).round() * 3600.0).abs()
  closing = -berth.outward.dot(touch.velocity) * 1000.0
  is_backing_away = closing < -2e-12 * F64(flight.seconds + 10)  // NOTES.md gives this allowance.
  expect reads_as(reading.offset_cm, offset) and reads_as(reading.angle_tenths, angle)
  expect reads_as(reading.closing_mm, closing) and reading.is_backing_away == is_backing_away
  expect (flight.ending is some(:docked(_)))
    == (offset <= F64(limits.offset_cm)
      and angle <= F64(limits.angle_tenths)
      and closing <= F64(limits.closing_mm)
      and not is_backing_away)
}

// Generated numbers lean toward round ones, which would tie, so these tests draw from a seed.
fn between(edit rng: random.Rng, low: F64, high: F64) -> F64 { low + (high - low) * rng.float() }

// A place where a craft just touches a side or a corner of something, and the way out from there.
fn any_touch(edit rng: random.Rng, mission: Mission) -> (Vector, Vector) {
  shapes = shapes_of(mission)
  shape = shapes[rng.below(shapes.size)]
  bearing = between(edit rng, 0.0, tau)
  outside = vec2(bearing.cos(), bearing.sin()) * 2.0
  on_square = outside.map(part => part.clamp(-1.0, 1.0))
  outward = (outside - on_square).normalize_or_zero()
  (shape.center + shape.half.times(on_square) + outward * 2.0, outward)
}

test "a craft that's sliding and spinning is judged as it first touches its port" (seed: u64) {
  var rng = random.new(seed)
  for mission in missions.all {
    (berth, limits) = (mission.berth, mission.limits)
    (outward, across) = (berth.outward, berth.outward.perpendicular())
    aside = between(edit rng, -1.2, 1.2) * F64(limits.offset_cm) / 100.0
    inward = between(edit rng, 0.1, 1.2) * F64(limits.closing_mm) / 1000.0
    aim = Motion {
      position: berth.face + outward * 2.0 + across * aside,
      velocity: across * between(edit rng, -0.5, 0.5) - outward * inward,
    }

    heading = (berth.heading + rng.below(301) - 150).floor_mod(3600)
    expect_as_modeled(mission, aim, between(edit rng, 0.0, 2.0), heading, rng.below(321) - 160)
  }
}

test "a craft that isn't spinning docks at just the limit on its angle" {
  mission = missions.all[each(0..missions.all.size)]
  berth = mission.berth
  aim = Motion { position: berth.face + berth.outward * 2.0, velocity: berth.outward * -0.05 }
  heading = (berth.heading + each(-1, 1) * mission.limits.angle_tenths).floor_mod(3600)
  expect_as_modeled(mission, aim, 0.7, heading)
}

test "a craft that flies into anything stops where it first touches" (seed: u64) {
  var rng = random.new(seed)
  for mission in missions.all {
    (position, outward) = any_touch(edit rng, mission)
    aim = Motion { position, velocity: outward * between(edit rng, -1.0, -0.01) }
    expect_as_modeled(mission, aim, between(edit rng, 0.0, 2.0))
  }
}

test "a craft that flies square into the side of its port isn't backing away" {
  aim = Motion { position: vec2(-23.0, 3.5), velocity: vec2(0.0, F64(each(1..=20)) / -20.0) }
  expect_as_modeled(Mission { ..missions.all[0], obstacles: [] }, aim, 0.7)
}

// No mission's craft can reach 4 m/s, so this is well past any that a player could fly.
const top_speed = 10.0

fn expect_skim_as_modeled(seed: u64) {
  var rng = random.new(seed)
  for mission in missions.all {
    (position, outward) = any_touch(edit rng, mission)
    depth = [0.00101, -0.00101, between(edit rng, -0.05, 0.05)][rng.below(3)]
    aim = Motion {
      position: position - outward * depth,
      velocity: outward.perpendicular() * (between(edit rng, -1.0, 1.0).powi(3) * top_speed),
    }

    expect_as_modeled(mission, aim, between(edit rng, 0.0, 2.0))
  }
}

test "a craft that skims anything touches it if it goes 1 mm in, and not if it stays 1 mm clear" (
  seed: u64,
) {
  expect_skim_as_modeled(seed)
}

fn expect_any_course_as_modeled(seed: u64) {
  var rng = random.new(seed)
  for mission in missions.all {
    (position, _) = any_touch(edit rng, mission)
    course = between(edit rng, 0.0, tau)
    velocity = vec2(course.cos(), course.sin()) * between(edit rng, 0.0, top_speed)
    expect_as_modeled(mission, Motion { position, velocity }, between(edit rng, 0.0, 2.0))
  }
}

test "a craft on any course and at any speed ends at the first thing that it touches" (seed: u64) {
  expect_any_course_as_modeled(seed)
}

test "a graze may end a flight, though a deeper touch would follow" {
  expect_any_course_as_modeled(each(4090955912662977326, 476255130889))
  expect_skim_as_modeled(815974)
}

test "touching the port and something else at once is a collision, and else the first decides" {
  behind_face = each(0.0, -1e-6, 1e-6)
  shape = Rectangle { center: vec2(-23.0 + behind_face, 0.0), half: vec2(1.0, 5.0) }
  start = Craft { position: vec2(-26.05, 0.0), velocity: vec2(0.1, 0.0) }
  obstacles: List<Obstacle> = [Obstacle { kind: :visitor, shape }]
  var flight = Flight.new(Mission { ..missions.all[0], start, obstacles })
  flight.step()
  expect (flight.ending == :hit(:visitor)) == (behind_face <= 0.0)
  expect (flight.ending is some(:docked(_))) == (behind_face > 0.0)
}
