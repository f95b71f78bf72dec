fn coasted(start: Craft, seconds: Int) -> Craft {
  var craft = start
  for _ in 0..seconds { craft = craft.after_second() }
  craft
}

const behind = Craft { position: vec2(-100.0, 0.0) }

test "a craft at rest on the station's own orbit stays there" {
  expect coasted(behind, lap_seconds) == Craft { ..behind, age: lap_seconds }
}

test "higher craft fall behind and lower ones pull ahead" {
  height = F64(each(1, 30, 300))
  higher = coasted(Craft.circling_at(vec2(0.0, height)), 600).position
  lower = coasted(Craft.circling_at(vec2(0.0, -height)), 600).position
  expect higher.x < -height and higher.y.is_near(height, 1e-6)
  expect lower.x > height and lower.y.is_near(-height, 1e-6)
}

test "thrusting at the station lifts the craft, and then carries it away" {
  chasing = behind.after_pulse(:ahead)
  expect coasted(chasing, lap_seconds / 2).position.y > 30.0
  expect coasted(chasing, lap_seconds).position.x < -250.0
}

test "a pulse downward makes a loop that is still closed after ten laps" {
  end = coasted(behind.after_pulse(:down), 10 * lap_seconds)
  expect (end.position - behind.position).length() < 1e-4
}

test "a turn goes on, past a full circle, until the opposite pulse stops it" {
  turned = coasted(behind.after_pulse(:turn_right), 450)
  expect turned.heading == 2700 and turned.position == behind.position
  expect coasted(turned.after_pulse(:turn_left), 100).heading == 2700
}

test "parts of a second add up to the whole of it" (first: Fraction, spin: i8, ahead: i8, up: i8) {
  velocity = vec2(F64(ahead), F64(up)) / 50.0
  start = Craft { position: vec2(-30.0, 20.0), velocity, spin }
  (parted, unparted) = (start.after(first).after(whole - first), start.after_second())
  expect (parted.position - unparted.position).length() < 1e-11
  expect (parted.velocity - unparted.velocity).length() < 1e-13
  expect parted.heading == unparted.heading and parted.past_heading == 0
}

test "a craft never passes its bound on speed within a second" (height: i8, ahead: i8, up: i8) {
  velocity = vec2(F64(ahead), F64(up)) * each(0.0001, 0.03)
  start = Craft { position: vec2(0.0, F64(height) * 8.0), velocity }
  for tenth in 0..=10 {
    expect start.after(whole / 10 * tenth).speed() <= start.speed_bound()
  }
}

// An independent model: the craft falls around the Earth by Newton's law, seen from the Earth's
// center, and only at the end do we ask where it is from the station.
fn position_by_newton(start: Craft, seconds: Int) -> Vector {
  gravity = 3.986004418e14
  rate = tau / (92.0 * 60.0)
  radius = (gravity / (rate * rate)).cbrt()

  // The station starts above the Earth's center, and goes clockwise.
  var position = start.position + vec2(0.0, radius)
  var velocity = start.velocity - position.perpendicular() * rate
  slice = 0.05
  for _ in 0..seconds * 20 {
    position += velocity * (slice / 2.0)
    velocity -= position * (slice * gravity / position.length().powi(3))
    position += velocity * (slice / 2.0)
  }

  angle = rate * F64(seconds)
  position.rotate(vec2(angle.cos(), angle.sin())) - vec2(0.0, radius)
}

test "coasting agrees with Newton's gravity" (x: i8, y: i8, ahead: i8, up: i8) {
  start = Craft { position: vec2(F64(x), F64(y)), velocity: vec2(F64(ahead), F64(up)) / 1000.0 }
  error = coasted(start, 1200).position - position_by_newton(start, 1200)
  expect error.length() < 0.05
}
