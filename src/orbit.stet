// How a craft moves as seen from a station in a circular orbit. The station is at the origin, x
// points the way that it travels, and y points away from the Earth. Units are meters and seconds.
import math { tau }
import vectors { Vec2, vec2 }

pub type Vector = Vec2<F64>

// One lap of the Earth, at about 400 km.
pub const lap_seconds = 92 * 60

// How fast the station goes around, in radians per second.
const lap_rate = tau / F64(lap_seconds)

// Angles are whole tenths of a degree, so that opposite pulses cancel exactly.
pub const full_turn = 3600

// Counterclockwise from straight ahead.
pub type Heading = Int where 0 <= it < full_turn

// A part of a second or of a tenth of a degree, in trillionths. In a trillionth of a second, no
// craft moves as far as a reading can tell.
pub const whole = 1_000_000_000_000
pub type Fraction = Int where 0 <= it <= whole

pub data Craft {
  position: Vector,
  velocity: Vector = vec2(0.0, 0.0),
  heading: Heading = 0,
  past_heading: Fraction = 0,  // how much further it points, if it was stopped between two seconds
  spin: Int = 0,               // the change in heading each second
  age: Size = 0,               // the seconds begun, each of which adds a little error to the floats
}

// What one pulse adds to the velocity and to the spin.
pub table Thruster | push: Vector     | twist: Int {
  ahead            | vec2(0.01, 0.0)  | 0
  back             | vec2(-0.01, 0.0) | 0
  up               | vec2(0.0, 0.01)  | 0
  down             | vec2(0.0, -0.01) | 0
  turn_left        | vec2(0.0, 0.0)   | 2
  turn_right       | vec2(0.0, 0.0)   | -2
}

pub fn Craft.after_pulse(self, thruster: Thruster) -> Craft {
  // A pulse changes how the craft is moving, and not where it is or how it points.
  claim identical(result, Craft { ..self, velocity: result.velocity, spin: result.spin })

  Craft { ..self, velocity: @velocity + thruster.push, spin: @spin + thruster.twist }
}

// Proofs about floats need a range. No mission has the fuel or the room to reach even 4 m/s.
pub spec fn Craft.is_under_km_per_second(self) -> Bool {
  @velocity.x.abs() <= 1000.0 and @velocity.y.abs() <= 1000.0
}

pub fn Craft.speed(self) -> F64 {
  claim if @is_under_km_per_second() {
    @velocity.x.abs() <= result and @velocity.y.abs() <= result and result <= 2000.0
  }

  // A length in floats can be less than one of its parts, if that's too small to be squared.
  max(@velocity.length(), max(@velocity.x.abs(), @velocity.y.abs()))
}

// A speed that the craft won't pass in its next second of coasting. Only the tide changes its
// speed, by 3 × lap_rate² for each meter of height, and the height grows by no more than that
// speed.
pub fn Craft.speed_bound(self) -> F64 {
  tide = 3.0 * lap_rate * lap_rate
  (@velocity.length() + tide * @position.y.abs()) / (1.0 - tide)
}

// The direction that the craft points in, with a length of 1.
pub fn Craft.nose(self) -> Vector {
  angle = tau * F64(@heading) / F64(full_turn)
  vec2(angle.cos(), angle.sin())
}

// A forecast flies thousands of whole seconds for each frame, so their turn is worked out once.
const turn_in_second = (lap_rate.sin(), lap_rate.cos())

// Coasts for this much of a second, which counts whole in the craft's age. This is the exact
// solution of the Clohessy-Wiltshire equations, and not an approximation of it, so a path that
// should close does so on every lap.
pub fn Craft.after(self, part: Fraction) -> Craft {
  claim result.age == @age + 1

  time = F64(part) / F64(whole)
  angle = lap_rate * time
  (sine, cosine) = if part == whole { turn_in_second } else { (angle.sin(), angle.cos()) }
  (x, y) = (@position.x, @position.y)
  (ahead, up) = (@velocity.x, @velocity.y)
  swerve = 2.0 * (1.0 - cosine) / lap_rate
  turned = @past_heading + @spin * part

  Craft {
    position: vec2(
      x + 6.0 * (sine - angle) * y + (4.0 * sine / lap_rate - 3.0 * time) * ahead - swerve * up,
      (4.0 - 3.0 * cosine) * y + swerve * ahead + sine / lap_rate * up,
    ),
    velocity: vec2(
      6.0 * lap_rate * (cosine - 1.0) * y + (4.0 * cosine - 3.0) * ahead - 2.0 * sine * up,
      3.0 * lap_rate * sine * y + 2.0 * sine * ahead + cosine * up,
    ),
    heading: (@heading + turned.floor_div(whole)).floor_mod(full_turn),
    past_heading: turned.floor_mod(whole),
    spin: @spin,
    age: @age + 1,
  }
}

pub fn Craft.after_second(self) -> Craft { @after(whole) }

// A craft in a circular orbit of its own, which keeps its height.
pub fn Craft.circling_at(position: Vector) -> Craft {
  Craft { position, velocity: vec2(-1.5 * lap_rate * position.y, 0.0) }
}

// In a second, a craft in a circular orbit falls behind if it's higher and pulls ahead if it's
// lower. It does so by 1.7 mm for each meter of height, and keeps that height.
pub proof fn higher_falls_behind(position: Vector) {
  require position.x.abs() <= 1000.0, position.y.abs() <= 1000.0

  spec next = Craft.circling_at(position).after_second().position

  claim (next.x - (position.x - 0.0017073873 * position.y)).abs() <= 1e-7
  claim (next.y - position.y).abs() <= 1e-9
}
