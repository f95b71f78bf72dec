// What the instruments read at a port, and whether that's good enough to dock.
//
// A reading is in whole units, rounded against the player. The screen shows these same numbers, so
// a docking is never refused for a digit that isn't shown, nor allowed by rounding.
import ./orbit { Craft, Heading, full_turn, whole }
import ./station { Berth }

pub data Reading {
  offset_cm: Int,  // from the port's axis
  angle_tenths: Int,  // between the craft's nose and that axis
  closing_mm: Int,  // each second along the axis, and negative when backing away at 1 mm/s or more
  is_backing_away: Bool = false,  // however slowly, so even if `closing_mm` has rounded up to 0
}

// The most that each part of a reading may be.
pub data Limits { offset_cm: Int, angle_tenths: Int, closing_mm: Int }

// Floats are a little off: six pulses of 0.01 add up to a hair over 0.06, and each second of flight
// adds an error of its own. Rounding up would turn that into a whole unit, so it's taken off first.
// These allowances, in cm and mm/s, are about five times the worst errors measured. No fixed one
// would do, since a long flight's error is more than a short one's least real speed.
fn offset_error(age: Size) -> F64 { F64(age + 10) * 1e-10 }

fn speed_error(age: Size) -> F64 { F64(age + 10) * 2e-12 }

pub fn Reading.of(craft: Craft, berth: Berth) -> Reading {
  spec offset_cm = berth.outward.cross(craft.position - berth.face).abs() * 100.0
  spec closing_mm = -berth.outward.dot(craft.velocity) * 1000.0

  // A reading is the offset and the closing speed, less the floats' error, rounded up.
  claim F64(result.offset_cm) == (offset_cm - F64(craft.age + 10) * 1e-10).ceil()
  claim F64(result.closing_mm) == (closing_mm - F64(craft.age + 10) * 2e-12).ceil()
  claim result.is_backing_away == (closing_mm < -(F64(craft.age + 10) * 2e-12))
  claim result.angle_tenths == angle_from(craft, berth.heading)

  offset = berth.outward.cross(craft.position - berth.face).abs()
  closing = -berth.outward.dot(craft.velocity)
  Reading {
    offset_cm: round_up(offset * 100.0 - offset_error(craft.age)),
    angle_tenths: angle_from(craft, berth.heading),
    closing_mm: speed_mm(closing, craft.age),
    is_backing_away: closing * 1000.0 < -speed_error(craft.age),
  }
}

// How a speed reads, whether it's the closing speed or the whole speed that's shown beside it.
pub fn speed_mm(meters_per_second: F64, age: Size) -> Int {
  claim F64(result) == (meters_per_second * 1000.0 - F64(age + 10) * 2e-12).ceil()

  round_up(meters_per_second * 1000.0 - speed_error(age))
}

// The whole speed never reads lower than the closing speed, which is a part of it.
pub proof fn whole_speed_covers_closing(craft: Craft, berth: Berth) {
  require craft.is_under_km_per_second()

  claim if Reading.of(craft, berth) returns reading {
    speed_mm(craft.speed(), craft.age) >= reading.closing_mm
  }

  spec closing = -berth.outward.dot(craft.velocity)
  prove closing <= craft.velocity.x.abs() or closing <= craft.velocity.y.abs() by { cases berth }
  prove closing <= craft.speed()
  faster_reads_no_lower(closing, craft.speed(), craft.age)
}

proof fn faster_reads_no_lower(slow: F64, fast: F64, age: Size) {
  require -2000.0 <= slow <= fast <= 2000.0

  claim speed_mm(slow, age) <= speed_mm(fast, age)

  prove (slow * 1000.0 - speed_error(age)).ceil() <= (fast * 1000.0 - speed_error(age)).ceil()
}

fn round_up(amount: F64) -> Int {
  claim F64(result) == amount.ceil()

  amount.ceil().to_int()
    else panic("a mission ends long before a distance or a speed is this large")
}

// The shorter way around, in tenths of a degree, rounded up.
fn angle_from(craft: Craft, heading: Heading) -> Int {
  spec left = ((craft.heading - heading) * whole + craft.past_heading).floor_mod(3600 * whole)

  claim 0 <= result <= 1800
  claim (result - 1) * whole < min(left, 3600 * whole - left) <= result * whole

  apart = ((craft.heading - heading) * whole + craft.past_heading).abs()
  min(apart, full_turn * whole - apart).ceil_div(whole)
}

pub fn Limits.allows_offset(self, reading: Reading) -> Bool { reading.offset_cm <= @offset_cm }

pub fn Limits.allows_angle(self, reading: Reading) -> Bool { reading.angle_tenths <= @angle_tenths }

pub fn Limits.allows_closing(self, reading: Reading) -> Bool {
  not reading.is_backing_away and 0 <= reading.closing_mm <= @closing_mm
}

pub fn Limits.allows(self, reading: Reading) -> Bool {
  @allows_offset(reading) and @allows_angle(reading) and @allows_closing(reading)
}
