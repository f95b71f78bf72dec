// What the instruments read at a port, and whether that's good enough to dock.
//
// A reading is in whole units, rounded against the player. The screen shows these same numbers, so
// a docking is never refused for a digit that isn't shown, nor allowed by rounding.
import ./orbit { Craft, Heading, full_turn }
import ./station { Berth }

pub data Reading {
  offset_cm: Int,     // from the port's axis
  angle_tenths: Int,  // between the craft's nose and that axis
  closing_mm: Int,    // each second along the axis, and negative when backing away
}

// The most that each part of a reading may be.
pub data Limits { offset_cm: Int, angle_tenths: Int, closing_mm: Int }

pub fn Reading.of(craft: Craft, berth: Berth) -> Reading {
  // A reading is never kinder than the craft's true offset and closing speed.
  claim F64(result.offset_cm) >= berth.outward.cross(craft.position - berth.face).abs() * 100.0
  claim F64(result.closing_mm) >= -berth.outward.dot(craft.velocity) * 1000.0
  claim result.angle_tenths == angle_between(craft.heading, berth.heading)

  offset = berth.outward.cross(craft.position - berth.face).abs()
  closing = -berth.outward.dot(craft.velocity)
  Reading {
    offset_cm: round_up(offset * 100.0),
    angle_tenths: angle_between(craft.heading, berth.heading),
    closing_mm: round_up(closing * 1000.0),
  }
}

fn round_up(amount: F64) -> Int {
  claim F64(result) >= amount

  amount.ceil().to_int()
    else panic("a mission ends long before a distance or a speed is this large")
}

// The shorter way around.
fn angle_between(a: Heading, b: Heading) -> Int {
  claim 0 <= result <= 1800
  claim (a + result) % 3600 == b or (b + result) % 3600 == a

  apart = (a - b).abs()
  min(apart, full_turn - apart)
}

pub fn Limits.allows_offset(self, reading: Reading) -> Bool { reading.offset_cm <= @offset_cm }

pub fn Limits.allows_angle(self, reading: Reading) -> Bool { reading.angle_tenths <= @angle_tenths }

pub fn Limits.allows_closing(self, reading: Reading) -> Bool {
  0 <= reading.closing_mm <= @closing_mm
}

pub fn Limits.allows(self, reading: Reading) -> Bool {
  @allows_offset(reading) and @allows_angle(reading) and @allows_closing(reading)
}
