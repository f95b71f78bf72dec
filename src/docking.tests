import vectors { vec2 }

const limits = Limits { offset_cm: 100, angle_tenths: 50, closing_mm: 80 }

test "each port measures along and across its own axis" {
  expected = Reading { offset_cm: 50, angle_tenths: 30, closing_mm: 125 }
  (berth, craft) = each(
    (Berth.rear, Craft { position: vec2(-30.0, 0.5), velocity: vec2(0.125, 0.5), heading: 3570 }),
    (Berth.front, Craft { position: vec2(30.0, 0.5), velocity: vec2(-0.125, 0.5), heading: 1830 }),
    (Berth.top, Craft { position: vec2(-0.5, 9.0), velocity: vec2(0.5, -0.125), heading: 2670 }),
    (Berth.bottom, Craft { position: vec2(0.5, -9.0), velocity: vec2(0.5, 0.125), heading: 930 }),
  )
  expect Reading.of(craft, berth) == expected
}

test "rounding never brings a craft within the limits" {
  craft = Craft { position: vec2(-26.0, each(1.0001, -1.0001)), velocity: vec2(0.080001, 0.0) }
  reading = Reading.of(craft, :rear)
  expect not limits.allows_offset(reading) and not limits.allows_closing(reading)
}

test "a reading may be at every limit, but not past any one" {
  edge = Reading { offset_cm: 100, angle_tenths: 50, closing_mm: 80 }
  expect limits.allows(edge)
  expect not limits.allows(Reading { ..edge, offset_cm: 101 })
  expect not limits.allows(Reading { ..edge, angle_tenths: 51 })
  expect not limits.allows(Reading { ..edge, closing_mm: 81 })
}

test "a craft that scrapes the port while backing away doesn't dock" {
  craft = Craft { position: vec2(-26.0, 0.0), velocity: vec2(-0.5, 0.0) }
  expect not limits.allows(Reading.of(craft, :rear))
}
