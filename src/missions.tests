import ./flight { Flight }
import ./flights { flown_by_hand, solutions }
import ./orbit { Thruster }

test "every mission can be won within its par" {
  index = each(0..all.size)
  flight = flown_by_hand(all[index], solutions[index])
  expect flight.ending is some(:docked(_))
  expect flight.pulses.size <= all[index].par < all[index].fuel
}

test "no mission ends at its start, or is won by doing nothing" {
  mission = all[each(0..all.size)]
  expect mission.ending_at(mission.start) is none
  expect flown_by_hand(mission, []).ending is not some(:docked(_))
}

// The tests of contact count on this, to cover every speed. Pulses aside, coasting keeps
// speed² - 3 (rate × height)² the same, which limits how fast a craft can get.
test "no craft can reach 4 m/s" {
  mission = all[each(0..all.size)]
  rate = 6.3 / F64(orbit.lap_seconds)
  fastest = mission.start.velocity.length()
    + Thruster.ahead.push.length() * F64(mission.fuel)
    + 1.75 * rate * radar_range
  expect fastest < 4.0
}

test "a whole tank spent at a thin mast or a panel still hits it" {
  (height, kind) = each((4.7, Kind.hull), (16.0, Kind.panel))
  start = Craft { position: vec2(-F64(each(200..220)) / 10.0 - 1.0, height) }
  flight = flown_by_hand(Mission { ..all[0], start }, [(0, :ahead, 80)])
  expect flight.ending == :hit(kind) and flight.craft.position.x < -14.0
}

// Straight from a point on a circle around the station, at up to 2.8 m/s, which is more than any
// mission can reach there. The path is looked at twenty times in each second.
test "a craft's center never gets inside anything, even between two seconds" (
  bearing: u8,
  aim: (i8, i8),
  speed: u8,
) {
  mission = all[each(0..all.size)]
  angle = F64(bearing) / 40.0
  position = vec2(angle.cos(), angle.sin()) * 50.0
  course = (vec2(F64(aim.0), F64(aim.1)) / 5.0 - position).normalize_or_zero()
  start = Craft { position, velocity: course * (2.8 - F64(speed) / 100.0) }
  shapes = mission.obstacles.map(obstacle => obstacle.shape) + [mission.berth.collar()]

  var flight = Flight.new(Mission { ..mission, start })
  for _ in 0..400 {
    before = flight.craft.position
    flight.step()
    if flight.ending is not none { break }
    for slice in 0..=20 {
      between = before.mix(flight.craft.position, F64(slice) / 20.0)
      expect shapes.all(shape => {
        apart = (between - shape.center).abs()
        apart.x > shape.half.x or apart.y > shape.half.y
      })
    }
  }
}

// A docking also has to be clear of everything else, which mustn't take back what the limits offer.
test "a craft docks from every corner of its mission's limits, and bounces just outside them" {
  mission = all[each(0..all.size)]
  (berth, limits, side) = (mission.berth, mission.limits, each(-1, 1))
  excess = each((0, 0, 0), (1, 0, 0), (0, 1, 0), (0, 0, 1))

  // A flight stops at the port's face, but the verdict would be the same a second further in.
  for depth in [0.0, F64(limits.closing_mm) / 1000.0] {
    aside = berth.outward.perpendicular() * (F64(side * (limits.offset_cm + excess.0)) / 100.0)
    craft = Craft {
      position: berth.face + berth.outward * (2.0 - depth) + aside,
      heading: (berth.heading + side * (limits.angle_tenths + excess.1)).floor_mod(3600),
      velocity: berth.outward * (-F64(limits.closing_mm + excess.2) / 1000.0),
    }

    if excess == (0, 0, 0) {
      expect mission.ending_at(craft) is some(:docked(_))
    } else {
      expect mission.ending_at(craft) is some(:bounced(_))
    }
  }
}
