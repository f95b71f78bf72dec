import ./flight { Flight }
import ./orbit { Thruster }
import ./solutions { solutions }

fn flown(mission: Mission, burns: [(Int, Thruster, Int)]) -> Flight {
  var flight = Flight.new(mission)
  for now in 0..20_000 {
    for (second, thruster, pulses) in burns {
      if second != now { continue }
      for _ in 0..pulses { flight.fire(thruster) }
    }

    flight.step()
  }

  flight
}

test "every mission can be won within its par" {
  index = each(0..all.size)
  flight = flown(all[index], solutions[index])
  expect flight.ending is some(:docked(_))
  expect flight.pulses.size <= all[index].par < all[index].fuel
}

test "no mission ends at its start, or is won by doing nothing" {
  mission = all[each(0..all.size)]
  expect mission.ending_at(mission.start) is none
  expect flown(mission, []).ending is not some(:docked(_))
}

// Contact is looked for once a second, so a craft must not cross its own width in that time. Pulses
// aside, coasting keeps speed² - 3 (rate × height)² the same, which limits how fast it can get.
test "no craft can go fast enough to jump over an obstacle" {
  mission = all[each(0..all.size)]
  rate = 6.3 / F64(orbit.lap_seconds)
  fastest = mission.start.velocity.length()
    + Thruster.ahead.push.length() * F64(mission.fuel)
    + 1.75 * rate * radar_range
  expect fastest < 2.0 * station.craft_radius
}

test "a whole tank spent at a thin mast or a panel still hits it" {
  (height, kind) = each((4.7, Kind.hull), (16.0, Kind.panel))
  start = Craft { position: vec2(-F64(each(200..220)) / 10.0 - 1.0, height) }
  flight = flown(Mission { ..all[0], start }, [(0, :ahead, 80)])
  expect flight.ending == :hit(kind) and flight.craft.position.x < -14.0
}
