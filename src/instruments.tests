// What the panel says, in flights that are flown through the keys.
import ./flights { signed_taps }
import ./frames { squeezed }
import ./game { Game, docking_keys, down, key_of, left, right, up }

type Taps = Int where -12 <= it <= 12

// The fuel gauge

test "the gauge drops by one for each key, even one that's held, until the tank is empty" {
  var game = Game.flying()
  game.press(up.repeat(79))
  expect game.shows("FUEL LEFT 1 of 80")
  game.press(up.repeat(5))
  expect game.shows("FUEL LEFT 0 of 80") and game.shows("Moving ↑ 80.0 cm/s")
  expect game.shows("The tank is empty")
}

test "the gauge has a filled cell for any fuel at all, and turns red at a fifth of the tank" {
  var game = Game.flying()
  for fuel in reverse 0..=80 {
    gauge = game.gauge()
    expect game.shows("FUEL LEFT {fuel} of 80")
    for (level, cells) in [(80, 28), (40, 14), (1, 1), (0, 0)] {
      if fuel == level { expect gauge.size == cells }
    }

    expect gauge.is_empty() == (fuel == 0)
    expect gauge.all(style => style.color == if fuel >= 17 { :green } else { :red })
    game.press(if fuel % 2 == 0 { "a" } else { "d" })
  }
}

// The readings

test "the instruments show the mission's limits, and which are met" {
  var game = Game.flying()
  expect game.shows("To the port 34.0 m") and game.shows("✓ Offset m 0.00 1.20")
  game.press("{left}{up}{up}dd")
  expect game.shows("Moving ← 1.0 cm/s") and game.shows("Moving ↑ 2.0 cm/s")
  expect game.shows("Turning right 0.4 °/s") and game.shows("✗ Closing cm/s -1.0 12.0")
  game.press(" ")
  game.wait(1500ms)
  expect game.shows("✗ Angle ° 12.0 10.0")
}

test "each pulse at the port adds exactly 1.0 to the closing speed" {
  var game = Game.flying()
  for taps in 1..=80 {
    game.press(right)
    mark = if taps <= 12 { "✓" } else { "✗" }

    // The forecast's closing speed, if it has one, is further down.
    now = game.frame().text().lines().first_where(line => line.contains("Closing"))
      else panic("it has no closing speed")
    expect squeezed(now).ends_with("{mark} Closing cm/s {taps}.0 12.0")
  }
}

test "a closing speed that equals its limit is within it" {
  var game = Game.flying(mission: 6)
  game.press(right.repeat(6))
  expect game.shows("✓ Closing cm/s 6.0 6.0")
  game.press(right)
  expect game.shows("✗ Closing cm/s 7.0 6.0")
}

test "a closing speed that's really above a tenth rounds up" {
  var game = Game.flying(mission: 6)
  game.press("{right.repeat(6)}{down} ")
  game.wait(50ms)
  expect game.shows("0:01") and game.shows("✗ Closing cm/s 6.1 6.0")  // It's 6.002.
}

test "opposite pulses leave the craft at rest on the port's axis" {
  var game = Game.flying(mission: 2)
  game.press(left.repeat(3) + right)
  expect game.shows("✗ Closing cm/s -2.0 10.0")
  game.press(right.repeat(2))
  expect game.shows("✓ Closing cm/s 0.0 10.0")
  game.press(" ")
  game.wait(1s)
  expect game.shows("✓ Offset m 0.00 1.20") and game.shows("✓ Closing cm/s 0.0 10.0")
}

test "a craft that keeps its height isn't closing on a port above or below" {
  var game = Game.flying(mission: each(3, 5))
  game.press(" ")
  for _ in 0..100 {
    game.wait(50ms)
    expect game.shows("✓ Closing cm/s 0.0")
  }
}

// The forecast's words

test "the forecast says in words what coasting comes to" {
  (keys, outlook) = each(
    ("", "You get no nearer"),
    (right.repeat(3), "You miss the port by"),
    (right.repeat(12), "You hit a solar panel"),
    (right.repeat(60), "You bounce off in"),
    (docking_keys, "You dock in"),
    (left.repeat(30), "You drift out of radar"),
  )
  var game = Game.flying()
  game.press(keys)
  expect game.shows(outlook)
}

test "a flight ends when and how the forecast's words say" {
  var game = Game.flying()
  game.press(right.repeat(each(0, 3, 8, 9, 10, 12, 20, 33)) + down.repeat(each(0, 1, 4, 5, 7, 9)))
  outlook = game.outlook()
  foreseen = game.contact_readings()
  if not ["You dock", "You bounce", "You hit", "You drift"].any(words => outlook.contains(words)) {
    game.coast_to(92 * 60)
    expect game.shows("PAUSED 1:32:00")
    return
  }

  game.coast_to_end()
  time = game.panel_from("Flight time")[0].trim_prefix("Flight time ")
  said = [
    ("DOCKED", "You dock"),
    ("BOUNCED OFF", "You bounce off"),
    ("You hit the station.", "You hit the station"),
    ("You hit a solar panel.", "You hit a solar panel"),
    ("You hit a visitor.", "You hit a visitor"),
    ("LOST", "You drift out of radar range"),
  ]
  for (verdict, words) in said {
    expect game.shows(verdict) == outlook.contains("{words} in {time}")
  }

  expect said.any(((_, words)) => outlook.contains("{words} in {time}"))
  expect game.contact_readings() == foreseen
}

test "the nearest pass is as near and as soon as the forecast's words say" (
  ahead: Taps,
  rise: Taps,
) {
  set_time_limit(120s)
  var game = Game.flying(mission: each(1..=6))
  game.press(signed_taps(ahead, rise).map(key_of).join(""))

  // From the craft's rim to the middle of the port, for a lap.
  var flight = game.flight()
  var gaps: List<F64> = [(flight.craft.position - flight.mission.berth.face).length() - 2.0]
  while flight.ending is none and flight.seconds < 92 * 60 {
    flight.step()
    gaps.push((flight.craft.position - flight.mission.berth.face).length() - 2.0)
  }

  if flight.ending is some(:docked(_) | :bounced(_) | :hit(_)) { return }
  least = gaps.min() else panic("it has the start at least")
  outlook = game.outlook()

  // A closed loop ends where it began, to within the error of floats, so two seconds may tie.
  var true_words = List<Text>()
  for second, gap in gaps {
    if gap > least + 1e-9 { continue }
    (far, time) = (units.distance(gap), units.clock(second))
    true_words.push(
      if second == 0 {
        "You get no nearer this lap"
      } else if second == 92 * 60 {
        "You're {far} from the port in {time}"
      } else {
        "You miss the port by {far} in {time}"
      }
    )
  }

  expect true_words.any(words => outlook.contains(words))
}
