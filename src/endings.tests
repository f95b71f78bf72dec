// How flights that are flown through the keys end, and what the closing screen then shows.
import ./flights { Firing, first_docking }
import ./game { Game, docking_keys, down, left, right, smallest_terminal, up }
import ./orbit { Thruster }
import ./units

// Flies the first mission through the keys. After the last burn the forecast has to say `words`,
// and the flight then has to end at that second, with the readings foreseen and all of `texts`
// shown.
fn expect_ending(burns: [Firing], words: Str, second: Int, texts: [Str]) {
  var game = Game.flying()
  game.fly(burns)
  outlook = game.outlook()
  foreseen = game.contact_readings()
  expect outlook.contains("{words} in {units.clock(second - game.flight().seconds)}")

  game.coast_to_end()
  expect game.shows("Flight time {units.clock(second)}")
  expect game.contact_readings() == foreseen
  for text in texts { expect game.shows(text) }
}

// The closing screen

test "every ending shows the plot, the fuel spent and the speed at contact" {
  (keys, verdict, fuel, speed) = each(
    (docking_keys, "DOCKED", 13, "9.9 cm/s"),
    (right.repeat(60), "BOUNCED OFF", 60, "60.1 cm/s"),
    (right.repeat(12), "COLLISION", 12, "12.6 cm/s"),
    (left.repeat(30), "LOST", 30, "no contact"),
    ("{up}q", "CALLED OFF", 1, "no contact"),
  )
  var game = Game.flying()
  game.session.resize(each((80, 24), smallest_terminal, (200, 60)))
  game.press(keys)
  game.coast_to_end()
  expect game.shows(verdict) and game.shows("Fuel spent {fuel} of 80") and not game.shows("…")
  expect game.shows("Speed at contact {speed}")
  expect game.shows("Fuel spent over time") and game.shows("Speed, up to")
  expect game.frame().runs().any(row => row.any(run => run.text == "S"))
}

test "a collision with a visitor or the station is foreseen, and the closing screen names it" {
  (mission, keys, minutes, thing, time, fuel, speed) = each(
    (4, right.repeat(20) + down.repeat(5), 10, "a visitor", "4:22", "25 of 60", "20.7"),
    (2, left.repeat(2), 90, "the station", "1:24:31", "2 of 36", "2.2"),
  )
  var game = Game.flying(mission)
  game.press(keys)
  expect game.outlook().contains("You hit {thing} in {time}")
  game.press("p{">".repeat(minutes)}\r")
  game.expect_shown(["COLLISION", "You hit {thing}.", "Fuel spent {fuel}"])
  game.expect_shown(["Speed at contact {speed} cm/s", "Flight time {time}"])
}

test "a bounce shows which limit was broken" {
  var game = Game.flying()
  game.press(right.repeat(8) + down.repeat(4))
  game.coast_to_end()
  expect game.shows("✗ Offset m 1.46 1.20") and game.shows("✓ Closing cm/s 8.4 12.0")
}

test "the speed at contact and the top speed round up, as the closing speed does" {
  (keys, texts) = each(
    (
      right.repeat(33) + down.repeat(7),
      ["BOUNCED OFF", "1:45", "Closing cm/s 33.8", "contact 33.8 cm/s", "up to 33.8 cm/s"],
    ),
    (
      right.repeat(12),
      ["COLLISION", "a solar panel", "6:21", "contact 12.6 cm/s", "up to 12.6 cm/s"],
    ),
    (right.repeat(60), ["BOUNCED OFF", "0:58", "60 of 80", "contact 60.1 cm/s", "up to 60.1 cm/s"]),
    (docking_keys, ["DOCKED", "5:54", "Offset m 1.14", "Closing cm/s 9.3", "contact 9.9 cm/s"]),
  )
  var game = Game.flying()
  game.press(keys)
  game.coast_to_end()
  for text in texts { expect game.shows(text) }
}

test "the speed at contact and the top speed are those of the touch" {
  texts = ["COLLISION", "Speed at contact 12.6 cm/s", "Speed, up to 12.6 cm/s"]  // It's 12.599.
  expect_ending([(0, :ahead, 12)], "You hit a solar panel", 381, texts)
}

test "a top speed that's a whole number of tenths reads as that number" {
  (keys, speed) =
    each((right.repeat(6), "6.0"), (right.repeat(6) + up.repeat(8), "10.0"), ("", "0.0"))
  var game = Game.flying()
  game.press("{keys}q")
  expect game.shows("Speed, up to {speed} cm/s")
}

test "the top speed counts a short dash" {
  var game = Game.flying()
  game.fly([(3, :ahead, 15), (4, :back, 15)])
  game.press("q")
  expect game.shows("Speed, up to 15.1 cm/s")  // It gains a hair as it rises, and that rounds up.
}

// The instant of the touch

test "a craft that touches the port too far off its axis bounces, though it's sliding inward" {
  burns: List<Firing> = [(0, :ahead, 18), (187, :back, 10), (187, :down, 38)]
  texts = ["BOUNCED OFF", "✗ Offset m 1.33 1.20", "✓ Closing cm/s 7.7 12.0"]
  expect_ending(burns, "You bounce off", 207, texts)
}

test "a craft that touches the port within its limits docks, though it's sliding outward" {
  texts = ["DOCKED", "Offset m 1.19", "Closing cm/s 9.8", "Speed at contact 10.4 cm/s"]
  expect_ending([(0, :ahead, 10), (0, :down, 2), (90, :down, 2)], "You dock", 334, texts)
}

test "a craft that touches the port a hair too fast bounces, though it's slowing down" {
  texts = ["BOUNCED OFF", "✓ Offset m 0.02 1.20", "✗ Closing cm/s 12.1 12.0"]  // It's 12.002.
  expect_ending([(0, :ahead, 12), (0, :down, 4), (210, :up, 1)], "You bounce off", 274, texts)
}

// It brakes short of the port and slides along its face, and is closing at 0.003 cm/s as it
// touches.
test "a craft that touches the port just before it would back away docks" {
  burns: List<Firing> = [(0, :ahead, 16), (0, :down, 11), (182, :back, 16), (182, :up, 18)]
  expect_ending(burns, "You dock", 282, ["DOCKED", "Offset m 0.02", "✓ Closing cm/s 0.1 12.0"])
}

test "a spinning craft is judged by its angle as it touches the port" {
  texts = ["DOCKED", "13 of 80", "Offset m 1.14", "Closing cm/s 9.3", "Speed at contact 9.9 cm/s"]
  expect_ending(first_docking(), "You dock", 354, texts)

  spinning = first_docking() + [(0, Thruster.turn_left, 61)]
  expect_ending(spinning, "You bounce off", 354, ["BOUNCED OFF", "✗ Angle ° 10.2 10.0"])
}

test "of two things that are touched in one second, the first decides the ending" {
  texts = ["BOUNCED OFF", "Offset m 3.48", "Closing cm/s 72.3"]
  expect_ending([(0, :ahead, 73), (0, :up, 3)], "You bounce off", 50, texts)

  hit = "You hit a solar panel"
  expect_ending([(0, :ahead, 61), (0, :down, 12)], hit, 71, ["COLLISION", hit])
}

test "a rim that goes 3 mm into a corner hits it, and one that passes 1.5 cm clear flies on" {
  hit = "You hit a solar panel"
  texts: List<Str> = ["COLLISION", hit, "Speed at contact 29.5 cm/s"]
  expect_ending([(0, :ahead, 21), (0, :down, 20)], hit, 170, texts)
  expect_ending([(0, :ahead, 18), (0, :down, 18)], "You drift out of radar range", 2658, ["LOST"])
}
