// Skipping to the planner's cursor, through the keys.
import ./flights { first_docking, solutions }
import ./game { Game, backspace, docking_keys, down, left, right, up }
import ./missions
import ./units

// Where a skip goes

test "Enter skips to the cursor, and the flight goes on to the same closing screen" {
  var game = Game.planning(2, solutions[1]), waited = Game.planning(2, solutions[1])
  game.expect_shown(["enter skip to the cursor", "To the port 88.2 m"])
  game.press("\r")
  game.wait(1s)
  game.expect_shown(["PAUSED 1:16:10 ×20", "34 of 36", "3 planned, cursor at 1:16:10 →3"])
  game.expect_shown(["You dock in 14:32", "To the port 88.2 m"])

  game.coast_to_end()
  waited.coast_to_end()
  game.expect_shown(["DOCKED", "Flight time 1:30:42", "Fuel spent 5 of 36", "Offset m 0.79"])
  expect game.frame().runs() == waited.frame().runs() and game.flight() == waited.flight()
}

test "Enter does nothing in flight, and in the planner it needs no plan" {
  var game = Game.flying(mission: 3), waited = Game.flying(mission: 3)
  game.press("\r")
  expect game.frame().runs() == waited.frame().runs()
  game.press("p{">".repeat(10)}\r")
  game.expect_shown(["PAUSED 10:00", "To the port 166 m", "Offset m 158.54"])
  game.press("q")
  game.expect_shown(["CALLED OFF", "Flight time 10:00", "Fuel spent 0 of 70"])

  waited.coast_to(600)
  waited.press("q")
  expect game.frame().runs() == waited.frame().runs()
}

test "a skip goes right up to the port, where the clock is held down" {
  var game = Game.planning(2, solutions[1])
  game.move_cursor_to(90 * 60)
  game.press("\r")
  game.expect_shown(["31 of 36", " 0 planned", "To the port 3.0 m", "PAUSED 1:30:00 ×10"])
  expect game.panel_from("IF YOU COAST")[1] == "You dock in 0:42"
}

test "a skip leaves the panel and the craft on the map as the planner showed them" {
  index = each(0..missions.all.size)
  var game = Game.planning(index + 1, solutions[index])
  game.press(each("", ".", "<"))  // at the last burn, just after it, and before it
  (panel, craft) = (game.panel_from("AT ").first_items(9), game.craft_glyphs())
  game.press("\r")
  expect game.panel_from("AT ").first_items(9) == panel
  expect game.craft_glyphs() == craft and not craft.is_empty()
}

test "a skip to an ending, or past it, stops there and shows the same closing screen" {
  (keys, verdict, second) = each(
    (docking_keys, "DOCKED", 354),
    (right.repeat(60), "BOUNCED OFF", 58),
    (right.repeat(12), "COLLISION", 381),
    (right.repeat(18) + down.repeat(18), "LOST", 2658),
  )
  var game = Game.flying(), waited = Game.flying()
  game.press("p{keys}")
  game.move_cursor_to(second)
  game.press("a" + each("", ">a") + "\r")
  game.expect_shown([verdict, "Flight time {units.clock(second)}"])
  expect game.flight().plan.at(second).turn_left == 1

  waited.press(keys)
  waited.coast_to_end()
  expect game.frame().runs() == waited.frame().runs()
}

test "the second mission goes as README.md's walk-through says" {
  var game = Game.flying(mission: 2)
  for (keys, texts) in [
    ("p{">".repeat(9)}{left}", ["cursor at 9:00 ←1", "1 planned"]),
    ("{">".repeat(15)}{".".repeat(10)}{left}", ["cursor at 24:10 ←1", "2 planned"]),
    (">".repeat(52) + right.repeat(3), ["cursor at 1:16:10 →3", "You dock in 1:30:42"]),
    ("]]", ["cursor at 1:16:12 →3", "You bounce off"]),
    ("[[", ["You dock in 1:30:42", "36 of 36"]),
    ("\r", ["PAUSED 1:16:10", "34 of 36"]),
    (">".repeat(14) + "\r", ["PAUSED 1:30:10", "31 of 36"]),
  ] {
    game.press(keys)
    game.expect_shown(texts)
  }

  game.press(" ")
  game.wait(4s)
  game.expect_shown(["DOCKED", "Fuel spent 5 of 36"])
}

// What it leaves

test "a skip leaves the burn at the cursor, which fires only once the cursor is past it" {
  var game = Game.planning(1, first_docking(10))
  game.press("\r")
  game.expect_shown(["PAUSED 0:10", "80 of 80", "13 planned"])
  (screen, flight) = (game.frame().runs(), game.flight())
  game.press("\r")
  expect game.frame().runs() == screen and game.flight() == flight
  game.press(".\r")
  game.expect_shown(["PAUSED 0:11", "67 of 80", " 0 planned", "You dock in 5:53"])
}

test "a skip into the middle of a turn leaves the craft turning, and the later burns planned" {
  var game = Game.planning(6, solutions[5])
  game.move_cursor_to(450)
  game.press("\rp")
  expect game.panel_from("NOW")[2] == "✗ Angle ° 90.0 4.0"
  game.expect_shown(["Turning left 0.2", "25 of 26", "6 planned, next at 15:00 d1"])
  expect game.shows("You dock in 1:35:04")
}

test "a skip keeps the zoom and the chosen speed, even one that the port holds down" {
  var game = Game.planning(1, first_docking())
  game.press("xx+++>>>>>")
  before = game.attempt()
  game.press("\r")
  expect game.attempt().zoom == -2 and game.attempt().pace == before.pace
  expect game.shows("PAUSED 5:00 ×50")
}

test "a skip needs no fuel, and ends a refusal" {
  var game = Game.flying()
  game.press("ad".repeat(40) + "p>{up}")
  expect game.shows("Refused")
  game.press("\r")
  game.expect_shown(["PAUSED 1:00", "FUEL LEFT 0 of 80", "The tank is empty"])
}

test "after a skip, the burn at the cursor can be changed, but not put in the past" {
  var game = Game.planning(2, solutions[1])
  game.press("\r")
  skipped = game.frame().text()
  for key in [",", "[", "<", "\{", "\t"] {
    game.press(key)
    expect game.frame().text() == skipped
  }

  game.press("]]")
  game.expect_shown(["You bounce off in 14:29", "Offset m 1.22"])
  game.press("[[")
  expect game.shows("You dock in 14:32")
  game.press(left)
  expect game.shows("2 planned, cursor at 1:16:10 →2")
  game.press(backspace)
  game.expect_shown([" 0 planned", "34 of 36"])
}

test "after a skip, the cursor can go three hours on from there" {
  var game = Game.planning(1, [])
  for time in ["3:00:00", "6:00:00"] {
    game.press(">".repeat(181) + "\r")
    game.expect_shown(["PAUSED {time}", "cursor at {time}"])
  }

  game.press(docking_keys)
  expect game.shows("You dock in 5:54")
  game.coast_to_end()
  game.expect_shown(["DOCKED", "Flight time 6:05:54", "Fuel spent 13 of 80"])
}
