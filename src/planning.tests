// Planning burns and flying them, through the keys. planner.tests checks the commands themselves.
import ./flights { Firing, first_docking, flown_by_hand, solutions }
import ./game { Game, backspace, docking_keys, down, esc, left, right, smallest_terminal, up }
import ./missions
import ./orbit { Thruster }

type Pulses = Int where 0 <= it <= 80

// Opening and closing the planner

test "p opens the planner and pauses, p or Esc closes it, and Space closes it and flies" {
  var game = Game.flying()
  game.expect_shown(["p plan", "0 planned"])
  game.press(" ")
  game.wait(1s)
  game.press("p>{up}")
  game.wait(1s)
  game.expect_shown(["PAUSED 0:20", "1 planned, cursor at 1:20 ↑1", "p close", "tab next burn"])

  key = each("p", esc, " ")
  game.press(key)
  game.wait(1s)
  game.expect_shown(["1 planned, next at 1:20 ↑1", "p plan", "WITH YOUR PLAN"])
  expect game.shows(if key == " " { "stretch 0:40" } else { "PAUSED 0:20" })
  game.press("p")
  expect game.shows("cursor at {if key == " " { "0:40" } else { "0:20" }} (no burn)")
}

test "whatever keys came before, Esc closes the planner and changes nothing else" (
  mission: u8,
  choices: [u8],
) {
  var game = Game.planning(mission % missions.all.size + 1, [(1, :ahead, 9), (300, :down, 4)])
  for choice in choices.first_items(12) {
    events = game.session.active_events()
    game.session.send_event(events[choice % events.size])
    game.wait(50ms)
    if game.flight().ending is not none { return }
  }

  var expected = copy game.attempt()
  expected.close_planner()
  for _ in 0..3 {
    game.press(esc)
    expect game.attempt() == expected
  }
}

test "the zoom, the clock's speed and q work in the planner" {
  var game = Game.planning(1, [(0, :up, 1)])
  game.press("xxxx++-")
  game.expect_shown(["┤ 50 m", "PAUSED 0:00 ×50", "cursor at 0:00 ↑1"])
  game.press("q")
  game.expect_shown(["CALLED OFF", "Fuel spent 0 of 80"])
}

test "the planner's own keys do nothing while it's closed" {
  var game = Game.planning(1, [(0, :up, 1)])
  game.press("p")
  before = game.frame().text()
  game.press(".>]}},<[\{\t{backspace}\r")
  expect game.frame().text() == before
}

// Changing the plan

test "each thruster key plans its own pulse, and the opposite key takes it away" {
  var game = Game.planning(1, [])
  game.press("aaa{up}{up}{right}")
  expect game.shows("6 planned, cursor at 0:00 →1 ↑2 a3")
  game.press("ddd{down}{down}{left}")
  game.expect_shown(["0 planned, cursor at 0:00 (no burn)", "IF YOU COAST"])
  game.press("ddd{down}{down}{left}")
  game.expect_shown(["6 planned, cursor at 0:00 ←1 ↓2 d3", "FUEL LEFT 80 of 80"])
}

test "a burn slides with the cursor, Tab goes round the burns, and Backspace deletes one" {
  var game = Game.planning(2, solutions[1])
  game.expect_shown(["You dock in 1:30:42", "Offset m 0.79", "Closing cm/s 1.2"])
  game.press("]]")
  game.expect_shown(["You bounce off in 1:30:39", "Offset m 1.22"])
  game.press("[[[[[")
  game.expect_shown(["cursor at 1:16:07 →3", "You dock in 1:30:49", "Offset m 0.07"])
  for (key, burn) in [("\{", "1:15:07 →3"), ("}", "1:16:07 →3")] {
    game.press(key)
    expect game.shows("5 planned, cursor at {burn}")
  }

  for burn in ["9:00 ←1", "24:10 ←1", "1:16:07 →3"] {
    game.press("\t")
    expect game.shows("cursor at {burn}")
  }

  game.press(each(backspace, "\x08"))
  game.expect_shown(["2 planned, cursor at 1:16:07 (no burn)", "FUEL LEFT 36 of 36"])
}

test "the cursor and the burns stay within three hours of now" {
  var game = Game.planning(1, [])
  game.press(",")
  expect game.shows("cursor at 0:00")
  game.press(">".repeat(181) + docking_keys + "]")
  game.expect_shown(["cursor at 3:00:00 →9 ↓4", "You dock in 3:05:54"])
  game.press("<a}")
  expect game.shows("14 planned, cursor at 2:59:00 a1")
}

test "a burn can be changed until the clock leaves its second, and is then out of the plan" {
  var game = Game.planning(1, first_docking(10))
  game.press("p")
  game.coast_to(10)
  game.press("p")
  game.expect_shown(["PAUSED 0:10", "FUEL LEFT 80 of 80", "13 planned, cursor at 0:10 →9 ↓4"])
  if each(true, false) {
    game.press("q")
    game.expect_shown(["CALLED OFF", "Fuel spent 0 of 80"])
    game.press("r")
    game.expect_shown([" 0 planned", "IF YOU COAST", "p plan"])
  } else {
    game.press("p")
    game.coast_to(11)
    game.expect_shown(["FUEL LEFT 67 of 80", " 0 planned", "IF YOU COAST", "You dock in 5:53", "*"])
  }
}

// What the screen shows at the cursor

test "the panel and the map are of the craft at the cursor, with that second's burn counted" {
  var game = Game.planning(6, solutions[5])
  game.expect_shown(["You dock in 1:42:34", "Offset m 0.54", "Closing cm/s 2.2"])
  game.move_cursor_to(450)
  game.expect_shown(["AT 7:30", "Angle ° 90.0", "Turning left 0.2", "▼"])
  game.move_cursor_to(900)
  game.expect_shown(["AT 15:00", "Turning 0.0", "▶"])
  expect game.panel_from("AT 15:00").first_items(9).has("✓ Angle ° 0.0 4.0")
    and not game.shows("NOW")

  game.press("p")
  game.expect_shown(["NOW", "Angle ° 180.0", "◀"])
  game.coast_to_end()
  game.expect_shown(["DOCKED", "Flight time 1:42:34", "Fuel spent 7 of 26"])
  game.expect_shown(["Offset m 0.54", "Closing cm/s 2.2"])
}

test "the panel at the cursor reads as NOW does, after the same pulses by hand" {
  burns = solutions[1][..each(1..=3)]
  var planned = Game.planning(2, burns), by_hand = Game.flying(mission: 2)
  by_hand.fly(burns)
  foreseen = planned.panel_from("To the port").first_items(8).filter(line => line != "limit")
  expect foreseen
    == by_hand.panel_from("To the port").first_items(4) + by_hand.panel_from("NOW")[1..4]
}

test "the forecast looks past the cursor only while the planner is open" {
  var game = Game.flying()
  game.press("{left}{left}{left}p")
  expect not game.shows("You drift")
  game.move_cursor_to(3 * 3600)
  game.expect_shown(["IF YOU COAST", "You drift out of radar"])
  game.press("p")
  expect not game.shows("You drift")
}

// Too little fuel

test "taps that leave the plan short of fuel bring a warning, and its last pulse fires nothing" {
  var game = Game.planning(1, first_docking(60))
  expect game.shows("You dock in 6:54")
  game.press("p" + "ad".repeat(33) + "a")
  expect game.shows("13 of 80") and not game.shows("Too little fuel")
  game.press("d")
  warning = "Too little fuel: 12 left for 13 planned, so the last 1 won't fire."
  game.expect_shown([warning, "next at 1:00 →9 ↓4", "You hit a solar panel in", "8:27"])

  game.press("p\t{right}")
  game.expect_shown(["Refused. {warning}", "13 planned, cursor at 1:00 →9 ↓4"])
  game.press(".")
  expect game.shows(warning) and not game.shows("Refused")
  game.coast_to_end()
  game.expect_shown(["COLLISION", "Flight time 8:27", "Fuel spent 80 of 80"])
  expect game.flight().pulses[68..].map(pulse => pulse.thruster)
    == List.filled(9, Thruster.ahead) + List.filled(3, Thruster.down)
}

test "a refusal leaves the warning about fuel, and both fit the smallest terminal" {
  (planned, pairs, texts) = each(
    (5, 39, ["Refused", "the last 3 won't fire"]),
    (80, 40, ["Refused", "the last 80 won't fire"]),
    (80, 20, ["Refused", "40 left for 80 planned, so the last 40 won't fire."]),
    (80, 0, ["Refused", "Refused: no fuel for another pulse, with 80 left and 80 planned."]),
  )
  var game = Game.planning(1, [(60, :ahead, planned)])
  game.session.resize(smallest_terminal)
  game.press("p{"ad".repeat(pairs)}p>>{right}")
  game.expect_shown(texts)
  expect game.shows(" {planned} planned, cursor at 2:00 (no burn)") and not game.shows("…")
}

test "whatever keys are pressed, the warning shows in full just while the plan is short" (
  planned: Pulses,
  spent: Pulses,
  choices: [u8],
) {
  var game = Game.new(smallest_terminal)
  game.press("\r")

  // Nothing is drawn between these pulses, since a frame for each would make the test slow.
  edit attempt = game.attempt()
  attempt.open_planner()
  attempt.plan(:move(60))
  for _ in 0..planned { attempt.plan(:tap(:ahead)) }
  for _ in 0..spent { attempt.fire(:turn_left) }

  keys = [right, left, up, "a", "p", ".", "]", "\t", "\r", backspace, " "]
  for choice in choices.first_items(8) {
    game.press(keys[choice % keys.size])
    screen = game.frame().text()
    short = game.flight().plan.pulses() - game.flight().fuel
    expect screen.contains("won't fire") == (short > 0)
    expect short <= 0 or screen.contains("the last {short} won't fire.")
    expect screen.contains("Refused") == (game.attempt().planner?.has_refused == true)
  }
}

// Flying the plan

test "a planned docking costs nothing until it's flown" {
  var game = Game.planning(1, first_docking())
  game.expect_shown(["FUEL LEFT 80 of 80", "13 planned", "WITH YOUR PLAN", "You dock in 5:54"])
  game.press(left)
  game.expect_shown(["12 planned", "You bounce off in 6:31", "✗ Offset m 1.46"])
  game.press(right)
  game.coast_to_end()
  game.expect_shown(["DOCKED", "Flight time 5:54", "Fuel spent 13 of 80", "Par ★ 13"])
  game.expect_shown(["Offset m 1.14", "Speed at contact 9.9 cm/s"])
}

test "a burn in the last second before a touch fires, and one at the touch doesn't" {
  var game = Game.planning(1, first_docking() + [(353, Thruster.ahead, 3)])
  if each(true, false) {
    game.expect_shown(["AT 5:53", "To the port", "You bounce off in 5:54", "✗ Closing cm/s 12.3"])
    game.coast_to_end()
    game.expect_shown(["BOUNCED OFF", "time 5:54", "✗ Closing cm/s 12.3", "Fuel spent 16 of 80"])
  } else {
    game.press("]")
    expect game.panel_from("AT 5:54").join(" ").starts_with("AT 5:54 The flight has ended by then.")
    expect game.shows("You dock in 5:54") and not game.shows("To the port")
    game.coast_to_end()
    game.expect_shown(["DOCKED", "Flight time 5:54", "Fuel spent 13 of 80"])
  }
}

test "a plan ends on the same closing screen as taps by hand, however the clock is run" {
  var planned = Game.planning(2, solutions[1]), by_hand = Game.flying(mission: 2)
  by_hand.fly(solutions[1])
  by_hand.coast_to_end()

  // The keys to start with, and those to press after each real second.
  (start, interruptions) = each((" ", ""), ("+++ ", ""), ("+++ ", "-- p>p+ + p, "))
  planned.press(start)
  while planned.flight().ending is none {
    // Nothing is drawn between these ticks, since a frame for each would make the test slow.
    edit attempt = planned.attempt()
    for _ in 0..20 { attempt.tick() }
    if planned.flight().ending is none { planned.press(interruptions) }
  }

  planned.expect_shown(["DOCKED", "Flight time 1:30:42", "Fuel spent 5 of 36"])
  expect planned.frame().runs() == by_hand.frame().runs() and planned.flight() == by_hand.flight()
}

test "any plan flies as its pulses do by hand, through pauses and changes of speed" (
  burns: [(u8, Thruster)],
  choices: [u8],
) {
  var pulses: List<Firing> = [], second = 0
  for (wait, thruster) in burns.first_items(6) {
    pulses.push((second, thruster, 1 + wait % 3))
    second += 1 + wait % 5
  }

  var game = Game.planning(2, pulses)
  game.press(" ")
  for choice in choices.first_items(12) {
    game.press(["+", "++++", "-", " ", "p", "p "][choice % 6])
    game.wait(100ms)
  }

  var by_hand = flown_by_hand(missions.all[1], pulses, game.flight().seconds)
  by_hand.plan = game.flight().plan
  expect game.flight() == by_hand
  expect by_hand.plan.pulses() == pulses.sum(((_, _, taps)) => taps) - by_hand.pulses.size
}

test "every mission can be won with a star by a plan alone" {
  index = each(0..missions.all.size)
  var game = Game.planning(index + 1, solutions[index])
  game.move_cursor_to(3600)  // The fourth docks more than a lap after its last burn.
  foreseen = game.contact_readings()
  game.coast_to_end()
  game.expect_shown(["DOCKED", "Par ★"])
  expect index != 3 or game.flight().seconds > 1170 + 92 * 60
  expect game.contact_readings() == foreseen
}
