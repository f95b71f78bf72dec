import ./flights { solutions }
import ./game { Game, backspace, docking_keys, down, left, right, smallest_terminal, up }
import ./missions

test "each mission can be chosen, and shows its briefing, its fuel and its own limits" {
  (index, limits) = each(
    (0, ["1.20", "10.0", "12.0"]),
    (1, ["1.20", "10.0", "10.0"]),
    (2, ["1.00", "8.0", "10.0"]),
    (3, ["1.00", "6.0", "8.0"]),
    (4, ["0.80", "5.0", "8.0"]),
    (5, ["0.60", "4.0", "6.0"]),
  )
  mission = missions.all[index]
  var game = Game.new()
  game.press(down.repeat(index))
  expect game.shows(mission.briefing.last_bytes(3)) and not game.shows("…")
  game.press("\r")
  expect game.shows("{mission.title} PAUSED") and game.shows("{mission.fuel} of {mission.fuel}")
  for row, name in ["Offset m", "Angle °", "Closing cm/s"] {
    expect game.frame().text().lines().any(line => {
      line.contains(name) and line.trim_end().ends_with(" {limits[row]}")
    })
  }
}

test "every mission can be won through the keys, with a star" {
  index = each(0..missions.all.size)
  mission = missions.all[index]
  spent = solutions[index].sum(((_, _, pulses)) => pulses)
  var game = Game.flying(mission: index + 1)
  game.fly(solutions[index])
  game.coast_to_end()
  expect game.shows("DOCKED") and not game.shows("✗")
  expect game.shows("Fuel spent {spent} of {mission.fuel}") and game.shows("Par ★ {mission.par}")

  // The last mission has no next one to move on to.
  game.leave_plot()
  expect game.shows("{mission.title} {mission.par} ★ {spent}")
  expect game.app.best.size == 1 and game.app.selected == min(index + 1, missions.all.size - 1)
}

test "a win moves on to the next mission, and the list keeps the least fuel" {
  var game = Game.flying()
  game.win_first_mission(2)
  game.leave_plot()
  expect game.app.selected == 1 and game.shows("The last stretch 13 17")

  game.press("{up}\r")
  game.win_first_mission(0)
  expect game.shows("Par ★ 13")
  game.press("r")
  game.win_first_mission(1)
  expect game.shows("Par 13")
  game.leave_plot()
  expect game.shows("The last stretch 13 ★ 13")
}

test "a failure stays on its mission, and sets no record" {
  var game = Game.flying()
  game.press("q")
  game.leave_plot()
  expect game.app.selected == 0 and game.shows("The last stretch 13 -")
}

test "a flight waits while the terminal is too small" {
  var game = Game.flying()
  game.press(" ")
  game.wait(1s)
  game.session.resize(each((75, 40), (200, 21)))
  game.press(right)
  game.wait(5s)
  expect game.shows("at least 76 by 22")
  game.session.resize((80, 24))
  expect game.shows("0:20 ×20") and game.shows("80 of 80")
}

test "the smallest terminal cuts nothing off, on any screen" {
  var game = Game.new(smallest_terminal)
  game.press(down.repeat(each(0..missions.all.size)))
  for keys in ["", "\r", docking_keys, left.repeat(80), "q"] {
    game.press(keys)
    expect not game.shows("…")
  }
}

test "the smallest terminal shows the whole of a top speed that's over 1 m/s" {
  var game = Game.new(smallest_terminal)
  game.press("\r" + right.repeat(50) + up.repeat(30))
  game.coast_to_end()
  expect game.shows("Fuel spent over time Speed, up to 185.2 cm/s")
}

type Side = Size where it <= 130
type Play = key(u8) | wait | linger | resize(Side, Side)

test "no keys or sizes break the game" (mission: u8, plays: List<Play>) {
  var game = Game.new()
  game.press(down.repeat(mission % missions.all.size) + "\r+++ ")
  for play in plays.first_items(30) {
    match play {
      :key(choice) => {
        events = game.session.active_events()
        game.session.send_event(events[choice % events.size])
      }
      :wait => game.wait(100ms)
      :linger => game.session.advance(2s)  // past a closing screen's first second
      :resize(columns, rows) => game.session.resize((columns, rows))
    }

    _ = game.frame()
  }

  game.session.resize((80, 24))
  expect game.shows("FUEL LEFT") or game.shows("Fuel spent") or game.shows("Choose a mission")
}

test "the smallest terminal cuts nothing off with a plan, in the planner or out of it" {
  set_time_limit(120s)
  var game = Game.planning(each(1, 2), [])
  game.session.resize(smallest_terminal)
  for keys in [
    docking_keys,
    ">".repeat(6),
    backspace + "\t" + backspace + ">".repeat(180) + (left + up + "a").repeat(27),
    "p" + "ad".repeat(40),
    "p",
  ] {
    game.press(keys)
    expect not game.shows("…")
    game.press("p")
    expect not game.shows("…") and game.shows("q give up")
    game.press("p")
  }
}

test "no keys break the planner" (mission: u8, choices: [u8]) {
  var game = Game.planning(mission % missions.all.size + 1, [(1, :ahead, 9), (3, :down, 4)])
  for choice in choices.first_items(20) {
    events = game.session.active_events()
    game.session.send_event(events[choice % events.size])
    game.wait(50ms)
  }

  expect game.shows(" planned") or game.shows("Fuel spent") or game.shows("Choose a mission")
}

test "the smallest terminal shows all of the planner's keys, before a skip and after it" {
  var game = Game.planning(1, [])
  game.session.resize(smallest_terminal)
  for keys in [">".repeat(180) + docking_keys, "\r"] {
    game.press(keys)
    game.expect_shown([
      "tab next burn",
      "backspace delete",
      "enter skip to the cursor",
      "q give up",
    ])
    expect game.shows("Closing cm/s 9.3 12.0") and not game.shows("…")
  }
}
