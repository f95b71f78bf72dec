// What holds on every screen. Each screen's own tests are in files of their own.
import ./game { Game, backspace, docking_keys, down, left, right, smallest_terminal, up }
import ./missions

type Side = Size where it <= 130
type Play = key(u8) | wait | linger | resize(Side, Side)

// The terminal's size

test "no mission starts while the terminal is too small" {
  var game = Game.new((75, 22))
  expect game.shows("at least 76 by 22")
  game.press("\r")
  game.session.resize((80, 24))
  expect game.shows("Choose a mission")
}

test "a flight waits while the terminal is too small" {
  var game = Game.flying()
  game.press(" ")
  game.wait(1s)
  game.session.resize(each((75, 40), (200, 21)))
  game.press(right)
  game.wait(5s)
  expect game.shows("at least 76 by 22")
  game.session.resize((80, 24))
  expect game.shows("0:20 ×20") and game.shows("80 of 80")
}

test "the smallest terminal cuts nothing off, on any screen" {
  var game = Game.new(smallest_terminal)
  game.press(down.repeat(each(0..missions.all.size)))
  for keys in ["", "\r", docking_keys, left.repeat(80), "q"] {
    game.press(keys)
    expect not game.shows("…")
  }
}

test "the smallest terminal cuts nothing off with a plan, in the planner or out of it" {
  set_time_limit(120s)
  var game = Game.planning(each(1, 2), [])
  game.session.resize(smallest_terminal)
  for keys in [
    docking_keys,
    ">".repeat(6),
    backspace + "\t" + backspace + ">".repeat(180) + (left + up + "a").repeat(27),
    "p" + "ad".repeat(40),
    "p",
  ] {
    game.press(keys)
    expect not game.shows("…")
    game.press("p")
    expect not game.shows("…") and game.shows("q give up")
    game.press("p")
  }
}

test "the smallest terminal shows all of the planner's keys, before a skip and after it" {
  var game = Game.planning(1, [])
  game.session.resize(smallest_terminal)
  for keys in [">".repeat(180) + docking_keys, "\r"] {
    game.press(keys)
    game.expect_shown([
      "tab next burn",
      "backspace delete",
      "enter skip to the cursor",
      "q give up",
    ])
    expect game.shows("Closing cm/s 9.3 12.0") and not game.shows("…")
  }
}

test "the smallest terminal shows the whole of a top speed that's over 1 m/s" {
  var game = Game.new(smallest_terminal)
  game.press("\r" + right.repeat(50) + up.repeat(30))
  game.coast_to_end()
  expect game.shows("Fuel spent over time Speed, up to 185.2 cm/s")
}

// Any keys at all

test "no keys or sizes break the game" (mission: u8, plays: List<Play>) {
  var game = Game.new()
  game.press(down.repeat(mission % missions.all.size) + "\r+++ ")
  for play in plays.first_items(30) {
    match play {
      :key(choice) => {
        events = game.session.active_events()
        game.session.send_event(events[choice % events.size])
      }
      :wait => game.wait(100ms)
      :linger => game.session.advance(2s)  // past a closing screen's first second
      :resize(columns, rows) => game.session.resize((columns, rows))
    }

    _ = game.frame()
  }

  game.session.resize((80, 24))
  expect game.shows("FUEL LEFT") or game.shows("Fuel spent") or game.shows("Choose a mission")
}

test "no keys break the planner" (mission: u8, choices: [u8]) {
  var game = Game.planning(mission % missions.all.size + 1, [(1, :ahead, 9), (3, :down, 4)])
  for choice in choices.first_items(20) {
    events = game.session.active_events()
    game.session.send_event(events[choice % events.size])
    game.wait(50ms)
  }

  expect game.shows(" planned") or game.shows("Fuel spent") or game.shows("Choose a mission")
}
