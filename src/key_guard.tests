// When keys work on the closing screen.
import extra/tui { Event }
import ./flights { first_docking }
import ./game { Game, docking_keys, down, esc, left, right, up }

// Each way to end the first mission, as the keys before the last, the last key and the verdict.
const endings: List<(Text, Text, Text)> = [
  ("", "q", "CALLED OFF"),
  ("p", "q", "CALLED OFF"),
  ("{docking_keys}p>>>>>>>", "\r", "DOCKED"),
  ("{right.repeat(60)}p>", "\r", "BOUNCED OFF"),
  ("{right.repeat(12)}p>>>>>>>", "\r", "COLLISION"),
  ("{up.repeat(80)}p{">".repeat(30)}", "\r", "LOST"),
  ("{right.repeat(60)}p{".".repeat(57)}\r", " ", "BOUNCED OFF"),
]

// In milliseconds.
type FirstRepeat = Int where 0 <= it <= 1000
type NextRepeat = Int where 0 <= it <= 100

// In twentieths of a second, so that presses often fall just on a limit.
type Gap = Int where 0 <= it <= 6

// Keys that were meant for the flight

test "late taps leave the plot alone, and r starts afresh" {
  var game = Game.ended_by("{up}+ q"), untouched = Game.ended_by("{up}+ q")
  game.press("{up}{down}{left}{right}ad +-zx")
  game.wait(1s)
  untouched.wait(1s)
  expect game.frame().text() == untouched.frame().text()
  game.press("r")
  expect game.shows("FUEL LEFT 80 of 80") and game.shows("PAUSED 0:00 ×20")
}

test "a q that comes just too late to give up still shows the plot" {
  var game = Game.flying()
  game.press(right.repeat(12))
  game.coast_to_end()
  game.wait(200ms)
  game.press("q")
  expect not game.session.has_quit() and game.shows("COLLISION")
}

// Nobody can stop a finger at once, so any key that works in flight may land on the closing screen.
test "no key that was meant for the flight changes the screen that interrupts it" {
  var game = Game.flying()
  game.press(each(docking_keys, right.repeat(60), right.repeat(12), up.repeat(80)))
  flight_keys = game.session.active_events() + [Event.key(:escape, :plain)]
  game.coast_to_end()
  plot = game.frame().text()
  for _ in 0..20 {
    for key in flight_keys {
      game.session.send_event(key)
      expect game.frame().text() == plot and not game.session.has_quit()
    }

    game.wait(50ms)
  }
}

test "no key that was meant for the planner changes the closing screen that a skip brings" {
  var game = Game.planning(1, first_docking())
  game.move_cursor_to(600)
  planner_keys = game.session.active_events()
  game.press(each("\r", "\r\r\r"))
  game.expect_shown(["DOCKED", "r try again"])
  expect not game.shows("enter missions")
  plot = game.frame().text()
  for _ in 0..20 {
    for key in planner_keys {
      game.session.send_event(key)
      expect game.frame().text() == plot and not game.session.has_quit()
    }

    game.wait(50ms)
  }

  game.wait(200ms)
  expect game.shows("enter missions r try again q quit")
  game.press("\r")
  expect game.shows("The last stretch 13 ★ 13")
}

// Keys that are held

test "an Enter that's held after it skips to a docking leaves the plot up" {
  var game = Game.flying()
  game.press("{docking_keys}p>>>>>>>\r")
  game.expect_ignored("\r", 700ms, "DOCKED")
  for _ in 0..90 { game.expect_ignored("\r", 1s / 30, "Flight time 5:54") }

  game.wait(500ms)
  game.press("\r")
  game.expect_shown(["Choose a mission", "The last stretch 13 ★ 13"])
}

test "a q that's held after it gives up leaves the plot up" {
  var game = Game.flying()
  game.press("q")
  game.expect_ignored("q", 400ms, "CALLED OFF")
  for _ in 0..36 { game.expect_ignored("q", 1s / 12, "CALLED OFF") }

  game.wait(500ms)
  game.press("q")
  expect game.session.has_quit()
}

test "however a mission ends, holding the key that ended it leaves the closing screen up" (
  way: u8,
  first: FirstRepeat,
  later: [NextRepeat],
) {
  (earlier_keys, key, verdict) = endings[way % endings.size]
  var game = Game.ended_by(earlier_keys + key)
  game.expect_ignored(key, 1ms * first, verdict)
  for gap in later.first_items(10) + List.filled(11, 100) {
    game.expect_ignored(key, 1ms * gap, verdict)
  }
}

// The plot of a very long flight is slow to draw. Repeats then pile up, and are read together.
test "a held key leaves the closing screen up, however late its repeats are read" (
  way: u8,
  backlogs: [u8],
) {
  (earlier_keys, key, verdict) = endings[way % endings.size]
  var game = Game.ended_by(earlier_keys + key)
  for backlog in backlogs.first_items(5) {
    repeats = 1 + backlog % 15
    game.session.advance(100ms * repeats)
    for _ in 0..repeats { game.expect_ignored(key, 0s, verdict) }
  }
}

test "a key that's held while the terminal is too small is still held when the plot comes back" {
  key = each("\r", esc)
  var game = Game.ended_by("q")
  game.session.resize((40, 10))
  for _ in 0..20 {
    game.wait(100ms)
    game.press(key)
  }

  game.session.resize((80, 24))
  game.expect_ignored(key, 100ms, "CALLED OFF")
  game.session.resize((40, 10))
  game.press("q")
  expect game.session.has_quit()
}

// When the waits are over

test "a second after an ending, Enter and q are offered and work, and so does Esc" {
  var game = Game.flying()

  // The second attempt has to wait as long as the first.
  for keys in ["", "r"] {
    game.press(keys + right.repeat(60))
    game.coast_to_end()
    game.wait(950ms)
    expect game.shows("r try again")
      and not game.shows("enter missions")
      and not game.shows("q quit")
    game.wait(50ms)
    expect game.shows("enter missions r try again q quit")
  }

  key = each("q", esc, "\r")
  game.wait(50ms)
  game.session.send_keys(key)
  expect game.shows(if key == "q" { "BOUNCED OFF" } else { "Choose a mission" })
  expect game.session.has_quit() == (key == "q")
}

test "q gives up, and then Esc leaves the plot or q quits" {
  var game = Game.flying()
  game.press("q")
  expect game.shows("CALLED OFF")
  game.leave_plot(esc)
  expect game.shows("Choose a mission")

  game.press("\rq")
  expect game.shows("CALLED OFF") and not game.session.has_quit()
  game.leave_plot("q")
  expect game.session.has_quit()
}

test "Enter, Esc and q do nothing half a second after a docking, and Esc works a second later" {
  var game = Game.flying()
  game.press(docking_keys)
  game.coast_to_end()
  game.wait(500ms)
  for key in ["\r", esc, "q"] { game.expect_ignored(key, 0s, "DOCKED") }

  game.wait(1s)
  game.press(esc)
  expect game.shows("Choose a mission")
}

test "Enter, Esc and q work exactly after the first second and a fifth of a second's rest" (
  way: u8,
  start: Gap,
  presses: [(u8, Gap)],
) {
  (earlier_keys, last_key, verdict) = endings[way % endings.size]
  var game = Game.ended_by(earlier_keys + last_key)
  var now = 150ms * start, earlier = List<(Str, Duration)>()
  game.wait(now)
  for (choice, gap) in presses.first_items(20) {
    key = ["\r", esc, "q"][choice % 3]
    game.wait(50ms * gap)
    now += 50ms * gap
    if now > 1s and earlier.all(((other, time)) => other != key or now - time > 200ms) {
      game.press(key)
      expect game.session.has_quit() == (key == "q")
      expect game.shows(if key == "q" { verdict } else { "Choose a mission" })
      return
    }

    game.expect_ignored(key, 0s, verdict)
    earlier.push((key, now))
  }

  // The r key never has to wait.
  game.press("r")
  expect game.shows("PAUSED 0:00")
}

test "r starts again at once after q, and the next ending has a whole second of its own" {
  var game = Game.flying()
  game.press("qr")
  expect game.shows("PAUSED 0:00")

  game.press("q")
  game.wait(each(900ms, 2s))
  game.press("rq")
  game.expect_ignored("q", 1s, "CALLED OFF")
  game.leave_plot("q")
  expect game.session.has_quit()
}
