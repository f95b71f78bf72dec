// A Session runs the view with no terminal.
import extra/term_ui as ui
import extra/tui { Frame }

const up = "\x1b[A"
const down = "\x1b[B"
const right = "\x1b[C"
const left = "\x1b[D"

type Game { app: App, session: ui.Session }

fn Game.new(size: (Int, Int) = (80, 24)) -> Game {
  var game = Game { app: App.new(), session: ui.Session.new(size) }
  _ = game.frame()
  game
}

fn Game.frame(edit self) -> Frame {
  @session.render((edit provider) => with ui.View = edit provider { show(edit @app) })
}

// Any run of spaces on the screen counts as one.
fn Game.shows(edit self, text: Str) -> Bool {
  @frame().text().words().list().join(" ").contains(text)
}

fn Game.press(edit self, keys: Str) {
  @session.send_keys(keys)
  _ = @frame()
}

fn Game.wait(edit self, time: Duration) {
  for _ in 0..time.ms() / 50 {
    @session.advance(50ms)
    _ = @frame()
  }
}

test "each thruster key fires its own pulse" {
  var game = Game.new()
  game.press("{right}{left}{up}{down}ad")
  expect game.app.flight.pulses.map(pulse => pulse.thruster)
    == [:ahead, :back, :up, :down, :turn_left, :turn_right]
}

test "a flight waits for Space, and then runs at the speed on the screen" {
  var game = Game.new()
  game.wait(1s)
  expect game.shows("PAUSED 0:00 ×20")
  game.press(" ")
  game.wait(1s)
  expect game.shows("0:20 ×20") and not game.shows("PAUSED")
  game.press("++-")
  game.wait(1s)
  expect game.shows("1:10 ×50")
}

test "z and x zoom the map" {
  var game = Game.new()
  expect game.shows("┤ 10 m")
  game.press("xxxx")
  expect game.shows("┤ 50 m")
  game.press("zzzz")
  expect game.shows("┤ 10 m")
}

test "the instruments show the mission's limits, and which are met" {
  var game = Game.new()
  expect game.shows("To the port 34.0 m") and game.shows("✓ Offset m 0.00 1.20")
  game.press("{left}{up}{up}dd")
  expect game.shows("Moving ← 1.0 cm/s") and game.shows("Moving ↑ 2.0 cm/s")
  expect game.shows("Turning right 0.4 °/s") and game.shows("✗ Closing cm/s -1.0 12.0")
  game.press(" ")
  game.wait(1500ms)
  expect game.shows("✗ Angle ° 12.0 10.0")
}

test "the gauge drops by one for each key, even one that's held, until the tank is empty" {
  var game = Game.new()
  game.press(up.repeat(79))
  expect game.shows("FUEL LEFT 1 of 80")
  game.press(up.repeat(5))
  expect game.shows("FUEL LEFT 0 of 80") and game.shows("Moving ↑ 80.0 cm/s")
  expect game.shows("The tank is empty")
}

test "the forecast says in words what coasting comes to" {
  (keys, outlook) = each(
    ("", "You get no nearer"),
    (right.repeat(3), "You miss the port by"),
    (right.repeat(12), "You hit a solar panel"),
    (right.repeat(60), "You bounce off in"),
    (right.repeat(9) + down.repeat(4), "You dock in"),
    (left.repeat(30), "You drift out of radar"),
  )
  var game = Game.new()
  game.press(keys)
  expect game.shows(outlook)
}
