// A Session runs the view with no terminal.
import extra/term_ui as ui
import extra/tui { Frame }

const up = "\x1b[A"
const down = "\x1b[B"
const right = "\x1b[C"
const left = "\x1b[D"

type Game { app: App, session: ui.Session }

fn Game.new(size: (Int, Int) = (80, 24)) -> Game {
  var game = Game { app: App.new(), session: ui.Session.new(size) }
  _ = game.frame()
  game
}

fn Game.frame(edit self) -> Frame {
  @session.render((edit provider) => with ui.View = edit provider { show(edit @app) })
}

fn Game.shows(edit self, text: Str) -> Bool { @frame().text().contains(text) }

fn Game.press(edit self, keys: Str) {
  @session.send_keys(keys)
  _ = @frame()
}

fn Game.wait(edit self, time: Duration) {
  for _ in 0..time.ms() / 50 {
    @session.advance(50ms)
    _ = @frame()
  }
}

test "each thruster key fires its own pulse" {
  var game = Game.new()
  game.press("{right}{left}{up}{down}ad")
  expect game.app.flight.pulses.map(pulse => pulse.thruster)
    == [:ahead, :back, :up, :down, :turn_left, :turn_right]
}

test "a flight waits for Space, and then runs at the speed on the screen" {
  var game = Game.new()
  game.wait(1s)
  expect game.shows("PAUSED  0:00  ×20")
  game.press(" ")
  game.wait(1s)
  expect game.shows("0:20  ×20") and not game.shows("PAUSED")
  game.press("++-")
  game.wait(1s)
  expect game.shows("1:10  ×50")
}

test "z and x zoom the map" {
  var game = Game.new()
  expect game.shows("┤ 5 m")
  game.press("xxxx")
  expect game.shows("┤ 20 m")
  game.press("zzzz")
  expect game.shows("┤ 5 m")
}
