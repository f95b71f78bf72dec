// A Session runs the view with no terminal.
import extra/tui { Frame }

const right = "\x1b[C"

type Game { app: App, session: ui.Session }

fn Game.new(size: (Int, Int) = (80, 24)) -> Game {
  var game = Game { app: App.new(), session: ui.Session.new(size) }
  _ = game.frame()
  game
}

fn Game.frame(edit self) -> Frame {
  @session.render((edit provider) => with ui.View = edit provider { show(edit @app) })
}

fn Game.shows(edit self, text: Str) -> Bool { @frame().text().contains(text) }

fn Game.press(edit self, keys: Str) {
  @session.send_keys(keys)
  _ = @frame()
}

fn Game.wait(edit self, time: Duration) {
  for _ in 0..time.ms() / 50 {
    @session.advance(50ms)
    _ = @frame()
  }
}

test "a pulse ahead moves the craft ahead and up" {
  var game = Game.new()
  expect game.shows("Ahead -60.0 m, up 0.0 m")
  game.press(right)
  game.wait(5s)
  expect game.shows("Ahead -59.0 m, up 0.1 m")
}
