// Helpers for the tests that play the game through its keys, and read its screen. A Session runs
// the view with no terminal.
import extra/term_ui as ui
import extra/tui { Frame, Style }
import ./app { Attempt }
import ./dots { Cell }
import ./flight { Flight }
import ./flights { Firing, first_docking }
import ./frames { Glyph, glyphs_of, squeezed }
import ./orbit { Thruster }
import ./palette
import ./view

pub const up = "\x1b[A"
pub const down = "\x1b[B"
pub const right = "\x1b[C"
pub const left = "\x1b[D"
pub const esc = "\x1b"
pub const backspace = "\x7f"

pub table key_of(thruster: Thruster) -> Str {
  :ahead      => right
  :back       => left
  :up         => up
  :down       => down
  :turn_left  => "a"
  :turn_right => "d"
}

// The keys of the first mission's docking, which is →9 ↓4.
pub const docking_keys: Text =
  first_docking().map(((_, thruster, pulses)) => key_of(thruster).repeat(pulses)).join("")

pub const smallest_terminal = (76, 22)

pub data Game { state: view.State, session: ui.Session }

// Starting a game

pub fn Game.new(size: (Int, Int) = (80, 24)) -> Game {
  var game = Game { state: view.State.new(), session: ui.Session.new(size) }
  _ = game.frame()
  game
}

// At the start of a mission, by its number on the screen.
pub fn Game.flying(mission: Int = 1) -> Game {
  var game = Game.new()
  game.press(down.repeat(mission - 1) + "\r")
  game
}

// At the start of a mission, with these burns planned and the cursor on the last.
pub fn Game.planning(mission: Int, burns: [Firing]) -> Game {
  var game = Game.flying(mission)
  game.press("p")
  for (second, thruster, pulses) in burns {
    game.move_cursor_to(second)
    game.press(key_of(thruster).repeat(pulses))
  }

  game
}

// The first mission, just as these keys have brought up its closing screen.
pub fn Game.ended_by(keys: Str) -> Game {
  var game = Game.flying()
  game.press(keys)
  game.wait_for_ending()
  game
}

// Playing

pub fn Game.press(edit self, keys: Str) {
  @session.send_keys(keys)
  _ = @frame()
}

pub fn Game.wait(edit self, time: Duration) {
  for _ in 0..time.ms() / 50 {
    @session.advance(50ms)
    _ = @frame()
  }
}

// Runs a paused clock, and pauses it again at exactly this second. A tick is at most ten seconds at
// the fastest speed, and at most one after three presses of -.
pub fn Game.coast_to(edit self, second: Int) {
  @press("++++++ ")
  while @flight().seconds + 10 <= second and @flight().ending is none { @wait(50ms) }
  @press("---")
  while @flight().seconds < second and @flight().ending is none { @wait(50ms) }
  @press(" ")
}

// Stops at the very tick that brings up the closing screen.
fn Game.wait_for_ending(edit self) {
  while @flight().ending is none { @wait(50ms) }
  expect @shows("Your approach")
}

// Runs a paused clock at its fastest until the mission is over.
pub fn Game.coast_to_end(edit self) {
  @press("+++ ")
  @wait_for_ending()
}

pub fn Game.fly(edit self, burns: [Firing]) {
  for (second, thruster, pulses) in burns {
    @coast_to(second)
    @press(key_of(thruster).repeat(pulses))
  }
}

// Moves the open planner's cursor to this second.
pub fn Game.move_cursor_to(edit self, second: Int) {
  planner = @attempt().planner else panic("the planner isn't open")
  apart = second - planner.cursor(@flight())
  (by_minute, by_second) = if apart > 0 { (">", ".") } else { ("<", ",") }
  @press(by_minute.repeat(apart.abs() / 60) + by_second.repeat(apart.abs() % 60))
}

pub fn Game.win_first_mission(edit self, wasted_pairs: Int) {
  @press(docking_keys + "ad".repeat(wasted_pairs))
  @coast_to_end()
}

// Waits out the closing screen's first second, and then presses a key.
pub fn Game.leave_plot(edit self, key: Str = "\r") {
  @wait(1050ms)
  @press(key)
}

// Looking

pub fn Game.attempt(self) -> edit Attempt { @state.app.attempt else panic("it isn't flying") }

pub fn Game.flight(self) -> Flight { @attempt().flight }

pub fn Game.frame(edit self) -> Frame {
  @session.render((edit provider) => with ui.View = edit provider { view.show(edit @state) })
}

// Any run of spaces on the screen counts as one.
pub fn Game.shows(edit self, text: Str) -> Bool { squeezed(@frame().text()).contains(text) }

pub fn Game.expect_shown(edit self, texts: [Str]) {
  screen = squeezed(@frame().text())
  for text in texts { expect screen.contains(text) }
}

// Presses a key after this long, and expects the closing screen to stay up with this verdict.
pub fn Game.expect_ignored(edit self, key: Str, after: Duration, verdict: Str) {
  @session.advance(after)
  _ = @frame()
  @press(key)
  expect @shows("Your approach") and @shows(verdict) and not @session.has_quit()
}

// The lines of the panel on the right, from the one with this heading on.
pub fn Game.panel_from(edit self, heading: Str) -> List<Text> {
  var lines = List<Text>()
  for line in @frame().text().lines() {
    (_, some(panel)) = line.cut_text("│") else continue
    if panel.contains(heading) or not lines.is_empty() { lines.push(squeezed(panel)) }
  }

  lines
}

// The readings at contact, whether they're foreseen or on the closing screen.
pub fn Game.contact_readings(edit self) -> List<Text> {
  copy @panel_from("AT CONTACT").first_items(4)
}

// What the panel says of a flight with no plan.
pub fn Game.outlook(edit self) -> Text { @panel_from("IF YOU COAST").join(" ") }

// The line above the list of keys.
pub fn Game.advice(edit self) -> Text { squeezed(@frame().text().lines().last_items(2)[0]) }

// The style of each filled cell of the fuel gauge.
pub fn Game.gauge(edit self) -> List<Style> {
  glyphs_of(@frame()).values().filter(glyph => glyph.char == '━').map(glyph => glyph.style)
}

// The map is to the left of the panel, between the title and the count of the plan's pulses.
pub fn Game.map_lines(edit self) -> List<Text> {
  lines = @frame().text().lines().map(line => "{line.cut_text("│").0}")
  end = lines.find_where(line => line.contains(" planned")) else panic("it isn't flying")
  copy lines[1..end]
}

pub fn Game.marks(edit self) -> Int { @map_lines().sum(line => line.count("◆")) }

// The craft on the map. The advice, which is below row 20, has the same color.
pub fn Game.craft_glyphs(edit self) -> Map<Cell, Glyph> {
  glyphs_of(@frame()).filter(((_, row), glyph) => row < 20 and glyph.style == palette.craft)
}
