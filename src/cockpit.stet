// The screen during a flight, and its keys.
import extra/term_ui as ui
import extra/tui { Key }
import ./app { Attempt }
import ./forecast { Forecast }
import ./instruments
import ./map
import ./orbit { Thruster }
import ./pace
import ./palette
import ./units
import ./widgets

table key_for(thruster: Thruster) -> Key {
  :ahead      => :right
  :back       => :left
  :up         => :up
  :down       => :down
  :turn_left  => :char('a')
  :turn_right => :char('d')
}

const keys = [
  ("←↑↓→", "thrust"),
  ("a d", "turn"),
  ("space", "pause"),
  ("- +", "clock"),
  ("z x", "zoom"),
  ("q", "give up"),
]

pub fn show(edit attempt: Attempt) {
  handle_events(edit attempt)
  forecast = Forecast.of(attempt.flight)
  widgets.title_bar(attempt.flight.mission.title, clock_status(attempt))
  ui.row(gap: 1, () => {
    ui.column(width: :fill, () => {
      ui.canvas(
        (edit frame) => map.draw_flight(
          edit frame,
          attempt.flight,
          forecast,
          attempt.zoom,
          attempt.puff(),
        )
      )
      if attempt.flight.seconds == 0 { ui.text(attempt.flight.mission.briefing) }
    })

    ui.separator()
    instruments.show(attempt.flight, forecast)
  })

  ui.label(advice(attempt), style: palette.notice)
  widgets.key_line(keys)
}

fn handle_events(edit attempt: Attempt) {
  if ui.every("clock", pace.tick) { attempt.tick() }
  for thruster in Thruster.all {
    if ui.is_pressed(key_for(thruster)) { attempt.fire(thruster) }
  }

  if ui.is_pressed(:char(' ')) { attempt.pace.toggle_pause() }
  if ui.is_pressed(:char('+')) or ui.is_pressed(:char('=')) { attempt.pace.speed_up() }
  if ui.is_pressed(:char('-')) { attempt.pace.slow_down(attempt.flight) }
  if ui.is_pressed(:char('z')) { attempt.zoom_by(1) }
  if ui.is_pressed(:char('x')) { attempt.zoom_by(-1) }
  if ui.is_pressed(:char('q')) or ui.is_pressed(:escape) { attempt.give_up() }
}

fn clock_status(attempt: Attempt) -> Text {
  paused = if attempt.pace.is_paused { "PAUSED  " } else { "" }
  "{paused}{units.clock(attempt.flight.seconds)}  ×{attempt.pace.speed(attempt.flight)}"
}

fn advice(attempt: Attempt) -> Str {
  if attempt.flight.fuel == 0 {
    "The tank is empty, so the forecast is where you're going."
  } else if attempt.pace.is_paused {
    "Tap the thrusters to bend the dotted forecast. Space starts the clock."
  } else if attempt.pace.is_held_back(attempt.flight) {
    "The clock has slowed down, since the port is near."
  } else {
    ""
  }
}
