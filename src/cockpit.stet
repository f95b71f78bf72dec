// The screen during a flight, and its keys.
import extra/term_ui as ui
import extra/tui { Key }
import ./app { App }
import ./forecast { Forecast }
import ./instruments
import ./map
import ./orbit { Thruster }
import ./pace
import ./palette
import ./units
import ./widgets

table key_for(thruster: Thruster) -> Key {
  :ahead      => :right
  :back       => :left
  :up         => :up
  :down       => :down
  :turn_left  => :char('a')
  :turn_right => :char('d')
}

const keys = [
  ("←↑↓→", "thrust"),
  ("a d", "turn"),
  ("space", "pause"),
  ("- +", "clock"),
  ("z x", "zoom"),
  ("q", "give up"),
]

pub fn show(edit app: App) {
  handle_events(edit app)
  forecast = Forecast.of(app.flight)
  widgets.title_bar(app.flight.mission.title, clock_status(app))
  ui.row(gap: 1, () => {
    ui.canvas((edit frame) => map.draw_flight(edit frame, app.flight, forecast, app.zoom))
    ui.separator()
    instruments.show(app.flight, forecast)
  })

  ui.label(advice(app), style: palette.notice)
  widgets.key_line(keys)
}

fn handle_events(edit app: App) {
  if ui.every("clock", pace.tick) { app.tick() }
  for thruster in Thruster.all {
    if ui.is_pressed(key_for(thruster)) { app.fire(thruster) }
  }

  if ui.is_pressed(:char(' ')) { app.pace.toggle_pause() }
  if ui.is_pressed(:char('+')) or ui.is_pressed(:char('=')) { app.pace.speed_up() }
  if ui.is_pressed(:char('-')) { app.pace.slow_down() }
  if ui.is_pressed(:char('z')) { app.zoom_by(1) }
  if ui.is_pressed(:char('x')) { app.zoom_by(-1) }
  if ui.is_pressed(:char('q')) or ui.is_pressed(:escape) { app.give_up() }
}

fn clock_status(app: App) -> Text {
  paused = if app.pace.is_paused { "PAUSED  " } else { "" }
  "{paused}{units.clock(app.flight.seconds)}  ×{app.pace.speed(app.flight)}"
}

fn advice(app: App) -> Str {
  if app.flight.fuel == 0 {
    "The tank is empty, so the forecast is where you're going."
  } else if app.pace.is_paused {
    "Tap the thrusters to bend the dotted forecast. Space starts the clock."
  } else if app.pace.is_held_back(app.flight) {
    "The clock has slowed down for the last few meters."
  } else {
    ""
  }
}
