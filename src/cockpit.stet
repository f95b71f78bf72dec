// The screen during a flight, and its keys.
import extra/term_ui as ui
import extra/tui { Key }
import ./app { Attempt }
import ./flight { Flight }
import ./forecast { Forecast }
import ./instruments
import ./map
import ./orbit { Thruster }
import ./pace
import ./palette
import ./units
import ./widgets

table key_for(thruster: Thruster) -> Key {
  :ahead      => :right
  :back       => :left
  :up         => :up
  :down       => :down
  :turn_left  => :char('a')
  :turn_right => :char('d')
}

const keys = [
  ("←↑↓→", "thrust"),
  ("a d", "turn"),
  ("p", "plan"),
  ("space", "pause"),
  ("- +", "clock"),
  ("z x", "zoom"),
  ("q", "give up"),
]

const planner_keys = [
  ("←↑↓→ a d", "pulse"),
  ("p", "close"),
  ("space", "fly"),
  ("- +", "clock"),
  ("z x", "zoom"),
  ("q", "give up"),
]

const cursor_keys = [(", .", "second"), ("< >", "minute"), ("tab", "next burn")]
const burn_keys = [("[ ] \{ }", "slide burn"), ("backspace", "delete")]
const skip_keys = [("enter", "skip to the cursor")]

// The key that moves the cursor by each number of seconds, and the key that slides a burn by it.
const strides = [(-1, ',', '['), (1, '.', ']'), (-60, '<', '{'), (60, '>', '}')]

pub fn show(edit attempt: Attempt) {
  handle_events(edit attempt)
  forecast = attempt.forecast()
  widgets.title_bar(attempt.flight.mission.title, clock_status(attempt))
  ui.row(gap: 1, () => {
    ui.column(width: :fill, () => {
      ui.canvas((edit frame) => {
        map.draw_flight(edit frame, attempt.flight, forecast, attempt.zoom, attempt.puff())
      })

      ui.label(plan_status(attempt, forecast), style: palette.burn)
      if attempt.planner is not none {
        widgets.key_line(cursor_keys)
        widgets.key_line(burn_keys)
        widgets.key_line(skip_keys)
      } else if attempt.flight.seconds == 0 {
        ui.text(attempt.flight.mission.briefing)
      }
    })

    ui.separator()
    instruments.show(attempt.flight, forecast, is_planning: attempt.planner is not none)
  })

  ui.label(advice(attempt), style: palette.notice)
  if attempt.planner is none { widgets.key_line(keys) } else { widgets.key_line(planner_keys) }
}

fn handle_events(edit attempt: Attempt) {
  if ui.every("clock", pace.tick) { attempt.tick() }
  if attempt.planner is none { handle_flying(edit attempt) } else { handle_planning(edit attempt) }
  if ui.is_pressed(:char(' ')) {
    attempt.close_planner()
    attempt.pace.toggle_pause()
  }

  if ui.is_pressed(:char('+')) or ui.is_pressed(:char('=')) { attempt.pace.speed_up() }
  if ui.is_pressed(:char('-')) { attempt.pace.slow_down(attempt.flight) }
  if ui.is_pressed(:char('z')) { attempt.zoom_by(1) }
  if ui.is_pressed(:char('x')) { attempt.zoom_by(-1) }
  if ui.is_pressed(:char('q')) { attempt.give_up() }
}

fn handle_flying(edit attempt: Attempt) {
  for thruster in Thruster.all {
    if ui.is_pressed(key_for(thruster)) { attempt.fire(thruster) }
  }

  if ui.is_pressed(:char('p')) { attempt.open_planner() }
}

fn handle_planning(edit attempt: Attempt) {
  for thruster in Thruster.all {
    if ui.is_pressed(key_for(thruster)) { attempt.plan(:tap(thruster)) }
  }

  for (seconds, move_key, slide_key) in strides {
    if ui.is_pressed(:char(move_key)) { attempt.plan(:move(seconds)) }
    if ui.is_pressed(:char(slide_key)) { attempt.plan(:slide(seconds)) }
  }

  if ui.is_pressed(:tab) { attempt.plan(:next_burn) }
  if ui.is_pressed(:enter) { attempt.skip() }
  if ui.is_pressed(:char('p')) or ui.is_pressed(:escape) { attempt.close_planner() }

  // Some terminals send Backspace as Ctrl-H.
  if ui.is_pressed(:backspace) or ui.is_pressed(:char('h'), mods: :ctrl) { attempt.plan(:delete) }
}

fn clock_status(attempt: Attempt) -> Text {
  paused = if attempt.pace.is_paused { "PAUSED  " } else { "" }
  "{paused}{units.clock(attempt.flight.seconds)}  ×{attempt.pace.speed(attempt.flight)}"
}

fn plan_status(attempt: Attempt, forecast: Forecast) -> Text {
  flight = attempt.flight
  planned = "{flight.plan.pulses()} planned"
  if attempt.planner is not none {
    return "{planned}, cursor at {burn_text(flight, forecast.cursor)}"
  }

  next = flight.plan.first_from(flight.seconds) else return planned
  "{planned}, next at {burn_text(flight, next)}"
}

// Such as "9:00 ←1 ↑2".
fn burn_text(flight: Flight, second: Int) -> Text {
  burn = flight.plan.at(second)
  var text = units.clock(second)
  if burn.pulses() == 0 { text.add(" (no burn)") }
  for (pulses, positive, negative) in [
    (burn.ahead, "→", "←"),
    (burn.up, "↑", "↓"),
    (burn.turn_left, "a", "d"),
  ] {
    if pulses != 0 {
      text.add(" {if pulses > 0 { positive } else { negative }}{pulses.abs()}")
    }
  }

  text
}

fn advice(attempt: Attempt) -> Text {
  (fuel, planned) = (attempt.flight.fuel, attempt.flight.plan.pulses())
  has_refused = attempt.planner is some(planner) and planner.has_refused
  if planned > fuel {
    // The warning is also the reason for a refusal. Together they just fit the smallest terminal.
    warning =
      "Too little fuel: {fuel} left for {planned} planned, so the last {planned - fuel} won't fire."
    if has_refused { "Refused. {warning}" } else { warning }
  } else if has_refused {
    "Refused: no fuel for another pulse, with {fuel} left and {planned} planned."
  } else if fuel == 0 {
    "The tank is empty, so the forecast is where you're going."
  } else if attempt.planner is not none {
    "Planning is free. A burn fires as the clock leaves its second."
  } else if attempt.pace.is_paused {
    "Tap the thrusters to bend the dotted forecast. Space starts the clock."
  } else if attempt.pace.is_held_back(attempt.flight) {
    "The clock has slowed down, since the port is near."
  } else {
    ""
  }
}
