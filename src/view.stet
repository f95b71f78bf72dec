// Chooses the screen to show.
import extra/term_ui as ui
import ./app { App }
import ./cockpit
import ./debrief
import ./flight { Flight }
import ./key_guard { ExitKeys, KeyGuard }
import ./menu

// The least that shows every instrument. On a smaller terminal a flight waits, since nobody should
// be judged by limits that they can't see.
const least_columns = 76
const least_rows = 22

pub type State { pub app: App, key_guard: KeyGuard }

pub fn State.new() -> State { State { app: App.new(), key_guard: KeyGuard.new() } }

// This runs again after every key or timer, so it changes the state only inside a handler, or in
// a way that can be repeated.
pub fn show(edit state: State) {
  // On any screen, only q gives up.
  claim before Flight.call_off(_) { ui.is_pressed(:char('q')) returned true }

  ui.with_size((columns, rows) => {
    has_room = columns >= least_columns and rows >= least_rows

    // A key goes to the first that asks for it, so the guard never gets the q that quits here.
    if not has_room { ask_for_room() }
    exit_keys = state.key_guard.watch(state.app.attempt?.flight.ending is not none)
    if has_room { screen(edit state.app, exit_keys) }
  })
}

fn screen(edit app: App, exit_keys: ExitKeys) {
  edit attempt = app.attempt else return menu.show(edit app)
  ending = attempt.flight.ending else return cockpit.show(edit attempt)
  debrief.show(attempt.flight, ending)
  debrief.offer_keys(edit app, exit_keys)
}

fn ask_for_room() {
  ui.text("Make the terminal at least {least_columns} by {least_rows} to play, or press q to quit.")
  if ui.is_pressed(:char('q')) { ui.quit() }
}
