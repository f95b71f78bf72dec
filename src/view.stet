// Chooses the screen to show.
import extra/term_ui as ui
import ./app { App }
import ./cockpit
import ./debrief
import ./flight { Flight }
import ./menu

// The least that shows every instrument. On a smaller terminal a flight waits, since nobody should
// be judged by limits that they can't see.
const least_columns = 76
const least_rows = 22

// This runs again after every key or timer, so it changes the state only inside a handler, or in
// a way that can be repeated.
pub fn show(edit app: App) {
  // On any screen, only q gives up.
  claim before Flight.call_off(_) { ui.is_pressed(:char('q')) returned true }

  ui.with_size((columns, rows) => {
    if columns < least_columns or rows < least_rows {
      ask_for_room(edit app)
    } else {
      screen(edit app)
    }
  })
}

fn screen(edit app: App) {
  edit attempt = app.attempt else return menu.show(edit app)
  ending = attempt.flight.ending else return cockpit.show(edit attempt)
  debrief.show(attempt.flight, ending)
  debrief.offer_keys(edit app)
}

fn ask_for_room(edit app: App) {
  ui.text("Make the terminal at least {least_columns} by {least_rows} to play, or press q to quit.")
  if ui.is_pressed(:char('q')) { ui.quit() }
  debrief.watch_keys(edit app)
}
