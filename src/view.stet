// Chooses the screen to show.
import ./app { App }
import ./cockpit
import ./debrief
import ./menu

// This runs again after every key or timer, so it changes the state only inside a handler.
pub fn show(edit app: App) {
  edit attempt = app.attempt else return menu.show(edit app)
  ending = attempt.flight.ending else return cockpit.show(edit attempt)
  debrief.show(attempt.flight, ending)
  debrief.handle_keys(edit app)
}
