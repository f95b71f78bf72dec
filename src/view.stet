// Chooses the screen to show.
import ./app { App }
import ./cockpit
import ./debrief

// This runs again after every key or timer, so it changes the state only inside a handler.
pub fn show(edit app: App) {
  match app.flight.ending {
    some(ending) => debrief.show(edit app, ending)
    none => cockpit.show(edit app)
  }
}
