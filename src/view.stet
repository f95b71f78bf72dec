// Chooses the screen to show.
import ./app { App }
import ./cockpit

// This runs again after every key or timer, so it changes the state only inside a handler.
pub fn show(edit app: App) { cockpit.show(edit app) }
