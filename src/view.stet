// What the screen shows, and what each key does.
import extra/term_ui as ui
import ./app { App }
import ./forecast { Forecast }
import ./map

// This runs again after every key or timer, so it changes the state only inside a handler.
pub fn show(edit app: App) {
  position = app.flight.craft.position
  ui.label("Ahead {position.x.to_fixed(1)} m, up {position.y.to_fixed(1)} m")
  ui.canvas((edit frame) => map.draw_flight(edit frame, app.flight, Forecast.of(app.flight), 0))
  if ui.every("clock", 50ms) { app.tick() }
  if ui.is_pressed(:right) { app.fire(:ahead) }
  if ui.is_pressed(:left) { app.fire(:back) }
  if ui.is_pressed(:up) { app.fire(:up) }
  if ui.is_pressed(:down) { app.fire(:down) }
  if ui.is_pressed(:char('q')) { ui.quit() }
}
