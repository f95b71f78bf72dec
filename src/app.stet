// The state of the game, and what the player can do to it. It knows nothing about the screen.
import ./camera { Zoom }
import ./flight { Flight }
import ./missions
import ./orbit { Thruster }
import ./pace { Pace }

pub type App {
  pub readonly flight: Flight,
  pub pace: Pace = Pace.new(),
  pub readonly zoom: Zoom = 0,
}

pub fn App.new() -> App { App { flight: Flight.new(missions.all[0]) } }

pub fn App.retry(edit self) { self = App { flight: Flight.new(@flight.mission) } }

pub fn App.give_up(edit self) { @flight.call_off() }

pub fn App.fire(edit self, thruster: Thruster) { @flight.fire(thruster) }

pub fn App.tick(edit self) { @pace.advance(edit @flight) }

pub fn App.zoom_by(edit self, steps: Int) {
  if Zoom.of(@zoom + steps) is some(zoom) { @zoom = zoom }
}
