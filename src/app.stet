// The state of the game, and what the player can do to it. It knows nothing about the screen.
import ./flight { Flight }
import ./missions
import ./orbit { Thruster }

pub type App { pub readonly flight: Flight }

pub fn App.new() -> App { App { flight: Flight.new(missions.all[0]) } }

pub fn App.fire(edit self, thruster: Thruster) { @flight.fire(thruster) }

pub fn App.tick(edit self) { @flight.step() }
