// The state of the game, and what the player can do to it. It knows nothing about the screen.
import vectors { vec2 }
import ./orbit { Craft, Thruster }

pub type App { pub readonly craft: Craft }

pub fn App.new() -> App { App { craft: Craft { position: vec2(-60.0, 0.0) } } }

pub fn App.fire(edit self, thruster: Thruster) { @craft = @craft.after_pulse(thruster) }

pub fn App.tick(edit self) { @craft = @craft.after_second() }
