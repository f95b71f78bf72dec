// How fast the mission's clock runs. That decides only how many of the flight's one-second steps
// are taken in a tick, so a path is the same at every speed.
import ./flight { Flight }

pub const tick = 50ms

// Seconds of flight for each real second.
const speeds = [1, 5, 10, 20, 50, 100, 200]

// Within this many meters of the port, the clock runs no faster than `docking_speed`.
const docking_range = 5.0
const docking_speed = 10

type Gear = Int where 0 <= it < speeds.size

pub type Pace {
  pub readonly is_paused: Bool = true,
  gear: Gear = 3,
  owed: Duration = 0s,  // flight time that doesn't yet add up to a step
}

pub fn Pace.new() -> Pace { Pace {} }

pub fn Pace.toggle_pause(edit self) { @is_paused = not @is_paused }

pub fn Pace.speed_up(edit self) { @gear = min(@gear + 1, speeds.size - 1) }

pub fn Pace.slow_down(edit self) { @gear = max(@gear - 1, 0) }

pub fn Pace.is_held_back(self, flight: Flight) -> Bool {
  speeds[@gear] > docking_speed and flight.mission.gap_to_port(flight.craft) < docking_range
}

pub fn Pace.speed(self, flight: Flight) -> Int {
  if @is_held_back(flight) { docking_speed } else { speeds[@gear] }
}

// Flies for as long as one tick stands for.
pub fn Pace.advance(edit self, edit flight: Flight) {
  claim flight.fuel == old flight.fuel

  if @is_paused { return }
  @owed += tick * @speed(flight)
  while @owed >= 1s {
    flight.step()
    @owed -= 1s
  }
}
