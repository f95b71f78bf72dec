// How fast the mission's clock runs. That decides only how many of the flight's one-second steps
// are taken in a tick, so a path is the same at every speed.
import ./flight { Flight }

pub const tick = 50ms

// Seconds of flight for each real second.
const speeds = [1, 5, 10, 20, 50, 100, 200]

// Within each distance of the port, in meters, the fastest that the clock runs. Otherwise the end
// of a long coast would be over before the player could react.
const speed_limits = [(5.0, 10), (30.0, 50)]

type Gear = Int where 0 <= it < speeds.size

pub type Pace {
  pub readonly is_paused: Bool = true,
  gear: Gear = 3,
  owed: Duration = 0s,  // flight time that doesn't yet add up to a step
}

pub fn Pace.new() -> Pace { Pace {} }

pub fn Pace.toggle_pause(edit self) { @is_paused = not @is_paused }

pub fn Pace.speed_up(edit self) { @gear = min(@gear + 1, speeds.size - 1) }

pub fn Pace.slow_down(edit self) { @gear = max(@gear - 1, 0) }

pub fn Pace.is_held_back(self, flight: Flight) -> Bool { @speed(flight) < speeds[@gear] }

pub fn Pace.speed(self, flight: Flight) -> Int {
  gap = flight.mission.gap_to_port(flight.craft)
  (_, limit) = speed_limits.first_where(((range, _)) => gap < range) else return speeds[@gear]
  min(speeds[@gear], limit)
}

// Flies for as long as one tick stands for.
pub fn Pace.advance(edit self, edit flight: Flight) {
  claim flight.fuel == old flight.fuel

  if @is_paused { return }
  @owed += tick * @speed(flight)
  while @owed >= 1s {
    flight.step()
    @owed -= 1s
  }
}
