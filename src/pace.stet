// How fast the mission's clock runs. That decides only how many of the flight's one-second steps
// are taken in a tick, so a path is the same at every speed.
import ./flight { Flight }

pub const tick = 50ms

// Seconds of flight for each real second.
const speeds = [1, 5, 10, 20, 50, 100, 200]

// Within each distance of the port, in meters, the fastest that the clock runs. Otherwise the end
// of a long coast would be over before the player could react.
const speed_limits = [(5.0, 10), (30.0, 50)]

type Gear = Int where 0 <= it < speeds.size

pub type Pace {
  pub readonly is_paused: Bool = true,
  gear: Gear = 3,
  owed: Duration = 0s,  // flight time that doesn't yet add up to a step
}
  claim 0s <= @owed < 1s

pub fn Pace.new() -> Pace { Pace {} }

pub fn Pace.toggle_pause(edit self) { @is_paused = not @is_paused }

pub fn Pace.speed_up(edit self) { @gear = min(@gear + 1, speeds.size - 1) }

pub fn Pace.slow_down(edit self) { @gear = max(@gear - 1, 0) }

pub fn Pace.is_held_back(self, flight: Flight) -> Bool { @speed(flight) < speeds[@gear] }

pub fn Pace.speed(self, flight: Flight) -> Int {
  spec meters = flight.mission.gap_to_port(flight.craft)

  // It's the chosen speed, but at most 50 within 30 m of the port, and at most 10 within 5 m.
  claim result
    == min(speeds[@gear], if meters < 5.0 { 10 } else if meters < 30.0 { 50 } else { 200 })

  gap = flight.mission.gap_to_port(flight.craft)
  (_, limit) = speed_limits.first_where(((range, _)) => gap < range) else return speeds[@gear]
  min(speeds[@gear], limit)
}

// Flies for as long as one tick stands for.
pub fn Pace.advance(edit self, edit flight: Flight) {
  spec due = old @owed + tick * (old self).speed(old flight)

  // At any speed, the flight only coasts.
  claim flight.has_coasted_from(old flight)

  // No time passes in a pause. Otherwise none is lost or gained, until the mission is over.
  claim if @is_paused { identical(flight, old flight) and @owed == old @owed }
  claim if not @is_paused and flight.ending is none {
    (flight.seconds - old flight.seconds) * 1s + @owed == due
  }

  claim @is_paused == old @is_paused and @gear == old @gear

  if @is_paused { return }
  @owed += tick * @speed(flight)
  while @owed >= 1s {
    invariant flight.has_coasted_from(old flight)
    invariant if flight.ending is none { (flight.seconds - old flight.seconds) * 1s + @owed == due }

    flight.step()
    @owed -= 1s
  }
}
