// How fast the mission's clock runs. That decides only how many of the flight's one-second steps
// are taken in a tick, so a path is the same at every speed.
import ./flight { Flight }

pub const tick = 50ms

// Seconds of flight for each real second.
const speeds = [1, 5, 10, 20, 50, 100, 200]

// Within each distance of the port, in meters, the fastest that the clock runs. Otherwise the end
// of a long coast would be over before the player could react.
const speed_limits = [(5.0, 10), (30.0, 50)]

type Gear = Int where 0 <= it < speeds.size

pub type Pace {
  pub readonly is_paused: Bool = true,
  gear: Gear = 3,
  owed: Duration = 0s,  // flight time that doesn't yet add up to a step
}
  claim 0s <= @owed < 1s

pub fn Pace.new() -> Pace { Pace {} }

pub fn Pace.pause(edit self) { @is_paused = true }

pub fn Pace.toggle_pause(edit self) { @is_paused = not @is_paused }

pub fn Pace.speed_up(edit self) { @gear = min(@gear + 1, speeds.size - 1) }

pub fn Pace.slow_down(edit self, flight: Flight) {
  spec before = (old self).speed(flight)

  // Wherever the craft is, the clock runs slower than it did, unless it's down to real time. It
  // skips no speed, and nothing else changes.
  claim @speed(flight) < before or @speed(flight) == 1
  claim not speeds.any(speed => @speed(flight) < speed < before)
  claim identical(self, Pace { ..old self, gear: @gear })

  running = @speed(flight)
  while @gear > 0 and speeds[@gear] >= running { @gear -= 1 }
}

pub fn Pace.is_held_back(self, flight: Flight) -> Bool { @speed(flight) < speeds[@gear] }

pub fn Pace.speed(self, flight: Flight) -> Int {
  spec meters = flight.mission.gap_to_port(flight.craft)

  // It's the chosen speed, but at most 50 within 30 m of the port, and at most 10 within 5 m.
  claim result
    == min(speeds[@gear], if meters < 5.0 { 10 } else if meters < 30.0 { 50 } else { 200 })

  gap = flight.mission.gap_to_port(flight.craft)
  (_, limit) = speed_limits.first_where(((range, _)) => gap < range) else return speeds[@gear]
  min(speeds[@gear], limit)
}

// Whether one tick, from `before` to this pace, has flown a flight from `earlier` to `later`. No
// time passes in a pause. Otherwise none is lost or gained, until the mission is over.
pub spec fn Pace.has_kept_time(self, before: Pace, earlier: Flight, later: Flight) -> Bool {
  if before.is_paused { return identical(self, before) and identical(later, earlier) }
  due = before.owed + tick * before.speed(earlier)
  not @is_paused
    and @gear == before.gear
    and (later.ending is not none or (later.seconds - earlier.seconds) * 1s + @owed == due)
}

// Flies for as long as one tick stands for.
pub fn Pace.advance(edit self, edit flight: Flight) {
  claim flight.has_flown_from(old flight)
  claim @has_kept_time(old self, old flight, flight)

  if @is_paused { return }
  @owed += tick * @speed(flight)
  spec due = @owed
  while @owed >= 1s {
    // The steps so far are one stretch, and each has paid off one second of what was due.
    invariant flight.has_flown_from(old flight)
    invariant if flight.ending is none { (flight.seconds - old flight.seconds) * 1s + @owed == due }

    flight.step()
    @owed -= 1s
  }
}
