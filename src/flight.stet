// One attempt at a mission. Only this module can move the craft, spend its fuel or end the attempt.
import ./missions { Ending, Mission }
import ./orbit { Craft, Thruster, Vector }

// The track gains a point each time that the craft has moved this far, in meters.
const track_spacing = 0.2

pub data Pulse { thruster: Thruster, second: Size, position: Vector }

pub data TrackPoint { second: Size, position: Vector, speed: F64 }

pub type Flight {
  pub readonly mission: Mission,
  pub readonly craft: Craft,
  pub readonly fuel: Size,
  pub readonly seconds: Size = 0,
  pub readonly pulses: List<Pulse> = [],
  pub readonly track: List<TrackPoint> = [],
  pub readonly ending: Ending? = none,
}
  // Every unit that has left the tank is one pulse.
  claim @fuel + @pulses.size == @mission.fuel
  // A docking is never recorded unless the craft, as it is now, meets the mission's rule for one.
  claim if @ending is some(:docked(_)) { @mission.ending_at(@craft) == @ending }

pub fn Flight.new(take mission: Mission) -> Flight {
  Flight { craft: mission.start, fuel: mission.fuel, mission }
}

// Fires one pulse, unless the tank is empty or the mission is over.
pub fn Flight.fire(edit self, thruster: Thruster) {
  claim if old @fuel > 0 and old @ending is none {
    @fuel == old @fuel - 1 and identical(@craft, (old @craft).after_pulse(thruster))
  } else {
    identical(self, old self)
  }

  if @fuel == 0 or @ending is not none { return }
  @fuel -= 1
  @pulses.push(Pulse { thruster, second: @seconds, position: @craft.position })
  @craft = @craft.after_pulse(thruster)
}

// Flies on for one second, unless the mission is over.
pub fn Flight.step(edit self) {
  claim @fuel == old @fuel and identical(@mission, old @mission)
  claim if old @ending is none {
    identical(@craft, (old @craft).after_second()) and @ending == @mission.ending_at(@craft)
  } else {
    identical(self, old self)
  }

  if @ending is not none { return }
  is_recorded =
    @track.last() is some(last) and (@craft.position - last.position).length() < track_spacing
  if not is_recorded { @track.push(@track_point()) }
  @craft = @craft.after_second()
  @seconds += 1
  @ending = @mission.ending_at(@craft)
}

// The craft as it is now, which the track doesn't have yet.
pub fn Flight.track_point(self) -> TrackPoint {
  TrackPoint { second: @seconds, position: @craft.position, speed: @craft.velocity.length() }
}

pub fn Flight.call_off(edit self) {
  claim @fuel == old @fuel

  if @ending is none { @ending = :called_off }
}
