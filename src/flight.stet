// One attempt at a mission. Only this module can move the craft, spend its fuel or end the attempt.
// The code comes first, and then the terms of its claims.
part proofs/flight

import ./contact
import ./docking
import ./missions { Ending, Mission }
import ./orbit { Craft, Thruster, Vector }
import ./plan { Burn, Plan }

// The track gains a point each time that the craft has moved this far, in meters.
const track_spacing = 0.2

pub data Pulse { thruster: Thruster, second: Size, position: Vector }

// How the craft's whole speed read at this second, in mm/s.
pub data Speed { second: Size, mm: Int }

pub type Flight {
  pub readonly mission: Mission,
  pub readonly craft: Craft,
  pub readonly fuel: Size,
  pub readonly seconds: Size = 0,
  pub readonly pulses: List<Pulse> = [],
  pub readonly track: List<Vector> = [],
  pub readonly speeds: List<Speed> = [],  // each change in the speed that it has flown at
  pub readonly ending: Ending? = none,
  pub plan: Plan = Plan.new(),  // the burns that haven't fired yet
}
  // Every unit that has left the tank is one pulse.
  claim @fuel + @pulses.size == @mission.fuel
  // The flight's clock is the craft's age, so all speeds are read with the same allowance.
  claim @seconds == @craft.age
  // Unless the player gave up, no ending is recorded but the mission's own for the craft as it is.
  claim if @ending is some(ending) and ending is not :called_off {
    @mission.ending_at(@craft) == @ending
  }

pub fn Flight.new(take mission: Mission) -> Flight {
  claim identical(result.mission, old mission) and identical(result.craft, (old mission).start)
  claim result.pulses.is_empty() and result.track.is_empty() and result.speeds.is_empty()
  claim result.ending is none and result.plan.burns.is_empty()

  Flight { craft: mission.start, fuel: mission.fuel, mission }
}

// Fires one pulse, unless the tank is empty or the mission is over.
pub fn Flight.fire(edit self, thruster: Thruster) {
  claim @is_after_firing(old self, thruster)

  if @fuel == 0 or @ending is not none { return }
  @fuel -= 1
  @pulses.push(Pulse { thruster, second: @seconds, position: @craft.position })
  @craft = @craft.after_pulse(thruster)
}

// Leaves the present second, by firing its burn and then coasting, unless the mission is over.
pub fn Flight.step(edit self) {
  claim @has_flown_from(old self)
  claim if old @ending is none { @seconds == old @seconds + 1 } else { identical(self, old self) }

  if @ending is not none { return }
  @fire_burn(@plan.at(@seconds))
  @plan.remove(@seconds)
  @coast_second()
}

// A pulse at a time, as a player would.
fn Flight.fire_burn(edit self, burn: Burn) {
  proved require @ending is none

  claim @is_after_asking(old self, burn, burn.cost())

  for earlier in 0..burn.pulses() {
    // `burn_flies_as_taps` says the same of taps by hand, which is how the two are shown to agree.
    invariant @is_after_asking(old self, burn, earlier)

    @fire(burn.thruster(earlier))
  }
}

// Flies on for one second or until a touch. Either counts as a second.
fn Flight.coast_second(edit self) {
  claim @fuel == old @fuel and identical(@pulses, old @pulses) and identical(@mission, old @mission)
  claim @seconds == old @seconds + 1 and identical(@plan, old @plan)
  claim identical(@craft, contact.after_second(@mission, old @craft))
  claim @ending == @mission.ending_at(@craft)
  claim identical(@speeds, with_speed(with_speed(old @speeds, old @craft), @craft))

  is_recorded = @track.last() is some(last) and (@craft.position - last).length() < track_spacing
  if not is_recorded { @track.push(@craft.position) }

  // A pulse changes the speed between two seconds, so it's noted at both ends of each.
  note_change(edit @speeds, @speed())
  @craft = contact.after_second(@mission, @craft)
  @seconds += 1
  @ending = @mission.ending_at(@craft)
  note_change(edit @speeds, @speed())
}

fn note_change(edit speeds: List<Speed>, speed: Speed) {
  if speeds.last()?.mm != speed.mm { speeds.push(speed) }
}

pub fn Flight.call_off(edit self) {
  claim @is_after_giving_up(old self)

  if @ending is none { @ending = :called_off }
}

// The speed now. It's rounded up as the closing speed is, so that the whole never reads lower than
// that part of it.
pub fn Flight.speed(self) -> Speed {
  Speed { second: @seconds, mm: docking.speed_mm(@craft.speed(), @seconds) }
}

// Nothing from here on runs. These are the terms that claims use, here and in other modules.
// They're written apart from the code above, so that one slip can't change both.

// Whether this is what an earlier flight becomes when it's left alone. It has taken one step for
// each second on its clock, passed no ending on the way, and spent fuel only on the burns of the
// seconds that it has left. Just those are out of the plan.
pub spec fn Flight.has_flown_from(self, earlier: Flight) -> Bool {
  flown = @seconds - earlier.seconds
  flown >= 0
    and identical(@craft, earlier.craft_after(flown))
    and @ending == earlier.ending_after(flown)
    and @fuel == earlier.fuel_after(flown)
    and @pulses.size >= earlier.pulses.size
    and every index in 0..earlier.pulses.size { identical(@pulses[index], earlier.pulses[index]) }
    and identical(@mission, earlier.mission)
    and every second in 0..flown { earlier.ending_after(second) is none }
    and every second: Int {
      has_fired = earlier.seconds <= second < @seconds
      @plan.burn_at(second) == if has_fired { Burn {} } else { earlier.plan.burn_at(second) }
    }
}

// The craft as it is if this flight is left alone for this many seconds, and lasts that long.
pub spec fn Flight.craft_after(self, seconds: Int) -> Craft {
  if seconds <= 0 { return @craft }
  contact.after_second(@mission, @with_burn_after(@craft_after(seconds - 1), seconds - 1))
}

// A craft with as much of the burn that's this many seconds away as there will be fuel for.
pub spec fn Flight.with_burn_after(self, craft: Craft, seconds: Int) -> Craft {
  burn = @burn_after(seconds)
  burn.after_pulses(craft, min(burn.cost(), @fuel_after(seconds)))
}

pub spec fn Flight.burn_after(self, seconds: Int) -> Burn { @plan.burn_at(@seconds + seconds) }

// The fuel that's left if this flight is left alone for this many seconds, and lasts that long.
pub spec fn Flight.fuel_after(self, seconds: Int) -> Int {
  claim 0 <= result <= @fuel

  if seconds <= 0 { return @fuel }
  max(@fuel_after(seconds - 1) - @burn_after(seconds - 1).cost(), 0)
}

// The ending that this flight has if it's left alone for this many seconds, and lasts that long.
pub spec fn Flight.ending_after(self, seconds: Int) -> Ending? {
  if seconds <= 0 { @ending } else { @mission.ending_at(@craft_after(seconds)) }
}

// Whether this is what a flight becomes when the player asks for one pulse. The pulse costs one
// unit, pushes the craft and is recorded. It takes no time, ends nothing and leaves the plan alone.
pub spec fn Flight.is_after_firing(self, before: Flight, thruster: Thruster) -> Bool {
  if before.fuel == 0 or before.ending is not none { return identical(self, before) }
  pulse = Pulse { thruster, second: before.seconds, position: before.craft.position }
  @fuel == before.fuel - 1
    and identical(@craft, before.craft.after_pulse(thruster))
    and identical(@pulses, before.pulses + [pulse])
    and @ending is none
    and @seconds == before.seconds
    and identical(@mission, before.mission)
    and identical(@track, before.track)
    and identical(@speeds, before.speeds)
    and identical(@plan, before.plan)
}

// Whether this is what a flight becomes when it asks for the first `asked` pulses of a burn. As
// many fire as there's fuel for, each is recorded, and nothing else changes.
spec fn Flight.is_after_asking(self, before: Flight, burn: Burn, asked: Int) -> Bool {
  fired = min(asked, before.fuel)
  @fuel == before.fuel - fired
    and identical(@craft, burn.after_pulses(before.craft, fired))
    and identical(@craft.position, before.craft.position)
    and @pulses.size == before.pulses.size + fired
    and every index in 0..before.pulses.size { identical(@pulses[index], before.pulses[index]) }
    and every index in before.pulses.size..@pulses.size {
      thruster = burn.thruster(index - before.pulses.size)
      identical(@pulses[index], Pulse { thruster, second: @seconds, position: @craft.position })
    }
    and @ending is none
    and @seconds == before.seconds
    and identical(@mission, before.mission)
    and identical(@track, before.track)
    and identical(@speeds, before.speeds)
    and identical(@plan, before.plan)
}

// Whether this is what a flight becomes when the player gives up. An earlier ending stands.
pub spec fn Flight.is_after_giving_up(self, before: Flight) -> Bool {
  if before.ending is not none { return identical(self, before) }
  identical(self, Flight { ..before, ending: :called_off })
}

pub spec fn Flight.is_same_but_for_plan(self, other: Flight) -> Bool {
  identical(self, Flight { ..other, plan: @plan })
}

spec fn with_speed(speeds: [Speed], craft: Craft) -> [Speed] {
  speed = Speed { second: craft.age, mm: docking.speed_mm(craft.speed(), craft.age) }
  if speeds.last()?.mm == speed.mm { speeds } else { speeds + [speed] }
}
