// Changes a flight's plan at a cursor, which is a second on the mission's clock, or skips to it.
import ./flight { Flight }
import ./orbit { Thruster }
import ./plan { Plan }

const max_lead = 3 * 3600

// Seconds from now. While the planner is open, only a skip moves the clock.
type Lead = Int where 0 <= it <= max_lead

pub type Command =
  | move(Int)  // the cursor, by this many seconds
  | next_burn
  | tap(Thruster)
  | delete
  | slide(Int)  // the burn and the cursor, by this many seconds

pub type Planner {
  pub readonly lead: Lead = 0,
  pub readonly has_refused: Bool = false,  // whether the last command was a tap with no fuel for it
}

pub fn Planner.new() -> Planner { Planner {} }

pub fn Planner.cursor(self, flight: Flight) -> Int { flight.seconds + @lead }

pub fn Planner.apply(edit self, command: Command, edit flight: Flight) {
  // Planning is free, and never plans for a second that's past or out of the cursor's reach.
  claim flight.is_same_but_for_plan(old flight)
  claim every second: Int {
    flight.seconds <= second <= flight.seconds + 10_800
      or flight.plan.burn_at(second) == (old flight).plan.burn_at(second)
  }

  // It adds no pulse that there's no fuel for, and only a tap or a delete changes how many there
  // are.
  claim flight.plan.cost() <= max((old flight).plan.cost(), flight.fuel)
  claim command is :tap(_) | :delete or flight.plan.cost() == (old flight).plan.cost()

  cursor = @cursor(flight)
  @has_refused = false
  match command {
    :move(seconds) => @lead = (@lead + seconds).clamp(0, max_lead)
    :next_burn => {
      next = flight.plan.first_from(cursor + 1) else flight.plan.first_from(flight.seconds)
      if next is some(second) { @lead = second - flight.seconds }
    }
    :tap(thruster) => @has_refused = not tap(edit flight.plan, cursor, thruster, flight.fuel)
    :delete => flight.plan.remove(cursor)
    :slide(seconds) => {
      lead = Lead.of(@lead + seconds) else return
      if slide(edit flight.plan, cursor, cursor + seconds) { @lead = lead }
    }
  }
}

// Flies to the cursor, or to the flight's end if that comes first. It takes the steps that the
// clock would, so the time is recorded like any other.
pub fn Planner.skip(edit self, edit flight: Flight) {
  spec cursor = (old flight).seconds + old @lead

  claim flight.has_flown_from(old flight) and @lead == 0
  claim if flight.ending is none { flight.seconds == cursor } else { flight.seconds <= cursor }
  claim if old @lead == 0 { identical(flight, old flight) }

  // No burn from the cursor on is changed, and no pulse fires at the cursor or later.
  claim every second: Int {
    second < cursor or flight.plan.burn_at(second) == (old flight).plan.burn_at(second)
  }

  claim every index in (old flight).pulses.size..flight.pulses.size {
    flight.pulses[index].second < cursor
  }

  for _ in 0..@lead { flight.step() }
  self = Planner.new()
}

// Returns false if the tap would add a pulse that there's no fuel for.
fn tap(edit plan: Plan, second: Int, thruster: Thruster, fuel: Size) -> Bool {
  burn = plan.at(second)
  tapped = burn.after_tap(thruster)
  if tapped.pulses() > burn.pulses() and plan.pulses() >= fuel { return false }
  plan.put(second, tapped)
  true
}

// Returns false if there's no burn to slide, or it would land on another.
fn slide(edit plan: Plan, from: Int, to: Int) -> Bool {
  if not plan.burns.has(from) or plan.burns.has(to) { return false }
  plan.put(to, plan.at(from))
  plan.remove(from)
  true
}
