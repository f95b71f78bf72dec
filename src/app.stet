// The state of the game, and what the player can do to it. It knows nothing about the screen.
part proofs/app

import ./camera { Zoom }
import ./flight { Flight }
import ./forecast { Forecast }
import ./missions
import ./orbit { Thruster }
import ./pace { Pace }
import ./planner { Command, Planner }

// How long a pulse's exhaust can be seen, in real time.
const puff_time = 250ms

// A flight, and how the player is watching it.
pub type Attempt {
  pub readonly flight: Flight,
  pub pace: Pace = Pace.new(),
  pub readonly zoom: Zoom = 0,
  pub readonly planner: Planner? = none,  // none while it's closed
  puff_left: Duration = 0s,
}

pub fn Attempt.fire(edit self, thruster: Thruster) {
  claim @flight.is_after_firing(old @flight, thruster) and identical(@pace, old @pace)

  if @flight.fuel > 0 { @puff_left = puff_time }
  @flight.fire(thruster)
}

// The planner shows none, since its craft isn't the one that fired.
pub fn Attempt.puff(self) -> Thruster? {
  if @puff_left > 0s and @planner is none { @flight.pulses.last()?.thruster } else { none }
}

// How many seconds ahead the cursor is. While the planner is closed, it's at the present.
fn Attempt.lead(self) -> Size { @planner?.lead else 0 }

// The screen gets the cursor, and the craft at it, from this alone.
pub fn Attempt.forecast(self) -> Forecast { Forecast.of(@flight, @lead()) }

pub fn Attempt.tick(edit self) {
  claim @flight.has_flown_from(old @flight)
  claim @pace.has_kept_time(old @pace, old @flight, @flight)

  if @puff_left > 0s { @puff_left -= pace.tick }
  fuel = @flight.fuel
  @pace.advance(edit @flight)
  if @flight.fuel < fuel { @puff_left = puff_time }
}

pub fn Attempt.open_planner(edit self) {
  claim identical(@flight, old @flight) and @pace.is_paused

  @pace.pause()
  @planner = Planner.new()
}

pub fn Attempt.close_planner(edit self) {
  claim identical(self, Attempt { ..old self, planner: none })

  @planner = none
}

pub fn Attempt.plan(edit self, command: Command) {
  claim @flight.is_same_but_for_plan(old @flight) and identical(@pace, old @pace)

  edit planner = @planner else panic("only an open planner takes commands")
  planner.apply(command, edit @flight)
}

pub fn Attempt.skip(edit self) {
  spec cursor = (old @flight).seconds + (old self).lead()

  claim @flight.has_flown_from(old @flight)
  claim if @flight.ending is none { @flight.seconds == cursor } else { @flight.seconds <= cursor }

  // The planner stays open, with its cursor at the present, and a pause stays a pause.
  claim @planner?.lead == 0 and identical(@pace, old @pace) and @zoom == old @zoom

  edit planner = @planner else panic("only an open planner has a cursor to skip to")
  planner.skip(edit @flight)
}

pub fn Attempt.give_up(edit self) {
  claim @flight.is_after_giving_up(old @flight)

  @flight.call_off()
}

pub fn Attempt.zoom_by(edit self, steps: Int) {
  claim identical(self, Attempt { ..old self, zoom: @zoom })

  if Zoom.of(@zoom + steps) is some(zoom) { @zoom = zoom }
}

pub type App {
  pub selected: Size = 0,                    // a position in `missions.all`
  pub attempt: Attempt? = none,              // none while the player is choosing a mission
  pub readonly best: Map<Int, Int> = Map(),  // the least fuel that each mission has been won with
}

pub fn App.new() -> App { App {} }

// Starts the selected mission, or starts it again.
pub fn App.launch(edit self) {
  claim @has_records_of(old self) and @selected == old @selected
  claim @attempt is some(attempt)
    and identical(attempt.flight.mission, missions.all[@selected])
    and attempt.flight.seconds == 0
    and attempt.flight.pulses.is_empty()
    and attempt.flight.ending is none
    and attempt.flight.plan.burns.is_empty()
    and attempt.pace.is_paused

  _ = @record_win()
  @attempt = Attempt { flight: Flight.new(missions.all[@selected]) }
}

// Goes back to the list of missions, and after a win selects the next one.
pub fn App.leave_attempt(edit self) {
  claim @has_records_of(old self) and @attempt is none

  if @record_win() and @selected + 1 < missions.all.size { @selected += 1 }
  @attempt = none
}

// Returns false if the attempt isn't a win.
fn App.record_win(edit self) -> Bool {
  claim @has_records_of(old self) and @selected == old @selected

  attempt = @attempt else return false
  if attempt.flight.ending is not some(:docked(_)) { return false }
  spent = attempt.flight.pulses.size
  edit best = @best.get_or_insert(@selected, spent)
  best = min(best, spent)
  true
}

// Whether the records are an earlier state's, with its attempt counted. Only a docking sets one, by
// the fuel that has left the tank and for its own mission, and none gets worse.
pub spec fn App.has_records_of(self, earlier: App) -> Bool {
  attempt = earlier.attempt else return identical(@best, earlier.best)
  if attempt.flight.ending is not some(:docked(_)) { return identical(@best, earlier.best) }
  spent = attempt.flight.mission.fuel - attempt.flight.fuel
  @best.get(earlier.selected) is some(least)
    and least == min(spent, earlier.best.get(earlier.selected) else spent)
    and every other: Int {
      other == earlier.selected or @best.get(other) == earlier.best.get(other)
    }
}
