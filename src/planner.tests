import ./missions { Mission }
import ./plan { Burn }

// The planner as the player is told it: a heap of pulses, each with its second.
type Model { now: Int, cursor: Int, pulses: List<(Int, Thruster)> = [], has_refused: Bool = false }

table opposite(thruster: Thruster) -> Thruster {
  :ahead      => :back
  :back       => :ahead
  :up         => :down
  :down       => :up
  :turn_left  => :turn_right
  :turn_right => :turn_left
}

fn Model.apply(edit self, command: Command, fuel: Int) {
  (cursor, last) = (@cursor, @now + 3 * 60 * 60)
  times = @pulses.map(((second, _)) => second).sorted()
  @has_refused = false
  match command {
    :move(seconds) => @cursor = max(@now, min(cursor + seconds, last))
    :next_burn => @cursor = times.filter(time => time > cursor).min() else times.min() else cursor
    :tap(thruster) => if @pulses.find((cursor, opposite(thruster))) is some(index) {
      _ = @pulses.remove(index)
    } else if @pulses.size + 1 <= fuel {
      @pulses.push((cursor, thruster))
    } else {
      @has_refused = true
    }
    :delete => @pulses.retain(((second, _)) => second != cursor)
    :slide(seconds) => {
      to = cursor + seconds
      if times.has(cursor) and not times.has(to) and @now <= to <= last {
        for edit pulse in @pulses {
          if pulse.0 == cursor { pulse.0 = to }
        }

        @cursor = to
      }
    }
  }
}

// Waits for the cursor's second, and taps each pulse by hand as its own second comes.
fn Model.skip(edit self, edit by_hand: Flight) {
  while by_hand.seconds < @cursor and by_hand.ending is none {
    for (_, thruster) in in_order(@pulses.filter(((second, _)) => second == by_hand.seconds)) {
      by_hand.fire(thruster)
    }

    by_hand.step()
  }

  (@now, @cursor, @has_refused) = (by_hand.seconds, by_hand.seconds, false)
  @pulses.retain(((second, _)) => second >= by_hand.seconds)
}

fn in_order(pulses: [(Int, Thruster)]) -> List<(Int, Thruster)> {
  pulses.sorted_by(((second, thruster)) => (second, Int(thruster)))
}

fn pulses_of(plan: Plan) -> List<(Int, Thruster)> {
  var pulses = List<(Int, Thruster)>()
  for second, burn in plan.burns {
    expect burn.pulses() > 0
    for earlier in 0..burn.pulses() { pulses.push((second, burn.thruster(earlier))) }
  }

  pulses
}

fn Flight.without_plan(self) -> Flight {
  var bare = copy self
  bare.plan = Plan.new()
  bare
}

table Stride  | seconds: Int {
  second_on   | 1
  second_back | -1
  minute_on   | 60
  minute_back | -60
}

type Play =
  | move(Stride)
  | leap(Bool)
  | next_burn
  | tap(Thruster)
  | delete
  | slide(Stride)
  | by_hand
  | skip

test "any commands do what a plain model does" (now: u8, tank: u8, plays: List<Play>) {
  var flight = Flight.new(Mission { ..missions.all[0], fuel: tank % 8 })
  for _ in 0..now { flight.step() }
  var planner = Planner.new(), model = Model { now, cursor: now }, by_hand = copy flight
  for play in plays {
    command: Command? = match play {
      :move(stride) => :move(stride.seconds)
      :leap(is_on) => :move(if is_on { 10_740 } else { -10_740 })
      :next_burn => :next_burn
      :tap(thruster) => :tap(thruster)
      :delete => :delete
      :slide(stride) => :slide(stride.seconds)
      :by_hand => {
        flight.fire(:up)
        by_hand.fire(:up)
        continue
      }
      :skip => {
        planner.skip(edit flight)
        model.skip(edit by_hand)
        expect flight.without_plan() == by_hand
        none
      }
    }

    if command is some(given) {
      planner.apply(given, edit flight)
      model.apply(given, flight.fuel)
    }

    expect planner.cursor(flight) == model.cursor and planner.has_refused == model.has_refused
    expect in_order(pulses_of(flight.plan)) == in_order(model.pulses)
    expect flight.plan.pulses() == model.pulses.size
  }
}

test "a slide jumps over a burn, but doesn't land on one or leave the cursor's range" {
  var flight = Flight.new(missions.all[0]), planner = Planner.new()
  for command in [Command.move(31), :tap(:up), :move(-1), :tap(:ahead), :slide(1), :slide(-60)] {
    planner.apply(command, edit flight)
  }

  expect planner.lead == 30 and flight.plan.at(30) == Burn { ahead: 1 }
  planner.apply(:slide(60), edit flight)
  expect planner.lead == 90 and in_order(pulses_of(flight.plan)) == [(31, :up), (90, :ahead)]
}

test "a pulse can be taken away from a plan that's short of fuel, but not put back" {
  var flight = Flight.new(Mission { ..missions.all[0], fuel: 3 }), planner = Planner.new()
  for _ in 0..3 { planner.apply(:tap(:ahead), edit flight) }
  for _ in 0..each(1..=3) { flight.fire(:up) }
  planner.apply(:tap(:back), edit flight)
  expect not planner.has_refused and flight.plan.pulses() == 2
  planner.apply(:tap(:ahead), edit flight)
  expect planner.has_refused and flight.plan.pulses() == 2
}

test "a skip fires what there's fuel for, and leaves the burns from the cursor on" {
  var flight = Flight.new(Mission { ..missions.all[0], fuel: 5 }), planner = Planner.new()
  for thruster in [Thruster.ahead, :down, :turn_left, :back, :up] {
    planner.apply(:tap(thruster), edit flight)
    planner.apply(:move(1), edit flight)
  }

  for _ in 0..3 { flight.fire(:up) }
  planner.apply(:move(-2), edit flight)
  planner.skip(edit flight)
  expect flight.seconds == 3 and planner.lead == 0 and flight.fuel == 0
  expect flight.pulses[3..].map(pulse => (pulse.second, pulse.thruster))
    == [(0, :ahead), (1, :down)]
  expect in_order(pulses_of(flight.plan)) == [(3, :back), (4, :up)]
}
