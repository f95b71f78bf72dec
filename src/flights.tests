// Helpers for any test that sets up a flight or flies one.
import ./flight { Flight }
import ./missions { Mission }
import ./orbit { Craft, Thruster }

// A second on the mission's clock, a thruster and how many pulses.
pub type Firing = (Int, Thruster, Int)

// The first mission's docking, which takes 5:54 from this second.
pub fn first_docking(second: Int = 0) -> List<Firing> { [(second, :ahead, 9), (second, :down, 4)] }

// A way to win each mission.
pub const solutions: List<List<Firing>> = [
  first_docking(),
  [(540, :back, 1), (1450, :back, 1), (4570, :ahead, 3)],
  [
    (0, :turn_left, 1),
    (450, :turn_right, 1),
    (550, :ahead, 1),
    (1220, :ahead, 1),
    (2270, :back, 1),
  ],
  [(0, :turn_left, 1), (480, :back, 1), (480, :up, 1), (900, :turn_right, 1), (1170, :down, 1)],
  [(150, :turn_right, 3), (390, :up, 1), (780, :back, 2)],
  [(0, :turn_left, 1), (900, :turn_right, 1), (1010, :ahead, 3), (3330, :up, 1), (5500, :back, 1)],
]

// The first mission, but from this start.
pub fn flight_from(start: Craft) -> Flight { Flight.new(Mission { ..missions.all[0], start }) }

// The taps for these counts, each of which is negative for the opposite thruster. It doesn't use
// `Burn`, since burns are checked against it.
pub fn signed_taps(ahead: Int = 0, up: Int = 0, turn_left: Int = 0) -> List<Thruster> {
  List.filled(ahead.abs(), if ahead > 0 { Thruster.ahead } else { :back })
    + List.filled(up.abs(), if up > 0 { Thruster.up } else { :down })
    + List.filled(turn_left.abs(), if turn_left > 0 { Thruster.turn_left } else { :turn_right })
}

pub fn fire_each(edit flight: Flight, thrusters: [Thruster]) {
  for thruster in thrusters { flight.fire(thruster) }
}

// A mission after this many seconds, with each firing tapped by hand as its second comes.
pub fn flown_by_hand(mission: Mission, firings: [Firing], seconds: Int = 20_000) -> Flight {
  var flight = Flight.new(mission)
  for now in 0..seconds {
    for (second, thruster, pulses) in firings {
      if second != now { continue }
      for _ in 0..pulses { flight.fire(thruster) }
    }

    flight.step()
  }

  flight
}
