// Flights that tests of both the rules and the keys fly.
import ./orbit { Thruster }

// A way to win each mission, as the second, the thruster and how many pulses.
pub const solutions: List<List<(Int, Thruster, Int)>> = [
  [(0, :ahead, 9), (0, :down, 4)],
  [(540, :back, 1), (1450, :back, 1), (4570, :ahead, 3)],
  [
    (0, :turn_left, 1),
    (450, :turn_right, 1),
    (550, :ahead, 1),
    (1220, :ahead, 1),
    (2270, :back, 1),
  ],
  [(0, :turn_left, 1), (480, :back, 1), (480, :up, 1), (900, :turn_right, 1), (1170, :down, 1)],
  [(150, :turn_right, 3), (390, :up, 1), (780, :back, 2)],
  [(0, :turn_left, 1), (900, :turn_right, 1), (1010, :ahead, 3), (3330, :up, 1), (5500, :back, 1)],
]
