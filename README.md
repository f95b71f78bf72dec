# Docking the Long Way

This is a game for anyone who has wondered why spacecraft dock so slowly. You fly a supply craft to an
orbiting station, in your terminal. Thrusting straight at the port lifts you into a slower orbit and
carries you away, so you steer by a dotted forecast of where you'll drift. There are six missions, and
each ends with a plot of your approach, the fuel that you spent and your speed at contact.

## Your first docking
You need Stet, and a terminal of at least 76 by 22 whose font has Braille characters. Build the game and
run it from this folder:

    stet build
    tmp/main

1. Press Enter to start the first mission. The clock is paused, and the port is dead ahead.
2. Tap → nine times. The forecast curls up and away from the port.
3. Tap ↓ four times to bend it back. The panel says "You dock in 5:54".
4. Press Space, and wait for about 20 seconds. The closing screen says "DOCKED".

To dock, you have to touch the green port with your offset from its axis, your angle and your closing
speed all within the limits on the panel. If you touch it outside them you bounce off, and if you touch
anything else it's a collision. Either one ends the mission. Every pulse costs one unit of fuel.

| Key | In flight |
|-|-|
| ← ↑ ↓ → | Fire one pulse of 1 cm/s that way, whichever way the craft points. |
| a, d | Fire one pulse of spin to the left or right. The craft keeps turning until you cancel it. |
| Space | Start or pause the clock. You can fire while it's paused, and watch the forecast move. |
| -, + | Slow the clock or speed it up, from real time to 200 times that. The = key works as + does. |
| z, x | Zoom in or out. |
| p | Open the planner. |
| q | Give up, and see the plot. Ctrl-C quits at once. |

The station travels to the right, and the Earth is below. To give you time to react, the clock runs at
no more than ×50 within 30 m of the port, and ×10 within 5 m. On the closing screen, Enter or Esc goes
back to the missions, r tries again and q quits.

## Planning burns
A burn is some pulses at one second of the mission's clock, and it costs nothing until it fires. The
planner pauses the clock, and has a cursor that goes from the present to three hours ahead. The map and
the panel show the craft as it will be at the cursor. The forecast follows your plan, with ◆ at each
burn, and looks one orbit past the latest of the present, the last burn and the cursor.

| Key | In the planner |
|-|-|
| `,` `.` and `<` `>` | Move the cursor back or on, by a second and by a minute. |
| Tab | Go to the next burn, or round to the first. |
| ← ↑ ↓ →, a, d | Add a pulse to the burn at the cursor, or take an opposite one away. |
| `[` `]` and `{` `}` | Slide that burn back or on, by a second and by a minute. |
| Backspace | Delete that burn. |
| Enter | Skip to the cursor. The clock jumps there and stays paused, with the planner open. |
| p, Esc | Close the planner, and stay paused. |
| Space | Close it, and start the clock. |

The zoom, the clock's speed and q work as in flight. A burn fires as the clock leaves its second, and
you can change it until then. You can't plan more pulses than you have fuel for. If taps by hand leave
too little, the screen warns you for as long as that's so, and the plan's last pulses fire nothing.

A skip flies all the time up to the cursor at once, and can't be undone. The burns before the cursor
fire, each at its own second, and the one at the cursor doesn't yet. If the flight ends on the way, even
in a collision, the skip stops there, and you see the closing screen.

To win the second mission on five units, choose "The long way", and then:
1. Press p, and `>` nine times to reach 9:00. Tap ← once.
2. Press `>` 15 times and `.` ten times to reach 24:10. Tap ← once.
3. Press `>` 52 times to reach 1:16:10. Tap → three times. The panel says "You dock in 1:30:42".
4. Try `]` twice, and it says that you bounce off. `[` twice puts the burn back. The tank is still full.
5. Press Enter to skip to 1:16:10. The first two burns have fired, and you can still change the third.
6. Press `>` 14 times and Enter to skip to 1:30:10. Press Space, and watch the craft dock.

## Three limits
**Alt-Esc** may count as Esc, since a terminal sends it as two presses of Esc. Esc only closes the
planner or leaves the closing screen, so it never costs you a flight.

**A held key** can't always be told from a new press, since a terminal doesn't say when a key is let go.
To keep the plot up, Enter, Esc and q do nothing in the closing screen's first second, nor within a
fifth of a second after an earlier press of the same key, even one that did nothing. That covers a held
key only if it starts repeating within a second, and then repeats at least every fifth of a second.
The r key and Ctrl-C work at once.

**A graze** that's less than 1 mm deep may count as a touch or as a miss, and the forecast always agrees
with the flight on which. A craft that stays 1 mm clear or more flies on. Otherwise a flight ends at the
first instant at which the craft touches anything, and is judged as it is then.

## What's proved
`stet prove` proves these rules about the game's own numbers. The proofs take the game's word for what
the craft is touching, say nothing about the screen, and don't rule out a panic.

- **Docking.** A craft docks exactly when it's touching its port and nothing else, its three readings
  are within the limits, and it isn't backing away. Any other touch is a bounce or a collision.
- **The readings.** They're rounded up, though the offset and the speed first get a tiny allowance for
  the arithmetic's own error. In a flight of up to 100 days, and at up to 1 km/s, no craft docks that's
  past a limit by more than 0.1 mm, by more than 0.001 mm/s or by any angle. At those speeds, the speed
  at contact never reads lower than the closing speed.
- **Fuel.** Every pulse that fires costs exactly one unit, nothing else costs any, and an empty tank
  fires nothing.
- **The drift.** In one second of a circular orbit, a higher craft falls behind and a lower one pulls
  ahead.
- **The forecast.** If you leave the thrusters and the plan alone, the craft is where the forecast says
  at every second, and the flight ends as it says. Pauses and clock speeds make no difference.
- **Plans and skips.** A burn flies just as the same taps by hand would. Planning changes nothing of a
  flight but its plan, and never adds a pulse beyond the fuel left. A skip lands where the forecast had
  the craft, and never fires or changes the burn at the cursor or a later one.
- **The clock.** Until the mission is over, each tick of the timer flies for as long as the clock's speed
  says, and not at all in a pause. That speed is the one that you chose, within the limits near the port.
- **Records and giving up.** Only a docking sets a record, and the least fuel is kept. No key but q gives
  up.

## What's only tested
`stet test --scripts` tests these, and no proof covers them.

- **You can't fly through anything.** What counts as touching, and that the touch found is the first, are
  compared with separate models.
- **The motion is that of a real orbit.** It's compared with Newton's gravity. Pulses and readings are
  compared with an exact model, which shows that the allowance covers the error.
- **Every mission can be won** within its par, both by hand and by a plan.
- **The planner's commands do what you asked.** They're compared with a plain model.
- **The screen tells the truth.** Tests read back the readings, the forecast's dots and words, the nearest
  pass, the burns' marks, the warning about fuel, and the closing screen's plot, charts and speeds.
- **The keys and the timer work as this page says.** That includes Esc, and the closing screen's waits. A
  script also plays the built game, and times its keys and skips on the longest plan.

Indexes, overflow and a few conditions on values are checked as the game runs, wherever the compiler
hasn't shown them to be safe.

## The code
NOTES.md lists the rules that must always hold. To follow a flight, start with `Flight.step` in
src/flight.stet.

| In src/ | What it holds |
|-|-|
| `orbit`, `station`, `contact`, `docking`, `missions` | Motion, shapes, touches, readings and endings |
| `plan`, `flight`, `forecast` | A flight, its planned burns, and where it will go |
| `pace`, `planner`, `app` | The clock, the cursor, and the rest of the game's state |
| `main`, `view` | The terminal, and the choice of screen |
| `menu`, `cockpit`, `debrief` | The three screens, each with its keys |
| `key_guard` | When Enter, Esc and q count on the closing screen |
| `map`, `burn_marks`, `instruments` and the rest | What the screens draw with |

Most proved rules are claims at the top of the function that keeps them. The others have functions of
their own. Those about flights, the clock and skips are in src/proofs/, and `forecast_comes_true`,
`no_rough_docking` and `higher_falls_behind` are in `forecast`, `missions` and `orbit`.

A module's tests are in the .tests file of the same name, and `planning`, `skips` and `endings` have
tests that span several modules. Shared helpers are in game.tests, which presses keys and reads the
screen, flights.tests, which sets flights up, and frames.tests, which reads a frame's cells.
