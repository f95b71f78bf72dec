# Docking the Long Way

Dock a supply craft with an orbiting station, in your terminal. Thrusting straight at the port lifts
you into a slower orbit and carries you away, so fly by the dotted forecast. There are six missions.
Each ends with a plot of your approach, the fuel that you spent and your speed at contact.

    stet build
    tmp/main

It needs a terminal of at least 76 by 22, with a font that has Braille characters.

| Key | In flight |
|-|-|
| ← ↑ ↓ → | One pulse that way, of 1 cm/s. The station travels to the right, and the Earth is below. |
| a, d | One pulse of spin to the left or right. The craft keeps turning until you cancel it. |
| p | Open the planner, where burns cost nothing until they're flown. |
| Space | Start or pause the clock. You can fire while it's paused, and watch the forecast move. |
| -, + | Slow the clock or speed it up, from real time to 200 times that. |
| z, x | Zoom in or out. |
| q, Esc | Give up, and see the plot. Ctrl-C quits at once. |

For a first docking, press Enter, → nine times, ↓ four times, and Space.

A flight ends at the first instant at which the craft touches anything, and is judged as it is then.
A graze that's less than 1 mm deep may count as a touch or as a miss, and the forecast always agrees
with the flight on which. A craft that stays 1 mm clear or more always flies on.

## Planning burns
A burn is some pulses at one second of the mission's clock. The planner pauses the clock, and has a
cursor that goes up to three hours ahead. The map and the panel show the craft as it will be at the
cursor, and the forecast follows the plan, with ◆ at each burn or a count where several are close.

| Key | In the planner |
|-|-|
| `,` `.` and `<` `>` | Move the cursor back or on, by a second and by a minute. |
| Tab | Go to the next burn, or round to the first. |
| ← ↑ ↓ →, a, d | Add a pulse to the burn at the cursor, or take an opposite one away. |
| `[` `]` and `{` `}` | Slide that burn back or on, by a second and by a minute. |
| Backspace | Delete that burn. |
| Enter | Skip to the cursor. The clock jumps there and stays paused, with the planner open. |
| p, Esc | Close the planner, and stay paused. |
| Space | Close it, and start the clock. |

The zoom, the clock's speed and q work as in flight. A burn fires as the clock leaves its second, and
you can change it until then. You can't plan more pulses than you have fuel for. If taps by hand leave
too little, the screen warns you, and the plan's last pulses fire nothing.

A skip flies all the time up to the cursor at once, and can't be undone. The burns before the cursor
fire, each at its own second, and the one at the cursor doesn't yet. If the flight ends on the way, the
skip stops there, and you see the closing screen.

To win the second mission on five units, choose "The long way", and then:
1. Press p, and `>` nine times to reach 9:00. Tap ← once.
2. Press `>` 15 times and `.` ten times to reach 24:10. Tap ← once.
3. Press `>` 52 times to reach 1:16:10. Tap → three times. WITH YOUR PLAN says "You dock in 1:30:42".
4. Try `]` twice, and it says that you bounce off. `[` twice puts the burn back. The tank is still full.
5. Press Enter to skip to 1:16:10. The first two burns have fired, and you can still change the third.
6. Press `>` 14 times and Enter to skip to 1:30:10. Press Space, and watch the craft dock.

## What's proved
The proofs are about the game's state, and stop short of the keys and the screen. They cover the
calls that return, so they don't rule out a panic.
- A craft docks exactly when it's touching its port and nothing else, its offset, angle and closing
  speed are all within the mission's limits, and it isn't backing away. Any other touch of just the
  port is a bounce, and a touch of anything else is a collision that names a thing touched. A craft
  that touches nothing flies on, unless it's over 1,000 m away. All of that is judged where each
  step stops.
- A step either flies a whole second and ends clear of everything, or stops at an instant at which the
  craft is touching something and wasn't a trillionth of a second before. That it passes no earlier
  touch within that second is only tested.
- The offset, the angle and the closing speed read as the flight's own numbers rounded up, and no
  higher. The offset and the speed have a tiny allowance for the error of floats, whose size is in
  NOTES.md. In a flight of up to 100 days, that never lets a craft dock that's 0.1 mm past the limit
  on its offset, 0.001 mm/s too fast, or backing away at 0.001 mm/s. Nor can one dock at any angle past
  its limit.
- The speed at contact never reads lower than the closing speed, at up to 1 km/s.
- A flight whose thrusters and plan are left alone is where its forecast says at every second, and ends
  as it says, with the same readings. That holds at every clock speed, and through any pauses and
  changes of speed. Unless the flight ends first, the forecast looks one orbit past the last burn, or
  past the cursor if that's later. Its craft at the cursor has as much of that second's burn as there
  will be fuel for.
- Leaving a second with a burn planned gives just the same flight as tapping ← or →, then ↑ or ↓, then
  a or d by hand, even if the tank runs dry. The burns of the seconds that have been left are out of
  the plan, and the others stay. A tap by hand leaves the plan alone, and an attempt starts with none.
- Planning changes nothing of a flight but its plan, and that only from now to three hours on. It never
  adds a pulse beyond the fuel left, and a slide never changes the number of pulses. That each command
  does what it should is only tested.
- A skip stops at the cursor, or at the flight's end if that comes first, with the craft where the
  forecast had it and any ending that was foreseen. It spends fuel just on the burns of the seconds that
  it leaves, and those are out of the plan. It never fires or changes the burn at the cursor, or a later
  one. The cursor is then at the present, and the pause, the clock's speed and the zoom are as they
  were. With the cursor at the present, it leaves the flight as it is.
- Until the mission is over, each tick flies for as long as its speed says, and not at all in a
  pause. The speed is the chosen one, held to 50 or 10 for a tick that starts near the port.
  Slowing down always gives the next speed below the one in force, until that's real time.
- Every pulse that fires costs exactly one unit of fuel, nothing else costs any, and an empty tank fires
  nothing. A pulse takes no time and doesn't move the craft or end the mission.
- Over one second, a craft in a circular orbit keeps its height, and falls behind or pulls ahead by
  1.7 mm for each meter that it's higher or lower.
- Starting or leaving a mission records only a docking, for the selected mission, and keeps the least
  fuel.

## What's only tested
- The geometry under those rules: what counts as touching, which is compared with an exact model,
  where each port is and how far away, and that a craft can dock at every corner of its limits.
- That the touch found is the first, so that no craft passes through something or cuts a corner by
  1 mm, and that the craft's place, speed and angle are those of that instant. Flights into and past
  sides and corners, at up to 10 m/s, are compared with a slow model. No craft can reach 4 m/s.
- The size and direction of a pulse, and that any other or longer motion is that of a real orbit. It's
  compared with a separate model of Newton's gravity.
- That the allowance covers that error, so that an exact speed or offset reads as itself, and a craft
  at rest isn't backing away. Readings are compared with an exact model, on flights of up to 100 laps.
- That the speed at contact is the craft's whole speed, and that the top speed and both charts match
  every second flown.
- That every mission can be won within its par, through the keys, both by hand and by a plan.
- What the planner's commands do, which is compared with a plain model, and that only a skip moves the
  clock while it's open. A script times the keys on a plan of 80 burns that ends three hours away, and
  skips of three hours.
- That the closing screen's plot and charts cover skipped time like any other. Skips are compared with
  flights that wait, and with the same taps by hand.
- The keys, the timer and everything on the screen. Tests read the screen back, to see that the
  verdict follows from the numbers shown, that the forecast's words come true, and that its dots and
  the plot of the approach cover the path that's flown and nothing else. They also press each of the
  flight's keys just after a mission ends, and each of the planner's just after a skip ends one, to
  see that the plot stays.

## What's checked at run time
Indexes, overflow and a few conditions on values, such as that a mission's craft starts at age 0, are
checked as the game runs, wherever the compiler hasn't shown them to be safe.

## The code
In src/, `orbit`, `station`, `docking`, `missions`, `contact`, `plan`, `flight` and `forecast` have the
rules, and `pace`, `planner` and `app` the rest of the state. `view` chooses among the three screens,
which are `menu`, `cockpit` and `debrief`. The other modules draw for them.
