# Docking the Long Way

Dock a supply craft with an orbiting station, in your terminal. Thrusting straight at the port lifts
you into a slower orbit and carries you away, so fly by the dotted forecast. There are six missions.
Each ends with a plot of your approach, the fuel that you spent and your speed at contact.

    stet build
    tmp/main

It needs a terminal of at least 76 by 22, with a font that has Braille characters.

| Key | In flight |
|-|-|
| ← ↑ ↓ → | One pulse that way, of 1 cm/s. The station travels to the right, and the Earth is below. |
| a, d | One pulse of spin to the left or right. The craft keeps turning until you cancel it. |
| p | Open the planner, where burns cost nothing until they're flown. |
| Space | Start or pause the clock. You can fire while it's paused, and watch the forecast move. |
| -, + | Slow the clock or speed it up, from real time to 200 times that. |
| z, x | Zoom in or out. |
| q | Give up, and see the plot. Ctrl-C quits at once. |

Esc never gives up. It closes the planner or leaves the closing screen, and does nothing else. Alt-Esc
may count as Esc, since a terminal sends it as two presses of Esc.

For a first docking, press Enter, → nine times, ↓ four times, and Space.

On the closing screen, Enter or Esc goes back to the missions, q quits and r tries again. So that a key
that's still down can't dismiss the plot, Enter, Esc and q do nothing in that screen's first second, nor
within a fifth of a second after an earlier press of the same key, even one that did nothing. A terminal
doesn't say when a key is let go, so that covers a held key only if it starts repeating within a second,
and then repeats at least every fifth of a second. The r key and Ctrl-C work at once.

A flight ends at the first instant at which the craft touches anything, and is judged as it is then.
A graze that's less than 1 mm deep may count as a touch or as a miss, and the forecast always agrees
with the flight on which. A craft that stays 1 mm clear or more always flies on.

## Planning burns
A burn is some pulses at one second of the mission's clock. The planner pauses the clock, and has a
cursor that goes up to three hours ahead. The map and the panel show the craft as it will be at the
cursor, and the forecast follows the plan, with ◆ at each burn or a count where several are close.

| Key | In the planner |
|-|-|
| `,` `.` and `<` `>` | Move the cursor back or on, by a second and by a minute. |
| Tab | Go to the next burn, or round to the first. |
| ← ↑ ↓ →, a, d | Add a pulse to the burn at the cursor, or take an opposite one away. |
| `[` `]` and `{` `}` | Slide that burn back or on, by a second and by a minute. |
| Backspace | Delete that burn. |
| Enter | Skip to the cursor. The clock jumps there and stays paused, with the planner open. |
| p, Esc | Close the planner, and stay paused. |
| Space | Close it, and start the clock. |

The zoom, the clock's speed and q work as in flight. A burn fires as the clock leaves its second, and
you can change it until then. You can't plan more pulses than you have fuel for. If taps by hand leave
too little, the screen warns you, and the plan's last pulses fire nothing.

A skip flies all the time up to the cursor at once, and can't be undone. The burns before the cursor
fire, each at its own second, and the one at the cursor doesn't yet. If the flight ends on the way, the
skip stops there, and you see the closing screen.

To win the second mission on five units, choose "The long way", and then:
1. Press p, and `>` nine times to reach 9:00. Tap ← once.
2. Press `>` 15 times and `.` ten times to reach 24:10. Tap ← once.
3. Press `>` 52 times to reach 1:16:10. Tap → three times. WITH YOUR PLAN says "You dock in 1:30:42".
4. Try `]` twice, and it says that you bounce off. `[` twice puts the burn back. The tank is still full.
5. Press Enter to skip to 1:16:10. The first two burns have fired, and you can still change the third.
6. Press `>` 14 times and Enter to skip to 1:30:10. Press Space, and watch the craft dock.

## What's proved
The proofs are about the game's own numbers. They don't cover the screen, nor the keys except as listed
below, and they don't rule out a panic. They also take the game's word for what the craft is touching.
That it's right about that, and misses no brief touch in the middle of a second, is only tested. So the
rule that you can't fly through anything is tested, and not proved.

**How a flight ends**
- The craft flies a second at a time. It either ends that second clear of everything, or stops within
  it, at an instant when it has just come to touch something. It's judged where it then is.
- It docks exactly when it's touching its port and nothing else, its offset, angle and closing speed
  are all within the mission's limits, and it isn't backing away.
- Any other touch of just the port is a bounce. A touch of anything else is a collision, which names a
  thing touched. A craft that touches nothing flies on, unless it's over 1,000 m from the station.

**The readings**
- The offset, the angle and the closing speed are rounded up to the last digit, and no higher. The
  offset and the speed first get a tiny allowance for the arithmetic's own error, given in NOTES.md.
- In a flight of up to 100 days, no craft docks that's more than 0.1 mm past the limit on its offset,
  more than 0.001 mm/s too fast, backing away faster than 0.001 mm/s, or at any angle past its limit.
- The speed at contact never reads lower than the closing speed, at up to 1 km/s.

**Fuel and motion**
- Every pulse that fires costs exactly one unit of fuel, nothing else costs any, and an empty tank fires
  nothing. A pulse takes no time, leaves the craft where it is, and doesn't end the mission.
- Higher craft fall behind and lower ones pull ahead. That's proved just for one second of a circular
  orbit, in which a craft keeps its height and drifts 1.7 mm for each meter above or below the station.

**The forecast**
- If you leave the thrusters and the plan alone, the craft is where the forecast says at every second,
  and the flight ends as it says, with the same readings. Pauses and clock speeds make no difference.
  Finding the nearest pass, as in "You miss the port by 20.4 m", is only tested.
- Unless the flight ends first, the forecast looks one orbit past the latest of the present, the last
  burn and the cursor. The craft at the cursor has as much of that second's burn as there'll be fuel for.

**Plans and skips**
- A burn gives just the same flight as tapping ← or →, then ↑ or ↓, then a or d by hand at that second,
  even if the tank runs dry.
- Every attempt starts with an empty plan. A burn is out of the plan once the clock has left its second,
  and later burns stay. A tap by hand leaves the plan alone.
- Planning changes nothing of a flight but its plan, and that only from now to three hours on. It never
  adds a pulse beyond the fuel left, and a slide never changes the number of pulses. That each change to
  the plan or the cursor is the one that you asked for is only tested.
- A skip stops at the cursor, or at the flight's end if that comes first. The craft is where the
  forecast had it, and any ending is the one foreseen. A skip to the present leaves the flight as it is.
- A skip spends fuel just on the burns that it passes, and those are then out of the plan. It never
  fires or changes the burn at the cursor, or a later one.
- After a skip, the cursor is at the present. The pause, the clock's speed and the zoom are as they were.

**The clock and the records**
- Until the mission is over, each tick of the game's timer flies for as long as the clock's speed says,
  and not at all in a pause. That the timer ticks twenty times in a real second is only tested.
- The speed is the one that you chose, but at most ×50 for a tick that starts within 30 m of the port,
  and ×10 within 5 m. Slowing down gives the next speed below the one in force, down to real time.
- Only a docking sets a record. It's for the mission that's selected, and the least fuel is kept.

**The keys**
- No key but q gives up. That Esc changes nothing else of a flight or its plan is only tested.

## What's only tested
- The geometry under those rules: what counts as touching, which is compared with an exact model,
  where each port is and how far away, and that a craft can dock at every corner of its limits.
- That the touch found is the first, so that no craft passes through something or cuts a corner by
  1 mm, and that the craft's place, speed and angle are those of that instant. Flights into and past
  sides and corners, at up to 10 m/s, are compared with a slow model. No craft can reach 4 m/s.
- The size and direction of a pulse, and that any other or longer motion is that of a real orbit. It's
  compared with a separate model of Newton's gravity.
- That the allowance covers that error, so that an exact speed or offset reads as itself, and a craft
  at rest isn't backing away. Readings are compared with an exact model, on flights of up to 100 laps.
- That the speed at contact is the craft's whole speed, and that the top speed and both charts match
  every second flown.
- That every mission can be won within its par, through the keys, both by hand and by a plan.
- What the planner's commands do, which is compared with a plain model, and that only a skip moves the
  clock while it's open. A script times the keys on a plan of 80 burns that ends three hours away, and
  skips of three hours.
- That the closing screen's plot and charts cover skipped time like any other. Skips are compared with
  flights that wait, and with the same taps by hand.
- The keys, the timer and everything on the screen. Tests read the screen back, to see that the
  verdict follows from the numbers shown, that the forecast's words come true, and that its dots and
  the plot of the approach cover the path that's flown and nothing else. They also press each of the
  flight's keys just after a mission ends, and each of the planner's just after a skip ends one, to
  see that the plot stays. They hold the key that ended it too, at random rates. So the waits on the
  closing screen are tested, and not proved.
- That every burn that's reached within the map's view is marked, at any zoom and size, and that the
  warning about fuel shows whenever the plan is short.

## What's checked at run time
Indexes, overflow and a few conditions on values, such as that a mission's craft starts at age 0, are
checked as the game runs, wherever the compiler hasn't shown them to be safe.

## The code
In src/, `orbit`, `station`, `docking`, `missions`, `contact`, `plan`, `flight` and `forecast` have the
rules, and `pace`, `planner`, `key_guard` and `app` the rest of the state. `view` chooses among the three
screens, which are `menu`, `cockpit` and `debrief`. The other modules draw for them.
