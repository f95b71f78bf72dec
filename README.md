# Docking the Long Way

Dock a supply craft with an orbiting station, in your terminal. Thrusting straight at the port lifts
you into a slower orbit and carries you away, so fly by the dotted forecast. There are six missions.
Each ends with a plot of your approach, the fuel that you spent and your speed at contact.

    stet build
    tmp/main

It needs a terminal of at least 76 by 22, with a font that has Braille characters.

| Key | In flight |
|-|-|
| ← ↑ ↓ → | One pulse that way, of 1 cm/s. The station travels to the right, and the Earth is below. |
| a, d | One pulse of spin to the left or right. The craft keeps turning until you cancel it. |
| Space | Start or pause the clock. You can fire while it's paused, and watch the forecast move. |
| -, + | Slow the clock or speed it up, from real time to 200 times that. |
| z, x | Zoom in or out. |
| q, Esc | Give up, and see the plot. Ctrl-C quits at once. |

For a first docking, press Enter, → nine times, ↓ four times, and Space.

## What's proved
- A craft docks exactly when it's touching its port and nothing else, and its offset, angle and
  closing speed are all within the mission's limits, and it isn't backing away.
- The offset and the closing speed read as the flight's own numbers rounded up, and no higher, after
  a tiny allowance for the error of floats. NOTES.md gives its size.
- A flight that's left alone is where its forecast says at every second, and ends as it says.
- Every pulse costs exactly one unit of fuel, nothing else costs any, and an empty tank fires nothing.
- A flight never goes on after a second that ends with the craft touching something.

## What's only tested
- The geometry under those rules: what counts as touching, where each port is, and that no craft is
  fast enough to pass through something within one second.
- That the motion is that of a real orbit. It's compared with a separate model of Newton's gravity.
- That the allowance covers that error, so that an exact speed or offset reads as itself. Readings are
  compared with an exact model, on flights of up to 100 laps.
- That the speed at contact and the top speed are rounded up, and never read below the closing speed.
- That every mission can be won within its par.
- The keys, the clock and everything on the screen, including that it shows the limits that are
  applied and draws the dots on the forecast's path.

## The code
In src/, `orbit`, `station`, `docking`, `missions`, `flight` and `forecast` have the rules, and `pace`
and `app` the rest of the state. `view` chooses among the three screens, which are `menu`, `cockpit`
and `debrief`. The other modules draw for them.
