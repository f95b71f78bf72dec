# Reviews

## 2027-01-09, at 0efa6ba
One small bug, in the keys. I found none in the flight, the forecast, the fuel, the planner or skips.

### Bug: Alt-Esc gives up the mission and dismisses its plot
- **Input.** Start mission 1, press → nine times and Space, and then Alt-Esc, which a terminal sends as
  the bytes `1b 1b`. Two presses of Esc about 20 ms apart do the same.
- **Right answer.** The flight goes on. NOTES.md says that a key pressed with Alt does nothing, and nor
  does an Esc that another key follows within 50 ms. Even if the second Esc counted, the closing screen
  should stay up (rule 7).
- **What it did.** Both acted. The flight was lost, and the screen showed "Choose a mission". In the
  planner, with 1:00 →1 planned, the same input ended the mission on the closing screen.

It's minor, since many desktops keep Alt-Esc for themselves.

### For the owner to decide
NOTES.md or the screen allows each of these, so they aren't counted as bugs. I saw each happen.
1. **Should a key that's held dismiss the plot?** In mission 1, tap →9 ↓4, press p and `>` seven times,
   and hold Enter. After half a second the closing screen goes, and mission 2 starts. The win is
   recorded, but its plot can't be seen again. Esc that's held in the planner closes it, gives up the
   flight and its plan, and leaves the plot.
2. **Should a second q quit at once?** A q that's held in flight gives up and then quits. The records
   and stars go too, since they last only until the program ends. On a terminal that has shrunk below
   76 by 22, one q quits in mid-flight, with no plot.
3. **Should a skip fly into a collision?** In mission 1, press p, → 12 times, `>` seven times and Enter.
   It's a COLLISION at 6:21, with no way back, and r starts with an empty plan. The panel did foresee
   it. This is the open question in NOTES.md.

### What I tried
All of it was in the built program, on a terminal.
- About 1,400 random flights over all six missions and three terminal sizes, with taps, plans, slides,
  deletions and skips. I compared them with a separate model that integrates the motion numerically.
  They had every kind of ending, and no verdict, reading, time, fuel figure or top speed differed, nor
  any forecast of a touch at the port.
- README.md's walk-through, a plan flown by waiting and by skips, an empty tank, a whole tank planned,
  a 3 mm graze, a 1.5 cm miss, and a worse win after a better one.
- A docking after 138 hours on a wide loop. It read as it does at 0:00, and the last three-hour skip
  took about 10 ms.
- Alt with letters, digits, punctuation, Enter, Tab and an arrow, as well as a paste, control keys, held
  keys, and keys just after several endings in a row.
- Resizing in flight from 1 by 1 to 500 by 150, a terminal that's too small on each screen, and Ctrl-Z.
