# Reviews

## 2027-01-09, at 0efa6ba
One small bug, in the keys. I found none in the flight, the forecast, the fuel, the planner or skips.

### Bug: Alt-Esc gives up the mission and dismisses its plot
- **Input.** Start mission 1, press → nine times and Space, and then Alt-Esc, which a terminal sends as
  the bytes `1b 1b`. Two presses of Esc about 20 ms apart do the same.
- **Right answer.** The flight goes on. NOTES.md says that a key pressed with Alt does nothing, and nor
  does an Esc that another key follows within 50 ms. Even if the second Esc counted, the closing screen
  should stay up (rule 7).
- **What it did.** Both acted. The flight was lost, and the screen showed "Choose a mission". In the
  planner, with 1:00 →1 planned, the same input ended the mission on the closing screen.

It's minor, since many desktops keep Alt-Esc for themselves.

### For the owner to decide
NOTES.md or the screen allows each of these, so they aren't counted as bugs. I saw each happen.
1. **Should a key that's held dismiss the plot?** In mission 1, tap →9 ↓4, press p and `>` seven times,
   and hold Enter. After half a second the closing screen goes, and mission 2 starts. The win is
   recorded, but its plot can't be seen again. Esc that's held in the planner closes it, gives up the
   flight and its plan, and leaves the plot.
2. **Should a second q quit at once?** A q that's held in flight gives up and then quits. The records
   and stars go too, since they last only until the program ends. On a terminal that has shrunk below
   76 by 22, one q quits in mid-flight, with no plot.
3. **Should a skip fly into a collision?** In mission 1, press p, → 12 times, `>` seven times and Enter.
   It's a COLLISION at 6:21, with no way back, and r starts with an empty plan. The panel did foresee
   it. This is the open question in NOTES.md.

### What I tried
All of it was in the built program, on a terminal.
- About 1,400 random flights over all six missions and three terminal sizes, with taps, plans, slides,
  deletions and skips. I compared them with a separate model that integrates the motion numerically.
  They had every kind of ending, and no verdict, reading, time, fuel figure or top speed differed, nor
  any forecast of a touch at the port.
- README.md's walk-through, a plan flown by waiting and by skips, an empty tank, a whole tank planned,
  a 3 mm graze, a 1.5 cm miss, and a worse win after a better one.
- A docking after 138 hours on a wide loop. It read as it does at 0:00, and the last three-hour skip
  took about 10 ms.
- Alt with letters, digits, punctuation, Enter, Tab and an arrow, as well as a paste, control keys, held
  keys, and keys just after several endings in a row.
- Resizing in flight from 1 by 1 to 500 by 150, a terminal that's too small on each screen, and Ctrl-Z.

## 2027-01-09, at 5f6ca9d
A second look, at what the first left out: the map, the forecast's other outcomes, the clock's real rate
and the terminal. One cosmetic bug. Alt-Esc, above, still happens.

### Bug: at full zoom beside the port, a burn loses its mark
- **Input.** On a terminal of 80 by 24, start mission 1 and tap →9 ↓4. Press p, `>` five times and `.` 53
  times, to reach 5:53. Tap → once, and press z four times.
- **Right answer.** A ◆ on the map. The flight reaches this burn, and the craft is in the middle of the
  view. NOTES.md says that each such burn is marked, and just above the craft if that would hide it.
- **What it did.** It says "1 planned, cursor at 5:53 →1", and the ◆ shows until the fourth z. Then
  there's none. At 100 by 30, a burn at 5:48, 5:50 or 5:53 loses its mark in the same way.

It's minor, since the burn is still listed under the map, and one x brings the mark back.

### For the owner to decide
I saw both happen, and don't count them as bugs.
1. **Should the widest zoom always fit the whole plan?** The zoom is relative to the craft's distance
   from the port. With README.md's plan for mission 2 and the cursor at 1:30:10, the widest view at 80
   by 24 has just one of the three burns. Moving the cursor back widens it.
2. **Should a refusal hide the warning about fuel?** In mission 1, plan 1:00 →5, and tap by hand until
   two units are left. It warns that "the last 3 won't fire". One more → in the planner replaces that
   with "Refused: no fuel for another pulse, with 2 left and 5 planned", which gives only the counts.

### What I tried
All of it was in the built program, on a terminal.
- 600 random plans over all six missions, at sizes from 76 by 22 to 200 by 60, against a separate
  numerical model. Every nearest pass, time of loss, thing hit and time of a touch agreed. The panel and
  the closing screen were never cut off, and neither end of the zoom made it panic.
- The clock against a real one, for a minute each at ×1, ×20 and ×200. It kept time. Shorter runs with a
  key held, and at 500 by 150, kept close to it.
- A flight of 600 hours. A key then took 10 ms, the closing screen 0.15 s, and memory was under 70 MB
  whenever I looked. The clock still ran at ×200.
- About 50 more keys, in flight and in the planner: Alt with Space, Backspace and non-ASCII letters, the
  keypad, function keys, and rxvt's and the Linux console's sequences. None misfired or ate the next key.
- SIGTERM, SIGHUP, SIGINT, SIGQUIT and Ctrl-C in flight, which all put the terminal back. Also a closed
  terminal, no terminal, one that reports no size, other values of TERM, NO_COLOR and a bad argument.
- Each briefing at 76 by 22, the menu's keys, a better win after a worse one, and a win followed by r.
