# Notes

## Open questions
None.

## Rules that must always hold
1. I dock exactly when my offset, angle and closing speed are within the limits shown at the instant
   that I first touch the port, and I've touched nothing else.
2. If I leave the thrusters and the plan alone, I fly exactly the dotted forecast, and end as it says,
   with the readings that it showed.
3. Every pulse that fires costs exactly one unit of fuel. Nothing else costs any, so planning is free,
   and an empty tank fires nothing.
4. Higher craft fall behind and lower ones pull ahead, as they do in a real orbit.
5. I can't fly through a solar panel, a visitor or the station, nor cut a corner of one by 1 mm or
   more.
6. Every mission can be won with the fuel that it gives me.
7. However a mission ends, I see my approach, the fuel that I spent and my speed at any contact.
8. A closing speed reads as its true value rounded up to the tenth, and no higher. One that's exactly
   a whole number of tenths reads as that number, in whatever order my pulses came.
9. The speed at contact never reads lower than the closing speed beside it.
10. A plan flies exactly as the same pulses would if I tapped them by hand at those seconds, at every
    clock speed.
11. A skip never fires or changes the burn at the cursor, or a later one.
12. Skipped time is flight time. The closing screen's plot, charts and figures cover it like any other.
13. Esc never ends a flight, or changes its plan.
14. However a mission ends, holding the key that ended it leaves the closing screen up, if that key
    starts repeating within a second, and repeats ten times a second or more.
15. Every burn that I'll reach within the map's view is marked on it.

## Other rules
- The flight is in the plane of a 92-minute orbit. The craft collides as a disc of radius 2 m.
- The thing touched first decides the ending. If the port and something else are touched at the same
  instant, it's a collision. Instants are a trillionth of a second apart.
- The readings at contact are those of that instant, and the plot, the speed chart and the top speed
  end there. Times are shown in whole seconds, and the second of the touch counts whole.
- The arrows push along the screen, whichever way the craft points.
- Touching the port outside the limits ends the mission.
- Position is the offset of the craft's center from the port's axis. Readings are rounded up to the
  last digit shown, and one that equals its limit is within it.
- An excess too small to tell from the arithmetic's own error isn't rounded up. That's 2e-13 cm/s of
  speed and 1e-12 m of offset for each second flown, counting ten more for the pulses.
- A craft that's backing away at the instant that it touches the port bounces, however slow the retreat
  is, and the closing speed then has a minus sign, even at "-0.0". The same allowance for error applies,
  so a craft at rest isn't backing away. Sideways speed and spin have no limits of their own.
- "Speed at contact" is the craft's whole speed, so it can be above the closing speed. It's rounded up
  to the tenth at every kind of contact, as is the top speed in the speed chart's title. The "Moving"
  lines are rounded to the nearest tenth.
- The top speed and the chart cover the start and the end of every second flown, and the craft as it's
  left. A speed that's only tried in a pause, and taken back, doesn't count.
- Touching any other port is a collision. A craft is lost if it ends a second more than 1,000 m from
  the station.
- An empty tank doesn't end a mission, since the craft may still coast in.
- The forecast looks one orbit past the latest of the present, the last burn and the open planner's
  cursor. Its times count from now, and its nearest pass is the nearest in all that time.
- A burn fires as the clock leaves its second: ← or →, then ↑ or ↓, then a or d. That's after any taps
  by hand in that second. It's then out of the plan, even if the tank ran dry. A burn at or after the
  second at which the flight ends never fires.
- A pulse can be planned only while fewer are planned than there's fuel left. Burns that the flight
  won't reach count too. The reason for a refusal shows until the next key that plans, skips or moves
  the cursor. Taps by hand can leave the plan short of fuel, and a warning shows for as long as it is.
  A refusal then reads "Refused.", with that warning as its reason.
- The cursor ranges from the present second to three hours later, and a move past either end stops
  there. A slide may jump over a burn. It does nothing, and the cursor stays, if there's no burn at the
  cursor, or it would land on another or outside that range.
- A skip flies to any ending at or before the cursor, even a collision, and is never refused. The ending
  counts as any other does, for a star too.
- In the planner, the map follows the craft at the cursor, or at its end if the flight is over by then.
  The planner's keys take the briefing's place. Even the widest zoom needn't fit the whole plan.
- A burn's mark that would hide the craft, the forecast's ✓ or ✗ or the scale is drawn just above it. If
  that's off the map, it goes in the nearest cell that's clear of all three, which may be inside the
  craft's rim. Burns in one cell show as their number, or as + from ten on.
- A flight starts paused. The clock runs at no more than 50 times real time within 30 m of the
  port, and 10 times within 5 m. The distance is looked at twenty times in a real second.
- The - key chooses the next speed below the one that's shown, even if the port is holding that down.
  The + key raises the chosen speed, which shows only once the craft is far enough away.
- The closing screen lists Enter and q only once its first second is over. A press at exactly a second,
  or exactly a fifth of a second after the last, still does nothing. Nor does one that may have come
  by then, but was read late because the game was busy drawing.
- Any key but Esc does nothing if it's pressed with Alt. A terminal sends that as Esc and the key, so
  nor does an Esc that such a key follows within 50 ms.
- A flight waits while the terminal is too small, and q then quits at once, on any screen.
- Every mission is open from the start. A win within par earns a star, and the least fuel for each
  mission is remembered until the program ends.
