# Notes

## Rules that must always hold
1. I dock exactly when my offset, angle and closing speed are within the limits shown at the instant
   that I first touch the port, and I've touched nothing else.
2. If I leave the thrusters and the plan alone, I fly exactly the dotted forecast, and end as it says,
   with the readings that it showed.
3. Every pulse that fires costs exactly one unit of fuel. Nothing else costs any, so planning is free,
   and an empty tank fires nothing.
4. Higher craft fall behind and lower ones pull ahead, as they do in a real orbit.
5. I can't fly through a solar panel, a visitor or the station, nor cut a corner of one by 1 mm or
   more.
6. Every mission can be won with the fuel that it gives me.
7. However a mission ends, I see my approach, the fuel that I spent and my speed at any contact. That
   screen stays up while I hold the key that ended it, if the key starts repeating within a second, and
   repeats ten times a second or more.
8. A closing speed reads as its true value rounded up to the tenth, and the speed at contact beside it
   never reads lower. One that's exactly a whole number of tenths reads as that number, in whatever
   order my pulses came.
9. A plan flies exactly as the same pulses would if I tapped them by hand at those seconds, at every
   clock speed.
10. A skip is flight time like any other, for the closing screen's plot, charts and figures and for a
    star. It never fires or changes the burn at the cursor, or a later one.
11. Esc never ends a flight, or changes its plan.
12. Every burn that I'll reach within the map's view is marked on it.

## Other rules
**Flights and endings**
- The flight is in the plane of a 92-minute orbit. The craft collides as a disc of radius 2 m.
- A flight starts paused, with an empty plan. An empty tank doesn't end it, since the craft may still
  coast in.
- Touching any other port is a collision, and so is touching the port and something else at the same
  instant. Instants are a trillionth of a second apart.
- A craft that's backing away as it touches the port bounces, however slow the retreat is, and the
  closing speed then has a minus sign, even at "-0.0". Sideways speed and spin have no limits of their own.
- A craft is lost if it ends a second more than 1,000 m from the station.
- Every mission is open from the start. A win within par earns a star, and records last until the
  program ends.

**Readings**
- The offset is that of the craft's center. A reading that equals its limit is within it.
- The allowance for the arithmetic's error is 2e-13 cm/s of speed and 1e-12 m of offset for each second
  flown, counting ten more for the pulses. It applies to backing away too, so a craft at rest isn't.
- "Speed at contact" is the craft's whole speed. It's rounded up to the tenth at every kind of contact, as
  is the top speed in the speed chart's title. The "Moving" lines are rounded to the nearest tenth.
- The top speed and the chart cover the start and the end of every second flown, and the craft as it's
  left. A speed that's only tried in a pause, and taken back, doesn't count.
- The plot and the speed chart end at the instant of a touch. Times are shown in whole seconds, and the
  second of the touch counts whole.
- The forecast's times count from now, and its nearest pass is the nearest as far ahead as it looks.

**Plans**
- A burn fires ← or →, then ↑ or ↓, then a or d, after any taps by hand in that second. It's then out of
  the plan, even if the tank ran dry. One at or after the second at which the flight ends never fires.
- Burns that the flight won't reach count against the fuel too. The reason for refusing a pulse shows
  until the next key that plans, skips or moves the cursor. While the plan is short of fuel, a refusal
  reads "Refused.", with the warning about that as its reason.
- A move past either end of the cursor's range stops there. A slide may jump over a burn. It does nothing,
  and the cursor stays, if there's no burn at the cursor, or it would land on another or out of range.
- The craft at the cursor has as much of that second's burn as there'll be fuel for. If the flight is
  over by then, the map shows the craft at its end. The planner's keys take the briefing's place.
- A burn's mark that would hide the craft, the forecast's ✓ or ✗ or the scale is drawn just above it. If
  that's off the map, it goes in the nearest cell that's clear of all three, which may be inside the
  craft's rim. Burns in one cell show as their number, or as + from ten on.

**The clock and the keys**
- The distance that holds the clock down is looked at twenty times in a real second. The - key chooses
  the next speed below the one that's shown, even then. The + key raises the chosen speed, which shows
  only once the craft is far enough away.
- The closing screen lists Enter and q only once its first second is over. A press at exactly a second,
  or exactly a fifth of a second after the last, still does nothing. Nor does one that may have come
  by then, but was read late because the game was busy drawing.
- Any key but Esc does nothing if it's pressed with Alt. A terminal sends that as Esc and the key, so
  nor does an Esc that such a key follows within 50 ms.
- A flight waits while the terminal is too small, and q then quits at once, on any screen.
