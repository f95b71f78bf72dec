import vectors { vec2 }
import extra/tui
import ./docking
import ./missions { Mission }
import ./orbit { Craft, Thruster }

fn screen_after(flight: Flight, ending: Ending) -> Text {
  var session = ui.Session.new((80, 24))
  session.render((edit provider) => with ui.View = edit provider { show(flight, ending) }).text()
}

// The number that follows a label, in tenths.
fn tenths_after(screen: Str, label: Str) -> Int {
  (_, some(rest)) = screen.cut_text(label) else panic("it doesn't show {label}")
  rest.words().first()?.replace(".", "").to_int() else panic("{label} has no number")
}

// In tenths of a mm/s.
type Inward = Int where 500 <= it <= 8000
type Sideways = Int where -250 <= it <= 250

fn expect_speeds_agree(inward: Inward, sideways: Sideways) {
  // The craft starts just short of the port, or of the hull beside it.
  mission = missions.all[each(0..missions.all.size)]
  (outward, across) = (mission.berth.outward, mission.berth.outward.perpendicular())
  (gap, offset) = each((2.1, 0.0), (0.1, 3.6))
  start = Craft {
    position: mission.berth.face + outward * gap + across * offset,
    velocity: (across * F64(sideways) - outward * F64(inward)) / 10_000.0,
    heading: mission.berth.heading,
  }

  var flight = Flight.new(Mission { ..mission, start })
  for _ in 0..60 { flight.step() }
  ending = flight.ending else panic("it touched nothing")

  screen = screen_after(flight, ending)
  at_contact = tenths_after(screen, "Speed at contact")
  expect tenths_after(screen, "Speed, up to") >= at_contact
  if ending is :docked(_) | :bounced(_) {
    expect at_contact >= tenths_after(screen, "Closing cm/s")
  }

  allowance = 2e-12 * F64(flight.seconds + 10)  // NOTES.md gives it.
  expect F64(at_contact) == (flight.craft.velocity.length() * 1000.0 - allowance).ceil()
}

test "at any contact, the speeds on the screen agree" (inward: Inward, sideways: Sideways) {
  expect_speeds_agree(inward, sideways)
}

test "a speed that gains less than the allowance before it touches isn't rounded up" {
  expect_speeds_agree(2700, 0)
}

type Taps = Int where 0 <= it <= 15

// A thruster, how many pulses, and the seconds to coast after them.
type Leg = (Thruster, Taps, u8)

// Also returns the second and the speed, in mm/s rounded up, at the start and the end of each
// second flown, and as the craft is left.
fn fly(mission: Mission, legs: [Leg]) -> (Flight, List<(Int, Int)>) {
  var flight = Flight.new(mission), flown = List<Craft>()
  for (thruster, taps, wait) in legs.first_items(8) {
    for _ in 0..taps { flight.fire(thruster) }
    for _ in 0..wait {
      flown.push(flight.craft)
      flight.step()
      flown.push(flight.craft)
    }
  }

  flown.push(flight.craft)
  (flight, flown.map(craft => (craft.age, docking.speed_mm(craft.velocity.length(), craft.age))))
}

test "the top speed is the highest of every second flown" (legs: [Leg]) {
  (flight, speeds) = fly(missions.all[each(0..missions.all.size)], legs)
  screen = screen_after(flight, flight.ending else :called_off)
  expect tenths_after(screen, "Speed, up to") == speeds.map(((_, mm)) => mm).max()
}

test "the speed chart is that of every second flown" (legs: [Leg]) {
  (flight, speeds) = fly(missions.all[each(0..missions.all.size)], legs)
  var session = ui.Session.new((60, 12)), expected = tui.Frame.new((60, 12))
  shown = session.render((edit provider) => with ui.View = edit provider { speed_chart(flight) })
  chart.draw(edit expected, "", speeds.map(((second, mm)) => (second, F64(mm))), palette.approach)
  expect shown.runs()[1..] == expected.runs()[1..]
}

test "the fuel chart is what had left the tank at every second" (legs: [Leg]) {
  var flight = Flight.new(missions.all[each(0..missions.all.size)])
  var spent: List<(Int, F64)> = [(0, 0.0)]
  for (thruster, taps, wait) in legs.first_items(8) {
    for _ in 0..taps { flight.fire(thruster) }
    for _ in 0..=wait {
      spent.push((flight.seconds, F64(flight.mission.fuel - flight.fuel)))
      flight.step()
    }
  }

  spent.push((flight.seconds, F64(flight.mission.fuel - flight.fuel)))
  var session = ui.Session.new((100, 12)), expected = tui.Frame.new((47, 12))
  shown = session.render((edit provider) => with ui.View = edit provider { fuel_chart(flight) })
  chart.draw(edit expected, "Fuel spent over time", spent, palette.pulse)
  expect shown.text() == expected.text()
}

// A row of the checklist as a player reads it. The numbers are in units of their last digit.
data Row { is_ticked: Bool, has_minus: Bool, amount: Int, limit: Int }

fn row_of(screen: Str, label: Str) -> Row {
  (before, some(rest)) = screen.cut_text(label) else panic("it doesn't show {label}")
  [amount, limit, ..] = rest.words().list() else panic("{label} has no limit")
  Row {
    is_ticked: before.ends_with("✓ "),
    has_minus: amount.starts_with("-"),
    amount: amount.replace(".", "").to_int() else panic("{label} has no number"),
    limit: limit.replace(".", "").to_int() else panic("{label} has no number for its limit"),
  }
}

// How far past a limit to start, in quarters of its last digit.
type Excess = Int where -8 <= it <= 8

test "at the port, the verdict is just what the numbers on the screen say" (
  offset: Excess,
  angle: Excess,
  closing: Excess,
  is_creeping: Bool,
  is_mirrored: Bool,
) {
  mission = missions.all[each(0..missions.all.size)]
  (berth, limits, side) = (mission.berth, mission.limits, if is_mirrored { -1 } else { 1 })
  aside = F64(side * (4 * limits.offset_cm + offset)) / 400.0
  inward = F64(closing + if is_creeping { 0 } else { 4 * limits.closing_mm }) / 4000.0
  start = Craft {
    position: berth.face + berth.outward * 1.9 + berth.outward.perpendicular() * aside,
    velocity: berth.outward * -inward,
    heading: (berth.heading + side * (limits.angle_tenths + angle / 4)).floor_mod(3600),
  }

  var flight = Flight.new(Mission { ..mission, start })
  flight.step()
  screen = screen_after(flight, flight.ending else panic("it touched nothing"))
  rows = ["Offset m", "Angle °", "Closing cm/s"].map(label => row_of(screen, label))
  expect rows.map(row => row.limit) == [limits.offset_cm, limits.angle_tenths, limits.closing_mm]
  for row in rows {
    expect row.is_ticked == (row.amount <= row.limit and not row.has_minus)
  }

  expect screen.contains(if rows.all(row => row.is_ticked) { "DOCKED" } else { "BOUNCED OFF" })
  expect rows[2].has_minus == (berth.outward.dot(flight.craft.velocity) > 1e-12)
}

// Only a corner of the port can be met that way, by a craft that's sliding across it.
test "touching the port while backing away at under 1 mm/s is a bounce, and the screen says why" {
  start = Craft { position: vec2(-25.9, 2.15), velocity: vec2(-0.0005, -0.05) }
  limits = docking.Limits { ..missions.all[0].limits, offset_cm: 300 }
  var flight = Flight.new(Mission { ..missions.all[0], start, limits })
  flight.step()
  expect -0.001 < flight.craft.velocity.x < -0.00001

  screen = screen_after(flight, flight.ending else panic("it touched nothing"))
  expect screen.contains("BOUNCED OFF")
  expect row_of(screen, "Closing cm/s")
    == Row { is_ticked: false, has_minus: true, amount: 0, limit: 120 }
  expect row_of(screen, "Offset m").is_ticked and row_of(screen, "Angle °").is_ticked
}
