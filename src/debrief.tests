import ./missions { Mission }
import ./orbit { Craft }

fn screen_after(flight: Flight, ending: Ending) -> Text {
  var session = ui.Session.new((80, 24))
  session.render((edit provider) => with ui.View = edit provider { show(flight, ending) }).text()
}

// The number that follows a label, in tenths.
fn tenths_after(screen: Str, label: Str) -> Int {
  (_, some(rest)) = screen.cut_text(label) else panic("it doesn't show {label}")
  rest.words().first()?.replace(".", "").to_int() else panic("{label} has no number")
}

// In tenths of a mm/s.
type Inward = Int where 500 <= it <= 8000
type Sideways = Int where -250 <= it <= 250

test "at any contact, the speeds on the screen agree" (inward: Inward, sideways: Sideways) {
  // The craft starts just short of the port, or of the hull beside it.
  mission = missions.all[each(0..missions.all.size)]
  (outward, across) = (mission.berth.outward, mission.berth.outward.perpendicular())
  (gap, offset) = each((2.1, 0.0), (0.1, 3.6))
  start = Craft {
    position: mission.berth.face + outward * gap + across * offset,
    velocity: (across * F64(sideways) - outward * F64(inward)) / 10_000.0,
    heading: mission.berth.heading,
  }

  var flight = Flight.new(Mission { ..mission, start })
  for _ in 0..60 { flight.step() }
  ending = flight.ending else panic("it touched nothing")

  screen = screen_after(flight, ending)
  at_contact = tenths_after(screen, "Speed at contact")
  expect tenths_after(screen, "Speed, up to") >= at_contact
  if ending is :docked(_) | :bounced(_) {
    expect at_contact >= tenths_after(screen, "Closing cm/s")
  }

  expect F64(at_contact) == (flight.craft.velocity.length() * 1000.0).ceil()
}
