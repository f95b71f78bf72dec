// Where a flight will go if it's left alone, to fly its plan or else to coast.
import ./contact
import ./flight { Flight }
import ./missions { Ending }
import ./orbit { Craft, Vector, lap_seconds }

pub data Forecast {
  // The craft now and after each second, before that second's burn. It stops at the instant of
  // `ending`, if there is one.
  path: List<Craft>,
  ending: Ending?,
  // The second that the screen shows, on the mission's clock. It's the present unless the planner's
  // cursor is later.
  cursor: Int,
  // The craft at the cursor, with that second's burn counted, unless the flight has ended by then.
  at_cursor: Craft?,
}

// Whether the path is the flight's own when it's left alone, and passes no ending before its last.
spec fn is_path_of(flight: Flight, path: [Craft]) -> Bool {
  path.size >= 1
    and every second in 0..path.size { identical(path[second], flight.craft_after(second)) }
    and every second in 0..path.size - 1 { flight.ending_after(second) is none }
}

// How many seconds a forecast looks ahead: a lap past the last burn, or past the cursor if that's
// later. The cursor is `lead` seconds from now.
fn horizon(flight: Flight, lead: Size) -> Int {
  spec latest = flight.seconds + result - lap_seconds

  claim latest >= flight.seconds + lead
    and every second, _ in flight.plan.burns { second <= latest }
  claim latest == flight.seconds + lead or flight.plan.burns.has(latest)

  last_burn = flight.plan.burns.keys().max() else return lead + lap_seconds
  max(last_burn - flight.seconds, lead) + lap_seconds
}

pub spec fn Forecast.is_of(self, flight: Flight, lead: Size) -> Bool {
  is_path_of(flight, @path)
    and @ending == flight.ending_after(@path.size - 1)
    and (@ending is not none or @path.size == horizon(flight, lead) + 1)
}

// The planner's cursor is `lead` seconds from now.
pub fn Forecast.of(flight: Flight, lead: Size = 0) -> Forecast {
  claim result.is_of(flight, lead) and result.cursor == flight.seconds + lead
  claim (result.at_cursor is none) == (result.path.size - 1 <= lead)
  claim if result.at_cursor is some(craft) {
    identical(craft, flight.with_burn_after(flight.craft_after(lead), lead))
  }

  seconds = horizon(flight, lead)
  var path: List<Craft> = [flight.craft], ending = flight.ending
  var fuel = flight.fuel, at_cursor: Craft? = none
  while ending is none and path.size <= seconds {
    invariant is_path_of(flight, path) and ending == flight.ending_after(path.size - 1)
    invariant fuel == flight.fuel_after(path.size - 1)

    second = path.size - 1
    burn = flight.plan.at(flight.seconds + second)
    fired = min(burn.pulses(), fuel)
    leaving = burn.push(path[second], fired)
    fuel -= fired
    if second == lead { at_cursor = leaving }

    next = contact.after_second(flight.mission, leaving)
    path.push(next)
    ending = flight.mission.ending_at(next)
  }

  Forecast { path, ending, cursor: flight.seconds + lead, at_cursor }
}

// Whether a flight is at its second on the forecast of `start`, with the ending that's foreseen
// there. It can only be past the end of a forecast that stops for no reason but its horizon.
pub spec fn Forecast.foresees(self, start: Flight, lead: Size, later: Flight) -> Bool {
  flown = later.seconds - start.seconds
  if flown >= @path.size { return @ending is none and flown > horizon(start, lead) }
  flown >= 0
    and identical(later.craft, @path[flown])
    and later.ending == if flown == @path.size - 1 { @ending } else { none }
}

// How far it looks ahead.
pub fn Forecast.seconds(self) -> Int { @path.size - 1 }

// The craft where the forecast stops.
pub fn Forecast.last(self) -> Craft { @path[@seconds()] }

// The second at which the craft is nearest to a point.
pub fn Forecast.nearest_to(self, point: Vector) -> Size {
  @path.find_min_by(craft => (craft.position - point).length_squared())
    else panic("a path always has the craft as it is now")
}

// Flies a flight beside its forecast. The claim is that, for any flight, they agree at every second
// and in how they end. `clock_follows_forecast` doesn't cover this. It's about whichever second the
// clock has got to, and a flight that never got to the forecast's end would satisfy it.
pub fn forecast_comes_true(start: Flight, lead: Size) -> ProofOnly<Bool> {
  claim result

  forecast = Forecast.of(start, lead)
  var flown = copy start
  spec var has_agreed = identical(flown.craft, forecast.path[0])
  for second in 1..forecast.path.size {
    invariant flown.has_flown_from(start) and flown.seconds == start.seconds + second - 1

    flown.step()
    spec has_agreed = has_agreed and identical(flown.craft, forecast.path[second])
  }

  proof_only(has_agreed and flown.ending == forecast.ending)
}
