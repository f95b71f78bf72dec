// Where a flight will go if no thruster is fired.
import ./contact
import ./flight { Flight }
import ./missions { Ending }
import ./orbit { Craft, Vector, lap_seconds }

// `path` has the craft now and after each second, for a lap or until the instant of `ending`.
pub data Forecast { path: List<Craft>, ending: Ending? }

// Whether the path is the flight's own when it's left alone, and passes no ending before its last.
spec fn is_coasting(flight: Flight, path: [Craft]) -> Bool {
  path.size >= 1
    and every second in 0..path.size { identical(path[second], flight.craft_after(second)) }
    and every second in 0..path.size - 1 { flight.ending_after(second) is none }
}

pub spec fn Forecast.is_of(self, flight: Flight) -> Bool {
  is_coasting(flight, @path)
    and @ending == flight.ending_after(@path.size - 1)
    and (@ending is not none or @path.size == lap_seconds + 1)
}

pub fn Forecast.of(flight: Flight) -> Forecast {
  claim result.is_of(flight)

  var path: List<Craft> = [flight.craft], ending = flight.ending
  while ending is none and path.size <= lap_seconds {
    invariant is_coasting(flight, path) and ending == flight.ending_after(path.size - 1)

    next = contact.after_second(flight.mission, path[path.size - 1])
    path.push(next)
    ending = flight.mission.ending_at(next)
  }

  Forecast { path, ending }
}

// Whether a flight is at its second on the forecast of `start`, with the ending that's foreseen
// there. It can only be past the end of a forecast that stops for no reason but a full lap.
pub spec fn Forecast.foresees(self, start: Flight, later: Flight) -> Bool {
  flown = later.seconds - start.seconds
  if flown >= @path.size { return @ending is none and flown > lap_seconds }
  flown >= 0
    and identical(later.craft, @path[flown])
    and later.ending == if flown == @path.size - 1 { @ending } else { none }
}

// How far it looks ahead.
pub fn Forecast.seconds(self) -> Int { @path.size - 1 }

// The second at which the craft is nearest to a point.
pub fn Forecast.nearest_to(self, point: Vector) -> Size {
  @path.find_min_by(craft => (craft.position - point).length_squared())
    else panic("a path always has the craft as it is now")
}

// Flies a flight beside its forecast. The claim is that, for any flight, they agree at every second
// and in how they end.
pub fn forecast_comes_true(start: Flight) -> ProofOnly<Bool> {
  claim result

  forecast = Forecast.of(start)
  var flown = copy start
  spec var has_agreed = identical(flown.craft, forecast.path[0])
  for second in 1..forecast.path.size {
    invariant flown.has_flown_from(start) and flown.seconds == start.seconds + second - 1

    flown.step()
    spec has_agreed = has_agreed and identical(flown.craft, forecast.path[second])
  }

  proof_only(has_agreed and flown.ending == forecast.ending)
}
