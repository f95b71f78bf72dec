// Where a flight will go if no thruster is fired.
import ./flight { Flight }
import ./missions { Ending }
import ./orbit { Craft, Vector, lap_seconds }

// `path` has the craft now and after each second, for a lap or until `ending`.
pub data Forecast { path: List<Craft>, ending: Ending? }

// The ending that a flight has after coasting along the path for this many seconds.
spec fn ending_after(flight: Flight, path: [Craft], seconds: Int) -> Ending? {
  if 0 < seconds < path.size { flight.mission.ending_at(path[seconds]) } else { flight.ending }
}

// Whether each craft on the path follows from the one before, which hadn't ended the flight.
spec fn is_coasting(flight: Flight, path: [Craft]) -> Bool {
  path.size >= 1 and identical(path[0], flight.craft) and every second in 1..path.size {
    identical(path[second], path[second - 1].after_second())
      and ending_after(flight, path, second - 1) is none
  }
}

pub fn Forecast.of(flight: Flight) -> Forecast {
  claim is_coasting(flight, result.path)
  claim result.ending == ending_after(flight, result.path, result.path.size - 1)
  claim result.ending is not none or result.path.size == lap_seconds + 1

  var path: List<Craft> = [flight.craft], ending = flight.ending
  while ending is none and path.size <= lap_seconds {
    invariant is_coasting(flight, path) and ending == ending_after(flight, path, path.size - 1)

    next = path[path.size - 1].after_second()
    path.push(next)
    ending = flight.mission.ending_at(next)
  }

  Forecast { path, ending }
}

// How far it looks ahead.
pub fn Forecast.seconds(self) -> Int { @path.size - 1 }

// The second at which the craft is nearest to a point.
pub fn Forecast.nearest_to(self, point: Vector) -> Size {
  @path.find_min_by(craft => (craft.position - point).length_squared())
    else panic("a path always has the craft as it is now")
}

// Flies a flight beside its forecast. The claim is that, for any flight, they agree at every second
// and in how they end.
pub fn forecast_comes_true(start: Flight) -> ProofOnly<Bool> {
  claim result

  forecast = Forecast.of(start)
  var flown = copy start
  spec var has_agreed = identical(flown.craft, forecast.path[0])
  for second in 1..forecast.path.size {
    invariant identical(flown.craft, forecast.path[second - 1])
    invariant flown.ending == ending_after(start, forecast.path, second - 1)

    flown.step()
    spec has_agreed = has_agreed and identical(flown.craft, forecast.path[second])
  }

  proof_only(has_agreed and flown.ending == forecast.ending)
}
