// The rules that tie the clock and skips to the forecast. None of this runs.
part of app

// Takes one tick at each of these paces, which may be paused or at any speed. The claim is that the
// flight is then where the forecast from before the first tick says, and has ended as it says,
// wherever the planner's cursor was.
pub fn clock_follows_forecast(start: Attempt, lead: Size, paces: [Pace]) -> ProofOnly<Bool> {
  claim result

  foreseen = Forecast.of(start.flight, lead)
  var attempt = copy start
  for chosen in paces {
    // All the ticks so far are one stretch, and a forecast is that same stretch.
    invariant attempt.flight.has_flown_from(start.flight)

    spec before = attempt.flight
    attempt.pace = chosen
    attempt.tick()
    proof flight.stretches_join(start.flight, before, attempt.flight)
  }

  proof_only(foreseen.foresees(start.flight, lead, attempt.flight))
}

// Skips to the cursor. The claim is that the craft is then where the planner showed it, and that
// the mission is over, in the way that was foreseen, just if the planner said so.
pub fn skip_lands_as_shown(start: Attempt) -> ProofOnly<Bool> {
  require start.planner is not none

  claim result

  lead = start.lead()
  shown = start.forecast()
  var attempt = copy start
  attempt.skip()

  spec flown = attempt.flight.seconds - start.flight.seconds
  prove shown.foresees(start.flight, lead, attempt.flight)
  prove flown == min(lead, shown.seconds())
  proof_only(
    flown == min(lead, shown.seconds())
      and identical(attempt.flight.craft, shown.path[flown])
      and attempt.flight.ending == if shown.at_cursor is none { shown.ending } else { none }
  )
}
