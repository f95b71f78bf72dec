// The rules about flights that no one function's claim can state. None of this runs.
part of flight

// Leaves one second by the plan, and again by tapping its burn by hand. The claim is that the two
// flights are then the same in everything, including what the closing screen is drawn from.
pub fn burn_flies_as_taps(start: Flight) -> ProofOnly<Bool> {
  require start.ending is none

  claim result

  proof maps_go_by_entries()
  burn = start.plan.at(start.seconds)
  var planned = copy start, by_hand = copy start
  planned.step()

  for taps in 0..burn.ahead.abs() {
    invariant by_hand.is_after_asking(start, burn, taps)

    by_hand.fire(if burn.ahead < 0 { :back } else { :ahead })
  }

  for taps in 0..burn.up.abs() {
    invariant by_hand.is_after_asking(start, burn, burn.ahead.abs() + taps)

    by_hand.fire(if burn.up < 0 { :down } else { :up })
  }

  for taps in 0..burn.turn_left.abs() {
    invariant by_hand.is_after_asking(start, burn, burn.ahead.abs() + burn.up.abs() + taps)

    by_hand.fire(if burn.turn_left < 0 { :turn_right } else { :turn_left })
  }

  by_hand.plan.remove(start.seconds)
  by_hand.step()

  prove identical(planned.pulses, by_hand.pulses)
  prove identical(planned.plan, by_hand.plan)
  proof_only(identical(planned, by_hand))
}

// With nothing planned, a flight that's left alone only coasts, and spends nothing.
pub proof fn unplanned_flight_coasts(flight: Flight, seconds: Int) {
  require flight.plan.burns.is_empty()

  claim identical(
    flight.craft_after(seconds),
    contact.after_seconds(flight.mission, flight.craft, seconds),
  )
  claim flight.fuel_after(seconds) == flight.fuel

  if seconds > 0 { unplanned_flight_coasts(flight, seconds - 1) }
}

// The speed at contact never reads lower than the closing speed that's recorded with it.
pub proof fn contact_speed_covers_closing(flight: Flight) {
  require flight.craft.is_under_km_per_second()

  claim if flight.ending is some(:docked(reading) | :bounced(reading)) {
    flight.speed().mm >= reading.closing_mm
  }

  docking.whole_speed_covers_closing(flight.craft, flight.mission.berth)
}

// Two stretches from one start are in the same place at the same second, and end at the same
// second. So pauses, clock speeds and skips make no difference to a flight. No proof calls this,
// since it's a rule in itself. It holds past a forecast's horizon too, where
// `clock_follows_forecast` says nothing about the craft.
pub proof fn stretches_agree(start: Flight, one: Flight, other: Flight) {
  require one.has_flown_from(start), other.has_flown_from(start)

  claim if one.seconds == other.seconds {
    identical(one.craft, other.craft) and one.ending == other.ending
  }

  claim if one.ending is not none { other.seconds <= one.seconds }
}

// Two stretches in a row are one longer one, so it doesn't matter how the ticks divide it up.
pub proof fn stretches_join(first: Flight, second: Flight, third: Flight) {
  require second.has_flown_from(first), third.has_flown_from(second)

  claim third.has_flown_from(first)

  spec earlier = second.seconds - first.seconds
  prove every later in 0..=third.seconds - second.seconds {
    identical(second.craft_after(later), first.craft_after(earlier + later))
      and second.fuel_after(later) == first.fuel_after(earlier + later)
  } by {
    future_is_kept(first, second, later)
  }
}

// Flying part of the way, and dropping the burns that have fired, changes nothing that's to come.
proof fn future_is_kept(first: Flight, second: Flight, later: Int) {
  require second.has_flown_from(first), later >= 0

  spec earlier = second.seconds - first.seconds

  claim identical(second.craft_after(later), first.craft_after(earlier + later))
  claim second.fuel_after(later) == first.fuel_after(earlier + later)

  if later > 0 { future_is_kept(first, second, later - 1) }
}
