// Finds the instant at which a craft first touches something, and stops it there.
import ./missions { Mission }
import ./orbit { Craft, Fraction, Vector, whole }
import ./station { craft_radius }

// A stretch of path that's shorter than this, in meters, is judged by its end alone. So a graze can
// be missed only if it's less deep than that. README.md promises 1 mm.
const graze = 0.0005

// Whether a craft here touches anything, including its own port.
spec fn is_touching(mission: Mission, position: Vector) -> Bool {
  mission.berth.collar().touches_craft(position)
    or any obstacle in mission.obstacles { obstacle.shape.touches_craft(position) }
}

// Whether a coasting craft is touching something at this instant of its next second, and wasn't a
// trillionth of a second earlier. The first instant has none before it in that second.
spec fn comes_to_touch(mission: Mission, craft: Craft, instant: Fraction) -> Bool {
  instant >= 1
    and is_touching(mission, craft.after(instant).position)
    and (instant == 1 or not is_touching(mission, craft.after(instant - 1).position))
}

// One step of a flight or of its forecast. The craft coasts for a second, or until it touches.
pub fn after_second(mission: Mission, craft: Craft) -> Craft {
  claim result.age == craft.age + 1

  // It stops just as it comes to touch something, or else flies the whole second and ends clear.
  claim if is_touching(mission, result.position) {
    any instant: Fraction {
      comes_to_touch(mission, craft, instant) and identical(result, craft.after(instant))
    }
  } else {
    identical(result, craft.after_second())
  }

  craft.after(first_touch(mission, craft, 0, whole) else whole)
}

pub spec fn after_seconds(mission: Mission, craft: Craft, seconds: Int) -> Craft {
  if seconds <= 0 {
    craft
  } else {
    after_second(mission, after_seconds(mission, craft, seconds - 1))
  }
}

// The first touch after `from` and up to `to`. It halves any stretch that may hold one, and looks
// in the earlier half first.
fn first_touch(mission: Mission, craft: Craft, from: Fraction, to: Fraction) -> Fraction? {
  require from < to

  claim if result is some(instant) {
    from < instant <= to
      and is_touching(mission, craft.after(instant).position)
      and (instant == from + 1 or not is_touching(mission, craft.after(instant - 1).position))
  } else {
    not is_touching(mission, craft.after(to).position)
  }

  // A craft that touched anything on the way can't have got farther from it than it has traveled.
  travel = craft.speed_bound() * F64(to - from) / F64(whole)
  is_last = to == from + 1
  margin = if travel >= graze and not is_last { travel } else { 0.0 }
  if not is_near(mission, craft.after(to).position, margin) { return none }
  if is_last { return to }

  middle = (from + to) / 2
  first_touch(mission, craft, from, middle) else first_touch(mission, craft, middle, to)
}

// Whether the rim of a craft here is within this many meters of anything.
fn is_near(mission: Mission, position: Vector, margin: F64) -> Bool {
  range = craft_radius + margin
  mission.berth.collar().is_within(range, position)
    or mission.obstacles.any(obstacle => obstacle.shape.is_within(range, position))
}
