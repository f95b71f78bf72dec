// The burns that the player has planned, each for one second of the mission's clock.
//
// Some functions here come in pairs that look like copies: `pulses` and `cost`, `at` and `burn_at`,
// and `push` and `after_pulses`. The first of each runs, and the second is its spec, which claims
// use. Keep them apart. If they were one, a slip in it would change the claims along with the code,
// and they'd still be proved.
import ./orbit { Craft, Thruster }

// Each field counts pulses, and is negative for the opposite thruster, so a burn never has both.
pub data Burn { ahead: Int = 0, up: Int = 0, turn_left: Int = 0 }

pub spec fn Burn.cost(self) -> Int { @ahead.abs() + @up.abs() + @turn_left.abs() }

pub fn Burn.pulses(self) -> Size {
  claim result == @cost()

  @ahead.abs() + @up.abs() + @turn_left.abs()
}

// A tap adds a pulse, or takes away an opposite one.
pub fn Burn.after_tap(self, thruster: Thruster) -> Burn {
  match thruster {
    :ahead => Burn { ..self, ahead: @ahead + 1 }
    :back => Burn { ..self, ahead: @ahead - 1 }
    :up => Burn { ..self, up: @up + 1 }
    :down => Burn { ..self, up: @up - 1 }
    :turn_left => Burn { ..self, turn_left: @turn_left + 1 }
    :turn_right => Burn { ..self, turn_left: @turn_left - 1 }
  }
}

// The thruster that fires after this many of the burn's pulses.
pub fn Burn.thruster(self, earlier: Int) -> Thruster {
  if earlier < @ahead.abs() {
    if @ahead > 0 { :ahead } else { :back }
  } else if earlier < @ahead.abs() + @up.abs() {
    if @up > 0 { :up } else { :down }
  } else {
    if @turn_left > 0 { :turn_left } else { :turn_right }
  }
}

// A craft once this many of the burn's pulses have fired.
pub spec fn Burn.after_pulses(self, craft: Craft, fired: Int) -> Craft {
  if fired <= 0 {
    craft
  } else {
    @after_pulses(craft, fired - 1).after_pulse(@thruster(fired - 1))
  }
}

pub fn Burn.push(self, craft: Craft, fired: Size) -> Craft {
  claim identical(result, @after_pulses(craft, fired))

  var pushed = craft
  for earlier in 0..fired { pushed = pushed.after_pulse(@thruster(earlier)) }
  pushed
}

pub type Plan { pub readonly burns: Map<Int, Burn> = Map() }
  // A burn with no pulses is gone.
  claim every _, burn in @burns { burn != Burn {} }

pub fn Plan.new() -> Plan { Plan {} }

// The burn has no pulses if nothing is planned for that second.
pub fn Plan.at(self, second: Int) -> Burn {
  claim result == @burn_at(second)

  @burns.get(second) else Burn {}
}

pub spec fn Plan.burn_at(self, second: Int) -> Burn { @burns.get(second) else Burn {} }

pub spec fn Plan.cost(self) -> Int { @burns.values().sum(burn => burn.cost()) }

pub fn Plan.pulses(self) -> Int {
  claim result == @cost()

  @burns.values().sum(burn => burn.pulses())
}

// The second of the first burn at this one or later.
pub fn Plan.first_from(self, earliest: Int) -> Int? {
  @burns.keys().filter(second => second >= earliest).min()
}

pub fn Plan.put(edit self, second: Int, burn: Burn) {
  claim every other: Int {
    @burn_at(other) == if other == second { burn } else { (old self).burn_at(other) }
  }

  claim @cost() == (old self).cost() - (old self).burn_at(second).cost() + burn.cost()

  if burn == Burn {} { _ = @burns.swap_remove(second) } else { @burns[second] = burn }
}

pub fn Plan.remove(edit self, second: Int) { @put(second, Burn {}) }
