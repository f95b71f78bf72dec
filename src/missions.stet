// The missions, and the rule for how one ends.
import vectors { vec2 }
import ./docking { Limits, Reading }
import ./orbit { Craft, whole }
import ./station { Berth, Kind, Obstacle }

// A craft that's farther than this from the station is lost, in meters.
pub const radar_range = 1000.0

pub data Mission {
  title: Text,
  briefing: Text,
  start: Craft,
  berth: Berth,
  obstacles: List<Obstacle>,
  limits: Limits,
  fuel: Size,
  par: Size,  // the fuel that a good flight spends
} where start.age == 0

pub type Ending =
  | docked(Reading)
  | bounced(Reading)  // touched the port outside the limits
  | hit(Kind)
  | lost
  | called_off

// How far the edge of the craft is from the middle of the port, in meters.
pub fn Mission.gap_to_port(self, craft: Craft) -> F64 {
  (craft.position - @berth.face).length() - station.craft_radius
}

// How the mission ends with the craft here, or none if it goes on.
pub fn Mission.ending_at(self, craft: Craft) -> Ending? {
  spec is_clear = every obstacle in @obstacles { not obstacle.shape.touches_craft(craft.position) }
  spec is_at_port = @berth.collar().touches_craft(craft.position)
  spec measured = Reading.of(craft, @berth)

  // A craft docks exactly when it touches the port and nothing else, within all three limits.
  claim (result is some(:docked(_)))
    == (is_clear
      and is_at_port
      and measured.offset_cm <= @limits.offset_cm
      and measured.angle_tenths <= @limits.angle_tenths
      and 0 <= measured.closing_mm <= @limits.closing_mm
      and not measured.is_backing_away)
  claim if result is some(:docked(reading) | :bounced(reading)) { reading == measured }

  // Any other touch of the port is a bounce, and a collision names something that's being touched.
  claim (result is some(:docked(_) | :bounced(_))) == (is_clear and is_at_port)
  claim (result is some(:hit(_))) == not is_clear
  claim if result is some(:hit(kind)) {
    any obstacle in @obstacles {
      obstacle.kind == kind and obstacle.shape.touches_craft(craft.position)
    }
  }

  // A craft flies on exactly when it's touching nothing and is in range. Otherwise it's lost.
  claim if is_clear and not is_at_port {
    if craft.position.length() > 1000.0 { result is some(:lost) } else { result is none }
  }

  if station.collision(@obstacles, craft.position) is some(kind) { return :hit(kind) }
  if @berth.collar().touches_craft(craft.position) {
    reading = Reading.of(craft, @berth)
    return if @limits.allows(reading) { :docked(reading) } else { :bounced(reading) }
  }

  if craft.position.length() > radar_range { :lost } else { none }
}

// What a docking must never be, in the craft's own numbers and with no reading or rounding: off the
// port's axis, too fast, backing away or askew. The margins are 0.1 mm and 0.001 mm/s.
pub proof fn no_rough_docking(mission: Mission, craft: Craft) {
  require craft.age <= 100 * 24 * 3600, craft.is_under_km_per_second()
  require craft.position.x.abs() <= 2000.0, craft.position.y.abs() <= 2000.0
  require 0 <= mission.limits.offset_cm <= 1000, 0 <= mission.limits.closing_mm <= 1000

  spec limits = mission.limits
  spec aside = if mission.berth is :rear | :front { craft.position.y } else { craft.position.x }
  spec inward = match mission.berth {
    :rear => craft.velocity.x
    :front => -craft.velocity.x
    :top => -craft.velocity.y
    :bottom => craft.velocity.y
  }

  spec facing = match mission.berth {
    :rear => 0
    :front => 1800
    :top => 2700
    :bottom => 900
  }

  spec turn = ((craft.heading - facing) * whole + craft.past_heading).floor_mod(3600 * whole)
  spec is_docked = mission.ending_at(craft) is some(:docked(_))

  claim if is_docked { aside.abs() * 100.0 <= F64(limits.offset_cm) + 0.01 }
  claim if is_docked { -0.001 <= inward * 1000.0 <= F64(limits.closing_mm) + 0.001 }
  claim if is_docked {
    turn <= limits.angle_tenths * whole or 3600 * whole - turn <= limits.angle_tenths * whole
  }

  spec offset = mission.berth.outward.cross(craft.position - mission.berth.face).abs()
  spec closing = -mission.berth.outward.dot(craft.velocity)
  prove (offset - aside.abs()).abs() <= 1e-9 by { cases mission.berth }
  prove (closing - inward).abs() <= 1e-9 by { cases mission.berth }
  prove if is_docked {
    (offset * 100.0 - F64(craft.age + 10) * 1e-10).ceil() <= F64(limits.offset_cm)
  }

  prove if is_docked {
    (closing * 1000.0 - F64(craft.age + 10) * 2e-12).ceil() <= F64(limits.closing_mm)
  }

  prove if is_docked { not (closing * 1000.0 < -(F64(craft.age + 10) * 2e-12)) }
}

// The station, with visitors docked at these ports and parked this far ahead of it.
fn scene(target: Berth, docked: [Berth], parked: [F64]) -> List<Obstacle> {
  station.structure(target) + docked.map(Berth.docked_visitor) + parked.map(station.parked_visitor)
}

pub const all: List<Mission> = [
  Mission {
    title: "The last stretch",
    briefing: "The port is dead ahead, so tap → nine times and watch the forecast curl away. "
      + "Speeding up lifts you into a higher, slower orbit. Bend the path back with ↓.",
    start: Craft { position: vec2(-60.0, 0.0) },
    berth: :rear,
    obstacles: scene(:rear, [:front], []),
    limits: Limits { offset_cm: 120, angle_tenths: 100, closing_mm: 120 },
    fuel: 80,
    par: 13,
  },
  Mission {
    title: "The long way",
    briefing: "You're far behind, with too little fuel to push straight in. So brake! Two taps "
      + "of ← drop you into a lower, faster orbit. Speed up the clock, and steer as you rise.",
    start: Craft { position: vec2(-360.0, 0.0) },
    berth: :rear,
    obstacles: scene(:rear, [:front, :top], [-130.0]),
    limits: Limits { offset_cm: 120, angle_tenths: 100, closing_mm: 100 },
    fuel: 36,
    par: 14,
  },
  Mission {
    title: "From below",
    briefing: "Your lower orbit is already catching up. Climb between the solar panels to the "
      + "bottom port, nose first. Tap a to start turning, and d to stop.",
    start: Craft.circling_at(vec2(-220.0, -60.0)),
    berth: :bottom,
    obstacles: scene(:bottom, [:rear, :front], []),
    limits: Limits { offset_cm: 100, angle_tenths: 80, closing_mm: 100 },
    fuel: 70,
    par: 20,
  },
  Mission {
    title: "The far side",
    briefing: "Visitors have taken every port but the front one, and two more are parked in "
      + "line. Swing under them all, come up on the far side and turn to face the station.",
    start: Craft { position: vec2(-130.0, 0.0) },
    berth: :front,
    obstacles: scene(:front, [:rear, :top, :bottom], [-70.0, 70.0]),
    limits: Limits { offset_cm: 100, angle_tenths: 60, closing_mm: 80 },
    fuel: 60,
    par: 20,
  },
  Mission {
    title: "Tumbling down",
    briefing: "You're high, falling behind and spinning. Stop the spin with your nose toward the "
      + "Earth, and drop between the solar panels before the station passes under you.",
    start: Craft { ..Craft.circling_at(vec2(300.0, 70.0)), heading: 1800, spin: 6 },
    berth: :top,
    obstacles: scene(:top, [:rear, :front, :bottom], [80.0]),
    limits: Limits { offset_cm: 80, angle_tenths: 50, closing_mm: 80 },
    fuel: 55,
    par: 20,
  },
  Mission {
    title: "On fumes",
    briefing: "You overshot by half a kilometer, and the tank is nearly dry. To go back, thrust "
      + "ahead, and let a higher orbit carry you over the station. Zoom out with x to plan it.",
    start: Craft { position: vec2(520.0, 0.0), heading: 1800 },
    berth: :rear,
    obstacles: scene(:rear, [:front, :top, :bottom], [90.0, -80.0]),
    limits: Limits { offset_cm: 60, angle_tenths: 40, closing_mm: 60 },
    fuel: 26,
    par: 14,
  },
]
