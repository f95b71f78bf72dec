// The missions, and the rule for how one ends.
import vectors { vec2 }
import ./docking { Limits, Reading }
import ./orbit { Craft }
import ./station { Berth, Kind, Obstacle }

// A craft that's farther than this from the station is lost, in meters.
pub const radar_range = 1000.0

pub data Mission {
  title: Text,
  start: Craft,
  berth: Berth,
  obstacles: List<Obstacle>,
  limits: Limits,
  fuel: Size,
}

pub type Ending =
  | docked(Reading)
  | bounced(Reading)  // touched the port outside the limits
  | hit(Kind)
  | lost
  | called_off

// How far the edge of the craft is from the middle of the port, in meters.
pub fn Mission.gap_to_port(self, craft: Craft) -> F64 {
  (craft.position - @berth.face).length() - station.craft_radius
}

// How the mission ends with the craft here, or none if it goes on.
pub fn Mission.ending_at(self, craft: Craft) -> Ending? {
  spec is_clear = every obstacle in @obstacles { not obstacle.shape.touches_craft(craft.position) }
  spec measured = Reading.of(craft, @berth)

  // A craft docks exactly when it touches the port and nothing else, within all three limits.
  claim (result is some(:docked(_)))
    == (is_clear
      and @berth.collar().touches_craft(craft.position)
      and measured.offset_cm <= @limits.offset_cm
      and measured.angle_tenths <= @limits.angle_tenths
      and 0 <= measured.closing_mm <= @limits.closing_mm)
  claim if result is some(:docked(reading) | :bounced(reading)) { reading == measured }

  // No craft flies on while it's touching something.
  claim if result is none {
    is_clear and not @berth.collar().touches_craft(craft.position)
  }

  if station.collision(@obstacles, craft.position) is some(kind) { return :hit(kind) }
  if @berth.collar().touches_craft(craft.position) {
    reading = Reading.of(craft, @berth)
    return if @limits.allows(reading) { :docked(reading) } else { :bounced(reading) }
  }

  if craft.position.length() > radar_range { :lost } else { none }
}

pub const all: List<Mission> = [
  Mission {
    title: "The last stretch",
    start: Craft { position: vec2(-60.0, 0.0) },
    berth: :rear,
    obstacles: station.structure(:rear) + [Berth.front.docked_visitor()],
    limits: Limits { offset_cm: 120, angle_tenths: 100, closing_mm: 120 },
    fuel: 80,
  },
]
