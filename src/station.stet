// The shape of the station and of whatever is parked near it, and what a craft is touching.
import vectors { vec2 }
import ./orbit { Heading, Vector }

// A craft is a disc, whichever way it points.
pub const craft_radius = 2.0

// `half` is half of the width and of the height.
pub data Rectangle { center: Vector, half: Vector }

fn rectangle(center: (F64, F64), size: (F64, F64)) -> Rectangle {
  Rectangle { center: vec2(center.0, center.1), half: vec2(size.0, size.1) / 2.0 }
}

// Whether a point is inside, or no farther than `range` from the nearest edge.
pub fn Rectangle.is_within(self, range: F64, point: Vector) -> Bool {
  apart = (point - @center).abs() - @half

  // Most points are far off, and a forecast asks of thousands, so the cheap tests come first.
  apart.x <= range and apart.y <= range and apart.max(vec2(0.0, 0.0)).length() <= range
}

pub fn Rectangle.touches_craft(self, position: Vector) -> Bool {
  @is_within(craft_radius, position)
}

pub table Kind | title: Str {
  hull         | "the station"
  panel        | "a solar panel"
  visitor      | "a visitor"
}

pub data Obstacle { kind: Kind, shape: Rectangle }

// `face` is the middle of the port's outer face, and `heading` is how a craft must point to dock.
pub table Berth | face: Vector     | outward: Vector | heading: Heading {
  rear          | vec2(-24.0, 0.0) | vec2(-1.0, 0.0) | 0
  front         | vec2(24.0, 0.0)  | vec2(1.0, 0.0)  | 1800
  top           | vec2(0.0, 4.5)   | vec2(0.0, 1.0)  | 2700
  bottom        | vec2(0.0, -4.5)  | vec2(0.0, -1.0) | 900
}

// A rectangle on the port's axis that ends at its face. A negative length reaches inward.
fn Berth.on_axis(self, length: F64, width: F64) -> Rectangle {
  Rectangle {
    center: @face + @outward * (length / 2.0),
    half: (@outward * (length / 2.0)).abs() + (@outward.perpendicular() * (width / 2.0)).abs(),
  }
}

// The part of a port that stands out from the hull.
pub fn Berth.collar(self) -> Rectangle { @on_axis(-2.0, 3.0) }

pub fn Berth.docked_visitor(self) -> Obstacle {
  Obstacle { kind: :visitor, shape: @on_axis(8.0, 4.0) }
}

// A visitor that waits on the station's own orbit, which is the only place where one stays put.
pub fn parked_visitor(ahead: F64) -> Obstacle {
  Obstacle { kind: :visitor, shape: rectangle((ahead, 0.0), (10.0, 5.0)) }
}

// Everything on the station that a craft bound for `target` must not touch.
pub fn structure(target: Berth) -> List<Obstacle> {
  var parts: List<Obstacle> = [Obstacle { kind: :hull, shape: rectangle((0.0, 0.0), (12.0, 5.0)) }]
  for side in [-1.0, 1.0] {
    parts.push(Obstacle { kind: :hull, shape: rectangle((7.0 * side, 0.0), (2.0, 2.0)) })
    parts.push(Obstacle { kind: :hull, shape: rectangle((15.0 * side, 0.0), (14.0, 5.0)) })
    parts.push(Obstacle { kind: :hull, shape: rectangle((14.0 * side, 0.0), (0.6, 14.0)) })
    for height in [-16.0, 16.0] {
      parts.push(Obstacle { kind: :panel, shape: rectangle((14.0 * side, height), (8.0, 18.0)) })
    }
  }

  for berth in Berth.all {
    if berth != target { parts.push(Obstacle { kind: :hull, shape: berth.collar() }) }
  }

  parts
}

// What a craft at this position has hit, if anything.
pub fn collision(obstacles: [Obstacle], position: Vector) -> Kind? {
  claim (result is none)
    == every obstacle in obstacles { not obstacle.shape.touches_craft(position) }
  claim if result is some(kind) {
    any obstacle in obstacles {
      obstacle.kind == kind and obstacle.shape.touches_craft(position)
    }
  }

  obstacles.first_where(obstacle => obstacle.shape.touches_craft(position))?.kind
}
