test "a craft touches a rectangle within 2 m of a side or a corner" {
  shape = rectangle((10.0, -5.0), (4.0, 2.0))
  expect shape.touches_craft(vec2(10.0, -5.0))
  expect shape.touches_craft(vec2(14.0, -5.0)) and not shape.touches_craft(vec2(14.01, -5.0))
  expect shape.touches_craft(vec2(9.0, -8.0)) and not shape.touches_craft(vec2(9.0, -8.01))
  expect shape.touches_craft(vec2(6.6, -2.6)) and not shape.touches_craft(vec2(6.5, -2.5))
}

test "a collision names what was hit" {
  obstacles = structure(:rear) + [parked_visitor(-70.0), Berth.top.docked_visitor()]
  expect collision(obstacles, vec2(-14.0, 26.0)) == :panel
  expect collision(obstacles, vec2(25.5, 0.0)) == :hull
  expect collision(obstacles, vec2(-76.5, 0.0)) == :visitor
  expect collision(obstacles, vec2(0.0, 14.0)) == :visitor
  expect collision(obstacles, vec2(-40.0, 0.0)) is none
}

test "the way along a port's axis is clear, and ends at its collar" {
  berth = each(Berth.all)
  for meters in 2..100 {
    position = berth.face + berth.outward * F64(meters)
    expect collision(structure(berth), position) is none
    expect berth.collar().touches_craft(position) == (meters == 2)
  }
}

test "a port's heading points into it" {
  berth = each(Berth.all)
  angle = (F64(berth.heading) / 10.0).to_radians()
  expect (vec2(angle.cos(), angle.sin()) + berth.outward).length() < 1e-9
}

// In whole centimeters, so that the model is exact.
type Place = Int where -600 <= it <= 600
type Reach = Int where 0 <= it <= 400

test "a craft touches a rectangle just when its nearest point is within 2 m" (
  center: (Place, Place),
  half: (Reach, Reach),
) {
  shape = Rectangle {
    center: vec2(F64(center.0), F64(center.1)) / 100.0,
    half: vec2(F64(half.0), F64(half.1)) / 100.0,
  }

  for x in -1250..=1250 by 37 {
    for y in -1250..=1250 by 41 {
      across = x - x.clamp(center.0 - half.0, center.0 + half.0)
      up = y - y.clamp(center.1 - half.1, center.1 + half.1)
      square = across * across + up * up

      // Floats can't hold these centimeters exactly, so a tie could go either way.
      if square == 200 * 200 { continue }
      expect shape.touches_craft(vec2(F64(x), F64(y)) / 100.0) == (square < 200 * 200)
    }
  }
}
