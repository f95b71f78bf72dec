test "a craft touches a rectangle within 2 m of a side or a corner" {
  shape = rectangle((10.0, -5.0), (4.0, 2.0))
  expect shape.touches_craft(vec2(10.0, -5.0))
  expect shape.touches_craft(vec2(14.0, -5.0)) and not shape.touches_craft(vec2(14.01, -5.0))
  expect shape.touches_craft(vec2(9.0, -8.0)) and not shape.touches_craft(vec2(9.0, -8.01))
  expect shape.touches_craft(vec2(6.6, -2.6)) and not shape.touches_craft(vec2(6.5, -2.5))
}

test "a collision names what was hit" {
  obstacles = structure(:rear) + [parked_visitor(-70.0), Berth.top.docked_visitor()]
  expect collision(obstacles, vec2(-14.0, 26.0)) == :panel
  expect collision(obstacles, vec2(25.5, 0.0)) == :hull
  expect collision(obstacles, vec2(-76.5, 0.0)) == :visitor
  expect collision(obstacles, vec2(0.0, 14.0)) == :visitor
  expect collision(obstacles, vec2(-40.0, 0.0)) is none
}

test "the way along a port's axis is clear, and ends at its collar" {
  berth = each(Berth.all)
  for meters in 2..100 {
    position = berth.face + berth.outward * F64(meters)
    expect collision(structure(berth), position) is none
    expect berth.collar().touches_craft(position) == (meters == 2)
  }
}

test "a port's heading points into it" {
  berth = each(Berth.all)
  angle = (F64(berth.heading) / 10.0).to_radians()
  expect (vec2(angle.cos(), angle.sin()) + berth.outward).length() < 1e-9
}
