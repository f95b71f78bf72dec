fn drawn(points: [(Int, F64)]) -> List<Text> {
  var frame = Frame.new((4, 2))
  draw(edit frame, "Fuel", points, Style {})
  frame.text().lines().map(line => "{line.trim_end()}")
}

test "an amount holds until the next, and the largest reaches the top" {
  expect drawn([(0, 0.0), (30, 5.0), (70, 5.0)]) == ["Fuel", "⣀⣸⠉⠉"]
}

test "a flight of no time, or with nothing to show, still has a chart" {
  expect drawn([(0, 3.0)]) == ["Fuel", "⡇"]
  expect drawn([(0, 0.0), (9, 0.0)]) == ["Fuel", "⣀⣀⣀⣀"]
}
