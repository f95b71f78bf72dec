fn Dots.text(self) -> Text {
  var frame = Frame.new((@columns, @rows))
  @paint(edit frame)
  frame.text().trim_end()
}

test "each dot has its own place in a cell" {
  var glyphs = ""
  for y in 0..4 {
    for x in 0..2 {
      var dots = Dots.new(1, 1)
      dots.plot(x, y, Style {})
      glyphs.add(dots.text())
    }
  }

  expect glyphs == "⠁⠈⠂⠐⠄⠠⡀⢀"
}

test "a dot outside the picture doesn't wrap around" {
  var dots = Dots.new(2, 2)
  for (x, y) in [(-1, 4), (4, 0), (0, -1), (0, 8)] { dots.plot(x, y, Style {}) }
  expect dots.text() == ""
}

test "a line joins its ends, from either one" {
  (from, to) = each(((0, 0), (3, 3)), ((3, 3), (0, 0)))
  var dots = Dots.new(2, 1)
  dots.line(from, to, Style {})
  expect dots.text() == "⠑⢄"
}

test "a fill that's far larger than the picture covers just the picture" {
  var dots = Dots.new(2, 1)
  dots.fill((-1_000_000, -1_000_000), (1_000_000, 1_000_000), Style {}, (x, _) => x != 3)
  expect dots.text() == "⣿⡇"
}
