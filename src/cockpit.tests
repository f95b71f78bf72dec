// The keys in flight, the map that they act on, and the lines below it.
import extra/tui { Frame }
import ./game { Game, docking_keys, down, left, right, up }
import ./missions

// The thrusters

test "each thruster key fires its own pulse" {
  var game = Game.flying()
  game.press("{right}{left}{up}{down}ad")
  expect game.flight().pulses.map(pulse => pulse.thruster)
    == [:ahead, :back, :up, :down, :turn_left, :turn_right]
}

test "a pulse shows a brief puff on the far side, unless the tank is empty" {
  var game = Game.flying()
  game.press(right)
  expect game.shows("* ▶")
  game.wait(250ms)
  expect not game.shows("*")
  game.press(left.repeat(79))
  expect game.shows("*")
  game.wait(250ms)
  game.press(left)
  expect not game.shows("*")
}

// The clock

test "a flight waits for Space, and then runs at the speed on the screen" {
  var game = Game.flying()
  game.wait(1s)
  expect game.shows("PAUSED 0:00 ×20")
  game.press(" ")
  game.wait(1s)
  expect game.shows("0:20 ×20") and not game.shows("PAUSED")
  game.press("++-")
  game.wait(1s)
  expect game.shows("1:10 ×50")
}

test "= speeds the clock up as + does" {
  var game = Game.flying()
  for (presses, speed) in [("=", 50), ("===", 200), ("-", 100)] {
    game.press(presses)
    expect game.shows("PAUSED 0:00 ×{speed} ")
  }
}

test "near the port, the screen says that the clock has slowed down just if it has" {
  (presses, expected) =
    each(("+++", "The clock has slowed down, since the port is near."), ("+", ""))
  var game = Game.flying()
  game.press("{docking_keys}p>>>\rp")
  game.expect_shown(["PAUSED 3:00 ×20 ", "To the port 17.2 m"])
  game.press("{presses} ")
  expect game.shows("The last stretch 3:00 ×50 ") and game.advice() == expected
}

test "- slows the clock at the first press, even once the port has slowed it" {
  var game = Game.flying()
  game.press("{docking_keys}+++ ")
  while not game.shows("×10 ") { game.wait(50ms) }
  game.press("-")
  expect game.shows("×5 ")
}

test "the clock's speed, pauses and the zoom leave a flight and its plot the same" (
  mission: u8,
  choices: [u8],
) {
  index = mission % missions.all.size
  var game = Game.flying(mission: index + 1), steady = Flight.new(missions.all[index])
  game.press("{right}{down}a ")
  for choice in choices.first_items(30) {
    game.press(["+", "++++", "-", " ", "z", "x"][choice % 6])
    game.wait(100ms)
  }

  for thruster in [Thruster.ahead, :down, :turn_left] { steady.fire(thruster) }
  for _ in 0..game.flight().seconds { steady.step() }
  expect game.flight() == steady
}

// The map

test "z and x zoom the map" {
  var game = Game.flying()
  expect game.shows("┤ 10 m")
  game.press("xxxx")
  expect game.shows("┤ 50 m")
  game.press("zzzz")
  expect game.shows("┤ 10 m")
}

test "the zoom stops at each end, and a press past one doesn't count" {
  (key, presses, scale, back) = each(("z", 4, "┤ 2 m", "x"), ("x", 8, "┤ 200 m", "z"))
  var game = Game.flying(), one_short = Game.flying()
  expect game.shows("┤ 10 m")
  game.press(key.repeat(presses))
  expect game.shows(scale)

  at_end = game.frame().runs()
  game.press(key)
  expect game.frame().runs() == at_end

  game.press(back)
  one_short.press(key.repeat(presses - 1))
  expect game.frame().runs() == one_short.frame().runs()
  expect key == "x" or game.shows("┤ 5 m")
}

// The map's own tests check its dots.
test "the map on the screen is that of the flight as it is, straight after a pulse" {
  var game = Game.flying(mission: each(1..=6))
  game.coast_to(3)
  game.press("x{right}{down}{down}")

  var expected = Frame.new((80 - instruments.width - 3, 24 - 4))
  map.draw_flight(edit expected, game.flight(), Forecast.of(game.flight()), -1, :down)
  screen = game.frame().text()
  for row, line in expected.text().lines() {
    expect screen.lines()[row + 1].cut_text("│").0.trim_end() == line.trim_end()
  }
}

test "a burn beside the port keeps its mark at every zoom" {
  var game = Game.flying()
  game.session.resize(each((80, 24), (100, 30)))
  game.press("{docking_keys}p>>>>>{".".repeat(53)}{right}")
  expect game.marks() == 1
  for key in "zzzz[[[[[[".chars {
    game.press("{key}")
    expect game.marks() == 1
  }

  expect game.shows("cursor at 5:47 →1")
}

test "a burn where the scale is keeps its mark, and the scale stays" {
  var game = Game.flying(mission: 2)
  game.press("{left.repeat(3)}p{">".repeat(48)}a" + ">".repeat(each(10, 11)))
  lines = game.map_lines()
  expect lines.last_items(4).any(line => line.char_list().first_items(15).has('◆'))
  expect game.marks() == 1 and lines[lines.size - 2].contains("─┤ 50 m")
}

// The briefing

test "the briefing shows until the clock has moved, but not in the planner" {
  briefing = "The port is dead ahead"
  var game = Game.flying()
  expect game.shows(briefing)
  expect game.advice() == "Tap the thrusters to bend the dotted forecast. Space starts the clock."
  game.press("p")
  expect not game.shows(briefing)
  expect game.advice() == "Planning is free. A burn fires as the clock leaves its second."
  game.press("p")
  expect game.shows(briefing)
  game.press("p.\rp")
  expect game.shows("PAUSED 0:01") and not game.shows(briefing)
}
