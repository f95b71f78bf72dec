import extra/tui { Frame }
import ./flights { signed_taps, solutions }
import ./forecast { Forecast }
import ./frames { squeezed }
import ./game { Game, backspace, docking_keys, down, key_of, left, right, smallest_terminal, up }
import ./instruments
import ./map
import ./missions
import ./orbit { Thruster }
import ./units

test "each thruster key fires its own pulse" {
  var game = Game.flying()
  game.press("{right}{left}{up}{down}ad")
  expect game.flight().pulses.map(pulse => pulse.thruster)
    == [:ahead, :back, :up, :down, :turn_left, :turn_right]
}

test "a flight waits for Space, and then runs at the speed on the screen" {
  var game = Game.flying()
  game.wait(1s)
  expect game.shows("PAUSED 0:00 ×20")
  game.press(" ")
  game.wait(1s)
  expect game.shows("0:20 ×20") and not game.shows("PAUSED")
  game.press("++-")
  game.wait(1s)
  expect game.shows("1:10 ×50")
}

test "- slows the clock at the first press, even once the port has slowed it" {
  var game = Game.flying()
  game.press("{docking_keys}+++ ")
  while not game.shows("×10 ") { game.wait(50ms) }
  game.press("-")
  expect game.shows("×5 ")
}

test "the clock's speed, pauses and the zoom leave a flight and its plot the same" (
  mission: u8,
  choices: [u8],
) {
  index = mission % missions.all.size
  var game = Game.flying(mission: index + 1), steady = Flight.new(missions.all[index])
  game.press("{right}{down}a ")
  for choice in choices.first_items(30) {
    game.press(["+", "++++", "-", " ", "z", "x"][choice % 6])
    game.wait(100ms)
  }

  for thruster in [Thruster.ahead, :down, :turn_left] { steady.fire(thruster) }
  for _ in 0..game.flight().seconds { steady.step() }
  expect game.flight() == steady
}

test "z and x zoom the map" {
  var game = Game.flying()
  expect game.shows("┤ 10 m")
  game.press("xxxx")
  expect game.shows("┤ 50 m")
  game.press("zzzz")
  expect game.shows("┤ 10 m")
}

test "the instruments show the mission's limits, and which are met" {
  var game = Game.flying()
  expect game.shows("To the port 34.0 m") and game.shows("✓ Offset m 0.00 1.20")
  game.press("{left}{up}{up}dd")
  expect game.shows("Moving ← 1.0 cm/s") and game.shows("Moving ↑ 2.0 cm/s")
  expect game.shows("Turning right 0.4 °/s") and game.shows("✗ Closing cm/s -1.0 12.0")
  game.press(" ")
  game.wait(1500ms)
  expect game.shows("✗ Angle ° 12.0 10.0")
}

test "each pulse at the port adds exactly 1.0 to the closing speed" {
  var game = Game.flying()
  for taps in 1..=80 {
    game.press(right)
    mark = if taps <= 12 { "✓" } else { "✗" }

    // The forecast's closing speed, if it has one, is further down.
    now = game.frame().text().lines().first_where(line => line.contains("Closing"))
      else panic("it has no closing speed")
    expect squeezed(now).ends_with("{mark} Closing cm/s {taps}.0 12.0")
  }
}

test "a closing speed that equals its limit is within it" {
  var game = Game.flying(mission: 6)
  game.press(right.repeat(6))
  expect game.shows("✓ Closing cm/s 6.0 6.0")
  game.press(right)
  expect game.shows("✗ Closing cm/s 7.0 6.0")
}

test "opposite pulses leave the craft at rest on the port's axis" {
  var game = Game.flying(mission: 2)
  game.press(left.repeat(3) + right)
  expect game.shows("✗ Closing cm/s -2.0 10.0")
  game.press(right.repeat(2))
  expect game.shows("✓ Closing cm/s 0.0 10.0")
  game.press(" ")
  game.wait(1s)
  expect game.shows("✓ Offset m 0.00 1.20") and game.shows("✓ Closing cm/s 0.0 10.0")
}

test "a craft that keeps its height isn't closing on a port above or below" {
  var game = Game.flying(mission: each(3, 5))
  game.press(" ")
  for _ in 0..100 {
    game.wait(50ms)
    expect game.shows("✓ Closing cm/s 0.0")
  }
}

test "a closing speed that's really above a tenth rounds up" {
  var game = Game.flying(mission: 6)
  game.press("{right.repeat(6)}{down} ")
  game.wait(50ms)
  expect game.shows("0:01") and game.shows("✗ Closing cm/s 6.1 6.0")  // It's 6.002.
}

test "the gauge drops by one for each key, even one that's held, until the tank is empty" {
  var game = Game.flying()
  game.press(up.repeat(79))
  expect game.shows("FUEL LEFT 1 of 80")
  game.press(up.repeat(5))
  expect game.shows("FUEL LEFT 0 of 80") and game.shows("Moving ↑ 80.0 cm/s")
  expect game.shows("The tank is empty")
}

test "the forecast says in words what coasting comes to" {
  (keys, outlook) = each(
    ("", "You get no nearer"),
    (right.repeat(3), "You miss the port by"),
    (right.repeat(12), "You hit a solar panel"),
    (right.repeat(60), "You bounce off in"),
    (docking_keys, "You dock in"),
    (left.repeat(30), "You drift out of radar"),
  )
  var game = Game.flying()
  game.press(keys)
  expect game.shows(outlook)
}

test "a flight ends when and how the forecast's words say" {
  var game = Game.flying()
  game.press(right.repeat(each(0, 3, 8, 9, 10, 12, 20, 33)) + down.repeat(each(0, 1, 4, 5, 7, 9)))
  outlook = game.outlook()
  foreseen = game.contact_readings()
  if not ["You dock", "You bounce", "You hit", "You drift"].any(words => outlook.contains(words)) {
    game.coast_to(92 * 60)
    expect game.shows("PAUSED 1:32:00")
    return
  }

  game.coast_to_end()
  time = game.panel_from("Flight time")[0].trim_prefix("Flight time ")
  said = [
    ("DOCKED", "You dock"),
    ("BOUNCED OFF", "You bounce off"),
    ("You hit the station.", "You hit the station"),
    ("You hit a solar panel.", "You hit a solar panel"),
    ("You hit a visitor.", "You hit a visitor"),
    ("LOST", "You drift out of radar range"),
  ]
  for (verdict, words) in said {
    expect game.shows(verdict) == outlook.contains("{words} in {time}")
  }

  expect said.any(((_, words)) => outlook.contains("{words} in {time}"))
  expect game.contact_readings() == foreseen
}

type Taps = Int where -12 <= it <= 12

test "the nearest pass is as near and as soon as the forecast's words say" (
  ahead: Taps,
  rise: Taps,
) {
  set_time_limit(120s)
  var game = Game.flying(mission: each(1..=6))
  game.press(signed_taps(ahead, rise).map(key_of).join(""))

  // From the craft's rim to the middle of the port, for a lap.
  var flight = game.flight()
  var gaps: List<F64> = [(flight.craft.position - flight.mission.berth.face).length() - 2.0]
  while flight.ending is none and flight.seconds < 92 * 60 {
    flight.step()
    gaps.push((flight.craft.position - flight.mission.berth.face).length() - 2.0)
  }

  if flight.ending is some(:docked(_) | :bounced(_) | :hit(_)) { return }
  least = gaps.min() else panic("it has the start at least")
  outlook = game.outlook()

  // A closed loop ends where it began, to within the error of floats, so two seconds may tie.
  var true_words = List<Text>()
  for second, gap in gaps {
    if gap > least + 1e-9 { continue }
    (far, time) = (units.distance(gap), units.clock(second))
    true_words.push(
      if second == 0 {
        "You get no nearer this lap"
      } else if second == 92 * 60 {
        "You're {far} from the port in {time}"
      } else {
        "You miss the port by {far} in {time}"
      }
    )
  }

  expect true_words.any(words => outlook.contains(words))
}

// The map's own tests check its dots.
test "the map on the screen is that of the flight as it is, straight after a pulse" {
  var game = Game.flying(mission: each(1..=6))
  game.coast_to(3)
  game.press("x{right}{down}{down}")

  var expected = Frame.new((80 - instruments.width - 3, 24 - 4))
  map.draw_flight(edit expected, game.flight(), Forecast.of(game.flight()), -1, :down)
  screen = game.frame().text()
  for row, line in expected.text().lines() {
    expect screen.lines()[row + 1].cut_text("│").0.trim_end() == line.trim_end()
  }
}

test "each mission can be chosen, and shows its briefing, its fuel and its own limits" {
  (index, limits) = each(
    (0, ["1.20", "10.0", "12.0"]),
    (1, ["1.20", "10.0", "10.0"]),
    (2, ["1.00", "8.0", "10.0"]),
    (3, ["1.00", "6.0", "8.0"]),
    (4, ["0.80", "5.0", "8.0"]),
    (5, ["0.60", "4.0", "6.0"]),
  )
  mission = missions.all[index]
  var game = Game.new()
  game.press(down.repeat(index))
  expect game.shows(mission.briefing.last_bytes(3)) and not game.shows("…")
  game.press("\r")
  expect game.shows("{mission.title} PAUSED") and game.shows("{mission.fuel} of {mission.fuel}")
  for row, name in ["Offset m", "Angle °", "Closing cm/s"] {
    expect game.frame().text().lines().any(line => {
      line.contains(name) and line.trim_end().ends_with(" {limits[row]}")
    })
  }
}

test "every mission can be won through the keys, with a star" {
  index = each(0..missions.all.size)
  mission = missions.all[index]
  spent = solutions[index].sum(((_, _, pulses)) => pulses)
  var game = Game.flying(mission: index + 1)
  game.fly(solutions[index])
  game.coast_to_end()
  expect game.shows("DOCKED") and not game.shows("✗")
  expect game.shows("Fuel spent {spent} of {mission.fuel}") and game.shows("Par ★ {mission.par}")

  // The last mission has no next one to move on to.
  game.leave_plot()
  expect game.shows("{mission.title} {mission.par} ★ {spent}")
  expect game.app.best.size == 1 and game.app.selected == min(index + 1, missions.all.size - 1)
}

test "a win moves on to the next mission, and the list keeps the least fuel" {
  var game = Game.flying()
  game.win_first_mission(2)
  game.leave_plot()
  expect game.app.selected == 1 and game.shows("The last stretch 13 17")

  game.press("{up}\r")
  game.win_first_mission(0)
  expect game.shows("Par ★ 13")
  game.press("r")
  game.win_first_mission(1)
  expect game.shows("Par 13")
  game.leave_plot()
  expect game.shows("The last stretch 13 ★ 13")
}

test "a failure stays on its mission, and sets no record" {
  var game = Game.flying()
  game.press("q")
  game.leave_plot()
  expect game.app.selected == 0 and game.shows("The last stretch 13 -")
}

test "a pulse shows a brief puff on the far side, unless the tank is empty" {
  var game = Game.flying()
  game.press(right)
  expect game.shows("* ▶")
  game.wait(250ms)
  expect not game.shows("*")
  game.press(left.repeat(79))
  expect game.shows("*")
  game.wait(250ms)
  game.press(left)
  expect not game.shows("*")
}

test "a flight waits while the terminal is too small" {
  var game = Game.flying()
  game.press(" ")
  game.wait(1s)
  game.session.resize(each((75, 40), (200, 21)))
  game.press(right)
  game.wait(5s)
  expect game.shows("at least 76 by 22")
  game.session.resize((80, 24))
  expect game.shows("0:20 ×20") and game.shows("80 of 80")
}

test "the smallest terminal cuts nothing off, on any screen" {
  var game = Game.new(smallest_terminal)
  game.press(down.repeat(each(0..missions.all.size)))
  for keys in ["", "\r", docking_keys, left.repeat(80), "q"] {
    game.press(keys)
    expect not game.shows("…")
  }
}

test "the smallest terminal shows the whole of a top speed that's over 1 m/s" {
  var game = Game.new(smallest_terminal)
  game.press("\r" + right.repeat(50) + up.repeat(30))
  game.coast_to_end()
  expect game.shows("Fuel spent over time Speed, up to 185.2 cm/s")
}

type Side = Size where it <= 130
type Play = key(u8) | wait | linger | resize(Side, Side)

test "no keys or sizes break the game" (mission: u8, plays: List<Play>) {
  var game = Game.new()
  game.press(down.repeat(mission % missions.all.size) + "\r+++ ")
  for play in plays.first_items(30) {
    match play {
      :key(choice) => {
        events = game.session.active_events()
        game.session.send_event(events[choice % events.size])
      }
      :wait => game.wait(100ms)
      :linger => game.session.advance(2s)  // past a closing screen's first second
      :resize(columns, rows) => game.session.resize((columns, rows))
    }

    _ = game.frame()
  }

  game.session.resize((80, 24))
  expect game.shows("FUEL LEFT") or game.shows("Fuel spent") or game.shows("Choose a mission")
}

test "the smallest terminal cuts nothing off with a plan, in the planner or out of it" {
  set_time_limit(120s)
  var game = Game.planning(each(1, 2), [])
  game.session.resize(smallest_terminal)
  for keys in [
    docking_keys,
    ">".repeat(6),
    backspace + "\t" + backspace + ">".repeat(180) + (left + up + "a").repeat(27),
    "p" + "ad".repeat(40),
    "p",
  ] {
    game.press(keys)
    expect not game.shows("…")
    game.press("p")
    expect not game.shows("…") and game.shows("q give up")
    game.press("p")
  }
}

test "no keys break the planner" (mission: u8, choices: [u8]) {
  var game = Game.planning(mission % missions.all.size + 1, [(1, :ahead, 9), (3, :down, 4)])
  for choice in choices.first_items(20) {
    events = game.session.active_events()
    game.session.send_event(events[choice % events.size])
    game.wait(50ms)
  }

  expect game.shows(" planned") or game.shows("Fuel spent") or game.shows("Choose a mission")
}

test "the smallest terminal shows all of the planner's keys, before a skip and after it" {
  var game = Game.planning(1, [])
  game.session.resize(smallest_terminal)
  for keys in [">".repeat(180) + docking_keys, "\r"] {
    game.press(keys)
    game.expect_shown([
      "tab next burn",
      "backspace delete",
      "enter skip to the cursor",
      "q give up",
    ])
    expect game.shows("Closing cm/s 9.3 12.0") and not game.shows("…")
  }
}

test "a burn beside the port keeps its mark at every zoom" {
  var game = Game.flying()
  game.session.resize(each((80, 24), (100, 30)))
  game.press("{docking_keys}p>>>>>{".".repeat(53)}{right}")
  expect game.marks() == 1
  for key in "zzzz[[[[[[".chars {
    game.press("{key}")
    expect game.marks() == 1
  }

  expect game.shows("cursor at 5:47 →1")
}

test "a burn where the scale is keeps its mark, and the scale stays" {
  var game = Game.flying(mission: 2)
  game.press("{left.repeat(3)}p{">".repeat(48)}a" + ">".repeat(each(10, 11)))
  lines = game.map_lines()
  expect lines.last_items(4).any(line => line.char_list().first_items(15).has('◆'))
  expect game.marks() == 1 and lines[lines.size - 2].contains("─┤ 50 m")
}
