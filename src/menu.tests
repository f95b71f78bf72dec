// Choosing a mission, and the records that the list keeps.
import ./flights { solutions }
import ./game { Game, down, esc, up }

test "each mission can be chosen, and shows its briefing, its fuel and its own limits" {
  (index, limits) = each(
    (0, ["1.20", "10.0", "12.0"]),
    (1, ["1.20", "10.0", "10.0"]),
    (2, ["1.00", "8.0", "10.0"]),
    (3, ["1.00", "6.0", "8.0"]),
    (4, ["0.80", "5.0", "8.0"]),
    (5, ["0.60", "4.0", "6.0"]),
  )
  mission = missions.all[index]
  var game = Game.new()
  game.press(down.repeat(index))
  expect game.shows(mission.briefing.last_bytes(3)) and not game.shows("…")
  game.press("\r")
  expect game.shows("{mission.title} PAUSED") and game.shows("{mission.fuel} of {mission.fuel}")
  for row, name in ["Offset m", "Angle °", "Closing cm/s"] {
    expect game.frame().text().lines().any(line => {
      line.contains(name) and line.trim_end().ends_with(" {limits[row]}")
    })
  }
}

test "Esc does nothing in the list, and the choice stops at each end" {
  var game = Game.new()
  start = game.frame().runs()
  for key in [esc, up] {
    game.press(key)
    expect game.frame().runs() == start and not game.session.has_quit()
  }

  game.press(down.repeat(9) + "\r")
  expect game.shows("On fumes PAUSED 0:00")
}

test "every mission can be won through the keys, with a star" {
  index = each(0..missions.all.size)
  mission = missions.all[index]
  spent = solutions[index].sum(((_, _, pulses)) => pulses)
  var game = Game.flying(mission: index + 1)
  game.fly(solutions[index])
  game.coast_to_end()
  expect game.shows("DOCKED") and not game.shows("✗")
  expect game.shows("Fuel spent {spent} of {mission.fuel}") and game.shows("Par ★ {mission.par}")

  // The last mission has no next one to move on to.
  game.leave_plot()
  expect game.shows("{mission.title} {mission.par} ★ {spent}")
  expect game.state.app.best.size == 1
    and game.state.app.selected == min(index + 1, missions.all.size - 1)
}

test "a win moves on to the next mission, and the list keeps the least fuel" {
  var game = Game.flying()
  game.win_first_mission(2)
  game.leave_plot()
  expect game.state.app.selected == 1 and game.shows("The last stretch 13 17")

  game.press("{up}\r")
  game.win_first_mission(0)
  expect game.shows("Par ★ 13")
  game.press("r")
  game.win_first_mission(1)
  expect game.shows("Par 13")
  game.leave_plot()
  expect game.shows("The last stretch 13 ★ 13")
}

test "a failure stays on its mission, and sets no record" {
  var game = Game.flying()
  game.press("q")
  game.leave_plot()
  expect game.state.app.selected == 0 and game.shows("The last stretch 13 -")
}
