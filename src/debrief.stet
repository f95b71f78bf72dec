// The screen at the end of a mission: a plot of the approach, the fuel spent and the speed at
// contact.
import extra/term_ui as ui
import extra/tui { Run }
import ./app { App }
import ./chart
import ./flight { Flight, Speed }
import ./instruments { figure }
import ./key_guard { ExitKeys }
import ./map
import ./missions { Ending, radar_range }
import ./palette
import ./units
import ./widgets

pub fn show(flight: Flight, ending: Ending) {
  widgets.title_bar(flight.mission.title, "Your approach")
  ui.row(gap: 1, () => {
    ui.column(width: :fill, () => {
      ui.canvas((edit frame) => map.draw_approach(edit frame, flight))
      ui.separator()
      ui.row(height: :percent(25), gap: 2, () => {
        fuel_chart(flight)
        speed_chart(flight)
      })
    })

    ui.separator()
    ui.column(width: :fixed(instruments.width), gap: 1, () => report(flight, ending))
  })

  legend()
}

// Lists the keys that work now, and handles them.
pub fn offer_keys(edit app: App, exit_keys: ExitKeys) {
  if exit_keys.are_offered {
    widgets.key_line([("enter", "missions"), ("r", "try again"), ("q", "quit")])
  } else {
    widgets.key_line([("r", "try again")])
  }

  if exit_keys.pressed is some(:char('q')) { ui.quit() }
  if exit_keys.pressed is some(:enter | :escape) { app.leave_attempt() }
  if ui.is_pressed(:char('r')) { app.launch() }
}

fn report(flight: Flight, ending: Ending) {
  ui.column(() => {
    (verdict, reason) = describe(ending)
    ui.label(verdict, style: if ending is :docked(_) { palette.good } else { palette.bad })
    ui.text(reason)
  })

  ui.column(() => {
    figure("Fuel spent", "{flight.pulses.size} of {flight.mission.fuel}")
    is_par = ending is :docked(_) and flight.pulses.size <= flight.mission.par
    figure("Par", if is_par { "★ {flight.mission.par}" } else { "{flight.mission.par}" })
    figure("Speed at contact", match ending {
      :docked(_) | :bounced(_) | :hit(_) => speed_text(flight.speed())
      :lost | :called_off => "no contact"
    })

    figure("Flight time", units.clock(flight.seconds))
  })

  if ending is :docked(reading) | :bounced(reading) {
    instruments.checklist("AT CONTACT", reading, flight.mission.limits)
  }
}

fn fuel_chart(flight: Flight) {
  var points = List<(Int, F64)>()
  for earlier, pulse in flight.pulses { points.push((pulse.second, F64(earlier + 1))) }
  points.push((flight.seconds, F64(flight.pulses.size)))

  // It takes under half of the row, since the speed chart's title is the longer one.
  ui.canvas(width: :percent(47), (edit frame) => {
    chart.draw(edit frame, "Fuel spent over time", points, palette.pulse)
  })
}

fn speed_chart(flight: Flight) {
  speeds = flight.speeds + [flight.speed()]
  top = speeds.max_by(speed => speed.mm) else panic("it has the last speed at least")
  title = "Speed, up to {speed_text(top)}"
  points: List<(Int, F64)> = speeds.map(speed => (speed.second, F64(speed.mm)))
  ui.canvas((edit frame) => chart.draw(edit frame, title, points, palette.approach))
}

fn speed_text(speed: Speed) -> Text { "{units.decimal(speed.mm, 1)} cm/s" }

fn describe(ending: Ending) -> (Str, Text) {
  match ending {
    :docked(_) => ("DOCKED", "The latches close, and the supplies are delivered.")
    :bounced(_) => ("BOUNCED OFF", "You reached the port, but not within every limit.")
    :hit(kind) => ("COLLISION", "You hit {kind.title}.")
    :lost => ("LOST", "You drifted more than {units.distance(radar_range)} from the station.")
    :called_off => ("CALLED OFF", "The supplies will have to wait.")
  }
}

fn legend() {
  ui.styled_text([
    Run { text: "S", style: palette.heading },
    Run { text: " start  " },
    Run { text: "⠒⠒", style: palette.approach },
    Run { text: " your path  " },
    Run { text: "•", style: palette.pulse },
    Run { text: " thruster pulses" },
  ])
}
