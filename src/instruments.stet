// The panel beside the map: fuel, motion, the docking limits and what the forecast comes to.
import extra/term_ui as ui
import extra/tui { Run, Style }
import ./docking { Limits, Reading }
import ./flight { Flight }
import ./forecast { Forecast }
import ./missions { Mission }
import ./orbit { Craft }
import ./palette
import ./units

pub const width = 28

pub fn show(flight: Flight, forecast: Forecast, is_planning: Bool) {
  ui.column(width: :fixed(width), gap: 1, () => {
    fuel_gauge(flight)
    if is_planning {
      preview(flight.mission, forecast)
    } else {
      motion(flight.mission, flight.craft)
      checklist("NOW", Reading.of(flight.craft, flight.mission.berth), flight.mission.limits)
    }

    outlook(flight, forecast)
  })
}

// The craft at the cursor. It takes the same rows as the craft now, so nothing below it jumps.
fn preview(mission: Mission, forecast: Forecast) {
  ui.column(height: :fixed(9), () => {
    ui.label("AT {units.clock(forecast.cursor)}", style: palette.heading)
    craft = forecast.at_cursor else return ui.text("The flight has ended by then.")
    motion(mission, craft)
    checklist("", Reading.of(craft, mission.berth), mission.limits)
  })
}

// A name on the left and its value on the right.
pub fn figure(name: Str, value: Str, style: Style = palette.plain) {
  ui.label(name + value.pad_start(max(width - name.char_count(), 0)), style: style)
}

pub fn fuel_gauge(flight: Flight) {
  (fuel, tank) = (flight.fuel, flight.mission.fuel)
  filled = if fuel == 0 { 0 } else { (fuel * width).ceil_div(tank) }
  ui.column(() => {
    figure("FUEL LEFT", "{fuel} of {tank}", palette.heading)
    ui.styled_text([
      Run {
        text: "━".repeat(filled),
        style: if fuel * 5 <= tank { palette.bad } else { palette.good },
      },
      Run { text: "─".repeat(width - filled), style: palette.faint },
    ])
  })
}

fn motion(mission: Mission, craft: Craft) {
  (ahead, up) = (craft.velocity.x, craft.velocity.y)
  ui.column(() => {
    figure("To the port", units.distance(mission.gap_to_port(craft)))
    figure(direction(ahead, "Moving →", "Moving ←", "Moving ↔"), units.speed(ahead.abs()))
    figure(direction(up, "Moving ↑", "Moving ↓", "Moving ↕"), units.speed(up.abs()))
    figure(
      direction(F64(craft.spin), "Turning left", "Turning right", "Turning"),
      "{units.decimal(craft.spin.abs(), 1)}  °/s",
    )
  })
}

// A rate that's too small to show has no direction.
fn direction(rate: F64, positive: Str, negative: Str, neither: Str) -> Str {
  if rate.abs() < 0.0005 { neither } else if rate > 0.0 { positive } else { negative }
}

// Each part of a reading beside its limit, with a mark for whether it's within it.
pub fn checklist(title: Str, reading: Reading, limits: Limits) {
  offset = units.decimal(reading.offset_cm, 2)
  angle = units.decimal(reading.angle_tenths, 1)
  closing = closing_text(reading)
  ui.column(() => {
    figure(title, "limit", palette.heading)
    check("Offset m", offset, limits.offset_cm, 2, limits.allows_offset(reading))
    check("Angle °", angle, limits.angle_tenths, 1, limits.allows_angle(reading))
    check("Closing cm/s", closing, limits.closing_mm, 1, limits.allows_closing(reading))
  })
}

// A craft that's backing away keeps its minus sign, even when its speed rounds up to zero.
fn closing_text(reading: Reading) -> Text {
  sign = if reading.is_backing_away and reading.closing_mm == 0 { "-" } else { "" }
  sign + units.decimal(reading.closing_mm, 1)
}

fn check(name: Str, amount: Str, limit: Int, places: Int, is_allowed: Bool) {
  (mark, style) = if is_allowed { ("✓", palette.good) } else { ("✗", palette.bad) }
  ui.styled_text([
    Run { text: mark, style },
    Run { text: " {name.pad_end(12)}" },
    Run { text: amount.pad_start(8), style },
    Run { text: units.decimal(limit, places).pad_start(6) },
  ])
}

fn outlook(flight: Flight, forecast: Forecast) {
  (mission, time) = (flight.mission, units.clock(forecast.seconds()))
  heading = if flight.plan.burns.is_empty() { "IF YOU COAST" } else { "WITH YOUR PLAN" }
  ui.column(() => {
    ui.label(heading, style: palette.forecast)
    match forecast.ending {
      some(:docked(reading)) => {
        ui.label("You dock in {time}", style: palette.good)
        checklist("AT CONTACT", reading, mission.limits)
      }
      some(:bounced(reading)) => {
        ui.label("You bounce off in {time}", style: palette.bad)
        checklist("AT CONTACT", reading, mission.limits)
      }
      some(:hit(kind)) => ui.text("You hit {kind.title} in {time}", style: palette.bad)
      some(:lost) => {
        nearest_pass(mission, forecast)
        ui.text("You drift out of radar range in {time}", style: palette.notice)
      }
      some(:called_off) | none => nearest_pass(mission, forecast)
    }
  })
}

fn nearest_pass(mission: Mission, forecast: Forecast) {
  second = forecast.nearest_to(mission.berth.face)
  (gap, time) = (units.distance(mission.gap_to_port(forecast.path[second])), units.clock(second))
  ui.text(
    if second == 0 {
      "You get no nearer this lap"
    } else if second == forecast.seconds() {
      "You're {gap} from the port in {time}"
    } else {
      "You miss the port by {gap} in {time}"
    }
  )
}
