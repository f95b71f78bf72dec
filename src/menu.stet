// The list of missions, with a picture and a briefing for the selected one.
import extra/term_ui as ui
import ./app { App }
import ./flight { Flight }
import ./forecast { Forecast }
import ./map
import ./missions
import ./palette
import ./widgets

const list_width = 30
const title_width = 18

const introduction = "In orbit, higher craft fall behind and lower ones pull ahead, so every "
  + "drift bends. Fly by the dotted forecast."

pub fn show(edit app: App) {
  widgets.title_bar("Docking the Long Way", "Choose a mission")
  ui.row(gap: 1, () => {
    ui.column(width: :fixed(list_width), gap: 1, padding: (1, 1), () => {
      ui.text(introduction)
      mission_list(edit app)
    })

    ui.separator()
    preview(app)
  })

  widgets.key_line([("↑↓", "choose"), ("enter", "fly"), ("q", "quit")])

  if ui.is_pressed(:enter) { app.launch() }
  if ui.is_pressed(:char('q')) { ui.quit() }
}

fn mission_list(edit app: App) {
  ui.column(() => {
    ui.label(list_row("", "par", "best"), style: palette.faint)
    app.selected = ui.list("missions", missions.all.size, app.selected, index => {
      mission = missions.all[index]
      best = match app.best.get(index) {
        some(spent) => if spent <= mission.par { "★ {spent}" } else { "{spent}" }
        none => "-"
      }

      ui.label(list_row(mission.title, "{mission.par}", best))
    })
  })
}

fn list_row(title: Str, par: Str, best: Str) -> Text {
  title.pad_end(title_width) + par.pad_start(3) + best.pad_start(6)
}

fn preview(app: App) {
  flight = Flight.new(missions.all[app.selected])
  ui.column(width: :fill, () => {
    ui.canvas((edit frame) => map.draw_flight(edit frame, flight, Forecast.of(flight)))
    ui.separator()
    ui.column(height: :fixed(5), () => ui.text(flight.mission.briefing))
  })
}
