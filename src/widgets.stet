// The top and bottom lines, which every screen has.
import extra/term_ui as ui
import extra/tui { Run, Style }
import ./palette

pub fn title_bar(title: Str, status: Str) {
  ui.row(padding: (1, 0), style: Style { reverse: true }, () => {
    ui.label(title, style: palette.heading, width: :fill)
    ui.label(status)
  })
}

// Lists keys, each with what it does.
pub fn key_line(keys: [(Str, Str)]) {
  var runs = List<Run>()
  for (key, action) in keys {
    runs.push(Run { text: key, style: palette.heading })
    runs.push(Run { text: " {action}  ", style: palette.faint })
  }

  ui.styled_text(runs, wraps: false)
}
