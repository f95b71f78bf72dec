// Helpers for any test that reads a frame back.
import extra/tui { Frame, Style }
import ./dots { Cell }

pub data Glyph { char: Char, style: Style }

// What's in each cell that isn't blank, row by row.
pub fn glyphs_of(frame: Frame) -> Map<Cell, Glyph> {
  var glyphs = Map<Cell, Glyph>()
  for row, runs in frame.runs() {
    var column = 0
    for run in runs {
      for char in run.text.chars {
        if char != ' ' { glyphs[(column, row)] = Glyph { char, style: run.style } }
        column += 1
      }
    }
  }

  glyphs
}

// Text with one space for each run of spaces or line breaks.
pub fn squeezed(text: Str) -> Text { text.words().list().join(" ") }
