// A picture made of Braille dots. A terminal's cell holds two across and four down, which makes
// the dots about square.
import extra/tui { Frame, Style }

pub const dots_across = 2
pub const dots_down = 4

const blank_braille: u32 = 0x2800
const bit_for_dot: [[u8; 2]; 4] = [[0x01, 0x08], [0x02, 0x10], [0x04, 0x20], [0x40, 0x80]]

// A column and a row.
pub type Cell = (Int, Int)

// The dots that one cell has.
type Pattern { bits: u8 = 0, style: Style = Style {} }

pub type Dots { columns: Size, rows: Size, patterns: List<Pattern> }

pub fn Dots.new(columns: Size, rows: Size) -> Dots {
  Dots { columns, rows, patterns: List.filled(columns * rows, Pattern {}) }
}

pub fn Dots.width(self) -> Int { @columns * dots_across }

pub fn Dots.height(self) -> Int { @rows * dots_down }

// A dot outside the picture is left out. A cell has one style, which is that of its latest dot.
pub fn Dots.plot(edit self, x: Int, y: Int, style: Style) {
  if not (0 <= x < @width() and 0 <= y < @height()) { return }
  edit pattern = @patterns[y / dots_down * @columns + x / dots_across]
  pattern.bits |= bit_for_dot[y % dots_down][x % dots_across]
  pattern.style = style
}

// Plots each dot from one corner to the other, inclusive, that `has_dot` picks.
pub fn Dots.fill(
  edit self,
  top_left: (Int, Int),
  bottom_right: (Int, Int),
  style: Style,
  has_dot: fn(Int, Int) -> Bool,
) {
  for y in max(top_left.1, 0)..=min(bottom_right.1, @height() - 1) {
    for x in max(top_left.0, 0)..=min(bottom_right.0, @width() - 1) {
      if has_dot(x, y) { @plot(x, y, style) }
    }
  }
}

pub fn Dots.line(edit self, from: (Int, Int), to: (Int, Int), style: Style) {
  (across, down) = (to.0 - from.0, to.1 - from.1)
  steps = max(max(across.abs(), down.abs()), 1)
  for step in 0..=steps {
    x = from.0 + (2 * across * step + steps).floor_div(2 * steps)
    y = from.1 + (2 * down * step + steps).floor_div(2 * steps)
    @plot(x, y, style)
  }
}

// The cells that have any dots.
pub fn Dots.used_cells(self) -> List<Cell> {
  var used = List<Cell>()
  for index, pattern in @patterns {
    if pattern.bits != 0 { used.push((index % @columns, index / @columns)) }
  }

  used
}

// Cells with no dots leave the frame as it was.
pub fn Dots.paint(self, edit frame: Frame) {
  for index, pattern in @patterns {
    if pattern.bits == 0 { continue }
    glyph = Char.of(blank_braille + pattern.bits) else panic("every Braille pattern is a character")
    frame.put(index % @columns, index / @columns, "{glyph}", pattern.style)
  }
}
