// Marks a plan's burns on the map, without hiding what the player steers by.
import extra/tui { Frame }
import ./dots { Cell, dots_across, dots_down }
import ./palette

// What's in a mark's way. There's often a burn just where the craft is, or where the flight ends.
pub data Obstructions {
  // No mark goes in these: the cells that show the craft, the forecast's ending and the scale.
  spared: Set<Cell>,
  // The top left and bottom right of a box around the craft. A mark that's among the craft's dots
  // is hard to see, so it keeps out of this too. But at full zoom the box can reach the top of the
  // map, and then a gap between those dots is better than no mark.
  craft_box: (Cell, Cell),
}

// `burns` has the cell in which each burn fires.
pub fn draw(edit frame: Frame, burns: [Cell], obstructions: Obstructions) {
  var burns_in = Map<Cell, Int>()
  for own in burns { burns_in.increment(mark_cell(frame, own, obstructions)) }
  for (column, row), count in burns_in {
    symbol = if count == 1 { "◆" } else if count <= 9 { "{count}" } else { "+" }
    frame.put(column, row, symbol, palette.burn)
  }
}

// A mark goes in the first clear cell from its burn's own upward. If that would take it out of
// view, it goes in the nearest cell that isn't spared.
fn mark_cell(frame: Frame, own: Cell, obstructions: Obstructions) -> Cell {
  var raised = copy own
  while not obstructions.is_clear(raised) { raised.1 -= 1 }
  is_lost = is_in_view(frame, own) and not is_in_view(frame, raised)
  if is_lost { nearest_free_cell(frame, own, obstructions.spared) } else { raised }
}

fn Obstructions.is_clear(self, cell: Cell) -> Bool {
  ((left, top), (right, bottom)) = @craft_box
  not (left <= cell.0 <= right and top <= cell.1 <= bottom) and not @spared.has(cell)
}

fn is_in_view(frame: Frame, cell: Cell) -> Bool {
  0 <= cell.0 < frame.columns and 0 <= cell.1 < frame.rows
}

// It's `own` if the frame is so small that every cell is spared.
fn nearest_free_cell(frame: Frame, own: Cell, spared: Set<Cell>) -> Cell {
  var nearest = own, least = Int.max_value()
  for row in 0..frame.rows {
    for column in 0..frame.columns {
      (across, down) = ((column - own.0) * dots_across, (row - own.1) * dots_down)
      squared = across * across + down * down
      if squared < least and not spared.has((column, row)) {
        (nearest, least) = ((column, row), squared)
      }
    }
  }

  nearest
}
