// A small chart of an amount over the time of a flight.
import extra/tui { Frame, Style }
import ./dots { Dots }
import ./palette

// The top row has the title. `points` are in order of time, and each amount holds until the next.
// The chart's height stands for the largest of them.
pub fn draw(edit frame: Frame, title: Str, points: [(Int, F64)], style: Style) {
  frame.put(0, 0, title, palette.faint)
  (last_second, _) = points.last() else return
  peak = points.map(((_, amount)) => amount).max() else return

  var plot = Frame.new((frame.columns, max(frame.rows - 1, 0)))
  var dots = Dots.new(plot.columns, plot.rows)
  (right, bottom) = (dots.width() - 1, dots.height() - 1)
  var previous = (0, bottom)
  for (second, amount) in points {
    x = if last_second == 0 { 0 } else { second * right / last_second }
    share = if peak == 0.0 { 0.0 } else { amount / peak }
    y = bottom - (share * F64(bottom)).round().to_int_clamped()
    dots.line(previous, (x, previous.1), style)
    dots.line((x, previous.1), (x, y), style)
    previous = (x, y)
  }

  dots.paint(edit plot)
  frame.put_frame(0, 1, plot)
}
