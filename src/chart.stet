// The histogram of the project's total effort.
import extra/tui { Frame, Style }
import ./numbers { total_days }
import ./sheet { Confidence }
import ./spread { Spread }

const eighths: [Str; 9] = [" ", "▁", "▂", "▃", "▄", "▅", "▆", "▇", "█"]
const covered = Style { color: :green }
const at_price = Style { color: :yellow, bold: true }
const overrun = Style { color: :red }

// The last row is the axis, which has the least and the greatest total, and marks the quoted one.
pub fn draw(edit frame: Frame, spread: Spread, confidence: Confidence) {
  if frame.columns == 0 or frame.rows == 0 { return }
  if spread.least() == spread.greatest() {
    return frame.put(0, 0, "Every trial takes {total_days(spread.least())} days.", Style {})
  }

  bins = spread.histogram(frame.columns)
  tallest = bins.map(bin => bin.count).max() else panic("a histogram has a bin")
  effort = spread.effort_at(confidence)
  quoted = bins.find_where(bin => effort <= bin.last) else panic("every total is in a bin")
  bar_width = frame.columns / bins.size
  bar_rows = frame.rows - 1

  for at, bin in bins {
    style = if at < quoted { covered } else if at == quoted { at_price } else { overrun }

    // Rounding up keeps a rare disaster in sight.
    height = (bin.count * bar_rows * 8).ceil_div(tallest)
    for level in 0..height.ceil_div(8) {
      block = eighths[min(height - level * 8, 8)]
      frame.put(at * bar_width, bar_rows - 1 - level, block.repeat(bar_width), style)
    }
  }

  draw_axis(
    edit frame,
    spread,
    confidence,
    quoted * bar_width + bar_width / 2,
    bins.size * bar_width,
  )
}

// A label at an end is left out if it would touch the mark's, since part of a number misleads.
fn draw_axis(edit frame: Frame, spread: Spread, confidence: Confidence, mark: Int, width: Int) {
  row = frame.rows - 1
  label_width = "▲ {confidence}%".char_count()
  (label, start) = if mark + label_width <= width {
    ("▲ {confidence}%", mark)
  } else {
    ("{confidence}% ▲", mark + 1 - label_width)
  }

  frame.put(start, row, label, at_price)

  least = total_days(spread.least())
  greatest = "{total_days(spread.greatest())} days"
  if least.size < start { frame.put(0, row, least, Style {}) }
  if start + label_width < width - greatest.size {
    frame.put(width - greatest.size, row, greatest, Style {})
  }
}
