// Spreads a drawing over sheets of paper, so that it never has to be shrunk to fit. All lengths are
// in micrometers, and y goes up the page.
import ./geometry { Interval }

// The sheets are sideways.
pub table Paper | width: Int | height: Int | title: Str {
  a4            | 297_000    | 210_000     | "A4"
  letter        | 279_400    | 215_900     | "Letter"
}

// The part of a sheet that shows the drawing. It's the same on each paper, and leaves room for a
// heading above it and a ruler below.
pub const window_left = 20_000
pub const window_bottom = 25_000
pub const window_width = 245_000
pub const window_height = 155_000

// Most printers can't reach the outer 10 mm of a sheet.
claim every paper: Paper {
  window_left >= 10_000
    and window_left + window_width <= paper.width - 10_000
    and window_bottom >= 10_000
    and window_bottom + window_height <= paper.height - 10_000
}

// Neighboring windows both show a strip this wide, for lining them up.
pub const overlap = 15_000

// No line comes nearer than this to the edge of all the windows that show it.
pub const clearance = 5_000

// How many windows it takes to show a length, along one axis.
pub fn window_count(length: Int, window: Int) -> Int {
  max((length + 2 * clearance - overlap).ceil_div(window - overlap), 1)
}

// The most that those windows could show.
pub fn room_for(length: Int, window: Int) -> Int {
  window_count(length, window) * (window - overlap) + overlap - 2 * clearance
}

// Returns where each window starts, along one axis, with the extent in the middle of them.
pub fn window_starts(extent: Interval, window: Int) -> List<Int> {
  require 100_000 <= window <= 1_000_000

  claim every at in extent.low..=extent.high {
    any start in result { start + clearance <= at <= start + window - clearance }
  }

  claim every index in 1..result.size { result[index] == result[index - 1] + window - overlap }

  step = window - overlap
  count = window_count(extent.size(), window)
  spare = room_for(extent.size(), window) - extent.size()
  first = extent.low - clearance - spare / 2
  starts = List.filled_by(count, index => first + index * step)

  // A place is shown by the last window that starts far enough before it.
  prove every at in extent.low..=extent.high {
    any start in starts { start + clearance <= at <= start + window - clearance }
  } by {
    spec index = min((at - first - clearance) / step, count - 1)
    prove starts[index] + clearance <= at <= starts[index] + window - clearance
  }

  starts
}

expect window_starts(Interval { low: 0, high: 235_000 }, 245_000) == [-5_000]
expect window_starts(Interval { low: 0, high: 235_002 }, 245_000) == [-119_999, 110_001]
expect window_starts(Interval { low: 0, high: 0 }, 155_000) == [-77_500]
expect room_for(1_000, 245_000) == 235_000 and room_for(235_001, 245_000) == 465_000
