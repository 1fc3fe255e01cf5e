// Draws ribs at full size, on as many sheets as it takes.
import ./cutting { CutRib }
import ./figures
import ./geometry { Spot }
import ./labels
import ./pdf { Drawing, Label, Part, Window }
import ./search { Fit }
import ./sheets { Paper, clearance, window_bottom, window_height, window_left, window_width }
import ./stacks { Layout, Stack, StackedRib }
import ./units { Millimeters }

const ruler_length = 100_000
const window_size = Spot { x: window_width, y: window_height }
const window_corner = Spot { x: window_left, y: window_bottom }

pub data Template { file: Text, sheet_count: Int }

pub fn draw(fit: Fit, ribs: [CutRib], has_labels: Bool, paper: Paper) -> Template {
  claim any pdf.document(_, parts) returned file {
    result.file == file and result.sheet_count == parts.sum(part => part.pages.size)
  }

  // Each stack of these ribs has a figure, whose only lines to cut are its ribs' outlines. No part
  // of a rib is clipped away, or left where a printer can't reach.
  claim before pdf.document(page_size, parts) {
    page_size == Spot { x: paper.width, y: paper.height }
      and any stacks.stack_up(given) returned all {
        given == ribs and parts.size == all.size and every at, stack in all {
          cuts_out(parts[at].figure, stack) and prints_all(parts[at], stack, paper)
        }
      }
  }

  // Nothing that a sheet adds, such as a frame or a ruler, can be taken for a line to cut.
  claim before pdf.document(_, parts) {
    every part in parts {
      every page in part.pages { cuts_nothing(page) }
    }
  }

  // A template of the nearest shape says so on every sheet.
  claim before pdf.document(_, parts) {
    fit.is_close() or every part in parts {
      every page in part.pages {
        any label in page.labels {
          label.text.ends_with("NOT the shape asked for)") and is_legible(label)
        }
      }
    }
  }

  parts = stacks.stack_up(ribs).map(stack => {
    part_for(stack, title_for(fit, stack, ribs.size), has_labels)
  })

  file = pdf.document(Spot { x: paper.width, y: paper.height }, parts)
  Template { file, sheet_count: parts.sum(part => part.pages.size) }
}

fn part_for(stack: Stack, title: Str, has_labels: Bool) -> Part {
  width = if has_labels { stack.length + labels.room_behind } else { stack.length }
  Part {
    figure: figure(stack, has_labels),
    reach: max(width, max(stack.heights.high, -stack.heights.low)) + clearance,
    pages: all_sheets(stack.lay_out(), title),
  }
}

// In a set, the title tells which sheets are joined to each other.
fn title_for(fit: Fit, stack: Stack, rib_count: Int) -> Text {
  claim fit.is_close() or result.ends_with("NOT the shape asked for)")

  first = stack.ribs[0]
  last = stack.ribs[stack.ribs.size - 1]
  subject = if rib_count == 1 {
    "Wing rib: {figures.length(first.cut.whole.chord)} chord,"
  } else if first.number == last.number {
    "Wing rib {first.number} of {rib_count}:"
  } else {
    "Wing ribs {first.number} to {last.number} of {rib_count}:"
  }

  title = "{subject} {figures.describe(fit.found)}"
  if fit.is_close() { title } else { title + " (the nearest found, NOT the shape asked for)" }
}

// The lines in the cutting pen are the ribs' outlines, in order, each moved to its own level.
spec fn cuts_out(drawing: Drawing, stack: Stack) -> Bool {
  cut_lines(drawing).size == stack.ribs.size and every at, stacked in stack.ribs {
    is_moved(cut_lines(drawing)[at].spots, stacked.cut.outline, stacked.level)
  }
}

spec fn cut_lines(drawing: Drawing) -> [pdf.Line] { drawing.lines.filter(line => line.pen == :cut) }

spec fn is_moved(moved: [Spot], line: [Spot], up: Int) -> Bool {
  moved.size == line.size
    and every at, spot in line { moved[at].x == spot.x and moved[at].y == spot.y + up }
}

spec fn cuts_nothing(page: Drawing) -> Bool {
  every line in page.lines { line.pen != :cut }
}

// Every spot in the box round the stack's ribs is inside the figure's own box, and on some sheet.
spec fn prints_all(part: Part, stack: Stack, paper: Paper) -> Bool {
  every spot: Spot {
    if stack.covers(spot) {
      spot.x < part.reach
        and spot.y.abs() < part.reach
        and any page in part.pages { prints(page, spot, paper) }
    }
  }
}

// The page shows that spot of the figure, in a window that's at least 10 mm from the paper's edges.
spec fn prints(page: Drawing, spot: Spot, paper: Paper) -> Bool {
  page.windows is [Window { from, at, size }]
    and from.x < spot.x < from.x + size.x
    and from.y < spot.y < from.y + size.y
    and 10_000 <= at.x <= paper.width - 10_000 - size.x
    and 10_000 <= at.y <= paper.height - 10_000 - size.y
}

// On any paper, the label is at least 3 mm high, and starts above the window's left corner, where a
// printer can reach. Its length depends on the font, so that's left out.
spec fn is_legible(label: Label) -> Bool {
  label.height >= 3_000
    and label.at.x == window_left
    and label.at.y > window_bottom + window_height
    and every paper: Paper { label.at.y + label.height <= paper.height - 10_000 }
}

fn figure(stack: Stack, has_labels: Bool) -> Drawing {
  claim cuts_out(result, stack)

  var drawing = Drawing.new()
  for at, stacked in stack.ribs {
    invariant cut_lines(drawing).size == at

    draw_guides(edit drawing, stacked)
    drawing.line(:cut, stacked.moved(stacked.cut.outline))
    if has_labels { labels.draw(edit drawing, stacked, stack) }
  }

  drawing
}

// The chord line, which has a tick at each tenth, and the ends that come off.
fn draw_guides(edit drawing: Drawing, stacked: StackedRib) {
  claim cut_lines(drawing) == cut_lines(old drawing)

  length = stacked.cut.whole.chord.units
  drawing.line(:dashed, stacked.moved([Spot { x: 0, y: 0 }, Spot { x: length, y: 0 }]))
  for tenth in 1..10 {
    x = length * tenth / 10
    drawing.line(:guide, stacked.moved([Spot { x, y: -1_000 }, Spot { x, y: 1_000 }]))
  }

  for offcut in stacked.cut.offcuts { drawing.line(:dashed, stacked.moved(offcut)) }
}

fn all_sheets(layout: Layout, title: Str) -> List<Drawing> {
  // Each window that's laid out gets a sheet, and there are no others.
  claim result.size == layout.bottoms.size * layout.lefts.size
  claim every bottom in layout.bottoms {
    every left in layout.lefts {
      any page in result { shows_from(page, left, bottom) }
    }
  }

  claim every page in result { has_label(page, title) and cuts_nothing(page) }

  var pages = List<Drawing>()
  for row in 0..layout.bottoms.size {
    for column in 0..layout.lefts.size { pages.push(sheet(layout, row, column, title)) }
  }

  pages
}

spec fn shows_from(page: Drawing, left: Int, bottom: Int) -> Bool {
  page.windows
    == [Window { from: Spot { x: left, y: bottom }, at: window_corner, size: window_size }]
}

spec fn has_label(page: Drawing, text: Str) -> Bool {
  any label in page.labels { label.text == text and is_legible(label) }
}

// Rows count from the top, as the sheets will lie on a table.
fn sheet(layout: Layout, row: Int, column: Int, title: Str) -> Drawing {
  claim shows_from(result, layout.lefts[column], layout.bottoms[layout.bottoms.size - 1 - row])
  claim has_label(result, title) and cuts_nothing(result)

  rows = layout.bottoms.size
  columns = layout.lefts.size
  var page = Drawing.new()
  from = Spot { x: layout.lefts[column], y: layout.bottoms[rows - 1 - row] }
  page.show_figure(from, window_corner, window_size)
  page.label(on_window(0, window_height + 12_000), 4_000, title)
  page.label(
    on_window(0, window_height + 7_000),
    3_000,
    "Print at actual size (100%), and check both rulers. Cut along the middle of the black line.",
  )
  draw_rulers(edit page)
  if rows * columns > 1 {
    page.label(
      on_window(0, window_height + 2_500),
      3_000,
      "Row {row + 1} of {rows}, column {column + 1} of {columns}. "
        + "Trim to the frame, and overlap the sheets so that their crosses meet.",
    )
    draw_joining_marks(edit page)
  }

  page
}

// A place on the page, measured from the window's lower left corner.
fn on_window(x: Int, y: Int) -> Spot { Spot { x: window_left + x, y: window_bottom + y } }

// There's one each way, because a printer may stretch a page along its feed alone.
fn draw_rulers(edit page: Drawing) {
  page.line(:guide, [on_window(0, -8_000), on_window(ruler_length, -8_000)])
  page.line(:guide, [on_window(-8_000, 0), on_window(-8_000, ruler_length)])
  for at in 0..=ruler_length by 10_000 {
    tip = if at % 50_000 == 0 { -4_000 } else { -6_000 }
    page.line(:guide, [on_window(at, -8_000), on_window(at, tip)])
    page.line(:guide, [on_window(-8_000, at), on_window(tip, at)])
  }

  caption = "Each ruler must measure {figures.length(Millimeters.units(ruler_length))}."
  page.label(on_window(ruler_length + 4_000, -8_000), 3_000, caption)
}

// The crosses are in the middle of the strips that neighbors share, so each has a twin there.
fn draw_joining_marks(edit page: Drawing) {
  corners = [(0, 0), (window_width, 0), (window_width, window_height), (0, window_height), (0, 0)]
  page.line(:guide, corners.map(((x, y)) => on_window(x, y)))
  inset = sheets.overlap / 2
  for x in [inset, window_width - inset] {
    for y in [inset, window_height - inset] {
      page.line(:guide, [on_window(x - 4_000, y), on_window(x + 4_000, y)])
      page.line(:guide, [on_window(x, y - 4_000), on_window(x, y + 4_000)])
    }
  }
}
