const a4 = Spot { x: 297_000, y: 210_000 }

fn blank_part(page_count: Size) -> Part {
  Part { figure: Drawing.new(), reach: 1, pages: List.filled(page_count, Drawing.new()) }
}

test "a length is written without loss" (micrometers: i32) {
  expect Millimeters.read(millimeters(micrometers))?.units == Int(micrometers)
}

test "a line goes through its spots" {
  var drawing = Drawing.new()
  drawing.line(:cut, [Spot { x: 0, y: -5 }, Spot { x: 180_975, y: 20_000 }])
  expect drawing.commands().ends_with("\n0.000 -0.005 m\n180.975 20.000 l\nS\n")
}

test "a label can't end its own string" {
  var drawing = Drawing.new()
  drawing.label(Spot { x: 0, y: 0 }, 3_000, `a) \ (b`)
  expect drawing.commands().contains(`(a\) \\ \(b) Tj`)
}

test "a page has its paper's size, is in millimeters, and asks not to be shrunk" {
  file = document(a4, [blank_part(1)])
  expect file.contains("/MediaBox [0 0 841.890 595.276]")
  expect file.contains("stream\n2.834645669 0 0 2.834645669 0 0 cm\n")
  expect file.contains("/PrintScaling /None")
}

fn offset(digits: Str) -> Int { digits.to_int() else panic("an offset is a number") }

test "the index finds every object" {
  page_count = each(1, 2, 30)
  file = document(a4, [blank_part(page_count)])
  [_, start, "%%EOF"] = file.lines().last_items(3) else panic("that isn't how a PDF ends")
  index = file[offset(start)..].lines()
  expect index[0] == "xref" and index[1] == "0 {5 + 2 * page_count}"
  for number in 1..=4 + 2 * page_count {
    expect file[offset(index[2 + number][..10])..].starts_with("{number} 0 obj\n")
  }
}

data SmallSpot { x: i32, y: i32 }
data SampleLine { pen: Pen, spots: List<SmallSpot> }
data SampleDrawing { windows: List<(SmallSpot, SmallSpot, SmallSpot)>, lines: List<SampleLine> }

fn SmallSpot.widened(self) -> Spot { Spot { x: @x, y: @y } }

fn SampleDrawing.drawn(self) -> Drawing {
  var drawing = Drawing.new()
  for (from, at, size) in @windows {
    drawing.show_figure(from.widened(), at.widened(), size.widened())
  }

  for line in @lines {
    drawing.line(line.pen, line.spots.map(spot => spot.widened()))
  }

  drawing
}

fn read_spot(x: Str, y: Str) -> Spot {
  Spot {
    x: Millimeters.read(x)?.units else panic("that isn't a length"),
    y: Millimeters.read(y)?.units else panic("that isn't a length"),
  }
}

// Reads a stream as a viewer would, and refuses any command that it doesn't know.
fn read_drawing(content: Str) -> Drawing {
  var drawing = Drawing.new(), pen: Pen? = none, path = List<Spot>()
  for command in content.lines() {
    match command.words().list() {
      ["1", "j"] | ["2.834645669", "0", "0", "2.834645669", "0", "0", "cm"] => {}
      [x, y, "m"] => path = [read_spot(x, y)]
      [x, y, "l"] if not path.is_empty() => path.push(read_spot(x, y))
      ["S"] => drawing.line(pen else panic("no pen was chosen"), replace(edit path, []))
      ["q", x, y, w, h, "re", "W", "n", "1", "0", "0", "1", dx, dy, "cm", "/Figure", "Do", "Q"] => {
        at = read_spot(x, y)
        shift = read_spot(dx, dy)
        drawing.show_figure(Spot { x: at.x - shift.x, y: at.y - shift.y }, at, read_spot(w, h))
      }
      else => pen = Pen.all.first_where(known => known.settings == command) else panic("unknown")
    }
  }

  drawing
}

test "every figure and page reads back as it was drawn" (
  samples: List<(SampleDrawing, List<SampleDrawing>)>,
) {
  parts = samples.map(((figure, pages)) => {
    Part { figure: figure.drawn(), reach: 1, pages: pages.map(page => page.drawn()) }
  })

  file = document(a4, parts)
  var read_back = List<Drawing>()
  for rest in file.split_text("\nstream\n").list()[1..] {
    read_back.push(read_drawing(rest.cut_text("\nendstream").0))
  }

  expect read_back == parts.flat_map(part => [part.figure] + part.pages)
}

test "the figure's box reaches as far as it's told to, each way" {
  file = document(a4, [Part { ..blank_part(1), reach: 185_000 }])
  expect file.contains("/BBox [-185.000 -185.000 185.000 185.000]")
}

test "the pages are listed in order, and each shows its own part's figure" {
  file = document(a4, [blank_part(2), blank_part(1)])
  expect file.contains("/Count 3 /Kids [5 0 R 7 0 R 10 0 R]")
  for figure in [4, 9] { expect file.contains("\n{figure} 0 obj\n<< /Type /XObject") }
  for (page, figure) in [(5, 4), (7, 4), (10, 9)] {
    expect file.contains("\n{page} 0 obj\n<< /Type /Page ")
    expect file.contains("/Figure {figure} 0 R >> >> /Contents {page + 1} 0 R")
  }
}

test "a figure with a label has the font for it" {
  var figure = Drawing.new()
  expect form(figure, 1).contains("/Resources << >>")
  figure.label(Spot { x: 0, y: 0 }, 3_000, "Rib 1")
  expect form(figure, 1).contains("/Resources << /Font << /Sans 3 0 R >> >>")
}
