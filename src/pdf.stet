// Writes just enough of PDF for line drawings with labels. Lengths come in as micrometers, and are
// written as exact millimeters, with y going up the page.
import ./geometry { Spot }
import ./units { Millimeters }

// PDF's unit is 1/72 of an inch. This is the only scale in a document.
const points_per_millimeter = 72.0 / 25.4

// Widths and dashes are in millimeters.
pub table Pen | settings: Str {
  cut         | "0 G 0.2 w [] 0 d"
  guide       | "0.5 G 0.15 w [] 0 d"
  dashed      | "0.5 G 0.15 w [3 1.5] 0 d"
}

pub data Line { pen: Pen, spots: List<Spot> }
pub data Label { at: Spot, height: Int, text: Text }

// Shows the part of the document's figure whose lower left corner is `from`, in the part of the
// page whose lower left corner is `at`.
pub data Window { from: Spot, at: Spot, size: Spot }

// It stays as plain values until it's written, so that claims can say what's on it.
pub type Drawing {
  pub readonly windows: List<Window>,
  pub readonly lines: List<Line>,
  pub readonly labels: List<Label>,
}

pub fn Drawing.new() -> Drawing { Drawing { windows: [], lines: [], labels: [] } }

pub fn Drawing.line(edit self, pen: Pen, take spots: List<Spot>) {
  @lines.push(Line { pen, spots })
}

// allow(slow-guard): copying the text goes through it anyway.
pub fn Drawing.label(edit self, at: Spot, height: Int, text: Str) {
  require text.is_ascii()  // The font doesn't read UTF-8.

  @labels.push(Label { at, height, text })
}

pub fn Drawing.show_figure(edit self, from: Spot, at: Spot, size: Spot) {
  @windows.push(Window { from, at, size })
}

fn Drawing.commands(self) -> Text {
  // The joins are round, since a pointed one would reach past a sharp trailing edge.
  var commands = "1 j\n"
  for Window { from, at, size } in @windows {
    shift = Spot { x: at.x - from.x, y: at.y - from.y }
    commands.add(
      "q {coordinates(at)} {coordinates(size)} re W n 1 0 0 1 {coordinates(shift)} cm /Figure Do Q\n"
    )
  }

  for line in @lines {
    commands.add("{line.pen.settings}\n")
    for at, spot in line.spots {
      commands.add("{coordinates(spot)} {if at == 0 { "m" } else { "l" }}\n")
    }

    commands.add("S\n")
  }

  for Label { at, height, text } in @labels {
    escaped = text.replace(`\`, `\\`).replace("(", `\(`).replace(")", `\)`)
    commands.add("BT /Sans {millimeters(height)} Tf {coordinates(at)} Td ({escaped}) Tj ET\n")
  }

  commands
}

// A figure and the pages that show it. The figure is stored once, however many those are, and stays
// within `reach` of its origin.
pub data Part { figure: Drawing, reach: Int, pages: List<Drawing> }

const font = "/Font << /Sans 3 0 R >> "

pub fn document(page_size: Spot, parts: [Part]) -> Text {
  var objects: List<Text> = [
    "<< /Type /Catalog /Pages 2 0 R /ViewerPreferences << /PrintScaling /None >> >>",
    "",  // This lists the pages, once they have their numbers.
    "<< /Type /Font /Subtype /Type1 /BaseFont /Helvetica /Encoding /WinAnsiEncoding >>",
  ]

  scale = points_per_millimeter.to_fixed(9)
  media_box = "/MediaBox [0 0 {points(page_size.x)} {points(page_size.y)}]"
  var kids = List<Text>()
  for part in parts {
    objects.push(form(part.figure, part.reach))
    resources = "/Resources << {font}/XObject << /Figure {objects.size} 0 R >> >>"
    for page in part.pages {
      kids.push("{objects.size + 1} 0 R")
      contents = "/Contents {objects.size + 2} 0 R"
      objects.push("<< /Type /Page /Parent 2 0 R {media_box} {resources} {contents} >>")
      objects.push(stream("", "{scale} 0 0 {scale} 0 0 cm\n{page.commands()}"))
    }
  }

  objects[1] = "<< /Type /Pages /Count {kids.size} /Kids [{kids.join(" ")}] >>"
  file_of(objects)
}

fn form(figure: Drawing, reach: Int) -> Text {
  bounds = "{coordinates(Spot { x: -reach, y: -reach })} {coordinates(Spot { x: reach, y: reach })}"
  resources = "/Resources << {if figure.labels.is_empty() { "" } else { font }}>>"
  stream("/Type /XObject /Subtype /Form /BBox [{bounds}] {resources} ", figure.commands())
}

// The objects are numbered from 1, and the first is the catalog.
fn file_of(objects: [Text]) -> Text {
  var file = "%PDF-1.6\n", index = "xref\n0 {objects.size + 1}\n0000000000 65535 f \n"
  for at, object in objects {
    index.add("{file.size.zero_pad(10)} 00000 n \n")
    file.add("{at + 1} 0 obj\n{object}\nendobj\n")
  }

  trailer = "trailer\n<< /Size {objects.size + 1} /Root 1 0 R >>\nstartxref\n{file.size}\n%%EOF\n"
  file + index + trailer
}

fn stream(entries: Str, content: Str) -> Text {
  "<< {entries}/Length {content.size} >>\nstream\n{content}\nendstream"
}

fn coordinates(spot: Spot) -> Text { "{millimeters(spot.x)} {millimeters(spot.y)}" }
fn millimeters(micrometers: Int) -> Text { Millimeters.units(micrometers).text() }

fn points(micrometers: Int) -> Text {
  (units.to_millimeters(F64(micrometers)) * points_per_millimeter).to_fixed(3)
}
