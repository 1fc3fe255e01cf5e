import ./rib { Chord, Rib }
import ./rib_set
import ./samples { usual_fit }
import ./section { Shape }
import ./wood { Wood }

// For the tests of labels.
pub fn labeled_part(stack: Stack) -> Part { part_for(stack, "", has_labels: true) }

fn draw_whole(fit: Fit, chord: rib.Chord, paper: Paper) -> Template {
  draw(fit, rib_set.cut_all(fit.section, [chord], Wood {}), false, paper)
}

// Reads back the places on the line that's drawn with the cutting pen, in millimeters.
fn cut_line(file: Str) -> List<(F64, F64)> {
  (_, some(rest)) = file.cut_text("{pdf.Pen.cut.settings}\n") else panic("there's no line to cut")
  rest.cut_text("\nS\n").0.lines().map(line => {
    [x, y] = line.words().filter_map(word => word.to_float()) else panic("that isn't a place")
    (x, y)
  })
}

test "the line to cut is closed, and has the chord, thickness and camber that were asked for" {
  chord = each(rib.Chord.of(20), rib.Chord.of(180.975), rib.Chord.of(10_000)) else panic("in range")
  length = F64(chord.units) / 1000.0
  line = cut_line(draw_whole(usual_fit(), chord, :a4).file)
  expect line.first() == (0.0, 0.0) and line.last() == (0.0, 0.0)
  expect line.map(place => place.0).min() == 0.0
  expect line.map(place => place.0).max() == length

  // Sets each point of the top against the piece of the underside that's below it.
  var thickness = 0.0, camber = 0.0
  for (x, top) in line[..line.size / 2] {
    for at in line.size / 2..line.size - 1 {
      (right, right_y) = line[at]
      (left, left_y) = line[at + 1]
      if not (left <= x < right) { continue }
      bottom = left_y + (right_y - left_y) * (x - left) / (right - left)
      thickness = max(thickness, top - bottom)
      camber = max(camber, (top + bottom) / 2.0)
    }
  }

  expect thickness.is_near(0.12 * length, 0.002 + 1e-5 * length)
  expect camber.is_near(0.04 * length, 0.002 + 1e-5 * length)
}

test "a rib takes more sheets when it outgrows one, and is never shrunk" {
  fit = usual_fit()
  expect draw_whole(fit, 235, :a4).sheet_count == 1
  expect draw_whole(fit, 235.001, :a4).sheet_count == 2
  expect draw_whole(fit, 1_500, :letter).sheet_count == 7 * 2
}

test "the sheets run from the top left, and each shows the next part of the rib" {
  layout = Layout { lefts: [-5_000, 225_000], bottoms: [-100_000, 40_000] }
  shifts = [(0, 0, "25.000 -15.000"), (0, 1, "-205.000 -15.000"), (1, 0, "25.000 125.000")]
  for (row, column, shift) in shifts {
    pages: List<Drawing> = [sheet(layout, row, column, "")]
    file = pdf.document(window_size, [Part { figure: Drawing.new(), reach: 1, pages }])
    expect file.contains("20.000 25.000 245.000 155.000 re W n 1 0 0 1 {shift} cm")
    expect file.contains("Row {row + 1} of 2, column {column + 1} of 2.")
  }
}

test "a template says what it is, and warns if that isn't what was asked for" {
  expect draw_whole(usual_fit(), 180, :a4).file
    .contains("(Wing rib: 180 mm chord, 12.00% thick with 4.00% camber)")
  expect draw_whole(search.nearest(Shape { thickness: 0.4, camber: 0.6 }), 180, :a4).file
    .contains(`37.27% thick with 44.48% camber \(the nearest found, NOT the shape asked for\)`)
}

test "the ends that come off are dashed, so the whole chord shows" {
  cut = CutRib.of(Rib.of(usual_fit().section, 200), Wood { leading_edge: 6, trailing_edge: 24 })
  dashed = figure(stacks.stack_up([cut])[0], true).lines
    .filter(line => line.pen == :dashed)
    .map(line => line.spots)
  expect dashed == [[Spot { x: 0, y: 0 }, Spot { x: 200_000, y: 0 }]] + cut.offcuts
  expect dashed[1].has(Spot { x: 0, y: 0 }) and dashed[2].has(Spot { x: 200_000, y: 0 })
}

test "each rib of a set has its label, and each sheet says which ribs it's for" {
  fit = usual_fit()
  ribs = rib_set.cut_all(fit.section, [500, 400, 230.5], Wood {})
  drawn = draw(fit, ribs, true, :a4)
  expect drawn.sheet_count == 3 + 1
  expect drawn.file.count("(Wing ribs 1 to 2 of 3: 12.00% thick with 4.00% camber) Tj") == 3
  expect drawn.file.count("(Wing rib 3 of 3: 12.00% thick with 4.00% camber) Tj") == 1
  for label in ["Rib 1: 500 mm chord", "Rib 2: 400 mm chord", "Rib 3: 230.5 mm chord"] {
    expect drawn.file.count("({label}) Tj") == 1
  }

  expect not draw_whole(fit, 180, :a4).file.contains("(Rib 1")
}
