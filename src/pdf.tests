const a4 = Spot { x: 297_000, y: 210_000 }

test "a length is written without loss" (micrometers: i32) {
  expect Millimeters.read(millimeters(micrometers))?.units == Int(micrometers)
}

test "a line goes through its spots" {
  var drawing = Drawing.new()
  drawing.line(:cut, [Spot { x: 0, y: -5 }, Spot { x: 180_975, y: 20_000 }])
  expect drawing.commands.ends_with("\n0.000 -0.005 m\n180.975 20.000 l\nS\n")
}

test "a label can't end its own string" {
  var drawing = Drawing.new()
  drawing.label(Spot { x: 0, y: 0 }, 3_000, `a) \ (b`)
  expect drawing.commands.contains(`(a\) \\ \(b) Tj`)
}

test "a page has its paper's size, is in millimeters, and asks not to be shrunk" {
  file = document(a4, Drawing.new(), 1, [Drawing.new()])
  expect file.contains("/MediaBox [0 0 841.890 595.276]")
  expect file.contains("stream\n2.834645669 0 0 2.834645669 0 0 cm\n")
  expect file.contains("/PrintScaling /None")
}

fn offset(digits: Str) -> Int { digits.to_int() else panic("an offset is a number") }

test "the index finds every object" {
  page_count = each(1, 2, 30)
  file = document(a4, Drawing.new(), 1, List.filled(page_count, Drawing.new()))
  [_, start, "%%EOF"] = file.lines().last_items(3) else panic("that isn't how a PDF ends")
  index = file[offset(start)..].lines()
  expect index[0] == "xref" and index[1] == "0 {5 + 2 * page_count}"
  for number in 1..=4 + 2 * page_count {
    expect file[offset(index[2 + number][..10])..].starts_with("{number} 0 obj\n")
  }
}
