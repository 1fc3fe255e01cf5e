import ./complex { Libm }
import ./samples { section_at }

type Left = F64 where 0.00001 <= it <= 1.0
type Up = F64 where -0.6 <= it <= 0.6

test "a thin symmetric section has the textbook's chord and thickness" {
  section = section_at(-0.001, 0.0)
  expect section.chord.re.is_near(2.0 + 1.002 + 1.0 / 1.002, 1e-12)
  expect section.shape().thickness.is_near(0.001 * 3.0 * F64(3).sqrt() / 4.0, 2e-6)
  expect section.shape().camber.abs() < 1e-12
}

// The arc's camber is half the slope of the line from w = 1 to the circle's center.
test "a very thin section is a circular arc" {
  up = each(0.05, 0.3, -0.3)
  shape = section_at(-0.0001, up).shape()
  expect shape.camber.is_near(up / 1.0001 / 2.0, 1e-5)
  expect 0.0001 < shape.thickness < 0.0002
}

test "no point is farther from the trailing edge than the nose" (left: Left, up: Up) {
  section = section_at(-left, up)
  for point in section.upper.points + section.lower.points {
    expect (1.0 - point.x).hypot(point.y) <= 1.0
  }
}

test "the upper surface is above the lower one" (left: Left, up: Up) {
  section = section_at(-left, up)
  expect section.upper.points.all(point => point.y >= section.lower.height_at(point.x) - 2e-8)
  expect section.lower.points.all(point => point.y <= section.upper.height_at(point.x) + 2e-8)
}

test "a circle's mirror image has the opposite camber" (left: Left, up: Up) {
  shape = section_at(-left, up).shape()
  mirrored = section_at(-left, -up).shape()
  expect mirrored.thickness.is_near(shape.thickness, 1e-9)
  expect mirrored.camber.is_near(-shape.camber, 1e-9)
}

test "the outline maps back to the circle" (left: Left, up: Up) {
  section = section_at(-left, up)
  section.confirm_round_trip()

  // This goes back from the points that are drawn, and not from where they came from.
  drawn = (section.upper.points + section.lower.points).filter(point => point.x < 1.0)
  on_wing = drawn.map(point => two + section.chord * Complex { re: point.x - 1.0, im: point.y })
  for w in section.circle.from_wing(on_wing) {
    expect (w - section.circle.center).abs().is_near(section.circle.radius(), 1e-9)
  }
}

test "an outline that hooks back is no section" {
  expect Section.of(Circle { center: Complex { re: -0.05, im: each(1.5, -1.5) } }) is none
}

test "one wrong root is enough to stop a section, on either surface and at either end" {
  section = section_at(-0.1, 0.1)
  section.confirm_round_trip()
  var roots = Libm.csqrt.calls.map(call => call.result else panic("the call has returned"))
  expect roots.map(list => list.size) == [section.upper.points.size, section.lower.points.size]

  surface = each(0, 1)
  roots[surface][each(0, 1, 128, 255, 256)] += one * 0.001
  for answer in roots[..=surface] { Libm.csqrt.answer_next(answer) }
  expect section.confirm_round_trip() fails joukowski.Strayed { .. }
}
