type GliderThickness = F64 where 0.0 <= it <= 0.3
type GliderCamber = F64 where -0.2 <= it <= 0.2
type Angle = F64 where -1.0 <= it <= 1.0
type Swing = F64 where 0.0 <= it <= 1.57

test "a usual section is found all but exactly" {
  fit = nearest(Shape { thickness: 0.12, camber: 0.04 })
  expect fit.is_close()
  expect distance(fit.section.shape(), fit.wanted) <= 1e-8
  expect fit.section.circle.center.re.is_near(-0.101, 0.001)
  expect fit.section.circle.center.im.is_near(0.089, 0.001)
}

test "any section that a glider could use is found" (
  thickness: GliderThickness,
  camber: GliderCamber,
) {
  expect nearest(Shape { thickness, camber }).is_close()
}

test "the thinnest and the thickest sections are found" {
  expect nearest(Shape { thickness: each(0.0, 1.0), camber: 0.0 }).is_close()
}

test "a shape that some circle gives is never called impossible" (u: Swing, v: Angle) {
  section = Section.of(circle_at(Place { u, v })) else return
  expect nearest(section.shape()).is_close()
}

test "no circle on a grid is nearer to an impossible shape than the one offered" {
  var shapes = List<Shape>()
  for u in 0..=40 {
    for v in -40..=40 {
      circle = circle_at(Place { u: F64(u) * 1.57 / 40.0, v: F64(v) / 40.0 })
      if Section.of(circle) is some(section) { shapes.push(section.shape()) }
    }
  }

  for (thickness, camber) in [
    (0.0, 0.6),
    (0.1, 0.6),
    (0.4, 0.5),
    (0.6, -0.45),
    (0.8, 0.4),
    (1.0, 0.1),
    (1.0, 1.0),
    (0.0, -1.0),
  ] {
    fit = nearest(Shape { thickness, camber })
    expect not fit.is_close()
    for shape in shapes {
      expect distance(fit.found, fit.wanted) <= distance(shape, fit.wanted)
    }
  }
}
