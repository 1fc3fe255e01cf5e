import ./complex { Libm }

type Left = F64 where 0.002 <= it <= 1.0
type Up = F64 where -0.6 <= it <= 0.6

fn wing_at(re: F64, im: F64) -> Wing {
  Wing.of(Section.of(Circle { center: Complex { re, im } }) else panic("this circle gives a wing"))
}

fn reported(wing: Wing, angle: Degrees) -> F64 {
  wing.lift_at(angle).coefficient() else panic("the lift was withheld")
}

test "a symmetric section has the textbook's lift" {
  angle = each(-5.0, 0.0, 5.0, 90.0)
  chord = 2.0 + 1.2 + 1.0 / 1.2
  expected = 8.0 * pi * 1.1 * angle.to_radians().sin() / chord
  expect reported(wing_at(-0.1, 0.0), angle).is_near(expected, 1e-6)
}

// Thin-wing theory gives 2 pi (angle + 2 camber), and this section's camber is 2%.
test "a thin cambered section has thin-wing theory's lift" {
  angle = each(-3.0, 0.0, 3.0)
  expect reported(wing_at(-0.002, 0.04), angle).is_near(tau * (angle.to_radians() + 0.04), 0.002)
}

test "pressure agrees with circulation, and makes no drag" (left: Left, up: Up, angle: Degrees) {
  wing = wing_at(-left, up)
  expect wing.lift_at(angle).disagreement() < 1e-4
  expect wing.pressure_force(wing.stream_at(angle)).re.abs() < 1e-4
}

test "the angle is measured from the chord, so a mirror image has the opposite lift" (
  left: Left,
  up: Up,
  angle: Degrees,
) {
  expect reported(wing_at(-left, up), angle).is_near(-reported(wing_at(-left, -up), -angle), 1e-6)
}

test "lift is withheld where the nose is too sharp for the panels" {
  expect wing_at(-0.0001, 0.1).lift_at(10.0).coefficient() is none
}

test "the thinnest wings make the round trip" (up: Up) {
  expect wing_at(-0.0001, up).panels.size == panel_count  // It would fail if a point strayed.
}

test "figures that differ, or aren't numbers, give no lift" {
  (from_pressure, from_circulation) = each(
    (1.0, 1.0006),
    (1.0, 1.000501),
    (1.0006, 1.0),
    (F64.nan(), 1.0),
    (1.0, F64.nan()),
    (F64.infinity(), F64.infinity()),
  )
  expect Lift { angle: 0.0, from_pressure, from_circulation }.coefficient() is none
}

expect Lift { angle: 0.0, from_pressure: 1.0, from_circulation: 1.0004 }.coefficient() == 1.0
expect Lift { angle: 0.0, from_pressure: 1.0, from_circulation: 0.999501 }.coefficient() == 1.0

test "there's no wing if the library's roots are wrong" {
  Libm.csqrt.answer_next(List.filled(2 * panel_count + 1, one))
  expect wing_at(-0.1, 0.1) fails joukowski.Strayed { .. }
}

test "one wrong root is enough to stop a wing, at a panel's end or at its middle" {
  _ = wing_at(-0.1, 0.1)
  [call] = Libm.csqrt.calls else panic("a second inverse mapping would go unconfirmed")
  var roots = copy call.result else panic("the call has returned")
  roots[each(0, 1, panel_count, 2 * panel_count - 1, 2 * panel_count)] += one * 0.001
  Libm.csqrt.answer_next(roots)
  expect wing_at(-0.1, 0.1) fails joukowski.Strayed { .. }
}
