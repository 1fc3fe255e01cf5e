import ./complex { Libm }
import ./samples { section_at }

type Left = F64 where 0.002 <= it <= 1.0
type Up = F64 where -0.6 <= it <= 0.6

fn wing_at(re: F64, im: F64) -> Wing { Wing.of(section_at(re, im)) }

fn reported(wing: Wing, angle: Degrees) -> F64 {
  wing.lift_at(angle).coefficient() else panic("the lift was withheld")
}

test "a symmetric section has the textbook's lift" {
  angle = each(-5.0, 0.0, 5.0, 90.0)
  chord = 2.0 + 1.2 + 1.0 / 1.2
  expected = 8.0 * pi * 1.1 * angle.to_radians().sin() / chord
  expect reported(wing_at(-0.1, 0.0), angle).is_near(expected, 1e-6)
}

// Thin-wing theory gives 2 pi (angle + 2 camber), and this section's camber is 2%.
test "a thin cambered section has thin-wing theory's lift" {
  angle = each(-3.0, 0.0, 3.0)
  expect reported(wing_at(-0.002, 0.04), angle).is_near(tau * (angle.to_radians() + 0.04), 0.002)
}

test "pressure agrees with circulation, and makes no drag" (left: Left, up: Up, angle: Degrees) {
  wing = wing_at(-left, up)
  expect wing.lift_at(angle).disagreement() < 1e-4
  expect wing.pressure_force(wing.stream_at(angle)).re.abs() < 1e-4
}

test "the angle is measured from the chord, so a mirror image has the opposite lift" (
  left: Left,
  up: Up,
  angle: Degrees,
) {
  expect reported(wing_at(-left, up), angle).is_near(-reported(wing_at(-left, -up), -angle), 1e-6)
}

test "lift is withheld where the nose is too sharp for the panels" {
  expect wing_at(-0.0001, 0.1).lift_at(10.0).coefficient() is none
}

test "the thinnest wings make the round trip" (up: Up) {
  expect wing_at(-0.0001, up).panels.size == panel_count  // It would fail if a point strayed.
}

test "figures that differ, or aren't numbers, give no lift" {
  (from_pressure, from_circulation) = each(
    (1.0, 1.0006),
    (1.0, 1.000501),
    (1.0006, 1.0),
    (F64.nan(), 1.0),
    (1.0, F64.nan()),
    (F64.infinity(), F64.infinity()),
  )
  expect Lift { angle: 0.0, from_pressure, from_circulation }.coefficient() is none
}

expect Lift { angle: 0.0, from_pressure: 1.0, from_circulation: 1.0004 }.coefficient() == 1.0
expect Lift { angle: 0.0, from_pressure: 1.0, from_circulation: 0.999501 }.coefficient() == 1.0

test "there's no wing if the library's roots are wrong" {
  Libm.csqrt.answer_next(List.filled(2 * panel_count + 1, one))
  expect wing_at(-0.1, 0.1) fails joukowski.Strayed { .. }
}

test "one wrong root is enough to stop a wing, at a panel's end or at its middle" {
  _ = wing_at(-0.1, 0.1)
  [call] = Libm.csqrt.calls else panic("a second inverse mapping would go unconfirmed")
  var roots = copy call.result else panic("the call has returned")
  roots[each(0, 1, panel_count, 2 * panel_count - 1, 2 * panel_count)] += one * 0.001
  Libm.csqrt.answer_next(roots)
  expect wing_at(-0.1, 0.1) fails joukowski.Strayed { .. }
}

fn angle_of(attack: Attack) -> Degrees {
  :at(angle) = attack else panic("there's no angle")
  angle
}

test "a symmetric section needs the textbook's angle" {
  needed = each(1e-9, 0.5, 1.19)
  chord = 2.0 + 1.2 + 1.0 / 1.2
  expected = (needed * chord / (8.0 * pi * 1.1)).asin().to_degrees()
  expect angle_of(wing_at(-0.1, 0.0).angle_for(needed)).is_near(expected, 1e-8)
}

test "an angle is found again from its lift, between the stalls" (
  left: Left,
  up: Up,
  angle: Degrees,
) {
  wing = wing_at(-left, up)
  needed = wing.lift_at(angle).from_circulation
  if needed > 0.0 and -10.0 <= angle <= 10.0 {
    expect angle_of(wing.angle_for(needed)).is_near(angle, 1e-8)
  } else if 0.0 < needed < wing.lift_at(-10.0).from_circulation {
    expect wing.angle_for(needed) == :past_negative_stall
  } else if needed > wing.lift_at(10.0).from_circulation and needed > 0.0 {
    expect wing.angle_for(needed) == :past_stall
  }
}

test "the stall is at exactly 10 degrees" {
  wing = wing_at(-0.1, 0.1)
  most = wing.lift_at(10.0).from_circulation
  expect angle_of(wing.angle_for(most)) == 10.0
  expect wing.angle_for(each(most + 1e-12, 100.0, F64.infinity())) == :past_stall
}

test "the negative stall is at exactly -10 degrees" {
  wing = wing_at(-0.1, 0.4)
  least = wing.lift_at(-10.0).from_circulation
  expect angle_of(wing.angle_for(least)) == -10.0
  expect wing.angle_for(each(least - 1e-12, 1e-9)) == :past_negative_stall
}

test "a section that bows far downward lifts nothing before the stall" {
  expect wing_at(-0.1, -0.6).angle_for(1e-9) == :past_stall
}

test "an angle is withheld if the lift there is, whatever happens at 10 degrees" {
  wing = wing_at(-0.0001, 0.1)
  expect wing.lift_at(8.0).coefficient() is none and wing.lift_at(10.0).coefficient() is none
  expect wing.angle_for(wing.lift_at(8.0).from_circulation) == :withheld
  expect angle_of(wing.angle_for(reported(wing, 0.0))).is_near(0.0, 0.005)
}

test "where the figures differ at 10 degrees, a stall takes both to be too little" {
  wing = wing_at(-0.0001, each(0.0, 0.1))
  Lift { from_pressure, from_circulation, .. } = wing.lift_at(10.0)
  expect wing.angle_for((from_pressure + from_circulation) / 2.0) == :withheld
  expect wing.angle_for(max(from_pressure, from_circulation) + 0.001) == :past_stall
}

test "where they differ at -10 degrees, a stall takes both to be too much" {
  wing = wing_at(-0.0001, each(0.3, 0.4, 0.5))
  Lift { from_pressure, from_circulation, .. } = wing.lift_at(-10.0)
  expect wing.angle_for((from_pressure + from_circulation) / 2.0) == :withheld
  expect wing.angle_for(min(from_pressure, from_circulation) - 0.001) == :past_negative_stall
}

test "figures that agree are past a limit together or not at all, and others each for itself" {
  (from_pressure, from_circulation, expected) = each(
    (1.0002, 0.9999, PastLimit.both),
    (0.9999, 1.0002, PastLimit.neither),
    (0.8, 0.9, PastLimit.both),
    (1.1, 0.9, PastLimit.circulation_alone),
    (0.9, 1.1, PastLimit.pressure_alone),
    (1.2, 1.1, PastLimit.neither),
  )
  most = Lift { angle: 10.0, from_pressure, from_circulation }
  expect most.past_limit(figure => figure < 1.0) == expected
}
