import ./glider { Span, Weight }
import ./samples { usual_fit }

fn report_for(chord: Chord, speed: Speed) -> Report {
  Report { fit: usual_fit(), chord, tip_chord: chord, speed, lifts: [] }
}

test "whatever is allowed, a glider's coefficient is a number that can be printed in full" (
  chord: Chord,
  speed: Speed,
  weight: Weight,
  span: Span,
) {
  needed = report_for(chord, speed).coefficient_for(Glider { weight, span })
  expect needed > 0.0
  expect fixed(needed, 3).bytes.all(byte => byte.is_digit() or byte == '.')
}
