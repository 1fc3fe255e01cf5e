// A section at its real size. From here to the printed page, lengths are whole micrometers, so that
// no rounding can change the chord.
import ./geometry { Spot }
import ./section { Point, Section }
import ./units { Millimeters }

pub type Chord = Millimeters where 1 <= it <= 10_000, "has to be from 1 to 10000 millimeters"

pub type Rib {
  pub readonly chord: Chord,
  // Both run from the nose to the trailing edge.
  pub readonly upper: List<Spot>,
  pub readonly lower: List<Spot>,
}
  claim spans(@upper, @chord) and spans(@lower, @chord)

// The line starts at the nose, ends exactly one chord behind it, and reaches past neither.
pub spec fn spans(line: [Spot], chord: Chord) -> Bool {
  line.size >= 2
    and line[0] == Spot { x: 0, y: 0 }
    and line[line.size - 1] == Spot { x: chord.units, y: 0 }
    and every spot in line { 0 <= spot.x <= chord.units and spot.y.abs() <= chord.units }
}

pub fn Rib.of(section: Section, chord: Chord) -> Rib {
  claim result.chord == chord
  claim is_to_scale(result.upper, section.upper.points, chord)
  claim is_to_scale(result.lower, section.lower.points, chord)

  // Near the ends of a thin, steep rib, half a micrometer along the chord is many up or down, so
  // rounding can make its surfaces cross. They're then rounded apart, for as far as it takes.
  bows_up = section.circle.center.im > 0.0
  var margin = 0
  loop {
    made = Rib {
      chord,
      upper: section.upper.points.map(point => enlarged(point, chord, margin, :up, bows_up)),
      lower: section.lower.points.map(point => enlarged(point, chord, margin, :down, not bows_up)),
    }

    if not made.is_crossed() { return made }
    if margin > chord.units {
      panic("a section's surfaces don't cross, and were rounded apart")
    }

    margin = 2 * margin + 1
  }
}

// The top is somewhere more than a micrometer below the underside. Rounding the corners of a cut
// end can add one more.
fn Rib.is_crossed(self) -> Bool {
  @upper.any(spot => is_beyond(spot, @lower, -1)) or @lower.any(spot => is_beyond(spot, @upper, 1))
}

// The spot is more than a micrometer above the line, or below it if `upward` is -1.
fn is_beyond(spot: Spot, line: [Spot], upward: Int) -> Bool {
  first = line.partition_point(other => other.x < spot.x)
  after = line.partition_point(other => other.x <= spot.x)
  if first < after {
    return line[first..after].any(other => upward * (spot.y - other.y) > 1)
  }

  from = line[after - 1]
  to = line[after]
  run = to.x - from.x
  upward * ((spot.y - from.y) * run - (to.y - from.y) * (spot.x - from.x)) > run
}

// Every point is within a micrometer of where the chord's scale puts it, both along and across.
spec fn is_to_scale(line: [Spot], points: [Point], chord: Chord) -> Bool {
  line.size == points.size and every at in 0..line.size {
    (F64(line[at].x) - points[at].x * F64(chord.units)).abs() <= 1.0
      and (F64(line[at].y) - points[at].y * F64(chord.units)).abs() <= 1.0
  }
}

// Within `margin` of either end, this rounds away from the other surface. Along the chord, that's
// away from the middle on the outside of the rib's bow, and toward it on the inside.
fn enlarged(point: Point, chord: Chord, margin: Int, outward: Rounding, is_outside: Bool) -> Spot {
  x = point.x * F64(chord.units)
  is_apart = x < F64(margin) or x > F64(chord.units - margin)
  is_ahead = x < F64(chord.units / 2)
  along: Rounding = if not is_apart {
    :nearest
  } else if is_ahead == is_outside {
    :down
  } else {
    :up
  }

  across: Rounding = if is_apart { outward } else { :nearest }
  Spot { x: share_of(chord, point.x, along), y: share_of(chord, point.y, across) }
}

type Rounding = nearest | down | up

fn share_of(chord: Chord, share: F64, rounding: Rounding) -> Int {
  require -1.0 <= share <= 1.0

  claim (F64(result) - share * F64(chord.units)).abs() <= 1.0
  claim -chord.units <= result <= chord.units
  claim if share >= 0.0 { result >= 0 }
  claim if share == 0.0 { result == 0 }
  claim if share == 1.0 { result == chord.units }

  // Just under a half leaves a whole number alone, even if the product is a hair off.
  lean = match rounding {
    :nearest => 0.0
    :down => -0.49999999
    :up => 0.49999999
  }

  (share * F64(chord.units) + lean).round().to_int() else panic("a share of a chord fits in an Int")
}
