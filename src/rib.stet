// A section at its real size. From here to the printed page, lengths are whole micrometers, so that
// no rounding can change the chord.
import ./geometry { Spot }
import ./section { Point, Section, Side }
import ./units { Millimeters }

pub type Chord = Millimeters where 1 <= it <= 10_000, "has to be from 1 to 10000 millimeters"

pub type Rib {
  pub readonly chord: Chord,
  // Both run from the nose to the trailing edge.
  pub readonly upper: List<Spot>,
  pub readonly lower: List<Spot>,
}
  claim spans(@upper, @chord) and spans(@lower, @chord)

// The line starts at the nose, ends exactly one chord behind it, and reaches past neither.
pub spec fn spans(line: [Spot], chord: Chord) -> Bool {
  line.size >= 2
    and line[0] == Spot { x: 0, y: 0 }
    and line[line.size - 1] == Spot { x: chord.units, y: 0 }
    and every spot in line { 0 <= spot.x <= chord.units and spot.y.abs() <= chord.units }
}

pub fn Rib.of(section: Section, chord: Chord) -> Rib {
  claim result.chord == chord
  claim is_to_scale(result.upper, section.upper.points, chord)
  claim is_to_scale(result.lower, section.lower.points, chord)

  nearest = Rib {
    chord,
    upper: section.upper.points.map(point => enlarged(point, chord)),
    lower: section.lower.points.map(point => enlarged(point, chord)),
  }

  if nearest.is_crossed() { Rib.rounded_apart(section, chord) } else { nearest }
}

// Every point is within a micrometer of where the chord's scale puts it, both along and across.
spec fn is_to_scale(line: [Spot], points: [Point], chord: Chord) -> Bool {
  line.size == points.size and every at in 0..line.size {
    (F64(line[at].x) - points[at].x * F64(chord.units)).abs() <= 1.0
      and (F64(line[at].y) - points[at].y * F64(chord.units)).abs() <= 1.0
  }
}

// A lean is added to a length before it's rounded to the nearest micrometer, so a full one rounds
// it up, and its negative rounds it down. `ceil` and `floor` would do too, but the prover can't
// bound them to exactly one micrometer, as `is_to_scale` needs. Being just under a half, a full
// lean leaves a whole number alone, even if the length is a hair off.
const full_lean = 0.49999999

data Lean { x: F64 = 0.0, y: F64 = 0.0 }
  where -full_lean <= x <= full_lean and -full_lean <= y <= full_lean

fn enlarged(point: Point, chord: Chord, lean: Lean = Lean {}) -> Spot {
  Spot { x: share_of(chord, point.x, lean.x), y: share_of(chord, point.y, lean.y) }
}

fn share_of(chord: Chord, share: F64, lean: F64) -> Int {
  require -1.0 <= share <= 1.0 and -full_lean <= lean <= full_lean

  claim (F64(result) - share * F64(chord.units)).abs() <= 1.0
  claim -chord.units <= result <= chord.units
  claim if share >= 0.0 { result >= 0 }
  claim if share == 0.0 { result == 0 }
  claim if share == 1.0 { result == chord.units }

  (share * F64(chord.units) + lean).round().to_int() else panic("a share of a chord fits in an Int")
}

// The top is somewhere more than a micrometer below the underside. Rounding the corners of a cut
// end can add one more.
fn Rib.is_crossed(self) -> Bool {
  @upper.any(spot => is_beyond(spot, @lower, :bottom))
    or @lower.any(spot => is_beyond(spot, @upper, :top))
}

// The spot is more than a micrometer outside the line, which is the rib's `side`.
fn is_beyond(spot: Spot, line: [Spot], side: Side) -> Bool {
  first = line.partition_point(other => other.x < spot.x)
  after = line.partition_point(other => other.x <= spot.x)
  if first < after {
    return line[first..after].any(other => side.outward * (spot.y - other.y) > 1)
  }

  from = line[after - 1]
  to = line[after]
  run = to.x - from.x
  side.outward * ((spot.y - from.y) * run - (to.y - from.y) * (spot.x - from.x)) > run
}

// Two things can make surfaces cross, so there are two cures. `Section.of` has dealt with straight
// pieces that cut corners, which is the same at any size. This deals with rounding, which depends
// on the chord: near the ends of a thin, steep rib, half a micrometer along it is many up or down.
// The surfaces are rounded apart within a margin of each end, which grows until that's enough.
fn Rib.rounded_apart(section: Section, chord: Chord) -> Rib {
  claim result.chord == chord
  claim is_to_scale(result.upper, section.upper.points, chord)
  claim is_to_scale(result.lower, section.lower.points, chord)

  var margin = 1
  loop {
    made = Rib {
      chord,
      upper: rounded_outward(section, :top, chord, margin),
      lower: rounded_outward(section, :bottom, chord, margin),
    }

    if not made.is_crossed() { return made }
    if margin > chord.units {
      panic("a section's surfaces don't cross, and were rounded apart")
    }

    margin = 2 * margin + 1
  }
}

// One surface, which leans away from the other within `margin` of either end.
fn rounded_outward(section: Section, side: Side, chord: Chord, margin: Int) -> List<Spot> {
  claim spans(result, chord)
  claim if side == :top { is_to_scale(result, section.upper.points, chord) }
  claim if side == :bottom { is_to_scale(result, section.lower.points, chord) }

  surface = if side == :top { section.upper } else { section.lower }
  bow: Side = if section.circle.center.im > 0.0 { :top } else { :bottom }
  surface.points.map(point => {
    x = point.x * F64(chord.units)
    is_near_end = x < F64(margin) or x > F64(chord.units - margin)
    half: Half = if x < F64(chord.units / 2) { :front } else { :back }
    enlarged(point, chord, if is_near_end { outward_lean(side, half, bow) } else { Lean {} })
  })
}

type Half = front | back

// The way out of a rib that bows toward `bow`. Along the chord, that's toward the nearer end on the
// outside of the bow, and toward the middle on the inside.
fn outward_lean(side: Side, half: Half, bow: Side) -> Lean {
  is_toward_nose = (half == :front) == (side == bow)
  Lean {
    x: if is_toward_nose { -full_lean } else { full_lean },
    y: if side == :top { full_lean } else { -full_lean },
  }
}
