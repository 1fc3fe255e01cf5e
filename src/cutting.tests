import ./samples { circle_of, sample_rib, spar }
import ./section { Section }
import ./units { Millimeters }
import ./wood { WoodSize }

test "with no wood, a rib is whole, however small it is" (chord: Chord) {
  whole = sample_rib(chord)
  cut = CutRib.of(whole, Wood {})
  expect cut.outline == whole.upper + whole.lower.reversed()[1..]
  expect cut.offcuts.is_empty() and cut.nose_height() == 0 and cut.tail_height() == 0
}

test "each end is cut square, at its strip's size" {
  cut = CutRib.of(sample_rib(225), Wood { leading_edge: 6, trailing_edge: 24 })
  outline = cut.outline
  expect outline.first() == outline.last()
  expect outline.all(spot => 6_000 <= spot.x <= 201_000)

  [nose_top, nose_bottom, _] = outline.filter(spot => spot.x == 6_000) else panic("it's closed")
  [tail_top, tail_bottom] = outline.filter(spot => spot.x == 201_000) else panic("it's square")
  expect cut.nose_height() == nose_top.y - nose_bottom.y and 12_950 < cut.nose_height() < 13_050
  expect cut.tail_height() == tail_top.y - tail_bottom.y and 2_750 < cut.tail_height() < 2_850
  expect cut.offcuts.map(line => (line[0], line[line.size - 1]))
    == [(nose_top, nose_bottom), (tail_top, tail_bottom)]
}

// Twice the area inside a line that's closed by a straight piece, whichever way round it goes.
fn doubled_area(line: [Spot]) -> Int {
  var total = 0
  for at, from in line {
    to = line[(at + 1) % line.size]
    total += from.x * to.y - to.x * from.y
  }

  total.abs()
}

test "a rib and its offcuts add up to the whole rib" (
  chord: Chord,
  leading_edge: WoodSize?,
  trailing_edge: WoodSize?,
) {
  whole = sample_rib(chord)
  cut = CutRib.of(whole, Wood { leading_edge, trailing_edge }) catch _ {
    expect chord.units - (leading_edge?.units else 0) - (trailing_edge?.units else 0) < 1_000
    return
  }

  // Each of the four new corners is up to half a micrometer off a piece under 1% of the chord long.
  parts = doubled_area(cut.outline) + cut.offcuts.sum(line => doubled_area(line))
  expect (parts - doubled_area(whole.upper + whole.lower.reversed())).abs() <= chord.units / 50
}

test "exactly 1 mm between the ends is enough" {
  expect CutRib.of(sample_rib(50), Wood { leading_edge: 20, trailing_edge: 29 }).offcuts.size == 2
  expect CutRib.of(sample_rib(50), Wood {
    leading_edge: 20,
    trailing_edge: 29.001,
  }) fails :between_ends

  expect CutRib.of(sample_rib(1), Wood { leading_edge: 0.001 }) fails :between_ends
  expect CutRib.of(sample_rib(50), Wood { trailing_edge: 100 }) fails :between_ends
}

fn wood_with(spars: Str) -> Wood {
  Wood { leading_edge: 6, trailing_edge: 24, spars: spars.words().map(text => spar(text)) }
}

fn shortage_with(spars: Str) -> Shortage? {
  _ = CutRib.of(sample_rib(200), wood_with(spars)) catch shortage { return shortage }
  none
}

test "notches are cut in order along each surface, however they were given" {
  cut = CutRib.of(sample_rib(200), wood_with("top,50,4,2 bottom,20,6,1 top,25,5,3 bottom,40,2,2"))
  outline = cut.outline
  var sides = List<Int>()
  for at in 1..outline.size {
    if outline[at].x == outline[at - 1].x { sides.push(outline[at].x / 100) }
  }

  expect sides == [475, 525, 980, 1020, 1760, 810, 790, 430, 370, 60]
  expect outline.filter(spot => spot.y > 0 and 47_500 <= spot.x <= 52_500)
    == cut.notches[2].corners()
}

test "a notch may come exactly 1 mm from a cut end, and no nearer" {
  expect shortage_with("top,4,2,1 top,87,2,0.1") is none
  expect shortage_with("top,4,2.001,1") == :ahead_of_notch(spar("top,4,2.001,1"))
  expect shortage_with("top,87,2.001,0.1") == :behind_notch(spar("top,87,2.001,0.1"))
  expect shortage_with("bottom,1,1,1") is :ahead_of_notch(_)
  expect shortage_with("bottom,95,1,1") is :behind_notch(_)
}

test "a notch has to keep clear of an end that isn't cut, too" {
  whole = sample_rib(200)
  expect CutRib.of(whole, Wood { spars: [spar("top,1,2,1")] }).notches.size == 1
  expect CutRib.of(whole, Wood { spars: [spar("top,0,2,1")] }) fails :ahead_of_notch(_)
  expect CutRib.of(whole, Wood { spars: [spar("top,100,2,1")] }) fails :behind_notch(_)
}

// The second has 0.9995 mm, which would be drawn as 1.
test "two notches may be exactly 1 mm apart, and no nearer" {
  expect shortage_with("top,25,5,3 top,28,5,3") is none
  expect shortage_with("top,25,5,3 top,28,5.001,3") is :between_notches(_, _)
  expect shortage_with("bottom,28,5.001,3 top,60,2,1 bottom,25,5,3") is :between_notches(_, _)
  expect shortage_with("top,25,5,3 top,25,5,3") is :between_notches(_, _)
  expect shortage_with("top,25,20,1 top,25,2,9") is :between_notches(_, _)
}

test "a floor may come exactly 1 mm from the opposite surface, or the opposite floor" {
  whole = sample_rib(200)
  room = Notch.of(whole, spar("top,25,5,1")).wood_beyond(whole)
  deepest = Millimeters.units(room)
  (side, opposite) = each(("top", "bottom"), ("bottom", "top"))
  expect shortage_with("{side},25,5,{deepest}") is none
  expect shortage_with("{side},25,5,{deepest + 0.001}") is :beyond_floor(_)
  expect shortage_with("{side},25,5,{deepest - 10} {opposite},25,5,10") is none
  expect shortage_with("{side},25,5,{deepest - 10} {opposite},25,5,10.001")
    is :between_notches(_, _)
}

test "a top and a bottom notch may pass each other's floors, if they're 1 mm apart" {
  expect shortage_with("top,25,5,15 bottom,28,5,15") is none
  expect shortage_with("top,25,5,15 bottom,28,5.001,15") is :between_notches(_, _)
}

test "a rib's heights take in its offcuts, and leave out what a notch removes" {
  whole = sample_rib(200)
  all = Interval { low: lowest(whole.lower), high: highest(whole.upper) }
  expect CutRib.of(whole, Wood { leading_edge: 100, trailing_edge: 90 }).heights == all

  // This notch takes off the peak, so its back corner is the highest that's left.
  cut = CutRib.of(whole, wood_with("top,30,60,1"))
  expect cut.heights.high == cut.notches[0].back.y and cut.heights.high < all.high
}

// How far the top of a line to cut gets below its underside, in micrometers. Every spot of each is
// set against every piece of the other that's above or below it.
fn deepest_crossing(outline: [Spot], is_tail_cut: Bool) -> F64 {
  front = outline[0].x
  back = outline.map(spot => spot.x).max() else panic("a line has spots")
  turn = outline.find_where(spot => spot.x == back and (is_tail_cut or spot.y == 0))
    else panic("the line reaches its tail")
  top = outline[..=turn]
  rest = outline[turn + Int(is_tail_cut)..]
  underside = if front == 0 { rest } else { rest[..rest.size - 1] }
  max(most_past(underside, top, 1.0), most_past(top, underside, -1.0))
}

fn most_past(spots: [Spot], line: [Spot], upward: F64) -> F64 {
  var most = 0.0
  for spot in spots {
    for at in 1..line.size {
      (from, to) = (line[at - 1], line[at])
      if from.x == to.x or not (min(from.x, to.x) <= spot.x <= max(from.x, to.x)) { continue }
      y = F64(from.y) + F64((to.y - from.y) * (spot.x - from.x)) / F64(to.x - from.x)
      most = max(most, upward * (F64(spot.y) - y))
    }
  }

  most
}

type PowerOfTen = F64 where -5.0 <= it <= 3.0
type Bearing = F64 where -0.9 <= it <= 0.9

fn check_uncrossed(power: PowerOfTen, bearing: Bearing, is_fine: Bool, chord: Chord, wood: Wood) {
  section =
    Section.of(circle_of(power, bearing), if is_fine { :fine_ends } else { :even }) else return
  cut = CutRib.of(Rib.of(section, chord), wood) catch :between_ends { return }
  expect deepest_crossing(cut.outline, wood.trailing_edge is not none) <= 2.0

  // A height of -1 is a touch, and is printed as 0.0.
  expect cut.nose_height() >= -1 and cut.tail_height() >= -1
}

test "no rib's top is over 0.002 mm below its underside, cut or uncut" (
  power: PowerOfTen,
  bearing: Bearing,
  is_fine: Bool,
  chord: Chord,
  leading_edge: WoodSize?,
  trailing_edge: WoodSize?,
) {
  check_uncrossed(power, bearing, is_fine, chord, Wood { leading_edge, trailing_edge })
}

test "nor is that of the thinnest or the steepest, at any size" {
  set_time_limit(120s)
  chord = each(Chord.of(1.5), Chord.of(180), Chord.of(10_000)) else panic("it's in range")
  check_uncrossed(
    each(-5.0, -3.5, -2.0, -1.0),
    each(0.1, 0.7, 0.785, -0.785),
    each(false, true),
    chord,
    each(Wood {}, Wood { leading_edge: 0.1, trailing_edge: 0.1 }),
  )
}
