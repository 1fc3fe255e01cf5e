import ./cutting { CutRib }
import ./pdf { Label, Window }
import ./rib_set { RibCount }
import ./samples { circle_of, spar, usual_fit }
import ./search
import ./section { Section, Shape }
import ./template { labeled_part }
import ./wood { Wood }

expect wording(3, 230.5) == "Rib 3: 230.5 mm chord"

test "any label fits in the room behind the ribs" (number: RibCount, chord: Chord) {
  expect most_width(wording(number, chord)) < room_behind
}

test "the figure's box has room for the labels of the smallest ribs" {
  [stack] = stacks.stack_up(rib_set.cut_all(usual_fit().section, List.filled(20, 1), Wood {}))
    else panic("they fit on one sheet")
  part = labeled_part(stack)
  expect part.figure.labels.size == 20
  expect part.figure.labels.all(
    label => label.at.x + 50_000 < part.reach and label.at.y - 900 > -part.reach
  )
}

// Helvetica's own widths, in thousandths of a label's height.
table width_of(letter: Char) -> Int {
  'R'               => 722
  'm'               => 833
  'c'               => 500
  'r'               => 333
  'i'               => 222
  ' ' or ':' or '.' => 278
  else              => 556
}

// From the box round a label's ink to a line, which is tried at every 0.02 mm.
fn distance_to(label: Label, line: [Spot]) -> F64 {
  size = F64(label.height) / 1000.0
  left = F64(label.at.x) + 88.0 * size
  right = F64(label.at.x) + F64(label.text.char_list().sum(width_of) - 57) * size
  low = F64(label.at.y)
  high = low + 718.0 * size
  var least = F64.infinity()
  for at in 1..line.size {
    (from, to) = (line[at - 1], line[at])
    steps = 1 + ((to.x - from.x).abs() + (to.y - from.y).abs()) / 20
    for step in 0..=steps {
      x = F64(from.x + (to.x - from.x) * step / steps)
      y = F64(from.y + (to.y - from.y) * step / steps)
      along = x - x.clamp(left, right)
      across = y - y.clamp(low, high)
      least = min(least, along * along + across * across)
    }
  }

  least.sqrt()
}

fn check_labels(ribs: [CutRib]) {
  for stack in stacks.stack_up(ribs) {
    part = labeled_part(stack)
    expect part.figure.labels.size == stack.ribs.size
    for at, label in part.figure.labels {
      distances = stack.ribs.map(stacked => {
        distance_to(
          label,
          stacked.moved(stacked.cut.whole.upper + stacked.cut.whole.lower.reversed()),
        )
      })

      for other, stacked in stack.ribs {
        expect other == at or 2.0 * distances[at] <= distances[other]
        expect distance_to(label, stacked.moved(stacked.cut.outline)) > 400.0
      }

      Spot { x, y } = label.at
      end = x + label.text.char_list().sum(width_of) * label.height / 1000
      expect end < part.reach and part.pages.any(page => {
        Window { from, size, .. } = page.windows[0]
        from.x < x and end < from.x + size.x and from.y < y and y + label.height < from.y + size.y
      })
    }
  }
}

test "a label is nearer to its own rib, with no camber or a negative one" {
  (camber, chords) = each((-0.04, rib_set.chords(200, 180, 5)), (0.0, rib_set.chords(225, 135, 4)))
  fit = search.nearest(Shape { thickness: 0.12, camber })
  check_labels(rib_set.cut_all(fit.section, chords, Wood {}))
}

type PowerOfTen = F64 where -3.0 <= it <= 2.0
type Bearing = F64 where -0.8 <= it <= 0.8
type SetChord = Chord where it <= 600
type FewRibs = Int where 2 <= it <= 5

fn check_set(power: PowerOfTen, bearing: Bearing, chords: [Chord], wood: Wood) {
  section = Section.of(circle_of(power, bearing)) else return
  ribs = rib_set.cut_all(section, chords, wood) catch _ { return }
  check_labels(ribs)
}

test "any label is at most half as far from its own rib, clear of the cuts, and whole on a sheet" (
  power: PowerOfTen,
  bearing: Bearing,
  root: SetChord,
  tip: SetChord,
  count: FewRibs,
) {
  set_time_limit(120s)
  check_set(power, bearing, rib_set.chords(root, tip, count), Wood {})
}

// A wide notch lets the next rib come so near that their whole outlines overlap.
test "so is one whose rib is cut, however much that takes off" {
  set_time_limit(120s)
  spars = each("top,50,100,1", "bottom,50,100,1", "top,50,100,1 bottom,50,100,1", "top,30,5,3")
  wood = Wood { leading_edge: 0.5, spars: spars.words().map(text => spar(text)) }
  chords =
    each(rib_set.chords(104, 104, 3), rib_set.chords(104, 260, 4), rib_set.chords(160, 110, 4))
  check_set(each(-0.5, 0.0, 2.0), each(0.0, -0.2, 0.2), chords, wood)
}
