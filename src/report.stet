// The text that's printed: the section that was found, its tables of lift and of ribs, and the
// angle that carries a glider.
import unicode
import ./cutting { CutRib }
import ./figures { fixed, percent }
import ./glider { Glider }
import ./joukowski
import ./lift { Attack, Lift }
import ./rib { Chord }
import ./rib_set
import ./search { Fit }
import ./units { to_meters, to_millimeters }

// In meters per second. No glider flies slower than this. Much faster, and air is squeezed enough
// for the theory to be wrong.
pub type Speed = F64 where 0.1 <= it <= 100.0, "has to be from 0.1 to 100 meters per second"

// The chord is the first rib's, and the tip chord the last's.
pub data Report {
  fit: Fit,
  chord: Chord,
  tip_chord: Chord,
  speed: Speed,
  lifts: List<Lift>,
  flight: Flight? = none,
}

// A glider, and the angle that carries it.
pub data Flight { glider: Glider, attack: Attack }

const air_density = 1.225  // kg per cubic meter, at sea level and 15 C

const caution = """
  These figures are for ideal flow, which leaves out drag and stall. A real wing has
  drag and lifts less than this, more so if it's small and slow or has short wings.
  It also stalls, often at about 10 degrees, where this table just keeps rising.
  """

// That's neither a row of the table of lift nor the glider's angle.
pub fn Report.withholds_nothing(self) -> Bool {
  claim if @flight is some(flight) and flight.attack is :withheld { not result }

  @lifts.all(each_lift => each_lift.coefficient() is not none)
    and @flight?.attack is not some(:withheld)
}

pub fn Report.text(self) -> Text {
  claim result.contains(@lift_table())
  claim if @flight is some(flight) { result.contains(@about_flight(flight)) }
  claim result.contains("ideal flow, which leaves out drag and stall")
  claim result.starts_with(
    if @fit.is_close() { "Wing section" } else { "No circle gives a close enough shape." }
  )
  claim result.contains(@size_table())

  "{@about_section()}\n{@about_lift()}\n{caution}\n"
}

fn Report.about_section(self) -> Text {
  claim result.starts_with(
    if @fit.is_close() { "Wing section" } else { "No circle gives a close enough shape." }
  )
  claim result.contains(@size_table())

  section = @fit.section
  heading = if @fit.is_close() {
    "Wing section"
  } else {
    "No circle gives a close enough shape.\nThe nearest wing section found"
  }

  center = section.circle.center
  """
    {heading}, with a chord of {figures.length(@chord)}

    {@size_table()}
    It's mapped from the circle with center ({fixed(center.re, 5)}, {fixed(center.im, 5)}) and radius {fixed(section.circle.radius(), 5)}.
    Every point mapped back to within {fixed(joukowski.return_tolerance, 6)} of where it started on that circle.

    """
}

fn Report.size_table(self) -> Text {
  // The "Found" column has the measurements of the section that's offered.
  claim any unicode.format_table(rows, _) returned formatted {
    result == formatted
      and rows is [[_, _, "Found", _], ["Thickness", _, thickness, _], ["Camber", _, camber, _]]
      and thickness == percent(@fit.section.shape().thickness)
      and camber == percent(@fit.section.shape().camber)
  }

  Fit { wanted, found, .. } = @fit
  unicode.format_table(
    [
      ["", "Asked for", "Found", "On the rib"],
      @size_cells("Thickness", wanted.thickness, found.thickness),
      @size_cells("Camber", wanted.camber, found.camber),
    ],
    [:left, :right, :right, :right],
  )
}

fn Report.size_cells(self, name: Str, wanted: F64, found: F64) -> List<Text> {
  [
    name,
    percent(wanted),
    percent(found),
    "{fixed(to_millimeters(found * F64(@chord.units)), 2)} mm",
  ]
}

fn Report.about_lift(self) -> Text {
  claim result.contains(@lift_table())
  claim if @flight is some(flight) { result.contains(@about_flight(flight)) }

  basis = if @tip_chord == @chord {
    ""
  } else {
    ", for the mean chord of {figures.length(@mean_chord())}"
  }

  flight_lines = if @flight is some(flight) { "{@about_flight(flight)}\n" } else { "" }
  var text = """
    Ideal lift at {@speed} m/s, at sea level{basis}

    {@lift_table()}
    {flight_lines}Lift is the total of the surface pressure. It's only shown where its coefficient is
    within {lift.tolerance} of the one from circulation.

    """
  if not @withholds_nothing() {
    text += "Where it's withheld, the two disagree. A very thin section's nose is too sharp for\n"
    text += "its pressure to be added up, so try a thicker one.\n"
  }

  text
}

fn Report.lift_table(self) -> Text {
  // Below the headings, there's a row for each lift, in order, and no other.
  claim any unicode.format_table(rows, _) returned formatted {
    result == formatted
      and rows.size == @lifts.size + 1
      and every at, each_lift in @lifts { @is_row_for(rows[at + 1], each_lift) }
  }

  var cells: List<List<Text>> = [
    ["Angle (degrees)", "Lift coefficient", "Newtons per meter of span"],
  ]
  for each_lift in @lifts { cells.push(@lift_cells(each_lift)) }
  unicode.format_table(cells, [:right, :right, :right])
}

// The row has the lift's own angle. Its figures come from the coefficient that passed the check,
// and if none did, it has no figures at all.
spec fn Report.is_row_for(self, row: [Text], shown: Lift) -> Bool {
  row.size == 3
    and row[0] == "{shown.angle}"
    and if shown.coefficient() is some(coefficient) {
      row[1] == fixed(coefficient, 3) and row[2] == fixed(@newtons(coefficient), 2)
    } else {
      row[1] == "withheld" and row[2] == "withheld"
    }
}

fn Report.lift_cells(self, shown: Lift) -> List<Text> {
  claim @is_row_for(result, shown)

  angle = "{shown.angle}"
  coefficient = shown.coefficient() else return [angle, "withheld", "withheld"]
  [angle, fixed(coefficient, 3), fixed(@newtons(coefficient), 2)]
}

fn Report.about_flight(self, flight: Flight) -> Text {
  claim result.contains("lift coefficient of {fixed(@coefficient_for(flight.glider), 3)}.")
  claim match flight.attack {
    :at(angle) => result.ends_with("gives that at {fixed(angle, 1)} degrees.\n")
    :past_stall => result.contains("gives less than that even at")
    :past_negative_stall => result.contains("gives more than that even at")
    :withheld => result.ends_with("withheld, as pressure and circulation disagree.\n")
  }

  Glider { weight, span } = flight.glider
  needed = fixed(@coefficient_for(flight.glider), 3)
  verdict = match flight.attack {
    :at(angle) => "The section gives that at {fixed(angle, 1)} degrees."
    :past_stall => "The section gives less than that even at {lift.stall_angle} degrees."
    :past_negative_stall => "The section gives more than that even at {-lift.stall_angle} degrees."
    :withheld => "The angle is withheld, as pressure and circulation disagree."
  }

  """
    Carrying {figures.exact(weight)} g on a span of {figures.length(span)} takes a lift coefficient of {needed}.
    {verdict}

    """
}

// The coefficient at which the table's newtons would carry the glider.
pub fn Report.coefficient_for(self, carried: Glider) -> F64 {
  carried.newtons_per_meter() / @newtons(1.0)
}

fn Report.mean_chord(self) -> Chord { rib_set.mean_chord(@chord, @tip_chord) }

// For each meter of span.
fn Report.newtons(self, coefficient: F64) -> F64 {
  coefficient * 0.5 * air_density * @speed * @speed * to_meters(@mean_chord())
}

pub fn Report.rib_table(self, ribs: [CutRib]) -> Text {
  var cells: List<List<Text>> = [["Rib", "Chord (mm)", "Thickness (mm)", "Nose (mm)", "Tail (mm)"]]
  for at, cut in ribs { cells.push(@rib_cells(at + 1, cut)) }
  unicode.format_table(cells, [:right, :right, :right, :right, :right])
}

fn Report.rib_cells(self, number: Int, cut: CutRib) -> List<Text> {
  chord = cut.whole.chord
  [
    "{number}",
    figures.exact(chord),
    fixed(to_millimeters(@fit.found.thickness * F64(chord.units)), 1),
    fixed(to_millimeters(F64(cut.nose_height())), 1),
    fixed(to_millimeters(F64(cut.tail_height())), 1),
  ]
}
