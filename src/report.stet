// The text that's printed: the section that was found, and its table of lift.
import unicode
import ./figures { fixed, percent }
import ./joukowski
import ./lift { Degrees, Lift }
import ./rib { Chord }
import ./search { Fit }

// In meters per second. Much faster than this, air is squeezed enough for the theory to be wrong.
pub type Speed = F64 where 0.0 < it <= 100.0, "has to be above 0 and at most 100 meters per second"

pub data Row { angle: Degrees, lift: Lift }

pub data Report { fit: Fit, chord: Chord, speed: Speed, rows: List<Row> }

const air_density = 1.225  // kg per cubic meter, at sea level and 15 C

const caution = """
  These figures are for ideal flow, which leaves out drag and stall. A real wing has
  drag and lifts less than this, more so if it's small and slow or has short wings.
  It also stalls, often at about 10 degrees, where this table just keeps rising.
  """

pub fn Report.has_all_lift(self) -> Bool { @rows.all(row => row.lift.coefficient() is not none) }

pub fn Report.text(self) -> Text { "{@about_section()}\n{@about_lift()}\n{caution}\n" }

fn Report.about_section(self) -> Text {
  Fit { wanted, found, section } = @fit
  heading = if @fit.is_close() {
    "Wing section"
  } else {
    "No circle gives a close enough shape.\nThe nearest wing section found"
  }

  sizes = unicode.format_table(
    [
      ["", "Asked for", "Found", "On the rib"],
      @size_cells("Thickness", wanted.thickness, found.thickness),
      @size_cells("Camber", wanted.camber, found.camber),
    ],
    [:left, :right, :right, :right],
  )
  center = section.circle.center
  """
    {heading}, with a chord of {figures.length(@chord)}

    {sizes}
    It's mapped from the circle with center ({fixed(center.re, 5)}, {fixed(center.im, 5)}) and radius {fixed(section.circle.radius(), 5)}.
    Every point mapped back to within {fixed(joukowski.return_tolerance, 6)} of where it started on that circle.

    """
}

fn Report.size_cells(self, name: Str, wanted: F64, found: F64) -> List<Text> {
  [name, percent(wanted), percent(found), "{fixed(found * F64(@chord.units) / 1000.0, 2)} mm"]
}

fn Report.about_lift(self) -> Text {
  var cells: List<List<Text>> = [
    ["Angle (degrees)", "Lift coefficient", "Newtons per meter of span"],
  ]
  for row in @rows { cells.push(@lift_cells(row)) }
  var text = """
    Ideal lift at {@speed} m/s, at sea level

    {unicode.format_table(cells, [:right, :right, :right])}
    Lift is the total of the surface pressure. It's only shown where its coefficient is
    within {lift.tolerance} of the one from circulation.

    """
  if not @has_all_lift() {
    text += "Where it's withheld, the two disagree. A very thin section's nose is too sharp for\n"
    text += "its pressure to be added up, so try a thicker one.\n"
  }

  text
}

fn Report.lift_cells(self, row: Row) -> List<Text> {
  angle = "{row.angle}"
  coefficient = row.lift.coefficient() else return [angle, "withheld", "withheld"]
  chord_in_meters = F64(@chord.units) / 1e6
  newtons = coefficient * 0.5 * air_density * @speed * @speed * chord_in_meters
  [angle, fixed(coefficient, 3), fixed(newtons, 2)]
}
