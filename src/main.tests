// What the tests in command/ share. They run the real main, and the real C library, on a simulated
// machine, and have a file for each subject.
import math { pi }
import server/scenarios { read_file }

pub fn with_tool(scene: fn()) { scenarios.run(main, autostart: false, scene) }

pub fn saved(path: Str) -> Text { read_file(path) else panic("there's no such file") }

pub const not_close = "No circle gives a close enough shape.\nThe nearest wing section found"
pub const caution = "ideal flow, which leaves out drag and stall"

const about_lift = """
  Lift is the total of the surface pressure. It's only shown where its coefficient is
  within 0.0005 of the one from circulation.
  """

const about_withholding = """
  Where it's withheld, the two disagree. A very thin section's nose is too sharp for
  its pressure to be added up, so try a thicker one.
  """

const about_ideal_flow = """
  These figures are for ideal flow, which leaves out drag and stall. A real wing has
  drag and lifts less than this, more so if it's small and slow or has short wings.
  It also stalls, often at about 10 degrees, where this table just keeps rising.
  """

// The parts in which one report differs from another, as far as the end of its small print.
pub data ExpectedReport {
  heading: Text = "Wing section",
  chord: Text,
  sizes: Text,
  circle: Text,
  conditions: Text = "10 m/s, at sea level",
  lift_rows: List<Text>,
  flight: Text? = none,
  withholds: Bool = false,
}

pub fn ExpectedReport.text(self) -> Text {
  flight = if @flight is some(lines) { "{lines}\n\n" } else { "" }
  withholding = if @withholds { "\n{about_withholding}" } else { "" }
  """
    {@heading}, with a chord of {@chord} mm

    {@sizes}

    It's mapped from the circle with center {@circle}.
    Every point mapped back to within 0.000001 of where it started on that circle.

    Ideal lift at {@conditions}

    Angle (degrees)  Lift coefficient  Newtons per meter of span
    {@lift_rows.join("\n")}

    {flight}{about_lift}{withholding}

    {about_ideal_flow}

    """
}

// The report, then any table of ribs, and then the line that says what was saved.
pub fn ExpectedReport.and_saved(self, template: Str, rib_rows: [Text] = []) -> Text {
  table = if rib_rows.is_empty() { "" } else { "{rib_heading}\n{rib_rows.join("\n")}\n\n" }
  "{@text()}\n{table}The template is in {template} paper. Print it at actual size.\n"
}

pub const rib_heading = "Rib  Chord (mm)  Thickness (mm)  Nose (mm)  Tail (mm)"
pub const on_one_sheet = "rib.pdf, on 1 sheet of A4"

// For -t 12 -c 4 --chord 180.
pub const usual_report = ExpectedReport {
  chord: "180",
  sizes: """
               Asked for   Found  On the rib
    Thickness     12.00%  12.00%    21.60 mm
    Camber         4.00%   4.00%     7.20 mm
    """,
  circle: "(-0.10146, 0.08964) and radius 1.10510",
  lift_rows: [
    "             -4             0.069                       0.76",
    "             -2             0.309                       3.41",
    "              0             0.549                       6.05",
    "              2             0.788                       8.69",
    "              4             1.026                      11.31",
    "              6             1.263                      13.93",
    "              8             1.499                      16.52",
    "             10             1.732                      19.10",
  ],
}

// For -t 0 -c 4 --chord 180 -a 0 -a 5.
pub const plate_report = ExpectedReport {
  chord: "180",
  sizes: """
               Asked for  Found  On the rib
    Thickness      0.00%  0.00%     0.00 mm
    Camber         4.00%  4.00%     7.20 mm
    """,
  circle: "(-0.00001, 0.08000) and radius 1.00320",
  lift_rows: [
    "              0             0.503                       5.54",
    "              5          withheld                   withheld",
  ],
  withholds: true,
}

// The cells of the lift table's line for an angle.
pub fn lift_row(output: Str, angle: Str) -> Text {
  line = output.lines().first_where(each_line => each_line.trim().starts_with("{angle}  "))
    else panic("the table has no such angle")
  line.words().list().join(" ")
}

pub type Permille = Int where 0 <= it <= 300

// Past about 500, no circle gives the camber.
pub type SignedPermille = Int where -600 <= it <= 600

// The lift that circulation gives, by the textbook's formula and with no help from src/lift.stet.
pub fn textbook_lift(found: Section, angle: Degrees) -> F64 {
  center = found.circle.center
  zero_lift = (-center.im).atan2(1.0 - center.re) - found.chord.im.atan2(found.chord.re)
  radius = center.im.hypot(1.0 - center.re)
  8.0 * pi * radius * (angle.to_radians() - zero_lift).sin() / found.chord.re.hypot(found.chord.im)
}

pub fn number(word: Str) -> F64 { word.to_float() else panic("that isn't a number") }
