// These tests run the real main, and the real C library, on a simulated machine.
import math { pi }
import server/scenarios { CommandResult, read_file, run_command, write_file }

pub fn with_tool(scene: fn()) { scenarios.run(main, autostart: false, scene) }

pub fn saved(path: Str) -> Text { read_file(path) else panic("there's no such file") }

pub const not_close = "No circle gives a close enough shape.\nThe nearest wing section found"
pub const caution = "ideal flow, which leaves out drag and stall"

const small_print = """
  Lift is the total of the surface pressure. It's only shown where its coefficient is
  within 0.0005 of the one from circulation.

  These figures are for ideal flow, which leaves out drag and stall. A real wing has
  drag and lifts less than this, more so if it's small and slow or has short wings.
  It also stalls, often at about 10 degrees, where this table just keeps rising.
  """

// The parts in which one report differs from another, as far as the end of its small print.
pub data ExpectedReport {
  heading: Text = "Wing section",
  chord: Text,
  sizes: Text,
  circle: Text,
  conditions: Text = "10 m/s, at sea level",
  lift_rows: List<Text>,
}

pub fn ExpectedReport.text(self) -> Text {
  """
    {@heading}, with a chord of {@chord} mm

    {@sizes}

    It's mapped from the circle with center {@circle}.
    Every point mapped back to within 0.000001 of where it started on that circle.

    Ideal lift at {@conditions}

    Angle (degrees)  Lift coefficient  Newtons per meter of span
    {@lift_rows.join("\n")}

    {small_print}

    """
}

// The report, then any table of ribs, and then the line that says what was saved.
pub fn ExpectedReport.and_saved(self, template: Str, rib_rows: [Text] = []) -> Text {
  table = if rib_rows.is_empty() { "" } else { "{rib_heading}\n{rib_rows.join("\n")}\n\n" }
  "{@text()}\n{table}The template is in {template} paper. Print it at actual size.\n"
}

pub const rib_heading = "Rib  Chord (mm)  Thickness (mm)  Nose (mm)  Tail (mm)"
pub const on_one_sheet = "rib.pdf, on 1 sheet of A4"

// For -t 12 -c 4 --chord 180.
pub const usual_report = ExpectedReport {
  chord: "180",
  sizes: """
               Asked for   Found  On the rib
    Thickness     12.00%  12.00%    21.60 mm
    Camber         4.00%   4.00%     7.20 mm
    """,
  circle: "(-0.10146, 0.08964) and radius 1.10510",
  lift_rows: [
    "             -4             0.069                       0.76",
    "             -2             0.309                       3.41",
    "              0             0.549                       6.05",
    "              2             0.788                       8.69",
    "              4             1.026                      11.31",
    "              6             1.263                      13.93",
    "              8             1.499                      16.52",
    "             10             1.732                      19.10",
  ],
}

// The cells of the lift table's line for an angle.
pub fn lift_row(output: Str, angle: Str) -> Text {
  line = output.lines().first_where(each_line => each_line.trim().starts_with("{angle}  "))
    else panic("the table has no such angle")
  line.words().list().join(" ")
}

pub type Permille = Int where 0 <= it <= 300

// Past about 500, no circle gives the camber.
pub type SignedPermille = Int where -600 <= it <= 600

// The lift that circulation gives, by the textbook's formula and with no help from src/lift.stet.
pub fn textbook_lift(found: Section, angle: Degrees) -> F64 {
  center = found.circle.center
  zero_lift = (-center.im).atan2(1.0 - center.re) - found.chord.im.atan2(found.chord.re)
  radius = center.im.hypot(1.0 - center.re)
  8.0 * pi * radius * (angle.to_radians() - zero_lift).sin() / found.chord.re.hypot(found.chord.im)
}

pub fn number(word: Str) -> F64 { word.to_float() else panic("that isn't a number") }

test "a number that's out of range is refused" with scenarios {
  (arguments, problem) = each(
    ("-t -1 -c 4 --chord 180", "--thickness: has to be from 0 to 100 percent"),
    ("-t nan -c 4 --chord 180", "--thickness has to be a number, such as 0.5 or 1e-8"),
    ("-t 12 -c 101 --chord 180", "--camber: has to be from -100 to 100 percent"),
    ("-t 12 -c 4 --chord 0.18", "--chord: has to be from 1 to 10000 millimeters"),
    ("-t 12 -c 4 --chord 180.0001", "--chord has to be a number with at most 3 decimal places"),
    ("-t 12 -c 4 --chord 180 -a 91", "--angle: has to be from -90 to 90 degrees"),
    ("-t 12 -c 4 --chord 180 --speed 0", "--speed: has to be from 0.1 to 100 meters per second"),
    ("-t 12 -c 4", "--chord is needed"),
    ("-t 12 -c 4 --chord 180 --tip-chord 120", "--tip-chord needs --ribs"),
    ("-t 12 -c 4 --chord 180 --ribs 1", "--ribs: has to be from 2 to 50"),
    ("-t 12 -c 4 --chord 180 --ribs 51", "--ribs: has to be from 2 to 50"),
    (
      "-t 12 -c 4 --chord 1000.001 --ribs 2",
      "with --ribs, --chord has to be from 1 to 1000 millimeters",
    ),
    (
      "-t 12 -c 4 --chord 180 --ribs 2 --tip-chord 1000.001",
      "--tip-chord: has to be from 1 to 1000 millimeters",
    ),
    (
      "-t 12 -c 4 --chord 180 --ribs 2 --tip-chord 0.999",
      "--tip-chord: has to be from 1 to 1000 millimeters",
    ),
    (
      "-t 12 -c 4 --chord 180 --leading-edge 0",
      "--leading-edge: has to be above 0 and at most 100 millimeters",
    ),
    (
      "-t 12 -c 4 --chord 180 --trailing-edge 100.001",
      "--trailing-edge: has to be above 0 and at most 100 millimeters",
    ),
    (
      "-t 12 -c 4 --chord 180 --trailing-edge 5.0001",
      "--trailing-edge has to be a number with at most 3 decimal places",
    ),
    ("-t 12 -c 4 --chord 180 --weight 500", "--weight needs --span"),
    ("-t 12 -c 4 --chord 180 --span 1200", "--span needs --weight"),
    (
      "-t 12 -c 4 --chord 180 --weight 0.999 --span 1200",
      "--weight: has to be from 1 to 100000 grams",
    ),
    (
      "-t 12 -c 4 --chord 180 --weight 100000.001 --span 1200",
      "--weight: has to be from 1 to 100000 grams",
    ),
    (
      "-t 12 -c 4 --chord 180 --weight 500.0001 --span 1200",
      "--weight has to be a number with at most 3 decimal places",
    ),
    (
      "-t 12 -c 4 --chord 180 --weight 500 --span 0.999",
      "--span: has to be from 1 to 100000 millimeters",
    ),
    (
      "-t 12 -c 4 --chord 180 --weight 500 --span 100000.001",
      "--span: has to be from 1 to 100000 millimeters",
    ),
    (
      "-t 12 -c 4 --chord 180 --weight 500 --span 1200.0001",
      "--span has to be a number with at most 3 decimal places",
    ),
  )
  with_tool(() => {
    expect run_command(arguments)
      == CommandResult { exit_code: 2, stderr: "wing: {problem} (see --help)\n" }
  })
}

const end_of_caution = "where this table just keeps rising.\n"

test "cut ends add a table of their heights, and change nothing else in the report" with scenarios {
  with_tool(() => {
    plain = run_command("-t 12 -c 4 --chord 225").stdout
    table = "{rib_heading}\n  1         225            27.0       13.0        2.8\n"
    expect run_command("-t 12 -c 4 --chord 225 --leading-edge 6 --trailing-edge 24")
      == CommandResult { stdout: plain.replace("The template is", "{table}\nThe template is") }
    expect saved("rib.pdf").contains("\n201.000 ")
  })
}

test "ends that leave under 1 mm are refused, and the older template stays" with scenarios {
  with_tool(() => {
    write_file("rib.pdf", "an older template")
    outcome = run_command("-t 12 -c 4 --chord 50 --leading-edge 20 --trailing-edge 29.001")
    expect outcome.exit_code == 6 and outcome.stdout.ends_with(end_of_caution)
    expect outcome.stderr
      == "wing: rib 1, with a chord of 50 mm, would have less than 1 mm of wood between its two "
        + "ends as cut. No template was written.\n"
    expect saved("rib.pdf") == "an older template"
  })
}

test "exit code 1 comes before 6, and 6 before 4, and an accepted shape has to fit" with scenarios {
  (arguments, exit_code) = each(
    ("-t 40 -c 60 --chord 100 -a 0 --trailing-edge 10", 1),
    ("-t 40 -c 60 --chord 100 -a 0 --trailing-edge 100", 1),
    ("-t 40 -c 60 --chord 100 -a 0 --trailing-edge 100 --accept-nearest", 6),
    ("-t 0 -c 4 --chord 100 -a 5 --trailing-edge 100", 6),
    ("-t 0 -c 4 --chord 100 -a 5 --trailing-edge 10", 4),
  )
  with_tool(() => {
    outcome = run_command(arguments)
    expect outcome.exit_code == u8(exit_code)
    expect outcome.stdout.contains(rib_heading) == (exit_code == 4)
    expect (read_file("rib.pdf") is not none) == (exit_code == 4)
  })
}

const symmetric_report = ExpectedReport {
  chord: "200",
  sizes: """
               Asked for   Found  On the rib
    Thickness     10.00%  10.00%    20.00 mm
    Camber         0.00%   0.00%     0.00 mm
    """,
  circle: "(-0.08354, 0.00000) and radius 1.08354",
  lift_rows: ["              4             0.472                       5.78"],
}

test "two spars that are 1 mm apart are drawn, and two that are nearer aren't" with scenarios {
  start = "-t 10 -c 0 --chord 200 --trailing-edge 20 --spar top,25,5,3 -a 4"
  rib_rows: List<Text> = ["  1         200            20.0        0.0        1.9"]
  with_tool(() => {
    expect run_command("{start} --spar top,28,5.002,3") == CommandResult {
      exit_code: 6,
      stdout: symmetric_report.text(),
      stderr: "wing: rib 1, with a chord of 200 mm, would have less than 1 mm of wood between the "
        + "notches for --spar top,25,5,3 and --spar top,28,5.002,3. No template was written.\n",
    }

    expect read_file("rib.pdf") is none
    expect run_command("{start} --spar top,28,5,3")
      == CommandResult { stdout: symmetric_report.and_saved(on_one_sheet, rib_rows) }
  })
}

test "the message says what doesn't fit" with scenarios {
  (spar, place) = each(
    ("top,0,5,3", "between its nose and the notch for --spar top,0,5,3."),
    ("bottom,99.5,0.5,3", "between its tail and the notch for --spar bottom,99.5,0.5,3."),
    ("top,25,5,19.5", "floor of the notch for --spar top,25,5,19.5 and the opposite surface."),
  )
  with_tool(() => {
    outcome = run_command("-t 10 -c 0 --chord 200 -a 4 --spar {spar}")
    expect outcome.exit_code == 6 and outcome.stderr.contains(place)
  })
}

test "a malformed spar is refused, with an example" with scenarios {
  with_tool(() => {
    outcome = run_command("-t 10 -c 0 --chord 200 --spar top,25,5,3 --spar top,25,5")
    expect outcome.exit_code == 2 and outcome.stdout == ""
    expect outcome.stderr.starts_with("wing: --spar has to be like top,25,5,3: top or bottom,")
  })
}

test "a tapered set's report" with scenarios {
  expected = ExpectedReport {
    ..usual_report,
    conditions: "10 m/s, at sea level, for the mean chord of 150 mm",
    lift_rows: [
      "              0             0.549                       5.04",
      "              4             1.026                       9.43",
    ],
  }

  rib_rows: List<Text> = [
    "  1         180            21.6        0.0        0.0",
    "  2         150            18.0        0.0        0.0",
    "  3         120            14.4        0.0        0.0",
  ]
  arguments = "-t 12 -c 4 --chord 180 --tip-chord 120 --ribs 3 -a 0 -a 4"
  with_tool(() => {
    expect run_command(arguments)
      == CommandResult { stdout: expected.and_saved(on_one_sheet, rib_rows) }
    expect saved("rib.pdf").count(" mm chord) Tj") == 3
  })
}

test "a set with strips and spars" with scenarios {
  expected = ExpectedReport {
    ..usual_report,
    chord: "225",
    sizes: """
                 Asked for   Found  On the rib
      Thickness     12.00%  12.00%    27.00 mm
      Camber         4.00%   4.00%     9.00 mm
      """,
    conditions: "8 m/s, at sea level, for the mean chord of 180 mm",
    lift_rows: [
      "              0             0.549                       3.87",
      "              4             1.026                       7.24",
    ],
  }

  rib_rows: List<Text> = [
    "  1         225            27.0       13.0        2.8",
    "  2         210            25.2       12.6        2.9",
    "  3         195            23.4       12.1        3.0",
    "  4         180            21.6       11.5        3.1",
    "  5         165            19.8       11.0        3.2",
    "  6         150            18.0       10.4        3.3",
    "  7         135            16.2        9.8        3.5",
  ]
  arguments = "-t 12 -c 4 --chord 225 --tip-chord 135 --ribs 7 --leading-edge 6 --trailing-edge 24 "
    + "--spar top,25,5,3 --spar bottom,25,5,3 -a 0 -a 4 --speed 8 --paper letter -o panel.pdf"
  with_tool(() => {
    expect run_command(arguments)
      == CommandResult { stdout: expected.and_saved("panel.pdf, on 2 sheets of Letter", rib_rows) }
    expect saved("panel.pdf").count(" mm chord) Tj") == 7
  })
}

test "a tip may be larger, and half a micrometer rounds up" with scenarios {
  expected = ExpectedReport {
    chord: "100",
    sizes: """
                 Asked for   Found  On the rib
      Thickness     10.00%  10.00%    10.00 mm
      Camber         2.00%   2.00%     2.00 mm
      """,
    circle: "(-0.08342, 0.04386) and radius 1.08431",
    conditions: "10 m/s, at sea level, for the mean chord of 125.001 mm",
    lift_rows: ["              4             0.742                       5.68"],
  }

  rib_rows: List<Text> = [
    "  1         100            10.0        0.0        0.0",
    "  2     125.001            12.5        0.0        0.0",
    "  3     150.001            15.0        0.0        0.0",
  ]
  arguments = "-t 10 -c 2 --chord 100 --tip-chord 150.001 --ribs 3 -a 4"
  with_tool(() => {
    expect run_command(arguments)
      == CommandResult { stdout: expected.and_saved(on_one_sheet, rib_rows) }
    expect saved("rib.pdf").count(" mm chord) Tj") == 3
  })
}

test "a set is refused at the first rib that's too thin for its spars" with scenarios {
  expected = ExpectedReport {
    chord: "200",
    sizes: """
                 Asked for  Found  On the rib
      Thickness      9.00%  9.00%    18.00 mm
      Camber         3.00%  3.00%     6.00 mm
      """,
    circle: "(-0.07432, 0.06509) and radius 1.07629",
    conditions: "10 m/s, at sea level, for the mean chord of 140 mm",
    lift_rows: ["              4             0.871                       7.47"],
  }

  arguments =
    "-t 9 -c 3 --chord 200 --tip-chord 80 --ribs 5 " + "--spar top,30,5,5 --spar bottom,30,5,5 -a 4"
  with_tool(() => {
    outcome = run_command(arguments)
    expect outcome.exit_code == 6 and outcome.stdout == expected.text()
    expect outcome.stderr.contains("rib 4")
    expect read_file("rib.pdf") is none
  })
}

test "a set with one chord has no mean chord" with scenarios {
  with_tool(() => {
    output = run_command("-t 12 -c 4 --chord 180 --ribs 2 {each("", "--tip-chord 180.000")}").stdout
    expect output.contains("at sea level\n") and lift_row(output, "4") == "4 1.026 11.31"
    expect output.count("         180            21.6        0.0        0.0\n") == 2
  })
}

// Weight and span add their two lines below the table of lift, and change nothing else at all.
fn check_flight(arguments: Str, weight_and_span: Str, carrying: Str, verdict: Str) {
  write_file("rib.pdf", "an older template")
  without = run_command(arguments)
  drawn = saved("rib.pdf")

  write_file("rib.pdf", "an older template")
  lines = "\n\nCarrying {carrying}\nThe section gives {verdict}\n\nLift is the total"
  expected = without.stdout.replace("\n\nLift is the total", lines)
  expect expected != without.stdout
  expect run_command("{arguments} {weight_and_span}")
    == CommandResult { ..without, stdout: expected }
  expect saved("rib.pdf") == drawn
}

test "a glider's coefficient and angle are right below the table of lift" with scenarios {
  with_tool(
    () => check_flight(
      "-t 12 -c 4 --chord 180",
      "--weight 500 --span 1200",
      "500 g on a span of 1200 mm takes a lift coefficient of 0.371.",
      "that at -1.5 degrees.",
    )
  )
}

test "a tapered wing carries its glider on the mean chord" with scenarios {
  with_tool(
    () => check_flight(
      "-t 12 -c 4 --chord 225 --tip-chord 135 --ribs 3 --trailing-edge 24 --speed 7 -a 0",
      "--weight 820 --span 1800",
      "820 g on a span of 1800 mm takes a lift coefficient of 0.827.",
      "that at 2.3 degrees.",
    )
  )
}

test "weight and span are written without trailing zeros" with scenarios {
  with_tool(
    () => check_flight(
      "-t 10 -c -2 --chord 120 --speed 5.5 -a 0 -a 4",
      "--weight 63.750 --span 762.25",
      "63.75 g on a span of 762.25 mm takes a lift coefficient of 0.369.",
      "that at 5.4 degrees.",
    )
  )
}

test "an angle that's just under zero has no minus sign" with scenarios {
  with_tool(
    () => check_flight(
      "-t 12 -c 4 --chord 180 -a 4",
      "--weight 921 --span 1500",
      "921 g on a span of 1500 mm takes a lift coefficient of 0.546.",
      "that at 0.0 degrees.",
    )
  )
}

test "there's no angle past the stall, even if the table goes that far" with scenarios {
  with_tool(
    () => check_flight(
      "-t 9 -c 3 --chord 150 --speed 6 -a 12",
      "--weight 650 --span 1200",
      "650 g on a span of 1200 mm takes a lift coefficient of 1.607.",
      "less than that even at 10 degrees.",
    )
  )
}

test "the angle is given even if the ribs are refused" with scenarios {
  with_tool(
    () => check_flight(
      "-t 9 -c 3 --chord 200 --tip-chord 80 --ribs 5 --spar top,30,5,5 --spar bottom,30,5,5 -a 4",
      "--weight 350 --span 1400",
      "350 g on a span of 1400 mm takes a lift coefficient of 0.286.",
      "that at -1.0 degrees.",
    )
  )
}

test "the help has weight and span" with scenarios {
  with_tool(() => {
    help = run_command("--help").stdout
    expect help.contains("--weight GRAMS") and help.contains("--span MM")
  })
}

test "an angle is withheld where its lift would be, though the table's rows agree" with scenarios {
  with_tool(() => {
    expect lift_row(run_command("-t 0 -c 4 --chord 180 -a 5").stdout, "5") == "5 withheld withheld"

    // By circulation alone, this would take 5 degrees.
    outcome = run_command("-t 0 -c 4 --chord 180 -a 0 --weight 1178 --span 1000")
    expect outcome.exit_code == 4
    expect outcome.stderr == "wing: lift is withheld where pressure and circulation disagree\n"
    expect lift_row(outcome.stdout, "0") == "0 0.503 5.54"
    expect outcome.stdout.contains(
      "of 1.048.\nThe angle is withheld, as pressure and circulation disagree.\n\nLift is"
    )
    expect outcome.stdout.contains("Where it's withheld")
    expect read_file("rib.pdf") is not none
  })
}

test "a glider that's far too heavy for a thin section is told so, with no error" with scenarios {
  with_tool(() => {
    check_flight(
      "-t 0 -c 4 --chord 180 -a 0",
      "--weight 5000 --span 1000",
      "5000 g on a span of 1000 mm takes a lift coefficient of 4.449.",
      "less than that even at 10 degrees.",
    )
  })
}

// 1,946 g takes 9.99 degrees, and 1,948 g takes 10.01.
test "the limit of 10 degrees is applied before the angle is rounded" with scenarios {
  (weight, coefficient, verdict) = each(
    (1946, "1.732", "that at 10.0 degrees."),
    (1948, "1.733", "less than that even at 10 degrees."),
  )
  with_tool(() => {
    check_flight(
      "-t 12 -c 4 --chord 180 -a 0",
      "--weight {weight} --span 1000",
      "{weight} g on a span of 1000 mm takes a lift coefficient of {coefficient}.",
      verdict,
    )
  })
}

test "the angle is the nearest section's if that's the one in the report" with scenarios {
  (weight, coefficient, verdict) = each(
    (7500, "5.561", "that at -1.8 degrees."),
    (500, "0.371", "more than that even at -10 degrees."),
  )
  with_tool(() => {
    check_flight(
      "-t 40 -c 60 --chord 180 -a 0 {each("", "--accept-nearest")}",
      "--weight {weight} --span 1200",
      "{weight} g on a span of 1200 mm takes a lift coefficient of {coefficient}.",
      verdict,
    )
  })
}

test "the lightest load and the heaviest both have an answer" with scenarios {
  with_tool(() => {
    check_flight(
      "-t 12 -c 0 --chord 1000 -a 0 --speed 100",
      "--weight 1 --span 100000",
      "1 g on a span of 100000 mm takes a lift coefficient of 0.000.",
      "that at 0.0 degrees.",
    )
    check_flight(
      "-t 12 -c 0 --chord 1 -a 0 --speed 0.1",
      "--weight 100000 --span 1",
      "100000 g on a span of 1 mm takes a lift coefficient of 160163265306.122.",
      "less than that even at 10 degrees.",
    )
  })
}

// These are a real glider's, so that most of them have an angle.
type ModelGrams = Int where 1 <= it <= 3_000

type ModelSpan = Int where 500 <= it <= 4_000
type ModelChord = Int where 80 <= it <= 400
type ModelSpeed = F64 where 4.0 <= it <= 30.0

test "the printed angle carries the glider, to a tenth of a degree" (
  thickness: Permille,
  camber: SignedPermille,
  grams: ModelGrams,
  span: ModelSpan,
  root: ModelChord,
  tip: ModelChord,
  speed: ModelSpeed,
) with scenarios {
  set_time_limit(120s)  // Each input is searched for twice.
  with_tool(() => {
    percents = (F64(thickness) / 10.0, F64(camber) / 10.0)
    found =
      search.nearest(Shape { thickness: percents.0 / 100.0, camber: percents.1 / 100.0 }).section
    area = F64(root + tip) / 2000.0 * F64(span) / 1000.0
    needed = F64(grams) / 1000.0 * 9.81 / (0.5 * 1.225 * speed * speed * area)

    output = run_command(
      "-t {percents.0} -c {percents.1} --chord {root} --tip-chord {tip} --ribs 2 --speed {speed} "
        + "-a 0 --weight {grams} --span {span}"
    ).stdout
    (_, some(rest)) = output.cut_text("takes a lift coefficient of ") else panic("there's no line")
    [coefficient, verdict, ..] = rest.lines() else panic("there are two lines")
    expect number(coefficient.trim_suffix(".")).is_near(needed, 0.0005 + 1e-9)
    check_verdict(verdict, found, needed)
  })
}

fn check_verdict(verdict: Str, found: Section, needed: F64) {
  if verdict.strip_prefix("The section gives that at ") is some(rest) {
    angle = number(rest.trim_suffix(" degrees."))
    expect textbook_lift(found, angle - 0.050001) < needed < textbook_lift(found, angle + 0.050001)
    expect textbook_lift(found, -10.0) <= needed <= textbook_lift(found, 10.0)
  } else if verdict == "The section gives less than that even at 10 degrees." {
    expect textbook_lift(found, 10.0) < needed
  } else if verdict == "The section gives more than that even at -10 degrees." {
    expect textbook_lift(found, -10.0) > needed
  } else {
    expect verdict == "The angle is withheld, as pressure and circulation disagree."

    // The textbook's lift is a sine wave, which two of its values settle.
    level = textbook_lift(found, 0.0)
    upright = textbook_lift(found, 90.0)
    angle = if needed > textbook_lift(found, 10.0) {
      10.0
    } else if needed < textbook_lift(found, -10.0) {
      -10.0
    } else {
      ((needed / level.hypot(upright)).asin() - level.atan2(upright)).to_degrees()
    }

    expect Wing.of(found).lift_at(angle).coefficient() is none
  }
}

test "a speed that no glider flies at is refused, with or without a weight" with scenarios {
  speed = each("1e-200", "0.099", "-1", "100.001")
  load = each("", " --weight 500 --span 1200")
  with_tool(() => {
    expect run_command("-t 12 -c 4 --chord 180 --speed {speed}{load}") == CommandResult {
      exit_code: 2,
      stderr: "wing: --speed: has to be from 0.1 to 100 meters per second (see --help)\n",
    }
  })
}

test "the slowest speed is allowed" with scenarios {
  with_tool(
    () => check_flight(
      "-t 12 -c 4 --chord 180 -a 0 --speed 0.1",
      "--weight 500 --span 1200",
      "500 g on a span of 1200 mm takes a lift coefficient of 3707.483.",
      "less than that even at 10 degrees.",
    )
  )
}

// 401 g takes -9.97 degrees, and 391 g takes -10.03.
test "there's no angle below -10 degrees, and that's judged before rounding" with scenarios {
  too_much = "more than that even at -10 degrees."
  (wing, weight, span, coefficient, verdict) = each(
    ("-c 15 --chord 180", 500, 1200, "0.371", too_much),
    ("-c 11 --chord 180", 401, 1200, "0.297", "that at -10.0 degrees."),
    ("-c 11 --chord 180", 391, 1200, "0.290", too_much),
    ("-c 14 --chord 225 --tip-chord 135 --ribs 3", 400, 1800, "0.198", too_much),
  )
  with_tool(() => {
    check_flight(
      "-t 12 {wing} -a 0",
      "--weight {weight} --span {span}",
      "{weight} g on a span of {span} mm takes a lift coefficient of {coefficient}.",
      verdict,
    )
  })
}

test "a thin, deeply curved plate's cut tail has its true height" with scenarios {
  (arguments, row) = each(
    ("-t 0.1 -c 49.5 --chord 10000 --trailing-edge 3", "1 10000 10.0 0.0 0.1"),
    ("-t 0.3 -c 49.8 --chord 1000 --trailing-edge 0.1", "1 1000 3.0 0.0 0.0"),
    ("-t 0 -c 40 --chord 10000 --trailing-edge 70", "1 10000 0.2 0.0 0.0"),
  )
  with_tool(() => {
    (_, some(table)) =
      run_command(arguments).stdout.cut_text("{rib_heading}\n") else panic("there's no table")
    expect table.lines()[0].words().list().join(" ") == row
    expect read_file("rib.pdf") is not none
  })
}
