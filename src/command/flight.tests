// The angle that carries a glider.
import server/scenarios { CommandResult, read_file, run_command, write_file }
import /src/lift { Wing }
import /src/main {
  ExpectedReport, Permille, SignedPermille, lift_row, number, on_one_sheet, plate_report, saved,
  textbook_lift, with_tool,
}
import /src/search
import /src/section { Section, Shape }

// Weight and span add their two lines below the table of lift, and change nothing else at all.
pub fn check_flight(arguments: Str, weight_and_span: Str, carrying: Str, verdict: Str) {
  write_file("rib.pdf", "an older template")
  without = run_command(arguments)
  drawn = saved("rib.pdf")

  write_file("rib.pdf", "an older template")
  lines = "\n\nCarrying {carrying}\nThe section gives {verdict}\n\nLift is the total"
  expected = without.stdout.replace("\n\nLift is the total", lines)
  expect expected != without.stdout
  expect run_command("{arguments} {weight_and_span}")
    == CommandResult { ..without, stdout: expected }
  expect saved("rib.pdf") == drawn
}

test "a glider's coefficient and angle are right below the table of lift" with scenarios {
  with_tool(
    () => check_flight(
      "-t 12 -c 4 --chord 180",
      "--weight 500 --span 1200",
      "500 g on a span of 1200 mm takes a lift coefficient of 0.371.",
      "that at -1.5 degrees.",
    )
  )
}

test "a tapered wing carries its glider on the mean chord" with scenarios {
  with_tool(
    () => check_flight(
      "-t 12 -c 4 --chord 225 --tip-chord 135 --ribs 3 --trailing-edge 24 --speed 7 -a 0",
      "--weight 820 --span 1800",
      "820 g on a span of 1800 mm takes a lift coefficient of 0.827.",
      "that at 2.3 degrees.",
    )
  )
}

test "weight and span are written without trailing zeros" with scenarios {
  with_tool(
    () => check_flight(
      "-t 10 -c -2 --chord 120 --speed 5.5 -a 0 -a 4",
      "--weight 63.750 --span 762.25",
      "63.75 g on a span of 762.25 mm takes a lift coefficient of 0.369.",
      "that at 5.4 degrees.",
    )
  )
}

test "an angle that's just under zero has no minus sign" with scenarios {
  with_tool(
    () => check_flight(
      "-t 12 -c 4 --chord 180 -a 4",
      "--weight 921 --span 1500",
      "921 g on a span of 1500 mm takes a lift coefficient of 0.546.",
      "that at 0.0 degrees.",
    )
  )
}

test "the angle is given even if the ribs are refused" with scenarios {
  with_tool(
    () => check_flight(
      "-t 9 -c 3 --chord 200 --tip-chord 80 --ribs 5 --spar top,30,5,5 --spar bottom,30,5,5 -a 4",
      "--weight 350 --span 1400",
      "350 g on a span of 1400 mm takes a lift coefficient of 0.286.",
      "that at -1.0 degrees.",
    )
  )
}

test "the angle is the nearest section's if that's the one in the report" with scenarios {
  (weight, coefficient, verdict) = each(
    (7500, "5.561", "that at -1.8 degrees."),
    (500, "0.371", "more than that even at -10 degrees."),
  )
  with_tool(() => {
    check_flight(
      "-t 40 -c 60 --chord 180 -a 0 {each("", "--accept-nearest")}",
      "--weight {weight} --span 1200",
      "{weight} g on a span of 1200 mm takes a lift coefficient of {coefficient}.",
      verdict,
    )
  })
}

test "the lightest load and the heaviest both have an answer" with scenarios {
  with_tool(() => {
    check_flight(
      "-t 12 -c 0 --chord 1000 -a 0 --speed 100",
      "--weight 1 --span 100000",
      "1 g on a span of 100000 mm takes a lift coefficient of 0.000.",
      "that at 0.0 degrees.",
    )
    check_flight(
      "-t 12 -c 0 --chord 1 -a 0 --speed 0.1",
      "--weight 100000 --span 1",
      "100000 g on a span of 1 mm takes a lift coefficient of 160163265306.122.",
      "less than that even at 10 degrees.",
    )
  })
}

test "there's no angle past the stall, even if the table goes that far" with scenarios {
  with_tool(
    () => check_flight(
      "-t 9 -c 3 --chord 150 --speed 6 -a 12",
      "--weight 650 --span 1200",
      "650 g on a span of 1200 mm takes a lift coefficient of 1.607.",
      "less than that even at 10 degrees.",
    )
  )
}

// 1,946 g takes 9.99 degrees, and 1,948 g takes 10.01.
test "the limit of 10 degrees is applied before the angle is rounded" with scenarios {
  (weight, coefficient, verdict) = each(
    (1946, "1.732", "that at 10.0 degrees."),
    (1948, "1.733", "less than that even at 10 degrees."),
  )
  with_tool(() => {
    check_flight(
      "-t 12 -c 4 --chord 180 -a 0",
      "--weight {weight} --span 1000",
      "{weight} g on a span of 1000 mm takes a lift coefficient of {coefficient}.",
      verdict,
    )
  })
}

// 401 g takes -9.97 degrees, and 391 g takes -10.03.
test "there's no angle below -10 degrees, and that's judged before rounding" with scenarios {
  too_much = "more than that even at -10 degrees."
  (wing, weight, span, coefficient, verdict) = each(
    ("-c 15 --chord 180", 500, 1200, "0.371", too_much),
    ("-c 11 --chord 180", 401, 1200, "0.297", "that at -10.0 degrees."),
    ("-c 11 --chord 180", 391, 1200, "0.290", too_much),
    ("-c 14 --chord 225 --tip-chord 135 --ribs 3", 400, 1800, "0.198", too_much),
  )
  with_tool(() => {
    check_flight(
      "-t 12 {wing} -a 0",
      "--weight {weight} --span {span}",
      "{weight} g on a span of {span} mm takes a lift coefficient of {coefficient}.",
      verdict,
    )
  })
}

test "a glider that's far too heavy for a thin section is told so, with no error" with scenarios {
  with_tool(() => {
    check_flight(
      "-t 0 -c 4 --chord 180 -a 0",
      "--weight 5000 --span 1000",
      "5000 g on a span of 1000 mm takes a lift coefficient of 4.449.",
      "less than that even at 10 degrees.",
    )
  })
}

test "an angle is withheld where its lift would be, though the table's rows agree" with scenarios {
  expected = ExpectedReport {
    ..plate_report,
    lift_rows: [plate_report.lift_rows[0]],
    flight: "Carrying 1178 g on a span of 1000 mm takes a lift coefficient of 1.048.\n"
      + "The angle is withheld, as pressure and circulation disagree.",
  }

  with_tool(() => {
    expect lift_row(run_command("-t 0 -c 4 --chord 180 -a 5").stdout, "5") == "5 withheld withheld"

    // By circulation alone, this would take 5 degrees.
    outcome = run_command("-t 0 -c 4 --chord 180 -a 0 --weight 1178 --span 1000")
    expect outcome.exit_code == 4
    expect outcome.stderr == "wing: lift is withheld where pressure and circulation disagree\n"
    expect outcome.stdout == expected.and_saved(on_one_sheet)
    expect read_file("rib.pdf") is not none
  })
}

// These are a real glider's, so that most of them have an angle.
type ModelGrams = Int where 1 <= it <= 3_000

type ModelSpan = Int where 500 <= it <= 4_000
type ModelChord = Int where 80 <= it <= 400
type ModelSpeed = F64 where 4.0 <= it <= 30.0

test "the printed angle carries the glider, to a tenth of a degree" (
  thickness: Permille,
  camber: SignedPermille,
  grams: ModelGrams,
  span: ModelSpan,
  root: ModelChord,
  tip: ModelChord,
  speed: ModelSpeed,
) with scenarios {
  set_time_limit(120s)  // Each input is searched for twice.
  with_tool(() => {
    percents = (F64(thickness) / 10.0, F64(camber) / 10.0)
    found =
      search.nearest(Shape { thickness: percents.0 / 100.0, camber: percents.1 / 100.0 }).section
    area = F64(root + tip) / 2000.0 * F64(span) / 1000.0
    needed = F64(grams) / 1000.0 * 9.81 / (0.5 * 1.225 * speed * speed * area)

    output = run_command(
      "-t {percents.0} -c {percents.1} --chord {root} --tip-chord {tip} --ribs 2 --speed {speed} "
        + "-a 0 --weight {grams} --span {span}"
    ).stdout
    (_, some(rest)) = output.cut_text("takes a lift coefficient of ") else panic("there's no line")
    [coefficient, verdict, ..] = rest.lines() else panic("there are two lines")
    expect number(coefficient.trim_suffix(".")).is_near(needed, 0.0005 + 1e-9)
    check_verdict(verdict, found, needed)
  })
}

fn check_verdict(verdict: Str, found: Section, needed: F64) {
  if verdict.strip_prefix("The section gives that at ") is some(rest) {
    angle = number(rest.trim_suffix(" degrees."))
    expect textbook_lift(found, angle - 0.050001) < needed < textbook_lift(found, angle + 0.050001)
    expect textbook_lift(found, -10.0) <= needed <= textbook_lift(found, 10.0)
  } else if verdict == "The section gives less than that even at 10 degrees." {
    expect textbook_lift(found, 10.0) < needed
  } else if verdict == "The section gives more than that even at -10 degrees." {
    expect textbook_lift(found, -10.0) > needed
  } else {
    expect verdict == "The angle is withheld, as pressure and circulation disagree."

    // The textbook's lift is a sine wave, which two of its values settle.
    level = textbook_lift(found, 0.0)
    upright = textbook_lift(found, 90.0)
    angle = if needed > textbook_lift(found, 10.0) {
      10.0
    } else if needed < textbook_lift(found, -10.0) {
      -10.0
    } else {
      ((needed / level.hypot(upright)).asin() - level.atan2(upright)).to_degrees()
    }

    expect Wing.of(found).lift_at(angle).coefficient() is none
  }
}
