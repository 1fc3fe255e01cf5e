// Shapes at the edge of those that circles give, and past it.
import server/scenarios { CommandResult, read_file, run_command, write_file }
import /src/main { ExpectedReport, caution, not_close, on_one_sheet, saved, with_tool }

test "a deeply curved plate is drawn" with scenarios {
  with_tool(() => {
    expect run_command("-t 0 -c 35 --chord 200").stdout.starts_with("Wing section")
    expect saved("rib.pdf").contains("thick with 35.00% camber) Tj")
  })
}

// The circle with center (-99, 48.5) gives 99.593% and 1.469%.
test "an all but round shape that a circle gives is drawn" with scenarios {
  shape = each("-t 99.59 -c 1.47", "-t 99.57 -c 1.54", "-t 99.6 -c 1.45")
  with_tool(() => {
    outcome = run_command("{shape} --chord 200")
    expect outcome.exit_code == 0 and outcome.stdout.starts_with("Wing section")
    expect read_file("rib.pdf") is not none
  })
}

test "an all but round shape's report" with scenarios {
  expected = ExpectedReport {
    chord: "200",
    sizes: """
                 Asked for   Found  On the rib
      Thickness     99.59%  99.59%   199.18 mm
      Camber         1.47%   1.47%     2.94 mm
      """,
    circle: "(-98.62182, 48.27953) and radius 110.70420",
    lift_rows: ["              3             0.704                       8.63"],
  }

  with_tool(() => {
    expect run_command("-t 99.59 -c 1.47 --chord 200 -a 3")
      == CommandResult { stdout: expected.and_saved("rib.pdf, on 2 sheets of A4") }
  })
}

// No circle gives either shape. The edge of those that do passes 37.132% thick with 44.505% camber.
test "a shape is drawn up to 0.02% of the chord past what circles give, and no farther"
    with scenarios {
  with_tool(() => {
    write_file("rib.pdf", "an older template")
    outside = run_command("-t 37.153 -c 44.527 --chord 100 -a 0")
    expect outside.exit_code == 1 and outside.stdout.starts_with(not_close)
    expect saved("rib.pdf") == "an older template"

    inside = run_command("-t 37.151 -c 44.524 --chord 100 -a 0")
    expect inside.exit_code == 0 and inside.stdout.starts_with("Wing section")
    expect saved("rib.pdf").contains("37.13% thick with 44.50% camber) Tj")
  })
}

test "a shape that's only just out of reach isn't drawn" with scenarios {
  with_tool(() => {
    expect run_command("-t 37.1 -c 44.6 --chord 100").exit_code == 1
    expect read_file("rib.pdf") is none
  })
}

test "an impossible shape is called so, and the nearest is offered" with scenarios {
  with_tool(() => {
    outcome = run_command("-t 40 -c 60 --chord 100")
    expect outcome.exit_code == 1
    expect outcome.stderr.starts_with(
      "wing: no circle gives a section 40.00% thick with 60.00% camber."
    )
    expect outcome.stderr.contains("The nearest found is 37.27% thick with 44.48% camber.")
    expect outcome.stdout.starts_with(not_close)
    expect outcome.stdout.contains(caution)
    expect outcome.stderr.ends_with("To draw that one, add --accept-nearest.\n")
    expect read_file("rib.pdf") is none
  })
}

// For -t 40 -c 60 --chord 100 -a 0.
const nearest_report = ExpectedReport {
  heading: not_close,
  chord: "100",
  sizes: """
               Asked for   Found  On the rib
    Thickness     40.00%  37.27%    37.27 mm
    Camber        60.00%  44.48%    44.48 mm
    """,
  circle: "(-0.05770, 1.15292) and radius 1.56459",
  lift_rows: ["              0             5.797                      35.51"],
}

test "an impossible shape is refused before its ribs are tried" with scenarios {
  arguments = "-t 40 -c 60 --chord 100 -a 0 --ribs 3 --spar top,25,5,90"
  with_tool(() => {
    outcome = run_command(arguments)
    expect outcome.exit_code == 1 and outcome.stdout == nearest_report.text()
    expect outcome.stderr.contains("--accept-nearest")
    expect read_file("rib.pdf") is none
  })
}

test "the nearest shape is drawn for someone who accepts it" with scenarios {
  with_tool(() => {
    outcome = run_command("-t 40 -c 60 --chord 100 --accept-nearest")
    expect outcome.exit_code == 0
    expect outcome.stdout.starts_with(not_close)
    expect saved("rib.pdf").contains("NOT the shape asked for")
    expect run_command("-t 40 -c 60 --chord 100 -a 0 --accept-nearest")
      == CommandResult { stdout: nearest_report.and_saved(on_one_sheet) }
  })
}

test "every sheet of a set of the nearest shape has the warning" with scenarios {
  with_tool(() => {
    output = run_command("-t 40 -c 60 --chord 200 -a 0 --ribs 3 --accept-nearest").stdout
    expect output.contains("on 3 sheets") and saved("rib.pdf").count("NOT the shape asked for") == 3
  })
}
