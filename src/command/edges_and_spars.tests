// Ribs that are cut for edge strips and spars, or refused for lack of wood.
import server/scenarios { CommandResult, read_file, run_command, write_file }
import /src/main { ExpectedReport, on_one_sheet, rib_heading, saved, with_tool }

test "cut ends add a table of their heights, and change nothing else in the report" with scenarios {
  with_tool(() => {
    plain = run_command("-t 12 -c 4 --chord 225").stdout
    table = "{rib_heading}\n  1         225            27.0       13.0        2.8\n"
    expect run_command("-t 12 -c 4 --chord 225 --leading-edge 6 --trailing-edge 24")
      == CommandResult { stdout: plain.replace("The template is", "{table}\nThe template is") }
    expect saved("rib.pdf").contains("\n201.000 ")
  })
}

test "a thin, deeply curved plate's cut tail has its true height" with scenarios {
  (arguments, row) = each(
    ("-t 0.1 -c 49.5 --chord 10000 --trailing-edge 3", "1 10000 10.0 0.0 0.1"),
    ("-t 0.3 -c 49.8 --chord 1000 --trailing-edge 0.1", "1 1000 3.0 0.0 0.0"),
    ("-t 0 -c 40 --chord 10000 --trailing-edge 70", "1 10000 0.2 0.0 0.0"),
  )
  with_tool(() => {
    (_, some(table)) =
      run_command(arguments).stdout.cut_text("{rib_heading}\n") else panic("there's no table")
    expect table.lines()[0].words().list().join(" ") == row
    expect read_file("rib.pdf") is not none
  })
}

test "the longest such plate's report" with scenarios {
  expected = ExpectedReport {
    chord: "10000",
    sizes: """
                 Asked for   Found  On the rib
      Thickness      0.10%   0.10%    10.00 mm
      Camber        49.50%  49.50%  4950.00 mm
      """,
    circle: "(-0.00010, 0.99016) and radius 1.40734",
    lift_rows: ["              0             6.221                    3810.38"],
  }

  rib_rows: List<Text> = ["  1       10000            10.0        0.0        0.1"]
  with_tool(() => {
    expect run_command("-t 0.1 -c 49.5 --chord 10000 --trailing-edge 3 -a 0")
      == CommandResult { stdout: expected.and_saved("rib.pdf, on 1,584 sheets of A4", rib_rows) }
  })
}

const end_of_caution = "where this table just keeps rising.\n"

test "ends that leave under 1 mm are refused, and the older template stays" with scenarios {
  with_tool(() => {
    write_file("rib.pdf", "an older template")
    outcome = run_command("-t 12 -c 4 --chord 50 --leading-edge 20 --trailing-edge 29.001")
    expect outcome.exit_code == 6 and outcome.stdout.ends_with(end_of_caution)
    expect outcome.stderr
      == "wing: rib 1, with a chord of 50 mm, would have less than 1 mm of wood between its two "
        + "ends as cut. No template was written.\n"
    expect saved("rib.pdf") == "an older template"
  })
}

const symmetric_report = ExpectedReport {
  chord: "200",
  sizes: """
               Asked for   Found  On the rib
    Thickness     10.00%  10.00%    20.00 mm
    Camber         0.00%   0.00%     0.00 mm
    """,
  circle: "(-0.08354, 0.00000) and radius 1.08354",
  lift_rows: ["              4             0.472                       5.78"],
}

test "two spars that are 1 mm apart are drawn, and two that are nearer aren't" with scenarios {
  start = "-t 10 -c 0 --chord 200 --trailing-edge 20 --spar top,25,5,3 -a 4"
  rib_rows: List<Text> = ["  1         200            20.0        0.0        1.9"]
  with_tool(() => {
    expect run_command("{start} --spar top,28,5.002,3") == CommandResult {
      exit_code: 6,
      stdout: symmetric_report.text(),
      stderr: "wing: rib 1, with a chord of 200 mm, would have less than 1 mm of wood between the "
        + "notches for --spar top,25,5,3 and --spar top,28,5.002,3. No template was written.\n",
    }

    expect read_file("rib.pdf") is none
    expect run_command("{start} --spar top,28,5,3")
      == CommandResult { stdout: symmetric_report.and_saved(on_one_sheet, rib_rows) }
  })
}

test "the message says what doesn't fit" with scenarios {
  (spar, place) = each(
    ("top,0,5,3", "between its nose and the notch for --spar top,0,5,3."),
    ("bottom,99.5,0.5,3", "between its tail and the notch for --spar bottom,99.5,0.5,3."),
    ("top,25,5,19.5", "floor of the notch for --spar top,25,5,19.5 and the opposite surface."),
  )
  with_tool(() => {
    outcome = run_command("-t 10 -c 0 --chord 200 -a 4 --spar {spar}")
    expect outcome.exit_code == 6 and outcome.stderr.contains(place)
    expect outcome.stdout == symmetric_report.text()
  })
}

test "exit code 1 comes before 6, and 6 before 4, and an accepted shape has to fit" with scenarios {
  (arguments, exit_code) = each(
    ("-t 40 -c 60 --chord 100 -a 0 --trailing-edge 10", 1),
    ("-t 40 -c 60 --chord 100 -a 0 --trailing-edge 100", 1),
    ("-t 40 -c 60 --chord 100 -a 0 --trailing-edge 100 --accept-nearest", 6),
    ("-t 0 -c 4 --chord 100 -a 5 --trailing-edge 100", 6),
    ("-t 0 -c 4 --chord 100 -a 5 --trailing-edge 10", 4),
  )
  with_tool(() => {
    outcome = run_command(arguments)
    expect outcome.exit_code == u8(exit_code)
    expect outcome.stdout.contains(rib_heading) == (exit_code == 4)
    expect (read_file("rib.pdf") is not none) == (exit_code == 4)
  })
}
