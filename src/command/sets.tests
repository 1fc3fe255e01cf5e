// A wing's whole set of ribs.
import server/scenarios { CommandResult, read_file, run_command }
import /src/main { ExpectedReport, lift_row, on_one_sheet, saved, usual_report, with_tool }

test "a tapered set's report" with scenarios {
  expected = ExpectedReport {
    ..usual_report,
    conditions: "10 m/s, at sea level, for the mean chord of 150 mm",
    lift_rows: [
      "              0             0.549                       5.04",
      "              4             1.026                       9.43",
    ],
  }

  rib_rows: List<Text> = [
    "  1         180            21.6        0.0        0.0",
    "  2         150            18.0        0.0        0.0",
    "  3         120            14.4        0.0        0.0",
  ]
  arguments = "-t 12 -c 4 --chord 180 --tip-chord 120 --ribs 3 -a 0 -a 4"
  with_tool(() => {
    expect run_command(arguments)
      == CommandResult { stdout: expected.and_saved(on_one_sheet, rib_rows) }
    expect saved("rib.pdf").count(" mm chord) Tj") == 3
  })
}

test "a tip may be larger, and half a micrometer rounds up" with scenarios {
  expected = ExpectedReport {
    chord: "100",
    sizes: """
                 Asked for   Found  On the rib
      Thickness     10.00%  10.00%    10.00 mm
      Camber         2.00%   2.00%     2.00 mm
      """,
    circle: "(-0.08342, 0.04386) and radius 1.08431",
    conditions: "10 m/s, at sea level, for the mean chord of 125.001 mm",
    lift_rows: ["              4             0.742                       5.68"],
  }

  rib_rows: List<Text> = [
    "  1         100            10.0        0.0        0.0",
    "  2     125.001            12.5        0.0        0.0",
    "  3     150.001            15.0        0.0        0.0",
  ]
  arguments = "-t 10 -c 2 --chord 100 --tip-chord 150.001 --ribs 3 -a 4"
  with_tool(() => {
    expect run_command(arguments)
      == CommandResult { stdout: expected.and_saved(on_one_sheet, rib_rows) }
    expect saved("rib.pdf").count(" mm chord) Tj") == 3
  })
}

test "a set with one chord has no mean chord" with scenarios {
  with_tool(() => {
    output = run_command("-t 12 -c 4 --chord 180 --ribs 2 {each("", "--tip-chord 180.000")}").stdout
    expect output.contains("at sea level\n") and lift_row(output, "4") == "4 1.026 11.31"
    expect output.count("         180            21.6        0.0        0.0\n") == 2
  })
}

test "a set with strips and spars" with scenarios {
  expected = ExpectedReport {
    ..usual_report,
    chord: "225",
    sizes: """
                 Asked for   Found  On the rib
      Thickness     12.00%  12.00%    27.00 mm
      Camber         4.00%   4.00%     9.00 mm
      """,
    conditions: "8 m/s, at sea level, for the mean chord of 180 mm",
    lift_rows: [
      "              0             0.549                       3.87",
      "              4             1.026                       7.24",
    ],
  }

  rib_rows: List<Text> = [
    "  1         225            27.0       13.0        2.8",
    "  2         210            25.2       12.6        2.9",
    "  3         195            23.4       12.1        3.0",
    "  4         180            21.6       11.5        3.1",
    "  5         165            19.8       11.0        3.2",
    "  6         150            18.0       10.4        3.3",
    "  7         135            16.2        9.8        3.5",
  ]
  arguments = "-t 12 -c 4 --chord 225 --tip-chord 135 --ribs 7 --leading-edge 6 --trailing-edge 24 "
    + "--spar top,25,5,3 --spar bottom,25,5,3 -a 0 -a 4 --speed 8 --paper letter -o panel.pdf"
  with_tool(() => {
    expect run_command(arguments)
      == CommandResult { stdout: expected.and_saved("panel.pdf, on 2 sheets of Letter", rib_rows) }
    expect saved("panel.pdf").count(" mm chord) Tj") == 7
  })
}

test "a set is refused at the first rib that's too thin for its spars" with scenarios {
  expected = ExpectedReport {
    chord: "200",
    sizes: """
                 Asked for  Found  On the rib
      Thickness      9.00%  9.00%    18.00 mm
      Camber         3.00%  3.00%     6.00 mm
      """,
    circle: "(-0.07432, 0.06509) and radius 1.07629",
    conditions: "10 m/s, at sea level, for the mean chord of 140 mm",
    lift_rows: ["              4             0.871                       7.47"],
  }

  arguments =
    "-t 9 -c 3 --chord 200 --tip-chord 80 --ribs 5 " + "--spar top,30,5,5 --spar bottom,30,5,5 -a 4"
  with_tool(() => {
    outcome = run_command(arguments)
    expect outcome.exit_code == 6 and outcome.stdout == expected.text()
    expect outcome.stderr.contains("rib 4")
    expect read_file("rib.pdf") is none
  })
}
