// Where the template is saved, and what happens if it can't be.
import server/scenarios { CommandResult, check_all_or_nothing, read_file, run_command, write_file }
import /src/main { ExpectedReport, saved, with_tool }

test "the file and the paper can be chosen" with scenarios {
  expected = ExpectedReport {
    chord: "304.8",
    sizes: """
                 Asked for  Found  On the rib
      Thickness      9.00%  9.00%    27.43 mm
      Camber         2.50%  2.50%     7.62 mm
      """,
    circle: "(-0.07438, 0.05424) and radius 1.07575",
    conditions: "7 m/s, at sea level",
    lift_rows: [
      "              0             0.336                       3.07",
      "              3             0.687                       6.29",
    ],
  }

  with_tool(() => {
    expect run_command("-t 9 -c 2.5 --chord 304.8 --paper letter -o root.pdf --speed 7 -a 0 -a 3")
      == CommandResult { stdout: expected.and_saved("root.pdf, on 2 sheets of Letter") }
    expect saved("root.pdf").contains("/MediaBox [0 0 792.000 612.000]")
    expect read_file("rib.pdf") is none
  })
}

test "a template that can't be saved is reported" with scenarios {
  expected = ExpectedReport {
    chord: "100",
    sizes: """
                 Asked for  Found  On the rib
      Thickness      9.00%  9.00%     9.00 mm
      Camber         2.00%  2.00%     2.00 mm
      """,
    circle: "(-0.07444, 0.04339) and radius 1.07531",
    lift_rows: ["              0             0.269                       1.65"],
  }

  with_tool(() => {
    outcome = run_command("-t 9 -c 2 --chord 100 -a 0 -o missing/rib.pdf")
    expect outcome.exit_code == 3
    expect outcome.stderr == "wing: \"missing/rib.pdf\": no such file or folder\n"
    expect outcome.stdout == expected.text()
  })
}

test "whatever fails, there's the old template or the new one, and never a part" with scenarios {
  set_time_limit(120s)  // The search runs again for each fault.
  with_tool(() => {
    write_file("rib.pdf", "an older template")
    check_all_or_nothing("-t 9 -c 0 --chord 100 -a 0")
  })
}
