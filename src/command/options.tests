// The help, and the command lines that are refused.
import server/scenarios { CommandResult, run_command }
import /src/main { with_tool }
import ./flight { check_flight }

test "the help has weight and span" with scenarios {
  with_tool(() => {
    help = run_command("--help").stdout
    expect help.contains("--weight GRAMS") and help.contains("--span MM")
  })
}

test "a number that's out of range is refused" with scenarios {
  (arguments, problem) = each(
    ("-t -1 -c 4 --chord 180", "--thickness: has to be from 0 to 100 percent"),
    ("-t nan -c 4 --chord 180", "--thickness has to be a number, such as 0.5 or 1e-8"),
    ("-t 12 -c 101 --chord 180", "--camber: has to be from -100 to 100 percent"),
    ("-t 12 -c 4 --chord 0.18", "--chord: has to be from 1 to 10000 millimeters"),
    ("-t 12 -c 4 --chord 180.0001", "--chord has to be a number with at most 3 decimal places"),
    ("-t 12 -c 4 --chord 180 -a 91", "--angle: has to be from -90 to 90 degrees"),
    ("-t 12 -c 4", "--chord is needed"),
    ("-t 12 -c 4 --chord 180 --tip-chord 120", "--tip-chord needs --ribs"),
    ("-t 12 -c 4 --chord 180 --ribs 1", "--ribs: has to be from 2 to 50"),
    ("-t 12 -c 4 --chord 180 --ribs 51", "--ribs: has to be from 2 to 50"),
    (
      "-t 12 -c 4 --chord 1000.001 --ribs 2",
      "with --ribs, --chord has to be from 1 to 1000 millimeters",
    ),
    (
      "-t 12 -c 4 --chord 180 --ribs 2 --tip-chord 1000.001",
      "--tip-chord: has to be from 1 to 1000 millimeters",
    ),
    (
      "-t 12 -c 4 --chord 180 --ribs 2 --tip-chord 0.999",
      "--tip-chord: has to be from 1 to 1000 millimeters",
    ),
    (
      "-t 12 -c 4 --chord 180 --leading-edge 0",
      "--leading-edge: has to be above 0 and at most 100 millimeters",
    ),
    (
      "-t 12 -c 4 --chord 180 --trailing-edge 100.001",
      "--trailing-edge: has to be above 0 and at most 100 millimeters",
    ),
    (
      "-t 12 -c 4 --chord 180 --trailing-edge 5.0001",
      "--trailing-edge has to be a number with at most 3 decimal places",
    ),
    ("-t 12 -c 4 --chord 180 --weight 500", "--weight needs --span"),
    ("-t 12 -c 4 --chord 180 --span 1200", "--span needs --weight"),
    (
      "-t 12 -c 4 --chord 180 --weight 0.999 --span 1200",
      "--weight: has to be from 1 to 100000 grams",
    ),
    (
      "-t 12 -c 4 --chord 180 --weight 100000.001 --span 1200",
      "--weight: has to be from 1 to 100000 grams",
    ),
    (
      "-t 12 -c 4 --chord 180 --weight 500.0001 --span 1200",
      "--weight has to be a number with at most 3 decimal places",
    ),
    (
      "-t 12 -c 4 --chord 180 --weight 500 --span 0.999",
      "--span: has to be from 1 to 100000 millimeters",
    ),
    (
      "-t 12 -c 4 --chord 180 --weight 500 --span 100000.001",
      "--span: has to be from 1 to 100000 millimeters",
    ),
    (
      "-t 12 -c 4 --chord 180 --weight 500 --span 1200.0001",
      "--span has to be a number with at most 3 decimal places",
    ),
  )
  with_tool(() => {
    expect run_command(arguments)
      == CommandResult { exit_code: 2, stderr: "wing: {problem} (see --help)\n" }
  })
}

test "a malformed spar is refused, with an example" with scenarios {
  with_tool(() => {
    outcome = run_command("-t 10 -c 0 --chord 200 --spar top,25,5,3 --spar top,25,5")
    expect outcome.exit_code == 2 and outcome.stdout == ""
    expect outcome.stderr.starts_with("wing: --spar has to be like top,25,5,3: top or bottom,")
  })
}

test "a speed that no glider flies at is refused, with or without a weight" with scenarios {
  speed = each("0", "1e-200", "0.099", "-1", "100.001")
  load = each("", " --weight 500 --span 1200")
  with_tool(() => {
    expect run_command("-t 12 -c 4 --chord 180 --speed {speed}{load}") == CommandResult {
      exit_code: 2,
      stderr: "wing: --speed: has to be from 0.1 to 100 meters per second (see --help)\n",
    }
  })
}

test "the slowest speed is allowed" with scenarios {
  with_tool(
    () => check_flight(
      "-t 12 -c 4 --chord 180 -a 0 --speed 0.1",
      "--weight 500 --span 1200",
      "500 g on a span of 1200 mm takes a lift coefficient of 3707.483.",
      "less than that even at 10 degrees.",
    )
  )
}
