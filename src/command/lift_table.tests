// The report's table of lift, and when its figures are withheld.
import server/scenarios { CommandResult, read_file, run_command }
import /src/lift { Degrees, Wing }
import /src/main {
  Permille, SignedPermille, caution, lift_row, number, on_one_sheet, plate_report, saved,
  textbook_lift, usual_report, with_tool,
}
import /src/report { Speed }
import /src/rib { Chord }
import /src/search
import /src/section { Shape }

test "a usual section's report" with scenarios {
  with_tool(() => {
    expect run_command("-t 12 -c 4 --chord 180")
      == CommandResult { stdout: usual_report.and_saved(on_one_sheet) }
    expect saved("rib.pdf").contains("\n180.000 0.000 l\n")
  })
}

test "twice the speed gives four times the lift, at the angles that were asked for" with scenarios {
  with_tool(() => {
    output = run_command("-t 12 -c 4 --chord 180 --speed 20 -a 4 -a -4.5").stdout
    expect lift_row(output, "4") == "4 1.026 45.26"
    expect lift_row(output, "-4.5") == "-4.5 0.009 0.39"
  })
}

test "a symmetric section has no lift when it's level" with scenarios {
  with_tool(() => {
    expect lift_row(run_command("-t 9 -c 0 --chord 100").stdout, "0") == "0 0.000 0.00"
  })
}

test "lift is withheld at just the angles where the two figures disagree" with scenarios {
  with_tool(() => {
    outcome = run_command("-t 0 -c 4 --chord 180 -a 0 -a 5")
    expect outcome.exit_code == 4
    expect outcome.stderr == "wing: lift is withheld where pressure and circulation disagree\n"
    expect outcome.stdout == plate_report.and_saved(on_one_sheet)
    expect read_file("rib.pdf") is not none
  })
}

type SomeAngles = List<Degrees> where 1 <= it.size <= 5

fn check_report(
  thickness: Permille,
  camber: SignedPermille,
  chord: Chord,
  speed: Speed,
  angles: [Degrees],
) {
  fit = search.nearest(Shape {
    thickness: F64(thickness) / 10.0 / 100.0,
    camber: F64(camber) / 10.0 / 100.0,
  })

  wing = Wing.of(fit.section)
  output = run_command(
    "-t {F64(thickness) / 10.0} -c {F64(camber) / 10.0} --chord {chord} --speed {speed} "
      + angles.map(angle => "-a {angle}").join(" ")
  ).stdout
  expect output.contains(caution)

  (_, some(rest)) = output.cut_text("Newtons per meter of span\n") else panic("there's no table")
  rows = rest.cut_text("\n\n").0.lines()
  expect rows.size == angles.size
  for at, angle in angles {
    [label, coefficient, newtons] = rows[at].words().list() else panic("a row has three cells")
    expect number(label) == angle
    if wing.lift_at(angle).coefficient() is none {
      expect coefficient == "withheld" and newtons == "withheld"
      continue
    }

    // Each figure may be off by the 0.0005 that's allowed, and by half of its last digit.
    expected = textbook_lift(fit.section, angle)
    force = 0.5 * 1.225 * speed * speed * F64(chord.units) / 1e6
    expect number(coefficient).is_near(expected, 0.0005 + 0.0005)
    expect number(newtons).is_near(expected * force, 0.0005 * force + 0.005)
  }
}

test "any report has the warning, and each angle's own lift or none" (
  thickness: Permille,
  camber: SignedPermille,
  chord: Chord,
  speed: Speed,
  angles: SomeAngles,
) with scenarios {
  set_time_limit(120s)  // Each input is searched for twice.
  with_tool(() => check_report(thickness, camber, chord, speed, angles))
}

test "angles may repeat and be out of order, with only some of them withheld" with scenarios {
  with_tool(() => check_report(0, 40, 180, 10.0, [5.0, 0.0, -90.0, 0.0, 90.0, 1e-300, 5.0]))
}
