// Finds a wing section for a model glider, and prints its ideal lift.
import cli
import io
import system
import ./figures
import ./joukowski
import ./lift { Degrees, Wing }
import ./report { Report, Row, Speed }
import ./rib { Chord }
import ./search { Fit }
import ./section { Shape }

// Finds a Joukowski wing section for a model glider, and estimates its ideal lift.
data Options {
  thickness: Thickness,   // greatest thickness, as a percentage of the chord
  camber: Camber,         // greatest camber, as a percentage of the chord
  chord: Chord,           // from the nose to the trailing edge, in millimeters
  angles: List<Degrees>,  // an angle of attack for the table, in place of -4, -2 ... 10
  speed: Speed = 10.0,    // airspeed, in meters per second
}

Options is cli.Cli {
  thickness as "-t --thickness PERCENT",
  camber as "-c --camber PERCENT",
  chord as "--chord MM",
  angles as "-a --angle DEGREES",
  speed as "--speed M/S"
}

type Thickness = F64 where 0.0 <= it <= 100.0, "has to be from 0 to 100 percent"
type Camber = F64 where -100.0 <= it <= 100.0, "has to be from -100 to 100 percent"

const usual_angles: List<Degrees> = [-4.0, -2.0, 0.0, 2.0, 4.0, 6.0, 8.0, 10.0]

// std/cli exits with 2 for a mistake on the command line.
table Trouble    | exit_code: u8 {
  no_close_shape | 1
  write_failed   | 3
  lift_withheld  | 4
  point_strayed  | 5
}

fn complain(trouble: Trouble, message: Str) -> u8 {
  io.report(trouble.exit_code, "wing: {system.unquoted_line(message)}")
}

fn analyze(options: Options) -> Report {
  fit = search.nearest(Shape {
    thickness: options.thickness / 100.0,
    camber: options.camber / 100.0,
  })

  _ = fit.section.confirm_round_trip()
  wing = Wing.of(fit.section)
  angles = if options.angles.is_empty() { usual_angles } else { options.angles }
  rows = angles.map(angle => Row { angle, lift: wing.lift_at(angle) })
  Report { fit, chord: options.chord, speed: options.speed, rows }
}

fn no_close_shape(fit: Fit) -> Text {
  "no circle gives a section {figures.describe(fit.wanted)}. The nearest found is "
    + "{figures.describe(fit.found)}."
}

fn run(options: Options) -> u8 {
  findings = analyze(options)
  io.write_stdout(findings.text())
  if not findings.fit.is_close() {
    return complain(:no_close_shape, no_close_shape(findings.fit))
  }

  if not findings.has_all_lift() {
    return complain(:lift_withheld, "lift is withheld where pressure and circulation disagree")
  }

  0
}

fn main() -> u8 {
  options = cli.read<Options>("wing") catch e { return cli.report(e) }
  run(options) catch e {
    match e {
      io.Error(reason) => complain(:write_failed, "{reason}")
      joukowski.Strayed(_) => complain(
        :point_strayed,
        "a point didn't map back to where it started on the circle, so there's no result to trust",
      )
    }
  }
}
