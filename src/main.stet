// Finds a wing section for a model glider, prints its ideal lift and saves a rib template.
import cli
import io
import system
import ./cutting { CutRib }
import ./figures
import ./glider { Glider, Span, Weight }
import ./joukowski
import ./lift { Degrees, Wing }
import ./report { Flight, Report, Speed }
import ./rib { Chord }
import ./rib_set { Misfit, RibCount }
import ./search { Fit }
import ./section { Section, Shape }
import ./sheets { Paper }
import ./template
import ./units { Millimeters }
import ./wood { Spar, Wood, WoodSize }

// Finds a Joukowski wing section for a model glider, estimates its ideal lift and draws its ribs.
data Options {
  thickness: Thickness,      // greatest thickness, as a percentage of the chord
  camber: Camber,            // greatest camber, as a percentage of the chord
  chord: Chord,              // from the nose to the trailing edge, in millimeters
  ribs: RibCount?,           // draw this many ribs, from --chord to --tip-chord
  tip_chord: TipChord?,      // the last rib's chord, if it isn't the same
  leading_edge: WoodSize?,   // cut this much off the nose, for a strip
  trailing_edge: WoodSize?,  // cut this much off the tail, for a strip
  // notch the top or bottom, as in top,25,5,3 (%, mm, mm)
  spars: List<Spar>,
  angles: List<Degrees>,  // an angle of attack for the table, in place of -4, -2 ... 10
  speed: Speed = 10.0,    // airspeed, in meters per second
  weight: Weight?,        // the whole glider's, to find the angle that carries it (needs --span)
  span: Span?,            // the whole wing's, in millimeters (needs --weight)
  out: cli.File?,         // where to save the template, in place of rib.pdf
  paper: Paper = :a4,     // the paper to print it on
  accept_nearest: Bool,   // if no circle gives this shape, draw the nearest one
}
  where tip_chord is none or ribs is not none, "--tip-chord needs --ribs",
    ribs is none or chord <= 1_000, "with --ribs, --chord has to be from 1 to 1000 millimeters",
    weight is none or span is not none, "--weight needs --span",
    span is none or weight is not none, "--span needs --weight"

Options is cli.Cli {
  thickness as "-t --thickness PERCENT",
  camber as "-c --camber PERCENT",
  chord as "--chord MM",
  ribs as "--ribs N",
  tip_chord as "--tip-chord MM",
  leading_edge as "--leading-edge MM",
  trailing_edge as "--trailing-edge MM",
  spars as "--spar SIDE,AT,WIDE,DEEP",
  angles as "-a --angle DEGREES",
  speed as "--speed M/S",
  weight as "--weight GRAMS",
  span as "--span MM",
  out as "-o --out FILE",
  paper as "--paper"
}

fn Options.last_chord(self) -> Chord { @tip_chord else @chord }

fn Options.chords(self) -> List<Chord> {
  claim result.size == (@ribs else 1) and result[0] == @chord
  claim result[result.size - 1] == (@tip_chord else @chord)
  claim if @ribs is some(count) {
    result == rib_set.chords(@chord, @tip_chord else @chord, count)
  }

  if @ribs is some(count) { rib_set.chords(@chord, @last_chord(), count) } else { [@chord] }
}

fn Options.wood(self) -> Wood {
  Wood { leading_edge: @leading_edge, trailing_edge: @trailing_edge, spars: @spars }
}

fn Options.glider(self) -> Glider? { Glider { weight: try @weight, span: try @span } }

// A plain run draws one whole rib, with no label or table of ribs.
fn Options.is_plain(self) -> Bool { @ribs is none and @wood() == Wood {} }

type Thickness = F64 where 0.0 <= it <= 100.0, "has to be from 0 to 100 percent"
type Camber = F64 where -100.0 <= it <= 100.0, "has to be from -100 to 100 percent"
type TipChord = Millimeters where 1 <= it <= 1_000, "has to be from 1 to 1000 millimeters"

const usual_angles: List<Degrees> = [-4.0, -2.0, 0.0, 2.0, 4.0, 6.0, 8.0, 10.0]

// std/cli exits with 2 for a mistake on the command line.
table Trouble    | exit_code: u8 {
  no_close_shape | 1
  write_failed   | 3
  lift_withheld  | 4
  point_strayed  | 5
  does_not_fit   | 6
}

fn complain(trouble: Trouble, message: Str) -> u8 {
  io.report(trouble.exit_code, "wing: {system.unquoted_line(message)}")
}

fn analyze(options: Options) -> Report {
  claim if succeeds {
    result.fit.is_close() == is_as_asked(result.fit.section.shape(), options)
      and result.chord == options.chord
      and result.tip_chord == options.last_chord()
      and identical(result.speed, options.speed)
  }

  // There's a lift for each angle, in order, and it's that of the section that's reported.
  claim if succeeds {
    result.lifts.size == asked_angles(options).size
      and every at, lift in result.lifts { identical(lift.angle, asked_angles(options)[at]) }
  }

  claim before Wing.lift_at(wing, _) {
    any Wing.of(_) returned made { identical(made, wing) }
  }

  claim if succeeds {
    every Wing.of(section) returned _ { identical(section, result.fit.section) }
  }

  // A glider gets the angle that was found for its own weight and span, on that same wing.
  claim if succeeds {
    if result.flight is some(flight) {
      options.weight == flight.glider.weight
        and options.span == flight.glider.span
        and any Wing.angle_for(_, needed) returned attack {
          identical(needed, result.coefficient_for(flight.glider))
            and identical(attack, flight.attack)
        }
    } else {
      options.weight is none and options.span is none
    }
  }

  claim before Wing.angle_for(wing, _) {
    any Wing.of(_) returned made { identical(made, wing) }
  }

  // Nothing but thickness and camber has a say in which section it is.
  claim if succeeds {
    search.nearest.calls.size == 1 and any search.nearest(wanted) returned fit {
      identical(fit, result.fit)
        and identical(wanted.thickness, options.thickness / 100.0)
        and identical(wanted.camber, options.camber / 100.0)
    }
  }

  fit = search.nearest(Shape {
    thickness: options.thickness / 100.0,
    camber: options.camber / 100.0,
  })

  fit.section.confirm_round_trip()
  wing = Wing.of(fit.section)
  angles = if options.angles.is_empty() { usual_angles } else { options.angles }
  lifts = angles.map(angle => wing.lift_at(angle))
  var findings = Report {
    fit,
    chord: options.chord,
    tip_chord: options.last_chord(),
    speed: options.speed,
    lifts,
  }

  if options.glider() is some(carried) {
    attack = wing.angle_for(findings.coefficient_for(carried))
    findings.flight = Flight { glider: carried, attack }
  }

  findings
}

spec fn asked_angles(options: Options) -> [Degrees] {
  if options.angles.size > 0 { options.angles } else { usual_angles }
}

fn no_close_shape(fit: Fit) -> Text {
  "no circle gives a section {figures.describe(fit.wanted)}. "
    + "The nearest found is {figures.describe(fit.found)}. "
    + "No template was written. To draw that one, add --accept-nearest."
}

fn does_not_fit(misfit: Misfit) -> Text {
  whereabouts = match misfit.shortage {
    :between_ends => "between its two ends as cut"
    :ahead_of_notch(spar) => "between its nose and the notch for --spar {spar}"
    :behind_notch(spar) => "between its tail and the notch for --spar {spar}"
    :beyond_floor(spar) =>
      "between the floor of the notch for --spar {spar} and the opposite surface"
    :between_notches(a, b) => "between the notches for --spar {a} and --spar {b}"
  }

  "rib {misfit.number}, with a chord of {figures.length(misfit.chord)}, would have less than 1 mm "
    + "of wood {whereabouts}. No template was written."
}

// Returns a line that says what was saved.
fn save_template(fit: Fit, ribs: [CutRib], options: Options) -> Text {
  drawn = template.draw(fit, ribs, has_labels: not options.is_plain(), paper: options.paper)
  path: Path = if options.out is some(file) { file.path() } else { "rib.pdf" }
  io.save(path, drawn.file)
  "The template is in {options.out?.text() else "rib.pdf"}, on "
    + "{drawn.sheet_count.with_noun("sheet", "sheets")} of {options.paper.title} paper. "
    + "Print it at actual size."
}

fn run(options: Options) -> u8 {
  // Nobody gets a template of another size or shape without asking for it.
  claim before template.draw(fit, ribs, _, _) {
    ribs.map(cut => cut.whole.chord) == options.chords()
      and (options.accept_nearest or is_as_asked(fit.section.shape(), options))
  }

  // What's drawn is the section in the report, cut for the wood that was given.
  claim before template.draw(fit, drawn, _, _) {
    any rib_set.cut_all(section, _, wood) returned ribs {
      identical(section, fit.section)
        and wood.leading_edge == options.leading_edge
        and wood.trailing_edge == options.trailing_edge
        and wood.spars == options.spars
        and ribs == drawn
    }
  }

  claim before template.draw(fit, _, _, _) { Section.confirm_round_trip(fit.section) returned _ }

  // With the claims around it, this settles all that `draw` is given, without weight or span.
  claim before template.draw(_, _, has_labels, _) {
    has_labels
      == (options.ribs is not none
        or options.leading_edge is not none
        or options.trailing_edge is not none
        or options.spars.size > 0)
  }

  // The file that's saved is the one that was drawn, of the section in the report, on the paper
  // that was chosen.
  claim before io.save(_, file) {
    last template.draw returned drawn and file == drawn.file.bytes
  }

  claim before template.draw(fit, _, _, paper) {
    paper == options.paper and last analyze returned findings and identical(fit, findings.fit)
  }

  // Nothing is printed until the outline has made the round trip, and the report comes first.
  claim before io.write_stdout(_) {
    last analyze returned findings and Section.confirm_round_trip(findings.fit.section) returned _
  }

  claim if succeeds {
    last analyze returned findings
      and io.printed() is some(output)
      and output.starts_with(findings.text())
  }

  // A shape that's close enough, or accepted, is saved, unless its ribs are refused with exit
  // code 6. Any other shape is refused with exit code 1.
  claim if succeeds {
    last analyze returned findings
      and if options.accept_nearest or is_as_asked(findings.fit.section.shape(), options) {
        if rib_set.cut_all failed _ {
          io.save never called and result == 6
        } else {
          io.save returned _ and result == if findings.withholds_nothing() { 0 } else { 4 }
        }
      } else {
        io.save never called and result == 1
      }
  }

  // With no wood to fit, no rib is refused.
  claim if succeeds and options.wood() == Wood {} { result != 6 }

  // Only a point that strayed or a write that failed can keep it from that.
  claim if fails {
    joukowski.Circle.round_trip failed _ or io.write_stdout failed _ or io.save failed _
  }

  findings = analyze(options)
  io.write_stdout(findings.text())
  if not findings.fit.is_close() and not options.accept_nearest {
    return complain(:no_close_shape, no_close_shape(findings.fit))
  }

  ribs = rib_set.cut_all(findings.fit.section, options.chords(), options.wood()) catch misfit {
    return complain(:does_not_fit, does_not_fit(misfit))
  }

  if not options.is_plain() { io.write_stdout("\n{findings.rib_table(ribs)}") }
  io.write_stdout("\n{save_template(findings.fit, ribs, options)}\n")
  if not findings.withholds_nothing() {
    return complain(:lift_withheld, "lift is withheld where pressure and circulation disagree")
  }

  0
}

spec fn is_as_asked(shape: Shape, options: Options) -> Bool {
  (shape.thickness - options.thickness / 100.0).abs() <= 0.0002
    and (shape.camber - options.camber / 100.0).abs() <= 0.0002
}

// The claims on `run` can't be bypassed: it gets the options that were typed, and nothing else
// prints a report or writes a file.
claim before run(options) {
  any cli.read<Options>(_, _, _, _, _) returned typed { identical(typed, options) }
}

claim never uses files except [io.save]
claim never uses io.save except [run]
claim never uses Stdout except [io.write_stdout, cli.read, cli.report]
claim never uses io.write_stdout except [run]

fn main() -> u8 {
  // Every valid command line is run, and exits with that run's code.
  claim cli.read<Options> failed _ or run called
  claim every run(_) returned code { result == code }

  // A run that was stopped can't be taken for one that ended well.
  claim if run failed _ { result == 3 or result == 5 }

  options = cli.read<Options>("wing") catch e { return cli.report(e) }
  run(options) catch e {
    match e {
      io.Error(reason) => complain(:write_failed, "{reason}")
      joukowski.Strayed(_) => complain(
        :point_strayed,
        "a point didn't map back to where it started on the circle, so there's no result to trust",
      )
    }
  }
}
