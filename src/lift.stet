// The lift of a section in ideal flow, worked out twice: from the circulation, and by adding up the
// pressure on its surface. All lifts here are coefficients, and the stream has a speed of 1.
import math { pi, tau }
import ./complex { Complex, one }
import ./joukowski { Circle, RoundTrip }
import ./section { Section }

// This is enough to catch the suction at the nose of a usual section, down to about 0.2% thick.
const panel_count = 8192

pub const tolerance = 0.0005

// From the chord to the oncoming air, with the nose up. Past these, the sharp edge would be in
// front.
pub type Degrees = F64 where -90.0 <= it <= 90.0, "has to be from -90 to 90 degrees"

// Past this, nose up or nose down, a real wing is expected to stall.
pub const stall_angle: Degrees = 10.0

// In degrees. It's far finer than the tenth that's shown, so that rounding goes the right way.
const angle_precision = 1e-9

// The figures are private, so the only way to a lift that can be reported is `coefficient`.
pub type Lift { pub readonly angle: Degrees, from_pressure: F64, from_circulation: F64 }

// Returns none unless the two figures agree.
pub fn Lift.coefficient(self) -> F64? {
  claim (result is not none) == ((@from_pressure - @from_circulation).abs() <= 0.0005)
  claim if result is some(reported) {
    reported == @from_pressure and reported.is_finite() and @from_circulation.is_finite()
  }

  if @disagreement() <= tolerance { @from_pressure } else { none }
}

fn Lift.disagreement(self) -> F64 { (@from_pressure - @from_circulation).abs() }

// A short piece of the outline. `step` goes along it counterclockwise, and `on_circle` is where its
// middle maps back to.
data Panel { step: Complex, on_circle: Complex }

// A section that's cut into panels, all of whose points have made the round trip.
pub type Wing { circle: Circle, chord: Complex, panels: List<Panel> }

pub fn Wing.of(section: Section) -> Wing {
  claim if succeeds {
    identical(result.circle, section.circle)
      and identical(result.chord, section.chord)
      and any Circle.round_trip(circle, _) returned trip {
        identical(circle, section.circle) and are_cut_from(result.panels, trip)
      }
  }

  claim if fails { Circle.round_trip failed _ }

  circle = section.circle
  angles = List.filled_by(2 * panel_count + 1, at => pi * F64(at) / F64(panel_count))
  trip = circle.round_trip(circle.points_at(angles))
  Wing { circle, chord: section.chord, panels: panels_along(trip) }
}

// The even points are the panels' ends, and the odd ones their middles. No middle is at the
// trailing edge, where the speed would come out as 0/0.
fn panels_along(trip: RoundTrip) -> List<Panel> {
  require trip.starts.size == 2 * panel_count + 1

  claim are_cut_from(result, trip)

  List.filled_by(panel_count, at => {
    Panel {
      step: trip.on_wing[2 * at + 2] - trip.on_wing[2 * at],
      on_circle: trip.ends[2 * at + 1],
    }
  })
}

// The panels lie end to end along the whole trip, and hold nothing that didn't come from it.
spec fn are_cut_from(panels: [Panel], trip: RoundTrip) -> Bool {
  panels.size == panel_count
    and trip.starts.size == 2 * panel_count + 1
    and every at, panel in panels {
      identical(panel.step, trip.on_wing[2 * at + 2] - trip.on_wing[2 * at])
        and identical(panel.on_circle, trip.ends[2 * at + 1])
    }
}

pub fn Wing.lift_at(self, angle: Degrees) -> Lift {
  // Both figures are for the angle that they're labeled with, and each is worked out its own way.
  claim identical(result.angle, angle)
  claim any Wing.stream_at(wing, used) returned stream {
    identical(wing, self)
      and identical(used, angle)
      and identical(result.from_pressure, @pressure_force(stream).im)
      and identical(result.from_circulation, 2.0 * @circulation(stream) / @chord.abs())
  }

  stream = @stream_at(angle)
  Lift {
    angle,
    from_pressure: @pressure_force(stream).im,
    from_circulation: 2.0 * @circulation(stream) / @chord.abs(),  // the Kutta-Joukowski theorem
  }
}

// The angle of attack at which a wing gives some lift, or why there's none to report.
pub type Attack = at(Degrees) | past_stall | past_negative_stall | withheld

// An angle says what the lift is there, so it's withheld wherever that lift would be.
pub fn Wing.angle_for(self, needed: F64) -> Attack {
  require needed > 0.0

  // Every figure that goes into the answer is this wing's.
  claim before Wing.lift_at(wing, _) { identical(wing, self) }

  // Nobody is given an angle at which a real wing would stall, nose up or nose down.
  claim if result is :at(angle) { -10.0 <= angle <= 10.0 }

  claim if result is :at(angle) {
    any Wing.lift_at(_, _) returned found {
      identical(found.angle, angle)
        and just_reaches(found, needed)
        and found.coefficient() is not none
    }
  }

  claim if result is :past_stall {
    any Wing.lift_at(_, _) returned most {
      most.angle == 10.0
        and most.from_circulation < needed
        and (most.coefficient() is not none or most.from_pressure < needed)
    }
  }

  claim if result is :past_negative_stall {
    any Wing.lift_at(_, _) returned least {
      least.angle == -10.0
        and least.from_circulation > needed
        and (least.coefficient() is not none or least.from_pressure > needed)
    }
  }

  // The figures disagree at the very angle that would have been given, or about a stall.
  claim if result is :withheld {
    any Wing.lift_at(_, _) returned found {
      found.coefficient() is none
        and -10.0 <= found.angle <= 10.0
        and (just_reaches(found, needed)
          or (found.angle == 10.0
            and found.from_circulation < needed
            and not (found.from_pressure < needed))
          or (found.angle == -10.0
            and (found.from_circulation > needed) != (found.from_pressure > needed)))
    }
  }

  // The two limits differ where pressure alone is past one. At 10 degrees, the angle is still
  // looked for, and is given if the figures agree there. At -10, it's withheld.
  most = @lift_at(stall_angle)
  match most.past_limit(figure => figure < needed) {
    :both => return :past_stall
    :circulation_alone => return :withheld
    :pressure_alone | :neither => {}
  }

  least = @lift_at(-stall_angle)
  match least.past_limit(figure => figure > needed) {
    :both => return :past_negative_stall
    :circulation_alone | :pressure_alone => return :withheld
    :neither => {}
  }

  found = @first_to_reach(needed, least, most)
  if found.coefficient() is none { :withheld } else { :at(found.angle) }
}

// Which of the two figures at a stall put a glider's angle past it.
type PastLimit = both | circulation_alone | pressure_alone | neither

// Figures that agree count as one, which is circulation's. Two that don't may still both be past.
fn Lift.past_limit(self, is_past: fn(F64) -> Bool) -> PastLimit {
  by_circulation = is_past(@from_circulation)
  by_pressure = if @coefficient() is none { is_past(@from_pressure) } else { by_circulation }
  match (by_circulation, by_pressure) {
    (true, true) => :both
    (true, false) => :circulation_alone
    (false, true) => :pressure_alone
    (false, false) => :neither
  }
}

// The lift isn't too little. If it's too much, one within a millionth of a degree is too little.
spec fn just_reaches(found: Lift, needed: F64) -> Bool {
  not (found.from_circulation < needed)
    and if found.from_circulation > needed {
      any Wing.lift_at(_, _) returned below {
        below.from_circulation < needed and (found.angle - below.angle).abs() <= 0.000001
      }
    }
}

// Bisects on the figure from circulation, which holds however sharp the nose is. It rises all the
// way from one stall to the other, so it passes what's needed just once.
fn Wing.first_to_reach(self, needed: F64, least: Lift, most: Lift) -> Lift {
  proved require least.angle == -stall_angle and not (least.from_circulation > needed)
  proved require most.angle == stall_angle and not (most.from_circulation < needed)

  claim before Wing.lift_at(wing, _) { identical(wing, self) }
  claim -stall_angle <= result.angle <= stall_angle and is_known(result, least, most)

  // `just_reaches` only counts the lifts that are worked out in this call, and `least` wasn't.
  claim just_reaches(result, needed)
    or (least.from_circulation < needed
      and not (result.from_circulation < needed)
      and (result.angle - least.angle).abs() <= 0.000001)

  if not (least.from_circulation < needed) { return least }

  var low = least, high = most
  while high.angle - low.angle > angle_precision {
    invariant -stall_angle <= low.angle <= high.angle <= stall_angle
    invariant low.from_circulation < needed and not (high.from_circulation < needed)
    invariant is_known(low, least, most) and is_known(high, least, most)

    middle = @lift_at((low.angle + high.angle) / 2.0)
    if middle.from_circulation < needed { low = middle } else { high = middle }
  }

  high
}

// The lift is one of the two that were given, or has been worked out since.
spec fn is_known(lift: Lift, least: Lift, most: Lift) -> Bool {
  identical(lift, least)
    or identical(lift, most)
    or any Wing.lift_at(_, _) returned found { identical(found, lift) }
}

// The air's velocity far from the wing.
fn Wing.stream_at(self, angle: Degrees) -> Complex {
  @chord / @chord.abs() * complex.rotation(angle.to_radians())
}

// The clockwise circulation with which the air leaves the trailing edge smoothly (Kutta's
// condition).
fn Wing.circulation(self, stream: Complex) -> F64 {
  4.0 * pi * (stream * (one - @circle.center).conjugate()).im
}

// The real part is along the stream, which is drag, and the imaginary part is across it.
fn Wing.pressure_force(self, stream: Complex) -> Complex {
  doublet = stream * @circle.radius().powi(2)
  vortex = complex.i * (@circulation(stream) / tau)
  var force = Complex { re: 0.0, im: 0.0 }
  for panel in @panels {
    spoke = panel.on_circle - @circle.center
    flow_round_circle = stream.conjugate() - doublet / (spoke * spoke) + vortex / spoke
    speed_squared = (flow_round_circle / joukowski.stretch(panel.on_circle)).abs_squared()

    // Bernoulli's law gives the pressure. It pushes inward, which is to the left of the step.
    force += complex.i * panel.step * (1.0 - speed_squared)
  }

  force / stream / @chord.abs()
}
