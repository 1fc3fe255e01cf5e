// Nelder and Mead's search for the lowest value of a function of two numbers. It needs no slopes,
// so the function may return infinity for guesses that are out of bounds.

pub data Guess { u: F64, v: F64 }
Guess is vector

data Corner { guess: Guess, cost: F64 }

const first_step = 0.05
const smallest_step = 1e-9
const max_moves = 300
const max_descents = 6

// Returns a guess that costs no more than the start, and stops once the cost is low enough.
pub fn minimize(start: Guess, low_enough: F64, cost: fn(Guess) -> F64) -> Guess {
  var best = Corner { guess: start, cost: cost(start) }

  // A triangle can flatten against a bound and stall there, so start afresh for as long as it
  // helps.
  for _ in 0..max_descents {
    found = descend(best, low_enough, cost)
    gain = best.cost - found.cost
    best = found
    if best.cost <= low_enough or gain <= low_enough { break }
  }

  best.guess
}

fn corner_at(guess: Guess, cost: fn(Guess) -> F64) -> Corner { Corner { guess, cost: cost(guess) } }

fn descend(start: Corner, low_enough: F64, cost: fn(Guess) -> F64) -> Corner {
  var corners = [
    start,
    corner_at(start.guess + Guess { u: first_step, v: 0.0 }, cost),
    corner_at(start.guess + Guess { u: 0.0, v: first_step }, cost),
  ]
  corners.sort_by(corner => corner.cost)
  for _ in 0..max_moves {
    spread = corners[2].guess - corners[0].guess
    if corners[0].cost <= low_enough or spread.u.hypot(spread.v) < smallest_step { break }
    corners = moved(corners, cost)
    corners.sort_by(corner => corner.cost)
  }

  corners[0]
}

// Takes the corners from best to worst, and keeps the best.
fn moved(corners: [Corner; 3], cost: fn(Guess) -> F64) -> [Corner; 3] {
  [best, second, worst] = corners
  middle = (best.guess + second.guess) / 2.0
  away = middle - worst.guess

  reflected = corner_at(middle + away, cost)
  if reflected.cost < best.cost {
    expanded = corner_at(middle + away * 2.0, cost)
    return [best, second, if expanded.cost < reflected.cost { expanded } else { reflected }]
  }

  if reflected.cost < second.cost { return [best, second, reflected] }

  contracted = corner_at(middle + away * if reflected.cost < worst.cost { 0.5 } else { -0.5 }, cost)
  if contracted.cost < min(reflected.cost, worst.cost) { return [best, second, contracted] }

  [best, corner_at(middle, cost), corner_at((best.guess + worst.guess) / 2.0, cost)]
}
