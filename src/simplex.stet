// Nelder and Mead's search for the lowest value of a function of two numbers. It needs no slopes,
// so the function may return infinity for places that are out of bounds.

pub data Place { u: F64, v: F64 }
Place is vector

data Corner { place: Place, cost: F64 }

const first_step = 0.05
const smallest_step = 1e-9
const max_moves = 300
const max_descents = 6

// Returns a place that costs no more than the start, and stops once the cost is low enough.
pub fn minimize(start: Place, low_enough: F64, cost: fn(Place) -> F64) -> Place {
  var best = Corner { place: start, cost: cost(start) }

  // A triangle can flatten against a bound and stall there, so start afresh for as long as it
  // helps.
  for _ in 0..max_descents {
    found = descend(best, low_enough, cost)
    gain = best.cost - found.cost
    best = found
    if best.cost <= low_enough or gain <= low_enough { break }
  }

  best.place
}

fn corner_at(place: Place, cost: fn(Place) -> F64) -> Corner { Corner { place, cost: cost(place) } }

fn descend(start: Corner, low_enough: F64, cost: fn(Place) -> F64) -> Corner {
  var corners = [
    start,
    corner_at(start.place + Place { u: first_step, v: 0.0 }, cost),
    corner_at(start.place + Place { u: 0.0, v: first_step }, cost),
  ]
  corners.sort_by(corner => corner.cost)
  for _ in 0..max_moves {
    span = corners[2].place - corners[0].place
    if corners[0].cost <= low_enough or span.u.hypot(span.v) < smallest_step { break }
    corners = moved(corners, cost)
    corners.sort_by(corner => corner.cost)
  }

  corners[0]
}

// Takes the corners from best to worst, and keeps the best.
fn moved(corners: [Corner; 3], cost: fn(Place) -> F64) -> [Corner; 3] {
  [best, second, worst] = corners
  middle = (best.place + second.place) / 2.0
  away = middle - worst.place

  reflected = corner_at(middle + away, cost)
  if reflected.cost < best.cost {
    expanded = corner_at(middle + away * 2.0, cost)
    return [best, second, if expanded.cost < reflected.cost { expanded } else { reflected }]
  }

  if reflected.cost < second.cost { return [best, second, reflected] }

  contracted = corner_at(middle + away * if reflected.cost < worst.cost { 0.5 } else { -0.5 }, cost)
  if contracted.cost < min(reflected.cost, worst.cost) { return [best, second, contracted] }

  [best, corner_at(middle, cost), corner_at((best.place + worst.place) / 2.0, cost)]
}
