type Coordinate = F64 where -3.0 <= it <= 3.0

const origin = Guess { u: 0.0, v: 0.0 }

test "finds the tip of a cone" (u: Coordinate, v: Coordinate) {
  found = minimize(origin, 1e-8, guess => (guess.u - u).hypot(guess.v - v))
  expect (found.u - u).hypot(found.v - v) <= 1e-8
}

test "follows Rosenbrock's curved valley" {
  found = minimize(Guess { u: -1.2, v: 1.0 }, 1e-8, guess => {
    (1.0 - guess.u).hypot(10.0 * (guess.v - guess.u * guess.u))
  })

  expect (found.u - 1.0).hypot(found.v - 1.0) < 1e-7
}

test "slides along a bound to the nearest place inside it" {
  found = minimize(origin, 1e-8, guess => {
    if guess.u + guess.v > 1.0 { F64.infinity() } else { (guess.u - 3.0).hypot(guess.v - 1.0) }
  })

  expect (found.u - 1.5).hypot(found.v + 0.5) < 1e-3
}

test "stays at the start if everywhere else is out of bounds" {
  expect minimize(origin, 0.0, guess => if guess == origin { 1.0 } else { F64.infinity() })
    == origin
}
