// These tests call the real C library.
import math { pi }

type Part = F64 where -20.0 <= it <= 20.0

test "cexp agrees with exp, cos and sin" (re: Part, im: Part) {
  expected = Complex { re: im.cos(), im: im.sin() } * re.exp()
  expect (Libm.cexp([Complex { re, im }])[0] - expected).abs() <= 1e-14 * re.exp()
}

test "a root squares to its value, and is the principal one" (re: Part, im: Part) {
  value = Complex { re, im }
  root = Libm.csqrt([value])[0]
  expect (root * root - value).abs() < 1e-13
  expect root.re >= 0.0
}

test "the sign of a zero picks the side of the cut" {
  roots = Libm.csqrt([Complex { re: -4.0, im: 0.0 }, Complex { re: -4.0, im: -0.0 }])
  expect roots == [i * 2.0, i * -2.0]
}

test "a list keeps its order, and may be empty" {
  [start, quarter, half] = rotations([0.0, pi / 2.0, pi]) else panic("there were three angles")
  expect start == one
  expect (quarter - i).abs() < 1e-15
  expect (half + one).abs() < 1e-15
  expect rotations([]).is_empty()
}

expect Complex { re: 1.0, im: 2.0 } * Complex { re: 3.0, im: 4.0 } == Complex { re: -5.0, im: 10.0 }
expect Complex { re: -5.0, im: 10.0 } / Complex { re: 3.0, im: 4.0 } == Complex { re: 1.0, im: 2.0 }
expect Complex { re: 3.0, im: -4.0 }.abs() == 5.0
