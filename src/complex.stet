// Complex numbers. Their exponentials and square roots come from the GNU C library, by complex.c.

pub data Complex { re: F64, im: F64 }
pub Complex is vector

// Each call crosses to another process, so the operations take whole lists.
pub port Libm {
  cexp(values: [Complex]) readonly -> List<Complex>
    guarded claim result.size == values.size

  // These are the principal roots, whose real parts are never negative.
  csqrt(values: [Complex]) readonly -> List<Complex>
    guarded claim result.size == values.size
}

pub const one = Complex { re: 1.0, im: 0.0 }
pub const two = Complex { re: 2.0, im: 0.0 }
pub const i = Complex { re: 0.0, im: 1.0 }

pub fn Complex.times(self, other: Complex) -> Complex {
  Complex { re: @re * other.re - @im * other.im, im: @re * other.im + @im * other.re }
}

pub fn Complex.over(self, other: Complex) -> Complex {
  self * other.conjugate() / other.abs_squared()
}

pub fn Complex.conjugate(self) -> Complex { Complex { re: @re, im: -@im } }
pub fn Complex.abs_squared(self) -> F64 { @re * @re + @im * @im }
pub fn Complex.abs(self) -> F64 { @abs_squared().sqrt() }

// Returns the point of the unit circle at each angle, in radians.
pub fn rotations(angles: [F64]) -> List<Complex> {
  Libm.cexp(angles.map(angle => Complex { re: 0.0, im: angle }))
}

pub fn rotation(angle: F64) -> Complex { rotations([angle])[0] }
