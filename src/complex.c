// The C side of complex.stet. It applies two of the C library's functions to lists, and no more.
// cc: -lm
#include <complex.h>
#include "stet.h"

static ComplexList apply(double complex function(double complex), ComplexList values) {
  ComplexList results = {0};
  for (size_t at = 0; at < values.size; at++) {
    // Unlike re + im * I, CMPLX keeps the sign of a zero, which picks the side of csqrt's cut.
    double complex value = function(CMPLX(values.data[at].re, values.data[at].im));
    Complex result = {.re = creal(value), .im = cimag(value)};
    stet_push(&results, result);
  }
  return results;
}

static ComplexList complex_cexp(ComplexList values) { return apply(cexp, values); }

static ComplexList complex_csqrt(ComplexList values) { return apply(csqrt, values); }
