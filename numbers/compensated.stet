// Ordinary arithmetic that carries its rounding errors along in a second float, which about doubles
// its precision (Lange and Rump, "Faithfully Rounded Floating-Point Computations"). It has no loops
// or branches, so it's many times faster than expansions.

import ../determinant { Arithmetic }
import ../sizes { line_points, nearer_weights }
import ./error_free { two_product, two_sum }
import ./estimate { Estimate, roundoff }
import ../weighing { Weight }

// `value` is what ordinary arithmetic gives, and `correction` is nearly all that it's off by.
// `lost` adds up the same errors without letting them cancel.
pub type Compensated { pub readonly value: F64, pub readonly correction: F64, lost: F64 }

pub inline fn Compensated.difference(a: F64, b: F64) -> Compensated {
  (value, error) = two_sum(a, -b)
  Compensated { value, correction: error, lost: error.abs() }
}

// What `determinant.of` gives for these numbers, but with the terms worked out side by side.
pub inline fn Compensated.determinant<d, n, m, W: Weight>(
  points: [[F64; d]; n],
  weights: [W; m],
) -> Compensated {
  if m == nearer_weights or n == line_points {
    return determinant.of(points, Compensated.difference, weights)
  }

  offsets = [offsets_along(points, 0), offsets_along(points, 1), offsets_along(points, d - 1)]
  var terms = Lanes {}
  for k in 0..4 {
    terms.set(
      k,
      determinant.term<Compensated, d, n, m, W>(k, weights, (at, axis) => offsets[axis].get(at)),
    )
  }

  determinant.sum_of_terms(n, k => terms.get(k))
}

inline fn offsets_along<d, n>(points: [[F64; d]; n], axis: Int) -> Lanes {
  (to, from) = (determinant.column(points, axis), points[0][axis])
  var offsets = Lanes {}
  for k in 0..4 { offsets.set(k, Compensated.difference(to[k], from)) }
  offsets
}

// Four numbers, with each field in a vector.
type Lanes {
  values: [F64; 4] = [0.0; 4],
  corrections: [F64; 4] = [0.0; 4],
  losses: [F64; 4] = [0.0; 4],
}

inline fn Lanes.get(self, k: Int) -> Compensated {
  Compensated { value: @values[k], correction: @corrections[k], lost: @losses[k] }
}

inline fn Lanes.set(edit self, k: Int, number: Compensated) {
  (@values[k], @corrections[k], @losses[k]) = (number.value, number.correction, number.lost)
}

pub inline fn Compensated.corrected(self) -> F64 { @value + @correction }

// Whether no rounding had any effect on `value`. That can only be trusted if nothing underflowed.
pub inline fn Compensated.is_exact(self) -> Bool { @lost == 0.0 }

// How far value + correction can be from the exact result, given the same formula's estimate.
//
// Write u for roundoff, and m for the magnitude. After k roundings, the correction is at most k·u·m
// and its own error at most (k² - 1)·u²·m, to first order. That's true of a difference, where k is
// 1, and the induction goes on like this:
// - A sum has k = max(k₁, k₂) + 1. Its two additions add 2k - 1 to the error's factor.
// - A product has k = k₁ + k₂ + 1. It leaves out the product of the corrections, which adds k₁·k₂,
//   and its four roundings add 3k - 2.
// Doubling the bound covers the higher orders, and underflow, as m is never under 2^-960.
pub inline fn error_bound(plain: Estimate) -> F64 {
  2.0 * plain.roundings * plain.roundings * roundoff * roundoff * plain.magnitude
}

// Whether the exact result is sure to have the sign of `corrected`, which then isn't zero.
pub inline fn Compensated.is_certain(self, plain: Estimate) -> Bool {
  @corrected().abs() > error_bound(plain)
}

pub Compensated is Arithmetic {
  inline fn plus(self, other: Compensated) -> Compensated {
    (value, error) = two_sum(@value, other.value)
    Compensated {
      value,
      correction: error + (@correction + other.correction),
      lost: error.abs() + (@lost + other.lost),
    }
  }

  inline fn minus(self, other: Compensated) -> Compensated {
    @plus(Compensated { ..other, value: -other.value, correction: -other.correction })
  }

  inline fn times(self, other: Compensated) -> Compensated {
    (value, error) = two_product(@value, other.value)
    Compensated {
      value,
      correction: error + (@value * other.correction + @correction * other.value),
      lost: error.abs() + (@value.abs() * other.lost + @lost * (other.value.abs() + other.lost)),
    }
  }

  inline fn less_weight(self, weight: F64, other: F64) -> Compensated {
    @minus(Compensated.difference(weight, other))
  }

  inline fn less_square(self, radius: F64, other: F64) -> Compensated {
    @minus(Compensated.difference(radius, other).times(Compensated.difference(radius, -other)))
  }
}
