// Ordinary arithmetic that keeps a bound on its own error.
//
// After k roundings, a formula's error is at most about k * roundoff times its magnitude, which is
// the same formula with every term made positive (Higham, "Accuracy and Stability of Numerical
// Algorithms", section 3.1). That argument ignores the two ends of the floats' range:
// - A product that underflows can be off by 2^-1075, however small it is. So each difference's
//   magnitude starts at a floor. No product of magnitudes is then under 2^-960, and that error is
//   far less than what the bound allows for the rounding.
// - A magnitude is never less than its value. So if anything overflows, or a coordinate isn't
//   finite, the bound is an infinity or a NaN, and no sign is certain.

import ../determinant { Arithmetic }

// The largest relative error of one rounding, which is 2^-53.
pub const roundoff = F64.epsilon() / 2.0

// `roundings` depends only on the formula, so the compiler works it out.
pub type Estimate {
  pub readonly value: F64,
  pub readonly magnitude: F64,
  pub readonly roundings: F64,
}

// `degree` is the most differences that the formula multiplies together.
pub inline fn Estimate.difference(a: F64, b: F64, degree: Int) -> Estimate {
  claim if result.magnitude.is_finite() { a.is_finite() and b.is_finite() }
  claim not (result.magnitude < 0.0)

  floor = F64(1.0).ldexp(-960 / degree)
  Estimate { value: a - b, magnitude: (a - b).abs() + floor, roundings: 1.0 }
}

// The same formula's estimate, if it had come to this value and magnitude.
pub inline fn Estimate.with_result(self, value: F64, magnitude: F64) -> Estimate {
  Estimate { ..self, value, magnitude }
}

// The extra 1 covers the errors of second order, and the rounding of the bound itself.
pub inline fn Estimate.error_bound(self) -> F64 { (@roundings + 1.0) * roundoff * @magnitude }

// Whether the exact result is sure to have the sign of `value`, which then isn't zero.
pub inline fn Estimate.is_certain(self) -> Bool {
  claim if result and not (@magnitude < 0.0) and @roundings >= 1.0 { @magnitude.is_finite() }

  @value.abs() > @error_bound()
}

// An infinity or a NaN in an operand's magnitude stays in the result's, which is never negative.
spec fn Estimate.magnitude_covers(self, a: Estimate, b: Estimate) -> Bool {
  (not @magnitude.is_finite() or (a.magnitude.is_finite() and b.magnitude.is_finite()))
    and (a.magnitude < 0.0 or b.magnitude < 0.0 or not (@magnitude < 0.0))
}

pub Estimate is Arithmetic {
  inline fn plus(self, other: Estimate) -> Estimate {
    claim result.magnitude_covers(self, other)

    Estimate {
      value: @value + other.value,
      magnitude: @magnitude + other.magnitude,
      roundings: max(@roundings, other.roundings) + 1.0,
    }
  }

  inline fn minus(self, other: Estimate) -> Estimate {
    claim result.magnitude_covers(self, other)

    @plus(Estimate { ..other, value: -other.value })
  }

  inline fn times(self, other: Estimate) -> Estimate {
    claim result.magnitude_covers(self, other)

    Estimate {
      value: @value * other.value,
      magnitude: @magnitude * other.magnitude,
      roundings: @roundings + other.roundings + 1.0,
    }
  }

  // The squared length has a floor already. A coordinate's floor would swamp a small one.
  inline fn less_weight(self, weight: F64, other: F64) -> Estimate {
    claim if result.magnitude.is_finite() {
      @magnitude.is_finite() and weight.is_finite() and other.is_finite()
    }

    claim @magnitude < 0.0 or not (result.magnitude < 0.0)

    @minus(Estimate { value: weight - other, magnitude: (weight - other).abs(), roundings: 1.0 })
  }

  // The squared length's floor also covers this product, if it underflows.
  inline fn less_square(self, radius: F64, other: F64) -> Estimate {
    claim if result.magnitude.is_finite() {
      @magnitude.is_finite() and radius.is_finite() and other.is_finite()
    }

    claim @magnitude < 0.0 or not (result.magnitude < 0.0)

    gap = (radius - other) * (radius + other)
    @minus(Estimate { value: gap, magnitude: gap.abs(), roundings: 3.0 })
  }
}
