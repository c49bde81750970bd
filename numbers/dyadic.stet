// Exact numbers of any size, made of a big integer and a power of two. They're slow, but nothing
// overflows or underflows.

import big
import ../determinant { Arithmetic }
import ../exact

// The whole number mantissa * 2^exponent.
pub type Dyadic { mantissa: big.Integer, pub readonly exponent: Size }

pub spec fn Dyadic.value(self) -> Int {
  opaque

  @mantissa.value() * big.power(2, @exponent)
}

// The difference of two finite floats, times 2^1074. Scaling every difference alike keeps a
// determinant's sign.
pub fn Dyadic.difference(a: F64, b: F64) -> Dyadic {
  claim result.value() == exact.gap(a, b), result.exponent < 2048

  from_float(a).minus(from_float(b))
}

pub fn Dyadic.sign(self) -> Int {
  claim result == exact.sign_of(@value())

  @mantissa.sign()
}

fn from_float(x: F64) -> Dyadic {
  claim result.value() == exact.whole(x), result.exponent < 2048

  // Zero gets the exponent of 1, so that adding it to an ordinary number takes no long shift.
  if x == 0.0 {
    return Dyadic { mantissa: big.Integer.from_int(0), exponent: 1022 }
  }

  biased = Int((x.bits() >> 52) & 0x7ff)
  size = Int(x.bits() & 0xf_ffff_ffff_ffff) + if biased == 0 { 0 } else { 1 << 52 }
  mantissa = big.Integer.from_int(if x < 0.0 { -size } else { size })
  proof shift_is_big_power(max(biased - 1, 0))
  Dyadic { mantissa, exponent: max(biased - 1, 0) }
}

proof fn shift_is_big_power(n: Int) {
  require n >= 0

  claim 1 << n == big.power(2, n)

  if n > 0 { shift_is_big_power(n - 1) }
}

// The mantissa that gives the same number with a smaller exponent.
fn Dyadic.mantissa_for(self, exponent: Size) -> big.Integer {
  require exponent <= @exponent

  claim result.value() * big.power(2, exponent) == @value()

  proof big.exponents_add(2, @exponent - exponent, exponent)
  @mantissa.shl(@exponent - exponent)
}

pub Dyadic is Arithmetic {
  fn plus(self, other: Dyadic) -> Dyadic {
    claim result.value() == @value() + other.value(), result.exponent <= @exponent

    exponent = min(@exponent, other.exponent)
    Dyadic { mantissa: @mantissa_for(exponent).add(other.mantissa_for(exponent)), exponent }
  }

  fn minus(self, other: Dyadic) -> Dyadic {
    claim result.value() == @value() - other.value(), result.exponent <= @exponent

    exponent = min(@exponent, other.exponent)
    Dyadic { mantissa: @mantissa_for(exponent).sub(other.mantissa_for(exponent)), exponent }
  }

  fn times(self, other: Dyadic) -> Dyadic {
    claim result.value() == exact.product(@value(), other.value())
    claim result.exponent == @exponent + other.exponent

    proof big.exponents_add(2, @exponent, other.exponent)
    Dyadic { mantissa: @mantissa.mul(other.mantissa), exponent: @exponent + other.exponent }
  }

  // A squared length has been scaled twice, so the weights have to be too.
  fn less_weight(self, weight: F64, other: F64) -> Dyadic {
    claim result.value() == @value() - exact.weight_gap(weight, other), result.exponent <= @exponent

    gap = Dyadic.difference(weight, other)
    spec unscaled = gap.value()
    proof big.exponents_add(2, gap.exponent, 1074)
    proof shift_is_big_power(1074)
    scaled = Dyadic { ..gap, exponent: gap.exponent + 1074 }
    prove scaled.value() == unscaled * (1 << 1074)
    @minus(scaled)
  }

  fn less_square(self, radius: F64, other: F64) -> Dyadic {
    claim result.value() == @value() - exact.square_gap(radius, other), result.exponent <= @exponent

    (r, s) = (from_float(radius), from_float(other))
    @minus(r.minus(s).times(r.plus(s)))
  }
}
