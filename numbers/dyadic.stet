// Exact numbers of any size, made of a big integer and a power of two. They're slow, but nothing
// overflows or underflows.

import big
import ../determinant { Arithmetic }

// The number mantissa * 2^exponent.
pub type Dyadic { mantissa: big.Integer, exponent: Int }

// Both floats have to be finite.
pub fn Dyadic.difference(a: F64, b: F64) -> Dyadic { from_float(a).minus(from_float(b)) }

pub fn Dyadic.sign(self) -> Int { @mantissa.sign() }

fn from_float(x: F64) -> Dyadic {
  (fraction, exponent) = x.frexp()
  mantissa = fraction.ldexp(53).to_int() else panic("a coordinate wasn't checked to be finite")
  Dyadic { mantissa: big.Integer.from_int(mantissa), exponent: exponent - 53 }
}

// The mantissa that gives the same number with a smaller exponent.
fn Dyadic.mantissa_for(self, exponent: Int) -> big.Integer { @mantissa.shl(@exponent - exponent) }

pub Dyadic is Arithmetic {
  fn plus(self, other: Dyadic) -> Dyadic {
    exponent = min(@exponent, other.exponent)
    Dyadic { mantissa: @mantissa_for(exponent).add(other.mantissa_for(exponent)), exponent }
  }

  fn minus(self, other: Dyadic) -> Dyadic {
    exponent = min(@exponent, other.exponent)
    Dyadic { mantissa: @mantissa_for(exponent).sub(other.mantissa_for(exponent)), exponent }
  }

  fn times(self, other: Dyadic) -> Dyadic {
    Dyadic { mantissa: @mantissa.mul(other.mantissa), exponent: @exponent + other.exponent }
  }
}
