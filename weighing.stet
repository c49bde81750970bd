// The ways that a call can give its points' weights. Which one it uses is known when the program is
// built, so it has no code for any other.

// Of two that are finite, the greater is the heavier.
pub trait Weight: Plain + Ordered {
  // Whether the weight is the float's square, and not the float itself.
  const is_radius: Bool
  float(self) -> F64
}

pub inline fn Weight.is_finite(self) -> Bool { @float().is_finite() }

F64 is Weight {
  is_radius = false
  inline fn float(self) -> F64 { self }
}

// A radius without its sign. It's never turned into a float weight, since its square would round,
// overflow or underflow. Each stage takes r² - s² as (r - s)(r + s), in its own kind of number.
pub type Radius { length: F64 } where not (length < 0.0)

pub Radius is Equal, Ordered

pub Radius is Weight {
  is_radius = true
  inline fn float(self) -> F64 { @length }
}

pub inline fn without_signs<m>(radii: [F64; m]) -> [Radius; m] {
  claim every i in 0..m { identical(result[i].float(), radii[i].abs()) }

  var unsigned = [Radius { length: 0.0 }; m]
  for i in 0..m { unsigned[i] = Radius { length: radii[i].abs() } }
  unsigned
}
