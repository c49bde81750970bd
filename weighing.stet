// The ways that a call can give its points' weights. Which one it uses is known when the program is
// built, so it has no code for any other.

// Of two that are finite, the greater is the heavier.
pub trait Weight: Plain + Ordered { float(self) -> F64 }

pub inline fn Weight.is_finite(self) -> Bool { @float().is_finite() }

F64 is Weight {
  inline fn float(self) -> F64 { self }
}
