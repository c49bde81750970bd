// Ordinary arithmetic with a looser bound than an Estimate's, which takes far fewer operations.
//
// The value is the Estimate's own, and the bound is never less than the Estimate's. So if this is
// certain, the Estimate is too. The bound comes from the sizes of the differences alone, and like a
// magnitude it's an infinity or a NaN if anything overflows, or a coordinate isn't finite.

import ../determinant { degree }
import ./estimate { Estimate, roundoff }

pub type Rough { pub readonly value: F64, pub readonly bound: F64 }

pub inline fn Rough.of<d, n>(points: [[F64; d]; n]) -> Rough {
  // A line test's own bound is as cheap as any.
  plain = determinant.of(points, (a, b) => Estimate.difference(a, b, degree(d, n)))
  if n == 3 {
    return Rough { value: plain.value, bound: plain.error_bound() }
  }

  floor = estimate.floor_for(degree(d, n))
  if n == d + 1 {
    // Multiplying out the three sums gives every term of the magnitude. The doubling makes the
    // product of the first two overflow well before an area can.
    sizes = 2.0 * spread(points, 0, floor) * spread(points, 1, floor) * spread(points, 2, floor)
    return Rough { value: plain.value, bound: sizes * (4.6 * roundoff) }
  }

  // Let s be the sum of the squared lengths. The floors add under 0.1% to what's computed here.
  // - A circle's magnitude is at most s² / 3, and its Estimate allows for 12 roundings.
  // - A volume's magnitude is at most 2 / √3 times the product of three lengths (Carlen, Lieb and
  //   Loss, "An Inequality of Hadamard Type for Permanents"). So a sphere's is at most
  //   s^2.5 / (4 · √3), and its Estimate allows for 17 roundings.
  s = squared_lengths(points) + 16_384.0 * floor * floor
  bound = if d == 2 { s * s * (4.1 * roundoff) } else { s * s * s.sqrt() * (2.5 * roundoff) }
  Rough { value: plain.value, bound }
}

// Whether the exact result is sure to have the sign of `value`, which then isn't zero.
pub inline fn Rough.is_certain(self) -> Bool { @value.abs() > @bound }

// The sum of the magnitudes of a plane test's differences along one axis.
inline fn spread<d>(points: [[F64; d]], axis: Int, floor: F64) -> F64 {
  from = points[0][axis]
  ((points[1][axis] - from).abs() + (points[2][axis] - from).abs())
    + ((points[3][axis] - from).abs() + 3.0 * floor)
}

inline fn squared_lengths<d, n>(points: [[F64; d]; n]) -> F64 {
  first = squared_length(points, 1) + squared_length(points, 2)
  if n == 4 {
    first + squared_length(points, 3)
  } else {
    first + (squared_length(points, 3) + squared_length(points, 4))
  }
}

// The determinant has these same operations, so the compiler does them once.
inline fn squared_length<d>(points: [[F64; d]], at: Int) -> F64 {
  (x, y) = (points[at][0] - points[0][0], points[at][1] - points[0][1])
  if d == 2 { return x * x + y * y }
  z = points[at][2] - points[0][2]
  x * x + y * y + z * z
}
