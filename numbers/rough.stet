// Ordinary arithmetic with a bound that's quick to work out, since every call needs it.
//
// The value is the Estimate's own, and the bound is never less than the Estimate's. So if this is
// certain, the Estimate is too. A circle's or a sphere's comes from the offsets' lengths alone.
// Like a magnitude, it's an infinity or a NaN if anything overflows, or a coordinate isn't finite.

import ../determinant { degree }
import ../sizes { round_surplus, sphere_points }
import ../predicates { Sign }
import ../stages { are_finite_with, big_integer_sign }
import ./estimate { Estimate, roundoff }
import ../weighing { Weight }

// For a sphere, `limit` is the square of the bound, which saves waiting for a square root.
pub type Rough<d, n> { pub readonly value: F64, limit: F64 }

pub inline fn Rough.of<d, n, m, W: Weight>(points: [[F64; d]; n], weights: [W; m]) -> Rough<d, n> {
  claim if result.is_certain() or result.is_bounded() { are_finite_with(points, weights) }
  tested claim if result.is_certain() { result.sign() == big_integer_sign(points, weights) }

  plain = determinant.of(points, (a, b) => Estimate.difference(a, b, degree(d, n)), weights)
  limit = if n != d + round_surplus {
    // A side or nearer test's own bound is cheap, and a looser one costs more in misses.
    plain.error_bound()
  } else if d == 2 {
    circle_bound(points, weights)
  } else {
    squared_sphere_bound(points, weights)
  }

  Rough { value: plain.value, limit }
}

pub spec fn Rough.is_of<d, n, m, W: Weight>(self, points: [[F64; d]; n], weights: [W; m]) -> Bool {
  identical(self, Rough.of(points, weights))
}

pub inline fn Rough.bound(self) -> F64 {
  if n == sphere_points { @limit.sqrt() } else { @limit }
}

pub inline fn Rough.is_bounded(self) -> Bool { @limit <= F64.max_value() }

// Whether the exact result is sure to have the sign of `value`, which then isn't zero.
pub inline fn Rough.is_certain(self) -> Bool {
  (if n == sphere_points { @value * @value } else { @value.abs() }) > @limit
}

// The sign of a value that's certain. This doesn't branch, since it's as hard to predict as a coin.
pub inline fn Rough.sign(self) -> Sign { 2 * Int(@value > 0.0) - 1 }

// An area's magnitude is at most the product of two lengths, and so at most the mean of their
// squares. The Estimate allows for 12 roundings, or 13 with weights. The doubling makes this
// overflow before that does.
inline fn circle_bound<d, m, W: Weight>(points: [[F64; d]], weights: [W; m]) -> F64 {
  (u, v, w) = (reach(points, weights, 1), reach(points, weights, 2), reach(points, weights, 3))
  factor = if m == 0 { 6.1 } else { 6.6 }
  (u * v + (u + v) * w) * 2.0 * (factor * roundoff)
}

// A volume's magnitude is at most 2 / √3 times the product of three lengths (Carlen, Lieb and Loss,
// "An Inequality of Hadamard Type for Permanents"). So the sphere's is at most that much times the
// product of all four and their sum, and the Estimate allows for 17 roundings. The sum's square is
// at most 4 times the sum of the squares, and 17² · 4 / 3 · 4 is 1541.3. With weights it allows
// for 18, which makes that 1728.
inline fn squared_sphere_bound<d, m, W: Weight>(points: [[F64; d]], weights: [W; m]) -> F64 {
  (u, v) = (reach(points, weights, 1), reach(points, weights, 2))
  (w, p) = (reach(points, weights, 3), reach(points, weights, 4))
  factor = if m == 0 { 1560.0 } else { 1750.0 }
  (u * v) * (w * p) * (((u + v) + (w + p)) * (factor * roundoff * roundoff))
}

// This covers both an offset's squared length and its lift's magnitude, so the bounds use it for
// either.
inline fn reach<d, m, W: Weight>(points: [[F64; d]], weights: [W; m], at: Int) -> F64 {
  claim not (result <= 0.0)
  claim if result.is_finite() {
    is_finite_at(points, weights, 0) and is_finite_at(points, weights, at)
  }

  squared = squared_length(points, at)
  if m == 0 { return squared }
  (own, first) = (weights[at].float(), weights[0].float())
  gap = if W.is_radius { (own - first) * (own + first) } else { own - first }
  squared + gap.abs()
}

spec fn is_finite_at<d, m, W: Weight>(points: [[F64; d]], weights: [W; m], at: Int) -> Bool {
  0 <= at < points.size
    and (every x in points[at] { x.is_finite() })
    and (at >= m or weights[at].is_finite())
}

// The determinant has these same operations, so the compiler does them once. What's added keeps the
// bound from underflowing. With it, an Estimate's floors make a squared length under 0.1% larger.
inline fn squared_length<d>(points: [[F64; d]], at: Int) -> F64 {
  (x, y) = (points[at][0] - points[0][0], points[at][1] - points[0][1])
  if d == 2 { return x * x + y * y + 1e-140 }
  z = points[at][2] - points[0][2]
  x * x + y * y + z * z + 1e-54
}
