import random { Rng }
import ../tests/calls { Call, Given }
import ../tests/kinds { Kind, Rule, check_rule }
import ../tests/samples { Shape }

fn Compensated.bits(self) -> [u64; 3] { [@value.bits(), @correction.bits(), @lost.bits()] }

fn check_bound<d, n, m, W: Given>(call: Call<d, n, m, W>) {
  found = determinant.of(call.points, Compensated.difference, call.weights())
  bound = error_bound(call.estimate())
  expect Compensated.determinant(call.points, call.weights()).bits() == found.bits()

  // If errors could cancel in `lost`, a value that's off could pass for exact.
  expect not (found.correction.abs() > found.lost)
  if bound.is_finite() and not found.corrected().is_nan() {
    expect call.is_near([found.value, found.correction], bound)
  }

  if found.is_exact() and call.is_in_range() { expect call.is_near([found.value], 0.0) }
}

type BoundHolds {}

BoundHolds is Rule {
  fn check<d, n, m, W: Given>(self, edit rng: Rng) {
    for shape in Shape.all { check_bound(samples.draw_call<d, n, m, W>(edit rng, shape)) }
  }
}

test "the exact determinant is within the bound, and is the value if nothing was lost" (seed: u64) {
  check_rule(BoundHolds {}, Kind.all, seed)
}

// Random points never meet the worst case, so they wouldn't notice a bound that was too tight.
// Lange and Rump's is k * (k + 2) * roundoff² times the magnitude, after k roundings.
test "the bound is no tighter than the published one" {
  (one, k) = (Estimate.difference(1.0, 0.0, 2), each(4..=16))
  var product = one.times(one)
  for _ in 3..k { product = product.plus(Estimate.difference(0.0, 0.0, 2)) }
  expect product.roundings == F64(k) and product.magnitude == 1.0
  expect error_bound(product) >= F64(k * (k + 2)) * roundoff * roundoff
}

test "a number that was rounded to zero doesn't make a product exact" {
  one = Compensated.difference(1.0, 0.0)
  nearly_zero = Compensated.difference(1.0, 1e-30).minus(one)
  expect nearly_zero.value == 0.0 and nearly_zero.corrected() == -1e-30
  expect not nearly_zero.times(nearly_zero).is_exact()
  expect not nearly_zero.times(one).is_exact() and not one.times(nearly_zero).is_exact()
  expect nearly_zero.times(one.minus(one)).is_exact()
}
