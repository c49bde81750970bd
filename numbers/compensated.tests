import random { Rng }
import ../determinant { degree }
import ../tests/model
import ../tests/samples { Shape }
import ./expansion

fn Compensated.bits(self) -> [u64; 3] { [@value.bits(), @correction.bits(), @lost.bits()] }

fn check_bound<d, n, m>(edit rng: Rng, shape: Shape) {
  (points, weights) = samples.draw_weighted<d, n, m>(edit rng, shape)
  plain = determinant.of(points, (a, b) => Estimate.difference(a, b, degree(d, n)), weights)
  (found, bound) = (determinant.of(points, Compensated.difference, weights), error_bound(plain))
  expect Compensated.determinant(points, weights).bits() == found.bits()

  // If errors could cancel in `lost`, a value that's off could pass for exact.
  expect not (found.correction.abs() > found.lost)
  if bound.is_finite() and not found.corrected().is_nan() {
    expect model.is_near(points, [found.value, found.correction], bound, weights)
  }

  if found.is_exact()
      and points.all(p => p.all(x => expansion.is_in_range(x, degree(d, n))))
      and weights.all(x => expansion.is_weight_in_range(x, degree(d, n))) {
    expect model.is_near(points, [found.value], 0.0, weights)
  }
}

test "the exact determinant is within the bound, and is the value if nothing was lost" (seed: u64) {
  var rng = random.new(seed)
  for shape in Shape.all {
    check_bound<2, 3, 0>(edit rng, shape)
    check_bound<3, 4, 0>(edit rng, shape)
    check_bound<2, 4, 0>(edit rng, shape)
    check_bound<3, 5, 0>(edit rng, shape)
    check_bound<2, 4, 4>(edit rng, shape)
    check_bound<3, 5, 5>(edit rng, shape)
    check_bound<2, 3, 2>(edit rng, shape)
    check_bound<3, 3, 2>(edit rng, shape)
  }
}

// Random points never meet the worst case, so they wouldn't notice a bound that was too tight.
// Lange and Rump's is k * (k + 2) * roundoff² times the magnitude, after k roundings.
test "the bound is no tighter than the published one" {
  (one, k) = (Estimate.difference(1.0, 0.0, 2), each(4..=16))
  var product = one.times(one)
  for _ in 3..k { product = product.plus(Estimate.difference(0.0, 0.0, 2)) }
  expect product.roundings == F64(k) and product.magnitude == 1.0
  expect error_bound(product) >= F64(k * (k + 2)) * roundoff * roundoff
}

test "a number that was rounded to zero doesn't make a product exact" {
  one = Compensated.difference(1.0, 0.0)
  nearly_zero = Compensated.difference(1.0, 1e-30).minus(one)
  expect nearly_zero.value == 0.0 and nearly_zero.corrected() == -1e-30
  expect not nearly_zero.times(nearly_zero).is_exact()
  expect not nearly_zero.times(one).is_exact() and not one.times(nearly_zero).is_exact()
  expect nearly_zero.times(one.minus(one)).is_exact()
}
