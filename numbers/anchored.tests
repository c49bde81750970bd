import random { Rng }
import ../determinant { no_weights }
import ../tests/model
import ../tests/samples { Shape }
import ./compensated

fn check_bound<d, n>(edit rng: Rng, shape: Shape) {
  points = samples.draw_at_any_scale<d, n>(edit rng, shape)
  rough = Rough.of(points, no_weights)
  found = Anchored.determinant(points, rough)
  if not rough.bound().is_finite() or found.corrected().is_nan() { return }

  plain = determinant.of(points, (a, b) => Estimate.difference(a, b, degree(d, n)), no_weights)
  expect found.magnitude == plain.magnitude

  // This is far less than the bound, as the comments say.
  error = error_bound(rough) / 256.0
  expect model.is_near(points, [found.value, found.correction], error)
  expect error + 2.0 * compensated.error_bound(plain) < error_bound(rough)
}

test "the exact determinant is well within the bound, and the magnitude is the estimate's" (
  seed: u64,
) {
  var rng = random.new(seed)
  for shape in Shape.all {
    check_bound<3, 4>(edit rng, shape)
    check_bound<2, 4>(edit rng, shape)
    check_bound<3, 5>(edit rng, shape)
  }
}
