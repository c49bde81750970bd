// Each kind of number, on radii. The tests in numbers/ do the same for weights.

import random { Rng }
import ./determinant { degree }
import ./numbers/compensated { Compensated }
import ./numbers/dyadic { Dyadic }
import ./numbers/estimate { Estimate }
import ./numbers/expansion { Expansion }
import ./numbers/rough { Rough }
import ./tests/model
import ./tests/samples { Shape }

fn estimate_of<d, n, m, W: Weight>(points: [[F64; d]; n], weights: [W; m]) -> Estimate {
  determinant.of(points, (a, b) => Estimate.difference(a, b, degree(d, n)), weights)
}

fn check_numbers<d, n, m>(edit rng: Rng, shape: Shape) {
  (points, radii) = samples.draw_with_radii<d, n, m>(edit rng, shape)
  sizes = sizes_of(radii)
  (plain, first) = (estimate_of(points, sizes), Rough.of(points, sizes))
  if plain.error_bound().is_finite() {
    expect model.is_near(points, [plain.value], plain.error_bound(), radii: radii)
  }

  if first.bound().is_finite() {
    expect first.value == plain.value and first.bound() >= plain.error_bound()
  }

  (closer, bound) = (Compensated.determinant(points, sizes), compensated.error_bound(plain))
  if bound.is_finite() and not closer.corrected().is_nan() {
    expect model.is_near(points, [closer.value, closer.correction], bound, radii: radii)
  }

  if points.all(point => point.all(x => expansion.is_in_range(x, degree(d, n))))
      and radii.all(x => expansion.is_in_range(x, degree(d, n))) {
    leading = determinant.of(points, Expansion.difference, sizes).leading_term()
    expect Int(leading > 0.0) - Int(leading < 0.0) == model.sign(points, radii: radii)
    expect not closer.is_exact() or model.is_near(points, [closer.value], 0.0, radii: radii)
  }

  expect determinant.of(points, Dyadic.difference, sizes).sign() == model.sign(points, radii: radii)
}

test "each kind of number is exact, or within its bound" (seed: u64) {
  var rng = random.new(seed)
  for shape in Shape.all {
    check_numbers<2, 4, 4>(edit rng, shape)
    check_numbers<3, 5, 5>(edit rng, shape)
    check_numbers<2, 3, 2>(edit rng, shape)
    check_numbers<3, 3, 2>(edit rng, shape)
  }
}

// The rough bounds' factors count on this.
test "radii take no more roundings than weights do" {
  (flat, solid) = ([[0.0; 2]; 4], [[0.0; 3]; 5])
  expect estimate_of(flat, sizes_of([0.0; 4])).roundings == estimate_of(flat, [0.0; 4]).roundings
  expect estimate_of(solid, sizes_of([0.0; 5])).roundings == estimate_of(solid, [0.0; 5]).roundings
}
