import random { Rng }
import ../determinant { degree, no_weights }
import ../tests/model
import ../tests/samples { Shape }

fn estimate<d, n, m>(points: [[F64; d]; n], weights: [F64; m] = no_weights) -> Estimate {
  determinant.of(points, (a, b) => Estimate.difference(a, b, degree(d, n)), weights)
}

fn check_bound<d, n, m>(edit rng: Rng, shape: Shape) {
  (points, weights) = samples.draw_weighted<d, n, m>(edit rng, shape)
  found = estimate(points, weights)
  if found.error_bound().is_finite() {
    expect model.is_near(points, [found.value], found.error_bound(), weights)
  }
}

test "the exact determinant is within the bound" (seed: u64) {
  var rng = random.new(seed)
  for shape in Shape.all {
    check_bound<2, 3, 0>(edit rng, shape)
    check_bound<3, 4, 0>(edit rng, shape)
    check_bound<2, 4, 0>(edit rng, shape)
    check_bound<3, 5, 0>(edit rng, shape)
    check_bound<2, 4, 4>(edit rng, shape)
    check_bound<3, 5, 5>(edit rng, shape)
    check_bound<2, 3, 2>(edit rng, shape)
    check_bound<3, 3, 2>(edit rng, shape)
  }
}

// Random points never meet the worst case, so they wouldn't notice a bound that was a little too
// tight. Shewchuk's constants are just over 3, 7, 10 and 16 ("Adaptive Precision Floating-Point
// Arithmetic and Fast Robust Geometric Predicates"). They leave out the last rounding, which can't
// change a sign.
test "the bounds are no tighter than the published ones" {
  found = [
    estimate([[0.0; 2]; 3]),
    estimate([[0.0; 3]; 4]),
    estimate([[0.0; 2]; 4]),
    estimate([[0.0; 3]; 5]),
  ]

  factors = found.map(each => Estimate { ..each, magnitude: 1.0 }.error_bound() / roundoff)
  expect factors == [5.0, 9.0, 12.0, 17.0]
}

test "the bounds allow for one more rounding with weights" {
  expect estimate([[0.0; 2]; 4], [0.0; 4]).roundings == estimate([[0.0; 2]; 4]).roundings + 1.0
  expect estimate([[0.0; 3]; 5], [0.0; 5]).roundings == estimate([[0.0; 3]; 5]).roundings + 1.0
}

// The area 2^-540 * 2^-540 rounds to zero, though its term, 2^-1080 * 2^1000, is the larger one.
test "an underflow that's then multiplied by a huge number isn't trusted" {
  (small, huge) = (F64(1.0).ldexp(-540), F64(1.0).ldexp(1000))
  points = [[0.0, 0.0, 0.0], [1.0, 0.0, huge], [small, small, 0.0], [0.0, small, -1.0]]
  expect estimate(points).value < 0.0 and model.sign(points) == 1
  expect not estimate(points).is_certain()
}
