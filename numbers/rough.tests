import random { Rng }
import ../determinant { no_weights }
import ../tests/samples { Shape }

fn check_bound<d, n, m>(points: [[F64; d]; n], weights: [F64; m] = no_weights) {
  rough = Rough.of(points, weights)
  plain = determinant.of(points, (a, b) => Estimate.difference(a, b, degree(d, n)), weights)
  if rough.bound().is_finite() {
    expect rough.value == plain.value and rough.bound() >= plain.error_bound()

    // The bound has to overflow first, with room for the two to round differently.
    expect n == d + 1 or (1.5 * plain.magnitude).is_finite()
  }
}

test "the bound is never less than the estimate's" (seed: u64) {
  var rng = random.new(seed)
  for shape in Shape.all {
    check_bound(samples.draw_at_any_scale<2, 3>(edit rng, shape))
    check_bound(samples.draw_at_any_scale<3, 4>(edit rng, shape))
    check_bound(samples.draw_at_any_scale<2, 4>(edit rng, shape))
    check_bound(samples.draw_at_any_scale<3, 5>(edit rng, shape))
  }
}

fn check_weighted<d, n, m>(edit rng: Rng, shape: Shape) {
  (points, weights) = samples.draw_weighted<d, n, m>(edit rng, shape)
  check_bound(points, weights)
}

test "nor is it with weights" (seed: u64) {
  var rng = random.new(seed)
  for shape in Shape.all {
    check_weighted<2, 4, 4>(edit rng, shape)
    check_weighted<3, 5, 5>(edit rng, shape)
  }
}

// Random points never meet the worst case, so they wouldn't notice a bound that was too tight.
test "the bound holds for the points that come nearest to it, at every scale" {
  for power in -1074..1024 {
    x = F64(1.0).ldexp(power)
    check_bound([[0.0, 0.0, 0.0], [x, 0.0, 0.0], [0.0, x, 0.0], [0.0, 0.0, x]])
    check_bound([[0.0, 0.0, 0.0], [x, 0.0, 0.0], [0.0, x, 0.0], [0.0, 0.0, 1.0 / x]])
    check_bound([[0.0, 0.0], [x, x], [x, -x], [-x, x]])
    check_bound([[0.0, 0.0, 0.0], [x, x, x], [x, -x, x], [-x, x, x], [x, x, -x]])
    for weight in [0.0, x * x, -1.0] {
      check_bound([[0.0, 0.0], [x, x], [x, -x], [-x, x]], [weight, 0.0, 0.0, 0.0])
      check_bound(
        [[0.0, 0.0, 0.0], [x, x, x], [x, -x, x], [-x, x, x], [x, x, -x]],
        [weight, 0.0, 0.0, 0.0, 0.0],
      )
    }
  }
}
