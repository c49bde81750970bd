import random { Rng }
import ../sizes { round_surplus }
import ../tests/calls { Call, Given, with_weights, without_weights }
import ../tests/kinds { Kind, Rule, check_rule }
import ../tests/samples { Shape }

fn check_bound<d, n, m, W: Given>(call: Call<d, n, m, W>) {
  (rough, plain) = (Rough.of(call.points, call.weights()), call.estimate())
  if rough.bound().is_finite() {
    expect rough.value == plain.value and rough.bound() >= plain.error_bound()

    // A bound of its own has to overflow first, with room for the two to round differently.
    if n == d + round_surplus { expect (1.5 * plain.magnitude).is_finite() }
  }
}

type BoundIsNoLess {}

BoundIsNoLess is Rule {
  fn check<d, n, m, W: Given>(self, edit rng: Rng) {
    for shape in Shape.all { check_bound(samples.draw_call<d, n, m, W>(edit rng, shape)) }
  }
}

test "the bound is never less than the estimate's" (seed: u64) {
  check_rule(BoundIsNoLess {}, Kind.all, seed)
}

// Random points never meet the worst case, so they wouldn't notice a bound that was too tight.
test "the bound holds for the points that come nearest to it, at every scale" {
  for power in -1074..1024 {
    x = F64(1.0).ldexp(power)
    flat = [[0.0, 0.0], [x, x], [x, -x], [-x, x]]
    solid = [[0.0, 0.0, 0.0], [x, x, x], [x, -x, x], [-x, x, x], [x, x, -x]]
    check_bound(without_weights([[0.0, 0.0, 0.0], [x, 0.0, 0.0], [0.0, x, 0.0], [0.0, 0.0, x]]))
    check_bound(without_weights([
      [0.0, 0.0, 0.0],
      [x, 0.0, 0.0],
      [0.0, x, 0.0],
      [0.0, 0.0, 1.0 / x],
    ]))
    check_bound(without_weights(flat))
    check_bound(without_weights(solid))
    for weight in [0.0, x * x, -1.0] {
      check_bound(with_weights(flat, [weight, 0.0, 0.0, 0.0]))
      check_bound(with_weights(solid, [weight, 0.0, 0.0, 0.0, 0.0]))
    }
  }
}
