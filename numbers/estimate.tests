import random { Rng }
import ../tests/calls { Given, with_radii, with_weights, without_weights }
import ../tests/kinds { Kind, Rule, check_rule }
import ../tests/samples { Shape }

type BoundHolds {}

BoundHolds is Rule {
  fn check<d, n, m, W: Given>(self, edit rng: Rng) {
    for shape in Shape.all {
      call = samples.draw_call<d, n, m, W>(edit rng, shape)
      found = call.estimate()
      if found.error_bound().is_finite() { expect call.is_near([found.value], found.error_bound()) }
    }
  }
}

test "the exact determinant is within the bound" (seed: u64) {
  check_rule(BoundHolds {}, Kind.all, seed)
}

// Random points never meet the worst case, so they wouldn't notice a bound that was a little too
// tight. Shewchuk's constants are just over 3, 7, 10 and 16 ("Adaptive Precision Floating-Point
// Arithmetic and Fast Robust Geometric Predicates"). They leave out the last rounding, which can't
// change a sign.
test "the bounds are no tighter than the published ones" {
  found = [
    without_weights([[0.0; 2]; 3]).estimate(),
    without_weights([[0.0; 3]; 4]).estimate(),
    without_weights([[0.0; 2]; 4]).estimate(),
    without_weights([[0.0; 3]; 5]).estimate(),
  ]

  factors = found.map(each => Estimate { ..each, magnitude: 1.0 }.error_bound() / roundoff)
  expect factors == [5.0, 9.0, 12.0, 17.0]
}

fn check_roundings<d, n>() {
  points = [[0.0; d]; n]
  expected = without_weights(points).estimate().roundings + 1.0
  expect with_weights(points, [0.0; n]).estimate().roundings == expected
  expect with_radii(points, [0.0; n]).estimate().roundings == expected
}

// The rough bounds' factors count on this.
test "the bounds allow for one more rounding with weights, and no more than that with radii" {
  check_roundings<2, 4>()
  check_roundings<3, 5>()
}

// The area 2^-540 * 2^-540 rounds to zero, though its term, 2^-1080 * 2^1000, is the larger one.
test "an underflow that's then multiplied by a huge number isn't trusted" {
  (small, huge) = (F64(1.0).ldexp(-540), F64(1.0).ldexp(1000))
  call =
    without_weights([[0.0, 0.0, 0.0], [1.0, 0.0, huge], [small, small, 0.0], [0.0, small, -1.0]])
  expect call.estimate().value < 0.0 and call.exact_sign() == 1
  expect not call.estimate().is_certain()
}
