import random { Rng }
import ./tests/calls { Given }
import ./tests/kinds { Kind, Rule, check_rule }
import ./tests/samples { Shape }

type SignIsFound {}

SignIsFound is Rule {
  fn check<d, n, m, W: Given>(self, edit rng: Rng) {
    for shape in Shape.all {
      call = samples.draw_call<d, n, m, W>(edit rng, shape)
      found = settle(call.points, Rough.of(call.points, call.weights()), call.weights())
      expect (call, found.sign) == (call, call.exact_sign())
    }
  }
}

test "the stages find a sign without the rough bound's help" (seed: u64) {
  check_rule(SignIsFound {}, Kind.all, seed)
}
