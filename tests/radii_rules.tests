// The rules that only radii have. The other files check each of theirs on radii too.

import random { Rng }
import ./calls { Call, Given, ask }
import ./kinds { Rule, check_rule, radii_only }
import ./samples { Shape, array_of }

type SignIsIgnored {}

SignIsIgnored is Rule {
  fn check<d, n, m, W: Given>(self, edit rng: Rng) {
    for shape in Shape.all {
      call = samples.draw_call<d, n, m, W>(edit rng, shape)
      var negated = copy call
      negated.floats[rng.below(m)] *= -1.0
      for numbers in [none, some(samples.distinct_numbers<n>(edit rng))] {
        expect (call, negated.ask(numbers)) == (call, call.ask(numbers))
      }
    }
  }
}

test "negating a radius changes nothing" (seed: u64) {
  check_rule(SignIsIgnored {}, radii_only, seed)
}

type SquaresAreWeights {}

SquaresAreWeights is Rule {
  fn check<d, n, m, W: Given>(self, edit rng: Rng) {
    for _ in 0..5 {
      points = samples.draw<d, n>(edit rng, :grid)
      call = Call<d, n, m, W> { points, floats: array_of(_ => F64(rng.between(-4, 4)) / 2.0) }
      squares: [F64; m] = array_of(i => call.floats[i] * call.floats[i])
      for numbers in [none, some(samples.distinct_numbers<n>(edit rng))] {
        expect (call, call.ask(numbers)) == (call, ask(points, numbers, squares))
      }
    }
  }
}

test "short radii give the answers that their squares do as weights" (seed: u64) {
  check_rule(SquaresAreWeights {}, radii_only, seed)
}
