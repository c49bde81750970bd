import big { Integer }
import random { Rng }
import ../tests/calls { Given }
import ../tests/kinds { Kind, Rule, check_rule }
import ../tests/samples { Shape }

// The proofs take exact.stet's word for what a float's bits mean. This asks the library instead.
test "a float is read as the number that it is" (seed: u64) {
  var rng = random.new(seed)
  for _ in 0..20 {
    x = samples.any_float(edit rng).ldexp(-rng.below(60))
    whole = from_float(x).mantissa_for(0)
    expect whole.divide_to_float(Integer.from_int(1).shl(1074)) == x
  }
}

type SignIsExact {}

SignIsExact is Rule {
  fn check<d, n, m, W: Given>(self, edit rng: Rng) {
    for shape in Shape.all {
      call = samples.draw_call<d, n, m, W>(edit rng, shape)
      expect determinant.of(call.points, Dyadic.difference, call.weights()).sign()
        == call.exact_sign()
    }
  }
}

test "the sign is exact, with weights and radii scaled as squared lengths are" (seed: u64) {
  check_rule(SignIsExact {}, Kind.all, seed)
}
