import big { Integer }
import random { Rng }
import ../tests/model
import ../tests/samples { Shape }

// The proofs take exact.stet's word for what a float's bits mean. This asks the library instead.
test "a float is read as the number that it is" (seed: u64) {
  var rng = random.new(seed)
  for _ in 0..20 {
    x = samples.any_float(edit rng).ldexp(-rng.below(60))
    whole = from_float(x).mantissa_for(0)
    expect whole.divide_to_float(Integer.from_int(1).shl(1074)) == x
  }
}

fn check_weighted<d, n, m>(edit rng: Rng, shape: Shape) {
  (points, weights) = samples.draw_weighted<d, n, m>(edit rng, shape)
  expect determinant.of(points, Dyadic.difference, weights).sign() == model.sign(points, weights)
}

test "weights are scaled as squared lengths are" (seed: u64, shape: Shape) {
  var rng = random.new(seed)
  check_weighted<2, 4, 4>(edit rng, shape)
  check_weighted<3, 5, 5>(edit rng, shape)
  check_weighted<2, 3, 2>(edit rng, shape)
  check_weighted<3, 3, 2>(edit rng, shape)
}
