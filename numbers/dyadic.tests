import big { Integer }
import random
import ../tests/samples

// The proofs take exact.stet's word for what a float's bits mean. This asks the library instead.
test "a float is read as the number that it is" (seed: u64) {
  var rng = random.new(seed)
  for _ in 0..20 {
    x = samples.any_float(edit rng).ldexp(-rng.below(60))
    whole = from_float(x).mantissa_for(0)
    expect whole.divide_to_float(Integer.from_int(1).shl(1074)) == x
  }
}
