import predicates { NotFinite }
import random { Rng }
import ./calls { ask }
import ./model
import ./samples { Shape }

fn check_exact<d, n>(edit rng: Rng, shape: Shape) {
  points = samples.draw_at_any_scale<d, n>(edit rng, shape)
  expect (points, ask(points).sign) == (points, model.sign(points))
}

test "every sign is the exact one" (seed: u64) {
  var rng = random.new(seed)
  for shape in Shape.all {
    check_exact<2, 3>(edit rng, shape)
    check_exact<3, 4>(edit rng, shape)
    check_exact<2, 4>(edit rng, shape)
    check_exact<3, 5>(edit rng, shape)
  }
}

fn check_swaps<d, n>(edit rng: Rng, shape: Shape) {
  points = samples.draw_at_any_scale<d, n>(edit rng, shape)
  sign = ask(points).sign
  for i in 0..n {
    for j in 0..i {
      var swapped = copy points
      swapped.swap(i, j)
      expect (swapped, ask(swapped).sign) == (swapped, -sign)
    }
  }
}

test "swapping any two points flips the sign" (seed: u64) {
  var rng = random.new(seed)
  for shape in Shape.all {
    check_swaps<2, 3>(edit rng, shape)
    check_swaps<3, 4>(edit rng, shape)
    check_swaps<2, 4>(edit rng, shape)
    check_swaps<3, 5>(edit rng, shape)
  }
}

fn check_refused<d, n>(edit rng: Rng, shape: Shape, bad: F64) {
  points = samples.draw_at_any_scale<d, n>(edit rng, shape)
  for i in 0..n {
    for axis in 0..d {
      var spoiled = copy points
      spoiled[i][axis] = bad
      expect ask(spoiled) fails NotFinite { position } and position == i
    }
  }
}

test "a NaN or an infinity is refused wherever it is" (seed: u64, shape: Shape) {
  var rng = random.new(seed)
  for bad in [F64.nan(), F64.infinity(), -F64.infinity()] {
    check_refused<2, 3>(edit rng, shape, bad)
    check_refused<3, 4>(edit rng, shape, bad)
    check_refused<2, 4>(edit rng, shape, bad)
    check_refused<3, 5>(edit rng, shape, bad)
  }
}
