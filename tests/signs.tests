import predicates { NotFinite }
import random { Rng }
import ./calls { ask }
import ./model
import ./samples { Shape, array_of }

fn check_exact<d, n>(edit rng: Rng, shape: Shape) {
  points = samples.draw_at_any_scale<d, n>(edit rng, shape)
  expect (points, ask(points).sign) == (points, model.sign(points))
}

test "every sign is the exact one" (seed: u64) {
  var rng = random.new(seed)
  for shape in Shape.all {
    check_exact<2, 3>(edit rng, shape)
    check_exact<3, 4>(edit rng, shape)
    check_exact<2, 4>(edit rng, shape)
    check_exact<3, 5>(edit rng, shape)
  }
}

fn check_tied<d, n>(edit rng: Rng, shape: Shape) {
  points = samples.draw<d, n>(edit rng, shape)
  expect (points, ask(points).sign) == (points, 0)
}

// The answer is known from how the points were built, so this needs no model.
test "points that were put exactly on a line, plane, circle or sphere give zero" (seed: u64) {
  var rng = random.new(seed)
  for _ in 0..50 {
    check_tied<2, 3>(edit rng, :whole)
    check_tied<3, 4>(edit rng, :whole)
    for shape in [Shape.whole, Shape.mirrored] {
      check_tied<2, 4>(edit rng, shape)
      check_tied<3, 5>(edit rng, shape)
    }
  }
}

fn check_swaps<d, n>(edit rng: Rng, shape: Shape) {
  points = samples.draw_at_any_scale<d, n>(edit rng, shape)
  sign = ask(points).sign
  for i in 0..n {
    for j in 0..i {
      var swapped = copy points
      swapped.swap(i, j)
      expect (swapped, ask(swapped).sign) == (swapped, -sign)
    }
  }
}

test "swapping any two points flips the sign" (seed: u64) {
  var rng = random.new(seed)
  for shape in Shape.all {
    check_swaps<2, 3>(edit rng, shape)
    check_swaps<3, 4>(edit rng, shape)
    check_swaps<2, 4>(edit rng, shape)
    check_swaps<3, 5>(edit rng, shape)
  }
}

fn check_refused<d, n>(edit rng: Rng, shape: Shape, bad: F64) {
  points = samples.draw_at_any_scale<d, n>(edit rng, shape)
  for i in 0..n {
    for axis in 0..d {
      var spoiled = copy points
      spoiled[i][axis] = bad
      expect ask(spoiled) fails NotFinite { position } and position == i
    }
  }
}

test "a NaN or an infinity is refused wherever it is" (seed: u64, shape: Shape) {
  var rng = random.new(seed)
  for bad in [F64.nan(), F64.infinity(), -F64.infinity()] {
    check_refused<2, 3>(edit rng, shape, bad)
    check_refused<3, 4>(edit rng, shape, bad)
    check_refused<2, 4>(edit rng, shape, bad)
    check_refused<3, 5>(edit rng, shape, bad)
  }
}

fn check_without_big_integers<d, n>(edit rng: Rng) {
  sizes = [0.0, 1e-45, F64(1e-45).nextafter(1.0), 1.0, 1e60]
  var points: [[F64; d]; n] =
    array_of(_ => array_of(_ => sizes[rng.below(5)].copysign(rng.normal())))
  if rng.chance(0.5) { points[rng.below(n)] = points[rng.below(n)] }
  answer = ask(points)
  expect (points, answer.sign, answer.stage == :big_integer) == (points, model.sign(points), false)
}

// This is the range that README.md gives.
test "coordinates from 1e-45 to 1e60 need no big integers" (seed: u64) {
  var rng = random.new(seed)
  check_without_big_integers<2, 3>(edit rng)
  check_without_big_integers<3, 4>(edit rng)
  check_without_big_integers<2, 4>(edit rng)
  check_without_big_integers<3, 5>(edit rng)
}
