import predicates { NotFinite }
import random { Rng }
import ./calls { ask }
import ./model
import ./samples { Shape, array_of }

fn check_exact<d, n, m>(edit rng: Rng, shape: Shape) {
  (points, weights) = samples.draw_weighted<d, n, m>(edit rng, shape)
  expect (points, weights, ask(points, none, weights).sign)
    == (points, weights, model.sign(points, weights))
}

test "every sign is the exact one" (seed: u64) {
  var rng = random.new(seed)
  for shape in Shape.all {
    check_exact<2, 3, 0>(edit rng, shape)
    check_exact<3, 4, 0>(edit rng, shape)
    check_exact<2, 4, 0>(edit rng, shape)
    check_exact<3, 5, 0>(edit rng, shape)
    check_exact<2, 4, 4>(edit rng, shape)
    check_exact<3, 5, 5>(edit rng, shape)
    check_exact<2, 3, 2>(edit rng, shape)
    check_exact<3, 3, 2>(edit rng, shape)
  }
}

fn check_tied<d, n>(edit rng: Rng, shape: Shape) {
  points = samples.draw<d, n>(edit rng, shape)
  expect (points, ask(points).sign) == (points, 0)
}

// The answer is known from how the points were built, so this needs no model.
test "points that were put exactly on a line, plane, circle or sphere give zero" (seed: u64) {
  var rng = random.new(seed)
  for _ in 0..50 {
    check_tied<2, 3>(edit rng, :whole)
    check_tied<3, 4>(edit rng, :whole)
    for shape in [Shape.whole, Shape.mirrored] {
      check_tied<2, 4>(edit rng, shape)
      check_tied<3, 5>(edit rng, shape)
    }
  }
}

fn check_swaps<d, n, m>(edit rng: Rng, shape: Shape) {
  (points, weights) = samples.draw_weighted<d, n, m>(edit rng, shape)
  sign = ask(points, none, weights).sign
  for i in 0..n {
    for j in 0..i {
      var swapped = copy points, reweighted = copy weights
      swapped.swap(i, j)
      if m > 0 { reweighted.swap(i, j) }
      expect (swapped, reweighted, ask(swapped, none, reweighted).sign)
        == (swapped, reweighted, -sign)
    }
  }
}

test "swapping any two points flips the sign" (seed: u64) {
  var rng = random.new(seed)
  for shape in Shape.all {
    check_swaps<2, 3, 0>(edit rng, shape)
    check_swaps<3, 4, 0>(edit rng, shape)
    check_swaps<2, 4, 0>(edit rng, shape)
    check_swaps<3, 5, 0>(edit rng, shape)
    check_swaps<2, 4, 4>(edit rng, shape)
    check_swaps<3, 5, 5>(edit rng, shape)
  }
}

fn check_refused<d, n, m>(edit rng: Rng, shape: Shape, bad: F64) {
  (points, weights) = samples.draw_weighted<d, n, m>(edit rng, shape)
  for i in 0..n {
    for axis in 0..d {
      var spoiled = copy points
      spoiled[i][axis] = bad
      expect ask(spoiled, none, weights) fails NotFinite { position } and position == i
    }
  }

  for i in 0..m {
    var spoiled = copy weights
    spoiled[i] = bad
    expect ask(points, none, spoiled) fails NotFinite { position } and position == i
  }
}

test "a NaN or an infinity is refused wherever it is" (seed: u64, shape: Shape) {
  var rng = random.new(seed)
  for bad in [F64.nan(), F64.infinity(), -F64.infinity()] {
    check_refused<2, 3, 0>(edit rng, shape, bad)
    check_refused<3, 4, 0>(edit rng, shape, bad)
    check_refused<2, 4, 0>(edit rng, shape, bad)
    check_refused<3, 5, 0>(edit rng, shape, bad)
    check_refused<2, 4, 4>(edit rng, shape, bad)
    check_refused<3, 5, 5>(edit rng, shape, bad)
    check_refused<2, 3, 2>(edit rng, shape, bad)
    check_refused<3, 3, 2>(edit rng, shape, bad)
  }
}

fn check_without_big_integers<d, n, m>(edit rng: Rng) {
  sizes = [0.0, 1e-45, F64(1e-45).nextafter(1.0), 1.0, 1e60]
  var points: [[F64; d]; n] =
    array_of(_ => array_of(_ => sizes[rng.below(5)].copysign(rng.normal())))
  if rng.chance(0.5) { points[rng.below(n)] = points[rng.below(n)] }
  weight_sizes = [0.0, 1e-90, F64(1e-90).nextafter(1.0), 1.0, 1e120]
  var weights = [0.0; m]
  for edit weight in weights { weight = weight_sizes[rng.below(5)].copysign(rng.normal()) }
  answer = ask(points, none, weights)
  expect (points, weights, answer.sign, answer.stage == :big_integer)
    == (points, weights, model.sign(points, weights), false)
}

// This is the range that README.md gives.
test "coordinates from 1e-45 to 1e60, and weights from 1e-90 to 1e120, need no big integers" (
  seed: u64,
) {
  var rng = random.new(seed)
  check_without_big_integers<2, 3, 0>(edit rng)
  check_without_big_integers<3, 4, 0>(edit rng)
  check_without_big_integers<2, 4, 0>(edit rng)
  check_without_big_integers<3, 5, 0>(edit rng)
  check_without_big_integers<2, 4, 4>(edit rng)
  check_without_big_integers<3, 5, 5>(edit rng)
  check_without_big_integers<2, 3, 2>(edit rng)
  check_without_big_integers<3, 3, 2>(edit rng)
}

fn check_clear<d, n, m>(edit rng: Rng) {
  (points, scale) = (samples.draw<d, n>(edit rng, :scattered), rng.between(-140, 190))
  scaled: [[F64; d]; n] = array_of(i => array_of(axis => points[i][axis].ldexp(scale)))
  shared = [0.0, samples.any_float(edit rng), F64(1.0).ldexp(2 * scale + 45)][rng.below(3)]
  weights: [F64; m] = array_of(_ => shared + rng.float().ldexp(2 * scale))
  expect (scaled, weights, ask(scaled, none, weights).stage) == (scaled, weights, :plain)
}

// The seed is fixed, since scattered points come near a tie once in a long while.
test "a clear call is plain at any scale, however large a weight its points share" {
  var rng = random.new(1)
  for _ in 0..1000 {
    check_clear<2, 4, 4>(edit rng)
    check_clear<3, 5, 5>(edit rng)
    check_clear<2, 3, 2>(edit rng)
    check_clear<3, 3, 2>(edit rng)
  }
}
