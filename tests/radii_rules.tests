// The rules for radii, on hard samples.

import predicates { NotFinite }
import random { Rng }
import ./calls { ask, ask_with_radii }
import ./model
import ./samples { Shape, array_of }

fn check_rules<d, n, m>(points: [[F64; d]; n], radii: [F64; m], edit rng: Rng) {
  numbers = samples.distinct_numbers<n>(edit rng)
  (exact, broken) = (ask_with_radii(points, radii), ask_with_radii(points, radii, numbers))
  expect (points, radii, exact.sign) == (points, radii, model.sign(points, radii: radii))
  expect broken.sign != 0
  expect if exact.sign == 0 { broken.stage == :tie_break } else { broken == exact }
  expect ask_with_radii(points, radii, [numbers[0]; n]) == exact

  (i, j) = (rng.below(m - 1), m - 1)
  var swapped = copy points, renumbered = copy numbers, resized = copy radii
  swapped.swap(i, j)
  renumbered.swap(i, j)
  resized.swap(i, j)
  expect ask_with_radii(swapped, resized).sign == -exact.sign
  expect ask_with_radii(swapped, resized, renumbered).sign == -broken.sign

  var negated = copy radii
  negated[rng.below(m)] *= -1.0
  expect ask_with_radii(points, negated) == exact
  expect ask_with_radii(points, negated, numbers) == broken

  equal: [F64; m] = array_of(at => radii[0].copysign(radii[at]))
  expect ask_with_radii(points, equal) == ask(points, none, [0.0; m])
  expect ask_with_radii(points, equal, numbers) == ask(points, numbers, [0.0; m])
}

fn check_samples<d, n, m>(edit rng: Rng, shape: Shape) {
  (points, radii) = samples.draw_with_radii<d, n, m>(edit rng, shape)
  check_rules(points, radii, edit rng)
}

test "signs are exact, swaps flip them, and negated or equal radii change nothing" (seed: u64) {
  var rng = random.new(seed)
  for shape in Shape.all {
    check_samples<2, 4, 4>(edit rng, shape)
    check_samples<3, 5, 5>(edit rng, shape)
    check_samples<2, 3, 2>(edit rng, shape)
    check_samples<3, 3, 2>(edit rng, shape)
  }
}

fn check_broken<d, n>(edit rng: Rng) {
  points = samples.draw_degenerate<d, n>(edit rng)
  numbers = samples.distinct_numbers<n>(edit rng)
  radii = samples.radii_for<d, n, n>(points, edit rng)
  expect (points, numbers, radii, ask_with_radii(points, radii, numbers).sign)
    == (points, numbers, radii, model.shifted_sign(points, numbers, radii: radii))
}

test "a broken tie has the sign that the shifted balls have" (seed: u64) {
  var rng = random.new(seed)
  for _ in 0..5 {
    check_broken<2, 4>(edit rng)
    check_broken<3, 5>(edit rng)
  }
}

fn check_as_weights<d, n, m>(edit rng: Rng) {
  points = samples.draw<d, n>(edit rng, :grid)
  radii: [F64; m] = array_of(_ => F64(rng.between(-4, 4)) / 2.0)
  weights: [F64; m] = array_of(i => radii[i] * radii[i])
  for numbers in [none, some(samples.distinct_numbers<n>(edit rng))] {
    expect (points, radii, ask_with_radii(points, radii, numbers))
      == (points, radii, ask(points, numbers, weights))
  }
}

test "short radii give the answers that their squares do as weights" (seed: u64) {
  var rng = random.new(seed)
  for _ in 0..5 {
    check_as_weights<2, 4, 4>(edit rng)
    check_as_weights<3, 5, 5>(edit rng)
    check_as_weights<2, 3, 2>(edit rng)
    check_as_weights<3, 3, 2>(edit rng)
  }
}

fn check_refused<d, n, m>(edit rng: Rng, shape: Shape, bad: F64) {
  (points, radii) = samples.draw_with_radii<d, n, m>(edit rng, shape)
  var spoiled = copy points, spoiled_radii = copy radii
  (i, j) = (rng.below(n), rng.below(m))
  spoiled[i][rng.below(d)] = bad
  spoiled_radii[j] = bad
  expect ask_with_radii(spoiled, radii) fails NotFinite { position } and position == i
  expect ask_with_radii(points, spoiled_radii) fails NotFinite { position } and position == j
  expect ask_with_radii(spoiled, spoiled_radii) fails NotFinite { position }
    and position == min(i, j)
}

test "a NaN or an infinity is refused wherever it is" (seed: u64, shape: Shape) {
  var rng = random.new(seed)
  for bad in [F64.nan(), F64.infinity(), -F64.infinity()] {
    check_refused<2, 4, 4>(edit rng, shape, bad)
    check_refused<3, 5, 5>(edit rng, shape, bad)
    check_refused<2, 3, 2>(edit rng, shape, bad)
    check_refused<3, 3, 2>(edit rng, shape, bad)
  }
}

fn check_without_big_integers<d, n, m>(edit rng: Rng) {
  sizes = [0.0, 1e-45, F64(1e-45).nextafter(1.0), 1.0, 1e60]
  var points: [[F64; d]; n] =
    array_of(_ => array_of(_ => sizes[rng.below(5)].copysign(rng.normal())))
  if rng.chance(0.5) { points[rng.below(n)] = points[rng.below(n)] }
  radii: [F64; m] = array_of(_ => sizes[rng.below(5)])
  answer = ask_with_radii(points, radii)
  expect (points, radii, answer.sign, answer.stage == :big_integer)
    == (points, radii, model.sign(points, radii: radii), false)
}

// This is the range that README.md gives.
test "coordinates and radii from 1e-45 to 1e60 need no big integers" (seed: u64) {
  var rng = random.new(seed)
  check_without_big_integers<2, 4, 4>(edit rng)
  check_without_big_integers<3, 5, 5>(edit rng)
  check_without_big_integers<2, 3, 2>(edit rng)
  check_without_big_integers<3, 3, 2>(edit rng)
}

// The radii are like the points' distances, or nearly equal and far larger, or next to nothing.
fn check_clear<d, n, m>(edit rng: Rng) {
  (points, scale) = (samples.draw<d, n>(edit rng, :scattered), rng.between(-140, 170))
  scaled: [[F64; d]; n] = array_of(i => array_of(axis => points[i][axis].ldexp(scale)))
  (shared, power) = [(0.0, scale), (1e13, scale), (0.0, -1000)][rng.below(3)]
  radii: [F64; m] = array_of(_ => (shared + rng.float()).ldexp(power))
  expect (scaled, radii, ask_with_radii(scaled, radii).stage) == (scaled, radii, :plain)
}

// The seed is fixed, since scattered points come near a tie once in a long while.
test "a clear call is plain at any scale" {
  var rng = random.new(1)
  for _ in 0..1000 {
    check_clear<2, 4, 4>(edit rng)
    check_clear<3, 5, 5>(edit rng)
    check_clear<2, 3, 2>(edit rng)
    check_clear<3, 3, 2>(edit rng)
  }
}
