import random { Rng }
import ./calls { ask }
import ./model
import ./plain
import ./samples { Shape, array_of }

fn check_against_model<d, n, m>(edit rng: Rng) {
  (points, numbers) =
    (samples.draw_degenerate<d, n>(edit rng), samples.distinct_numbers<n>(edit rng))
  weights = samples.weights_for<d, n, m>(points, edit rng)
  expect (points, numbers, weights, ask(points, numbers, weights).sign)
    == (points, numbers, weights, model.shifted_sign(points, numbers, weights))
}

test "a broken tie has the sign that the shifted points have" (seed: u64) {
  var rng = random.new(seed)
  for _ in 0..10 {
    check_against_model<2, 3, 0>(edit rng)
    check_against_model<3, 4, 0>(edit rng)
    check_against_model<2, 4, 0>(edit rng)
    check_against_model<3, 5, 0>(edit rng)
    check_against_model<2, 4, 4>(edit rng)
    check_against_model<3, 5, 5>(edit rng)
  }
}

fn check_rules<d, n, m>(points: [[F64; d]; n], numbers: [Int; n], weights: [F64; m]) {
  (exact, broken) = (ask(points, none, weights), ask(points, numbers, weights))
  expect broken.sign != 0
  expect if exact.sign == 0 { broken.stage == :tie_break } else { broken == exact }
  for i in 0..n {
    for j in 0..i {
      var swapped = copy points, renumbered = copy numbers, reweighted = copy weights
      swapped.swap(i, j)
      renumbered.swap(i, j)
      if m > 0 { reweighted.swap(i, j) }
      expect ask(swapped, renumbered, reweighted).sign == -broken.sign

      renumbered[i] = renumbered[j]
      expect ask(points, renumbered, weights) == exact
    }
  }
}

fn check_rules_on_samples<d, n, m>(edit rng: Rng, shape: Shape) {
  numbers = samples.distinct_numbers<n>(edit rng)
  for points in [
    samples.draw_at_any_scale<d, n>(edit rng, shape),
    samples.draw_degenerate<d, n>(edit rng),
  ] {
    check_rules(points, numbers, samples.weights_for<d, n, m>(points, edit rng))
  }
}

test "numbers only change a zero, and a swap still flips the sign" (seed: u64, shape: Shape) {
  var rng = random.new(seed)
  check_rules_on_samples<2, 3, 0>(edit rng, shape)
  check_rules_on_samples<3, 4, 0>(edit rng, shape)
  check_rules_on_samples<2, 4, 0>(edit rng, shape)
  check_rules_on_samples<3, 5, 0>(edit rng, shape)
  check_rules_on_samples<2, 4, 4>(edit rng, shape)
  check_rules_on_samples<3, 5, 5>(edit rng, shape)
}

fn check_equal_weights<d, n>(edit rng: Rng, shape: Shape) {
  numbers = samples.distinct_numbers<n>(edit rng)
  weights = [samples.any_float(edit rng); n]
  for points in [
    samples.draw_at_any_scale<d, n>(edit rng, shape),
    samples.draw_degenerate<d, n>(edit rng),
  ] {
    expect ask(points, none, weights) == ask(points)
    expect ask(points, numbers, weights) == ask(points, numbers)
  }
}

test "equal weights give the answers that none do" (seed: u64, shape: Shape) {
  var rng = random.new(seed)
  check_equal_weights<2, 4>(edit rng, shape)
  check_equal_weights<3, 5>(edit rng, shape)
}

fn check_copies<d, n>(edit rng: Rng, shape: Shape) {
  var points = samples.draw_at_any_scale<d, n>(edit rng, shape)
  corner = rng.below(n - 1)
  points[n - 1] = points[corner]
  (numbers, weights) =
    (samples.distinct_numbers<n>(edit rng), samples.weights_for<d, n, n>(points, edit rng))
  turn = ask(array_of<d + 1, [F64; d]>(i => points[i])).sign
  if turn == 0 { return }

  is_tie = weights[n - 1] == weights[corner]
  is_inside = if is_tie {
    numbers[n - 1] > numbers[corner]
  } else {
    weights[n - 1] > weights[corner]
  }

  answer = ask(points, numbers, weights)
  expect (points, weights, answer.sign == turn, answer.stage == :tie_break)
    == (points, weights, is_inside, is_tie)
}

test "a corner's copy is inside if it's heavier, or as heavy and higher-numbered" (seed: u64) {
  var rng = random.new(seed)
  for shape in Shape.all {
    check_copies<2, 4>(edit rng, shape)
    check_copies<3, 5>(edit rng, shape)
  }
}

// The signs of any real points obey the Grassmann-Plücker relation. With the other arguments fixed,
// [ab][cd] - [ac][bd] + [ad][bc] is zero, so its three terms can't all have the same sign. This
// knows nothing of how ties are broken.
fn check_consistent<d, n, m>(edit rng: Rng) {
  points = samples.draw_degenerate<d, n + 2>(edit rng)
  numbers = samples.distinct_numbers<n + 2>(edit rng)
  weights = List.filled_by(n + 2, _ => F64(rng.between(0, 2)))
  terms = [
    sign_with<d, n, m>(points, numbers, weights, 0, 1)
      * sign_with<d, n, m>(points, numbers, weights, 2, 3),
    -sign_with<d, n, m>(points, numbers, weights, 0, 2)
      * sign_with<d, n, m>(points, numbers, weights, 1, 3),
    sign_with<d, n, m>(points, numbers, weights, 0, 3)
      * sign_with<d, n, m>(points, numbers, weights, 1, 2),
  ]

  expect terms.has(1) and terms.has(-1)
}

// Asks about two of the first four points, and all the rest.
fn sign_with<d, n, m>(
  points: [[F64; d]],
  numbers: [Int],
  weights: [F64],
  first: Int,
  second: Int,
) -> Int {
  picks: [Int; n] = array_of(i => if i < 2 { [first, second][i] } else { i + 2 })
  picked: [[F64; d]; n] = array_of(i => points[picks[i]])
  var given = [0.0; m]
  for i in 0..m { given[i] = weights[picks[i]] }
  ask(picked, array_of<n, Int>(i => numbers[picks[i]]), given).sign
}

test "broken ties don't contradict each other" (seed: u64) {
  var rng = random.new(seed)
  for _ in 0..10 {
    check_consistent<2, 3, 0>(edit rng)
    check_consistent<3, 4, 0>(edit rng)
    check_consistent<2, 4, 0>(edit rng)
    check_consistent<3, 5, 0>(edit rng)
    check_consistent<2, 4, 4>(edit rng)
    check_consistent<3, 5, 5>(edit rng)
  }
}

// With weights, three points on a line can be on a circle, and copies needn't tie. Random samples
// seldom reach the terms that this takes.
test "any four weighted points of a 3 by 2 grid break their tie as the plain version does" {
  weights = [0.0, each(0.0, 1.0), each(0.0, 2.0), each(-1.0, 0.0, 2.0)]
  grid = List.filled_by(6, i => [F64(i % 3), F64(i / 3)])
  for choice in 0..6 * 6 * 6 * 6 {
    points: [[F64; 2]; 4] = array_of(i => grid[choice / Int(6).pow(i) % 6])
    expect (points, ask(points, [0, 1, 2, 3], weights))
      == (points, plain.decide(points, [0, 1, 2, 3], weights))
  }
}
