import random { Rng }
import ./calls { ask }
import ./model
import ./samples { Shape, array_of }

fn check_against_model<d, n>(edit rng: Rng) {
  (points, numbers) =
    (samples.draw_degenerate<d, n>(edit rng), samples.distinct_numbers<n>(edit rng))
  expect (points, numbers, ask(points, numbers).sign)
    == (points, numbers, model.shifted_sign(points, numbers))
}

test "a broken tie has the sign that the shifted points have" (seed: u64) {
  var rng = random.new(seed)
  for _ in 0..10 {
    check_against_model<2, 3>(edit rng)
    check_against_model<3, 4>(edit rng)
    check_against_model<2, 4>(edit rng)
    check_against_model<3, 5>(edit rng)
  }
}

fn check_rules<d, n>(points: [[F64; d]; n], numbers: [Int; n]) {
  (exact, broken) = (ask(points), ask(points, numbers))
  expect broken.sign != 0
  expect if exact.sign == 0 { broken.stage == :tie_break } else { broken == exact }
  for i in 0..n {
    for j in 0..i {
      var swapped = copy points, renumbered = copy numbers
      swapped.swap(i, j)
      renumbered.swap(i, j)
      expect ask(swapped, renumbered).sign == -broken.sign

      renumbered[i] = renumbered[j]
      expect ask(points, renumbered) == exact
    }
  }
}

fn check_rules_on_samples<d, n>(edit rng: Rng, shape: Shape) {
  numbers = samples.distinct_numbers<n>(edit rng)
  check_rules(samples.draw_at_any_scale<d, n>(edit rng, shape), numbers)
  check_rules(samples.draw_degenerate<d, n>(edit rng), numbers)
}

test "numbers only change a zero, and a swap still flips the sign" (seed: u64, shape: Shape) {
  var rng = random.new(seed)
  check_rules_on_samples<2, 3>(edit rng, shape)
  check_rules_on_samples<3, 4>(edit rng, shape)
  check_rules_on_samples<2, 4>(edit rng, shape)
  check_rules_on_samples<3, 5>(edit rng, shape)
}

// The signs of any real points obey the Grassmann-Plücker relation. With the other arguments fixed,
// [ab][cd] - [ac][bd] + [ad][bc] is zero, so its three terms can't all have the same sign. This
// knows nothing of how ties are broken.
fn check_consistent<d, n>(edit rng: Rng) {
  points = samples.draw_degenerate<d, n + 2>(edit rng)
  numbers = samples.distinct_numbers<n + 2>(edit rng)
  terms = [
    sign_with<d, n>(points, numbers, 0, 1) * sign_with<d, n>(points, numbers, 2, 3),
    -sign_with<d, n>(points, numbers, 0, 2) * sign_with<d, n>(points, numbers, 1, 3),
    sign_with<d, n>(points, numbers, 0, 3) * sign_with<d, n>(points, numbers, 1, 2),
  ]

  expect terms.has(1) and terms.has(-1)
}

// Asks about two of the first four points, and all the rest.
fn sign_with<d, n>(points: [[F64; d]], numbers: [Int], first: Int, second: Int) -> Int {
  picks: [Int; n] = array_of(i => if i < 2 { [first, second][i] } else { i + 2 })
  picked: [[F64; d]; n] = array_of(i => points[picks[i]])
  ask(picked, array_of<n, Int>(i => numbers[picks[i]])).sign
}

test "broken ties don't contradict each other" (seed: u64) {
  var rng = random.new(seed)
  for _ in 0..10 {
    check_consistent<2, 3>(edit rng)
    check_consistent<3, 4>(edit rng)
    check_consistent<2, 4>(edit rng)
    check_consistent<3, 5>(edit rng)
  }
}
