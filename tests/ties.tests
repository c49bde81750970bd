// The rules for numbers, which break ties.

import random { Rng }
import ./calls { Call, Given, ask }
import ./kinds { Kind, Rule, all_but_nearer, check_rule, weighted, weighted_round }
import ./plain
import ./samples { Shape, array_of }

type TieIsShifted {}

TieIsShifted is Rule {
  fn check<d, n, m, W: Given>(self, edit rng: Rng) {
    for _ in 0..10 {
      call = samples.draw_degenerate_call<d, n, m, W>(edit rng)
      numbers = samples.distinct_numbers<n>(edit rng)
      expect (call, numbers, call.ask(numbers).sign) == (call, numbers, call.shifted_sign(numbers))
    }
  }
}

// A nearer test's tie never comes to a shift, and nearer.tests has its rule.
test "a broken tie has the sign that the shifted points have" (seed: u64) {
  check_rule(TieIsShifted {}, all_but_nearer, seed)
}

fn check_numbers<d, n, m, W: Given>(call: Call<d, n, m, W>, numbers: [Int; n]) {
  (exact, broken) = (call.ask(), call.ask(numbers))
  expect broken.sign != 0
  expect if exact.sign == 0 { broken.stage == :tie_break } else { broken == exact }
  expect call.ask([numbers[0]; n]) == exact
  for i in 0..call.numbered() {
    for j in 0..i {
      var renumbered = copy numbers
      renumbered.swap(i, j)
      expect call.swapped(i, j).ask(renumbered).sign == -broken.sign

      renumbered[i] = renumbered[j]
      expect call.ask(renumbered) == exact
    }
  }
}

type NumbersOnlyChangeZero {}

NumbersOnlyChangeZero is Rule {
  fn check<d, n, m, W: Given>(self, edit rng: Rng) {
    numbers = samples.distinct_numbers<n>(edit rng)
    check_numbers(samples.draw_degenerate_call<d, n, m, W>(edit rng), numbers)
    for shape in Shape.all {
      check_numbers(samples.draw_call<d, n, m, W>(edit rng, shape), numbers)
    }
  }
}

test "numbers only change a zero, and a swap still flips the sign" (seed: u64) {
  check_rule(NumbersOnlyChangeZero {}, Kind.all, seed)
}

fn check_equal<d, n, m, W: Given>(drawn: Call<d, n, m, W>, edit rng: Rng) {
  numbers = samples.distinct_numbers<n>(edit rng)
  for shared in [samples.any_float(edit rng), drawn.floats[0]] {
    // Radii are equal whatever their signs.
    floats: [F64; m] =
      array_of(i => if W.is_radius { shared.copysign(drawn.floats[i]) } else { shared })
    call = Call { ..drawn, floats }
    expect (call, call.ask()) == (call, call.ask_unweighted())
    expect (call, call.ask(numbers)) == (call, call.ask_unweighted(numbers))
  }
}

type EqualWeightsAreNone {}

EqualWeightsAreNone is Rule {
  fn check<d, n, m, W: Given>(self, edit rng: Rng) {
    check_equal(samples.draw_degenerate_call<d, n, m, W>(edit rng), edit rng)
    for shape in Shape.all {
      check_equal(samples.draw_call<d, n, m, W>(edit rng, shape), edit rng)
    }
  }
}

test "equal weights or radii give the answers that none do" (seed: u64) {
  check_rule(EqualWeightsAreNone {}, weighted, seed)
}

fn check_copy<d, n, m, W: Given>(edit rng: Rng, shape: Shape) {
  var points = samples.draw_at_any_scale<d, n>(edit rng, shape)
  corner = rng.below(n - 1)
  points[n - 1] = points[corner]
  (numbers, call) =
    (samples.distinct_numbers<n>(edit rng), samples.call_on<d, n, m, W>(points, edit rng))
  turn = ask(array_of<d + 1, [F64; d]>(i => points[i])).sign
  if turn == 0 { return }

  (last, other) = (W.of(call.floats[n - 1]), W.of(call.floats[corner]))
  is_inside = if last == other { numbers[n - 1] > numbers[corner] } else { last > other }
  answer = call.ask(numbers)
  expect (call, answer.sign == turn, answer.stage == :tie_break) == (call, is_inside, last == other)
}

type HeavierCopyIsInside {}

HeavierCopyIsInside is Rule {
  fn check<d, n, m, W: Given>(self, edit rng: Rng) {
    for shape in Shape.all { check_copy<d, n, m, W>(edit rng, shape) }
  }
}

test "a corner's copy is inside if it's heavier, or as heavy and higher-numbered" (seed: u64) {
  check_rule(HeavierCopyIsInside {}, weighted_round, seed)
}

// The signs of any real points obey the Grassmann-Plücker relation. With the other arguments fixed,
// [ab][cd] - [ac][bd] + [ad][bc] is zero, so its three terms can't all have the same sign. This
// knows nothing of how ties are broken.
type TiesAreConsistent {}

TiesAreConsistent is Rule {
  fn check<d, n, m, W: Given>(self, edit rng: Rng) {
    for _ in 0..10 {
      points = samples.draw_degenerate<d, n + 2>(edit rng)
      numbers = samples.distinct_numbers<n + 2>(edit rng)
      floats = List.filled_by(n + 2, _ => F64(rng.between(0, 2)))
      signs = [(0, 1), (2, 3), (0, 2), (1, 3), (0, 3), (1, 2)].map(
        pair => sign_with<d, n, m, W>(points, numbers, floats, pair)
      )
      terms = [signs[0] * signs[1], -signs[2] * signs[3], signs[4] * signs[5]]
      expect terms.has(1) and terms.has(-1)
    }
  }
}

// Asks about two of the first four points, and all the rest.
fn sign_with<d, n, m, W: Given>(
  points: [[F64; d]],
  numbers: [Int],
  floats: [F64],
  pair: (Int, Int),
) -> Int {
  picks: [Int; n] = array_of(i => if i < 2 { [pair.0, pair.1][i] } else { i + 2 })
  call = Call<d, n, m, W> {
    points: array_of(i => points[picks[i]]),
    floats: array_of(i => floats[picks[i]]),
  }

  call.ask(array_of<n, Int>(i => numbers[picks[i]])).sign
}

// A nearer test isn't a determinant of its points, so it has no such relation.
test "broken ties don't contradict each other" (seed: u64) {
  check_rule(TiesAreConsistent {}, all_but_nearer, seed)
}

// With weights, three points on a line can be on a circle, and copies needn't tie. Random samples
// seldom reach the terms that this takes.
test "any four weighted points of a 3 by 2 grid break their tie as the plain version does" {
  weights = [0.0, each(0.0, 1.0), each(0.0, 2.0), each(-1.0, 0.0, 2.0)]
  grid = List.filled_by(6, i => [F64(i % 3), F64(i / 3)])
  for choice in 0..6 * 6 * 6 * 6 {
    points: [[F64; 2]; 4] = array_of(i => grid[choice / Int(6).pow(i) % 6])
    expect (points, ask(points, [0, 1, 2, 3], weights))
      == (points, plain.decide(points, [0, 1, 2, 3], weights))
  }
}
