// The nearer tests' own rules. signs.tests has those that they share with the other tests.

import predicates { Answer, NotFinite, Point2, nearer_in_plane, nearer_in_space }
import random { Rng }
import ./calls { ask }
import ./plain
import ./samples { Shape, array_of }

const row: [Point2; 3] = [[0, 0], [4, 0], [3, 0]]

test "the nearer point is the one with less power" {
  expect nearer_in_plane(row[0], row[1], row[2]) == Answer { sign: -1, stage: :plain }
  expect nearer_in_plane(row[0], row[1], row[2], weights: [9, 0]).sign == 1
  expect nearer_in_plane(row[0], row[1], row[2], weights: [8, 0]).sign == 0
  expect nearer_in_space([1e200, 0, 0], [1e200, 0, 1e-200], [0, 0, 0]).sign == 1
}

test "in a tie, the higher number is the nearer" {
  (a, b, q) = (row[0], row[1], row[2])
  expect nearer_in_plane(a, b, q, [5, 2], [8, 0]) == Answer { sign: 1, stage: :tie_break }
  expect nearer_in_plane(a, b, q, [2, 5], [8, 0]) == Answer { sign: -1, stage: :tie_break }
  expect nearer_in_plane(a, b, q, [2, 2], [8, 0]) == Answer { sign: 0, stage: :compensated }
}

test "the place is at position 2 in a refusal, and so comes after both weights" {
  nan = F64.nan()
  expect nearer_in_plane([0, 0], [4, 0], [nan, 0]) fails NotFinite { position: 2 }
  expect nearer_in_space([0, 0, 0], [4, 0, 0], [0, 0, nan]) fails NotFinite { position: 2 }
  expect nearer_in_plane([0, 0], [4, 0], [nan, 0], weights: [0, nan]) fails NotFinite {
    position: 1,
  }
}

test "a call is clear from far away, where the two squared distances would round alike" {
  expect nearer_in_plane([0, 0], [1, 0], [1e30, 1e30]) == Answer { sign: -1, stage: :plain }
}

fn check_rules<d>(edit rng: Rng, shape: Shape) {
  (points, weights) = samples.draw_weighted<d, 3, 2>(edit rng, shape)
  numbers = samples.distinct_numbers<3>(edit rng)
  (exact, broken) = (ask(points, none, weights), ask(points, numbers, weights))
  unless_equal = if weights[0] == weights[1] { [0.0, 0.0] } else { weights }
  expect (points, weights, exact) == (points, weights, plain.settle(points, unless_equal))

  by_number = Answer { sign: if numbers[0] > numbers[1] { 1 } else { -1 }, stage: :tie_break }
  expect broken == if exact.sign == 0 { by_number } else { exact }
  expect ask(points, [numbers[0]; 3], weights) == exact

  (swapped, reweighted) = ([points[1], points[0], points[2]], [weights[1], weights[0]])
  expect ask(swapped, none, reweighted).sign == -exact.sign
  expect ask(swapped, [numbers[1], numbers[0], numbers[2]], reweighted).sign == -broken.sign
}

test "the stage is the plain version's, numbers only change a zero, and a swap flips the sign" (
  seed: u64,
) {
  var rng = random.new(seed)
  for shape in Shape.all {
    check_rules<2>(edit rng, shape)
    check_rules<3>(edit rng, shape)
  }
}

test "no weights are the same as equal ones, of any size" (seed: u64, shape: Shape) {
  var rng = random.new(seed)
  weights = [samples.any_float(edit rng); 2]
  (p, _) = samples.draw_weighted<2, 3, 2>(edit rng, shape)
  expect nearer_in_plane(p[0], p[1], p[2]) == ask(p, none, weights)
  (s, _) = samples.draw_weighted<3, 3, 2>(edit rng, shape)
  expect nearer_in_space(s[0], s[1], s[2]) == ask(s, none, weights)
}
