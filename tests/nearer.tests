// The nearer tests' own rules. The other files have those that they share with the other tests.

import predicates { Answer, NotFinite, Point2, nearer_in_plane, nearer_in_space }
import random { Rng }
import ./calls { Given, broken }
import ./kinds { Rule, check_rule, nearer }
import ./samples { Shape }

const row: [Point2; 3] = [[0, 0], [4, 0], [3, 0]]

test "the nearer point is the one with less power" {
  expect nearer_in_plane(row[0], row[1], row[2]) == Answer { sign: -1, stage: :plain }
  expect nearer_in_plane(row[0], row[1], row[2], weights: [9, 0]).sign == 1
  expect nearer_in_plane(row[0], row[1], row[2], weights: [8, 0]).sign == 0
  expect nearer_in_space([1e200, 0, 0], [1e200, 0, 1e-200], [0, 0, 0]).sign == 1
}

test "in a tie, the higher number is the nearer" {
  (a, b, q) = (row[0], row[1], row[2])
  expect nearer_in_plane(a, b, q, [5, 2], [8, 0]) == Answer { sign: 1, stage: :tie_break }
  expect nearer_in_plane(a, b, q, [2, 5], [8, 0]) == Answer { sign: -1, stage: :tie_break }
  expect nearer_in_plane(a, b, q, [2, 2], [8, 0]) == Answer { sign: 0, stage: :compensated }
}

test "the place is at position 2 in a refusal, and so comes after both weights" {
  nan = F64.nan()
  expect nearer_in_plane([0, 0], [4, 0], [nan, 0]) fails NotFinite { position: 2 }
  expect nearer_in_space([0, 0, 0], [4, 0, 0], [0, 0, nan]) fails NotFinite { position: 2 }
  expect nearer_in_plane([0, 0], [4, 0], [nan, 0], weights: [0, nan]) fails NotFinite {
    position: 1,
  }
}

test "a call is clear from far away, where the two squared distances would round alike" {
  expect nearer_in_plane([0, 0], [1, 0], [1e30, 1e30]) == Answer { sign: -1, stage: :plain }
}

type HigherNumberIsNearer {}

HigherNumberIsNearer is Rule {
  fn check<d, n, m, W: Given>(self, edit rng: Rng) {
    for shape in Shape.all {
      call = samples.draw_call<d, n, m, W>(edit rng, shape)
      numbers = samples.distinct_numbers<n>(edit rng)
      by_number = broken(if numbers[0] > numbers[1] { 1 } else { -1 })
      expect call.ask(numbers) == if call.ask().sign == 0 { by_number } else { call.ask() }
    }
  }
}

test "on hard samples, numbers give each tie to the higher one" (seed: u64) {
  check_rule(HigherNumberIsNearer {}, nearer, seed)
}
