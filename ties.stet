// Breaks ties by Simulation of Simplicity (Edelsbrunner and Mücke, 1990).
//
// Imagine that each point is shifted along each axis by an infinitesimal amount. A point with a
// lower number is shifted infinitely further than one with a higher number, and each is shifted
// infinitely further along x than y, and along y than z. The determinant is then a polynomial in
// the shifts, and its largest term that isn't zero gives its sign. The shifts depend only on the
// numbers, so all the side tests describe the same set of points.
//
// The circle and sphere tests use those same shifts, and also raise each point's squared length,
// which pushes it outside the circle through the others. That too is more for a lower number, and
// it's infinitely more than any shift. A raise can't push a point out of the circle of a triangle
// that it's in, unless it's a copy of a corner. Only there does it contradict the side tests.
//
// To raise a point is to make it lighter. A raise's coefficient doesn't depend on the weights, so
// they only come in if every raise fails, as it does when all of the points are flat.
//
// This file tries the one term that's nearly always the first, and ties/in_order.stet tries all.

part ties/in_order
part proofs/agreement, proofs/lead, proofs/sorting, proofs/swaps, proofs/terms

import ./answers { has_right_sign }
import ./determinant { no_weights }
import ./evident { Tie }
import ./exact { Row, rows_of, sign_of, signed }
import ./numbers/rough { Rough }
import ./predicates { NotFinite, Sign }
import ./rounding
import ./sizes { line_points, plane_points, round_surplus, sphere_points }
import ./stages { are_finite, are_finite_with }
import ./weighing { Weight }

// A broken tie has a sign that depends only on the sorted points, and on whether sorting them takes
// an even number of swaps.
pub spec fn is_broken_by<d, n, m, W: Weight>(
  sign: Int,
  points: [[F64; d]; n],
  numbers: [Int; n],
  weights: [W; m],
) -> Bool {
  opaque

  if leading_sign(points, numbers, m > 0) != 0 {
    sign == leading_sign(points, numbers, m > 0)
  } else {
    break_tie_in_order(points, numbers, weights) returns _
      and sign == (break_tie_in_order(points, numbers, weights) catch _ { 0 })
  }
}

pub fn are_distinct<n>(numbers: [Int; n]) -> Bool {
  every i in 0..n {
    every j in 0..i { numbers[i] != numbers[j] }
  }
}

// Nearly always, what's known of the tie says which term is the first that isn't zero. A term's
// sign doesn't depend on the points' order, so that one can be tried without sorting them.
pub inline fn break_tie<d, n, m, W: Weight>(
  points: [[F64; d]; n],
  numbers: [Int; n],
  tie: Tie<d>,
  weights: [W; m],
) -> Sign fails NotFinite {
  proved require are_finite_with(points, weights),
    are_distinct(numbers),
    evident.describes(tie, points)
  proved require m == 0 or tie == Tie<d>.unexplained()

  claim succeeds and result != 0
  claim if succeeds and rounding.is_right() { is_broken_by(result, points, numbers, weights) }

  sign = if n == d + round_surplus and tie.flat_axis() is none {
    raised_term(points, lowest_to_raise(numbers, tie))
  } else {
    shifted_term(points, numbers, tie.flat_axis() else 0)
  }

  proof if rounding.is_right() and sign != 0 { quick_term_leads(points, numbers, tie, sign, m > 0) }
  if sign != 0 { sign } else { break_tie_in_order(points, numbers, weights) }
}

// The position of the lowest number. This is written out so that it becomes conditional moves, as a
// loop would become slower vector code.
inline fn lowest<n>(numbers: [Int; n]) -> Int {
  claim 0 <= result < n, every i in 0..n { numbers[result] <= numbers[i] }

  first = lower((numbers[0], 0), (numbers[1], 1))
  if n == 3 { return lower(first, (numbers[2], 2)).1 }
  second = lower((numbers[2], 2), (numbers[3], 3))
  if n == 4 { lower(first, second).1 } else { lower(lower(first, (numbers[n - 1], 4)), second).1 }
}

inline fn lower(a: (Int, Int), b: (Int, Int)) -> (Int, Int) {
  (min(a.0, b.0), if b.0 < a.0 { b.1 } else { a.1 })
}

// Raising the point that's off a rectangle does nothing, since the others are on a plane.
inline fn lowest_to_raise<d, n>(numbers: [Int; n], tie: Tie<d>) -> Int {
  claim result
    == if n == sphere_points and tie.is_off_rectangle(lowest(numbers)) {
      second_lowest(numbers)
    } else {
      lowest(numbers)
    }

  least = lowest(numbers)
  if n != sphere_points { return least }
  next = other(lowest(four_others(numbers, least)), least)
  if tie.is_off_rectangle(least) { next } else { least }
}

inline fn four_others<n>(numbers: [Int; n], left_out: Int) -> [Int; 4] {
  [
    numbers[other(0, left_out)],
    numbers[other(1, left_out)],
    numbers[other(2, left_out)],
    numbers[other(3, left_out)],
  ]
}

// The position of the ith point, once one has been left out.
inline fn other(i: Int, left_out: Int) -> Int { i + Int(i >= left_out) }

inline fn negated(sign: Sign, times: Int) -> Sign { sign * (1 - 2 * (times & 1)) }

// The term that raises one point. Its coefficient is a side test of the others.
inline fn raised_term<d, n>(points: [[F64; d]; n], raised: Int) -> Sign fails NotFinite {
  proved require n == d + round_surplus, 0 <= raised < n

  claim if are_finite(points) { succeeds }
  claim if succeeds and rounding.is_right() {
    result == sign_of(exact.raised(rows_of(points), raised))
  }

  proof raised_is_side(points, raised)
  (a, b, c) = (points[other(0, raised)], points[other(1, raised)], points[other(2, raised)])
  sign = if d == 2 {
    exact_sign([a, b, c], no_weights)
  } else {
    exact_sign([a, b, c, points[other(3, raised)]], no_weights)
  }

  negated(sign, raised + n)
}

// The term that shifts the lowest-numbered point along an axis. Its coefficient is the same test of
// the other points without that axis. For a circle or a sphere, they have to be flat along it.
inline fn shifted_term<d, n>(points: [[F64; d]; n], numbers: [Int; n], axis: Int) -> Sign
    fails NotFinite {
  proved require are_finite(points), are_distinct(numbers), may_shift(points, axis)

  claim succeeds
  claim if succeeds and rounding.is_right() {
    result == shift_sign(rows_of(points), lowest(numbers), second_lowest(numbers), axis)
  }

  shifted = lowest(numbers)
  proof shifted_is_smaller_test(points, numbers, shifted, axis)
  (x, y) = (other(0, axis), other(1, axis))
  (a, b) = (points[other(0, shifted)], points[other(1, shifted)])
  if n == line_points { return negated(compare(b[x], a[x]), shifted + axis + 1) }

  c = points[other(2, shifted)]
  sign = if d == 2 {
    compare(a[x], b[x]) * compare(a[x], c[x]) * compare(b[x], c[x])
  } else if n == plane_points {
    exact_sign([[a[x], a[y]], [b[x], b[y]], [c[x], c[y]]], no_weights)
  } else {
    e = points[other(3, shifted)]
    rest = four_others(numbers, shifted)
    circle_term([[a[x], a[y]], [b[x], b[y]], [c[x], c[y]], [e[x], e[y]]], rest)
  }

  negated(sign, shifted + axis + 1)
}

// If the other points are on one circle, the next term raises the lowest of them too.
inline fn circle_term(points: [[F64; 2]; 4], numbers: [Int; 4]) -> Sign fails NotFinite {
  claim if are_finite(points) { succeeds }
  claim if succeeds and rounding.is_right() {
    result == circle_sign(rows_of(points), lowest(numbers))
  }

  sign = exact_sign(points, no_weights)
  if sign != 0 { sign } else { raised_term(points, lowest(numbers)) }
}

inline fn compare(a: F64, b: F64) -> Sign { Int(a > b) - Int(a < b) }

// The exact sign, for a caller that doesn't need the stage.
inline fn exact_sign<d, n, m, W: Weight>(points: [[F64; d]; n], weights: [W; m]) -> Sign
    fails NotFinite {
  claim if are_finite_with(points, weights) { succeeds }
  claim if succeeds and rounding.is_right_with<W>() { result == exact.sign_with(points, weights) }

  rough = Rough.of(points, weights)
  if rough.is_certain() { rough.sign() } else { close_sign(points, rough, weights) }
}

simd fn close_sign<d, n, m, W: Weight>(
  points: [[F64; d]; n],
  rough: Rough<d, n>,
  weights: [W; m],
) -> Sign fails NotFinite {
  proved require rough.is_of(points, weights)
  claim if are_finite_with(points, weights) { succeeds }

  if evident.tie(points, rough, weights) is not none {
    0
  } else {
    stages.settle(points, rough, weights).sign
  }
}
