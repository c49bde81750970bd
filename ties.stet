// Breaks ties by Simulation of Simplicity (Edelsbrunner and Mücke, 1990).
//
// Imagine that each point is shifted along each axis by an infinitesimal amount. A point with a
// lower number is shifted infinitely further than one with a higher number, and each is shifted
// infinitely further along x than y, and along y than z. The determinant is then a polynomial in
// the shifts, and its largest term that isn't zero gives its sign. The shifts depend only on the
// numbers, so all the side tests describe the same set of points.
//
// The circle and sphere tests use those same shifts, and also raise each point's squared length,
// which pushes it outside the circle through the others. That too is more for a lower number, and
// it's infinitely more than any shift. A raise can't push a point out of the circle of a triangle
// that it's in, unless it's a copy of a corner. Only there does it contradict the side tests.
//
// To raise a point is to make it lighter. A raise's coefficient doesn't depend on the weights, so
// they only come in if every raise fails, as it does when all of the points are flat.

part proofs/agreement, proofs/lead, proofs/sorting, proofs/swaps, proofs/terms

import ./determinant { no_weights }
import ./evident { Tie }
import ./exact { Row, rows_of, sign_of, signed }
import ./sizes { line_points, plane_points, round_surplus, sphere_points }
import ./numbers/rough { Rough }
import ./predicates { Answer, NotFinite, Sign, Stage }
import ./rounding
import ./stages { are_finite, are_finite_with, is_first_bad }
import ./weighing { Weight }

// A point's place in the order of the numbers. Only the lowest three ever need to be shifted.
type Rank = Int where 0 <= it <= 2

// A product of shifts, given as the point that's shifted along each of x, y and z.
type Term = [Rank?; 3]

// The terms from the largest down. Those that would repeat an earlier coefficient are left out.
// After these comes a term that shifts a point along every axis, and which always settles the tie.
const terms_2d: List<Term> = [[0, none, none], [none, 0, none], [1, none, none]]

const terms_3d: List<Term> = [
  [0, none, none],
  [none, 0, none],
  [none, none, 0],
  [1, none, none],
  [1, 0, none],
  [1, none, 0],
  [none, 1, none],
  [none, 1, 0],
  [none, none, 1],
  [2, none, none],
  [2, 0, none],
  [2, none, 0],
  [2, 1, none],
]

// How a call's answer follows from the exact one, which doesn't depend on the numbers. The code is
// too large for the prover to look inside, so the rules in proved.stet rest on this.
pub spec fn is_answer<d, n, m, W: Weight>(
  points: [[F64; d]; n],
  numbers: [Int; n]?,
  answer: Answer,
  weights: [W; m],
) -> Bool {
  rough = Rough.of(points, weights)
  if rough.is_certain() {
    answer == Answer { sign: rough.sign(), stage: :plain }
  } else {
    is_close_answer(points, numbers, rough, answer, weights)
  }
}

spec fn is_close_answer<d, n, m, W: Weight>(
  points: [[F64; d]; n],
  numbers: [Int; n]?,
  rough: Rough<d, n>,
  answer: Answer,
  weights: [W; m],
) -> Bool {
  require rough.is_of(points, weights)

  if evident.tie(points, rough, weights) is not none {
    follows_from(Answer { sign: 0, stage: stages.stage_of_tie(points, weights) }, numbers, answer)
  } else {
    stages.settle(points, rough, weights) returns settled and follows_from(settled, numbers, answer)
  }
}

spec fn follows_from<n>(settled: Answer, numbers: [Int; n]?, answer: Answer) -> Bool {
  if settled.sign == 0 and numbers is some(given) and are_distinct(given) {
    answer.sign != 0 and answer.stage == :tie_break
  } else {
    answer == settled
  }
}

// The sign is the exact one, unless that's zero and the tie was broken.
pub spec fn is_exact<d, n, m, W: Weight>(
  points: [[F64; d]; n],
  answer: Answer,
  weights: [W; m],
) -> Bool {
  exact.sign_with(points, weights) == if answer.stage == :tie_break { 0 } else { answer.sign }
}

// The sign is the exact one, or if that's zero and the numbers are distinct, a broken tie's.
pub spec fn has_right_sign<d, n, m, W: Weight>(
  points: [[F64; d]; n],
  numbers: [Int; n]?,
  sign: Int,
  weights: [W; m],
) -> Bool {
  if exact.sign_with(points, weights) == 0 and numbers is some(given) and are_distinct(given) {
    sign != 0 and is_broken_by(sign, points, given, weights)
  } else {
    sign == exact.sign_with(points, weights)
  }
}

// All three of those, with what each supposes about rounding.
pub spec fn is_right_answer<d, n, m, W: Weight>(
  points: [[F64; d]; n],
  numbers: [Int; n]?,
  answer: Answer,
  weights: [W; m],
) -> Bool {
  is_answer(points, numbers, answer, weights)
    and (not rounding.is_right_for(points, weights) or is_exact(points, answer, weights))
    and (not rounding.is_right_with<W>() or has_right_sign(points, numbers, answer.sign, weights))
}

// What `is_right_answer` says of the other tests.
pub spec fn is_nearer_answer<d, W: Weight>(
  points: [[F64; d]; 3],
  numbers: [Int; 2]?,
  answer: Answer,
  weights: [W; 2],
) -> Bool {
  rough = Rough.of(points, weights)
  is_from_stages = if rough.is_certain() {
    answer == Answer { sign: rough.sign(), stage: :plain }
  } else {
    stages.settle(points, rough, weights) returns settled
      and settled.stage != :tie_break
      and follows_from(settled, numbers, answer)
  }

  is_from_stages
    and (answer.stage != :tie_break
      or (numbers is some(given) and answer.sign == sign_of(given[0] - given[1])))
    and (not rounding.is_right_for(points, weights) or is_exact(points, answer, weights))
}

// A broken tie has a sign that depends only on the sorted points, and on whether sorting them takes
// an even number of swaps.
pub spec fn is_broken_by<d, n, m, W: Weight>(
  sign: Int,
  points: [[F64; d]; n],
  numbers: [Int; n],
  weights: [W; m],
) -> Bool {
  opaque

  if leading_sign(points, numbers, m > 0) != 0 {
    sign == leading_sign(points, numbers, m > 0)
  } else {
    break_tie_in_order(points, numbers, weights) returns _
      and sign == (break_tie_in_order(points, numbers, weights) catch _ { 0 })
  }
}

// Gives the exact sign, unless that's zero and the points have distinct numbers. This is for a call
// that the rough bound left open.
pub inline fn decide<d, n, m, W: Weight>(
  points: [[F64; d]; n],
  numbers: [Int; n]?,
  rough: Rough<d, n>,
  weights: [W; m],
) -> Answer fails NotFinite {
  proved require rough.is_of(points, weights), not rough.is_certain()

  // These don't suppose that rounding is right. They have this function to themselves, since a test
  // runs all the claims beside a tested one, and those below are slow to run.
  tested claim if succeeds {
    stages.big_integer_sign(points, weights)
      == if result.stage == :tie_break { 0 } else { result.sign }
  }

  tested claim if succeeds and result.stage == :tie_break {
    numbers is some(given) and result.sign == break_tie_in_order(points, given, weights)
  }

  settle_or_break(points, numbers, rough, weights)
}

simd fn settle_or_break<d, n, m, W: Weight>(
  points: [[F64; d]; n],
  numbers: [Int; n]?,
  rough: Rough<d, n>,
  weights: [W; m],
) -> Answer fails NotFinite {
  proved require rough.is_of(points, weights), not rough.is_certain()

  claim succeeds == are_finite_with(points, weights)
  claim if fails NotFinite { position } { is_first_bad(points, position, weights) }
  claim if succeeds { is_close_answer(points, numbers, rough, result, weights) }
  claim if succeeds and rounding.is_right_for(points, weights) { is_exact(points, result, weights) }
  claim if succeeds and rounding.is_right_with<W>() {
    has_right_sign(points, numbers, result.sign, weights)
  }

  seen = evident.tie(points, rough, weights)
  var stage: Stage? = none
  if seen is none {
    settled = stages.settle(points, rough, weights)
    if settled.sign != 0 { return settled }
    stage = settled.stage
  }

  if numbers is some(given) and are_distinct(given) {
    tie = seen else Tie { flat_axis: d }
    return Answer { sign: break_tie(points, given, tie, weights), stage: :tie_break }
  }

  Answer { sign: 0, stage: stage else stages.stage_of_tie(points, weights) }
}

// The same for a nearer test, whose numbers are those of its first two points. The lower-numbered
// one counts as lighter, which settles every tie.
pub simd fn decide_nearer<d, W: Weight>(
  points: [[F64; d]; 3],
  numbers: [Int; 2]?,
  rough: Rough<d, 3>,
  weights: [W; 2],
) -> Answer fails NotFinite {
  proved require rough.is_of(points, weights), not rough.is_certain()

  claim succeeds == are_finite_with(points, weights)
  claim if fails NotFinite { position } { is_first_bad(points, position, weights) }
  claim if succeeds { is_nearer_answer(points, numbers, result, weights) }

  settled = stages.settle(points, rough, weights)
  if settled.sign == 0 and numbers is some(given) and are_distinct(given) {
    return Answer { sign: 2 * Int(given[0] > given[1]) - 1, stage: :tie_break }
  }

  settled
}

// The exact sign, for a caller that doesn't need the stage.
inline fn exact_sign<d, n, m, W: Weight>(points: [[F64; d]; n], weights: [W; m]) -> Sign
    fails NotFinite {
  claim if are_finite_with(points, weights) { succeeds }
  claim if succeeds and rounding.is_right_with<W>() { result == exact.sign_with(points, weights) }

  rough = Rough.of(points, weights)
  if rough.is_certain() { rough.sign() } else { close_sign(points, rough, weights) }
}

simd fn close_sign<d, n, m, W: Weight>(
  points: [[F64; d]; n],
  rough: Rough<d, n>,
  weights: [W; m],
) -> Sign fails NotFinite {
  proved require rough.is_of(points, weights)
  claim if are_finite_with(points, weights) { succeeds }

  if evident.tie(points, rough, weights) is not none {
    0
  } else {
    stages.settle(points, rough, weights).sign
  }
}

pub fn are_distinct<n>(numbers: [Int; n]) -> Bool {
  every i in 0..n {
    every j in 0..i { numbers[i] != numbers[j] }
  }
}

// Nearly always, what's known of the tie says which term is the first that isn't zero. A term's
// sign doesn't depend on the points' order, so that one can be tried without sorting them.
inline fn break_tie<d, n, m, W: Weight>(
  points: [[F64; d]; n],
  numbers: [Int; n],
  tie: Tie,
  weights: [W; m],
) -> Sign fails NotFinite {
  proved require are_finite_with(points, weights),
    are_distinct(numbers),
    evident.describes(tie, points)
  proved require m == 0 or tie == Tie { flat_axis: d }

  claim succeeds and result != 0
  claim if succeeds and rounding.is_right() { is_broken_by(result, points, numbers, weights) }

  sign = if n == d + round_surplus and tie.flat_axis == d {
    // Raising the point that's off a rectangle does nothing, since the others are on a plane.
    raised_term(points, lowest_except(numbers, tie.off_rectangle))
  } else {
    shifted_term(points, numbers, if tie.flat_axis == d { 0 } else { tie.flat_axis })
  }

  proof if rounding.is_right() and sign != 0 { quick_term_leads(points, numbers, tie, sign, m > 0) }
  if sign != 0 { sign } else { break_tie_in_order(points, numbers, weights) }
}

// The position of the lowest number. This is written out so that it becomes conditional moves, as a
// loop would become slower vector code.
inline fn lowest<n>(numbers: [Int; n]) -> Int {
  claim 0 <= result < n, every i in 0..n { numbers[result] <= numbers[i] }

  first = lower((numbers[0], 0), (numbers[1], 1))
  if n == 3 { return lower(first, (numbers[2], 2)).1 }
  second = lower((numbers[2], 2), (numbers[3], 3))
  if n == 4 { lower(first, second).1 } else { lower(lower(first, (numbers[n - 1], 4)), second).1 }
}

inline fn lower(a: (Int, Int), b: (Int, Int)) -> (Int, Int) {
  (min(a.0, b.0), if b.0 < a.0 { b.1 } else { a.1 })
}

inline fn lowest_except<n>(numbers: [Int; n], skipped: Int) -> Int {
  claim result
    == if n == sphere_points and lowest(numbers) == skipped {
      second_lowest(numbers)
    } else {
      lowest(numbers)
    }

  least = lowest(numbers)
  if n != sphere_points { return least }
  next = other(lowest(four_others(numbers, least)), least)
  if least == skipped { next } else { least }
}

inline fn four_others<n>(numbers: [Int; n], left_out: Int) -> [Int; 4] {
  [
    numbers[other(0, left_out)],
    numbers[other(1, left_out)],
    numbers[other(2, left_out)],
    numbers[other(3, left_out)],
  ]
}

// The position of the ith point, once one has been left out.
inline fn other(i: Int, left_out: Int) -> Int { i + Int(i >= left_out) }

inline fn negated(sign: Sign, times: Int) -> Sign { sign * (1 - 2 * (times & 1)) }

// The term that raises one point. Its coefficient is a side test of the others.
inline fn raised_term<d, n>(points: [[F64; d]; n], raised: Int) -> Sign fails NotFinite {
  proved require n == d + round_surplus, 0 <= raised < n

  claim if are_finite(points) { succeeds }
  claim if succeeds and rounding.is_right() {
    result == sign_of(exact.raised(rows_of(points), raised))
  }

  proof raised_is_side(points, raised)
  (a, b, c) = (points[other(0, raised)], points[other(1, raised)], points[other(2, raised)])
  sign = if d == 2 {
    exact_sign([a, b, c], no_weights)
  } else {
    exact_sign([a, b, c, points[other(3, raised)]], no_weights)
  }

  negated(sign, raised + n)
}

// The term that shifts the lowest-numbered point along an axis. Its coefficient is the same test of
// the other points without that axis. For a circle or a sphere, they have to be flat along it.
inline fn shifted_term<d, n>(points: [[F64; d]; n], numbers: [Int; n], axis: Int) -> Sign
    fails NotFinite {
  proved require are_finite(points), are_distinct(numbers), may_shift(points, axis)

  claim succeeds
  claim if succeeds and rounding.is_right() {
    result == shift_sign(rows_of(points), lowest(numbers), second_lowest(numbers), axis)
  }

  shifted = lowest(numbers)
  proof shifted_is_smaller_test(points, numbers, shifted, axis)
  (x, y) = (other(0, axis), other(1, axis))
  (a, b) = (points[other(0, shifted)], points[other(1, shifted)])
  if n == line_points { return negated(compare(b[x], a[x]), shifted + axis + 1) }

  c = points[other(2, shifted)]
  sign = if d == 2 {
    compare(a[x], b[x]) * compare(a[x], c[x]) * compare(b[x], c[x])
  } else if n == plane_points {
    exact_sign([[a[x], a[y]], [b[x], b[y]], [c[x], c[y]]], no_weights)
  } else {
    e = points[other(3, shifted)]
    rest = four_others(numbers, shifted)
    circle_term([[a[x], a[y]], [b[x], b[y]], [c[x], c[y]], [e[x], e[y]]], rest)
  }

  negated(sign, shifted + axis + 1)
}

// If the other points are on one circle, the next term raises the lowest of them too.
inline fn circle_term(points: [[F64; 2]; 4], numbers: [Int; 4]) -> Sign fails NotFinite {
  claim if are_finite(points) { succeeds }
  claim if succeeds and rounding.is_right() {
    result == circle_sign(rows_of(points), lowest(numbers))
  }

  sign = exact_sign(points, no_weights)
  if sign != 0 { sign } else { raised_term(points, lowest(numbers)) }
}

inline fn compare(a: F64, b: F64) -> Sign { Int(a > b) - Int(a < b) }

// Sorts the points and tries every term. This is rare, and `simd` keeps it from being inlined.
pub simd fn break_tie_in_order<d, n, m, W: Weight>(
  points: [[F64; d]; n],
  numbers: [Int; n],
  weights: [W; m],
) -> Sign fails NotFinite {
  claim if are_finite_with(points, weights) { succeeds }
  claim if succeeds { result != 0 }
  claim if succeeds
      and rounding.is_right()
      and are_finite(points)
      and leading_sign(points, numbers, m > 0) != 0 {
    result == leading_sign(points, numbers, m > 0)
  }

  sign = first_nonzero_term(in_order(points, numbers), in_order(weights, numbers))
  if inversions(numbers) % 2 == 0 { sign } else { -sign }
}

// Sorts the points, or their weights, of which there may be none.
pub fn in_order<T: Plain, m, n>(items: [T; m], numbers: [Int; n]) -> [T; m] {
  claim are_among(result, items)
  claim if are_distinct(numbers) {
    every i in 0..m { identical(result[rank_of(numbers, numbers[i])], items[i]) }
  }

  var sorted = copy items
  for i in 0..m {
    invariant are_among(sorted, items)

    sorted[rank_of(numbers, numbers[i])] = items[i]
  }

  sorted
}

pub fn rank_of<n>(numbers: [Int; n], number: Int) -> Int { numbers.count(each => each < number) }

// How many pairs are out of order, among the five or fewer numbers of a test. Sorting takes that
// many swaps of neighbors, and each flips the determinant's sign.
pub fn inversions<n>(numbers: [Int; n]) -> Int {
  larger_before(numbers, 1)
    + larger_before(numbers, 2)
    + larger_before(numbers, 3)
    + larger_before(numbers, 4)
}

fn larger_before<n>(numbers: [Int; n], at: Size) -> Int {
  if at < n { numbers[..at].count(each => each > numbers[at]) } else { 0 }
}

// The points are in the order of their numbers, and their own determinant is zero.
fn first_nonzero_term<d, n, m, W: Weight>(points: [[F64; d]; n], weights: [W; m]) -> Sign
    fails NotFinite {
  claim if are_finite_with(points, weights) { succeeds }
  claim if succeeds { result != 0 }
  claim if succeeds and lead_decides(points, m > 0) { result == lead(points, m > 0) }

  flat = evident.flat_axis(points)
  if n == d + round_surplus and flat == d {
    raised = first_raised_term(points, is_weighted: m > 0)
    if raised != 0 { return raised }
  }

  spec axis = if flat == d { 0 } else { flat }
  proof if lead_decides(points, m > 0) { others_are_not_flat(points, axis) }
  for at, term in if d == 2 { terms_2d[..] } else { terms_3d[..] } {
    invariant if lead_decides(points, m > 0) { at <= axis }

    // The first terms shift the first point along each axis in turn.
    prove if at < d { shifts_first_along(term, at) }

    // If the points are flat along an axis, a term is zero unless it shifts one of them along it.
    if d.any_below(k => term[k] is none and evident.is_flat_along(points, k)) { continue }
    (stand_ins, direction) = substitute(points, term)
    proof if lead_decides(points, m > 0) {
      leveling_keeps_shift(points, axis, stand_ins[n - 1][axis])
      stand_ins_lead(leveled(points, axis, stand_ins[n - 1][axis]), stand_ins, direction, axis)
    }

    var sign = exact_sign(stand_ins, weights)
    if n == d + round_surplus and sign == 0 {
      sign = first_raised_term(stand_ins, is_weighted: m > 0)
    }

    if sign != 0 { return direction * sign }
  }

  // By now the last two points are at one place. The term that shifts all the others is their
  // difference in weight, and if that's zero too, the first of them is raised.
  is_heavier = m > 0 and weights[m - 2] > weights[m - 1]
  negated(if d == 2 { -1 } else { 1 }, Int(is_heavier))
}

// The terms that also raise one of these points. Each one's coefficient is a side test of the other
// points. Raising a stand-in only repeats an earlier term, which was zero. The last point is left
// out, as its coefficient is zero if the rest are.
simd fn first_raised_term<d, n>(points: [[F64; d]; n], is_weighted: Bool) -> Sign fails NotFinite {
  proved require n == d + round_surplus

  claim if are_finite(points) { succeeds }
  claim if succeeds and rounding.is_right() {
    result == first_raise(rows_of(points), 0, raises_tried(points, is_weighted))
  }

  for raised in 0..n - 1 {
    invariant raised <= raises_tried(points, is_weighted)

    // If any term isn't zero, the points are on a true circle or sphere. Then d - 1 zeros would put
    // three of them on a line, which takes a repeated point, or weights.
    if raised == d - 1 and not is_weighted and not has_repeat(points) { break }
    sign = raised_term(points, raised)
    if sign != 0 { return sign }
  }

  0
}

fn has_repeat<d, n>(points: [[F64; d]; n]) -> Bool {
  any i in 0..n {
    any j in 0..i { points[i] == points[j] }
  }
}

// A term's coefficient is the determinant with each shifted point's row replaced by its axis. A
// copy of the last point that's moved along that axis stands in for such a row, so the ordinary
// test gives the coefficient's sign, once it's multiplied by the directions of those moves. The
// move also changes the squared length, but that only adds an earlier term, which was zero. For the
// same reason, it doesn't matter what a stand-in weighs.
//
// Each move is between two of the caller's own coordinates, so it's exact and takes no more bits
// than the call's differences do. One of any other size could make the test allocate. A flat axis
// has no such pair, but nor does it matter where the points are along it, so it borrows another's.
fn substitute<d, n>(points: [[F64; d]; n], term: Term) -> ([[F64; d]; n], Sign) {
  claim if are_finite(points) { are_finite(result.0) }
  claim result.1 != 0
  claim every axis in 0..d {
    if are_finite(points) and shifts_first_along(term, axis) {
      stands_in(leveled(points, axis, result.0[n - 1][axis]), result.0, result.1, axis)
    }
  }

  // The copies come first, since it's slow to read a whole point just after writing a part of it.
  var stand_ins = copy points, direction: Sign = 1
  for axis in 0..d {
    if term[axis] is some(rank) { stand_ins[rank] = points[n - 1] }
  }

  spec copies = stand_ins
  for axis in 0..d {
    invariant direction != 0
    invariant if are_finite(points) { are_finite(stand_ins) }
    invariant every along in 0..d {
      if are_finite(points) and shifts_first_along(term, along) {
        if along < axis {
          stands_in(leveled(points, along, stand_ins[n - 1][along]), stand_ins, direction, along)
        } else {
          identical(stand_ins, copies) and direction == 1
        }
      }
    }

    rank = term[axis] else continue
    var from = points[n - 1][axis], to = points[n - 1][axis]
    if evident.is_flat_along(points, axis) {
      (from, to) = any_gap(points)
      for i in 0..n { stand_ins[i][axis] = from }
    } else {
      for i in 0..n - 1 {
        to = if points[i][axis] == from { to } else { points[i][axis] }
      }
    }

    stand_ins[rank][axis] = to
    direction = negated(direction, Int(to < from))
  }

  (stand_ins, direction)
}

// Two of the points' coordinates that differ, along one axis. Points that are all at one place have
// none, but they never need a stand-in.
inline fn any_gap<d, n>(points: [[F64; d]; n]) -> (F64, F64) {
  claim result.0 != result.1
  claim if are_finite(points) { result.0.is_finite() and result.1.is_finite() }

  for i in 1..n {
    var from = 0.0, to = 0.0
    for axis in 0..d {
      is_shared = points[i][axis] == points[0][axis]
      from = if is_shared { from } else { points[0][axis] }
      to = if is_shared { to } else { points[i][axis] }
    }

    if from != to { return (from, to) }
  }

  (0.0, 1.0)
}
