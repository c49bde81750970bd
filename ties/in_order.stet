// Breaks any tie, by sorting the points by their numbers and trying each term in turn.

part of ties

// A point's place in the order of the numbers. Only the lowest three ever need to be shifted.
type Rank = Int where 0 <= it <= 2

// A product of shifts, given as the point that's shifted along each of x, y and z.
type Term = [Rank?; 3]

// The terms from the largest down. Those that would repeat an earlier coefficient are left out.
// After these comes a term that shifts a point along every axis, and which always settles the tie.
const terms_2d: List<Term> = [[0, none, none], [none, 0, none], [1, none, none]]

const terms_3d: List<Term> = [
  [0, none, none],
  [none, 0, none],
  [none, none, 0],
  [1, none, none],
  [1, 0, none],
  [1, none, 0],
  [none, 1, none],
  [none, 1, 0],
  [none, none, 1],
  [2, none, none],
  [2, 0, none],
  [2, none, 0],
  [2, 1, none],
]

// This is rare, and `simd` keeps it from being inlined.
pub simd fn break_tie_in_order<d, n, m, W: Weight>(
  points: [[F64; d]; n],
  numbers: [Int; n],
  weights: [W; m],
) -> Sign fails NotFinite {
  claim if are_finite_with(points, weights) { succeeds }
  claim if succeeds { result != 0 }
  claim if succeeds
      and rounding.is_right()
      and are_finite(points)
      and leading_sign(points, numbers, m > 0) != 0 {
    result == leading_sign(points, numbers, m > 0)
  }

  sign = first_nonzero_term(in_order(points, numbers), in_order(weights, numbers))
  if inversions(numbers) % 2 == 0 { sign } else { -sign }
}

// Sorts the points, or their weights, of which there may be none.
pub fn in_order<T: Plain, m, n>(items: [T; m], numbers: [Int; n]) -> [T; m] {
  claim are_among(result, items)
  claim if are_distinct(numbers) {
    every i in 0..m { identical(result[rank_of(numbers, numbers[i])], items[i]) }
  }

  var sorted = copy items
  for i in 0..m {
    invariant are_among(sorted, items)

    sorted[rank_of(numbers, numbers[i])] = items[i]
  }

  sorted
}

pub fn rank_of<n>(numbers: [Int; n], number: Int) -> Int { numbers.count(each => each < number) }

// How many pairs are out of order, among the five or fewer numbers of a test. Sorting takes that
// many swaps of neighbors, and each flips the determinant's sign.
pub fn inversions<n>(numbers: [Int; n]) -> Int {
  larger_before(numbers, 1)
    + larger_before(numbers, 2)
    + larger_before(numbers, 3)
    + larger_before(numbers, 4)
}

fn larger_before<n>(numbers: [Int; n], at: Size) -> Int {
  if at < n { numbers[..at].count(each => each > numbers[at]) } else { 0 }
}

// The points are in the order of their numbers, and their own determinant is zero.
fn first_nonzero_term<d, n, m, W: Weight>(points: [[F64; d]; n], weights: [W; m]) -> Sign
    fails NotFinite {
  claim if are_finite_with(points, weights) { succeeds }
  claim if succeeds { result != 0 }
  claim if succeeds and lead_decides(points, m > 0) { result == lead(points, m > 0) }

  flat = evident.flat_axis(points)
  if n == d + round_surplus and flat is none {
    raised = first_raised_term(points, is_weighted: m > 0)
    if raised != 0 { return raised }
  }

  spec axis = flat else 0
  proof if lead_decides(points, m > 0) { others_are_not_flat(points, axis) }
  for at, term in if d == 2 { terms_2d[..] } else { terms_3d[..] } {
    invariant if lead_decides(points, m > 0) { at <= axis }

    // The first terms shift the first point along each axis in turn.
    prove if at < d { shifts_first_along(term, at) }

    // If the points are flat along an axis, a term is zero unless it shifts one of them along it.
    if d.any_below(k => term[k] is none and evident.is_flat_along(points, k)) { continue }
    (stand_ins, direction) = substitute(points, term)
    proof if lead_decides(points, m > 0) {
      leveling_keeps_shift(points, axis, stand_ins[n - 1][axis])
      stand_ins_lead(leveled(points, axis, stand_ins[n - 1][axis]), stand_ins, direction, axis)
    }

    var sign = exact_sign(stand_ins, weights)
    if n == d + round_surplus and sign == 0 {
      sign = first_raised_term(stand_ins, is_weighted: m > 0)
    }

    if sign != 0 { return direction * sign }
  }

  // By now the last two points are at one place. The term that shifts all the others is their
  // difference in weight, and if that's zero too, the first of them is raised.
  is_heavier = m > 0 and weights[m - 2] > weights[m - 1]
  negated(if d == 2 { -1 } else { 1 }, Int(is_heavier))
}

// The terms that also raise one of these points. Each one's coefficient is a side test of the other
// points. Raising a stand-in only repeats an earlier term, which was zero. The last point is left
// out, as its coefficient is zero if the rest are.
simd fn first_raised_term<d, n>(points: [[F64; d]; n], is_weighted: Bool) -> Sign fails NotFinite {
  proved require n == d + round_surplus

  claim if are_finite(points) { succeeds }
  claim if succeeds and rounding.is_right() {
    result == first_raise(rows_of(points), 0, raises_tried(points, is_weighted))
  }

  for raised in 0..n - 1 {
    invariant raised <= raises_tried(points, is_weighted)

    // If any term isn't zero, the points are on a true circle or sphere. Then d - 1 zeros would put
    // three of them on a line, which takes a repeated point, or weights.
    if raised == d - 1 and not is_weighted and not has_repeat(points) { break }
    sign = raised_term(points, raised)
    if sign != 0 { return sign }
  }

  0
}

fn has_repeat<d, n>(points: [[F64; d]; n]) -> Bool {
  any i in 0..n {
    any j in 0..i { points[i] == points[j] }
  }
}

// A term's coefficient is the determinant with each shifted point's row replaced by its axis. A
// copy of the last point that's moved along that axis stands in for such a row, so the ordinary
// test gives the coefficient's sign, once it's multiplied by the directions of those moves. The
// move also changes the squared length, but that only adds an earlier term, which was zero. For the
// same reason, it doesn't matter what a stand-in weighs.
//
// Each move is between two of the caller's own coordinates, so it's exact and takes no more bits
// than the call's differences do. One of any other size could make the test allocate. A flat axis
// has no such pair, but nor does it matter where the points are along it, so it borrows another's.
fn substitute<d, n>(points: [[F64; d]; n], term: Term) -> ([[F64; d]; n], Sign) {
  claim if are_finite(points) { are_finite(result.0) }
  claim result.1 != 0
  claim every axis in 0..d {
    if are_finite(points) and shifts_first_along(term, axis) {
      stands_in(leveled(points, axis, result.0[n - 1][axis]), result.0, result.1, axis)
    }
  }

  // The copies come first, since it's slow to read a whole point just after writing a part of it.
  var stand_ins = copy points, direction: Sign = 1
  for axis in 0..d {
    if term[axis] is some(rank) { stand_ins[rank] = points[n - 1] }
  }

  spec copies = stand_ins
  for axis in 0..d {
    invariant direction != 0
    invariant if are_finite(points) { are_finite(stand_ins) }
    invariant every along in 0..d {
      if are_finite(points) and shifts_first_along(term, along) {
        if along < axis {
          stands_in(leveled(points, along, stand_ins[n - 1][along]), stand_ins, direction, along)
        } else {
          identical(stand_ins, copies) and direction == 1
        }
      }
    }

    rank = term[axis] else continue
    var from = points[n - 1][axis], to = points[n - 1][axis]
    if evident.is_flat_along(points, axis) {
      (from, to) = any_gap(points)
      for i in 0..n { stand_ins[i][axis] = from }
    } else {
      for i in 0..n - 1 {
        to = if points[i][axis] == from { to } else { points[i][axis] }
      }
    }

    stand_ins[rank][axis] = to
    direction = negated(direction, Int(to < from))
  }

  (stand_ins, direction)
}

// Two of the points' coordinates that differ, along one axis. Points that are all at one place have
// none, but they never need a stand-in.
inline fn any_gap<d, n>(points: [[F64; d]; n]) -> (F64, F64) {
  claim result.0 != result.1
  claim if are_finite(points) { result.0.is_finite() and result.1.is_finite() }

  for i in 1..n {
    var from = 0.0, to = 0.0
    for axis in 0..d {
      is_shared = points[i][axis] == points[0][axis]
      from = if is_shared { from } else { points[0][axis] }
      to = if is_shared { to } else { points[i][axis] }
    }

    if from != to { return (from, to) }
  }

  (0.0, 1.0)
}
