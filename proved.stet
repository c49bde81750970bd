// The rules about tie-breaking. This file is only here for its proofs.

import ./predicates { Answer, Point2, Point3, in_circle, in_sphere, side_of_line, side_of_plane }
import ./stages { are_finite }
import ./ties { are_distinct, break_tie_in_order, in_order, inversions, rank_of }

spec fn all_differ(numbers: [Int]) -> Bool {
  every i in 0..numbers.size {
    every j in 0..numbers.size { i == j or numbers[i] != numbers[j] }
  }
}

// Numbers change nothing but a zero, and distinct ones always change that.
spec fn only_breaks_ties(exact: Answer, numbers: [Int], numbered: Answer) -> Bool {
  if exact.sign == 0 and all_differ(numbers) {
    numbered.sign != 0 and numbered.stage == :tie_break
  } else {
    numbered == exact
  }
}

pub proof fn line_ties(a: Point2, b: Point2, c: Point2, numbers: [Int; 3]) {
  claim if are_finite([a, b, c]) {
    only_breaks_ties(side_of_line(a, b, c), numbers, side_of_line(a, b, c, numbers))
  }
}

pub proof fn plane_ties(a: Point3, b: Point3, c: Point3, d: Point3, numbers: [Int; 4]) {
  claim if are_finite([a, b, c, d]) {
    only_breaks_ties(side_of_plane(a, b, c, d), numbers, side_of_plane(a, b, c, d, numbers))
  }
}

pub proof fn circle_ties(a: Point2, b: Point2, c: Point2, d: Point2, numbers: [Int; 4]) {
  claim if are_finite([a, b, c, d]) {
    only_breaks_ties(in_circle(a, b, c, d), numbers, in_circle(a, b, c, d, numbers))
  }
}

pub proof fn sphere_ties(a: Point3, b: Point3, c: Point3, d: Point3, e: Point3, numbers: [Int; 5]) {
  claim if are_finite([a, b, c, d, e]) {
    only_breaks_ties(in_sphere(a, b, c, d, e), numbers, in_sphere(a, b, c, d, e, numbers))
  }
}

// Whether `after` is `before` with the items at i and j swapped.
spec fn is_swap<T: Exact>(before: [T], after: [T], i: Int, j: Int) -> Bool {
  0 <= i < j < before.size and after.size == before.size and every k in 0..before.size {
    identical(after[k], before[if k == i { j } else if k == j { i } else { k }])
  }
}

// A swap leaves the sorted points as they were, and changes whether the inversions are even.
proof fn swap_flips<d, n>(
  points: [[F64; d]; n],
  numbers: [Int; n],
  swapped: [[F64; d]; n],
  renumbered: [Int; n],
  i: Int,
  j: Int,
) {
  require is_swap(points, swapped, i, j), is_swap(numbers, renumbered, i, j)

  claim if are_distinct(numbers)
      and break_tie_in_order(points, numbers) returns before
      and break_tie_in_order(swapped, renumbered) returns after {
    after == -before
  }

  if are_distinct(numbers) {
    prove inversions(renumbered) % 2 != inversions(numbers) % 2 by {
      cases i
      cases j
    }

    prove every k in 0..n {
      rank_of(renumbered, numbers[k]) == rank_of(numbers, numbers[k])
    }

    prove every rank in 0..n {
      any k in 0..n { rank_of(numbers, numbers[k]) == rank }
    }

    prove every k in 0..n {
      identical(in_order(swapped, renumbered)[rank_of(numbers, numbers[k])], points[k])
    }

    prove every rank in 0..n {
      identical(in_order(swapped, renumbered)[rank], in_order(points, numbers)[rank])
    }

    prove identical(in_order(swapped, renumbered), in_order(points, numbers))
  }
}

// In the rest, p and k are some points and their numbers, and q and m have two of them swapped.
// These are about the slow way to break a tie. That the quick way agrees with it is only tested.
pub proof fn line_swaps(p: [Point2; 3], k: [Int; 3], q: [Point2; 3], m: [Int; 3], i: Int, j: Int) {
  require is_swap(p, q, i, j), is_swap(k, m, i, j)

  claim if are_distinct(k)
      and break_tie_in_order(p, k) returns before
      and break_tie_in_order(q, m) returns after {
    after == -before
  }

  swap_flips(p, k, q, m, i, j)
}

pub proof fn plane_swaps(p: [Point3; 4], k: [Int; 4], q: [Point3; 4], m: [Int; 4], i: Int, j: Int) {
  require is_swap(p, q, i, j), is_swap(k, m, i, j)

  claim if are_distinct(k)
      and break_tie_in_order(p, k) returns before
      and break_tie_in_order(q, m) returns after {
    after == -before
  }

  swap_flips(p, k, q, m, i, j)
}

pub proof fn circle_swaps(
  p: [Point2; 4],
  k: [Int; 4],
  q: [Point2; 4],
  m: [Int; 4],
  i: Int,
  j: Int,
) {
  require is_swap(p, q, i, j), is_swap(k, m, i, j)

  claim if are_distinct(k)
      and break_tie_in_order(p, k) returns before
      and break_tie_in_order(q, m) returns after {
    after == -before
  }

  swap_flips(p, k, q, m, i, j)
}

pub proof fn sphere_swaps(
  p: [Point3; 5],
  k: [Int; 5],
  q: [Point3; 5],
  m: [Int; 5],
  i: Int,
  j: Int,
) {
  require is_swap(p, q, i, j), is_swap(k, m, i, j)

  claim if are_distinct(k)
      and break_tie_in_order(p, k) returns before
      and break_tie_in_order(q, m) returns after {
    after == -before
  }

  swap_flips(p, k, q, m, i, j)
}
