// The rules that compare several calls, stated on the functions that users call. This file is only
// here for its proofs.

import ./exact
import ./predicates { Answer, Point2, Point3, in_circle, in_sphere, side_of_line, side_of_plane }
import ./rounding
import ./stages { are_finite }
import ./ties { is_swap }

spec fn all_differ(numbers: [Int]) -> Bool {
  every i in 0..numbers.size {
    every j in 0..numbers.size { i == j or numbers[i] != numbers[j] }
  }
}

// Numbers change nothing but a zero, and distinct ones always change that.
spec fn only_breaks_ties(unnumbered: Answer, numbers: [Int], numbered: Answer) -> Bool {
  if unnumbered.sign == 0 and all_differ(numbers) {
    numbered.sign != 0 and numbered.stage == :tie_break
  } else {
    numbered == unnumbered
  }
}

pub proof fn line_ties(a: Point2, b: Point2, c: Point2, numbers: [Int; 3]) {
  claim if are_finite([a, b, c]) {
    only_breaks_ties(side_of_line(a, b, c), numbers, side_of_line(a, b, c, numbers))
  }
}

pub proof fn plane_ties(a: Point3, b: Point3, c: Point3, d: Point3, numbers: [Int; 4]) {
  claim if are_finite([a, b, c, d]) {
    only_breaks_ties(side_of_plane(a, b, c, d), numbers, side_of_plane(a, b, c, d, numbers))
  }
}

pub proof fn circle_ties(a: Point2, b: Point2, c: Point2, d: Point2, numbers: [Int; 4]) {
  claim if are_finite([a, b, c, d]) {
    only_breaks_ties(in_circle(a, b, c, d), numbers, in_circle(a, b, c, d, numbers))
  }
}

pub proof fn sphere_ties(a: Point3, b: Point3, c: Point3, d: Point3, e: Point3, numbers: [Int; 5]) {
  claim if are_finite([a, b, c, d, e]) {
    only_breaks_ties(in_sphere(a, b, c, d, e), numbers, in_sphere(a, b, c, d, e, numbers))
  }
}

// In the next four, p and k are some points and their numbers, and q and m have two of them
// swapped.
pub proof fn line_swaps(p: [Point2; 3], k: [Int; 3], q: [Point2; 3], m: [Int; 3], i: Int, j: Int) {
  require rounding.is_right(), are_finite(p), is_swap(p, q, i, j), is_swap(k, m, i, j)

  claim side_of_line(q[0], q[1], q[2]).sign == -side_of_line(p[0], p[1], p[2]).sign
  claim side_of_line(q[0], q[1], q[2], m).sign == -side_of_line(p[0], p[1], p[2], k).sign

  ties.swap_flips([p[0], p[1], p[2]], k, [q[0], q[1], q[2]], m, i, j)
}

pub proof fn plane_swaps(p: [Point3; 4], k: [Int; 4], q: [Point3; 4], m: [Int; 4], i: Int, j: Int) {
  require rounding.is_right(), are_finite(p), is_swap(p, q, i, j), is_swap(k, m, i, j)

  claim side_of_plane(q[0], q[1], q[2], q[3]).sign == -side_of_plane(p[0], p[1], p[2], p[3]).sign
  claim side_of_plane(q[0], q[1], q[2], q[3], m).sign
    == -side_of_plane(p[0], p[1], p[2], p[3], k).sign

  ties.swap_flips([p[0], p[1], p[2], p[3]], k, [q[0], q[1], q[2], q[3]], m, i, j)
}

pub proof fn circle_swaps(
  p: [Point2; 4],
  k: [Int; 4],
  q: [Point2; 4],
  m: [Int; 4],
  i: Int,
  j: Int,
) {
  require rounding.is_right(), are_finite(p), is_swap(p, q, i, j), is_swap(k, m, i, j)

  claim in_circle(q[0], q[1], q[2], q[3]).sign == -in_circle(p[0], p[1], p[2], p[3]).sign
  claim in_circle(q[0], q[1], q[2], q[3], m).sign == -in_circle(p[0], p[1], p[2], p[3], k).sign

  ties.swap_flips([p[0], p[1], p[2], p[3]], k, [q[0], q[1], q[2], q[3]], m, i, j)
}

pub proof fn sphere_swaps(
  p: [Point3; 5],
  k: [Int; 5],
  q: [Point3; 5],
  m: [Int; 5],
  i: Int,
  j: Int,
) {
  require rounding.is_right(), are_finite(p), is_swap(p, q, i, j), is_swap(k, m, i, j)

  claim in_sphere(q[0], q[1], q[2], q[3], q[4]).sign
    == -in_sphere(p[0], p[1], p[2], p[3], p[4]).sign
  claim in_sphere(q[0], q[1], q[2], q[3], q[4], m).sign
    == -in_sphere(p[0], p[1], p[2], p[3], p[4], k).sign

  ties.swap_flips([p[0], p[1], p[2], p[3], p[4]], k, [q[0], q[1], q[2], q[3], q[4]], m, i, j)
}

// In the rest, the cell isn't flat, and k has the points' numbers.

// A point that the line tests put inside a triangle is inside its circle, unless it's a corner.
pub proof fn circle_agrees(a: Point2, b: Point2, c: Point2, d: Point2, k: [Int; 4]) {
  require rounding.is_right(), are_finite([a, b, c, d]), a != d, b != d, c != d

  spec turn = side_of_line(a, b, c).sign
  claim if turn != 0
      and side_of_line(d, b, c, [k[3], k[1], k[2]]).sign == turn
      and side_of_line(a, d, c, [k[0], k[3], k[2]]).sign == turn
      and side_of_line(a, b, d, [k[0], k[1], k[3]]).sign == turn {
    in_circle(a, b, c, d, k).sign == turn
  }

  ties.triangle_sides(a, b, c, d)
  ties.inside_cell_is_inside([a, b, c, d])
}

pub proof fn sphere_agrees(a: Point3, b: Point3, c: Point3, d: Point3, e: Point3, k: [Int; 5]) {
  require rounding.is_right(), are_finite([a, b, c, d, e]), a != e, b != e, c != e, d != e

  spec turn = side_of_plane(a, b, c, d).sign
  claim if turn != 0
      and side_of_plane(e, b, c, d, [k[4], k[1], k[2], k[3]]).sign == turn
      and side_of_plane(a, e, c, d, [k[0], k[4], k[2], k[3]]).sign == turn
      and side_of_plane(a, b, e, d, [k[0], k[1], k[4], k[3]]).sign == turn
      and side_of_plane(a, b, c, e, [k[0], k[1], k[2], k[4]]).sign == turn {
    in_sphere(a, b, c, d, e, k).sign == turn
  }

  ties.tetrahedron_sides(a, b, c, d, e)
  ties.inside_cell_is_inside([a, b, c, d, e])
}

// A corner's copy is inside the circle if its number is higher, and outside if it's lower.
pub proof fn circle_copies(a: Point2, b: Point2, c: Point2, d: Point2, k: [Int; 4], corner: Int) {
  require rounding.is_right(), are_finite([a, b, c, d]), all_differ(k)
  require 0 <= corner < 3, [a, b, c][corner] == d

  spec turn = side_of_line(a, b, c).sign
  claim if turn != 0 {
    in_circle(a, b, c, d, k).sign == if k[3] > k[corner] { turn } else { -turn }
  }

  ties.triangle_sides(a, b, c, d)
  if exact.sign([a, b, c]) != 0 { ties.copies_go_by_number([a, b, c, d], k, corner) }
}

pub proof fn sphere_copies(
  a: Point3,
  b: Point3,
  c: Point3,
  d: Point3,
  e: Point3,
  k: [Int; 5],
  corner: Int,
) {
  require rounding.is_right(), are_finite([a, b, c, d, e]), all_differ(k)
  require 0 <= corner < 4, [a, b, c, d][corner] == e

  spec turn = side_of_plane(a, b, c, d).sign
  claim if turn != 0 {
    in_sphere(a, b, c, d, e, k).sign == if k[4] > k[corner] { turn } else { -turn }
  }

  ties.tetrahedron_sides(a, b, c, d, e)
  if exact.sign([a, b, c, d]) != 0 { ties.copies_go_by_number([a, b, c, d, e], k, corner) }
}
