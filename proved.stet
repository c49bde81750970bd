// The rules that compare several calls, stated on the functions that users call. This file is only
// here for its proofs.

part proofs/radii

import ./answers { is_exact }
import ./determinant { no_weights }
import ./exact
import ./predicates {
  Answer, Point2, Point3, in_circle, in_circle_with_radii, in_sphere, in_sphere_with_radii,
  nearer_in_plane, nearer_in_plane_with_radii, nearer_in_space, nearer_in_space_with_radii,
  side_of_line, side_of_plane,
}
import ./rounding
import ./stages { are_finite, are_finite_with }
import ./ties { is_swap, outweighs }
import ./weighing { Radius, without_signs }

spec fn all_differ(numbers: [Int]) -> Bool {
  every i in 0..numbers.size {
    every j in 0..numbers.size { i == j or numbers[i] != numbers[j] }
  }
}

// Numbers change nothing but a zero, and distinct ones always change that.
spec fn only_breaks_ties(unnumbered: Answer, numbers: [Int], numbered: Answer) -> Bool {
  if unnumbered.sign == 0 and all_differ(numbers) {
    numbered.sign != 0 and numbered.stage == :tie_break
  } else {
    numbered == unnumbered
  }
}

pub proof fn line_ties(a: Point2, b: Point2, c: Point2, numbers: [Int; 3]) {
  claim if are_finite([a, b, c]) {
    only_breaks_ties(side_of_line(a, b, c), numbers, side_of_line(a, b, c, numbers))
  }
}

pub proof fn plane_ties(a: Point3, b: Point3, c: Point3, d: Point3, numbers: [Int; 4]) {
  claim if are_finite([a, b, c, d]) {
    only_breaks_ties(side_of_plane(a, b, c, d), numbers, side_of_plane(a, b, c, d, numbers))
  }
}

pub proof fn circle_ties(a: Point2, b: Point2, c: Point2, d: Point2, numbers: [Int; 4]) {
  claim if are_finite([a, b, c, d]) {
    only_breaks_ties(in_circle(a, b, c, d), numbers, in_circle(a, b, c, d, numbers))
  }
}

pub proof fn sphere_ties(a: Point3, b: Point3, c: Point3, d: Point3, e: Point3, numbers: [Int; 5]) {
  claim if are_finite([a, b, c, d, e]) {
    only_breaks_ties(in_sphere(a, b, c, d, e), numbers, in_sphere(a, b, c, d, e, numbers))
  }
}

// In the next four, p and k are some points and their numbers, and q and m have two of them
// swapped.
pub proof fn line_swaps(p: [Point2; 3], k: [Int; 3], q: [Point2; 3], m: [Int; 3], i: Int, j: Int) {
  require rounding.is_right(), are_finite(p), is_swap(p, q, i, j), is_swap(k, m, i, j)

  claim side_of_line(q[0], q[1], q[2]).sign == -side_of_line(p[0], p[1], p[2]).sign
  claim side_of_line(q[0], q[1], q[2], m).sign == -side_of_line(p[0], p[1], p[2], k).sign

  ties.swap_flips([p[0], p[1], p[2]], k, no_weights, [q[0], q[1], q[2]], m, no_weights, i, j)
}

pub proof fn plane_swaps(p: [Point3; 4], k: [Int; 4], q: [Point3; 4], m: [Int; 4], i: Int, j: Int) {
  require rounding.is_right(), are_finite(p), is_swap(p, q, i, j), is_swap(k, m, i, j)

  claim side_of_plane(q[0], q[1], q[2], q[3]).sign == -side_of_plane(p[0], p[1], p[2], p[3]).sign
  claim side_of_plane(q[0], q[1], q[2], q[3], m).sign
    == -side_of_plane(p[0], p[1], p[2], p[3], k).sign

  ties.swap_flips(
    [p[0], p[1], p[2], p[3]],
    k,
    no_weights,
    [q[0], q[1], q[2], q[3]],
    m,
    no_weights,
    i,
    j,
  )
}

pub proof fn circle_swaps(
  p: [Point2; 4],
  k: [Int; 4],
  q: [Point2; 4],
  m: [Int; 4],
  i: Int,
  j: Int,
) {
  require rounding.is_right(), are_finite(p), is_swap(p, q, i, j), is_swap(k, m, i, j)

  claim in_circle(q[0], q[1], q[2], q[3]).sign == -in_circle(p[0], p[1], p[2], p[3]).sign
  claim in_circle(q[0], q[1], q[2], q[3], m).sign == -in_circle(p[0], p[1], p[2], p[3], k).sign

  ties.swap_flips(
    [p[0], p[1], p[2], p[3]],
    k,
    no_weights,
    [q[0], q[1], q[2], q[3]],
    m,
    no_weights,
    i,
    j,
  )
}

pub proof fn sphere_swaps(
  p: [Point3; 5],
  k: [Int; 5],
  q: [Point3; 5],
  m: [Int; 5],
  i: Int,
  j: Int,
) {
  require rounding.is_right(), are_finite(p), is_swap(p, q, i, j), is_swap(k, m, i, j)

  claim in_sphere(q[0], q[1], q[2], q[3], q[4]).sign
    == -in_sphere(p[0], p[1], p[2], p[3], p[4]).sign
  claim in_sphere(q[0], q[1], q[2], q[3], q[4], m).sign
    == -in_sphere(p[0], p[1], p[2], p[3], p[4], k).sign

  ties.swap_flips(
    [p[0], p[1], p[2], p[3], p[4]],
    k,
    no_weights,
    [q[0], q[1], q[2], q[3], q[4]],
    m,
    no_weights,
    i,
    j,
  )
}

// In the rest, the cell isn't flat, and k has the points' numbers.

// A point that the line tests put inside a triangle is inside its circle, unless it's a corner.
pub proof fn circle_agrees(a: Point2, b: Point2, c: Point2, d: Point2, k: [Int; 4]) {
  require rounding.is_right(), are_finite([a, b, c, d]), a != d, b != d, c != d

  spec turn = side_of_line(a, b, c).sign
  claim if turn != 0
      and side_of_line(d, b, c, [k[3], k[1], k[2]]).sign == turn
      and side_of_line(a, d, c, [k[0], k[3], k[2]]).sign == turn
      and side_of_line(a, b, d, [k[0], k[1], k[3]]).sign == turn {
    in_circle(a, b, c, d, k).sign == turn
  }

  ties.triangle_sides(a, b, c, d)
  ties.inside_cell_is_inside([a, b, c, d])
}

pub proof fn sphere_agrees(a: Point3, b: Point3, c: Point3, d: Point3, e: Point3, k: [Int; 5]) {
  require rounding.is_right(), are_finite([a, b, c, d, e]), a != e, b != e, c != e, d != e

  spec turn = side_of_plane(a, b, c, d).sign
  claim if turn != 0
      and side_of_plane(e, b, c, d, [k[4], k[1], k[2], k[3]]).sign == turn
      and side_of_plane(a, e, c, d, [k[0], k[4], k[2], k[3]]).sign == turn
      and side_of_plane(a, b, e, d, [k[0], k[1], k[4], k[3]]).sign == turn
      and side_of_plane(a, b, c, e, [k[0], k[1], k[2], k[4]]).sign == turn {
    in_sphere(a, b, c, d, e, k).sign == turn
  }

  ties.tetrahedron_sides(a, b, c, d, e)
  ties.inside_cell_is_inside([a, b, c, d, e])
}

// A corner's copy is inside the circle if its number is higher, and outside if it's lower.
pub proof fn circle_copies(a: Point2, b: Point2, c: Point2, d: Point2, k: [Int; 4], corner: Int) {
  require rounding.is_right(), are_finite([a, b, c, d]), all_differ(k)
  require 0 <= corner < 3, [a, b, c][corner] == d

  spec turn = side_of_line(a, b, c).sign
  claim if turn != 0 {
    in_circle(a, b, c, d, k).sign == if k[3] > k[corner] { turn } else { -turn }
  }

  ties.triangle_sides(a, b, c, d)
  if exact.sign([a, b, c]) != 0 { ties.copies_are_ranked([a, b, c, d], k, no_weights, corner) }
}

pub proof fn sphere_copies(
  a: Point3,
  b: Point3,
  c: Point3,
  d: Point3,
  e: Point3,
  k: [Int; 5],
  corner: Int,
) {
  require rounding.is_right(), are_finite([a, b, c, d, e]), all_differ(k)
  require 0 <= corner < 4, [a, b, c, d][corner] == e

  spec turn = side_of_plane(a, b, c, d).sign
  claim if turn != 0 {
    in_sphere(a, b, c, d, e, k).sign == if k[4] > k[corner] { turn } else { -turn }
  }

  ties.tetrahedron_sides(a, b, c, d, e)
  if exact.sign([a, b, c, d]) != 0 {
    ties.copies_are_ranked([a, b, c, d, e], k, no_weights, corner)
  }
}

// The rest are the rules for weights, which are w, or v once two are swapped.

// The code drops equal weights, and this says that the sign is still the weighted determinant's.
pub proof fn weighted_circle_is_exact(
  a: Point2,
  b: Point2,
  c: Point2,
  d: Point2,
  k: [Int; 4]?,
  w: [F64; 4],
) {
  require rounding.is_right(), are_finite_with([a, b, c, d], w)

  claim is_exact([a, b, c, d], in_circle(a, b, c, d, k, w), w)

  rounding.applies_to([a, b, c, d], w)
  if stages.are_alike(w) { exact.equal_weights_cancel([a, b, c, d], w, no_weights) }
}

pub proof fn equal_weights_keep_circle(
  a: Point2,
  b: Point2,
  c: Point2,
  d: Point2,
  k: [Int; 4]?,
  weight: F64,
) {
  require are_finite([a, b, c, d]), weight.is_finite()

  claim in_circle(a, b, c, d, k, [weight; 4]) == in_circle(a, b, c, d, k)
}

pub proof fn weighted_circle_ties(
  a: Point2,
  b: Point2,
  c: Point2,
  d: Point2,
  k: [Int; 4],
  w: [F64; 4],
) {
  claim if are_finite_with([a, b, c, d], w) {
    only_breaks_ties(in_circle(a, b, c, d, none, w), k, in_circle(a, b, c, d, k, w))
  }
}

pub proof fn weighted_circle_swaps(
  p: [Point2; 4],
  k: [Int; 4],
  w: [F64; 4],
  q: [Point2; 4],
  m: [Int; 4],
  v: [F64; 4],
  i: Int,
  j: Int,
) {
  require rounding.is_right(), are_finite_with(p, w)
  require is_swap(p, q, i, j), is_swap(k, m, i, j), is_swap(w, v, i, j)

  claim in_circle(q[0], q[1], q[2], q[3], none, v).sign
    == -in_circle(p[0], p[1], p[2], p[3], none, w).sign
  claim in_circle(q[0], q[1], q[2], q[3], m, v).sign
    == -in_circle(p[0], p[1], p[2], p[3], k, w).sign

  (before, after) = ([p[0], p[1], p[2], p[3]], [q[0], q[1], q[2], q[3]])
  prove stages.are_alike(v) == stages.are_alike(w)
  ties.swap_flips(before, k, no_weights, after, m, no_weights, i, j)
  ties.swap_flips(before, k, w, after, m, v, i, j)
}

// A corner's heavier copy is inside, and a lighter one is outside. Numbers decide only between
// equal weights.
pub proof fn weighted_circle_copies(
  a: Point2,
  b: Point2,
  c: Point2,
  d: Point2,
  k: [Int; 4],
  w: [F64; 4],
  corner: Int,
) {
  require rounding.is_right(), are_finite_with([a, b, c, d], w), all_differ(k)
  require 0 <= corner < 3, [a, b, c][corner] == d

  spec turn = side_of_line(a, b, c).sign
  claim if turn != 0 {
    in_circle(a, b, c, d, k, w).sign == if outweighs(k, w, 3, corner) { turn } else { -turn }
  }

  claim if turn != 0 and w[3] != w[corner] {
    in_circle(a, b, c, d, none, w).sign == if w[3] > w[corner] { turn } else { -turn }
  }

  ties.triangle_sides(a, b, c, d)
  if exact.sign([a, b, c]) != 0 {
    ties.copies_are_ranked([a, b, c, d], k, no_weights, corner)
    ties.copies_are_ranked([a, b, c, d], k, w, corner)
    exact.copy_goes_by_weight([a, b, c, d], w, corner)
  }
}

pub proof fn weighted_sphere_is_exact(
  a: Point3,
  b: Point3,
  c: Point3,
  d: Point3,
  e: Point3,
  k: [Int; 5]?,
  w: [F64; 5],
) {
  require rounding.is_right(), are_finite_with([a, b, c, d, e], w)

  claim is_exact([a, b, c, d, e], in_sphere(a, b, c, d, e, k, w), w)

  rounding.applies_to([a, b, c, d, e], w)
  if stages.are_alike(w) { exact.equal_weights_cancel([a, b, c, d, e], w, no_weights) }
}

pub proof fn equal_weights_keep_sphere(
  a: Point3,
  b: Point3,
  c: Point3,
  d: Point3,
  e: Point3,
  k: [Int; 5]?,
  weight: F64,
) {
  require are_finite([a, b, c, d, e]), weight.is_finite()

  claim in_sphere(a, b, c, d, e, k, [weight; 5]) == in_sphere(a, b, c, d, e, k)
}

pub proof fn weighted_sphere_ties(
  a: Point3,
  b: Point3,
  c: Point3,
  d: Point3,
  e: Point3,
  k: [Int; 5],
  w: [F64; 5],
) {
  claim if are_finite_with([a, b, c, d, e], w) {
    only_breaks_ties(in_sphere(a, b, c, d, e, none, w), k, in_sphere(a, b, c, d, e, k, w))
  }
}

pub proof fn weighted_sphere_swaps(
  p: [Point3; 5],
  k: [Int; 5],
  w: [F64; 5],
  q: [Point3; 5],
  m: [Int; 5],
  v: [F64; 5],
  i: Int,
  j: Int,
) {
  require rounding.is_right(), are_finite_with(p, w)
  require is_swap(p, q, i, j), is_swap(k, m, i, j), is_swap(w, v, i, j)

  claim in_sphere(q[0], q[1], q[2], q[3], q[4], none, v).sign
    == -in_sphere(p[0], p[1], p[2], p[3], p[4], none, w).sign
  claim in_sphere(q[0], q[1], q[2], q[3], q[4], m, v).sign
    == -in_sphere(p[0], p[1], p[2], p[3], p[4], k, w).sign

  (before, after) = ([p[0], p[1], p[2], p[3], p[4]], [q[0], q[1], q[2], q[3], q[4]])
  prove stages.are_alike(v) == stages.are_alike(w)
  ties.swap_flips(before, k, no_weights, after, m, no_weights, i, j)
  ties.swap_flips(before, k, w, after, m, v, i, j)
}

pub proof fn weighted_sphere_copies(
  a: Point3,
  b: Point3,
  c: Point3,
  d: Point3,
  e: Point3,
  k: [Int; 5],
  w: [F64; 5],
  corner: Int,
) {
  require rounding.is_right(), are_finite_with([a, b, c, d, e], w), all_differ(k)
  require 0 <= corner < 4, [a, b, c, d][corner] == e

  spec turn = side_of_plane(a, b, c, d).sign
  claim if turn != 0 {
    in_sphere(a, b, c, d, e, k, w).sign == if outweighs(k, w, 4, corner) { turn } else { -turn }
  }

  claim if turn != 0 and w[4] != w[corner] {
    in_sphere(a, b, c, d, e, none, w).sign == if w[4] > w[corner] { turn } else { -turn }
  }

  ties.tetrahedron_sides(a, b, c, d, e)
  if exact.sign([a, b, c, d]) != 0 {
    ties.copies_are_ranked([a, b, c, d, e], k, no_weights, corner)
    ties.copies_are_ranked([a, b, c, d, e], k, w, corner)
    exact.copy_goes_by_weight([a, b, c, d, e], w, corner)
  }
}

// A nearer test's sign, from the place's two powers and then from the numbers, if there are any.
spec fn nearer_sign(to_a: Int, to_b: Int, numbers: [Int; 2]?) -> Int {
  if to_a == to_b and numbers is some(k) {
    exact.sign_of(k[0] - k[1])
  } else {
    exact.sign_of(to_b - to_a)
  }
}

pub proof fn nearer_in_plane_ties(a: Point2, b: Point2, q: Point2, k: [Int; 2], w: [F64; 2]?) {
  claim if are_finite_with([a, b, q], w else [0.0; 2]) {
    only_breaks_ties(nearer_in_plane(a, b, q, none, w), k, nearer_in_plane(a, b, q, k, w))
  }
}

pub proof fn nearer_in_plane_goes_by_power(
  a: Point2,
  b: Point2,
  q: Point2,
  k: [Int; 2]?,
  w: [F64; 2]?,
) {
  require rounding.is_right(), are_finite_with([a, b, q], w else [0.0; 2])

  spec given = w else [0.0; 2]
  claim nearer_in_plane(a, b, q, k, w).sign
    == nearer_sign(exact.power(q, a, given[0]), exact.power(q, b, given[1]), k)

  rounding.applies_to([a, b, q], given)
}

// Points with distinct numbers are in a strict order of nearness, so one is nearer than every
// other.
pub proof fn nearer_in_plane_orders(p: [Point2; 3], k: [Int; 3], w: [F64; 3], q: Point2) {
  require rounding.is_right(), are_finite_with(p, w), are_finite([q])

  spec first_two = nearer_in_plane(p[0], p[1], q, [k[0], k[1]], [w[0], w[1]]).sign
  claim nearer_in_plane(p[1], p[0], q, [k[1], k[0]], [w[1], w[0]]).sign == -first_two
  claim nearer_in_plane(p[1], p[0], q, none, [w[1], w[0]]).sign
    == -nearer_in_plane(p[0], p[1], q, none, [w[0], w[1]]).sign
  claim if first_two == 1 and nearer_in_plane(p[1], p[2], q, [k[1], k[2]], [w[1], w[2]]).sign == 1 {
    nearer_in_plane(p[0], p[2], q, [k[0], k[2]], [w[0], w[2]]).sign == 1
  }

  rounding.applies_to([p[0], p[1], q], [w[0], w[1]])
  rounding.applies_to([p[1], p[0], q], [w[1], w[0]])
  rounding.applies_to([p[1], p[2], q], [w[1], w[2]])
  rounding.applies_to([p[0], p[2], q], [w[0], w[2]])
}

pub proof fn nearer_in_space_ties(a: Point3, b: Point3, q: Point3, k: [Int; 2], w: [F64; 2]?) {
  claim if are_finite_with([a, b, q], w else [0.0; 2]) {
    only_breaks_ties(nearer_in_space(a, b, q, none, w), k, nearer_in_space(a, b, q, k, w))
  }
}

pub proof fn nearer_in_space_goes_by_power(
  a: Point3,
  b: Point3,
  q: Point3,
  k: [Int; 2]?,
  w: [F64; 2]?,
) {
  require rounding.is_right(), are_finite_with([a, b, q], w else [0.0; 2])

  spec given = w else [0.0; 2]
  claim nearer_in_space(a, b, q, k, w).sign
    == nearer_sign(exact.power(q, a, given[0]), exact.power(q, b, given[1]), k)

  rounding.applies_to([a, b, q], given)
}

pub proof fn nearer_in_space_orders(p: [Point3; 3], k: [Int; 3], w: [F64; 3], q: Point3) {
  require rounding.is_right(), are_finite_with(p, w), are_finite([q])

  spec first_two = nearer_in_space(p[0], p[1], q, [k[0], k[1]], [w[0], w[1]]).sign
  claim nearer_in_space(p[1], p[0], q, [k[1], k[0]], [w[1], w[0]]).sign == -first_two
  claim nearer_in_space(p[1], p[0], q, none, [w[1], w[0]]).sign
    == -nearer_in_space(p[0], p[1], q, none, [w[0], w[1]]).sign
  claim if first_two == 1 and nearer_in_space(p[1], p[2], q, [k[1], k[2]], [w[1], w[2]]).sign == 1 {
    nearer_in_space(p[0], p[2], q, [k[0], k[2]], [w[0], w[2]]).sign == 1
  }

  rounding.applies_to([p[0], p[1], q], [w[0], w[1]])
  rounding.applies_to([p[1], p[0], q], [w[1], w[0]])
  rounding.applies_to([p[1], p[2], q], [w[1], w[2]])
  rounding.applies_to([p[0], p[2], q], [w[0], w[2]])
}
