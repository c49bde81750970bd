// Swapping two points, with their numbers and weights or radii, flips the sign. The swap of i and j
// turns the points p into q, k into l, w into v and r into s.

part of proved

pub proof fn line_swaps(p: [Point2; 3], k: [Int; 3], q: [Point2; 3], l: [Int; 3], i: Int, j: Int) {
  require rounding.is_right(), are_finite(p), is_swap(p, q, i, j), is_swap(k, l, i, j)

  claim side_of_line(q[0], q[1], q[2]).sign == -side_of_line(p[0], p[1], p[2]).sign
  claim side_of_line(q[0], q[1], q[2], l).sign == -side_of_line(p[0], p[1], p[2], k).sign

  (before, after) = ([p[0], p[1], p[2]], [q[0], q[1], q[2]])
  ties.swap_flips(before, k, no_weights, after, l, no_weights, i, j)
}

pub proof fn plane_swaps(p: [Point3; 4], k: [Int; 4], q: [Point3; 4], l: [Int; 4], i: Int, j: Int) {
  require rounding.is_right(), are_finite(p), is_swap(p, q, i, j), is_swap(k, l, i, j)

  claim side_of_plane(q[0], q[1], q[2], q[3]).sign == -side_of_plane(p[0], p[1], p[2], p[3]).sign
  claim side_of_plane(q[0], q[1], q[2], q[3], l).sign
    == -side_of_plane(p[0], p[1], p[2], p[3], k).sign

  (before, after) = ([p[0], p[1], p[2], p[3]], [q[0], q[1], q[2], q[3]])
  ties.swap_flips(before, k, no_weights, after, l, no_weights, i, j)
}

spec fn are_swapped_or_none<m>(w: [F64; m]?, v: [F64; m]?, i: Int, j: Int) -> Bool {
  if w is some(before) and v is some(after) {
    is_swap(before, after, i, j)
  } else {
    w is none and v is none
  }
}

pub proof fn circle_swaps(
  p: [Point2; 4],
  k: [Int; 4],
  w: [F64; 4]?,
  q: [Point2; 4],
  l: [Int; 4],
  v: [F64; 4]?,
  i: Int,
  j: Int,
) {
  require rounding.is_right(), are_finite_with(p, w else [0.0; 4])
  require is_swap(p, q, i, j), is_swap(k, l, i, j), are_swapped_or_none(w, v, i, j)

  claim in_circle(q[0], q[1], q[2], q[3], none, v).sign
    == -in_circle(p[0], p[1], p[2], p[3], none, w).sign
  claim in_circle(q[0], q[1], q[2], q[3], l, v).sign
    == -in_circle(p[0], p[1], p[2], p[3], k, w).sign

  (before, after) = ([p[0], p[1], p[2], p[3]], [q[0], q[1], q[2], q[3]])
  ties.swap_flips(before, k, no_weights, after, l, no_weights, i, j)
  if w is some(weights) and v is some(swapped) {
    prove are_alike(swapped) == are_alike(weights)
    ties.swap_flips(before, k, weights, after, l, swapped, i, j)
  }
}

pub proof fn sphere_swaps(
  p: [Point3; 5],
  k: [Int; 5],
  w: [F64; 5]?,
  q: [Point3; 5],
  l: [Int; 5],
  v: [F64; 5]?,
  i: Int,
  j: Int,
) {
  require rounding.is_right(), are_finite_with(p, w else [0.0; 5])
  require is_swap(p, q, i, j), is_swap(k, l, i, j), are_swapped_or_none(w, v, i, j)

  claim in_sphere(q[0], q[1], q[2], q[3], q[4], none, v).sign
    == -in_sphere(p[0], p[1], p[2], p[3], p[4], none, w).sign
  claim in_sphere(q[0], q[1], q[2], q[3], q[4], l, v).sign
    == -in_sphere(p[0], p[1], p[2], p[3], p[4], k, w).sign

  (before, after) = ([p[0], p[1], p[2], p[3], p[4]], [q[0], q[1], q[2], q[3], q[4]])
  ties.swap_flips(before, k, no_weights, after, l, no_weights, i, j)
  if w is some(weights) and v is some(swapped) {
    prove are_alike(swapped) == are_alike(weights)
    ties.swap_flips(before, k, weights, after, l, swapped, i, j)
  }
}

pub proof fn circle_with_radii_swaps(
  p: [Point2; 4],
  k: [Int; 4],
  r: [F64; 4],
  q: [Point2; 4],
  l: [Int; 4],
  s: [F64; 4],
  i: Int,
  j: Int,
) {
  require rounding.is_right_with_radii(), are_finite_with(p, r)
  require is_swap(p, q, i, j), is_swap(k, l, i, j), is_swap(r, s, i, j)

  claim in_circle_with_radii(q[0], q[1], q[2], q[3], s).sign
    == -in_circle_with_radii(p[0], p[1], p[2], p[3], r).sign
  claim in_circle_with_radii(q[0], q[1], q[2], q[3], s, l).sign
    == -in_circle_with_radii(p[0], p[1], p[2], p[3], r, k).sign

  (before, after) = ([p[0], p[1], p[2], p[3]], [q[0], q[1], q[2], q[3]])

  // They're still swapped without their signs, so both calls drop them or neither does.
  prove is_swap(without_signs(r), without_signs(s), i, j)
  prove are_alike(without_signs(s)) == are_alike(without_signs(r))
  ties.swap_flips(before, k, no_weights, after, l, no_weights, i, j)
  ties.swap_flips(before, k, without_signs(r), after, l, without_signs(s), i, j)
}

pub proof fn sphere_with_radii_swaps(
  p: [Point3; 5],
  k: [Int; 5],
  r: [F64; 5],
  q: [Point3; 5],
  l: [Int; 5],
  s: [F64; 5],
  i: Int,
  j: Int,
) {
  require rounding.is_right_with_radii(), are_finite_with(p, r)
  require is_swap(p, q, i, j), is_swap(k, l, i, j), is_swap(r, s, i, j)

  claim in_sphere_with_radii(q[0], q[1], q[2], q[3], q[4], s).sign
    == -in_sphere_with_radii(p[0], p[1], p[2], p[3], p[4], r).sign
  claim in_sphere_with_radii(q[0], q[1], q[2], q[3], q[4], s, l).sign
    == -in_sphere_with_radii(p[0], p[1], p[2], p[3], p[4], r, k).sign

  (before, after) = ([p[0], p[1], p[2], p[3], p[4]], [q[0], q[1], q[2], q[3], q[4]])

  // They're still swapped without their signs, so both calls drop them or neither does.
  prove is_swap(without_signs(r), without_signs(s), i, j)
  prove are_alike(without_signs(s)) == are_alike(without_signs(r))
  ties.swap_flips(before, k, no_weights, after, l, no_weights, i, j)
  ties.swap_flips(before, k, without_signs(r), after, l, without_signs(s), i, j)
}

// A nearer test's a and b are swapped, and its place q stays.
pub proof fn nearer_in_plane_swaps(
  a: Point2,
  b: Point2,
  q: Point2,
  k: [Int; 2],
  w: [F64; 2]?,
  v: [F64; 2]?,
) {
  require rounding.is_right(),
    are_finite_with([a, b, q], w else [0.0; 2]),
    are_swapped_or_none(w, v, 0, 1)

  claim nearer_in_plane(b, a, q, none, v).sign == -nearer_in_plane(a, b, q, none, w).sign
  claim nearer_in_plane(b, a, q, [k[1], k[0]], v).sign == -nearer_in_plane(a, b, q, k, w).sign

  // Each of the four calls goes by the same two powers.
  nearer_in_plane_goes_by_power(a, b, q, none, w)
  nearer_in_plane_goes_by_power(a, b, q, k, w)
  nearer_in_plane_goes_by_power(b, a, q, none, v)
  nearer_in_plane_goes_by_power(b, a, q, [k[1], k[0]], v)
}

pub proof fn nearer_in_space_swaps(
  a: Point3,
  b: Point3,
  q: Point3,
  k: [Int; 2],
  w: [F64; 2]?,
  v: [F64; 2]?,
) {
  require rounding.is_right(),
    are_finite_with([a, b, q], w else [0.0; 2]),
    are_swapped_or_none(w, v, 0, 1)

  claim nearer_in_space(b, a, q, none, v).sign == -nearer_in_space(a, b, q, none, w).sign
  claim nearer_in_space(b, a, q, [k[1], k[0]], v).sign == -nearer_in_space(a, b, q, k, w).sign

  // Each of the four calls goes by the same two powers.
  nearer_in_space_goes_by_power(a, b, q, none, w)
  nearer_in_space_goes_by_power(a, b, q, k, w)
  nearer_in_space_goes_by_power(b, a, q, none, v)
  nearer_in_space_goes_by_power(b, a, q, [k[1], k[0]], v)
}

pub proof fn nearer_in_plane_with_radii_swaps(
  a: Point2,
  b: Point2,
  q: Point2,
  k: [Int; 2],
  r: [F64; 2],
) {
  require rounding.is_right_with_radii(), are_finite_with([a, b, q], r)

  claim nearer_in_plane_with_radii(b, a, q, [r[1], r[0]]).sign
    == -nearer_in_plane_with_radii(a, b, q, r).sign
  claim nearer_in_plane_with_radii(b, a, q, [r[1], r[0]], [k[1], k[0]]).sign
    == -nearer_in_plane_with_radii(a, b, q, r, k).sign

  // Each of the four calls goes by the same two powers.
  nearer_in_plane_with_radii_goes_by_power(a, b, q, none, r)
  nearer_in_plane_with_radii_goes_by_power(a, b, q, k, r)
  nearer_in_plane_with_radii_goes_by_power(b, a, q, none, [r[1], r[0]])
  nearer_in_plane_with_radii_goes_by_power(b, a, q, [k[1], k[0]], [r[1], r[0]])
}

pub proof fn nearer_in_space_with_radii_swaps(
  a: Point3,
  b: Point3,
  q: Point3,
  k: [Int; 2],
  r: [F64; 2],
) {
  require rounding.is_right_with_radii(), are_finite_with([a, b, q], r)

  claim nearer_in_space_with_radii(b, a, q, [r[1], r[0]]).sign
    == -nearer_in_space_with_radii(a, b, q, r).sign
  claim nearer_in_space_with_radii(b, a, q, [r[1], r[0]], [k[1], k[0]]).sign
    == -nearer_in_space_with_radii(a, b, q, r, k).sign

  // Each of the four calls goes by the same two powers.
  nearer_in_space_with_radii_goes_by_power(a, b, q, none, r)
  nearer_in_space_with_radii_goes_by_power(a, b, q, k, r)
  nearer_in_space_with_radii_goes_by_power(b, a, q, none, [r[1], r[0]])
  nearer_in_space_with_radii_goes_by_power(b, a, q, [k[1], k[0]], [r[1], r[0]])
}
