// The rules for radii, which are r, or s once some are swapped or negated.

part of proved

spec fn differ_only_in_sign<m>(r: [F64; m], s: [F64; m]) -> Bool {
  every i in 0..m { s[i] == r[i] or s[i] == -r[i] }
}

proof fn signs_are_dropped<m>(r: [F64; m], s: [F64; m]) {
  require differ_only_in_sign(r, s)

  claim identical(without_signs(r), without_signs(s))
}

spec fn are_squares_of<m>(weights: [Radius; m], r: [F64; m]) -> Bool {
  every i in 0..m { exact.whole_weight(weights[i]) == exact.square(r[i]) }
}

// The claims share `without_signs` with the code, and this says that it gives each point the weight
// r².
proof fn radii_weigh_their_squares<m>(r: [F64; m]) {
  require every radius in r { radius.is_finite() }

  claim are_squares_of(without_signs(r), r)

  prove every i in 0..m {
    exact.whole_weight(without_signs(r)[i]) == exact.square(r[i])
  } by {
    exact.square_ignores_sign(r[i])
  }
}

pub proof fn circle_with_radii_is_exact(
  a: Point2,
  b: Point2,
  c: Point2,
  d: Point2,
  k: [Int; 4]?,
  r: [F64; 4],
) {
  require rounding.is_right_with_radii(), are_finite_with([a, b, c, d], r)

  claim is_exact([a, b, c, d], in_circle_with_radii(a, b, c, d, r, k), without_signs(r))
  claim are_squares_of(without_signs(r), r)

  radii_weigh_their_squares(r)
  rounding.applies_to([a, b, c, d], without_signs(r))
  rounding.applies_to([a, b, c, d], no_weights)
  if stages.are_alike(without_signs(r)) {
    exact.equal_weights_cancel([a, b, c, d], without_signs(r), no_weights)
  }
}

pub proof fn equal_radii_keep_circle(p: [Point2; 4], k: [Int; 4]?, r: [F64; 4]) {
  require are_finite_with(p, r), differ_only_in_sign(r, [r[0]; 4])

  claim in_circle_with_radii(p[0], p[1], p[2], p[3], r, k) == in_circle(p[0], p[1], p[2], p[3], k)
}

pub proof fn negated_radii_keep_circle(p: [Point2; 4], k: [Int; 4]?, r: [F64; 4], s: [F64; 4]) {
  require are_finite_with(p, r), differ_only_in_sign(r, s)

  claim in_circle_with_radii(p[0], p[1], p[2], p[3], r, k)
    == in_circle_with_radii(p[0], p[1], p[2], p[3], s, k)

  signs_are_dropped(r, s)
}

pub proof fn circle_with_radii_ties(
  a: Point2,
  b: Point2,
  c: Point2,
  d: Point2,
  k: [Int; 4],
  r: [F64; 4],
) {
  claim if are_finite_with([a, b, c, d], r) {
    only_breaks_ties(in_circle_with_radii(a, b, c, d, r), k, in_circle_with_radii(a, b, c, d, r, k))
  }
}

pub proof fn circle_with_radii_swaps(
  p: [Point2; 4],
  k: [Int; 4],
  r: [F64; 4],
  q: [Point2; 4],
  m: [Int; 4],
  s: [F64; 4],
  i: Int,
  j: Int,
) {
  require rounding.is_right_with_radii(), are_finite_with(p, r)
  require is_swap(p, q, i, j), is_swap(k, m, i, j), is_swap(r, s, i, j)

  claim in_circle_with_radii(q[0], q[1], q[2], q[3], s).sign
    == -in_circle_with_radii(p[0], p[1], p[2], p[3], r).sign
  claim in_circle_with_radii(q[0], q[1], q[2], q[3], s, m).sign
    == -in_circle_with_radii(p[0], p[1], p[2], p[3], r, k).sign

  (before, after) = ([p[0], p[1], p[2], p[3]], [q[0], q[1], q[2], q[3]])

  // Without their signs they're still swapped, so both calls drop them or neither does.
  prove is_swap(without_signs(r), without_signs(s), i, j)
  prove stages.are_alike(without_signs(s)) == stages.are_alike(without_signs(r))
  ties.swap_flips(before, k, no_weights, after, m, no_weights, i, j)
  ties.swap_flips(before, k, without_signs(r), after, m, without_signs(s), i, j)
}

pub proof fn sphere_with_radii_is_exact(
  a: Point3,
  b: Point3,
  c: Point3,
  d: Point3,
  e: Point3,
  k: [Int; 5]?,
  r: [F64; 5],
) {
  require rounding.is_right_with_radii(), are_finite_with([a, b, c, d, e], r)

  claim is_exact([a, b, c, d, e], in_sphere_with_radii(a, b, c, d, e, r, k), without_signs(r))
  claim are_squares_of(without_signs(r), r)

  radii_weigh_their_squares(r)
  rounding.applies_to([a, b, c, d, e], without_signs(r))
  rounding.applies_to([a, b, c, d, e], no_weights)
  if stages.are_alike(without_signs(r)) {
    exact.equal_weights_cancel([a, b, c, d, e], without_signs(r), no_weights)
  }
}

pub proof fn equal_radii_keep_sphere(p: [Point3; 5], k: [Int; 5]?, r: [F64; 5]) {
  require are_finite_with(p, r), differ_only_in_sign(r, [r[0]; 5])

  claim in_sphere_with_radii(p[0], p[1], p[2], p[3], p[4], r, k)
    == in_sphere(p[0], p[1], p[2], p[3], p[4], k)
}

pub proof fn negated_radii_keep_sphere(p: [Point3; 5], k: [Int; 5]?, r: [F64; 5], s: [F64; 5]) {
  require are_finite_with(p, r), differ_only_in_sign(r, s)

  claim in_sphere_with_radii(p[0], p[1], p[2], p[3], p[4], r, k)
    == in_sphere_with_radii(p[0], p[1], p[2], p[3], p[4], s, k)

  signs_are_dropped(r, s)
}

pub proof fn sphere_with_radii_ties(
  a: Point3,
  b: Point3,
  c: Point3,
  d: Point3,
  e: Point3,
  k: [Int; 5],
  r: [F64; 5],
) {
  claim if are_finite_with([a, b, c, d, e], r) {
    only_breaks_ties(
      in_sphere_with_radii(a, b, c, d, e, r),
      k,
      in_sphere_with_radii(a, b, c, d, e, r, k),
    )
  }
}

pub proof fn sphere_with_radii_swaps(
  p: [Point3; 5],
  k: [Int; 5],
  r: [F64; 5],
  q: [Point3; 5],
  m: [Int; 5],
  s: [F64; 5],
  i: Int,
  j: Int,
) {
  require rounding.is_right_with_radii(), are_finite_with(p, r)
  require is_swap(p, q, i, j), is_swap(k, m, i, j), is_swap(r, s, i, j)

  claim in_sphere_with_radii(q[0], q[1], q[2], q[3], q[4], s).sign
    == -in_sphere_with_radii(p[0], p[1], p[2], p[3], p[4], r).sign
  claim in_sphere_with_radii(q[0], q[1], q[2], q[3], q[4], s, m).sign
    == -in_sphere_with_radii(p[0], p[1], p[2], p[3], p[4], r, k).sign

  (before, after) = ([p[0], p[1], p[2], p[3], p[4]], [q[0], q[1], q[2], q[3], q[4]])

  // Without their signs they're still swapped, so both calls drop them or neither does.
  prove is_swap(without_signs(r), without_signs(s), i, j)
  prove stages.are_alike(without_signs(s)) == stages.are_alike(without_signs(r))
  ties.swap_flips(before, k, no_weights, after, m, no_weights, i, j)
  ties.swap_flips(before, k, without_signs(r), after, m, without_signs(s), i, j)
}

spec fn power_with_radius<d>(place: [F64; d], center: [F64; d], radius: F64) -> Int {
  exact.power(place, center, 0.0) - exact.square(radius)
}

pub proof fn nearer_in_plane_with_radii_goes_by_power(
  a: Point2,
  b: Point2,
  q: Point2,
  k: [Int; 2]?,
  r: [F64; 2],
) {
  require rounding.is_right_with_radii(), are_finite_with([a, b, q], r)

  claim nearer_in_plane_with_radii(a, b, q, r, k).sign
    == nearer_sign(power_with_radius(q, a, r[0]), power_with_radius(q, b, r[1]), k)

  rounding.applies_to([a, b, q], without_signs(r))
  rounding.applies_to([a, b, q], [0.0; 2])
  radii_weigh_their_squares(r)
  exact.equal_floats(r[0].abs(), r[1].abs())
}

pub proof fn nearer_in_plane_with_radii_swaps(
  a: Point2,
  b: Point2,
  q: Point2,
  k: [Int; 2],
  r: [F64; 2],
) {
  require rounding.is_right_with_radii(), are_finite_with([a, b, q], r)

  claim nearer_in_plane_with_radii(b, a, q, [r[1], r[0]]).sign
    == -nearer_in_plane_with_radii(a, b, q, r).sign
  claim nearer_in_plane_with_radii(b, a, q, [r[1], r[0]], [k[1], k[0]]).sign
    == -nearer_in_plane_with_radii(a, b, q, r, k).sign

  nearer_in_plane_with_radii_goes_by_power(a, b, q, none, r)
  nearer_in_plane_with_radii_goes_by_power(a, b, q, k, r)
  nearer_in_plane_with_radii_goes_by_power(b, a, q, none, [r[1], r[0]])
  nearer_in_plane_with_radii_goes_by_power(b, a, q, [k[1], k[0]], [r[1], r[0]])
}

pub proof fn nearer_in_plane_with_radii_ties(
  a: Point2,
  b: Point2,
  q: Point2,
  k: [Int; 2],
  r: [F64; 2],
) {
  claim if are_finite_with([a, b, q], r) {
    only_breaks_ties(
      nearer_in_plane_with_radii(a, b, q, r),
      k,
      nearer_in_plane_with_radii(a, b, q, r, k),
    )
  }
}

pub proof fn nearer_in_plane_ignores_signs_of_radii(
  p: [Point2; 3],
  k: [Int; 2]?,
  r: [F64; 2],
  s: [F64; 2],
) {
  require are_finite_with(p, r), differ_only_in_sign(r, s)

  spec answer = nearer_in_plane_with_radii(p[0], p[1], p[2], r, k)
  claim answer == nearer_in_plane_with_radii(p[0], p[1], p[2], s, k)
  claim if s[0] == s[1] { answer == nearer_in_plane(p[0], p[1], p[2], k) }

  signs_are_dropped(r, s)
}

pub proof fn nearer_in_space_with_radii_goes_by_power(
  a: Point3,
  b: Point3,
  q: Point3,
  k: [Int; 2]?,
  r: [F64; 2],
) {
  require rounding.is_right_with_radii(), are_finite_with([a, b, q], r)

  claim nearer_in_space_with_radii(a, b, q, r, k).sign
    == nearer_sign(power_with_radius(q, a, r[0]), power_with_radius(q, b, r[1]), k)

  rounding.applies_to([a, b, q], without_signs(r))
  rounding.applies_to([a, b, q], [0.0; 2])
  radii_weigh_their_squares(r)
  exact.equal_floats(r[0].abs(), r[1].abs())
}

pub proof fn nearer_in_space_with_radii_swaps(
  a: Point3,
  b: Point3,
  q: Point3,
  k: [Int; 2],
  r: [F64; 2],
) {
  require rounding.is_right_with_radii(), are_finite_with([a, b, q], r)

  claim nearer_in_space_with_radii(b, a, q, [r[1], r[0]]).sign
    == -nearer_in_space_with_radii(a, b, q, r).sign
  claim nearer_in_space_with_radii(b, a, q, [r[1], r[0]], [k[1], k[0]]).sign
    == -nearer_in_space_with_radii(a, b, q, r, k).sign

  nearer_in_space_with_radii_goes_by_power(a, b, q, none, r)
  nearer_in_space_with_radii_goes_by_power(a, b, q, k, r)
  nearer_in_space_with_radii_goes_by_power(b, a, q, none, [r[1], r[0]])
  nearer_in_space_with_radii_goes_by_power(b, a, q, [k[1], k[0]], [r[1], r[0]])
}

pub proof fn nearer_in_space_with_radii_ties(
  a: Point3,
  b: Point3,
  q: Point3,
  k: [Int; 2],
  r: [F64; 2],
) {
  claim if are_finite_with([a, b, q], r) {
    only_breaks_ties(
      nearer_in_space_with_radii(a, b, q, r),
      k,
      nearer_in_space_with_radii(a, b, q, r, k),
    )
  }
}

pub proof fn nearer_in_space_ignores_signs_of_radii(
  p: [Point3; 3],
  k: [Int; 2]?,
  r: [F64; 2],
  s: [F64; 2],
) {
  require are_finite_with(p, r), differ_only_in_sign(r, s)

  spec answer = nearer_in_space_with_radii(p[0], p[1], p[2], r, k)
  claim answer == nearer_in_space_with_radii(p[0], p[1], p[2], s, k)
  claim if s[0] == s[1] { answer == nearer_in_space(p[0], p[1], p[2], k) }

  signs_are_dropped(r, s)
}
