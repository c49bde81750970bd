// Every sign is the one that exact arithmetic gives, unless that's zero and the tie was broken. A
// radius counts as its exact square, and a nearer test's tie goes to the higher number.

part of proved

pub proof fn line_is_exact(a: Point2, b: Point2, c: Point2, k: [Int; 3]?) {
  require rounding.is_right(), are_finite([a, b, c])

  claim is_exact([a, b, c], side_of_line(a, b, c, k), no_weights)
}

pub proof fn plane_is_exact(a: Point3, b: Point3, c: Point3, d: Point3, k: [Int; 4]?) {
  require rounding.is_right(), are_finite([a, b, c, d])

  claim is_exact([a, b, c, d], side_of_plane(a, b, c, d, k), no_weights)
}

// The code drops equal weights, and these say that the sign is still the weighted determinant's.
pub proof fn circle_is_exact(
  a: Point2,
  b: Point2,
  c: Point2,
  d: Point2,
  k: [Int; 4]?,
  w: [F64; 4],
) {
  require rounding.is_right(), are_finite_with([a, b, c, d], w)

  claim is_exact([a, b, c, d], in_circle(a, b, c, d, k), no_weights)
  claim is_exact([a, b, c, d], in_circle(a, b, c, d, k, w), w)

  rounding.applies_to([a, b, c, d], w)
  if are_alike(w) { exact.equal_weights_cancel([a, b, c, d], w, no_weights) }
}

pub proof fn sphere_is_exact(
  a: Point3,
  b: Point3,
  c: Point3,
  d: Point3,
  e: Point3,
  k: [Int; 5]?,
  w: [F64; 5],
) {
  require rounding.is_right(), are_finite_with([a, b, c, d, e], w)

  claim is_exact([a, b, c, d, e], in_sphere(a, b, c, d, e, k), no_weights)
  claim is_exact([a, b, c, d, e], in_sphere(a, b, c, d, e, k, w), w)

  rounding.applies_to([a, b, c, d, e], w)
  if are_alike(w) { exact.equal_weights_cancel([a, b, c, d, e], w, no_weights) }
}

spec fn are_squares_of<m>(weights: [Radius; m], r: [F64; m]) -> Bool {
  every i in 0..m { exact.whole_weight(weights[i]) == exact.square(r[i]) }
}

// The claims share `without_signs` with the code, and this says that it gives each point the weight
// r².
proof fn radii_weigh_their_squares<m>(r: [F64; m]) {
  require every radius in r { radius.is_finite() }

  claim are_squares_of(without_signs(r), r)

  prove every i in 0..m {
    exact.whole_weight(without_signs(r)[i]) == exact.square(r[i])
  } by {
    exact.square_ignores_sign(r[i])
  }
}

pub proof fn circle_with_radii_is_exact(
  a: Point2,
  b: Point2,
  c: Point2,
  d: Point2,
  k: [Int; 4]?,
  r: [F64; 4],
) {
  require rounding.is_right_with_radii(), are_finite_with([a, b, c, d], r)

  spec unsigned = without_signs(r)
  claim is_exact([a, b, c, d], in_circle_with_radii(a, b, c, d, r, k), unsigned)
  claim are_squares_of(unsigned, r)

  radii_weigh_their_squares(r)
  rounding.applies_to([a, b, c, d], unsigned)
  rounding.applies_to([a, b, c, d], no_weights)
  if are_alike(unsigned) {
    exact.equal_weights_cancel([a, b, c, d], unsigned, no_weights)
  }
}

pub proof fn sphere_with_radii_is_exact(
  a: Point3,
  b: Point3,
  c: Point3,
  d: Point3,
  e: Point3,
  k: [Int; 5]?,
  r: [F64; 5],
) {
  require rounding.is_right_with_radii(), are_finite_with([a, b, c, d, e], r)

  spec unsigned = without_signs(r)
  claim is_exact([a, b, c, d, e], in_sphere_with_radii(a, b, c, d, e, r, k), unsigned)
  claim are_squares_of(unsigned, r)

  radii_weigh_their_squares(r)
  rounding.applies_to([a, b, c, d, e], unsigned)
  rounding.applies_to([a, b, c, d, e], no_weights)
  if are_alike(unsigned) {
    exact.equal_weights_cancel([a, b, c, d, e], unsigned, no_weights)
  }
}

// A nearer test's sign, from the place's two powers and then from the numbers, if there are any.
spec fn nearer_sign(to_a: Int, to_b: Int, numbers: [Int; 2]?) -> Int {
  if to_a == to_b and numbers is some(k) {
    exact.sign_of(k[0] - k[1])
  } else {
    exact.sign_of(to_b - to_a)
  }
}

pub proof fn nearer_in_plane_goes_by_power(
  a: Point2,
  b: Point2,
  q: Point2,
  k: [Int; 2]?,
  w: [F64; 2]?,
) {
  require rounding.is_right(), are_finite_with([a, b, q], w else [0.0; 2])

  spec given = w else [0.0; 2]
  claim nearer_in_plane(a, b, q, k, w).sign
    == nearer_sign(exact.power(q, a, given[0]), exact.power(q, b, given[1]), k)
}

pub proof fn nearer_in_space_goes_by_power(
  a: Point3,
  b: Point3,
  q: Point3,
  k: [Int; 2]?,
  w: [F64; 2]?,
) {
  require rounding.is_right(), are_finite_with([a, b, q], w else [0.0; 2])

  spec given = w else [0.0; 2]
  claim nearer_in_space(a, b, q, k, w).sign
    == nearer_sign(exact.power(q, a, given[0]), exact.power(q, b, given[1]), k)
}

spec fn power_with_radius<d>(place: [F64; d], center: [F64; d], radius: F64) -> Int {
  exact.power(place, center, 0.0) - exact.square(radius)
}

pub proof fn nearer_in_plane_with_radii_goes_by_power(
  a: Point2,
  b: Point2,
  q: Point2,
  k: [Int; 2]?,
  r: [F64; 2],
) {
  require rounding.is_right_with_radii(), are_finite_with([a, b, q], r)

  claim nearer_in_plane_with_radii(a, b, q, r, k).sign
    == nearer_sign(power_with_radius(q, a, r[0]), power_with_radius(q, b, r[1]), k)

  rounding.applies_to([a, b, q], without_signs(r))
  rounding.applies_to([a, b, q], [0.0; 2])
  radii_weigh_their_squares(r)
  exact.equal_floats(r[0].abs(), r[1].abs())
}

pub proof fn nearer_in_space_with_radii_goes_by_power(
  a: Point3,
  b: Point3,
  q: Point3,
  k: [Int; 2]?,
  r: [F64; 2],
) {
  require rounding.is_right_with_radii(), are_finite_with([a, b, q], r)

  claim nearer_in_space_with_radii(a, b, q, r, k).sign
    == nearer_sign(power_with_radius(q, a, r[0]), power_with_radius(q, b, r[1]), k)

  rounding.applies_to([a, b, q], without_signs(r))
  rounding.applies_to([a, b, q], [0.0; 2])
  radii_weigh_their_squares(r)
  exact.equal_floats(r[0].abs(), r[1].abs())
}
