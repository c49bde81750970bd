// Numbers change nothing but a zero, and distinct ones always change that.

part of proved

spec fn only_breaks_ties(unnumbered: Answer, numbers: [Int], numbered: Answer) -> Bool {
  if unnumbered.sign == 0 and all_differ(numbers) {
    numbered.sign != 0 and numbered.stage == :tie_break
  } else {
    numbered == unnumbered
  }
}

pub proof fn line_ties(a: Point2, b: Point2, c: Point2, k: [Int; 3]) {
  claim if are_finite([a, b, c]) {
    only_breaks_ties(side_of_line(a, b, c), k, side_of_line(a, b, c, k))
  }
}

pub proof fn plane_ties(a: Point3, b: Point3, c: Point3, d: Point3, k: [Int; 4]) {
  claim if are_finite([a, b, c, d]) {
    only_breaks_ties(side_of_plane(a, b, c, d), k, side_of_plane(a, b, c, d, k))
  }
}

pub proof fn circle_ties(p: [Point2; 4], k: [Int; 4], w: [F64; 4]?) {
  claim if are_finite_with(p, w else [0.0; 4]) {
    only_breaks_ties(
      in_circle(p[0], p[1], p[2], p[3], none, w),
      k,
      in_circle(p[0], p[1], p[2], p[3], k, w),
    )
  }
}

pub proof fn sphere_ties(p: [Point3; 5], k: [Int; 5], w: [F64; 5]?) {
  claim if are_finite_with(p, w else [0.0; 5]) {
    only_breaks_ties(
      in_sphere(p[0], p[1], p[2], p[3], p[4], none, w),
      k,
      in_sphere(p[0], p[1], p[2], p[3], p[4], k, w),
    )
  }
}

pub proof fn nearer_in_plane_ties(a: Point2, b: Point2, q: Point2, k: [Int; 2], w: [F64; 2]?) {
  claim if are_finite_with([a, b, q], w else [0.0; 2]) {
    only_breaks_ties(nearer_in_plane(a, b, q, none, w), k, nearer_in_plane(a, b, q, k, w))
  }
}

pub proof fn nearer_in_space_ties(a: Point3, b: Point3, q: Point3, k: [Int; 2], w: [F64; 2]?) {
  claim if are_finite_with([a, b, q], w else [0.0; 2]) {
    only_breaks_ties(nearer_in_space(a, b, q, none, w), k, nearer_in_space(a, b, q, k, w))
  }
}

pub proof fn circle_with_radii_ties(p: [Point2; 4], k: [Int; 4], r: [F64; 4]) {
  claim if are_finite_with(p, r) {
    only_breaks_ties(
      in_circle_with_radii(p[0], p[1], p[2], p[3], r),
      k,
      in_circle_with_radii(p[0], p[1], p[2], p[3], r, k),
    )
  }
}

pub proof fn sphere_with_radii_ties(p: [Point3; 5], k: [Int; 5], r: [F64; 5]) {
  claim if are_finite_with(p, r) {
    only_breaks_ties(
      in_sphere_with_radii(p[0], p[1], p[2], p[3], p[4], r),
      k,
      in_sphere_with_radii(p[0], p[1], p[2], p[3], p[4], r, k),
    )
  }
}

pub proof fn nearer_in_plane_with_radii_ties(p: [Point2; 3], k: [Int; 2], r: [F64; 2]) {
  claim if are_finite_with(p, r) {
    only_breaks_ties(
      nearer_in_plane_with_radii(p[0], p[1], p[2], r),
      k,
      nearer_in_plane_with_radii(p[0], p[1], p[2], r, k),
    )
  }
}

pub proof fn nearer_in_space_with_radii_ties(p: [Point3; 3], k: [Int; 2], r: [F64; 2]) {
  claim if are_finite_with(p, r) {
    only_breaks_ties(
      nearer_in_space_with_radii(p[0], p[1], p[2], r),
      k,
      nearer_in_space_with_radii(p[0], p[1], p[2], r, k),
    )
  }
}
