// If one point is nearer to the place q than a second, and that than a third, then the first is
// nearer than the third. So among points with distinct numbers, one is nearer than every other.

part of proved

pub proof fn nearer_in_plane_orders(p: [Point2; 3], k: [Int; 3], w: [F64; 3], q: Point2) {
  require rounding.is_right(), are_finite_with(p, w), are_finite([q])

  claim if nearer_in_plane(p[0], p[1], q, [k[0], k[1]], [w[0], w[1]]).sign == 1
      and nearer_in_plane(p[1], p[2], q, [k[1], k[2]], [w[1], w[2]]).sign == 1 {
    nearer_in_plane(p[0], p[2], q, [k[0], k[2]], [w[0], w[2]]).sign == 1
  }

  rounding.applies_to([p[0], p[1], q], [w[0], w[1]])
  rounding.applies_to([p[1], p[2], q], [w[1], w[2]])
  rounding.applies_to([p[0], p[2], q], [w[0], w[2]])
}

pub proof fn nearer_in_space_orders(p: [Point3; 3], k: [Int; 3], w: [F64; 3], q: Point3) {
  require rounding.is_right(), are_finite_with(p, w), are_finite([q])

  claim if nearer_in_space(p[0], p[1], q, [k[0], k[1]], [w[0], w[1]]).sign == 1
      and nearer_in_space(p[1], p[2], q, [k[1], k[2]], [w[1], w[2]]).sign == 1 {
    nearer_in_space(p[0], p[2], q, [k[0], k[2]], [w[0], w[2]]).sign == 1
  }

  rounding.applies_to([p[0], p[1], q], [w[0], w[1]])
  rounding.applies_to([p[1], p[2], q], [w[1], w[2]])
  rounding.applies_to([p[0], p[2], q], [w[0], w[2]])
}

pub proof fn nearer_in_plane_with_radii_orders(
  p: [Point2; 3],
  k: [Int; 3],
  r: [F64; 3],
  q: Point2,
) {
  require rounding.is_right_with_radii(), are_finite_with(p, r), are_finite([q])

  claim if nearer_in_plane_with_radii(p[0], p[1], q, [r[0], r[1]], [k[0], k[1]]).sign == 1
      and nearer_in_plane_with_radii(p[1], p[2], q, [r[1], r[2]], [k[1], k[2]]).sign == 1 {
    nearer_in_plane_with_radii(p[0], p[2], q, [r[0], r[2]], [k[0], k[2]]).sign == 1
  }

  nearer_in_plane_with_radii_goes_by_power(p[0], p[1], q, [k[0], k[1]], [r[0], r[1]])
  nearer_in_plane_with_radii_goes_by_power(p[1], p[2], q, [k[1], k[2]], [r[1], r[2]])
  nearer_in_plane_with_radii_goes_by_power(p[0], p[2], q, [k[0], k[2]], [r[0], r[2]])
}

pub proof fn nearer_in_space_with_radii_orders(
  p: [Point3; 3],
  k: [Int; 3],
  r: [F64; 3],
  q: Point3,
) {
  require rounding.is_right_with_radii(), are_finite_with(p, r), are_finite([q])

  claim if nearer_in_space_with_radii(p[0], p[1], q, [r[0], r[1]], [k[0], k[1]]).sign == 1
      and nearer_in_space_with_radii(p[1], p[2], q, [r[1], r[2]], [k[1], k[2]]).sign == 1 {
    nearer_in_space_with_radii(p[0], p[2], q, [r[0], r[2]], [k[0], k[2]]).sign == 1
  }

  nearer_in_space_with_radii_goes_by_power(p[0], p[1], q, [k[0], k[1]], [r[0], r[1]])
  nearer_in_space_with_radii_goes_by_power(p[1], p[2], q, [k[1], k[2]], [r[1], r[2]])
  nearer_in_space_with_radii_goes_by_power(p[0], p[2], q, [k[0], k[2]], [r[0], r[2]])
}
