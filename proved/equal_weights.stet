// Equal weights or radii give the sign and the stage that none do. For a nearer test's equal
// weights, only the sign is proved, in exact_signs.stet.

part of proved

pub proof fn equal_weights_keep_circle(p: [Point2; 4], k: [Int; 4]?, weight: F64) {
  require are_finite(p), weight.is_finite()

  claim in_circle(p[0], p[1], p[2], p[3], k, [weight; 4]) == in_circle(p[0], p[1], p[2], p[3], k)
}

pub proof fn equal_weights_keep_sphere(p: [Point3; 5], k: [Int; 5]?, weight: F64) {
  require are_finite(p), weight.is_finite()

  claim in_sphere(p[0], p[1], p[2], p[3], p[4], k, [weight; 5])
    == in_sphere(p[0], p[1], p[2], p[3], p[4], k)
}

pub proof fn equal_radii_keep_circle(p: [Point2; 4], k: [Int; 4]?, r: [F64; 4]) {
  require are_finite_with(p, r), differ_only_in_sign(r, [r[0]; 4])

  claim in_circle_with_radii(p[0], p[1], p[2], p[3], r, k) == in_circle(p[0], p[1], p[2], p[3], k)
}

pub proof fn equal_radii_keep_sphere(p: [Point3; 5], k: [Int; 5]?, r: [F64; 5]) {
  require are_finite_with(p, r), differ_only_in_sign(r, [r[0]; 5])

  claim in_sphere_with_radii(p[0], p[1], p[2], p[3], p[4], r, k)
    == in_sphere(p[0], p[1], p[2], p[3], p[4], k)
}

pub proof fn equal_radii_keep_nearer_in_plane(p: [Point2; 3], k: [Int; 2]?, r: [F64; 2]) {
  require are_finite_with(p, r), differ_only_in_sign(r, [r[0]; 2])

  claim nearer_in_plane_with_radii(p[0], p[1], p[2], r, k) == nearer_in_plane(p[0], p[1], p[2], k)
}

pub proof fn equal_radii_keep_nearer_in_space(p: [Point3; 3], k: [Int; 2]?, r: [F64; 2]) {
  require are_finite_with(p, r), differ_only_in_sign(r, [r[0]; 2])

  claim nearer_in_space_with_radii(p[0], p[1], p[2], r, k) == nearer_in_space(p[0], p[1], p[2], k)
}
