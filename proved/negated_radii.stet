// Negating a radius changes neither the sign nor the stage. s is r, with any of them negated.

part of proved

proof fn signs_are_dropped<m>(r: [F64; m], s: [F64; m]) {
  require differ_only_in_sign(r, s)

  claim identical(without_signs(r), without_signs(s))
}

pub proof fn negated_radii_keep_circle(p: [Point2; 4], k: [Int; 4]?, r: [F64; 4], s: [F64; 4]) {
  require are_finite_with(p, r), differ_only_in_sign(r, s)

  claim in_circle_with_radii(p[0], p[1], p[2], p[3], r, k)
    == in_circle_with_radii(p[0], p[1], p[2], p[3], s, k)

  signs_are_dropped(r, s)
}

pub proof fn negated_radii_keep_sphere(p: [Point3; 5], k: [Int; 5]?, r: [F64; 5], s: [F64; 5]) {
  require are_finite_with(p, r), differ_only_in_sign(r, s)

  claim in_sphere_with_radii(p[0], p[1], p[2], p[3], p[4], r, k)
    == in_sphere_with_radii(p[0], p[1], p[2], p[3], p[4], s, k)

  signs_are_dropped(r, s)
}

pub proof fn negated_radii_keep_nearer_in_plane(
  p: [Point2; 3],
  k: [Int; 2]?,
  r: [F64; 2],
  s: [F64; 2],
) {
  require are_finite_with(p, r), differ_only_in_sign(r, s)

  claim nearer_in_plane_with_radii(p[0], p[1], p[2], r, k)
    == nearer_in_plane_with_radii(p[0], p[1], p[2], s, k)

  signs_are_dropped(r, s)
}

pub proof fn negated_radii_keep_nearer_in_space(
  p: [Point3; 3],
  k: [Int; 2]?,
  r: [F64; 2],
  s: [F64; 2],
) {
  require are_finite_with(p, r), differ_only_in_sign(r, s)

  claim nearer_in_space_with_radii(p[0], p[1], p[2], r, k)
    == nearer_in_space_with_radii(p[0], p[1], p[2], s, k)

  signs_are_dropped(r, s)
}
