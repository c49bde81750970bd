// A corner's heavier copy is inside the circle or sphere, and a lighter one is outside, unless the
// cell is flat. Between equal weights the higher number is the heavier. equal_weights.stet carries
// this over to equal radii, and for unequal ones it's only tested.

part of proved

pub proof fn circle_copies(
  a: Point2,
  b: Point2,
  c: Point2,
  d: Point2,
  k: [Int; 4],
  w: [F64; 4]?,
  corner: Int,
) {
  require rounding.is_right(), are_finite_with([a, b, c, d], w else [0.0; 4]), all_differ(k)
  require 0 <= corner < 3, [a, b, c][corner] == d

  spec (turn, given) = (side_of_line(a, b, c).sign, w else [0.0; 4])
  claim if turn != 0 {
    in_circle(a, b, c, d, k, w).sign == if outweighs(k, given, 3, corner) { turn } else { -turn }
  }

  claim if turn != 0 and given[3] != given[corner] {
    in_circle(a, b, c, d, none, w).sign == if given[3] > given[corner] { turn } else { -turn }
  }

  ties.triangle_sides(a, b, c, d)
  if exact.sign([a, b, c]) != 0 {
    ties.copies_are_ranked([a, b, c, d], k, no_weights, corner)
    ties.copies_are_ranked([a, b, c, d], k, given, corner)
    exact.copy_goes_by_weight([a, b, c, d], given, corner)
  }
}

pub proof fn sphere_copies(
  a: Point3,
  b: Point3,
  c: Point3,
  d: Point3,
  e: Point3,
  k: [Int; 5],
  w: [F64; 5]?,
  corner: Int,
) {
  require rounding.is_right(), are_finite_with([a, b, c, d, e], w else [0.0; 5]), all_differ(k)
  require 0 <= corner < 4, [a, b, c, d][corner] == e

  spec (turn, given) = (side_of_plane(a, b, c, d).sign, w else [0.0; 5])
  claim if turn != 0 {
    in_sphere(a, b, c, d, e, k, w).sign == if outweighs(k, given, 4, corner) { turn } else { -turn }
  }

  claim if turn != 0 and given[4] != given[corner] {
    in_sphere(a, b, c, d, e, none, w).sign == if given[4] > given[corner] { turn } else { -turn }
  }

  ties.tetrahedron_sides(a, b, c, d, e)
  if exact.sign([a, b, c, d]) != 0 {
    ties.copies_are_ranked([a, b, c, d, e], k, no_weights, corner)
    ties.copies_are_ranked([a, b, c, d, e], k, given, corner)
    exact.copy_goes_by_weight([a, b, c, d, e], given, corner)
  }
}
