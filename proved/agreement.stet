// A point that the side tests put inside a cell is inside its circle or sphere, unless it's at a
// corner or the cell is flat. equal_weights.stet carries this over to equal weights and radii.

part of proved

pub proof fn circle_agrees(a: Point2, b: Point2, c: Point2, d: Point2, k: [Int; 4]) {
  require rounding.is_right(), are_finite([a, b, c, d]), a != d, b != d, c != d

  spec turn = side_of_line(a, b, c).sign
  claim if turn != 0
      and side_of_line(d, b, c, [k[3], k[1], k[2]]).sign == turn
      and side_of_line(a, d, c, [k[0], k[3], k[2]]).sign == turn
      and side_of_line(a, b, d, [k[0], k[1], k[3]]).sign == turn {
    in_circle(a, b, c, d, k).sign == turn
  }

  ties.triangle_sides(a, b, c, d)
  ties.inside_cell_is_inside([a, b, c, d])
}

pub proof fn sphere_agrees(a: Point3, b: Point3, c: Point3, d: Point3, e: Point3, k: [Int; 5]) {
  require rounding.is_right(), are_finite([a, b, c, d, e]), a != e, b != e, c != e, d != e

  spec turn = side_of_plane(a, b, c, d).sign
  claim if turn != 0
      and side_of_plane(e, b, c, d, [k[4], k[1], k[2], k[3]]).sign == turn
      and side_of_plane(a, e, c, d, [k[0], k[4], k[2], k[3]]).sign == turn
      and side_of_plane(a, b, e, d, [k[0], k[1], k[4], k[3]]).sign == turn
      and side_of_plane(a, b, c, e, [k[0], k[1], k[2], k[4]]).sign == turn {
    in_sphere(a, b, c, d, e, k).sign == turn
  }

  ties.tetrahedron_sides(a, b, c, d, e)
  ties.inside_cell_is_inside([a, b, c, d, e])
}
