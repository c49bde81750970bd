// How a circle's or a sphere's determinant follows from its cell's. In this file the last row is
// the point that's asked about, and the others are the cell's corners.

part of exact

pub spec fn side(rows: [Row]) -> Int {
  require rows.size > 0

  det(rows.without(rows.size - 1))
}

// The cell's side test, with the last point in place of one corner.
pub spec fn side_replacing(rows: [Row], corner: Int) -> Int {
  require 0 <= corner < rows.size - 1

  det(rows.without(rows.size - 1).with_item_at(corner, rows[rows.size - 1]))
}

pub proof fn raised_replaces(rows: [Row], corner: Int) {
  require 4 <= rows.size <= 5, 0 <= corner < rows.size - 1

  claim raised(rows, corner) == side_replacing(rows, corner)
  claim raised(rows, rows.size - 1) == -side(rows)

  (last, up) = (rows.size - 1, lift(rows.size))
  replaced = rows.with_item_at(corner, rows[last])
  raised_is_side(replaced, last)
  swap_negates(rows.with_item_at(corner, up), corner, last)
}

// If the last point is a copy of a corner, only raising one of the two matters.
pub proof fn copy_ties(rows: [Row], corner: Int) {
  require 4 <= rows.size <= 5, 0 <= corner < rows.size - 1, rows[corner] == rows[rows.size - 1]

  claim det(rows) == 0,
    raised(rows, corner) == side(rows),
    raised(rows, rows.size - 1) == -side(rows)
  claim every i in 0..rows.size - 1 { i == corner or raised(rows, i) == 0 }

  last = rows.size - 1
  equal_rows_are_zero(rows, corner, last)
  raised_replaces(rows, corner)
  prove every i in 0..last { i == corner or raised(rows, i) == 0 } by {
    if i != corner {
      equal_rows_are_zero(rows.with_item_at(i, lift(rows.size)), corner, last)
    }
  }
}

// A point that's in a cell or on its boundary, and isn't a corner, is inside its circle or sphere.
pub proof fn inside_cell_is_inside(rows: [Row]) {
  require 4 <= rows.size <= 5, every i in 0..rows.size { is_point(rows.size - 2, rows[i]) }
  require side(rows) != 0
  require every i in 0..rows.size - 1 { sign_of(side_replacing(rows, i)) != -sign_of(side(rows)) }
  require every i in 0..rows.size - 1 { rows[i] != rows[rows.size - 1] }

  claim sign_of(det(rows)) == sign_of(side(rows))

  prove every i in 0..rows.size - 1 {
    sign_of(distance_term(rows, i)) == sign_of(raised(rows, i))
      and sign_of(raised(rows, i)) != -sign_of(side(rows))
  } by {
    raised_replaces(rows, i)
    apart_is_positive(rows.size - 2, rows[i], rows[rows.size - 1])
  }

  if rows.size == 4 { circle_by_distances(rows) } else { sphere_by_distances(rows) }
}

spec fn squared_distance(dimensions: Int, a: Row, b: Row) -> Int {
  if dimensions == 2 { -moved(2, a, b).z } else { -moved(3, a, b).w }
}

proof fn apart_is_positive(dimensions: Int, a: Row, b: Row) {
  require 2 <= dimensions <= 3, is_point(dimensions, a), is_point(dimensions, b), a != b

  claim squared_distance(dimensions, a, b) > 0

  // No square is negative.
  sign_of_product(a.x - b.x, a.x - b.x)
  sign_of_product(a.y - b.y, a.y - b.y)
  sign_of_product(a.z - b.z, a.z - b.z)
}

spec fn distance_term(rows: [Row], corner: Int) -> Int {
  opaque

  require 0 <= corner < rows.size

  squared_distance(rows.size - 2, rows[corner], rows[rows.size - 1]) * raised(rows, corner)
}

proof fn circle_by_distances(rows: [Row]) {
  require rows.size == 4, every i in 0..4 { is_point(2, rows[i]) }

  claim det(rows) == distance_term(rows, 0) + distance_term(rows, 1) + distance_term(rows, 2)
  claim raised(rows, 0) + raised(rows, 1) + raised(rows, 2) + raised(rows, 3) == 0

  (a, b, c, d) = (rows[0], rows[1], rows[2], rows[3])
  prove raised(rows, 0) == det3(b, c, d) by { raised_is_side(rows, 0) }
  prove raised(rows, 1) == -det3(a, c, d) by { raised_is_side(rows, 1) }
  prove raised(rows, 2) == det3(a, b, d) by { raised_is_side(rows, 2) }
  prove raised(rows, 3) == -det3(a, b, c) by { raised_is_side(rows, 3) }
  circle_sums(a, b, c, d)
}

proof fn circle_sums(a: Row, b: Row, c: Row, d: Row) {
  require is_point(2, a), is_point(2, b), is_point(2, c), is_point(2, d)

  claim det4(a, b, c, d)
    == squared_distance(2, a, d) * det3(b, c, d)
      - squared_distance(2, b, d) * det3(a, c, d)
      + squared_distance(2, c, d) * det3(a, b, d)
  claim det3(b, c, d) - det3(a, c, d) + det3(a, b, d) == det3(a, b, c)

  factors = Row { one: d.z, x: 2 * d.x, y: 2 * d.y }
  mix4_is_ignored(a, b, c, d, factors)
  prove squared_distance(2, a, d) == -(a.z + mix(a, factors))
  prove squared_distance(2, b, d) == -(b.z + mix(b, factors))
  prove squared_distance(2, c, d) == -(c.z + mix(c, factors))
}

proof fn sphere_by_distances(rows: [Row]) {
  require rows.size == 5, every i in 0..5 { is_point(3, rows[i]) }

  claim det(rows)
    == distance_term(rows, 0)
      + distance_term(rows, 1)
      + distance_term(rows, 2)
      + distance_term(rows, 3)
  claim raised(rows, 0) + raised(rows, 1) + raised(rows, 2) + raised(rows, 3) + raised(rows, 4) == 0

  (a, b, c, d, e) = (rows[0], rows[1], rows[2], rows[3], rows[4])
  prove raised(rows, 0) == -det4(b, c, d, e) by { raised_is_side(rows, 0) }
  prove raised(rows, 1) == det4(a, c, d, e) by { raised_is_side(rows, 1) }
  prove raised(rows, 2) == -det4(a, b, d, e) by { raised_is_side(rows, 2) }
  prove raised(rows, 3) == det4(a, b, c, e) by { raised_is_side(rows, 3) }
  prove raised(rows, 4) == -det4(a, b, c, d) by { raised_is_side(rows, 4) }
  sphere_sums(a, b, c, d, e)
}

proof fn sphere_sums(a: Row, b: Row, c: Row, d: Row, e: Row) {
  require is_point(3, a), is_point(3, b), is_point(3, c), is_point(3, d), is_point(3, e)

  claim det5(a, b, c, d, e)
    == squared_distance(3, d, e) * det4(a, b, c, e)
      - squared_distance(3, c, e) * det4(a, b, d, e)
      + squared_distance(3, b, e) * det4(a, c, d, e)
      - squared_distance(3, a, e) * det4(b, c, d, e)
  claim det4(a, b, c, e) - det4(a, b, d, e) + det4(a, c, d, e) - det4(b, c, d, e)
    == det4(a, b, c, d)

  factors = Row { one: e.w, x: 2 * e.x, y: 2 * e.y, z: 2 * e.z }
  mix_is_ignored(a, b, c, d, e, factors)
  mix_is_ignored(a, b, c, d, e, Row { one: 1 })
  moved_lift(a, e, factors)
  moved_lift(b, e, factors)
  moved_lift(c, e, factors)
  moved_lift(d, e, factors)
  moved_lift(e, e, factors)
}

pub proof fn rows_are_equal<d>(a: [F64; d], b: [F64; d]) {
  require 2 <= d <= 3, every k in 0..d { a[k].is_finite() and b[k].is_finite() }

  claim (row(a) == row(b)) == (a == b)

  floats_compare(a[0], b[0])
  floats_compare(a[1], b[1])
  floats_compare(a[d - 1], b[d - 1])
}
