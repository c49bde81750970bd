// Shapes whose determinant is zero.

part of exact

pub spec fn Row.along(self, axis: Int) -> Int {
  if axis == 0 { @x } else if axis == 1 { @y } else { @z }
}

// All of the points have the same coordinate along the axis.
pub spec fn is_flat(rows: [Row], axis: Int, level: Int) -> Bool {
  every i in 0..rows.size { rows[i].along(axis) == level * rows[i].one }
}

pub proof fn flat_is_zero(rows: [Row], axis: Int, level: Int) {
  require 0 <= axis < min(3, rows.size - 1), is_flat(rows, axis, level)

  claim det(rows) == 0

  if rows.size == 4 {
    flat4(rows[0], rows[1], rows[2], rows[3], axis, level)
  } else if rows.size == 5 {
    flat4(rows[0], rows[1], rows[2], rows[3], axis, level)
    flat4(rows[0], rows[1], rows[2], rows[4], axis, level)
    flat4(rows[0], rows[1], rows[3], rows[4], axis, level)
    flat4(rows[0], rows[2], rows[3], rows[4], axis, level)
    flat4(rows[1], rows[2], rows[3], rows[4], axis, level)
  }
}

proof fn flat4(a: Row, b: Row, c: Row, d: Row, axis: Int, level: Int) {
  require 0 <= axis < 3, a.along(axis) == level * a.one, b.along(axis) == level * b.one
  require c.along(axis) == level * c.one, d.along(axis) == level * d.one

  claim det4(a, b, c, d) == 0
}

// Among any three of the points, two have the same coordinate along the axis.
pub spec fn has_two_values(rows: [Row], axis: Int) -> Bool { are_on_two_lines(rows, axis, axis) }

spec fn other_value(rows: [Row], axis: Int) -> Int {
  require rows.size > 0

  (rows.first_where(row => row.along(axis) != rows[0].along(axis)) else rows[0]).along(axis)
}

// Each of two values is a root of one quadratic, so its square is linear in it.
proof fn square_is_linear(rows: [Row], axis: Int, i: Int) {
  require has_two_values(rows, axis), 0 <= i < rows.size

  spec x = rows[i].along(axis)
  spec first = rows[0].along(axis)
  spec second = other_value(rows, axis)
  claim x * x == (first + second) * x - first * second
}

pub proof fn rectangle_is_on_circle(rows: [Row]) {
  require rows.size == 4, every i in 0..4 { is_point(2, rows[i]) }
  require has_two_values(rows, 0), has_two_values(rows, 1)

  claim det(rows) == 0

  (a, x, y) = (rows[0], other_value(rows, 0), other_value(rows, 1))
  factors = Row { one: a.x * x + a.y * y, x: -(a.x + x), y: -(a.y + y) }
  prove every i in 0..4 { rows[i].z == mix(rows[i], factors) } by {
    square_is_linear(rows, 0, i)
    square_is_linear(rows, 1, i)
  }

  mix4_is_ignored(a, rows[1], rows[2], rows[3], factors)
}

proof fn mix4_is_ignored(a: Row, b: Row, c: Row, d: Row, factors: Row) {
  require factors.z == 0

  claim mix(d, factors) * det3(a, b, c)
      - mix(c, factors) * det3(a, b, d)
      + mix(b, factors) * det3(a, c, d)
      - mix(a, factors) * det3(b, c, d)
    == 0
}

pub proof fn box_is_on_sphere(rows: [Row]) {
  require rows.size == 5, every i in 0..5 { is_point(3, rows[i]) }
  require has_two_values(rows, 0), has_two_values(rows, 1), has_two_values(rows, 2)

  claim det(rows) == 0

  (a, x, y, z) = (rows[0], other_value(rows, 0), other_value(rows, 1), other_value(rows, 2))
  factors = Row { one: a.x * x + a.y * y + a.z * z, x: -(a.x + x), y: -(a.y + y), z: -(a.z + z) }
  prove every i in 0..5 { rows[i].w == mix(rows[i], factors) } by {
    square_is_linear(rows, 0, i)
    square_is_linear(rows, 1, i)
    square_is_linear(rows, 2, i)
  }

  mix_is_ignored(a, rows[1], rows[2], rows[3], rows[4], factors)
}

// Seen along the third axis, the two points are at one place.
pub spec fn are_in_line(a: Row, b: Row, first: Int, second: Int) -> Bool {
  a.along(first) == b.along(first) and a.along(second) == b.along(second)
}

pub spec fn are_on_two_lines(rows: [Row], first: Int, second: Int) -> Bool {
  every k in 0..rows.size {
    every j in 0..k {
      every i in 0..j {
        are_in_line(rows[i], rows[j], first, second)
          or are_in_line(rows[i], rows[k], first, second)
          or are_in_line(rows[j], rows[k], first, second)
      }
    }
  }
}

pub spec fn repeats_earlier(rows: [Row], j: Int, first: Int, second: Int) -> Bool {
  j < rows.size and any i in 0..j { are_in_line(rows[i], rows[j], first, second) }
}

pub proof fn repeats_make_two_lines(rows: [Row], first: Int, second: Int) {
  require 4 <= rows.size <= 5
  require every k in 0..rows.size {
    every j in 1..k {
      repeats_earlier(rows, j, first, second) or repeats_earlier(rows, k, first, second)
    }
  }

  claim are_on_two_lines(rows, first, second)
}

pub proof fn two_lines_are_on_plane(rows: [Row], first: Int, second: Int) {
  require rows.size == 4, every i in 0..4 { rows[i].one == 1 }
  require 0 <= first < second < 3, are_on_two_lines(rows, first, second)

  claim det(rows) == 0

  (a, b, c, d) = (rows[0], rows[1], rows[2], rows[3])

  // Turning the axes around makes the lines upright.
  if second == 1 {
    two_upright_lines(a, b, c, d)
  } else if first == 1 {
    two_upright_lines(turned(a), turned(b), turned(c), turned(d))
    turning_is_ignored(a, b, c, d)
  } else {
    two_upright_lines(turned(turned(a)), turned(turned(b)), turned(turned(c)), turned(turned(d)))
    turning_is_ignored(a, b, c, d)
    turning_is_ignored(turned(a), turned(b), turned(c), turned(d))
  }
}

spec fn turned(a: Row) -> Row { Row { one: a.one, x: a.y, y: a.z, z: a.x } }

proof fn turning_is_ignored(a: Row, b: Row, c: Row, d: Row) {
  claim det4(a, b, c, d) == det4(turned(a), turned(b), turned(c), turned(d))
}

proof fn two_upright_lines(a: Row, b: Row, c: Row, d: Row) {
  require a.one == 1, b.one == 1, c.one == 1, d.one == 1, are_on_two_lines([a, b, c, d], 0, 1)

  claim det4(a, b, c, d) == 0

  // Each minor has two points of one line.
  repeat_is_zero(a, b, c)
  repeat_is_zero(a, b, d)
  repeat_is_zero(a, c, d)
  repeat_is_zero(b, c, d)
}

proof fn repeat_is_zero(a: Row, b: Row, c: Row) {
  require a.one == 1, b.one == 1, c.one == 1

  claim if are_in_line(a, b, 0, 1) { det3(a, b, c) == 0 }
  claim if are_in_line(a, c, 0, 1) { det3(a, b, c) == 0 }
  claim if are_in_line(b, c, 0, 1) { det3(a, b, c) == 0 }
}

// A rectangle whose sides have no axis in common. Its diagonals are from a to c and from b to e.
pub spec fn is_rectangle(a: Row, b: Row, c: Row, e: Row) -> Bool {
  is_rectangle_along(a, b, c, e, 0)
    and is_rectangle_along(a, b, c, e, 1)
    and is_rectangle_along(a, b, c, e, 2)
}

pub spec fn is_rectangle_along(a: Row, b: Row, c: Row, e: Row, axis: Int) -> Bool {
  (a.along(axis) == b.along(axis) and c.along(axis) == e.along(axis))
    or (a.along(axis) == e.along(axis) and c.along(axis) == b.along(axis))
}

// One diagonal's rows add up to the other's.
spec fn fourth_corner(a: Row, b: Row, c: Row) -> Row {
  Row {
    one: a.one + c.one - b.one,
    x: a.x + c.x - b.x,
    y: a.y + c.y - b.y,
    z: a.z + c.z - b.z,
    w: a.w + c.w - b.w,
  }
}

proof fn fourth_corner_is_zero(a: Row, b: Row, c: Row, e: Row) {
  spec d = fourth_corner(a, b, c)
  claim det5(a, b, c, d, e) == 0

  // One minor is zero, and the three others that have d are equal.
  prove det4(a, b, c, d) == 0
  prove det4(a, b, d, e) == det4(a, b, c, e)
  prove det4(a, c, d, e) == det4(a, b, c, e)
  prove det4(b, c, d, e) == det4(a, b, c, e)
}

proof fn corners_in_order_are_zero(a: Row, b: Row, c: Row, d: Row, e: Row) {
  require is_point(3, a), is_point(3, b), is_point(3, c), is_point(3, d), is_rectangle(a, b, c, d)

  claim det([a, b, c, d, e]) == 0

  fourth_corner_is_zero(a, b, c, e)
}

// The position of the ith row, once one has been left out.
pub spec fn other(i: Int, left_out: Int) -> Int {
  if i >= left_out { i + 1 } else { i }
}

// Such a rectangle is on a circle, so no fifth row makes a difference.
pub proof fn rectangle_is_on_sphere(rows: [Row], off: Int) {
  require rows.size == 5, 0 <= off < 5, every i in 0..5 { is_point(3, rows[i]) }
  require has_rectangle(rows, off)

  claim det(rows) == 0, raised(rows, off) == 0

  (a, b, c, d) =
    (rows[other(0, off)], rows[other(1, off)], rows[other(2, off)], rows[other(3, off)])
  rectangle_is_zero(a, b, c, d, rows[off])
  rectangle_is_zero(a, b, c, d, lift(5))
  moved_last(rows, off, rows[off])
  prove rows.without(off) + [rows[off]] == [a, b, c, d, rows[off]]
}

pub spec fn has_rectangle(rows: [Row], off: Int) -> Bool {
  require rows.size == 5, 0 <= off < 5

  (a, b, c, d) =
    (rows[other(0, off)], rows[other(1, off)], rows[other(2, off)], rows[other(3, off)])
  is_rectangle(d, a, b, c) or is_rectangle(d, b, c, a) or is_rectangle(d, c, a, b)
}

proof fn rectangle_is_zero(a: Row, b: Row, c: Row, d: Row, e: Row) {
  require is_point(3, a), is_point(3, b), is_point(3, c), is_point(3, d)
  require is_rectangle(d, a, b, c) or is_rectangle(d, b, c, a) or is_rectangle(d, c, a, b)

  claim det([a, b, c, d, e]) == 0

  swaps5(a, b, c, d, e)

  // At most one swap puts the corners in order.
  if is_rectangle(d, a, b, c) {
    corners_in_order_are_zero(a, b, c, d, e)
  } else if is_rectangle(d, b, c, a) {
    corners_in_order_are_zero(a, c, b, d, e)
  } else {
    corners_in_order_are_zero(b, a, c, d, e)
  }
}
