// Why the bits that `tie` looks at mean what it takes them to.

part of evident

pub spec fn is_first_flat_axis<d, n>(points: [[F64; d]; n], axis: Int?) -> Bool {
  (if axis is some(flat) { is_flat(points, flat) } else { true })
    and every earlier in 0..(axis else d) { not is_flat(points, earlier) }
}

spec fn is_shared<d, n>(points: [[F64; d]; n], shared: Int) -> Bool {
  shared
    == with_first(points, 0)
      + 256 * with_first(points, 1)
      + if d == 2 { 0 } else { 65_536 * with_first(points, d - 1) }
}

spec fn with_first<d, n>(points: [[F64; d]; n], axis: Int) -> Int {
  opaque

  claim 0 <= result < 16

  same(points, axis, 0, 1)
    + 2 * same(points, axis, 0, 2)
    + 4 * same(points, axis, 0, min(3, n - 1))
    + 8 * same(points, axis, 0, n - 1)
}

spec fn same<d, n>(points: [[F64; d]; n], axis: Int, i: Int, j: Int) -> Int {
  Int(0 <= axis < d and 0 <= i < n and 0 <= j < n and points[i][axis] == points[j][axis])
}

spec fn has_bit(bits: u16, at: Int) -> Bool { 0 <= at < 16 and (bits >> at) & 1 == 1 }

spec fn is_pattern<d, n>(points: [[F64; d]; n], axis: Int, equal: Int) -> Bool {
  if n != sphere_points {
    equal
      == same(points, axis, 0, 1)
        + 2 * same(points, axis, 0, 2)
        + 4 * same(points, axis, 0, 3)
        + 8 * same(points, axis, 1, 2)
        + 16 * same(points, axis, 2, 3)
        + 32 * same(points, axis, 3, 1)
  } else {
    equal
      == with_first(points, axis)
        + 16 * same(points, axis, 1, 2)
        + 32 * same(points, axis, 2, 3)
        + 64 * same(points, axis, 3, 4)
        + 128 * same(points, axis, 4, 1)
        + 256 * same(points, axis, 1, 3)
        + 512 * same(points, axis, 2, 4)
  }
}

// Whether a pattern has the bit for points i and j, where i < j.
spec fn marks(equal: Pattern, points: Int, i: Int, j: Int) -> Bool {
  if i == 0 {
    1 <= j <= 4 and has_bit(u16(equal), j - 1)
  } else if points == 4 {
    has_bit(u16(equal), if j == 2 { 3 } else if i == 2 { 4 } else { 5 })
  } else if i == 1 {
    has_bit(u16(equal), if j == 2 { 4 } else if j == 3 { 8 } else { 7 })
  } else {
    has_bit(u16(equal), if j == 3 { 5 } else if i == 2 { 9 } else { 6 })
  }
}

// The marks that are there are true.
spec fn is_true_of(rows: [Row], axis: Int, equal: Pattern) -> Bool {
  opaque

  every j in 0..rows.size {
    every i in 0..j {
      if marks(equal, rows.size, i, j) { rows[i].along(axis) == rows[j].along(axis) }
    }
  }
}

proof fn pattern_is_true<d, n>(points: [[F64; d]; n], axis: Int, equal: Pattern) {
  require n != line_points, 0 <= axis < d, is_pattern(points, axis, equal)

  claim is_true_of(rows_of(points), axis, equal)

  prove every j in 0..n {
    every i in 0..j {
      if marks(equal, n, i, j) { points[i][axis] == points[j][axis] }
    }
  }

  prove every j in 0..n {
    every i in 0..j {
      if points[i][axis] == points[j][axis] {
        rows_of(points)[i].along(axis) == rows_of(points)[j].along(axis)
      }
    }
  } by {
    exact.equal_floats(points[i][axis], points[j][axis])
  }
}

// After the first point, at most one isn't marked as equal to an earlier one.
spec fn marks_two_values(equal: Pattern, points: Int) -> Bool {
  every k in 0..points {
    every j in 1..k {
      marks_earlier(equal, points, j) or marks_earlier(equal, points, k)
    }
  }
}

spec fn marks_earlier(equal: Pattern, points: Int, j: Int) -> Bool {
  any i in 0..j { marks(equal, points, i, j) }
}

proof fn two_values_table(equal: Pattern) {
  claim if has_two_values(equal) { marks_two_values(equal, 4) }
}

proof fn box_table(equal: Pattern) {
  claim if shapes_allowed[equal] & box != 0 { marks_two_values(equal, 5) }
}

spec fn marks_rectangle(equal: Pattern, a: Int, b: Int, c: Int, e: Int) -> Bool {
  (marks(equal, 5, b, a) and marks(equal, 5, min(c, e), max(c, e)))
    or (marks(equal, 5, e, a) and marks(equal, 5, min(c, b), max(c, b)))
}

proof fn rectangle_table(equal: Pattern, off: Int, way: Int) {
  require 0 <= off < 5, 0 <= way < 3

  claim if has_bit(shapes_allowed[equal], 3 * off + way) {
    marks_rectangle(
      equal,
      exact.other(3, off),
      exact.other(way, off),
      exact.other((way + 1) % 3, off),
      exact.other((way + 2) % 3, off),
    )
  }
}

proof fn five_in_shape(rows: [Row], x: Pattern, y: Pattern, z: Pattern) {
  require rows.size == 5, every i in 0..5 { exact.is_point(3, rows[i]) }
  require is_true_of(rows, 0, x), is_true_of(rows, 1, y), is_true_of(rows, 2, z)

  spec shapes = shapes_allowed[x] & shapes_allowed[y] & shapes_allowed[z]
  spec first = (shapes | box).trailing_zeros()
  claim if shapes != 0 { exact.det(rows) == 0 }
  claim if first / 3 < 5 { exact.raised(rows, first / 3) == 0 }

  if first < 15 {
    (off, way) = (first / 3, first % 3)
    prove has_bit(shapes_allowed[x], first)
      and has_bit(shapes_allowed[y], first)
      and has_bit(shapes_allowed[z], first)
    rectangle_table(x, off, way)
    rectangle_table(y, off, way)
    rectangle_table(z, off, way)
    exact.rectangle_is_on_sphere(rows, off)
  } else if shapes != 0 {
    prove shapes_allowed[x] & box != 0
      and shapes_allowed[y] & box != 0
      and shapes_allowed[z] & box != 0
    box_table(x)
    box_table(y)
    box_table(z)

    // Along each axis, the points have just two values.
    two_values_are_true(rows, 0, x)
    two_values_are_true(rows, 1, y)
    two_values_are_true(rows, 2, z)
    exact.box_is_on_sphere(rows)
  }
}

proof fn two_values_are_true(rows: [Row], axis: Int, equal: Pattern) {
  require 4 <= rows.size <= 5, is_true_of(rows, axis, equal), marks_two_values(equal, rows.size)

  claim exact.has_two_values(rows, axis)

  exact.repeats_make_two_lines(rows, axis, axis)
}

proof fn two_lines_are_true(rows: [Row], first: Int, second: Int, x: Pattern, y: Pattern) {
  require rows.size == 4, every i in 0..4 { rows[i].one == 1 }, 0 <= first < second < 3
  require is_true_of(rows, first, x), is_true_of(rows, second, y)

  claim if has_two_values(x & y) { exact.det(rows) == 0 }

  if has_two_values(x & y) {
    two_values_table(x & y)

    unfold is_true_of(rows, second, y)
    exact.repeats_make_two_lines(rows, first, second)
    exact.two_lines_are_on_plane(rows, first, second)
  }
}

// Points whose patterns allow one of the shapes do tie.
proof fn shapes_tie<d, n>(points: [[F64; d]; n], x: Pattern, y: Pattern, z: Pattern) {
  require n != line_points,
    is_pattern(points, 0, x),
    is_pattern(points, 1, y),
    is_pattern(points, d - 1, z)

  spec shapes = shapes_allowed[x] & shapes_allowed[y] & shapes_allowed[z]
  spec off = (shapes | box).trailing_zeros() / 3
  claim if n == sphere_points and shapes != 0 { exact.value(points) == 0 }
  claim if n == sphere_points and off < 5 { exact.raised(rows_of(points), off) == 0 }
  claim if d == 2 and has_two_values(x) and has_two_values(y) { exact.value(points) == 0 }
  claim if d == 3
      and n == plane_points
      and (has_two_values(x & y) or has_two_values(x & z) or has_two_values(y & z)) {
    exact.value(points) == 0
  }

  rows = rows_of(points)

  // What each axis's pattern marks is true of the rows.
  pattern_is_true(points, 0, x)
  pattern_is_true(points, 1, y)
  pattern_is_true(points, d - 1, z)
  if n == sphere_points {
    five_in_shape(rows, x, y, z)
  } else if d == 3 {
    // The lines may run along any axis.
    two_lines_are_true(rows, 0, 1, x, y)
    two_lines_are_true(rows, 0, 2, x, z)
    two_lines_are_true(rows, 1, 2, y, z)
  } else if has_two_values(x) and has_two_values(y) {
    // Along both axes, the points have just two values.
    two_values_table(x)
    two_values_table(y)
    two_values_are_true(rows, 0, x)
    two_values_are_true(rows, 1, y)
    exact.rectangle_is_on_circle(rows)
  }
}

pub proof fn flat_rows<d, n>(points: [[F64; d]; n], axis: Int) {
  require is_flat(points, axis)

  claim exact.is_flat(rows_of(points), axis, exact.whole(points[0][axis]))

  prove every i in 0..n {
    rows_of(points)[i].along(axis) == exact.whole(points[0][axis])
  } by {
    exact.equal_floats(points[i][axis], points[0][axis])
  }
}

proof fn flat_points_tie<d, n>(points: [[F64; d]; n], axis: Int) {
  require is_flat(points, axis)

  claim exact.value(points) == 0

  flat_rows(points, axis)
  exact.flat_is_zero(rows_of(points), axis, exact.whole(points[0][axis]))
}
