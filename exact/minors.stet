// The coefficients of a tie's first terms, as smaller determinants.

part of exact

pub proof fn sign_of_product(a: Int, b: Int) { claim sign_of(a * b) == sign_of(a) * sign_of(b) }

// Raising a point gives the side test of the others.
pub proof fn raised_is_side(rows: [Row], at: Int) {
  require 4 <= rows.size <= 5, 0 <= at < rows.size

  claim raised(rows, at) == signed(det(rows.without(at)), at + rows.size)

  rest = rows.without(at)
  moved_last(rows, at, lift(rows.size))
  prove det(rest + [lift(rows.size)]) == -det(rest) by {
    unfold det(rest + [lift(rows.size)])
    cases rows.size == 4
  }
}

// A row of a point in space without one axis. That axis's square is taken out of its length.
pub spec fn dropped(a: Row, axis: Int, square: Int) -> Row {
  Row {
    one: a.one,
    x: if axis == 0 { a.y } else { a.x },
    y: if axis == 2 { a.y } else { a.z },
    z: a.w + square * a.one,
  }
}

pub proof fn shifted_line(a: Row, b: Row, axis: Int) {
  require a.one == 1, b.one == 1, 0 <= axis < 2

  claim det([a, b, unit(axis)]) == signed(b.along(1 - axis) - a.along(1 - axis), axis + 1)
}

pub proof fn shifted_circle(a: Row, b: Row, c: Row, axis: Int) {
  require is_point(2, a), is_point(2, b), is_point(2, c), 0 <= axis < 2
  require a.along(axis) == b.along(axis), a.along(axis) == c.along(axis)

  spec (p, q, r) = (a.along(1 - axis), b.along(1 - axis), c.along(1 - axis))
  claim sign_of(det([a, b, c, unit(axis)]))
    == signed(sign_of(p - q) * sign_of(p - r) * sign_of(q - r), axis)

  if axis == 0 {
    prove det4(a, b, c, unit(0)) == (p - q) * (p - r) * (q - r)
  } else {
    prove det4(a, b, c, unit(1)) == -((p - q) * (p - r) * (q - r))
  }

  sign_of_product(p - q, p - r)
  sign_of_product((p - q) * (p - r), q - r)
}

pub proof fn shifted_plane(a: Row, b: Row, c: Row, axis: Int) {
  require 0 <= axis < 3

  claim det([a, b, c, unit(axis)])
    == signed(det3(dropped(a, axis, 0), dropped(b, axis, 0), dropped(c, axis, 0)), axis)

  shifted_minor(a, b, c, axis, 0)
}

pub proof fn shifted_sphere(rows: [Row], seen: [Row], axis: Int, square: Int) {
  require rows.size == 4, seen.size == 4, 0 <= axis < 3
  require every i in 0..4 { seen[i] == dropped(rows[i], axis, square) }

  claim det(rows + [unit(axis)]) == signed(det(seen), axis + 1)

  (a, b, c, d) = (rows[0], rows[1], rows[2], rows[3])
  dropping_axis(a, b, c, d, axis, square)
}

proof fn dropping_axis(a: Row, b: Row, c: Row, d: Row, axis: Int, square: Int) {
  require 0 <= axis < 3

  spec (p, q, r, s) = (
    dropped(a, axis, square),
    dropped(b, axis, square),
    dropped(c, axis, square),
    dropped(d, axis, square),
  )
  claim det5(a, b, c, d, unit(axis)) == signed(det4(p, q, r, s), axis + 1)

  shifted_minor(a, b, c, axis, square)
  shifted_minor(a, b, d, axis, square)
  shifted_minor(a, c, d, axis, square)
  shifted_minor(b, c, d, axis, square)
  mix4_is_ignored(p, q, r, s, Row { one: square })
  cases axis == 1
}

proof fn shifted_minor(a: Row, b: Row, c: Row, axis: Int, square: Int) {
  require 0 <= axis < 3

  spec (p, q, r) = (dropped(a, axis, square), dropped(b, axis, square), dropped(c, axis, square))
  claim det4(a, b, c, unit(axis)) == signed(det3(p, q, r), axis)
}

// A determinant is linear in its first row.
spec fn expanded(a: Row, rows: [Row]) -> Int {
  require rows.size > 0

  a.one * det(rows.with_item_at(0, Row { one: 1 }))
    + a.x * shifted(rows, 0, 0)
    + a.y * shifted(rows, 0, 1)
    + a.z * shifted(rows, 0, 2)
    + a.w * det(rows.with_item_at(0, Row { w: 1 }))
}

proof fn first_row_expands(a: Row, rows: [Row]) {
  require 3 <= rows.size <= 5

  claim det(rows.with_item_at(0, a)) == expanded(a, rows)

  with_first(a, rows)
  with_first(Row { one: 1 }, rows)
  with_first(unit(0), rows)
  with_first(unit(1), rows)
  with_first(unit(2), rows)
  with_first(Row { w: 1 }, rows)
  if rows.size == 5 { expands5(a, rows[1], rows[2], rows[3], rows[4]) }
}

proof fn with_first(a: Row, rows: [Row]) {
  require 3 <= rows.size <= 5

  spec found = det(rows.with_item_at(0, a))
  claim if rows.size == 3 { found == det3(a, rows[1], rows[2]) }
  claim if rows.size == 4 { found == det4(a, rows[1], rows[2], rows[3]) }
  claim if rows.size == 5 { found == det5(a, rows[1], rows[2], rows[3], rows[4]) }
}

proof fn expands4(a: Row, b: Row, c: Row, d: Row) {
  claim det4(Row { w: 1 }, b, c, d) == 0
  claim det4(a, b, c, d)
    == a.one * det4(Row { one: 1 }, b, c, d)
      + a.x * det4(unit(0), b, c, d)
      + a.y * det4(unit(1), b, c, d)
      + a.z * det4(unit(2), b, c, d)
}

proof fn expands5(a: Row, b: Row, c: Row, d: Row, e: Row) {
  claim det5(a, b, c, d, e)
    == a.one * det5(Row { one: 1 }, b, c, d, e)
      + a.x * det5(unit(0), b, c, d, e)
      + a.y * det5(unit(1), b, c, d, e)
      + a.z * det5(unit(2), b, c, d, e)
      + a.w * det5(Row { w: 1 }, b, c, d, e)

  expands4(a, b, c, d)
  expands4(a, b, c, e)
  expands4(a, b, d, e)
  expands4(a, c, d, e)
}

// A copy of the last point that's moved along an axis stands in for the first one's shift. For a
// circle or a sphere, the points have to be flat along that axis.
pub proof fn stand_in_shifts(dimensions: Int, rows: [Row], moved: Row, axis: Int, level: Int) {
  require 2 <= dimensions <= 3, 0 <= axis < dimensions
  require rows.size == dimensions + 1
    or (rows.size == dimensions + 2 and is_flat(rows, axis, level))
  require moved.one == rows[rows.size - 1].one
  require every k in 0..dimensions { k == axis or moved.along(k) == rows[rows.size - 1].along(k) }

  spec last = rows[rows.size - 1]
  claim det(rows.with_item_at(0, moved))
    == (moved.along(axis) - last.along(axis)) * shifted(rows, 0, axis)

  first_row_expands(moved, rows)
  first_row_expands(last, rows)
  equal_rows_are_zero(rows.with_item_at(0, last), 0, rows.size - 1)
  if rows.size == dimensions + 2 {
    flat_is_zero(rows.with_item_at(0, Row { w: 1 }), axis, level)
    if dimensions == 2 { flat_is_zero(rows.with_item_at(0, unit(2)), axis, level) }
  }

  prove det(rows.with_item_at(0, Row { w: 1 })) == 0
  prove moved.x * shifted(rows, 0, 0)
        + moved.y * shifted(rows, 0, 1)
        + moved.z * shifted(rows, 0, 2)
        - (
          last.x * shifted(rows, 0, 0) + last.y * shifted(rows, 0, 1) + last.z * shifted(rows, 0, 2)
        )
      == (moved.along(axis) - last.along(axis)) * shifted(rows, 0, axis) by {
    prove axis == 0 or moved.along(0) == last.along(0)
    prove axis == 1 or moved.along(1) == last.along(1)
    prove axis == 2 or dimensions == 2 or moved.along(2) == last.along(2)
  }
}
