// What "the sign that exact arithmetic gives" means, for claims to use. None of this is built.
//
// A nearer test compares two powers. Each other test is the determinant of a matrix of whole
// numbers with a row for each point, as a textbook gives it. It shares no code with the package.

part exact/cells, exact/minors, exact/order, exact/origin, exact/weights, exact/zeros

import ./weighing { Weight }

// A call has n points in d dimensions, and m weights. These repeat sizes.stet, since a slip that
// was shared with the code would go unnoticed.
const nearer_weights = 2
const round_surplus = 2
const sphere_points = 5

// A finite float times 2^1074, which is a whole number.
pub spec fn whole(x: F64) -> Int {
  opaque

  exponent = Int((x.bits() >> 52) & 0x7ff)
  fraction = Int(x.bits() & 0xf_ffff_ffff_ffff)
  size = if exponent == 0 { fraction } else { (fraction + (1 << 52)) * (1 << (exponent - 1)) }
  if x < 0.0 { -size } else { size }
}

// A weight is scaled twice, as a squared length is.
pub spec fn whole_weight<W: Weight>(weight: W) -> Int {
  opaque

  if W.is_radius { square(weight.float()) } else { whole(weight.float()) * (1 << 1074) }
}

pub spec fn square(x: F64) -> Int {
  opaque

  whole(x) * whole(x)
}

// A test of n points uses the first n columns.
pub spec data Row { one: Int = 0, x: Int = 0, y: Int = 0, z: Int = 0, w: Int = 0 }

// A point's row is 1, its coordinates, and minus its squared length, so that inside is positive.
pub spec fn row<d>(point: [F64; d]) -> Row {
  row_at(d, whole(point[0]), whole(point[1]), whole(point[d - 1]))
}

pub spec fn row_at(dimensions: Int, x: Int, y: Int, z: Int) -> Row {
  if dimensions == 2 {
    Row { one: 1, x, y, z: -(x * x + y * y) }
  } else {
    Row { one: 1, x, y, z, w: -(x * x + y * y + z * z) }
  }
}

// A point's squared length counts as less by its weight.
pub spec fn heavier(dimensions: Int, a: Row, weight: Int) -> Row {
  if dimensions == 2 { Row { ..a, z: a.z + weight } } else { Row { ..a, w: a.w + weight } }
}

// Each of these is expanded along its last column.
pub spec fn det2(a: Row, b: Row) -> Int { b.x * a.one - a.x * b.one }

pub spec fn det3(a: Row, b: Row, c: Row) -> Int {
  c.y * det2(a, b) - b.y * det2(a, c) + a.y * det2(b, c)
}

pub spec fn det4(a: Row, b: Row, c: Row, d: Row) -> Int {
  d.z * det3(a, b, c) - c.z * det3(a, b, d) + b.z * det3(a, c, d) - a.z * det3(b, c, d)
}

pub spec fn det5(a: Row, b: Row, c: Row, d: Row, e: Row) -> Int {
  e.w * det4(a, b, c, d)
    - d.w * det4(a, b, c, e)
    + c.w * det4(a, b, d, e)
    - b.w * det4(a, c, d, e)
    + a.w * det4(b, c, d, e)
}

pub spec fn det(rows: [Row]) -> Int {
  opaque

  if rows.size == 3 {
    det3(rows[0], rows[1], rows[2])
  } else if rows.size == 4 {
    det4(rows[0], rows[1], rows[2], rows[3])
  } else if rows.size == 5 {
    det5(rows[0], rows[1], rows[2], rows[3], rows[4])
  } else {
    0
  }
}

pub spec fn rows_of<d, n>(points: [[F64; d]; n]) -> [Row] {
  opaque

  claim result.size == n
  claim every i in 0..n { result[i] == row(points[i]) }

  points.map(point => row(point))
}

pub spec fn weighted_rows<d, n, m, W: Weight>(points: [[F64; d]; n], weights: [W; m]) -> [Row] {
  opaque

  require m == n

  claim result.size == n
  claim every i in 0..n {
    result[i] == heavier(d, row(points[i]), whole_weight(weights[i]))
  }

  range_list(0, n).map(i => heavier(d, row(points[i]), whole_weight(weights[i])))
}

pub spec fn value<d, n>(points: [[F64; d]; n]) -> Int { det(rows_of(points)) }

// The same for a call that has m weights, which may be none.
pub spec fn value_with<d, n, m, W: Weight>(points: [[F64; d]; n], weights: [W; m]) -> Int {
  if m == 0 {
    value(points)
  } else if m == nearer_weights {
    power(points[2], points[1], weights[1]) - power(points[2], points[0], weights[0])
  } else {
    det(weighted_rows(points, weights))
  }
}

// A place's power to a point is their squared distance, minus the point's weight.
pub spec fn power<d, W: Weight>(place: [F64; d], point: [F64; d], weight: W) -> Int {
  opaque

  (x, y) = (whole(place[0]) - whole(point[0]), whole(place[1]) - whole(point[1]))
  z = if d == 2 { 0 } else { whole(place[d - 1]) - whole(point[d - 1]) }
  x * x + y * y + z * z - whole_weight(weight)
}

pub spec fn sign_of(x: Int) -> Int {
  if x > 0 { 1 } else if x < 0 { -1 } else { 0 }
}

pub spec fn sign<d, n>(points: [[F64; d]; n]) -> Int { sign_of(value(points)) }

pub spec fn sign_with<d, n, m, W: Weight>(points: [[F64; d]; n], weights: [W; m]) -> Int {
  sign_of(value_with(points, weights))
}

// What raising a point's squared length by 1 adds to a circle's or a sphere's determinant.
pub spec fn raised(rows: [Row], at: Int) -> Int {
  require 0 <= at < rows.size

  det(rows.with_item_at(at, lift(rows.size)))
}

pub spec fn lift(size: Int) -> Row {
  if size == 4 { Row { z: -1 } } else { Row { w: -1 } }
}

// What shifting a point by 1 along an axis adds, if its squared length is left as it was.
pub spec fn shifted(rows: [Row], at: Int, axis: Int) -> Int {
  require 0 <= at < rows.size

  det(rows.with_item_at(at, unit(axis)))
}

pub spec fn unit(axis: Int) -> Row {
  Row { x: Int(axis == 0), y: Int(axis == 1), z: Int(axis == 2) }
}
