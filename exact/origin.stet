// A determinant doesn't depend on where the origin is.

part of exact

// A point's row, if the first point were the origin and had no weight.
pub spec fn offset<d, n, m, W: Weight>(points: [[F64; d]; n], weights: [W; m], at: Int) -> Row {
  require 0 <= at < n, m == 0 or m == n

  (to, from) = (points[at], points[0])
  (x, y, z) = (gap(to[0], from[0]), gap(to[1], from[1]), gap(to[d - 1], from[d - 1]))

  // Both arms give the same row. A sphere's determinant is too large to multiply out, so its
  // squares use `product`, as `sphere_from_origin` and the big integers' claims do. Otherwise the
  // proof takes so long a search that an importing program may not find it.
  found = if n == sphere_points {
    Row { one: 1, x, y, z, w: -(product(x, x) + product(y, y) + product(z, z)) }
  } else {
    row_at(d, x, y, z)
  }

  if m == 0 { found } else { heavier(d, found, weight_gap(weights[at], weights[0])) }
}

pub spec fn weight_gap<W: Weight>(to: W, from: W) -> Int {
  (x, y) = (to.float(), from.float())
  if W.is_radius { square_gap(x, y) } else { scaled_gap(x, y) }
}

pub spec fn scaled_gap(to: F64, from: F64) -> Int {
  opaque

  whole_weight(to) - whole_weight(from)
}

pub spec fn square_gap(to: F64, from: F64) -> Int {
  opaque

  square(to) - square(from)
}

pub spec fn gap(to: F64, from: F64) -> Int {
  opaque

  whole(to) - whole(from)
}

// The determinant that the code works out, which has the first point as its origin.
pub spec fn value_from_first<d, n, m, W: Weight>(points: [[F64; d]; n], weights: [W; m]) -> Int {
  if m == nearer_weights {
    return factored_powers(points) - weight_gap(weights[1], weights[0])
  }

  (u, v) = (offset(points, weights, 1), offset(points, weights, 2))
  if n == 3 {
    det3(Row { one: 1 }, u, v)
  } else if n == 4 {
    det4(Row { one: 1 }, u, v, offset(points, weights, n - 1))
  } else {
    sphere_from_origin(u, v, offset(points, weights, n - 2), offset(points, weights, n - 1))
  }
}

// This is grouped as the code is, so that comparing the two needn't multiply them out.
spec fn sphere_from_origin(u: Row, v: Row, w: Row, p: Row) -> Int {
  (product(-u.w, volume(v, w, p)) - product(-v.w, volume(u, w, p)))
    + (product(-w.w, volume(u, v, p)) - product(-p.w, volume(u, v, w)))
}

spec fn volume(u: Row, v: Row, w: Row) -> Int {
  product(u.z, area(v, w)) - product(v.z, area(u, w)) + product(w.z, area(u, v))
}

spec fn area(u: Row, v: Row) -> Int { product(u.x, v.y) - product(u.y, v.x) }

// Being opaque, this lets the prover match a sphere's products by their factors alone.
pub spec fn product(a: Int, b: Int) -> Int {
  opaque

  a * b
}

proof fn regrouping_is_ignored(u: Row, v: Row, w: Row, p: Row) {
  claim sphere_from_origin(u, v, w, p) == det5(Row { one: 1 }, u, v, w, p)
}

pub proof fn origin_is_ignored<d, n, m, W: Weight>(points: [[F64; d]; n], weights: [W; m]) {
  require 2 <= d <= 3,
    if m == nearer_weights {
      n == 3
    } else if m == 0 {
      d < n <= d + round_surplus
    } else {
      m == n == d + round_surplus
    }

  claim value_from_first(points, weights) == value_with(points, weights)

  // A nearer test's factors only have to be multiplied out.
  if m == 0 {
    origin_of_unweighted(points, weights)
  } else if m == n {
    origin_of_weighted(points, weights)
  }
}

proof fn origin_of_unweighted<d, n, m, W: Weight>(points: [[F64; d]; n], weights: [W; m]) {
  require 2 <= d <= 3, d < n <= d + round_surplus, m == 0

  claim value_from_first(points, weights) == value(points)

  (a, b, c) = (row(points[0]), row(points[1]), row(points[2]))
  prove every i in 0..n { offset(points, weights, i) == moved(d, row(points[i]), a) }
  prove moved(d, a, a) == Row { one: 1 }
  if n == 3 {
    moving_line(a, b, c)
  } else if d == 2 {
    moving_circle(a, b, c, row(points[n - 1]))
  } else if n == 4 {
    moving_plane(a, b, c, row(points[n - 1]), a)
  } else {
    moving_sphere(a, b, c, row(points[n - 2]), row(points[n - 1]))
    regrouping_is_ignored(
      offset(points, weights, 1),
      offset(points, weights, 2),
      offset(points, weights, n - 2),
      offset(points, weights, n - 1),
    )
  }
}

pub spec fn is_point(dimensions: Int, a: Row) -> Bool { a == row_at(dimensions, a.x, a.y, a.z) }

spec fn moved(dimensions: Int, a: Row, origin: Row) -> Row {
  row_at(dimensions, a.x - origin.x, a.y - origin.y, a.z - origin.z)
}

proof fn moving_line(a: Row, b: Row, c: Row) {
  require a.one == 1, b.one == 1, c.one == 1

  claim det3(a, b, c) == det3(Row { one: 1 }, moved(2, b, a), moved(2, c, a))
}

proof fn moving_circle(a: Row, b: Row, c: Row, d: Row) {
  require is_point(2, a), is_point(2, b), is_point(2, c), is_point(2, d)

  claim det4(a, b, c, d) == det4(Row { one: 1 }, moved(2, b, a), moved(2, c, a), moved(2, d, a))
}

proof fn moving_plane(a: Row, b: Row, c: Row, d: Row, o: Row) {
  require a.one == 1, b.one == 1, c.one == 1, d.one == 1

  claim det4(a, b, c, d) == det4(moved(3, a, o), moved(3, b, o), moved(3, c, o), moved(3, d, o))
}

// Moving the origin keeps the minors, and adds a mix of the other columns to the last.
proof fn moving_sphere(a: Row, b: Row, c: Row, d: Row, e: Row) {
  require is_point(3, a), is_point(3, b), is_point(3, c), is_point(3, d), is_point(3, e)

  claim det5(a, b, c, d, e)
    == det5(moved(3, a, a), moved(3, b, a), moved(3, c, a), moved(3, d, a), moved(3, e, a))

  moving_plane(a, b, c, d, a)
  moving_plane(a, b, c, e, a)
  moving_plane(a, b, d, e, a)
  moving_plane(a, c, d, e, a)
  moving_plane(b, c, d, e, a)
  factors = Row { one: a.w, x: 2 * a.x, y: 2 * a.y, z: 2 * a.z }
  mix_is_ignored(a, b, c, d, e, factors)
  moved_lift(a, a, factors)
  moved_lift(b, a, factors)
  moved_lift(c, a, factors)
  moved_lift(d, a, factors)
  moved_lift(e, a, factors)
}

proof fn moved_lift(a: Row, o: Row, factors: Row) {
  require is_point(3, a), is_point(3, o)
  require factors == Row { one: o.w, x: 2 * o.x, y: 2 * o.y, z: 2 * o.z }

  claim moved(3, a, o).w == a.w + mix(a, factors)
}

spec fn mix(a: Row, factors: Row) -> Int {
  factors.one * a.one + factors.x * a.x + factors.y * a.y + factors.z * a.z
}

// A determinant whose last column is a mix of the others is zero.
proof fn mix_is_ignored(a: Row, b: Row, c: Row, d: Row, e: Row, factors: Row) {
  claim mix(e, factors) * det4(a, b, c, d)
      - mix(d, factors) * det4(a, b, c, e)
      + mix(c, factors) * det4(a, b, d, e)
      - mix(b, factors) * det4(a, c, d, e)
      + mix(a, factors) * det4(b, c, d, e)
    == 0
}
