// What weights do to a determinant, and to a place's powers.

part of exact

// The difference of two squared distances, as the code works it out.
spec fn factored_powers<d, n>(points: [[F64; d]; n]) -> Int {
  flat = factored_along(points, 0) + factored_along(points, 1)
  if d == 2 { flat } else { flat + factored_along(points, d - 1) }
}

spec fn factored_along<d, n>(points: [[F64; d]; n], axis: Int) -> Int {
  require 0 <= axis < d

  (a, b, q) = (points[0][axis], points[1][axis], points[2][axis])
  gap(a, b) * (gap(q, a) + gap(q, b))
}

// A weight undoes a raise, so this is what the weights take from a determinant.
spec fn raises<m, W: Weight>(rows: [Row], weights: [W; m]) -> Int {
  require rows.size == m, 4 <= m <= 5

  four = raise(rows, weights, 0)
    + raise(rows, weights, 1)
    + raise(rows, weights, 2)
    + raise(rows, weights, 3)
  if m == 4 { four } else { four + raise(rows, weights, m - 1) }
}

spec fn raise<m, W: Weight>(rows: [Row], weights: [W; m], at: Int) -> Int {
  require rows.size == m, 0 <= at < m

  whole_weight(weights[at]) * raised(rows, at)
}

proof fn weights_undo_raises<d, n, m, W: Weight>(points: [[F64; d]; n], weights: [W; m]) {
  require 2 <= d <= 3, n == d + round_surplus, m == n

  claim value_with(points, weights) == value(points) - raises(rows_of(points), weights)

  rows = rows_of(points)
  (a, b, c, e) = (rows[0], rows[1], rows[2], rows[3])
  (p, q, r) = (whole_weight(weights[0]), whole_weight(weights[1]), whole_weight(weights[2]))
  (s, t) = (whole_weight(weights[3]), whole_weight(weights[m - 1]))
  if d == 2 {
    prove raised(rows, 0) == det3(b, c, e) by { raised_is_side(rows, 0) }
    prove raised(rows, 1) == -det3(a, c, e) by { raised_is_side(rows, 1) }
    prove raised(rows, 2) == det3(a, b, e) by { raised_is_side(rows, 2) }
    prove raised(rows, 3) == -det3(a, b, c) by { raised_is_side(rows, 3) }
    prove value_with(points, weights)
      == det4(heavier(2, a, p), heavier(2, b, q), heavier(2, c, r), heavier(2, e, s))
    weights_add4(a, b, c, e, p, q, r, s)
  } else {
    f = rows[n - 1]
    prove raised(rows, 0) == -det4(b, c, e, f) by { raised_is_side(rows, 0) }
    prove raised(rows, 1) == det4(a, c, e, f) by { raised_is_side(rows, 1) }
    prove raised(rows, 2) == -det4(a, b, e, f) by { raised_is_side(rows, 2) }
    prove raised(rows, 3) == det4(a, b, c, f) by { raised_is_side(rows, 3) }
    prove raised(rows, n - 1) == -det4(a, b, c, e) by { raised_is_side(rows, n - 1) }
    prove value_with(points, weights) == det5(
      heavier(3, a, p),
      heavier(3, b, q),
      heavier(3, c, r),
      heavier(3, e, s),
      heavier(3, f, t),
    )
    weights_add5(a, b, c, e, f, p, q, r, s, t)
  }
}

proof fn weights_add4(a: Row, b: Row, c: Row, d: Row, p: Int, q: Int, r: Int, s: Int) {
  claim det4(heavier(2, a, p), heavier(2, b, q), heavier(2, c, r), heavier(2, d, s))
    == det4(a, b, c, d)
      + s * det3(a, b, c)
      - r * det3(a, b, d)
      + q * det3(a, c, d)
      - p * det3(b, c, d)
}

proof fn weights_add5(
  a: Row,
  b: Row,
  c: Row,
  d: Row,
  e: Row,
  p: Int,
  q: Int,
  r: Int,
  s: Int,
  t: Int,
) {
  claim det5(
    heavier(3, a, p),
    heavier(3, b, q),
    heavier(3, c, r),
    heavier(3, d, s),
    heavier(3, e, t),
  )
    == det5(a, b, c, d, e)
      + t * det4(a, b, c, d)
      - s * det4(a, b, c, e)
      + r * det4(a, b, d, e)
      - q * det4(a, c, d, e)
      + p * det4(b, c, d, e)
}

// Moving the origin keeps the minors, and the first point's weight is a multiple of the ones.
proof fn weighted_circle_moves(a: Row, b: Row, c: Row, d: Row, p: Int, q: Int, r: Int, s: Int) {
  require is_point(2, a), is_point(2, b), is_point(2, c), is_point(2, d)

  spec (o, u, v, w) = (Row { one: 1 }, moved(2, b, a), moved(2, c, a), moved(2, d, a))
  claim det4(heavier(2, a, p), heavier(2, b, q), heavier(2, c, r), heavier(2, d, s))
    == det4(o, heavier(2, u, q - p), heavier(2, v, r - p), heavier(2, w, s - p))

  weights_add4(a, b, c, d, p, q, r, s)
  weights_add4(o, u, v, w, 0, q - p, r - p, s - p)
  moving_circle(a, b, c, d)
  moving_line(a, b, c)
  moving_line(a, b, d)
  moving_line(a, c, d)
  mix4_is_ignored(a, b, c, d, Row { one: p })
}

proof fn weighted_sphere_moves(
  a: Row,
  b: Row,
  c: Row,
  d: Row,
  e: Row,
  p: Int,
  q: Int,
  r: Int,
  s: Int,
  t: Int,
) {
  require is_point(3, a), is_point(3, b), is_point(3, c), is_point(3, d), is_point(3, e)

  spec (o, u, v, w, x) =
    (moved(3, a, a), moved(3, b, a), moved(3, c, a), moved(3, d, a), moved(3, e, a))
  claim det5(
    heavier(3, a, p),
    heavier(3, b, q),
    heavier(3, c, r),
    heavier(3, d, s),
    heavier(3, e, t),
  )
    == det5(
      o,
      heavier(3, u, q - p),
      heavier(3, v, r - p),
      heavier(3, w, s - p),
      heavier(3, x, t - p),
    )

  weights_add5(a, b, c, d, e, p, q, r, s, t)
  weights_add5(o, u, v, w, x, 0, q - p, r - p, s - p, t - p)
  moving_sphere(a, b, c, d, e)
  moving_plane(a, b, c, d, a)
  moving_plane(a, b, c, e, a)
  moving_plane(a, b, d, e, a)
  moving_plane(a, c, d, e, a)
  prove (t - p) * det4(o, u, v, w) == t * det4(a, b, c, d) - p * det4(a, b, c, d)
  prove (s - p) * det4(o, u, v, x) == s * det4(a, b, c, e) - p * det4(a, b, c, e)
  prove (r - p) * det4(o, u, w, x) == r * det4(a, b, d, e) - p * det4(a, b, d, e)
  prove (q - p) * det4(o, v, w, x) == q * det4(a, c, d, e) - p * det4(a, c, d, e)
  mix_is_ignored(a, b, c, d, e, Row { one: p })
}

proof fn origin_of_weighted<d, n, m, W: Weight>(points: [[F64; d]; n], weights: [W; m]) {
  require 2 <= d <= 3, n == d + round_surplus, m == n

  claim value_from_first(points, weights) == det(weighted_rows(points, weights))

  (a, b, c) = (row(points[0]), row(points[1]), row(points[2]))
  (p, q, r) = (whole_weight(weights[0]), whole_weight(weights[1]), whole_weight(weights[2]))
  (s, last) = (whole_weight(weights[3]), whole_weight(weights[m - 1]))
  prove every i in 0..n {
    offset(points, weights, i)
      == heavier(d, moved(d, row(points[i]), a), whole_weight(weights[i]) - p)
  }

  prove moved(d, a, a) == Row { one: 1 }
  if d == 2 {
    weighted_circle_moves(a, b, c, row(points[3]), p, q, r, s)
  } else {
    weighted_sphere_moves(a, b, c, row(points[3]), row(points[n - 1]), p, q, r, s, last)
    regrouping_is_ignored(
      offset(points, weights, 1),
      offset(points, weights, 2),
      offset(points, weights, n - 2),
      offset(points, weights, n - 1),
    )
  }
}

// Only the differences between weights matter.
pub proof fn equal_weights_cancel<d, n, m, W: Weight>(
  points: [[F64; d]; n],
  weights: [W; m],
  empty: [F64; 0],
) {
  require 2 <= d <= 3, n == d + round_surplus, m == n, every i in 0..m { weights[i] == weights[0] }

  claim value_with(points, weights) == value(points)

  prove every i in 0..n { offset(points, weights, i) == offset(points, empty, i) } by {
    equal_floats(weights[i].float(), weights[0].float())
  }

  origin_is_ignored(points, weights)
  origin_is_ignored(points, empty)
}

// If the last point is a copy of a corner, all that matters is which of the two is heavier.
pub proof fn copy_goes_by_weight<d, n, m, W: Weight>(
  points: [[F64; d]; n],
  weights: [W; m],
  corner: Int,
) {
  require 2 <= d <= 3, n == d + round_surplus, m == n, 0 <= corner < n - 1
  require row(points[corner]) == row(points[n - 1]),
    weights[corner].is_finite(),
    weights[m - 1].is_finite()

  spec (last, other) = (weights[m - 1], weights[corner])
  spec rows = rows_of(points)
  claim sign_with(points, weights) == (Int(last > other) - Int(last < other)) * sign_of(side(rows))

  copy_ties(rows, corner)
  weights_undo_raises(points, weights)
  prove every i in 0..n - 1 {
    raise(rows, weights, i) == if i == corner { whole_weight(other) * side(rows) } else { 0 }
  }

  prove raise(rows, weights, m - 1) == -(whole_weight(last) * side(rows))
  prove value_with(points, weights) == (whole_weight(last) - whole_weight(other)) * side(rows) by {
    cases corner
  }

  floats_compare(last.float(), other.float())
  if W.is_radius { squares_compare(last.float(), other.float()) }
  prove sign_of(whole_weight(last) - whole_weight(other)) == Int(last > other) - Int(last < other)
  sign_of_product(whole_weight(last) - whole_weight(other), side(rows))
}

proof fn squares_compare(a: F64, b: F64) {
  require a.is_finite(), b.is_finite(), a >= 0.0, b >= 0.0

  claim sign_of(square(a) - square(b)) == sign_of(whole(a) - whole(b))
}

pub proof fn square_ignores_sign(x: F64) {
  require x.is_finite()

  claim square(x.abs()) == square(x)
}
