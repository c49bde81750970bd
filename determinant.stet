// Each test is the sign of a determinant. The formulas are written once, here, and each stage runs
// them on its own kind of number.

import ./sizes { line_points, nearer_weights, plane_points, round_surplus }
import ./weighing { Weight }

pub trait Arithmetic: Owned {
  plus(self, other: Self) -> Self
  minus(self, other: Self) -> Self
  times(self, other: Self) -> Self

  // Subtracts `weight - other` from a squared length.
  less_weight(self, weight: F64, other: F64) -> Self

  // The same for `radius² - other²`.
  less_square(self, radius: F64, other: F64) -> Self
}

pub const no_weights: [F64; 0] = []

// The first point is used as the origin, so a coordinate only comes in through `difference`, which
// subtracts its second argument from its first. A weight only comes in as a difference too.
pub inline fn of<T: Arithmetic, d, n, m, W: Weight>(
  points: [[F64; d]; n],
  difference: fn(F64, F64) -> T,
  weights: [W; m],
) -> T {
  if m == nearer_weights {
    return lessened(nearer(points, difference), weights[1], weights[0])
  }

  if d == 2 {
    (u, v) = (offset2(points, 1, difference), offset2(points, 2, difference))
    if n == line_points {
      area(u, v)
    } else {
      circle(u, v, offset2(points, 3, difference), weights)
    }
  } else {
    (u, v) = (offset3(points, 1, difference), offset3(points, 2, difference))
    w = offset3(points, 3, difference)
    if n == plane_points {
      volume(u[2], v[2], w[2], area(v, w), area(u, w), area(u, v))
    } else {
      sphere(u, v, w, offset3(points, 4, difference), weights)
    }
  }
}

// The same determinant, as a sum of one term for each point but the first. The terms all take the
// same operations, so a loop over them becomes vector code. `offset` gives a point's difference
// from the first along an axis, and counts the points from the second.
pub inline fn term<T: Arithmetic, d, n, m, W: Weight>(
  at: Int,
  weights: [W; m],
  offset: fn(Int, Int) -> T,
) -> T {
  (i, j, k) = others(at)
  (u, v) = ([offset(i, 0), offset(i, 1)], [offset(j, 0), offset(j, 1)])
  if d == 2 {
    return lift([offset(at, 0), offset(at, 1)], weights, at).times(area(v, u))
  }

  if n == plane_points { return offset(at, 2).times(area(u, v)) }

  w = [offset(k, 0), offset(k, 1)]
  minor = volume(offset(i, 2), offset(j, 2), offset(k, 2), area(v, w), area(u, w), area(u, v))
  lift([offset(at, 0), offset(at, 1), offset(at, 2)], weights, at).times(minor)
}

// The points of a term's minor. With three terms, only the first two count.
pub inline fn others(at: Int) -> (Int, Int, Int) {
  ([1, 0, 0, 0][at], [2, 2, 1, 1][at], [3, 3, 3, 2][at])
}

// One coordinate of each point but the first. If there are fewer than four, the last is repeated.
pub inline fn column<d, n>(points: [[F64; d]; n], axis: Int) -> [F64; 4] {
  [points[1][axis], points[2][axis], points[min(3, n - 1)][axis], points[n - 1][axis]]
}

// The same of their weights.
pub inline fn weight_column<m, W: Weight>(weights: [W; m]) -> [W; 4] {
  [weights[1], weights[2], weights[3], weights[m - 1]]
}

// Adds up the terms in the order that `of` does, so the two round alike.
pub inline fn sum_of_terms<T: Arithmetic>(points: Int, term_at: fn(Int) -> T) -> T {
  first = term_at(0).minus(term_at(1))
  first.plus(if points == 4 { term_at(2) } else { term_at(2).minus(term_at(3)) })
}

// How many differences are multiplied together in each of the determinant's terms.
pub inline fn degree(dimensions: Int, points: Int) -> Int {
  if points == dimensions + round_surplus { points } else { points - 1 }
}

inline fn offset2<T: Arithmetic, d>(
  points: [[F64; d]],
  at: Int,
  difference: fn(F64, F64) -> T,
) -> [T; 2] {
  (to, from) = (points[at], points[0])
  [difference(to[0], from[0]), difference(to[1], from[1])]
}

inline fn offset3<T: Arithmetic, d>(
  points: [[F64; d]],
  at: Int,
  difference: fn(F64, F64) -> T,
) -> [T; 3] {
  (to, from) = (points[at], points[0])
  [difference(to[0], from[0]), difference(to[1], from[1]), difference(to[2], from[2])]
}

// The 2 by 2 determinant of the first two coordinates.
inline fn area<T: Arithmetic, d>(u: [T; d], v: [T; d]) -> T {
  u[0].times(v[1]).minus(u[1].times(v[0]))
}

// A 3 by 3 determinant, from its last column and the areas that are left without each row.
inline fn volume<T: Arithmetic>(u: T, v: T, w: T, vw: T, uw: T, uv: T) -> T {
  u.times(vw).minus(v.times(uw)).plus(w.times(uv))
}

// The squared length, less the weight. With this as an extra coordinate, the points of a circle lie
// on a plane, and the points inside the circle are below that plane. `at` counts from the second.
inline fn lift<T: Arithmetic, d, m, W: Weight>(u: [T; d], weights: [W; m], at: Int) -> T {
  flat = u[0].times(u[0]).plus(u[1].times(u[1]))
  squared = if d == 2 { flat } else { flat.plus(u[2].times(u[2])) }
  if m == 0 { squared } else { lessened(squared, weight_column(weights)[at], weights[0]) }
}

inline fn lessened<T: Arithmetic, W: Weight>(squared: T, weight: W, other: W) -> T {
  if W.is_radius {
    squared.less_square(weight.float(), other.float())
  } else {
    squared.less_weight(weight.float(), other.float())
  }
}

// The lifted volume, with the areas reversed so that inside is positive.
inline fn circle<T: Arithmetic, m, W: Weight>(
  u: [T; 2],
  v: [T; 2],
  w: [T; 2],
  weights: [W; m],
) -> T {
  (of_u, of_v, of_w) = (lift(u, weights, 0), lift(v, weights, 1), lift(w, weights, 2))
  volume(of_u, of_v, of_w, area(w, v), area(w, u), area(v, u))
}

// The lifted 4 by 4 determinant, negated so that inside is positive.
inline fn sphere<T: Arithmetic, m, W: Weight>(
  u: [T; 3],
  v: [T; 3],
  w: [T; 3],
  p: [T; 3],
  weights: [W; m],
) -> T {
  (uv, uw, up) = (area(u, v), area(u, w), area(u, p))
  (vw, vp, wp) = (area(v, w), area(v, p), area(w, p))
  from_u = lift(u, weights, 0).times(volume(v[2], w[2], p[2], wp, vp, vw))
  from_v = lift(v, weights, 1).times(volume(u[2], w[2], p[2], wp, up, uw))
  from_w = lift(w, weights, 2).times(volume(u[2], v[2], p[2], vp, up, uv))
  from_p = lift(p, weights, 3).times(volume(u[2], v[2], w[2], vw, uw, uv))
  from_u.minus(from_v).plus(from_w.minus(from_p))
}

// How much less the third point's squared distance is to the first than to the second. Each axis's
// difference of squares is factored, so a call is still clear when the place is far from both.
inline fn nearer<T: Arithmetic, d>(points: [[F64; d]], difference: fn(F64, F64) -> T) -> T {
  flat = nearer_along(points, 0, difference).plus(nearer_along(points, 1, difference))
  if d == 2 { flat } else { flat.plus(nearer_along(points, 2, difference)) }
}

inline fn nearer_along<T: Arithmetic, d>(
  points: [[F64; d]],
  axis: Int,
  difference: fn(F64, F64) -> T,
) -> T {
  (a, b, q) = (points[0][axis], points[1][axis], points[2][axis])
  difference(a, b).times(difference(q, a).plus(difference(q, b)))
}
