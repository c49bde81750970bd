// Ties that can be seen without working out the determinant. Nearly all of a grid's are like that.

part proofs/evident

import ./determinant { column, degree }
import ./exact { Row, rows_of }
import ./sizes { line_points, plane_points, sphere_points }
import ./numbers/error_free { two_product, two_sum }
import ./numbers/rough { Rough }
import ./weighing { Weight }

// What's known about some points that tie. That says where to start in breaking the tie. A field is
// one past its range for none, as counting zero bits leaves it, since optionals made a sphere's
// ties slower. Other modules ask the methods.
pub type Tie<d> { axis: Int, off: Int }

pub inline fn Tie.unexplained() -> Tie<d> { Tie { axis: d, off: sphere_points } }

// The first axis on which they all have the same coordinate, if there's one.
pub inline fn Tie.flat_axis(self) -> Int? {
  if @axis == d { none } else { @axis }
}

// Whether the other four of a sphere test's points make a rectangle.
pub inline fn Tie.is_off_rectangle(self, point: Int) -> Bool { point == @off }

// What it says of the points is true. Raising the one that's off a rectangle changes nothing.
pub spec fn describes<d, n>(tie: Tie<d>, points: [[F64; d]; n]) -> Bool {
  (if tie.flat_axis() is some(axis) { is_flat(points, axis) } else { true })
    and (n != sphere_points
      or not (0 <= tie.off < n)
      or exact.raised(rows_of(points), tie.off) == 0)
}

pub spec fn is_flat<d, n>(points: [[F64; d]; n], axis: Int) -> Bool {
  0 <= axis < d and every i in 1..n { points[i][axis] == points[0][axis] }
}

// Two of the shortcuts rest on how floats round, which the prover can't follow.
pub spec fn rounding_makes_up_no_tie<d, n>(points: [[F64; d]; n], rough: Rough<d, n>) -> Bool {
  opaque

  is_tie = if n == line_points {
    are_products_equal(points)
  } else {
    is_too_coarse_to_miss(points, rough.bound())
  }

  not is_tie or exact.value(points) == 0
}

// This is for a call that the rough bound left open. It may miss a tie, but never makes one up.
pub inline fn tie<d, n, m, W: Weight>(
  points: [[F64; d]; n],
  rough: Rough<d, n>,
  weights: [W; m],
) -> Tie<d>? {
  claim if result is not none { m == 0 and rough.is_bounded() }
  claim if result is some(found) { describes(found, points) }
  claim if result is not none and rounding_makes_up_no_tie(points, rough) {
    exact.value(points) == 0
  }

  // Weights can undo a tie that shows in the coordinates.
  if not weights.is_empty() { return none }

  // The bound is only finite if the coordinates are.
  if not rough.is_bounded() { return none }

  // A line's evident ties all have equal products.
  if n == line_points and rough.value != 0.0 { return none }

  // Sampled points seldom have a coordinate that's shared or short, so this spares them the rest.
  shared = shared_with_first(points)
  if n != line_points and shared == 0 and not looks_like_grid(points) { return none }

  flat = flat_axis_of<d>(shared)
  prove is_first_flat_axis(points, flat)
  if flat is some(axis) {
    proof flat_points_tie(points, axis)
    return Tie { axis, off: sphere_points }
  }

  if n == line_points {
    return if are_products_equal(points) { Tie<d>.unexplained() } else { none }
  }

  (x, y) = (pattern(points, shared, 0), pattern(points, shared, 1))
  z = pattern(points, shared, d - 1)
  proof shapes_tie(points, x, y, z)
  shapes = if n == sphere_points {
    shapes_allowed[x] & shapes_allowed[y] & shapes_allowed[z]
  } else {
    0
  }

  has_shape = if n == sphere_points {
    shapes != 0
  } else if d == 2 {
    has_two_values(x) & has_two_values(y)  // They're corners of a rectangle.
  } else {
    // Seen along one axis, they're at just two places.
    has_two_values(x & y) | has_two_values(x & z) | has_two_values(y & z)
  }

  if not has_shape and not is_too_coarse_to_miss(points, rough.bound()) { return none }
  Tie { axis: d, off: (shapes | box).trailing_zeros() / 3 }
}

// Whether the first point's coordinates are short, or the other four might make a rectangle.
inline fn looks_like_grid<d, n>(points: [[F64; d]; n]) -> Bool {
  is_short = (points[0][0].bits() | points[0][d - 1].bits()) & 0xffff == 0
  x = column(points, 0)
  is_short
    or (n == sphere_points and lanes_where(k => (x[k] == x[(k + 1) & 3]) | (x[k] == x[k ^ 2])) != 0)
}

pub inline fn flat_axis<d, n>(points: [[F64; d]; n]) -> Int? {
  claim is_first_flat_axis(points, result)

  flat_axis_of<d>(shared_with_first(points))
}

pub inline fn is_flat_along<d, n>(points: [[F64; d]; n], axis: Int) -> Bool {
  claim result == is_flat(points, axis)

  shared_along(points, axis) == 15
}

// Each axis has a byte, with a bit for each lane of its column that equals the first point's.
inline fn shared_with_first<d, n>(points: [[F64; d]; n]) -> Int {
  claim is_shared(points, result)

  in_plane = shared_along(points, 0) | shared_along(points, 1) << 8
  if d == 2 { in_plane } else { in_plane | shared_along(points, d - 1) << 16 }
}

inline fn shared_along<d, n>(points: [[F64; d]; n], axis: Int) -> Int {
  claim result == with_first(points, axis)

  (others, first) = (column(points, axis), points[0][axis])
  lanes_where(k => others[k] == first)
}

// Adding 1 to an axis's byte carries into its fifth bit just if all four are set.
inline fn flat_axis_of<d>(shared: Int) -> Int? {
  axis = (((shared + 0x01_01_01) & 0x10_10_10) | 1 << (8 * d)).trailing_zeros() >> 3
  if axis < d { axis } else { none }
}

inline fn lanes_where(test: fn(Int) -> Bool) -> Int {
  var found: u64 = 0
  for k in 0..4 {
    found |= if test(k) { u64(1) << k } else { 0 }
  }

  Int(found & 15)
}

// Which points have equal coordinates along one axis, with a bit for each of their pairs.
type Pattern = Int where 0 <= it < 1024

const pairs_of_4 = [(0, 1), (0, 2), (0, 3), (1, 2), (2, 3), (3, 1)]
const pairs_of_5 = [(0, 1), (0, 2), (0, 3), (0, 4), (1, 2), (2, 3), (3, 4), (4, 1), (1, 3), (2, 4)]

inline fn pattern<d, n>(points: [[F64; d]; n], shared: Int, axis: Int) -> Pattern {
  proved require is_shared(points, shared), 0 <= axis < d, n != line_points

  claim is_pattern(points, axis, result)

  (others, first) = (column(points, axis), shared >> (8 * axis))
  if n != sphere_points {
    return (first & 7) | (lanes_where(k => others[k] == others[[1, 2, 0, 0][k]]) & 7) << 3
  }

  adjacent = lanes_where(k => others[k] == others[(k + 1) & 3])
  opposite = lanes_where(k => others[k] == others[k ^ 2])
  (first & 15) | adjacent << 4 | (opposite & 3) << 8
}

// This is for four points.
inline fn has_two_values(equal: Pattern) -> Bool { (two_valued >> (equal & 63)) & 1 == 1 }

const two_valued: u64 = patterns_with_two_values()

fn patterns_with_two_values() -> u64 {
  var found: u64 = 0
  for equal in 0..64 { found |= u64(count_values(equal, 4) <= 2) << equal }
  found
}

// Five points are on a sphere if they're corners of a box, or four of them make a rectangle. They
// have such a shape if the pattern on every axis allows it. Bit 3 * i + j is for the jth way to
// make a rectangle without point i, and the top bit is for a box.
const shapes_allowed: [u16; 1024] = shapes_by_pattern()
const box: u16 = 1 << 15

fn shapes_by_pattern() -> [u16; 1024] {
  var shapes = [u16(0); 1024]
  for equal in 0..1024 {
    if count_values(equal, 5) <= 2 { shapes[equal] = box }
    for i in 0..5 {
      others = [0, 1, 2, 3, 4].filter(point => point != i)
      for j in 0..3 {
        // The diagonals are from a to c and from b to e.
        (a, b, c, e) = (others[3], others[j], others[(j + 1) % 3], others[(j + 2) % 3])
        is_allowed = (are_equal(equal, 5, a, b) and are_equal(equal, 5, c, e))
          or (are_equal(equal, 5, a, e) and are_equal(equal, 5, c, b))
        shapes[equal] |= u16(is_allowed) << (3 * i + j)
      }
    }
  }

  shapes
}

fn count_values(equal: Pattern, points: Int) -> Int {
  List.filled_by(points, i => i).count(i => not i.any_below(j => are_equal(equal, points, i, j)))
}

fn are_equal(equal: Pattern, points: Int, i: Int, j: Int) -> Bool {
  pairs = if points == 4 { pairs_of_4[..] } else { pairs_of_5[..] }
  at = pairs.find_where(pair => pair == (i, j) or pair == (j, i)) else panic("the points differ")
  (equal >> at) & 1 == 1
}

// Whether a line test's differences are exact, and its two products have the same value and the
// same rounding error. Those errors are exact unless the products are nearly small enough to
// underflow.
inline fn are_products_equal<d, n>(points: [[F64; d]; n]) -> Bool {
  (a, b, c) = (points[0], points[1], points[2])
  (ux, uy) = (two_sum(b[0], -a[0]), two_sum(b[1], -a[1]))
  (vx, vy) = (two_sum(c[0], -a[0]), two_sum(c[1], -a[1]))
  (left, right) = (two_product(ux.0, vy.0), two_product(uy.0, vx.0))
  lost = (ux.1.abs() + uy.1.abs()) + (vx.1.abs() + vy.1.abs())
  apart = (left.0 - right.0).abs() + (left.1 - right.1).abs()
  (lost + apart == 0.0) & (left.0.abs() > 1e-280)
}

// Whether the coordinates are so coarse, as whole numbers are, that a determinant of at most twice
// `bound` has to be zero. If each is a multiple of a step, the determinant is a multiple of that
// step's power. The bound is a normal, positive float.
inline fn is_too_coarse_to_miss<d, n>(points: [[F64; d]; n], bound: F64) -> Bool {
  // Twice the bound is under 2^limit. The step is limit / degree, rounded up, and the 1020 keeps
  // what's divided positive.
  limit = Int((bound.bits() >> 52) & 0x7ff) - 1021
  step = (limit + 1019 + degree(d, n)) / degree(d, n) - 1020 / degree(d, n)

  // Adding this to a coordinate rounds it to a multiple of 2^step.
  rounder = F64.from_bits(u64(step + 52 + 1023) << 52)
  (x, y, z) = (column(points, 0), column(points, 1), column(points, d - 1))
  first = [points[0][0], points[0][1], points[0][d - 1], points[0][d - 1]]
  0 == lanes_where(k => {
    in_plane = is_rounded(x[k], rounder) | is_rounded(y[k], rounder)
    in_plane | is_rounded(z[k], rounder) | is_rounded(first[k], rounder)
  })
}

inline fn is_rounded(x: F64, rounder: F64) -> Bool { (x.abs() + rounder) - rounder != x.abs() }
