// Ties that can be seen without working out the determinant. Nearly all of a grid's are like that.

import ./determinant { column, degree }
import ./numbers/rough { Rough }

// The points' pattern, if a call that its rough bound left open is evidently a tie. That bound is
// only finite if the coordinates are.
pub inline fn tie_pattern<d, n>(points: [[F64; d]; n], rough: Rough<d, n>) -> Pattern<d, n>? {
  if not looks_like_grid(points) or not rough.is_bounded() { return none }
  pattern = Pattern.of(points)
  if pattern.is_tie() or is_too_coarse_to_miss(points, rough.bound()) { pattern } else { none }
}

// A quick guess, which spares sampled points the rest of the work. Two points share a coordinate,
// or the first one's are short.
inline fn looks_like_grid<d, n>(points: [[F64; d]; n]) -> Bool {
  if n == 3 { return true }
  first = points[0]
  (x, y, z) = (column(points, 0), column(points, 1), column(points, d - 1))
  shared = lanes_where(k => (x[k] == first[0]) | (y[k] == first[1]) | (z[k] == first[d - 1]))
  paired = lanes_where(k => (x[k] == x[(k + 1) & 3]) | (x[k] == x[k ^ 2]))
  (shared != 0)
    | ((n == 5) & (paired != 0))
    | ((first[0].bits() | first[d - 1].bits()) & 0xffff == 0)
}

// Which of the points have equal coordinates. Each axis has a bit for each of `pairs`.
pub type Pattern<d, n> { equal: [Mask; d] }

type Mask = Int where 0 <= it < 1024

// The points are counted back from the last, so that four points use just the first six pairs.
const pairs = [(3, 2), (2, 1), (1, 0), (0, 3), (3, 1), (2, 0), (3, 4), (2, 4), (1, 4), (0, 4)]

pub inline fn Pattern.of(points: [[F64; d]; n]) -> Pattern<d, n> {
  var equal: [Mask; d] = [0; d]
  equal[0] = equal_pairs(points, 0)
  equal[1] = equal_pairs(points, 1)
  if d == 3 { equal[d - 1] = equal_pairs(points, d - 1) }
  Pattern { equal }
}

inline fn equal_pairs<d, n>(points: [[F64; d]; n], axis: Int) -> Mask {
  first = points[0][axis]
  if n == 3 {
    return all_pairs(n) * Int((points[1][axis] == first) & (points[2][axis] == first))
  }

  row = [points[n - 4][axis], points[n - 3][axis], points[n - 2][axis], points[n - 1][axis]]
  adjacent = lanes_where(k => row[k] == row[(k + 1) & 3])
  opposite = lanes_where(k => row[k] == row[k ^ 2]) & 3
  adjacent | opposite << 4 | if n == 5 { lanes_where(k => row[k] == first) << 6 } else { 0 }
}

inline fn lanes_where(test: fn(Int) -> Bool) -> Int {
  var found: u64 = 0
  for k in 0..4 {
    found |= if test(k) { u64(1) << k } else { 0 }
  }

  Int(found & 15)
}

inline fn all_pairs(points: Int) -> Mask {
  if points == 5 { 1023 } else { 63 }
}

// The first axis on which all the points have the same coordinate, or d if there's none.
pub inline fn Pattern.flat_axis(self) -> Int {
  (@is_flat(0) | @is_flat(1) << 1 | @is_flat(d - 1) << (d - 1) | 1 << d).trailing_zeros()
}

inline fn Pattern.is_flat(self, axis: Int) -> Int { Int(@equal[axis] == all_pairs(n)) }

// Whether any finite points with this pattern tie.
inline fn Pattern.is_tie(self) -> Bool {
  is_flat = @flat_axis() < d
  (x, y, z) = (@equal[0], @equal[1], @equal[d - 1])
  if n == 3 { return is_flat }

  // Seen along one axis, the points are at just two places.
  if n == d + 1 {
    return is_flat | has_two_values(x & y) | has_two_values(x & z) | has_two_values(y & z)
  }

  // They're corners of a box, or four of them are the corners of a rectangle.
  if d == 2 { return is_flat | (has_two_values(x) & has_two_values(y)) }
  is_flat | (@shapes() != 0)
}

// If four of a sphere test's points make a rectangle, this is the other one. Otherwise it's n.
pub inline fn Pattern.point_off_rectangle(self) -> Int {
  if n == 5 { (@shapes() | box).trailing_zeros() / 3 } else { n }
}

inline fn Pattern.shapes(self) -> u16 {
  shapes_allowed[@equal[0]] & shapes_allowed[@equal[1]] & shapes_allowed[@equal[d - 1]]
}

inline fn has_two_values(equal: Mask) -> Bool { (two_valued >> (equal & 63)) & 1 == 1 }

const two_valued: u64 = masks_with_two_values()

fn masks_with_two_values() -> u64 {
  var found: u64 = 0
  for equal in 0..64 { found |= u64(count_values(equal, 4) <= 2) << equal }
  found
}

// Bit 3 * i + j is for the jth way to make a rectangle of the points other than i. The top bit is
// for a box. Five points have a shape if every axis allows it.
const shapes_allowed: [u16; 1024] = shapes_by_mask()
const box: u16 = 1 << 15

fn shapes_by_mask() -> [u16; 1024] {
  var shapes = [u16(0); 1024]
  for equal in 0..1024 {
    if count_values(equal, 5) <= 2 { shapes[equal] = box }
    for i in 0..5 {
      others = [4, 3, 2, 1, 0].filter(point => point != 4 - i)
      for j in 0..3 {
        // The diagonals are from a to c and from b to e.
        (a, b, c, e) = (others[3], others[j], others[(j + 1) % 3], others[(j + 2) % 3])
        is_allowed = (are_equal(equal, a, b) and are_equal(equal, c, e))
          or (are_equal(equal, a, e) and are_equal(equal, c, b))
        shapes[equal] |= u16(is_allowed) << (3 * i + j)
      }
    }
  }

  shapes
}

fn count_values(equal: Mask, points: Int) -> Int {
  List.filled_by(points, i => i).count(i => not i.any_below(j => are_equal(equal, i, j)))
}

fn are_equal(equal: Mask, i: Int, j: Int) -> Bool {
  at = pairs.find_where(pair => pair == (i, j) or pair == (j, i)) else panic("the points differ")
  (equal >> at) & 1 == 1
}

// Whether the coordinates are so coarse, as whole numbers are, that a determinant of at most twice
// `bound` has to be zero. If each is a multiple of a step, the determinant is a multiple of that
// step's power. The bound is a normal, positive float.
inline fn is_too_coarse_to_miss<d, n>(points: [[F64; d]; n], bound: F64) -> Bool {
  // Twice the bound is under 2^limit. The 1020 keeps what's divided positive, so it rounds up.
  limit = Int((bound.bits() >> 52) & 0x7ff) - 1021
  step = (limit + 1019 + degree(d, n)) / degree(d, n) - 1020 / degree(d, n)

  // Adding this to a coordinate rounds it to a multiple of 2^step.
  rounder = F64.from_bits(u64(step + 52 + 1023) << 52)
  var lost = [0.0; 4]
  add_lost(edit lost, points, 0, rounder)
  add_lost(edit lost, points, 1, rounder)
  if d == 3 { add_lost(edit lost, points, d - 1, rounder) }
  lanes_where(k => lost[k] != 0.0) == 0
}

inline fn add_lost<d, n>(edit lost: [F64; 4], points: [[F64; d]; n], axis: Int, rounder: F64) {
  row = [points[max(n - 4, 0)][axis], points[n - 3][axis], points[n - 2][axis], points[n - 1][axis]]
  for k in 0..4 { lost[k] += rounded_off(row[k], rounder) }
  if n == 5 {
    first = points[0][axis]
    for k in 0..4 { lost[k] += rounded_off(first, rounder) }
  }
}

inline fn rounded_off(x: F64, rounder: F64) -> F64 {
  ((x.abs() + rounder) - rounder - x.abs()).abs()
}
