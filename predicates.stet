// Always-correct side, circle, sphere and nearer tests on floating-point coordinates.
//
// Each test gives the sign that exact arithmetic would, for any finite coordinates. To break
// ties, pass `numbers`, with one for each point, such as its index in your list. Distinctly
// numbered points never give zero. As long as each point keeps its number, each test agrees with
// itself, and for points at different places the tests agree with each other. A repeated point can
// be inside a triangle and outside its circle, so remove repeats before flipping edges. README.md
// has a way of meshing that's safe with them.
//
// The circle, sphere and nearer tests also take `weights`, with one for each point. A point's
// squared length then counts as less by its weight. With unequal weights, a point can be inside a
// triangle and outside its circle, and so be left out of the mesh. Each of those tests also has a
// form that takes `radii` instead. A radius may be zero, and its sign is ignored.
//
// The only recursion that the claims let off is in the library that multiplies big integers.

pub module

import ./answers { is_nearer_answer, is_right_answer }
import ./close_calls
import ./determinant { no_weights }
import ./numbers/rough { Rough }
import ./rounding
import ./stages { are_alike, are_finite, are_finite_with, is_first_bad }
import ./weighing { Weight, without_signs }

// The coordinates x and y.
pub type Point2 = [F64; 2]

// The coordinates x, y and z.
pub type Point3 = [F64; 3]

pub type Sign = Int where -1 <= it <= 1

// What settled a sign. The sign is equally certain at every stage.
pub type Stage =
  | plain        // Ordinary arithmetic, with a bound on its error.
  | compensated  // The same, with its rounding errors kept in a second float.
  | expansion    // Exact sums of as many floats as it takes.
  | big_integer  // Exact integers, for coordinates whose products would overflow or underflow.
  | tie_break    // The exact sign is zero, and the points' numbers decided.

pub data Answer { sign: Sign, stage: Stage }

// A point has a NaN or an infinity, as a coordinate or as its weight or radius. `position` is the
// first such point among the arguments, counting from 0.
pub data NotFinite { position: Int }

NotFinite is Shown {
  fn text(self) -> Text {
    "the point at position {@position} has a coordinate, a weight or a radius that isn't finite"
  }
}

// Gives 1 if the path from a through b to c turns left, -1 if it turns right, and 0 if the three
// points are on one line. Left is counterclockwise, with x pointing right and y pointing up.
pub inline fn side_of_line(a: Point2, b: Point2, c: Point2, numbers: [Int; 3]? = none) -> Answer
    fails NotFinite {
  claim succeeds == are_finite([a, b, c])
  claim if fails NotFinite { position } { is_first_bad([a, b, c], position, no_weights) }
  claim if succeeds { is_right_answer([a, b, c], numbers, result, no_weights) }
  claim never panics except ["deep recursion"]
  claim terminates

  answer(() => [a, b, c], numbers, no_weights)
}

// Gives 1 if d is above the plane through a, b and c, -1 if it's below, and 0 if the four points
// are on one plane. With right-handed axes, above is the side from which a, b and c are seen to go
// counterclockwise.
pub inline fn side_of_plane(
  a: Point3,
  b: Point3,
  c: Point3,
  d: Point3,
  numbers: [Int; 4]? = none,
) -> Answer fails NotFinite {
  claim succeeds == are_finite([a, b, c, d])
  claim if fails NotFinite { position } { is_first_bad([a, b, c, d], position, no_weights) }
  claim if succeeds { is_right_answer([a, b, c, d], numbers, result, no_weights) }
  claim never panics except ["deep recursion"]
  claim terminates

  answer(() => [a, b, c, d], numbers, no_weights)
}

// Gives 1 if d is inside the circle through a, b and c, -1 if it's outside, and 0 if the four
// points are on one circle or one line. That's when `side_of_line(a, b, c)` is 1. When it's -1,
// the sign is reversed. With weights, a heavier d is further inside.
pub inline fn in_circle(
  a: Point2,
  b: Point2,
  c: Point2,
  d: Point2,
  numbers: [Int; 4]? = none,
  weights: [F64; 4]? = none,
) -> Answer fails NotFinite {
  spec points = [a, b, c, d]
  spec given = weights else [0.0; 4]
  claim succeeds == are_finite_with(points, given)
  claim if fails NotFinite { position } { is_first_bad(points, position, given) }
  claim if succeeds and are_alike(given) { is_right_answer(points, numbers, result, no_weights) }
  claim if succeeds and not are_alike(given) { is_right_answer(points, numbers, result, given) }
  claim never panics except ["deep recursion"]
  claim terminates

  round_answer(() => [a, b, c, d], numbers, weights)
}

// Gives 1 if e is inside the sphere through a, b, c and d, -1 if it's outside, and 0 if the five
// points are on one sphere or one plane. That's when `side_of_plane(a, b, c, d)` is 1. When it's
// -1, the sign is reversed. With weights, a heavier e is further inside.
pub inline fn in_sphere(
  a: Point3,
  b: Point3,
  c: Point3,
  d: Point3,
  e: Point3,
  numbers: [Int; 5]? = none,
  weights: [F64; 5]? = none,
) -> Answer fails NotFinite {
  spec points = [a, b, c, d, e]
  spec given = weights else [0.0; 5]
  claim succeeds == are_finite_with(points, given)
  claim if fails NotFinite { position } { is_first_bad(points, position, given) }
  claim if succeeds and are_alike(given) { is_right_answer(points, numbers, result, no_weights) }
  claim if succeeds and not are_alike(given) { is_right_answer(points, numbers, result, given) }
  claim never panics except ["deep recursion"]
  claim terminates

  round_answer(() => [a, b, c, d, e], numbers, weights)
}

// Gives 1 if a is nearer than b to the place q, -1 if b is, and 0 if neither is. That goes by q's
// power to each, which is their squared distance minus the point's weight. The numbers and weights
// are a's and b's, and in a tie the higher number is the nearer.
pub inline fn nearer_in_plane(
  a: Point2,
  b: Point2,
  q: Point2,
  numbers: [Int; 2]? = none,
  weights: [F64; 2]? = none,
) -> Answer fails NotFinite {
  spec given = weights else [0.0; 2]
  claim succeeds == are_finite_with([a, b, q], given)
  claim if fails NotFinite { position } { is_first_bad([a, b, q], position, given) }
  claim if succeeds { is_nearer_answer([a, b, q], numbers, result, given) }
  claim never panics except ["deep recursion"]
  claim terminates

  nearer_answer(() => [a, b, q], numbers, weights else [0.0; 2])
}

// The same as `nearer_in_plane`, for points in space.
pub inline fn nearer_in_space(
  a: Point3,
  b: Point3,
  q: Point3,
  numbers: [Int; 2]? = none,
  weights: [F64; 2]? = none,
) -> Answer fails NotFinite {
  spec given = weights else [0.0; 2]
  claim succeeds == are_finite_with([a, b, q], given)
  claim if fails NotFinite { position } { is_first_bad([a, b, q], position, given) }
  claim if succeeds { is_nearer_answer([a, b, q], numbers, result, given) }
  claim never panics except ["deep recursion"]
  claim terminates

  nearer_answer(() => [a, b, q], numbers, weights else [0.0; 2])
}

// The same as `in_circle`, where each point's weight is exactly its radius squared.
pub inline fn in_circle_with_radii(
  a: Point2,
  b: Point2,
  c: Point2,
  d: Point2,
  radii: [F64; 4],
  numbers: [Int; 4]? = none,
) -> Answer fails NotFinite {
  spec points = [a, b, c, d]
  spec given = without_signs(radii)
  claim succeeds == are_finite_with(points, radii)
  claim if fails NotFinite { position } { is_first_bad(points, position, radii) }
  claim if succeeds and are_alike(given) { is_right_answer(points, numbers, result, no_weights) }
  claim if succeeds and not are_alike(given) { is_right_answer(points, numbers, result, given) }
  claim never panics except ["deep recursion"]
  claim terminates

  round_answer(() => [a, b, c, d], numbers, some(without_signs(radii)))
}

// The same as `in_sphere`, where each point's weight is exactly its radius squared.
pub inline fn in_sphere_with_radii(
  a: Point3,
  b: Point3,
  c: Point3,
  d: Point3,
  e: Point3,
  radii: [F64; 5],
  numbers: [Int; 5]? = none,
) -> Answer fails NotFinite {
  spec points = [a, b, c, d, e]
  spec given = without_signs(radii)
  claim succeeds == are_finite_with(points, radii)
  claim if fails NotFinite { position } { is_first_bad(points, position, radii) }
  claim if succeeds and are_alike(given) { is_right_answer(points, numbers, result, no_weights) }
  claim if succeeds and not are_alike(given) { is_right_answer(points, numbers, result, given) }
  claim never panics except ["deep recursion"]
  claim terminates

  round_answer(() => [a, b, c, d, e], numbers, some(without_signs(radii)))
}

// The same as `nearer_in_plane`, where a's and b's weights are exactly their radii squared.
pub inline fn nearer_in_plane_with_radii(
  a: Point2,
  b: Point2,
  q: Point2,
  radii: [F64; 2],
  numbers: [Int; 2]? = none,
) -> Answer fails NotFinite {
  spec points = [a, b, q]
  spec given = without_signs(radii)
  claim succeeds == are_finite_with(points, radii)
  claim if fails NotFinite { position } { is_first_bad(points, position, radii) }
  claim if succeeds and are_alike(given) { is_nearer_answer(points, numbers, result, [0.0; 2]) }
  claim if succeeds and not are_alike(given) { is_nearer_answer(points, numbers, result, given) }
  claim never panics except ["deep recursion"]
  claim terminates

  nearer_answer_with_radii(() => [a, b, q], numbers, radii)
}

// The same as `nearer_in_space`, where a's and b's weights are exactly their radii squared.
pub inline fn nearer_in_space_with_radii(
  a: Point3,
  b: Point3,
  q: Point3,
  radii: [F64; 2],
  numbers: [Int; 2]? = none,
) -> Answer fails NotFinite {
  spec points = [a, b, q]
  spec given = without_signs(radii)
  claim succeeds == are_finite_with(points, radii)
  claim if fails NotFinite { position } { is_first_bad(points, position, radii) }
  claim if succeeds and are_alike(given) { is_nearer_answer(points, numbers, result, [0.0; 2]) }
  claim if succeeds and not are_alike(given) { is_nearer_answer(points, numbers, result, given) }
  claim never panics except ["deep recursion"]
  claim terminates

  nearer_answer_with_radii(() => [a, b, q], numbers, radii)
}

// The functions below take the points as a closure, and so build their array anew for a close call.
// Given the array itself, the compiler stores it for every clear call too, which is slower.

// Equal weights cancel, so such a call is the very one that has none.
inline fn round_answer<d, n, W: Weight>(
  points: fn() -> [[F64; d]; n],
  numbers: [Int; n]?,
  weights: [W; n]?,
) -> Answer fails NotFinite {
  if weights is some(given) and not are_alike(given) {
    answer(points, numbers, given)
  } else {
    answer(points, numbers, no_weights)
  }
}

// The rough bound settles a clear call in the caller's own code, and only a close one leaves it.
inline fn answer<d, n, m, W: Weight>(
  points: fn() -> [[F64; d]; n],
  numbers: [Int; n]?,
  weights: [W; m],
) -> Answer fails NotFinite {
  // What's supposed of all points holds of these.
  proof rounding.applies_to(points(), weights)
  rough = Rough.of(points(), weights)
  if rough.is_certain() { return plain(rough) }
  close_calls.decide(points(), numbers, rough, weights)
}

// This has the steps of `answer` again, since a nearer test has fewer numbers than points.
inline fn nearer_answer<d>(
  points: fn() -> [[F64; d]; 3],
  numbers: [Int; 2]?,
  weights: [F64; 2],
) -> Answer fails NotFinite {
  rough = Rough.of(points(), weights)
  if rough.is_certain() { return plain(rough) }
  close_calls.decide_nearer(points(), numbers, rough, weights)
}

// So has this, for speed. Asking whether two radii are equal is a branch that's hard to predict, so
// it waits for a close call. Until then they cancel anyway, unless their sum overflows.
inline fn nearer_answer_with_radii<d>(
  points: fn() -> [[F64; d]; 3],
  numbers: [Int; 2]?,
  radii: [F64; 2],
) -> Answer fails NotFinite {
  proof equal_radii_cancel(points(), radii)
  unsigned = without_signs(radii)
  rough = Rough.of(points(), unsigned)
  if rough.is_certain() { return plain(rough) }
  if are_alike(unsigned) { return nearer_answer(points, numbers, [0.0; 2]) }
  close_calls.decide_nearer(points(), numbers, rough, unsigned)
}

proof fn equal_radii_cancel<d>(points: [[F64; d]; 3], radii: [F64; 2]) {
  spec unsigned = without_signs(radii)
  spec (with_radii, without) = (Rough.of(points, unsigned), Rough.of(points, [0.0; 2]))
  claim if are_alike(unsigned) and with_radii.is_certain() { identical(with_radii, without) }

  // The difference of their squares is zero, or a NaN that leaves nothing certain.
  if are_alike(unsigned) {
    (r, s) = (unsigned[1].float(), unsigned[0].float())
    gap = (r - s) * (r + s)
    prove gap.is_nan() or identical(gap, 0.0)
    prove if gap.is_nan() { with_radii.value.is_nan() } by bits
  }
}

inline fn plain<d, n>(rough: Rough<d, n>) -> Answer { Answer { sign: rough.sign(), stage: :plain } }
