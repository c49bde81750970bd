// Always-correct side, circle and sphere tests on floating-point coordinates.
//
// Each test gives the sign that exact arithmetic would, for any finite coordinates. To break
// ties, pass `numbers`, with one for each point, such as its index in your list. Distinctly
// numbered points never give zero. As long as each point keeps its number, each test agrees with
// itself, and for points at different places the tests agree with each other. A repeated point can
// be inside a triangle and outside its circle, so remove repeats before flipping edges. README.md
// has a way of meshing that's safe with them.
//
// The only recursion that the claims let off is in the library that multiplies big integers.

pub module

import ./determinant { no_weights }
import ./numbers/rough { Rough }
import ./rounding
import ./stages { are_finite, is_first_bad }
import ./ties { has_right_sign, is_answer, is_exact }

// The coordinates x and y.
pub type Point2 = [F64; 2]

// The coordinates x, y and z.
pub type Point3 = [F64; 3]

pub type Sign = Int where -1 <= it <= 1

// What settled a sign. The sign is equally certain at every stage.
pub type Stage =
  | plain        // Ordinary arithmetic, with a bound on its error.
  | compensated  // The same, with its rounding errors kept in a second float.
  | expansion    // Exact sums of as many floats as it takes.
  | big_integer  // Exact integers, for coordinates whose products would overflow or underflow.
  | tie_break    // The exact sign is zero, and the points' numbers decided.

pub data Answer { sign: Sign, stage: Stage }

// A point has a NaN or an infinity. `position` is the first such argument, counting from 0.
pub data NotFinite { position: Int }

NotFinite is Shown {
  fn text(self) -> Text {
    "the point at position {@position} has a coordinate that isn't finite"
  }
}

// Gives 1 if the path from a through b to c turns left, -1 if it turns right, and 0 if the three
// points are on one line. Left is counterclockwise, with x pointing right and y pointing up.
pub inline fn side_of_line(a: Point2, b: Point2, c: Point2, numbers: [Int; 3]? = none) -> Answer
    fails NotFinite {
  claim succeeds == are_finite([a, b, c])
  claim if fails NotFinite { position } { is_first_bad([a, b, c], position, no_weights) }
  claim if succeeds { is_answer([a, b, c], numbers, result) }
  claim if succeeds and rounding.is_right_for([a, b, c], no_weights) { is_exact([a, b, c], result) }
  claim if succeeds and rounding.is_right() { has_right_sign([a, b, c], numbers, result.sign) }
  claim never panics except ["deep recursion"]
  claim terminates

  // What's supposed of all points holds of these.
  proof rounding.applies_to([a, b, c])
  rough = Rough.of([a, b, c])
  if rough.is_certain() { plain(rough.sign()) } else { ties.decide([a, b, c], numbers, rough) }
}

// Gives 1 if d is above the plane through a, b and c, -1 if it's below, and 0 if the four points
// are on one plane. With right-handed axes, above is the side from which a, b and c are seen to go
// counterclockwise.
pub inline fn side_of_plane(
  a: Point3,
  b: Point3,
  c: Point3,
  d: Point3,
  numbers: [Int; 4]? = none,
) -> Answer fails NotFinite {
  claim succeeds == are_finite([a, b, c, d])
  claim if fails NotFinite { position } { is_first_bad([a, b, c, d], position, no_weights) }
  claim if succeeds { is_answer([a, b, c, d], numbers, result) }
  claim if succeeds and rounding.is_right_for([a, b, c, d], no_weights) {
    is_exact([a, b, c, d], result)
  }

  claim if succeeds and rounding.is_right() { has_right_sign([a, b, c, d], numbers, result.sign) }
  claim never panics except ["deep recursion"]
  claim terminates

  // What's supposed of all points holds of these.
  proof rounding.applies_to([a, b, c, d])
  rough = Rough.of([a, b, c, d])
  if rough.is_certain() { plain(rough.sign()) } else { ties.decide([a, b, c, d], numbers, rough) }
}

// Gives 1 if d is inside the circle through a, b and c, -1 if it's outside, and 0 if the four
// points are on one circle or one line. That's when `side_of_line(a, b, c)` is 1. When it's -1,
// the sign is reversed.
pub inline fn in_circle(
  a: Point2,
  b: Point2,
  c: Point2,
  d: Point2,
  numbers: [Int; 4]? = none,
) -> Answer fails NotFinite {
  claim succeeds == are_finite([a, b, c, d])
  claim if fails NotFinite { position } { is_first_bad([a, b, c, d], position, no_weights) }
  claim if succeeds { is_answer([a, b, c, d], numbers, result) }
  claim if succeeds and rounding.is_right_for([a, b, c, d], no_weights) {
    is_exact([a, b, c, d], result)
  }

  claim if succeeds and rounding.is_right() { has_right_sign([a, b, c, d], numbers, result.sign) }
  claim never panics except ["deep recursion"]
  claim terminates

  // What's supposed of all points holds of these.
  proof rounding.applies_to([a, b, c, d])
  rough = Rough.of([a, b, c, d])
  if rough.is_certain() { plain(rough.sign()) } else { ties.decide([a, b, c, d], numbers, rough) }
}

// Gives 1 if e is inside the sphere through a, b, c and d, -1 if it's outside, and 0 if the five
// points are on one sphere or one plane. That's when `side_of_plane(a, b, c, d)` is 1. When it's
// -1, the sign is reversed.
pub inline fn in_sphere(
  a: Point3,
  b: Point3,
  c: Point3,
  d: Point3,
  e: Point3,
  numbers: [Int; 5]? = none,
) -> Answer fails NotFinite {
  claim succeeds == are_finite([a, b, c, d, e])
  claim if fails NotFinite { position } { is_first_bad([a, b, c, d, e], position, no_weights) }
  claim if succeeds { is_answer([a, b, c, d, e], numbers, result) }
  claim if succeeds and rounding.is_right_for([a, b, c, d, e], no_weights) {
    is_exact([a, b, c, d, e], result)
  }

  claim if succeeds and rounding.is_right() {
    has_right_sign([a, b, c, d, e], numbers, result.sign)
  }

  claim never panics except ["deep recursion"]
  claim terminates

  // What's supposed of all points holds of these.
  proof rounding.applies_to([a, b, c, d, e])
  rough = Rough.of([a, b, c, d, e])
  if rough.is_certain() {
    plain(rough.sign())
  } else {
    ties.decide([a, b, c, d, e], numbers, rough)
  }
}

// Each test builds its array of points anew for a close call, so that a clear one stores none.
inline fn plain(sign: Sign) -> Answer { Answer { sign, stage: :plain } }
