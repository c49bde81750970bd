// Lets one generic test cover all of the package's functions.

import ../determinant { degree }
import ../sizes { line_points, nearer_weights, plane_points }
import ../numbers/estimate { Estimate }
import ../numbers/expansion
import ../predicates {
  Answer, in_circle, in_circle_with_radii, in_sphere, in_sphere_with_radii, nearer_in_plane,
  nearer_in_plane_with_radii, nearer_in_space, nearer_in_space_with_radii, side_of_line,
  side_of_plane,
}
import ../weighing { Radius, Weight, without_signs }
import ./model
import ./plain
import ./samples { array_of }

pub const no_weights: [F64; 0] = []

pub fn clear(sign: Int) -> Answer { Answer { sign, stage: :plain } }

pub fn broken(sign: Int) -> Answer { Answer { sign, stage: :tie_break } }

// How a call gives its floats: F64 is for weights, and Radius for radii.
pub trait Given: Weight { of(float: F64) -> Self }

F64 is Given {
  fn of(float: F64) -> F64 { float }
}

Radius is Given {
  fn of(float: F64) -> Radius { without_signs([float])[0] }
}

// The floats are the weights or radii as a caller passes them, so a radius may be negative.
pub data Call<d, n, m, W: Given> { points: [[F64; d]; n], floats: [F64; m] }

pub fn with_weights<d, n, m>(points: [[F64; d]; n], weights: [F64; m]) -> Call<d, n, m, F64> {
  Call { points, floats: weights }
}

pub fn with_radii<d, n, m>(points: [[F64; d]; n], radii: [F64; m]) -> Call<d, n, m, Radius> {
  Call { points, floats: radii }
}

pub fn without_weights<d, n>(points: [[F64; d]; n]) -> Call<d, n, 0, F64> {
  with_weights(points, no_weights)
}

pub fn Call.ask(self, numbers: [Int; n]? = none) -> Answer {
  if W.is_radius {
    ask_with_radii(@points, @floats, numbers)
  } else {
    ask(@points, numbers, @floats)
  }
}

// The floats as the package's inner functions take them.
pub fn Call.weights(self) -> [W; m] {
  var weights = [W.of(0.0); m]
  for i in 0..m { weights[i] = W.of(@floats[i]) }
  weights
}

pub fn Call.estimate(self) -> Estimate {
  determinant.of(@points, (a, b) => Estimate.difference(a, b, degree(d, n)), @weights())
}

// Whether expansions stay exact on it.
pub fn Call.is_in_range(self) -> Bool {
  @points.all(point => point.all(x => expansion.is_in_range(x, degree(d, n))))
    and @weights().all(weight => expansion.is_weight_in_range(weight, degree(d, n)))
}

pub fn Call.plain_answer(self, numbers: [Int; n]? = none) -> Answer {
  plain.decide(@points, numbers, @weights())
}

// The same test of the same points, with no weights or radii passed.
pub fn Call.ask_unweighted(self, numbers: [Int; n]? = none) -> Answer {
  ask_optionally<d, n, m>(@points, numbers, none)
}

// How many of the points have numbers, and may be swapped. That leaves out a nearer test's place.
pub fn Call.numbered(self) -> Int {
  if m == 0 { n } else { m }
}

pub fn Call.swapped(self, i: Int, j: Int) -> Call<d, n, m, W> {
  var swapped = copy self
  swapped.points.swap(i, j)
  if m > 0 { swapped.floats.swap(i, j) }
  swapped
}

// The model's sign, for the points as they are and as the tie-break changes them.
pub fn Call.exact_sign(self) -> Int { model.sign(@points, @weights_given(), @radii_given()) }

pub fn Call.shifted_sign(self, numbers: [Int; n]) -> Int {
  model.shifted_sign(@points, numbers, @weights_given(), @radii_given())
}

// Whether the model's determinant is within `tolerance` of the sum of `parts`.
pub fn Call.is_near(self, parts: [F64], tolerance: F64) -> Bool {
  model.is_near(@points, parts, tolerance, @weights_given(), @radii_given())
}

pub fn Call.weights_given(self) -> [F64] {
  @floats[..if W.is_radius { 0 } else { m }]
}

pub fn Call.radii_given(self) -> [F64] {
  @floats[..if W.is_radius { m } else { 0 }]
}

// Calls the function that takes n points in d dimensions, with m weights. A nearer test has two
// weights, and uses the first two numbers.
pub fn ask<d, n, m>(
  points: [[F64; d]; n],
  numbers: [Int; n]? = none,
  weights: [F64; m] = no_weights,
) -> Answer {
  ask_optionally(points, numbers, if m == 0 { none } else { some(weights) })
}

fn ask_optionally<d, n, m>(points: [[F64; d]; n], numbers: [Int; n]?, given: [F64; m]?) -> Answer {
  if d == 2 {
    flat = in_plane(points)
    if m == nearer_weights {
      return nearer_in_plane(flat[0], flat[1], flat[2], resized(numbers), resized(given))
    }

    if n == line_points {
      return side_of_line(flat[0], flat[1], flat[2], resized(numbers))
    }

    return in_circle(flat[0], flat[1], flat[2], flat[3], resized(numbers), resized(given))
  }

  solid = in_space(points)
  if m == nearer_weights {
    return nearer_in_space(solid[0], solid[1], solid[2], resized(numbers), resized(given))
  }

  if n == plane_points {
    return side_of_plane(solid[0], solid[1], solid[2], solid[3], resized(numbers))
  }

  in_sphere(solid[0], solid[1], solid[2], solid[3], solid[4], resized(numbers), resized(given))
}

// The same for the functions that take m radii.
pub fn ask_with_radii<d, n, m>(
  points: [[F64; d]; n],
  radii: [F64; m],
  numbers: [Int; n]? = none,
) -> Answer {
  if d == 2 {
    p = in_plane(points)
    if m == nearer_weights {
      return nearer_in_plane_with_radii(p[0], p[1], p[2], [radii[0], radii[1]], resized(numbers))
    }

    return in_circle_with_radii(p[0], p[1], p[2], p[3], array_of(i => radii[i]), resized(numbers))
  }

  p = in_space(points)
  if m == nearer_weights {
    return nearer_in_space_with_radii(p[0], p[1], p[2], [radii[0], radii[1]], resized(numbers))
  }

  in_sphere_with_radii(p[0], p[1], p[2], p[3], p[4], array_of(i => radii[i]), resized(numbers))
}

// These give arrays, so that a call through this file allocates no more than the package does.
fn in_plane<d, n>(points: [[F64; d]; n]) -> [[F64; 2]; n] {
  array_of(i => [points[i][0], points[i][1]])
}

fn in_space<d, n>(points: [[F64; d]; n]) -> [[F64; 3]; n] {
  array_of(i => [points[i][0], points[i][1], points[i][2]])
}

// There are enough items wherever this runs, but their types don't say so.
fn resized<T: Plain, n, m>(items: [T; n]?) -> [T; m]? {
  given = try items
  some(array_of(i => given[i]))
}
