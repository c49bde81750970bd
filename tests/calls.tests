// Lets one generic test cover all four of the package's functions.

import predicates { Answer, in_circle, in_sphere, side_of_line, side_of_plane }
import ./samples { array_of }

// Calls the function that takes n points in d dimensions.
pub fn ask<d, n>(points: [[F64; d]; n], numbers: [Int; n]? = none) -> Answer {
  if d == 2 {
    flat = points.map(point => [point[0], point[1]])
    if n == 3 {
      return side_of_line(flat[0], flat[1], flat[2], resized(numbers))
    }

    return in_circle(flat[0], flat[1], flat[2], flat[3], resized(numbers))
  }

  solid = points.map(point => [point[0], point[1], point[2]])
  if n == 4 {
    return side_of_plane(solid[0], solid[1], solid[2], solid[3], resized(numbers))
  }

  in_sphere(solid[0], solid[1], solid[2], solid[3], solid[4], resized(numbers))
}

// The two sizes are the same wherever this runs, but their types don't say so.
fn resized<n, m>(numbers: [Int; n]?) -> [Int; m]? {
  given = try numbers
  some(array_of(i => given[i]))
}
