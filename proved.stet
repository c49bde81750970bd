// The rules that compare calls with each other or with exact arithmetic, stated on the functions
// that users call. Each part has one rule from README.md, for every test that it covers. The rules
// on refusals and panics are claims in predicates.stet. This module is only here for its proofs.
//
// In each part, k has the points' numbers, w their weights and r their radii. Where numbers or
// weights are optional, the rule also covers the call without them.

// These suppose nothing about rounding.
part proved/numbers, proved/equal_weights, proved/negated_radii

// These suppose rounding.stet.
part proved/exact_signs, proved/swaps, proved/agreement, proved/copies, proved/nearness

import ./answers { is_exact }
import ./determinant { no_weights }
import ./exact
import ./predicates {
  Answer, Point2, Point3, in_circle, in_circle_with_radii, in_sphere, in_sphere_with_radii,
  nearer_in_plane, nearer_in_plane_with_radii, nearer_in_space, nearer_in_space_with_radii,
  side_of_line, side_of_plane,
}
import ./rounding
import ./stages { are_alike, are_finite, are_finite_with }
import ./ties { is_swap, outweighs }
import ./weighing { Radius, without_signs }

spec fn all_differ(numbers: [Int]) -> Bool {
  every i in 0..numbers.size {
    every j in 0..numbers.size { i == j or numbers[i] != numbers[j] }
  }
}

spec fn differ_only_in_sign<m>(r: [F64; m], s: [F64; m]) -> Bool {
  every i in 0..m { s[i] == r[i] or s[i] == -r[i] }
}
