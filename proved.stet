// The rules about tie-breaking, stated on the functions that users call. This file is only here for
// its proofs.

import ./predicates { Answer, Point2, Point3, in_circle, in_sphere, side_of_line, side_of_plane }

spec fn all_differ(numbers: [Int]) -> Bool {
  every i in 0..numbers.size {
    every j in 0..numbers.size { i == j or numbers[i] != numbers[j] }
  }
}

// Numbers change nothing but a zero, and distinct ones always change that.
spec fn only_breaks_ties(exact: Answer, numbers: [Int], numbered: Answer) -> Bool {
  if exact.sign == 0 and all_differ(numbers) {
    numbered.sign != 0 and numbered.stage == :tie_break
  } else {
    numbered == exact
  }
}

pub proof fn line_ties(a: Point2, b: Point2, c: Point2, numbers: [Int; 3]) {
  claim if side_of_line(a, b, c, numbers) returns numbered {
    only_breaks_ties(side_of_line(a, b, c), numbers, numbered)
  }
}

pub proof fn plane_ties(a: Point3, b: Point3, c: Point3, d: Point3, numbers: [Int; 4]) {
  claim if side_of_plane(a, b, c, d, numbers) returns numbered {
    only_breaks_ties(side_of_plane(a, b, c, d), numbers, numbered)
  }
}

pub proof fn circle_ties(a: Point2, b: Point2, c: Point2, d: Point2, numbers: [Int; 4]) {
  claim if in_circle(a, b, c, d, numbers) returns numbered {
    only_breaks_ties(in_circle(a, b, c, d), numbers, numbered)
  }
}

pub proof fn sphere_ties(a: Point3, b: Point3, c: Point3, d: Point3, e: Point3, numbers: [Int; 5]) {
  claim if in_sphere(a, b, c, d, e, numbers) returns numbered {
    only_breaks_ties(in_sphere(a, b, c, d, e), numbers, numbered)
  }
}
