// The tests that take radii, on cases whose answers are known.

import predicates {
  Answer, NotFinite, Point2, Point3, in_circle_with_radii, nearer_in_plane_with_radii,
}
import ./calls { ask, ask_with_radii, broken, clear }

const inner: [Point2; 4] = [[0, 0], [4, 0], [0, 4], [1, 1]]
const square: [Point2; 4] = [[0, 0], [1, 0], [1, 1], [0, 1]]
const row: [Point2; 3] = [[0, 0], [4, 0], [3, 0]]
const box: [Point3; 5] = [[0, 0, 0], [2, 0, 0], [0, 2, 0], [0, 0, 2], [2, 2, 2]]

test "a point whose radius is small enough is hidden, though it's inside the triangle" {
  expect in_circle_with_radii([0, 0], [4, 0], [0, 4], [1, 1], radii: [2.5, 2.5, 2.5, 1]) == clear(1)
  expect ask_with_radii(inner, [2.5, 2.5, 2.5, -1.0]) == clear(1)
  expect ask_with_radii(inner, [2.5, 2.5, 2.5, 0.25]) == clear(-1)
  expect ask_with_radii(inner, [2.5, 2.5, 2.5, 0.0]) == clear(-1)
  tied = [2.5, 2.5, 2.5, 0.5]
  expect ask_with_radii(inner, tied).sign == 0
  expect ask_with_radii(inner, tied, [0, 1, 2, 3]) == broken(1)
  expect ask_with_radii(inner, tied, [1, 2, 3, 0]) == broken(-1)
}

test "a larger radius is further inside a sphere" {
  expect ask_with_radii(box, [0.0, 1.0, 2.0, 2.0, 3.5]) == clear(1)
  expect ask_with_radii(box, [0.0, 1.0, 2.0, 2.0, 2.5]) == clear(-1)
  tied = [0.0, 1.0, 2.0, 2.0, 3.0]
  expect ask_with_radii(box, tied).sign == 0
  expect ask_with_radii(box, tied, [0, 1, 2, 3, 4]) == broken(-1)
  expect ask_with_radii(box, tied, [4, 0, 1, 2, 3]) == broken(1)
}

test "a larger radius is nearer in the plane, and in a tie the higher number is" {
  expect nearer_in_plane_with_radii([0, 0], [4, 0], [3, 0], radii: [3, 0]) == clear(1)
  expect ask_with_radii(row, [2.0, 0.0]) == clear(-1)
  (a, b, q) = (row[0], row[1], row[2])
  expect nearer_in_plane_with_radii(a, b, q, [3, 1]).sign == 0
  expect nearer_in_plane_with_radii(a, b, q, [3, 1], numbers: [5, 2]) == broken(1)
  expect nearer_in_plane_with_radii(a, b, q, [3, 1], numbers: [2, 5]) == broken(-1)
  expect nearer_in_plane_with_radii(a, b, q, [3, 1], numbers: [2, 2]).sign == 0
}

test "a larger radius is nearer in space" {
  points: [Point3; 3] = [[1, 2, 2], [0, 0, -2], [0, 0, 0]]
  expect ask_with_radii(points, [3.0, 1.5]) == clear(1)
  expect ask_with_radii(points, [3.0, 2.0]).sign == 0
  expect ask_with_radii(points, [3.0, 2.5]) == clear(-1)
}

test "radii that differ only in sign are equal" {
  r = each(1.5, 0.0, 5e-324, F64.max_value())
  radii = [r, -r, r, -r]
  expect ask_with_radii(square, radii) == Answer { sign: 0, stage: :compensated }
  expect ask_with_radii(square, radii, [0, 1, 2, 3]) == broken(1)
}

test "numbers only decide between copies with equal radii" {
  points: [Point2; 4] = [[0, 0], [4, -1], [4, 1], [0, 0]]
  expect ask_with_radii(points, [1.0, 0.0, 0.0, -2.0], [1, 2, 3, 0]) == clear(1)
  expect ask_with_radii(points, [1.0, 0.0, 0.0, -1.0], [1, 2, 3, 0]) == broken(-1)
}

test "a refusal names the first point with a bad coordinate or radius" {
  (nan, infinity) = (F64.nan(), F64.infinity())
  spoiled: [Point2; 4] = [[0, 0], [4, 0], [0, 4], [infinity, 1]]
  expect ask_with_radii(spoiled, [1.0, nan, 1.0, 1.0]) fails NotFinite { position: 1 }
  expect ask_with_radii(spoiled, [1.0; 4]) fails NotFinite { position: 3 }
  expect ask_with_radii(inner, [infinity; 4]) fails NotFinite { position: 0 }
  expect ask_with_radii(row, [-infinity, 1.0]) fails NotFinite { position: 0 }
}

// A square's corners tie if its two diagonals weigh the same.
test "a radius's square isn't rounded" {
  (a, b, c) = (3.0 * 100_000_003.0, 4.0 * 100_000_003.0, 5.0 * 100_000_003.0)
  expect ask_with_radii(square, [a, c, b, 0.0]).sign == 0
  expect ask(square, weights: [a * a, c * c, b * b, 0.0]).sign != 0

  root = F64(17.0).sqrt()
  expect root * root == 17.0
  expect ask_with_radii(square, [1.0, root, 4.0, 0.0]).sign == 1
}

test "a radius counts even if its square would underflow or overflow" {
  r = each(5e-324, 1e-200, 1e200, F64.max_value())
  expect ask_with_radii(square, [0.0, 0.0, 0.0, r]).sign == 1
  expect ask_with_radii(square, [0.0, 0.0, r, r]).sign == 0
  expect ask_with_radii(square, [r, r, r, r.nextafter(0.0)]).sign == -1
  expect ask_with_radii(box, [0.0, 0.0, 0.0, 0.0, r]).sign == 1
  expect nearer_in_plane_with_radii([0, 0], [4, 0], [2, 0], [r, r.nextafter(0.0)]).sign == 1
  expect ask_with_radii(row, [r, -r]) == clear(-1)
}

// The fixed digits hold these radii's differences, but not their sums.
test "a tie is exact even where only the sums of its radii have too many bits" {
  s = F64(1.0).ldexp(83)
  points: [Point2; 4] = [[0, 0], [s, 0], [s, s], [0, s]]
  var radii = [631_776_779_941.0, 1_087_344_516_773.0, 1_205_676_580_517.0, 818_828_320_421.0]
  expect ask_with_radii(points, radii) == Answer { sign: 0, stage: :expansion }
  expect ask_with_radii(points, radii, [0, 1, 2, 3]) == broken(1)
  expect ask_with_radii(points, radii, [1, 2, 3, 0]) == broken(-1)
  radii[3] += 1.0
  expect ask_with_radii(points, radii) == Answer { sign: 1, stage: :expansion }
}

test "a nearer test that ties with radii needn't tie with their rounded squares" {
  points: [Point3; 3] = [[0.1, 0, 0], [0, 0.7, 0], [0, 0, 0.3]]
  expect ask_with_radii(points, [0.1, 0.7]) == Answer { sign: 0, stage: :expansion }
  expect ask_with_radii(points, [0.1, 0.7], [5, 2, 0]) == broken(1)
  expect ask_with_radii(points, [0.1, 0.7], [2, 5, 0]) == broken(-1)
  expect ask(points, weights: [0.1 * 0.1, 0.7 * 0.7]) == Answer { sign: 1, stage: :compensated }
}

test "if all of a sphere's points are at one place, the last two radii break the tie" {
  points: [Point3; 5] = [[1, 2, 3]; 5]
  (last, sign) = each((1.0, -1), (2.0, 1))
  radii = [0.0, 0.0, 0.0, -2.0, last]
  expect ask_with_radii(points, radii, [0, 1, 2, 3, 4]) == broken(sign)
  expect ask_with_radii(points, radii) == Answer { sign: 0, stage: :compensated }
}

test "huge equal radii leave a rounded tie at its stage" {
  points: [Point2; 4] = [[0.1, 0.2], [0.7, 0.2], [0.7, 0.9], [0.1, 0.9]]
  expect ask_with_radii(points, [1e300, -1e300, 1e300, -1e300])
    == Answer { sign: 0, stage: :expansion }
}
