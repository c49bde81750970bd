// The circle and sphere tests with weights, on cases whose answers are known.

import predicates { Answer, NotFinite, Point2, Point3, in_circle, in_sphere }
import ./calls { ask, broken }

const inner: [Point2; 4] = [[0, 0], [4, 0], [0, 4], [1, 1]]
const square: [Point2; 4] = [[0, 0], [1, 0], [1, 1], [0, 1]]

test "a point that's light enough is hidden, though it's inside the triangle" {
  expect in_circle([0, 0], [4, 0], [0, 4], [1, 1], weights: [0, 0, 0, -5])
    == Answer { sign: 1, stage: :plain }
  expect ask(inner, weights: [0.0, 0.0, 0.0, -7.0]) == Answer { sign: -1, stage: :plain }
  tied = [0.0, 0.0, 0.0, -6.0]
  expect ask(inner, weights: tied).sign == 0
  expect ask(inner, [0, 1, 2, 3], tied) == broken(1)
  expect ask(inner, [1, 2, 3, 0], tied) == broken(-1)
}

test "the least weight decides a square, with numbers or without" {
  numbers: [Int; 4]? = each(none, some([0, 1, 2, 3]), some([1, 2, 3, 0]))
  expect ask(square, numbers, [0.0, 0.0, 0.0, 5e-324]).sign == 1
  expect ask(square, numbers, [0.0, 0.0, 0.0, -5e-324]).sign == -1
}

test "weights that rise evenly across a square leave it tied" {
  expect ask(square, weights: [1.0, 2.0, 3.0, 2.0]).sign == 0
}

test "a huge weight that the points share changes nothing" {
  huge = [1e300; 4]
  expect ask(square, weights: huge).sign == 0
  expect ask(square, [0, 1, 2, 3], huge) == broken(1)
  expect in_circle([0, 0], [1, 0], [1, 1], [0.5, 0.5], weights: huge)
    == Answer { sign: 1, stage: :plain }
}

test "a weight's last bit decides a sphere" {
  box: [Point3; 5] = [[0, 0, 0], [2, 0, 0], [0, 2, 0], [0, 0, 2], [2, 2, 2]]
  tied = [1.0, 2.0, 2.0, 2.0, 4.0]
  expect in_sphere(box[0], box[1], box[2], box[3], box[4], weights: tied).sign == 0
  expect ask(box, weights: [1.0, 2.0, 2.0, 2.0, F64(4.0).nextafter(5.0)]).sign == 1
  expect ask(box, weights: [1.0, 2.0, 2.0, 2.0, F64(4.0).nextafter(3.0)]).sign == -1
  expect ask(box, [0, 1, 2, 3, 4], tied) == broken(-1)
  expect ask(box, [4, 0, 1, 2, 3], tied) == broken(1)
}

test "numbers only decide between copies that weigh the same" {
  points: [Point2; 4] = [[0, 0], [4, -1], [4, 1], [0, 0]]
  expect ask(points, [1, 2, 3, 0], [1.0, 0.0, 0.0, 2.0]) == Answer { sign: 1, stage: :plain }
  expect ask(points, [1, 2, 3, 0], [1.0, 0.0, 0.0, 1.0]) == broken(-1)
}

test "points on a line tie whatever they weigh, and keep their weights when they're moved" {
  row: [Point2; 4] = [[0, 0], [1, 0], [2, 0], [3, 0]]
  for weight in [0.0, 7.0, -0.1, 5e-324, 1.7e308] {
    expect ask(row, weights: [0.0, 0.0, 0.0, weight]).sign == 0
  }

  expect ask(row, [0, 1, 2, 3], [0.0, 0.0, 0.0, 0.0]) == broken(-1)
  expect ask(row, [0, 1, 2, 3], [0.0, 0.0, 0.0, 7.0]) == broken(1)
}

test "a refusal names the first point with a bad coordinate or weight" {
  (nan, infinity) = (F64.nan(), F64.infinity())
  expect in_circle([0, 0], [4, 0], [0, 4], [infinity, 1], weights: [0, nan, 0, 0]) fails NotFinite {
    position: 1,
  }

  expect in_circle([0, 0], [infinity, 0], [0, 4], [1, 1], weights: [0, 0, nan, 0]) fails NotFinite {
    position: 1,
  }

  expect ask(inner, weights: [infinity; 4]) fails NotFinite { position: 0 }
}

test "weights whose differences overflow aren't refused" {
  expect ask(inner, weights: [1.7e308, -1.7e308, -1.7e308, 0.0]).sign == 1
}

test "if all of a sphere's points are at one place, the last two weights break the tie" {
  points: [Point3; 5] = [[1, 2, 3]; 5]
  (weights, sign) = each(([0.0, 0.0, 0.0, 1.0, 0.0], -1), ([0.0, 0.0, 0.0, 0.0, 1.0], 1))
  expect ask(points, [0, 1, 2, 3, 4], weights) == broken(sign)
  expect ask(points, none, weights) == Answer { sign: 0, stage: :compensated }
}

test "equal weights leave a rounded tie at its stage, even if they're huge or zeros of both signs" {
  points: [Point2; 4] = [[0.1, 0.2], [0.7, 0.2], [0.7, 0.9], [0.1, 0.9]]
  weights = each([0.0, -0.0, 0.0, -0.0], [1e300; 4])
  expect ask(points, none, weights) == Answer { sign: 0, stage: :expansion }
  expect ask(points, [0, 1, 2, 3], weights) == broken(1)
}
