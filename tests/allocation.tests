// A call allocates only where README.md says that it may.

import predicates { Answer, Point2, Point3 }
import sim
import ./calls { ask, ask_with_radii, no_weights }

const broken = Answer { sign: 1, stage: :tie_break }

// Asks with the numbers and without. Gives those two answers, and the bytes that they allocated.
fn measure<d, n, m>(
  points: [[F64; d]; n],
  numbers: [Int; n],
  weights: [F64; m] = no_weights,
) -> (Answer, Answer, Int) {
  bytes = sim.bytes_allocated(() => {
    _ = (ask(points, numbers, weights), ask(points, none, weights))
  })

  (ask(points, numbers, weights), ask(points, none, weights), bytes)
}

fn measure_with_radii<d, n, m>(
  points: [[F64; d]; n],
  numbers: [Int; n],
  radii: [F64; m],
) -> (Answer, Answer, Int) {
  bytes = sim.bytes_allocated(() => {
    _ = (ask_with_radii(points, radii, numbers), ask_with_radii(points, radii))
  })

  (ask_with_radii(points, radii, numbers), ask_with_radii(points, radii), bytes)
}

// Each is a grid's spacing, and the coordinate that all of its points share.
const walls = [(1e-5, 0.0), (2.82e-10, 0.0), (1e25, 0.0), (0.1, 5_000_000.1)]

test "a plane test's tie on a wall allocates nothing, whatever the units and the origin" {
  (x, z) = each(walls)
  points: [Point3; 4] = [[0, 2.0 * x, z], [2.0 * x, 2.0 * x, z], [0, 0, z], [x, x, z]]
  expect measure(points, [0, 1, 2, 3]) == (broken, Answer { sign: 0, stage: :compensated }, 0)
}

test "a tie of balls on a wall allocates nothing, whatever the units and the origin" {
  (x, y) = each(walls)
  points: [Point3; 5] = [
    [x, y, 0],
    [2.0 * x, y, 2.0 * x],
    [2.0 * x, y, 0],
    [2.0 * x, y, x],
    [0, y, x],
  ]
  expect measure_with_radii(points, [0, 1, 2, 3, 4], [0.0, 2.0 * x, 0.0, x, 2.0 * x])
    == (broken, Answer { sign: 0, stage: :compensated }, 0)
}

test "a nearer test's tie allocates nothing in units that make it round" {
  points: [Point2; 3] = [[0.1, 0.7], [0.7, 0.1], [0.3, 0.3]]
  expect measure(points, [1, 0, 2], [0.0, 0.0])
    == (broken, Answer { sign: 0, stage: :expansion }, 0)
}

test "a difference of 65 bits allocates nothing, even if it rounds up to a power of two" {
  least = F64(1.0).ldexp(-65)
  points: [Point2; 3] = [[least, least], [0.3, 0.3], [1, 1]]
  expect measure(points, [1, 0, 2]) == (broken, Answer { sign: 0, stage: :expansion }, 0)
}
