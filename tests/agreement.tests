// How a circle or sphere test agrees with the side tests, when all of them get numbers. A cell is a
// triangle or a tetrahedron.

import random { Rng }
import ./calls { ask }
import ./samples { Shape, array_of }

// In this file, the last point is the one that's asked about, and the others are a cell's corners.
// This is the cell's side test, with the last point in place of one corner if that's given.
fn side<d, n>(points: [[F64; d]; n], numbers: [Int; n], replaced: Int? = none) -> Int {
  picks: [Int; d + 1] = array_of(i => if replaced == i { n - 1 } else { i })
  corners: [[F64; d]; d + 1] = array_of(i => points[picks[i]])
  ask(corners, array_of<d + 1, Int>(i => numbers[picks[i]])).sign
}

fn check_agreement<d, n>(points: [[F64; d]; n], numbers: [Int; n]) {
  turn = side(points, numbers)
  is_in_cell = every corner in 0..n - 1 { side(points, numbers, corner) == turn }
  is_in_sphere = ask(points, numbers).sign == turn
  copies = List.filled_by(n - 1, corner => corner).filter(corner => points[corner] == points[n - 1])
  is_lower_copy = copies.any(corner => numbers[corner] > numbers[n - 1])

  // What's inside a cell is inside its circle or sphere, unless it's a corner's lower copy.
  if is_in_cell and not is_lower_copy {
    expect (points, numbers, is_in_sphere) == (points, numbers, true)
  }

  // Unless the cell is flat, the numbers alone say whether a corner's copy is inside.
  is_flat = ask(array_of<d + 1, [F64; d]>(i => points[i])).sign == 0
  if not copies.is_empty() and not is_flat {
    expect (points, numbers, is_in_sphere) == (points, numbers, not is_lower_copy)
  }
}

test "the circle test agrees with the line tests on any four points of a 3 by 3 grid" {
  // Every order of the points comes up, so only the last one's rank has to vary.
  numbers = [0, 2, 4, each(-1, 1, 3, 5)]
  grid = List.filled_by(9, i => [F64(i / 3), F64(i % 3)])
  for choice in 0..9 * 9 * 9 * 9 {
    check_agreement(array_of<4, [F64; 2]>(i => grid[choice / Int(9).pow(i) % 9]), numbers)
  }
}

// The last point is the average of four corners, which needn't differ. So it's at a corner, on an
// edge, on a face or inside, and the cell may be flat.
fn draw_in_cell<d, n>(edit rng: Rng) -> [[F64; d]; n] {
  var points = samples.draw<d, n>(edit rng, :grid)
  corners = List.filled_by(4, _ => points[rng.below(n - 1)])
  points[n - 1] = array_of(axis => corners.sum(corner => corner[axis]) / 4.0)
  points
}

fn check_agreement_on_samples<d, n>(edit rng: Rng, shape: Shape) {
  numbers = samples.distinct_numbers<n>(edit rng)
  check_agreement(draw_in_cell<d, n>(edit rng), numbers)
  check_agreement(samples.draw_degenerate<d, n>(edit rng), numbers)

  var points = samples.draw_at_any_scale<d, n>(edit rng, shape)
  check_agreement(points, numbers)
  points[n - 1] = points[rng.below(n - 1)]
  check_agreement(points, numbers)
}

test "the circle and sphere tests agree with the side tests on hard samples" (seed: u64) {
  var rng = random.new(seed)
  for shape in Shape.all {
    check_agreement_on_samples<2, 4>(edit rng, shape)
    check_agreement_on_samples<3, 5>(edit rng, shape)
  }
}

// proved.stet leaves out flat cells. A point can only be inside one if it's on the same plane.
test "the sphere test agrees with the plane tests on any five places of a flat grid" {
  (across, up) = each(([1, 0, 0], [0, 1, 0]), ([0, 1, 0], [0, 0, 1]), ([1, 0, 1], [0, 1, -1]))
  numbers = [0, 2, 4, 6, each(-1, 1, 3, 5, 7)]
  grid =
    List.filled_by(6, i => array_of<3, F64>(axis => F64(i / 3 * across[axis] + i % 3 * up[axis])))
  for choice in 0..Int(6).pow(5) {
    picks = List.filled_by(5, i => choice / Int(6).pow(i) % 6)
    if Set.of(picks).size == 5 {
      check_agreement(array_of<5, [F64; 3]>(i => grid[picks[i]]), numbers)
    }
  }
}

// Those grids have at most three places in a row. This has a row of n, and one more place beside
// it.
fn check_row<d, n>(along: [F64; 3], last_number: Int) {
  var places = List.filled_by(n, i => array_of<d, F64>(axis => F64(i - 2) * along[axis]))
  places.push(array_of(axis => F64(axis + 1)))
  numbers: [Int; n] = array_of(i => if i == n - 1 { last_number } else { 2 * i })
  for choice in 0..places.size.pow(n) {
    picks = List.filled_by(n, i => choice / places.size.pow(i) % places.size)
    if Set.of(picks).size == n {
      check_agreement(array_of<n, [F64; d]>(i => places[picks[i]]), numbers)
    }
  }
}

test "the tests agree on places that are all on one line, or all but one" {
  along: [F64; 3] = each([1.0, 0.0, 0.0], [0.0, 1.0, 0.0], [0.0, 0.0, 1.0], [1.0, -1.0, 1.0])
  last_number = each(-1, 1, 3, 5, 7)
  check_row<2, 4>(along, last_number)
  check_row<3, 5>(along, last_number)
}
