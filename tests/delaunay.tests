// What the side and circle tests are for, on points with as many ties as possible. If their broken
// ties disagreed, the mesh would have a hole or an overlap.

import random { Rng }
import ./calls { ask }
import ./samples { array_of }

// Every choice of `size` numbers under `count`, each in increasing order.
fn choices(count: Int, size: Int) -> List<List<Int>> {
  if size == 0 { return [[]] }
  if count < size { return [] }
  choices(count - 1, size) + choices(count - 1, size - 1).map(chosen => chosen + [count - 1])
}

fn sign<d, n>(points: [[F64; d]], chosen: [Int]) -> Int {
  numbers: [Int; n] = array_of(i => chosen[i])
  ask(array_of<n, [F64; d]>(i => points[numbers[i]]), numbers).sign
}

// The cells are the triangles or tetrahedra whose circle or sphere has no point inside.
fn check_mesh<d>(points: [[F64; d]]) {
  all = List.filled_by(points.size, number => number)
  cells = choices(points.size, d + 1).filter(cell => {
    side = sign<d, d + 1>(points, cell)
    all.all(other => cell.has(other) or sign<d, d + 2>(points, cell + [other]) == -side)
  })

  // A face has one cell on each side that has any points, unless it isn't in the mesh at all. A
  // face of the hull always is.
  for face in choices(points.size, d) {
    others = all.filter(other => not face.has(other))
    sides = Set.of(others.map(other => sign<d, d + 1>(points, face + [other])))
    covered = others
      .filter(other => cells.has((face + [other]).sorted()))
      .map(other => sign<d, d + 1>(points, face + [other]))
    expect covered.sorted() == sides.keys().sorted() or (covered.is_empty() and sides.size == 2)
  }

  // No point is left out, unless it's a copy of another.
  for number, point in points {
    expect cells.any(cell => cell.has(number)) or points.count(other => other == point) > 1
  }
}

fn grid_points<d, n>(edit rng: Rng) -> [[F64; d]; n] {
  if rng.chance(0.5) { samples.draw(edit rng, :grid) } else { samples.draw_degenerate(edit rng) }
}

test "Delaunay triangles cover their hull exactly once" (seed: u64) {
  var rng = random.new(seed)
  check_mesh(grid_points<2, 8>(edit rng))
}

test "Delaunay tetrahedra fill their hull exactly once" (seed: u64) {
  var rng = random.new(seed)
  check_mesh(grid_points<3, 7>(edit rng))
}

fn exact_side<d>(points: [[F64; d]], chosen: [Int]) -> Int {
  ask(array_of<d + 1, [F64; d]>(i => points[chosen[i]])).sign
}

// The way of meshing that's safe with repeated points. Only the circle or sphere test gets numbers,
// and flat cells are left out.
fn solid_cells<d>(points: [[F64; d]]) -> List<List<Int>> {
  all = List.filled_by(points.size, number => number)
  choices(points.size, d + 1).filter(cell => {
    side = exact_side(points, cell)
    side != 0
      and all.all(other => cell.has(other) or sign<d, d + 2>(points, cell + [other]) == -side)
  })
}

// The points have small whole coordinates, so a weighted average of them is exact.
fn check_solid_mesh<d>(points: [[F64; d]]) {
  all = List.filled_by(points.size, number => number)
  cells = solid_cells(points)
  if choices(points.size, d + 1).all(cell => exact_side(points, cell) == 0) {
    expect cells.is_empty()
    return
  }

  highest_copies = all.filter(number => not points[number + 1..].has(points[number]))
  expect all.filter(number => cells.any(cell => cell.has(number))) == highest_copies

  // A cell's face has one cell on each side that has any points. So the cells cover all parts of
  // the hull the same number of times.
  for cell in cells {
    for corner in cell {
      face = cell.filter(other => other != corner)
      sides = Set.of(all.map(other => exact_side(points, face + [other])).filter(side => side != 0))
      covered = all
        .filter(other => cells.has((face + [other]).sorted()))
        .map(other => exact_side(points, face + [other]))
      expect covered.sorted() == sides.keys().sorted()
    }
  }

  // That number is one, since a point within the first cell is in no other.
  corners = List.filled_by(4, i => points[cells[0][i % (d + 1)]])
  within: [F64; d] = array_of(axis => corners.sum(corner => corner[axis]) / 4.0)
  expect cells.count(cell => contains(points, cell, within)) == 1
}

// A point on the cell's boundary counts.
fn contains<d>(points: [[F64; d]], cell: [Int], point: [F64; d]) -> Bool {
  every replaced in 0..d + 1 {
    ask(array_of<d + 1, [F64; d]>(i => if i == replaced { point } else { points[cell[i]] })).sign
      != -exact_side(points, cell)
  }
}

fn grid_points_with_repeats<d, n>(edit rng: Rng) -> [[F64; d]; n] {
  var points = samples.draw<d, n>(edit rng, :grid)
  for _ in 0..rng.below(3) { points[rng.below(n)] = points[rng.below(n)] }
  points
}

test "triangles that aren't flat cover the hull once, with each point's highest copy" (seed: u64) {
  var rng = random.new(seed)
  check_solid_mesh(grid_points_with_repeats<2, 9>(edit rng))
}

test "tetrahedra that aren't flat fill the hull once, with each point's highest copy" (seed: u64) {
  var rng = random.new(seed)
  check_solid_mesh(grid_points_with_repeats<3, 8>(edit rng))
}

test "a square with a repeated corner is cut in two, without the lower copy" {
  square: [[F64; 2]] = [[0, 0], [1, 0], [1, 1], [0, 1], [0, 0]]
  expect solid_cells(square) == [[1, 2, 4], [2, 3, 4]]
}

fn six_times_volume(points: [[F64; 3]], cell: [Int]) -> F64 {
  edges = cell[1..].map(corner => array_of<3, F64>(i => points[corner][i] - points[cell[0]][i]))
  (u, v, w) = (edges[0], edges[1], edges[2])
  cross = [v[1] * w[2] - v[2] * w[1], v[2] * w[0] - v[0] * w[2], v[0] * w[1] - v[1] * w[0]]
  (u[0] * cross[0] + u[1] * cross[1] + u[2] * cross[2]).abs()
}

test "a 3 by 3 by 3 grid is filled however it's numbered, and every point is used" (seed: u64) {
  var rng = random.new(seed)
  var grid = List.filled_by(27, i => [F64(i / 9), F64(i / 3 % 3), F64(i % 3)])
  rng.shuffle(edit grid)
  cells = solid_cells(grid)
  expect cells.sum(cell => six_times_volume(grid, cell)) == 6.0 * 8.0
  expect every number in 0..27 { cells.any(cell => cell.has(number)) }
}
