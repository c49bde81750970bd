// What the side and circle tests are for, on points with as many ties as possible. If their broken
// ties disagreed, the mesh would have a hole or an overlap.

import random { Rng }
import ../bench/mesher { Mesh }
import ../weighing { Radius, without_signs }
import ./calls { Call, Given, ask, no_weights }
import ./samples { array_of }

// Every choice of `size` numbers under `count`, each in increasing order.
fn choices(count: Int, size: Int) -> List<List<Int>> {
  if size == 0 { return [[]] }
  if count < size { return [] }
  choices(count - 1, size) + choices(count - 1, size - 1).map(chosen => chosen + [count - 1])
}

fn sign<d, n>(points: [[F64; d]], chosen: [Int]) -> Int {
  numbers: [Int; n] = array_of(i => chosen[i])
  ask(array_of<n, [F64; d]>(i => points[numbers[i]]), numbers).sign
}

// The cells are the triangles or tetrahedra whose circle or sphere has no point inside.
fn check_mesh<d>(points: [[F64; d]]) {
  all = List.filled_by(points.size, number => number)
  cells = choices(points.size, d + 1).filter(cell => {
    side = sign<d, d + 1>(points, cell)
    all.all(other => cell.has(other) or sign<d, d + 2>(points, cell + [other]) == -side)
  })

  // A face has one cell on each side that has any points, unless it isn't in the mesh at all. A
  // face of the hull always is.
  for face in choices(points.size, d) {
    others = all.filter(other => not face.has(other))
    sides = Set.of(others.map(other => sign<d, d + 1>(points, face + [other])))
    covered = others
      .filter(other => cells.has((face + [other]).sorted()))
      .map(other => sign<d, d + 1>(points, face + [other]))
    expect covered.sorted() == sides.keys().sorted() or (covered.is_empty() and sides.size == 2)
  }

  // No point is left out, unless it's a copy of another.
  for number, point in points {
    expect cells.any(cell => cell.has(number)) or points.count(other => other == point) > 1
  }
}

fn grid_points<d, n>(edit rng: Rng) -> [[F64; d]; n] {
  if rng.chance(0.5) { samples.draw(edit rng, :grid) } else { samples.draw_degenerate(edit rng) }
}

test "Delaunay triangles cover their hull exactly once" (seed: u64) {
  var rng = random.new(seed)
  check_mesh(grid_points<2, 8>(edit rng))
}

test "Delaunay tetrahedra fill their hull exactly once" (seed: u64) {
  var rng = random.new(seed)
  check_mesh(grid_points<3, 7>(edit rng))
}

fn exact_side<d>(points: [[F64; d]], chosen: [Int]) -> Int {
  ask(array_of<d + 1, [F64; d]>(i => points[chosen[i]])).sign
}

// Each of the first m numbers picks its point's weight or radius.
fn weighted_sign<d, n, m, W: Given>(points: [[F64; d]; n], weights: [W], numbers: [Int; n]) -> Int {
  Call<d, n, m, W> { points, floats: array_of(i => weights[numbers[i]].float()) }.ask(numbers).sign
}

fn round_sign<d, W: Given>(points: [[F64; d]], weights: [W], chosen: [Int]) -> Int {
  if weights.is_empty() { return sign<d, d + 2>(points, chosen) }
  numbers: [Int; d + 2] = array_of(i => chosen[i])
  weighted_sign<d, d + 2, d + 2, W>(
    array_of<d + 2, [F64; d]>(i => points[numbers[i]]),
    weights,
    numbers,
  )
}

// The way of meshing that's safe with repeated points. Only the circle or sphere test gets numbers,
// and flat cells are left out.
fn solid_cells<d, W: Given>(points: [[F64; d]], weights: [W]) -> List<List<Int>> {
  all = List.filled_by(points.size, number => number)
  choices(points.size, d + 1).filter(cell => {
    side = exact_side(points, cell)
    side != 0
      and all.all(other => cell.has(other) or round_sign(points, weights, cell + [other]) == -side)
  })
}

// The points have small whole coordinates, so the average of four is exact.
fn check_solid_mesh<d, W: Given>(points: [[F64; d]], weights: [W]) {
  all = List.filled_by(points.size, number => number)
  cells = solid_cells(points, weights)
  if choices(points.size, d + 1).all(cell => exact_side(points, cell) == 0) {
    expect cells.is_empty()
    return
  }

  used = all.filter(number => cells.any(cell => cell.has(number)))
  if weights.is_empty() {
    expect used == all.filter(number => not points[number + 1..].has(points[number]))
  } else {
    // Any point may be hidden, and all of a point's copies but one have to be.
    for number in used {
      copies = all.filter(other => points[other] == points[number])
      expect copies.max_by(other => (weights[other].float(), other)) == number
    }
  }

  // A cell's face has one cell on each side that has any points. So the cells cover all parts of
  // the hull the same number of times.
  for cell in cells {
    for corner in cell {
      face = cell.filter(other => other != corner)
      sides = Set.of(all.map(other => exact_side(points, face + [other])).filter(side => side != 0))
      covered = all
        .filter(other => cells.has((face + [other]).sorted()))
        .map(other => exact_side(points, face + [other]))
      expect covered.sorted() == sides.keys().sorted()
    }
  }

  // That number is one, since a point within the first cell is in no other.
  corners = List.filled_by(4, i => points[cells[0][i % (d + 1)]])
  within: [F64; d] = array_of(axis => corners.sum(corner => corner[axis]) / 4.0)
  expect cells.count(cell => contains(points, cell, within)) == 1
}

// A point on the cell's boundary counts.
fn contains<d>(points: [[F64; d]], cell: [Int], point: [F64; d]) -> Bool {
  every replaced in 0..d + 1 {
    ask(array_of<d + 1, [F64; d]>(i => if i == replaced { point } else { points[cell[i]] })).sign
      != -exact_side(points, cell)
  }
}

fn grid_points_with_repeats<d, n>(edit rng: Rng) -> [[F64; d]; n] {
  var points = samples.draw<d, n>(edit rng, :grid)
  for _ in 0..rng.below(3) { points[rng.below(n)] = points[rng.below(n)] }
  points
}

test "triangles that aren't flat cover the hull once, with each point's highest copy" (seed: u64) {
  var rng = random.new(seed)
  check_solid_mesh(grid_points_with_repeats<2, 9>(edit rng), no_weights)
}

test "tetrahedra that aren't flat fill the hull once, with each point's highest copy" (seed: u64) {
  var rng = random.new(seed)
  check_solid_mesh(grid_points_with_repeats<3, 8>(edit rng), no_weights)
}

test "a square with a repeated corner is cut in two, without the lower copy" {
  square: [[F64; 2]] = [[0, 0], [1, 0], [1, 1], [0, 1], [0, 0]]
  expect solid_cells(square, no_weights) == [[1, 2, 4], [2, 3, 4]]
}

fn six_times_volume(points: [[F64; 3]], cell: [Int]) -> F64 {
  edges = cell[1..].map(corner => array_of<3, F64>(i => points[corner][i] - points[cell[0]][i]))
  (u, v, w) = (edges[0], edges[1], edges[2])
  cross = [v[1] * w[2] - v[2] * w[1], v[2] * w[0] - v[0] * w[2], v[0] * w[1] - v[1] * w[0]]
  (u[0] * cross[0] + u[1] * cross[1] + u[2] * cross[2]).abs()
}

test "a 3 by 3 by 3 grid is filled however it's numbered, and every point is used" (seed: u64) {
  var rng = random.new(seed)
  var grid = List.filled_by(27, i => [F64(i / 9), F64(i / 3 % 3), F64(i % 3)])
  rng.shuffle(edit grid)
  cells = solid_cells(grid, no_weights)
  expect cells.sum(cell => six_times_volume(grid, cell)) == 6.0 * 8.0
  expect every number in 0..27 { cells.any(cell => cell.has(number)) }
}

// Whole weights keep many ties, and slight ones are lost in any sum. The heavy ones hide points.
fn draw_weights(edit rng: Rng, count: Int) -> List<F64> {
  (step, shared) = ([1.0, 0.1, 5e-324, 1e300][rng.below(4)], [0.0, 0.0, 4e15][rng.below(3)])
  most = rng.between(1, 4)
  List.filled_by(count, _ => shared + step * F64(rng.between(0, most)))
}

fn is_nearer<d, W: Given>(
  points: [[F64; d]],
  weights: [W],
  a: Int,
  b: Int,
  place: [F64; d],
) -> Bool {
  weighted_sign<d, 3, 2, W>([points[a], points[b], place], weights, [a, b, 0]) == 1
}

// Returns the point that's nearer to the place than every other.
fn check_owner<d, W: Given>(
  points: [[F64; d]],
  weights: [W],
  cells: [List<Int>],
  place: [F64; d],
) -> Int {
  all = List.filled_by(points.size, number => number)
  owners = all.filter(a => all.all(b => a == b or is_nearer(points, weights, a, b, place)))
  expect owners.size == 1
  expect cells.is_empty() or cells.any(cell => cell.has(owners[0]))

  // A walk can only stop at the owner. Nor can it go around, since each step is to a point that's
  // nearer than more of the others.
  wins = all.map(a => all.count(b => is_nearer(points, weights, a, b, place)))
  for at in all.filter(number => cells.any(cell => cell.has(number))) {
    steps = all.filter(
      next => cells.any(cell => cell.has(at) and cell.has(next))
        and is_nearer(points, weights, next, at, place)
    )
    expect steps.is_empty() == (at == owners[0])
    expect steps.all(next => wins[next] > wins[at])
  }

  owners[0]
}

fn check_weighted_mesh<d, n, W: Given>(edit rng: Rng) {
  points = grid_points_with_repeats<d, n>(edit rng)
  weights = draw_weights(edit rng, n).map(float => W.of(float))
  check_solid_mesh(points, weights)

  // Half steps are often as near to several points, and some of these are outside the hull.
  cells = solid_cells(points, weights)
  for _ in 0..3 {
    place: [F64; d] = array_of(_ => F64(rng.between(-3, 3)) / 2.0)
    _ = check_owner(points, weights, cells, place)
  }
}

test "weighted triangles cover the hull once, and every walk ends at a place's owner" (seed: u64) {
  var rng = random.new(seed)
  check_weighted_mesh<2, 9, F64>(edit rng)
}

test "weighted tetrahedra fill the hull once, and every walk ends at a place's owner" (seed: u64) {
  var rng = random.new(seed)
  check_weighted_mesh<3, 8, F64>(edit rng)
}

test "a hidden point doesn't own even its own place, and a heavier copy is used over a higher one" {
  points: [[F64; 2]] = [[0, 0], [4, 0], [0, 4], [1, 1], [4, 0]]
  (hidden, shown) = ([0.0, 1.0, 0.0, -7.0, 0.0], [0.0, 1.0, 0.0, 0.0, 0.0])
  expect solid_cells(points, hidden) == [[0, 1, 2]]
  expect check_owner(points, hidden, [[0, 1, 2]], [1.0, 1.0]) == 0
  expect solid_cells(points, shown) == [[0, 1, 3], [0, 2, 3], [1, 2, 3]]
  expect check_owner(points, shown, solid_cells(points, shown), [1.0, 1.0]) == 3
}

// Sodium and chloride alternate at the corners, and the sides aren't quite equal once rounded.
test "a cube of rock salt is cut into five tetrahedra, around its heavier ions" (seed: u64) {
  var rng = random.new(seed)
  origin: [Int; 3] = array_of(_ => rng.below(100))
  cube =
    List.filled_by(8, i => array_of<3, F64>(axis => 2.82 * F64(origin[axis] + ((i >> axis) & 1))))
  weights = List.filled_by(8, i => if i.count_ones() % 2 == 0 { 1.81 * 1.81 } else { 1.02 * 1.02 })
  expect solid_cells(cube, weights).sorted()
    == [[0, 1, 3, 5], [0, 2, 3, 6], [0, 3, 5, 6], [0, 4, 5, 6], [3, 5, 6, 7]]
}

test "with radii too, cells fill the hull once, and every walk ends at the owner" (seed: u64) {
  var rng = random.new(seed)
  check_weighted_mesh<2, 9, Radius>(edit rng)
  check_weighted_mesh<3, 8, Radius>(edit rng)
}

test "a point with a small radius is hidden until that grows, and a larger copy is used over a higher one" {
  points: [[F64; 2]] = [[0, 0], [4, 0], [0, 4], [1, 1], [4, 0]]
  (hidden, shown) =
    (without_signs([2.5, 3.0, 2.5, 0.0, 2.0]), without_signs([2.5, 3.0, 2.5, 2.5, 2.0]))
  expect solid_cells(points, hidden) == [[0, 1, 2]]
  expect check_owner(points, hidden, [[0, 1, 2]], [1.0, 1.0]) == 0
  cells = solid_cells(points, shown)
  expect cells == [[0, 1, 3], [0, 2, 3], [1, 2, 3]]
  expect check_owner(points, shown, cells, [1.0, 1.0]) == 3
}

// All that the benchmark's mesher returns, in the order that `solid_cells` has once it's sorted.
fn benchmark_cells<d>(points: [[F64; d]], weights: [F64] = []) -> List<List<Int>> {
  var mesh = Mesh<d>.new(points, weights)
  for point in d + 1..points.size { mesh.insert(u32(point)) }
  mesh.inner_cells().map(cell => cell.map(corner => Int(corner)).sorted()).sorted()
}

// This uses that mesher as README.md says to.
fn advised_cells<d>(points: [[F64; d]], weights: [F64] = []) -> List<List<Int>> {
  benchmark_cells(points, weights).filter(cell => exact_side(points, cell) != 0)
}

test "the benchmark's mesher adds two flat cells to a 3 by 3 grid's eight" {
  grid = List.filled_by(9, i => [F64(i / 3), F64(i % 3)])
  solid: List<List<Int>> = [
    [0, 1, 3],
    [1, 2, 4],
    [1, 3, 4],
    [2, 4, 5],
    [3, 4, 6],
    [4, 5, 7],
    [4, 6, 7],
    [5, 7, 8],
  ]
  flat: List<List<Int>> = [[2, 5, 8], [6, 7, 8]]
  expect benchmark_cells(grid) == (solid + flat).sorted()
  expect solid_cells(grid, no_weights).sorted() == solid
  expect advised_cells(grid) == solid
}

test "used as advised, the benchmark's mesher gives demo/weighted.stet's two cells" {
  points: [[F64; 2]] = [[0, 0], [4, 0], [0, 4], [1, 1], [4, 0], [5, 5]]
  expect advised_cells(points, [0.0, 1.0, 0.0, -7.0, 0.0, 2.0]) == [[0, 1, 2], [1, 2, 5]]
}

// Different points of a small grid, in any order. They may all be on a line or a plane, and with a
// spacing of 0.1 some cells are only nearly flat.
fn check_advice<d>(edit rng: Rng) {
  widths: [Int; d] = array_of(axis => rng.between(1, 4) + if axis == 0 { d } else { 0 })
  (spacing, slope) = ([1.0, 0.1][rng.below(2)], rng.below(2))
  var points = List<[F64; d]>()
  count = rng.between(d + 1, 11)
  while points.size < min(count, widths[0] * widths[1]) {
    var steps: [Int; d] = array_of(axis => rng.below(widths[axis]))
    steps[d - 1] += slope * steps[0]
    points.push_unique(array_of(axis => spacing * F64(steps[axis])))
  }

  for weights in [List<F64>(), draw_weights(edit rng, points.size)] {
    expect advised_cells(points, weights) == solid_cells(points, weights).sorted()
  }
}

test "used as advised, the benchmark's mesher gives the cells that trying each does" (seed: u64) {
  var rng = random.new(seed)
  check_advice<2>(edit rng)
  check_advice<3>(edit rng)
}
