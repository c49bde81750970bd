// The same kind of mesher as in flips.tests, but of tetrahedra (Edelsbrunner and Shah, "Incremental
// Topological Flipping Works for Regular Triangulations"). It has numbers in every call, and would
// get stuck or fold over if the sphere test contradicted the plane tests.

import predicates { Point3, in_sphere, side_of_plane }
import random { Rng }
import ./samples { array_of }

// A point's index is its number. A cell's corners are in an order whose plane test is 1.
type Cell = [Int; 4]

type Mesh { points: List<Point3>, cells: List<Cell> }

fn Mesh.side(self, cell: Cell) -> Int {
  (a, b, c, d) = (@points[cell[0]], @points[cell[1]], @points[cell[2]], @points[cell[3]])
  side_of_plane(a, b, c, d, numbers: cell).sign
}

fn Mesh.encloses(self, cell: Cell, point: Int) -> Bool {
  (a, b, c, d) = (@points[cell[0]], @points[cell[1]], @points[cell[2]], @points[cell[3]])
  in_sphere(a, b, c, d, @points[point], [cell[0], cell[1], cell[2], cell[3], point]).sign == 1
}

fn replaced(cell: Cell, corner: Int, point: Int) -> Cell {
  array_of(i => if cell[i] == corner { point } else { cell[i] })
}

// The cell that has these corners, and not the one that's left out.
fn Mesh.find(self, corners: [Int], left_out: Int) -> Cell? {
  @cells.first_where(cell => not cell.has(left_out) and corners.all(corner => cell.has(corner)))
}

// The corner on the other side of the face that's across from `corner`.
fn Mesh.far_corner(self, cell: Cell, corner: Int) -> Int? {
  neighbor = try @find(cell.filter(each => each != corner), left_out: corner)
  neighbor.first_where(each => not cell.has(each))
}

// Flips the face that's across from the point, if that's needed and can be done yet. Two cells
// become three if the line to the far corner goes through the face. If it passes one edge, and just
// three cells are around that edge, they become two.
fn Mesh.flip(edit self, cell: Cell, point: Int) -> Bool {
  far = @far_corner(cell, point) else return false
  if not @encloses(cell, far) { return false }

  face = cell.filter(corner => corner != point)
  kept = face.filter(corner => @side(replaced(cell, corner, far)) == 1)
  if kept.size < 2 or (kept.size == 2 and @find(kept + [point, far], left_out: -1) is none) {
    return false
  }

  five = face + [point, far]
  @cells.retain(each => not each.all(corner => five.has(corner)))
  for corner in kept { @cells.push(replaced(cell, corner, far)) }
  true
}

fn Mesh.insert(edit self, point: Int) {
  around = @cells.filter(cell => cell.all(corner => @side(replaced(cell, corner, point)) == 1))
  expect around.size == 1
  @cells.retain(cell => cell != around[0])
  for corner in around[0] { @cells.push(replaced(around[0], corner, point)) }
  while @flip_one(point) {}
}

fn Mesh.flip_one(edit self, point: Int) -> Bool {
  for cell in @cells.filter(each => each.has(point)) {
    if @flip(cell, point) { return true }
  }

  false
}

const frame: List<Point3> = [[-100, -100, -100], [100, -100, -100], [0, 100, -100], [0, 0, 100]]

// The numbers and the order of insertion are shuffled separately.
fn check_flips(take points: List<Point3>, edit rng: Rng) {
  var order = List.filled_by(points.size, number => number)
  rng.shuffle(edit points)
  rng.shuffle(edit order)
  size = points.size
  var mesh = Mesh { points: points + frame, cells: [[size, size + 1, size + 2, size + 3]] }
  for point in order { mesh.insert(point) }

  // Each face has a cell on both sides, unless it's the frame's, and no sphere has a point inside.
  for cell in mesh.cells {
    expect mesh.side(cell) == 1
    for corner in cell {
      face = cell.filter(each => each != corner)
      is_outer = face.all(each => each >= size)
      expect mesh.cells.count(each => face.all(at => each.has(at))) == if is_outer { 1 } else { 2 }
      if mesh.far_corner(cell, corner) is some(far) {
        expect mesh.side(replaced(cell, corner, far)) == -1
      }
    }

    expect every point in 0..mesh.points.size { cell.has(point) or not mesh.encloses(cell, point) }
  }

  expect order.all(point => mesh.cells.any(cell => cell.has(point)))
}

test "flipping meshes a 3 by 3 by 2 grid, in any order" (seed: u64) {
  var rng = random.new(seed)
  check_flips(
    List.filled_by(18, i => [0.1 * F64(i / 6), 0.1 * F64(i / 2 % 3), 0.1 * F64(i % 2)]),
    edit rng,
  )
}

// A step may be zero, or in line with another, so the points are often all on a plane or a line.
test "flipping meshes any part of a sloping lattice, once its repeats are removed" (seed: u64) {
  var rng = random.new(seed), points = List<Point3>()
  steps = List.filled_by(rng.between(1, 3), _ => List.filled_by(3, _ => rng.between(-1, 1)))
  for _ in 0..rng.below(20) {
    var point = [0.0; 3]
    for step in steps {
      count = rng.below(4)
      for axis in 0..3 { point[axis] += F64(count * step[axis]) }
    }

    points.push_unique(point)
  }

  check_flips(points, edit rng)
}
