// A Delaunay mesher that splits triangles and flips edges, with numbers in every call. It trusts
// that a point inside a triangle is inside its circle, so it's only for points at different places.

import predicates { Point2, in_circle, side_of_line }
import random

// A point's index is its number. A triangle's three edges go counterclockwise, and each one maps to
// the corner that's across from it.
type Mesh { points: List<Point2>, across: Map<(Int, Int), Int> = Map() }

type EdgeMadeTwice {}

fn Mesh.turns_left(self, a: Int, b: Int, c: Int) -> Bool {
  side_of_line(@points[a], @points[b], @points[c], numbers: [a, b, c]).sign == 1
}

fn Mesh.encircles(self, a: Int, b: Int, c: Int, d: Int) -> Bool {
  in_circle(@points[a], @points[b], @points[c], @points[d], numbers: [a, b, c, d]).sign == 1
}

fn Mesh.add(edit self, a: Int, b: Int, c: Int) {
  for (from, to, corner) in [(a, b, c), (b, c, a), (c, a, b)] {
    if @across.has((from, to)) { fail EdgeMadeTwice {} }
    @across[(from, to)] = corner
  }
}

fn Mesh.remove(edit self, a: Int, b: Int, c: Int) {
  for edge in [(a, b), (b, c), (c, a)] { _ = @across.swap_remove(edge) }
}

fn Mesh.triangle_around(self, point: Int) -> (Int, Int, Int) {
  for (a, b), c in @across {
    if @turns_left(a, b, point) and @turns_left(b, c, point) and @turns_left(c, a, point) {
      return (a, b, c)
    }
  }

  panic("the triangles cover the frame")
}

fn Mesh.insert(edit self, point: Int) {
  (a, b, c) = @triangle_around(point)
  @remove(a, b, c)
  var unchecked: List<(Int, Int)> = [(a, b), (b, c), (c, a)]
  for (from, to) in unchecked { @add(from, to, point) }
  while unchecked.pop() is some((from, to)) {
    far = @across.get((to, from)) else continue
    if not @encircles(from, to, point, far) { continue }
    @remove(from, to, point)
    @remove(to, from, far)
    @add(from, far, point)
    @add(far, to, point)
    unchecked.extend([(from, far), (far, to)])
  }
}

const frame: List<Point2> = [[-100, -100], [100, -100], [0, 100]]

// Puts the points into the frame in the given order. The frame's corners are numbered last.
fn mesh_of(points: List<Point2>, order: [Int]) -> Mesh {
  var mesh = Mesh { points: points + frame }
  mesh.add(points.size, points.size + 1, points.size + 2)
  for point in order { mesh.insert(point) }
  mesh
}

// The numbers and the order of insertion are shuffled separately.
fn check_flips(take points: List<Point2>, seed: u64) {
  var rng = random.new(seed), order = List.filled_by(points.size, number => number)
  rng.shuffle(edit points)
  rng.shuffle(edit order)
  mesh = mesh_of(points, order)
  expect mesh.across.size == 3 * (2 * points.size + 1)
  for (a, b), c in mesh.across {
    expect mesh.turns_left(a, b, c)
    if mesh.across.get((b, a)) is some(far) { expect not mesh.encircles(a, b, c, far) }
  }
}

test "flipping cuts a 6 by 6 grid into 73 triangles that turn left, in any order" (seed: u64) {
  check_flips(List.filled_by(36, i => [0.1 * F64(i / 6), 0.1 * F64(i % 6)]), seed)
}

test "flipping meshes points that tie in every way, once their repeats are removed" (seed: u64) {
  var rng = random.new(seed), points = List<Point2>()
  for _ in 0..rng.below(30) { points.push_unique([F64(rng.below(5)), F64(rng.below(5))]) }
  check_flips(points, seed)
}

// This is the limit that README.md gives.
test "flipping can make an edge twice if a point is repeated" {
  points: List<Point2> = [[0, 0], [4, -1], [4, 1], [0, 0]]
  expect mesh_of(points, order: [0, 1, 2, 3]) fails EdgeMadeTwice {}
}
