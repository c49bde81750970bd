// A Delaunay mesher for the plane or for space, which keeps a log of the tests that it calls.
//
// It's Bowyer and Watson's: it walks to the cell that has the new point, removes each cell whose
// circle or sphere has the point inside, and joins the point to the walls of that cavity. Every
// call has numbers, so no sign is zero. The points have to be at different places. With
// weights, a point may be hidden, as soon as it's inserted or by a later one.
//
// Its side tests have numbers too, so some of its cells may be flat. To get the mesh that
// README.md's safe way gives, drop each cell whose side test without numbers is 0.

import predicates {
  Answer, in_circle, in_sphere, nearer_in_plane, nearer_in_space, side_of_line, side_of_plane,
}

// Each face of the hull has a cell outside it, with this as its other corner.
const infinity = u32.max_value()

// A triangle or a tetrahedron, whose side test is 1. Each neighbor is across from that corner.
type Cell<d> { corners: [u32; d + 1], neighbors: [u32; d + 1], visit: Visit = Visit {} }

// The last point that was tested against a cell, and whether it was inside.
type Visit { point: u32 = infinity, is_inside: Bool = false }

pub type Mesh<d> {
  pub readonly points: List<[F64; d]>,
  pub readonly weights: List<F64>,  // One for each point, or none.
  pub side_calls: List<[u32; d + 1]> = [],
  pub sphere_calls: List<[u32; d + 2]> = [],
  pub nearer_calls: List<[u32; 3]> = [],  // Two points, and the index of a place.
  cells: List<Cell<d>> = [],
  unused: List<u32> = [],
  newest: u32 = 0,
  open_faces: Map<u64, (u32, Int)> = Map(),
}

// Calls the test that takes n points in d dimensions. A point's index is its number.
inline fn ask<d, n>(points: [[F64; d]], call: [u32; n], weights: [F64] = []) -> Answer {
  (i, j, k) = (Int(call[0]), Int(call[1]), Int(call[2]))
  (a, b, c) = (points[i], points[j], points[k])
  if n == 3 { return side_of_line(flat(a), flat(b), flat(c), [i, j, k]) }
  l = Int(call[3])
  if d == 2 {
    four = if weights.is_empty() {
      none
    } else {
      some([weights[i], weights[j], weights[k], weights[l]])
    }

    return in_circle(flat(a), flat(b), flat(c), flat(points[l]), [i, j, k, l], four)
  }

  if n == 4 {
    return side_of_plane(solid(a), solid(b), solid(c), solid(points[l]), [i, j, k, l])
  }

  m = Int(call[4])
  five = if weights.is_empty() {
    none
  } else {
    some([weights[i], weights[j], weights[k], weights[l], weights[m]])
  }

  in_sphere(solid(a), solid(b), solid(c), solid(points[l]), solid(points[m]), [i, j, k, l, m], five)
}

// This is for a mesh that has weights.
pub inline fn Mesh.nearer(self, a: u32, b: u32, place: [F64; d]) -> Answer {
  (numbers, weights) = ([Int(a), Int(b)], [@weights[a], @weights[b]])
  if d == 2 {
    nearer_in_plane(flat(@points[a]), flat(@points[b]), flat(place), numbers, weights)
  } else {
    nearer_in_space(solid(@points[a]), solid(@points[b]), solid(place), numbers, weights)
  }
}

pub inline fn flat<d>(point: [F64; d]) -> [F64; 2] { [point[0], point[1]] }

pub inline fn solid<d>(point: [F64; d]) -> [F64; 3] { [point[0], point[1], point[2]] }

// Starts with the first d + 1 points.
pub fn Mesh.new(take points: List<[F64; d]>, take weights: List<F64>) -> Mesh<d> {
  var first = Cell<d> { corners: [0; d + 1], neighbors: [0; d + 1] }
  for i in 0..=d { first.corners[i] = u32(i) }
  if ask(points, first.corners).sign < 0 { first.corners.swap(0, 1) }

  var mesh = Mesh<d> { points, weights, cells: [first] }
  for i in 0..=d {
    var outer = copy first
    outer.corners[i] = infinity
    outer.corners.swap(i, (i + 1) % (d + 1))
    mesh.cells[0].neighbors[i] = mesh.add(outer, (i + 1) % (d + 1))
  }

  mesh
}

pub fn Mesh.insert(edit self, point: u32) {
  var cavity: List<u32> = [@locate(point)], done = 0
  if not @weights.is_empty() and not @is_inside(@cells[cavity[0]].corners, point) { return }
  @cells[cavity[0]].visit = Visit { point, is_inside: true }
  while done < cavity.size {
    for i in 0..=d {
      next = @cells[cavity[done]].neighbors[i]
      if @cells[next].visit.point != point {
        is_inside = @is_inside(@cells[next].corners, point)
        @cells[next].visit = Visit { point, is_inside }
        if is_inside { cavity.push(next) }
      }

      if not @cells[next].visit.is_inside {
        var cell = Cell<d> { ..@cells[cavity[done]], visit: Visit {} }
        cell.corners[i] = point
        back = @cells[next].neighbors.find(cavity[done]) else panic("neighbors are mutual")
        @cells[next].neighbors[back] = @add(cell, i)
      }
    }

    done += 1
  }

  @unused.extend(cavity)
}

// The corners of each cell inside the hull.
pub fn Mesh.inner_cells(self) -> List<[u32; d + 1]> {
  @cells
    .filter(cell => not cell.visit.is_inside and not cell.corners.has(infinity))
    .map(cell => cell.corners)
}

// The points that each one shares an edge with. A hidden point has none.
pub fn Mesh.edges(self) -> List<List<u32>> {
  var edges = List.filled(@points.size, List<u32>())
  for cell in @inner_cells() {
    for a in cell {
      for b in cell {
        if a != b { edges[a].push_unique(b) }
      }
    }
  }

  edges
}

// Steps from a corner to any nearer neighbor, until it comes to the owner of a place.
pub fn Mesh.owner(
  edit self,
  edges: [List<u32>],
  start: u32,
  places: [[F64; d]],
  place: u32,
) -> u32 {
  var at = start
  loop {
    from = at
    for next in edges[from] {
      @nearer_calls.push([next, at, place])
      if @nearer(next, at, places[place]).sign > 0 { at = next }
    }

    if at == from { return at }
  }
}

// Walks from the newest cell to one that has the point, or out through a face of the hull.
fn Mesh.locate(edit self, point: u32) -> u32 {
  var at = @newest, from = infinity
  if @cells[at].corners.find(infinity) is some(i) { at = @cells[at].neighbors[i] }
  while not @cells[at].corners.has(infinity) {
    next = @step(at, from, point) else break
    (from, at) = (at, next)
  }

  at
}

fn Mesh.step(edit self, at: u32, from: u32, point: u32) -> u32? {
  for i in 0..=d {
    next = @cells[at].neighbors[i]
    if next != from and @side(@cells[at].corners, i, point) < 0 { return next }
  }

  none
}

// A cell's side test, with the point in place of one corner.
fn Mesh.side(edit self, corners: [u32; d + 1], replaced: Int, point: u32) -> Int {
  var call = copy corners
  call[replaced] = point
  @side_calls.push(call)
  ask(@points, call).sign
}

// The circle or sphere of a cell outside the hull is all that's beyond its face.
fn Mesh.is_inside(edit self, corners: [u32; d + 1], point: u32) -> Bool {
  if corners.find(infinity) is some(i) { return @side(corners, i, point) > 0 }
  var call = [point; d + 2]
  for i in 0..=d { call[i] = corners[i] }
  @sphere_calls.push(call)
  ask(@points, call, @weights).sign > 0
}

// Adds a cell, and joins it to the other new ones that share its corner at `apex`.
fn Mesh.add(edit self, cell: Cell<d>, apex: Int) -> u32 {
  @newest = @unused.pop() else u32(@cells.size)
  if @newest == @cells.size { @cells.push(cell) } else { @cells[@newest] = cell }
  for i in 0..=d {
    if i == apex { continue }
    var low = infinity, high: u32 = 0
    for j, corner in cell.corners {
      if j != i and j != apex { (low, high) = (min(low, corner), max(high, corner)) }
    }

    face = u64(low) << 32 | u64(high)
    if @open_faces.swap_remove(face) is some((other, back)) {
      @cells[other].neighbors[back] = @newest
      @cells[@newest].neighbors[i] = other
    } else {
      @open_faces[face] = (@newest, i)
    }
  }

  @newest
}
