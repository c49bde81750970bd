// What the side and circle tests are for, on points with as many ties as possible. If their broken
// ties disagreed, the mesh would have a hole or an overlap.

import random { Rng }
import ./calls { ask }
import ./samples { array_of }

// Every choice of `size` numbers under `count`, each in increasing order.
fn choices(count: Int, size: Int) -> List<List<Int>> {
  if size == 0 { return [[]] }
  if count < size { return [] }
  choices(count - 1, size) + choices(count - 1, size - 1).map(chosen => chosen + [count - 1])
}

fn sign<d, n>(points: [[F64; d]], chosen: [Int]) -> Int {
  numbers: [Int; n] = array_of(i => chosen[i])
  ask(array_of<n, [F64; d]>(i => points[numbers[i]]), numbers).sign
}

// The cells are the triangles or tetrahedra whose circle or sphere has no point inside.
fn check_mesh<d>(points: [[F64; d]]) {
  all = List.filled_by(points.size, number => number)
  cells = choices(points.size, d + 1).filter(cell => {
    side = sign<d, d + 1>(points, cell)
    all.all(other => cell.has(other) or sign<d, d + 2>(points, cell + [other]) == -side)
  })

  // A face has one cell on each side that has any points, unless it isn't in the mesh at all. A
  // face of the hull always is.
  for face in choices(points.size, d) {
    others = all.filter(other => not face.has(other))
    sides = Set.of(others.map(other => sign<d, d + 1>(points, face + [other])))
    covered = others
      .filter(other => cells.has((face + [other]).sorted()))
      .map(other => sign<d, d + 1>(points, face + [other]))
    expect covered.sorted() == sides.keys().sorted() or (covered.is_empty() and sides.size == 2)
  }

  // No point is left out, unless it's a copy of another.
  for number, point in points {
    expect cells.any(cell => cell.has(number)) or points.count(other => other == point) > 1
  }
}

fn grid_points<d, n>(edit rng: Rng) -> [[F64; d]; n] {
  if rng.chance(0.5) { samples.draw(edit rng, :grid) } else { samples.draw_degenerate(edit rng) }
}

test "Delaunay triangles cover their hull exactly once" (seed: u64) {
  var rng = random.new(seed)
  check_mesh(grid_points<2, 8>(edit rng))
}

test "Delaunay tetrahedra fill their hull exactly once" (seed: u64) {
  var rng = random.new(seed)
  check_mesh(grid_points<3, 7>(edit rng))
}
