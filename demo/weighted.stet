// Meshes weighted points, and walks along the mesh's edges to the point that owns a place.

import predicates { Point2, in_circle, nearer_in_plane, side_of_line }

// A point's index is its number. Point 3 is so light that it's hidden, and 4 is a lighter copy
// of 1.
const points: [Point2] = [[0, 0], [4, 0], [0, 4], [1, 1], [4, 0], [5, 5]]
const weights: [F64] = [0, 1, 0, -7, 0, 2]

// A triangle is in the mesh if it isn't flat, and no point is inside its circle.
fn is_cell(i: Int, j: Int, k: Int) -> Bool {
  (a, b, c) = (points[i], points[j], points[k])
  turn = side_of_line(a, b, c).sign
  if turn == 0 { return false }
  for other, d in points {
    if [i, j, k].has(other) { continue }
    four = [weights[i], weights[j], weights[k], weights[other]]
    if in_circle(a, b, c, d, numbers: [i, j, k, other], weights: four).sign == turn { return false }
  }

  true
}

fn is_nearer(i: Int, j: Int, place: Point2) -> Bool {
  two = [weights[i], weights[j]]
  nearer_in_plane(points[i], points[j], place, numbers: [i, j], weights: two).sign == 1
}

// Starts at any corner, and steps to a nearer neighbor until there's none. If all of the points
// are on one line there are no cells, and you have to compare them all.
fn owner(cells: [[Int; 3]], place: Point2) -> Int {
  var at = cells[0][0]
  loop {
    neighbors = cells.filter(cell => cell.has(at)).flat_map(cell => [cell[0], cell[1], cell[2]])
    at = neighbors.first_where(next => is_nearer(next, at, place)) else return at
  }
}

fn main() {
  var cells = List<[Int; 3]>()
  for i in 0..points.size {
    for j in i + 1..points.size {
      for k in j + 1..points.size {
        if is_cell(i, j, k) { cells.push([i, j, k]) }
      }
    }
  }

  Console.print("{cells}")                                        // [[0, 1, 2], [1, 2, 5]]
  Console.print("{owner(cells, [1, 1])} {owner(cells, [4, 4])}")  // 0 5
}
