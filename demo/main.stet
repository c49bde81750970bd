// A program that uses the package. It finds a turn that rounding gets wrong, and then cuts a grid,
// where every square is a tie, into Delaunay triangles.

import predicates { Point2, in_circle, side_of_line }

fn show_turn(a: Point2, b: Point2, c: Point2) {
  rounded = (b[0] - a[0]) * (c[1] - a[1]) - (b[1] - a[1]) * (c[0] - a[0])
  answer = side_of_line(a, b, c)
  Console.print("From {a} through {b} to {c}:")
  Console.print("  ordinary arithmetic says {rounded.sign()}")
  Console.print("  side_of_line says {answer.sign}, at the {answer.stage.name} stage")
}

// A point's index is its number, so it has the same one in every call.
fn is_delaunay(points: [Point2], i: Int, j: Int, k: Int) -> Bool {
  (a, b, c) = (points[i], points[j], points[k])

  // This has no numbers, so that three points on a line don't count as a triangle.
  turn = side_of_line(a, b, c).sign
  if turn == 0 { return false }
  for other, d in points {
    if [i, j, k].has(other) { continue }

    // Multiplying by the turn makes inside positive, whichever way the corners go around.
    if in_circle(a, b, c, d, numbers: [i, j, k, other]).sign * turn > 0 { return false }
  }

  true
}

fn main() {
  show_turn([0.5000000000000046, 0.5000000000000053], [12, 12], [24, 24])

  grid: [Point2] = [[0, 0], [0.1, 0], [0.2, 0], [0, 0.1], [0.1, 0.1], [0.2, 0.1]]
  Console.print("The Delaunay triangles of {grid}:")
  for i in 0..grid.size {
    for j in i + 1..grid.size {
      for k in j + 1..grid.size {
        if is_delaunay(grid, i, j, k) { Console.print("  {i} {j} {k}") }
      }
    }
  }
}
