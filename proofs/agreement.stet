// Why a circle or sphere test agrees with the side tests of a cell that isn't flat. The last point
// is the one that's asked about, and the others are the cell's corners.

part of ties

// Point i is heavier than point j, or it's as heavy and has the higher number.
pub spec fn outweighs<n, m, W: Weight>(numbers: [Int; n], weights: [W; m], i: Int, j: Int) -> Bool {
  require 0 <= i < n, 0 <= j < n, m == 0 or m == n

  if m == 0 or weights[i] == weights[j] { numbers[i] > numbers[j] } else { weights[i] > weights[j] }
}

pub proof fn copies_are_ranked<d, n, m, W: Weight>(
  points: [[F64; d]; n],
  numbers: [Int; n],
  weights: [W; m],
  corner: Int,
) {
  require n == d + round_surplus,
    m == 0 or m == n,
    are_finite_with(points, weights),
    are_distinct(numbers),
    0 <= corner < n - 1
  require points[corner] == points[n - 1], exact.side(rows_of(points)) != 0

  spec turn = sign_of(exact.side(rows_of(points)))
  claim every sign: Sign {
    if has_right_sign(points, some(numbers), sign, weights) {
      sign == if outweighs(numbers, weights, n - 1, corner) { turn } else { -turn }
    }
  }

  exact.rows_are_equal(points[corner], points[n - 1])
  exact.copy_ties(rows_of(points), corner)
  if m > 0 { exact.copy_goes_by_weight(points, weights, corner) }
  ranks_follow_numbers(numbers)
  prove points[n - 1] == points[corner] and has_repeat(points)
  raise_leads(points, numbers, if numbers[n - 1] > numbers[corner] { corner } else { n - 1 }, m > 0)
}

pub proof fn inside_cell_is_inside<d, n>(points: [[F64; d]; n]) {
  require n == d + round_surplus,
    are_finite(points),
    every i in 0..n - 1 { points[i] != points[n - 1] }

  spec rows = rows_of(points)
  spec turn = sign_of(exact.side(rows))
  claim if turn != 0 and every i in 0..n - 1 { sign_of(exact.side_replacing(rows, i)) != -turn } {
    exact.sign(points) == turn
  }

  prove every i in 0..n - 1 { rows[i] != rows[n - 1] } by {
    exact.rows_are_equal(points[i], points[n - 1])
  }

  if turn != 0 and every i in 0..n - 1 { sign_of(exact.side_replacing(rows, i)) != -turn } {
    exact.inside_cell_is_inside(rows)
  }
}

pub proof fn triangle_sides(a: [F64; 2], b: [F64; 2], c: [F64; 2], d: [F64; 2]) {
  spec rows = rows_of([a, b, c, d])
  claim exact.side(rows) == exact.value([a, b, c])
  claim exact.side_replacing(rows, 0) == exact.value([d, b, c])
  claim exact.side_replacing(rows, 1) == exact.value([a, d, c])
  claim exact.side_replacing(rows, 2) == exact.value([a, b, d])
}

pub proof fn tetrahedron_sides(a: [F64; 3], b: [F64; 3], c: [F64; 3], d: [F64; 3], e: [F64; 3]) {
  spec rows = rows_of([a, b, c, d, e])
  claim exact.side(rows) == exact.value([a, b, c, d])
  claim exact.side_replacing(rows, 0) == exact.value([e, b, c, d])
  claim exact.side_replacing(rows, 1) == exact.value([a, e, c, d])
  claim exact.side_replacing(rows, 2) == exact.value([a, b, e, d])
  claim exact.side_replacing(rows, 3) == exact.value([a, b, c, e])
}
