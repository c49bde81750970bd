// Why a circle or sphere test agrees with the side tests of a cell that isn't flat. The last point
// is the one that's asked about, and the others are the cell's corners.

part of ties

pub proof fn copies_go_by_number<d, n>(points: [[F64; d]; n], numbers: [Int; n], corner: Int) {
  require n == d + 2, are_finite(points), are_distinct(numbers), 0 <= corner < n - 1
  require points[corner] == points[n - 1], exact.side(rows_of(points)) != 0

  spec turn = sign_of(exact.side(rows_of(points)))
  claim every sign: Sign {
    if has_right_sign(points, some(numbers), sign, no_weights) {
      sign == if numbers[n - 1] > numbers[corner] { turn } else { -turn }
    }
  }

  exact.rows_are_equal(points[corner], points[n - 1])
  exact.copy_ties(rows_of(points), corner)
  ranks_follow_numbers(numbers)
  prove points[n - 1] == points[corner] and has_repeat(points)
  raise_leads(points, numbers, if numbers[n - 1] > numbers[corner] { corner } else { n - 1 }, false)
}

pub proof fn inside_cell_is_inside<d, n>(points: [[F64; d]; n]) {
  require n == d + 2, are_finite(points), every i in 0..n - 1 { points[i] != points[n - 1] }

  spec rows = rows_of(points)
  spec turn = sign_of(exact.side(rows))
  claim if turn != 0 and every i in 0..n - 1 { sign_of(exact.side_replacing(rows, i)) != -turn } {
    exact.sign(points) == turn
  }

  prove every i in 0..n - 1 { rows[i] != rows[n - 1] } by {
    exact.rows_are_equal(points[i], points[n - 1])
  }

  if turn != 0 and every i in 0..n - 1 { sign_of(exact.side_replacing(rows, i)) != -turn } {
    exact.inside_cell_is_inside(rows)
  }
}

pub proof fn triangle_sides(a: [F64; 2], b: [F64; 2], c: [F64; 2], d: [F64; 2]) {
  spec rows = rows_of([a, b, c, d])
  claim exact.side(rows) == exact.value([a, b, c])
  claim exact.side_replacing(rows, 0) == exact.value([d, b, c])
  claim exact.side_replacing(rows, 1) == exact.value([a, d, c])
  claim exact.side_replacing(rows, 2) == exact.value([a, b, d])
}

pub proof fn tetrahedron_sides(a: [F64; 3], b: [F64; 3], c: [F64; 3], d: [F64; 3], e: [F64; 3]) {
  spec rows = rows_of([a, b, c, d, e])
  claim exact.side(rows) == exact.value([a, b, c, d])
  claim exact.side_replacing(rows, 0) == exact.value([e, b, c, d])
  claim exact.side_replacing(rows, 1) == exact.value([a, e, c, d])
  claim exact.side_replacing(rows, 2) == exact.value([a, b, e, d])
  claim exact.side_replacing(rows, 3) == exact.value([a, b, c, e])
}
