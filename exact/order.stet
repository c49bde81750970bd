// What the order of its rows does to a determinant, and how floats compare.

part of exact

// The number, negated so many times.
pub spec fn signed(x: Int, times: Int) -> Int {
  if times % 2 == 0 { x } else { -x }
}

pub spec fn swapped(rows: [Row], i: Int, j: Int) -> [Row] {
  require 0 <= i < j < rows.size

  rows.with_item_at(i, rows[j]).with_item_at(j, rows[i])
}

pub proof fn swap_negates(rows: [Row], i: Int, j: Int) {
  require 0 <= i < j < rows.size
  decreases j

  claim det(swapped(rows, i, j)) == -det(rows)

  neighbors_negate(rows, j - 1)
  if i < j - 1 {
    first = swapped(rows, j - 1, j)
    second = swapped(first, i, j - 1)
    swap_negates(first, i, j - 1)
    neighbors_negate(second, j - 1)
  }
}

proof fn neighbors_negate(rows: [Row], i: Int) {
  require 0 <= i < rows.size - 1

  spec after = swapped(rows, i, i + 1)
  claim det(after) == -det(rows)

  if rows.size == 3 {
    swaps3(rows[0], rows[1], rows[2])
  } else if rows.size == 4 {
    (a, b, c, d) = (rows[0], rows[1], rows[2], rows[3])
    swaps4(a, b, c, d)
  } else if rows.size == 5 {
    (a, b, c, d, e) = (rows[0], rows[1], rows[2], rows[3], rows[4])
    swaps5(a, b, c, d, e)
  }
}

proof fn swaps3(a: Row, b: Row, c: Row) {
  claim det([b, a, c]) == -det([a, b, c]), det([a, c, b]) == -det([a, b, c])
}

proof fn swaps4(a: Row, b: Row, c: Row, d: Row) {
  claim det([b, a, c, d]) == -det([a, b, c, d])
  claim det([a, c, b, d]) == -det([a, b, c, d])
  claim det([a, b, d, c]) == -det([a, b, c, d])
}

proof fn swaps5(a: Row, b: Row, c: Row, d: Row, e: Row) {
  claim det([b, a, c, d, e]) == -det([a, b, c, d, e])
  claim det([a, c, b, d, e]) == -det([a, b, c, d, e])
  claim det([a, b, d, c, e]) == -det([a, b, c, d, e])
  claim det([a, b, c, e, d]) == -det([a, b, c, d, e])
}

pub proof fn equal_rows_are_zero(rows: [Row], i: Int, j: Int) {
  require 0 <= i < j < rows.size, rows[i] == rows[j]

  claim det(rows) == 0

  swap_negates(rows, i, j)
}

pub proof fn moved_last(rows: [Row], at: Int, new: Row) {
  require 0 <= at < rows.size
  decreases rows.size - at

  claim det(rows.with_item_at(at, new)) == signed(det(rows.without(at) + [new]), rows.size - 1 - at)

  if at < rows.size - 1 {
    next = swapped(rows, at, at + 1)
    moved_last(next, at + 1, new)
    neighbors_negate(rows.with_item_at(at, new), at)
    prove next.without(at + 1) == rows.without(at)
  }
}

pub proof fn equal_floats(a: F64, b: F64) {
  claim if a == b { whole(a) == whole(b) }
}

pub proof fn floats_compare(a: F64, b: F64) {
  require a.is_finite(), b.is_finite()

  claim sign_of(whole(a) - whole(b)) == Int(a > b) - Int(a < b)

  // One of the two is less, unless they're equal.
  if a < b { less_is_less(a, b) } else if b < a { less_is_less(b, a) }
}

proof fn less_is_less(a: F64, b: F64) {
  require a.is_finite(), b.is_finite(), a < b

  claim whole(a) < whole(b)
}
