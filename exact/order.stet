// What the order of its rows does to a determinant, and how floats compare.

part of exact

// The number, negated so many times.
pub spec fn signed(x: Int, times: Int) -> Int {
  if times % 2 == 0 { x } else { -x }
}

pub spec fn swapped(rows: [Row], i: Int, j: Int) -> [Row] {
  require 0 <= i < j < rows.size

  rows.with_item_at(i, rows[j]).with_item_at(j, rows[i])
}

pub proof fn swap_negates(rows: [Row], i: Int, j: Int) {
  require 0 <= i < j < rows.size
  decreases j

  claim det(swapped(rows, i, j)) == -det(rows)

  neighbors_negate(rows, j - 1)
  if i < j - 1 {
    first = swapped(rows, j - 1, j)
    second = swapped(first, i, j - 1)
    swap_negates(first, i, j - 1)
    neighbors_negate(second, j - 1)
    prove swapped(second, j - 1, j) == swapped(rows, i, j)
  }
}

proof fn neighbors_negate(rows: [Row], i: Int) {
  require 0 <= i < rows.size - 1

  spec after = swapped(rows, i, i + 1)
  claim det(after) == -det(rows)

  if rows.size == 3 {
    swaps3(rows[0], rows[1], rows[2])
    prove rows == [rows[0], rows[1], rows[2]]
    prove after == [rows[1], rows[0], rows[2]] or after == [rows[0], rows[2], rows[1]] by {
      cases i
    }
  } else if rows.size == 4 {
    (a, b, c, d) = (rows[0], rows[1], rows[2], rows[3])
    swaps4(a, b, c, d)
    prove rows == [a, b, c, d]
    prove after == [b, a, c, d] or after == [a, c, b, d] or after == [a, b, d, c] by { cases i }
  } else if rows.size == 5 {
    (a, b, c, d, e) = (rows[0], rows[1], rows[2], rows[3], rows[4])
    swaps5(a, b, c, d, e)
    prove rows == [a, b, c, d, e]
    prove after == [b, a, c, d, e]
        or after == [a, c, b, d, e]
        or after == [a, b, d, c, e]
        or after == [a, b, c, e, d] by {
      cases i
    }
  }
}

proof fn swaps3(a: Row, b: Row, c: Row) {
  claim det([b, a, c]) == -det([a, b, c]), det([a, c, b]) == -det([a, b, c])
}

proof fn swaps4(a: Row, b: Row, c: Row, d: Row) {
  claim det([b, a, c, d]) == -det([a, b, c, d])
  claim det([a, c, b, d]) == -det([a, b, c, d])
  claim det([a, b, d, c]) == -det([a, b, c, d])
}

proof fn swaps5(a: Row, b: Row, c: Row, d: Row, e: Row) {
  claim det([b, a, c, d, e]) == -det([a, b, c, d, e])
  claim det([a, c, b, d, e]) == -det([a, b, c, d, e])
  claim det([a, b, d, c, e]) == -det([a, b, c, d, e])
  claim det([a, b, c, e, d]) == -det([a, b, c, d, e])
}

pub proof fn equal_rows_are_zero(rows: [Row], i: Int, j: Int) {
  require 0 <= i < j < rows.size, rows[i] == rows[j]

  claim det(rows) == 0

  swap_negates(rows, i, j)
  prove swapped(rows, i, j) == rows
}

pub proof fn moved_last(rows: [Row], at: Int, new: Row) {
  require 0 <= at < rows.size
  decreases rows.size - at

  claim det(rows.with_item_at(at, new)) == signed(det(rows.without(at) + [new]), rows.size - 1 - at)

  if at == rows.size - 1 {
    prove rows.with_item_at(at, new) == rows.without(at) + [new]
  } else {
    next = swapped(rows, at, at + 1)
    moved_last(next, at + 1, new)
    neighbors_negate(rows.with_item_at(at, new), at)
    prove next.without(at + 1) == rows.without(at)
    prove swapped(rows.with_item_at(at, new), at, at + 1) == next.with_item_at(at + 1, new)
  }
}

pub proof fn equal_floats(a: F64, b: F64) {
  claim if a == b { whole(a) == whole(b) }
}

pub proof fn floats_compare(a: F64, b: F64) {
  require a.is_finite(), b.is_finite()

  claim sign_of(whole(a) - whole(b)) == Int(a > b) - Int(a < b)

  equal_floats(a, b)
  if a < b { less_is_less(a, b) }
  if b < a { less_is_less(b, a) }
}

proof fn less_is_less(a: F64, b: F64) {
  require a.is_finite(), b.is_finite(), a < b

  claim whole(a) < whole(b)

  (m, n) = (a.bits() & 0x7fff_ffff_ffff_ffff, b.bits() & 0x7fff_ffff_ffff_ffff)
  prove whole(a) == if a < 0.0 { -size_of(m) } else { size_of(m) } by { unfold whole(a) }
  prove whole(b) == if b < 0.0 { -size_of(n) } else { size_of(n) } by { unfold whole(b) }
  sizes_grow(m, n)
  sizes_grow(n, m)
  sizes_grow(0, m)
  sizes_grow(0, n)
  prove size_of(0) == 0
  prove if a >= 0.0 { m < n }
  prove if b < 0.0 { n < m }
  prove if a < 0.0 { m > 0 }
}

spec fn size_of(bits: u64) -> Int {
  (exponent, fraction) = (Int((bits >> 52) & 0x7ff), Int(bits & 0xf_ffff_ffff_ffff))
  if exponent == 0 { fraction } else { (fraction + (1 << 52)) * (1 << (exponent - 1)) }
}

proof fn sizes_grow(m: u64, n: u64) {
  require n < 1 << 63

  claim if m < n { size_of(m) < size_of(n) }

  if m < n {
    (e, f) = (Int((m >> 52) & 0x7ff), Int((n >> 52) & 0x7ff))
    (x, y) = (Int(m & 0xf_ffff_ffff_ffff), Int(n & 0xf_ffff_ffff_ffff))
    prove e < f or (e == f and x < y)
    if e < f {
      shifts_grow(e, f - 1)
      prove size_of(m) < (1 << 52) * (1 << e)
      prove (1 << 52) * (1 << (f - 1)) <= size_of(n)
    }
  }
}

proof fn shifts_grow(e: Int, f: Int) {
  require 0 <= e <= f

  claim 1 << e <= 1 << f
}
