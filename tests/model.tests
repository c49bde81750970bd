// The tests as a textbook gives them: the determinant of a matrix of whole numbers, expanded along
// its first row. It shares no code with the package.

import big { Integer }

// The float times 2^1074, which is a whole number for every finite float.
pub fn whole(x: F64) -> Integer {
  exponent = Int((x.bits() >> 52) & 0x7ff)
  fraction = Integer.from_int(Int(x.bits() & 0xf_ffff_ffff_ffff))
  size = if exponent == 0 { fraction } else { fraction.add_int(1 << 52).shl(exponent - 1) }
  if x < 0.0 { size.neg() } else { size }
}

// A weight is scaled as a squared length is. A point with radius r has the weight r².
fn whole_weights(weights: [F64], radii: [F64]) -> List<Integer> {
  require weights.is_empty() or radii.is_empty()

  weights.map(weight => whole(weight).shl(1074)) + radii.map(radius => whole(radius).pow(2))
}

// Each row is 1 and a point's coordinates. For a circle or a sphere it ends with the point's
// weight minus its squared length, so that inside is positive.
fn matrix<d, n>(points: [[F64; d]; n], weights: [Integer]) -> List<List<Integer>> {
  List.filled_by(n, i => {
    var row: List<Integer> = [Integer.from_int(1)], squares = Integer.from_int(0)
    for x in points[i] {
      row.push(whole(x))
      squares = squares.add(whole(x).mul(whole(x)))
    }

    if n == d + 2 {
      row.push((weights.get(i) else Integer.from_int(0)).sub(squares))
    }

    row
  })
}

fn expand(rows: [List<Integer>], columns: [Int]) -> Integer {
  if rows.is_empty() { return Integer.from_int(1) }
  var total = Integer.from_int(0)
  for at, column in columns {
    term = rows[0][column].mul(expand(rows[1..], columns.filter(other => other != column)))
    total = if at % 2 == 0 { total.add(term) } else { total.sub(term) }
  }

  total
}

// Their squared distance, minus the point's weight.
fn power<d>(place: [F64; d], point: [F64; d], weight: Integer) -> Integer {
  var total = weight.neg()
  for axis in 0..d {
    total = total.add(whole(place[axis]).sub(whole(point[axis])).pow(2))
  }

  total
}

// With two weights it's a nearer test, and the third point is the place.
fn value<d, n>(points: [[F64; d]; n], weights: [Integer]) -> Integer {
  if weights.size == 2 {
    return power(points[2], points[1], weights[1]).sub(power(points[2], points[0], weights[0]))
  }

  expand(matrix(points, weights), List.filled_by(n, column => column))
}

// Whether the determinant is within `tolerance` of the sum of `parts`.
pub fn is_near<d, n>(
  points: [[F64; d]; n],
  parts: [F64],
  tolerance: F64,
  weights: [F64] = [],
  radii: [F64] = [],
) -> Bool {
  scale = 1074 * (if n == d + 2 { n - 1 } else { n - 2 })
  var error = value(points, whole_weights(weights, radii))
  for part in parts { error = error.sub(whole(part).shl(scale)) }
  error.abs().compare(whole(tolerance).shl(scale)) <= 0
}

pub fn sign<d, n>(points: [[F64; d]; n], weights: [F64] = [], radii: [F64] = []) -> Int {
  value(points, whole_weights(weights, radii)).sign()
}

// A polynomial in an infinitesimal ε, as a map from each power to its coefficient.
type Polynomial = Map<Int, Integer>

// The power of ε that's added to an entry of the matrix. Each is a power of two, so that no two
// products of entries have the same one. The squared lengths get the lowest, and so change most.
fn power_added<d>(rank: Int, column: Int) -> Int {
  if column > d { 1 << rank } else { 1 << (5 + rank * d + column - 1) }
}

fn expand_shifted(rows: [List<Polynomial>], columns: [Int]) -> Polynomial {
  var total = Polynomial()
  if rows.is_empty() { total[0] = Integer.from_int(1) }
  for at, column in columns {
    minor = expand_shifted(rows[1..], columns.filter(other => other != column))
    for power, coefficient in rows[0][column] {
      for other_power, other in minor {
        edit sum = total.get_or_insert(power + other_power, Integer.from_int(0))
        sum = if at % 2 == 0 {
          sum.add(coefficient.mul(other))
        } else {
          sum.sub(coefficient.mul(other))
        }
      }
    }
  }

  total
}

// The sign of the determinant once every entry but the ones has its infinitesimal added.
pub fn shifted_sign<d, n>(
  points: [[F64; d]; n],
  numbers: [Int; n],
  weights: [F64] = [],
  radii: [F64] = [],
) -> Int {
  var rows = List<List<Polynomial>>()
  for i, entries in matrix(points, whole_weights(weights, radii)) {
    rank = numbers.count(other => other < numbers[i])
    var row = entries.map(entry => Map.of_pairs([(0, entry)]))
    for column in 1..n {
      // The column of squared lengths is negated, so what's added to one is too.
      row[column][power_added<d>(rank, column)] = Integer.from_int(if column > d { -1 } else { 1 })
    }

    rows.push(row)
  }

  terms = expand_shifted(rows, List.filled_by(n, column => column)).entry_list()
  terms.filter(term => not term.value.is_zero()).min_by(term => term.key)?.value.sign() else 0
}
