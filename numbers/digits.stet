// Expansions of a fixed length, four at a time. Each term is a digit in base 2^22, so nothing has
// to be sorted, and nothing branches or allocates. They only hold differences whose bits are all
// within 65 places of the largest one's first, which nearly every mesh's are. A weight stands for
// two of them that are multiplied together, and so gets 130 places. Two radii's sum and their
// difference each get 65.
//
// Nothing rounds unless it's meant to. A digit is a whole number, of at most 2^22 in a difference
// or after a carry, and no column adds up more than 24 products of those, so it's under 2^49.

import ../determinant
import ../sizes { nearer_weights, round_surplus }
import ./error_free { two_sum }
import ../weighing { Weight }

type Row = [F64; 4]

// Each lane has a number, whose least digit comes first.
type Digits<size> = [Row; size]

const base = 4_194_304.0

// Multiplying by this moves a number down by four digits.
const down_four = 1.0 / (base * base * base * base)

// Adding this to a float under 2^51, and taking it away again, rounds that to a whole number.
const rounder = 6_755_399_441_055_744.0

// A float that has the determinant's sign, unless a difference doesn't fit. The coordinates and
// the weights have to be in the range of expansions, though equal weights may be of any size.
pub simd fn determinant_sign<d, n, m, W: Weight>(points: [[F64; d]; n], weights: [W; m]) -> F64? {
  scale = scale_for(points, weights)
  var left_over = [0.0; 4]
  x = differences(points, 0, scale, edit left_over)
  y = differences(points, 1, scale, edit left_over)
  z = if d == 2 { y } else { differences(points, d - 1, scale, edit left_over) }
  heavier = how_much_heavier(weights, scale, edit left_over)
  if (left_over[0] + left_over[1]) + (left_over[2] + left_over[3]) != 0.0 { return none }

  if m == nearer_weights {
    if not W.is_radius and is_scaled_away(weights[0].float(), weights[1].float(), scale) {
      return none
    }

    nearer<d>(x, y, z, heavier)
  } else if n == d + round_surplus {
    if d == 2 { circle<m>(x, y, heavier) } else { sphere<m>(x, y, z, heavier) }
  } else {
    if d == 2 { line(x, y) } else { plane(x, y, z) }
  }
}

// The power of two that takes the largest difference to over 2^64, and at most 2^65. One that's
// 2^65 here may have been rounded up to that, and so have only 65 bits.
inline fn scale_for<d, n, m, W: Weight>(points: [[F64; d]; n], weights: [W; m]) -> F64 {
  var largest = 1e-160  // This is less than any difference but zero, and keeps the scale finite.
  for i in 1..n {
    for axis in 0..d {
      largest = largest.max_ignoring_nan((points[i][axis] - points[0][axis]).abs())
    }
  }

  if W.is_radius {
    for i in 1..m {
      largest = largest.max_ignoring_nan(weights[i].float() + weights[0].float())
    }
  } else if m > 0 {
    var heaviest = 0.0
    for i in 1..m {
      heaviest = heaviest.max_ignoring_nan((weights[i].float() - weights[0].float()).abs())
    }

    largest = largest.max_ignoring_nan(heaviest.sqrt())
  }

  F64.from_bits((2 * 1023 + 64 - ((largest.bits() - 1) >> 52)) << 52)
}

// In the next four, each lane has a point's last column, times the determinant of the others
// without it.
inline fn line(x: Digits<3>, y: Digits<3>) -> F64 {
  sign_of_sum(product(x, picked(y, [1, 0, 0, 0])), [1.0, -1.0, 0.0, 0.0])
}

inline fn plane(x: Digits<3>, y: Digits<3>, z: Digits<3>) -> F64 {
  sign_of_sum(product(z, other_areas(x, y)), [1.0, 1.0, 1.0, 0.0])
}

inline fn circle<m>(x: Digits<3>, y: Digits<3>, heavier: Digits<5>) -> F64 {
  areas = other_areas(x, y)
  lifts = lifted<m>(sum(product(x, x), product(y, y)), heavier)
  sign_of_sum(product(carried(lifts), areas), [-1.0, -1.0, -1.0, 0.0])
}

inline fn sphere<m>(x: Digits<3>, y: Digits<3>, z: Digits<3>, heavier: Digits<5>) -> F64 {
  (next, across, last) = ([1, 2, 3, 0], [2, 3, 0, 1], [3, 0, 1, 2])
  adjacent = area(x, y, [0, 1, 2, 3], next)
  from_next = product(picked(z, next), picked(adjacent, across))
  from_across = product(picked(z, across), area(x, y, last, next))
  from_last = product(picked(z, last), picked(adjacent, next))
  volumes = sum(sum(from_next, from_across), from_last)
  lifts = lifted<m>(sum(sum(product(x, x), product(y, y)), product(z, z)), heavier)
  sign_of_sum(product(carried(lifts), carried(volumes)), [1.0, -1.0, 1.0, -1.0])
}

// With u as the second point's offset and v as the place's, this is u·u - 2·u·v, plus how much
// heavier the first point is.
inline fn nearer<d>(x: Digits<3>, y: Digits<3>, z: Digits<3>, heavier: Digits<5>) -> F64 {
  flat = sum(product(x, picked(x, [0; 4])), product(y, picked(y, [0; 4])))
  dots = if d == 2 { flat } else { sum(flat, product(z, picked(z, [0; 4]))) }
  sign_of_sum(sum(dots, heavier), [1.0, -2.0, 0.0, 0.0])
}

// Lane k has point k + 1's offset from the first point. What doesn't fit is added to `left_over`.
inline fn differences<d, n>(
  points: [[F64; d]; n],
  axis: Int,
  scale: F64,
  edit left_over: Row,
) -> Digits<3> {
  subtracted(determinant.column(points, axis), points[0][axis], scale, edit left_over)
}

inline fn subtracted(to: Row, from: F64, scale: F64, edit left_over: Row) -> Digits<3> {
  var digits = [[0.0; 4]; 3]
  for k in 0..4 {
    (rounded, error) = two_sum(to[k], -from)
    (high, low) = (rounded * scale, error * scale)
    top = nearest(high * (1.0 / (base * base)))
    rest = high - top * (base * base)
    middle = nearest(rest * (1.0 / base))
    last = rest - middle * base
    (digits[0][k], digits[1][k], digits[2][k]) = (last + low, middle, top)
    left_over[k] += (last - nearest(last)).abs() + (low - nearest(low)).abs()
  }

  digits
}

// Lane k has how much heavier the first point is than point k + 1, scaled as a squared length is.
// Like a product's, its top digit hasn't been carried, and is at most 2^42.
inline fn how_much_heavier<m, W: Weight>(
  weights: [W; m],
  scale: F64,
  edit left_over: Row,
) -> Digits<5> {
  if m == 0 { return [[0.0; 4]; 5] }

  (first, others) = (weights[0].float(), other_weights(weights))
  if W.is_radius {
    square_differences(first, others, scale, edit left_over)
  } else {
    weight_differences(first, others, scale, edit left_over)
  }
}

// A nearer test's place has no weight, so its lanes get the first point's, which cancels.
inline fn other_weights<m, W: Weight>(weights: [W; m]) -> Row {
  others = if m == nearer_weights {
    [weights[1], weights[0], weights[0], weights[0]]
  } else {
    determinant.weight_column(weights)
  }

  [others[0].float(), others[1].float(), others[2].float(), others[3].float()]
}

// This is (first - radius)(first + radius), and both factors have to fit.
inline fn square_differences(first: F64, radii: Row, scale: F64, edit left_over: Row) -> Digits<5> {
  var negated = [0.0; 4]
  for k in 0..4 { negated[k] = -radii[k] }
  sums = subtracted(radii, -first, scale, edit left_over)
  product(subtracted(negated, -first, scale, edit left_over), sums)
}

inline fn weight_differences(
  first: F64,
  others: Row,
  scale: F64,
  edit left_over: Row,
) -> Digits<5> {
  var digits = [[0.0; 4]; 5], high = [0.0; 4], low = [0.0; 4]
  for k in 0..4 {
    (rounded, error) = two_sum(first, -others[k])
    (high[k], low[k]) = (in_top_digit(rounded, scale), in_top_digit(error, scale))
  }

  for i in 0..5 {
    for k in 0..4 {
      digits[4 - i][k] = nearest(high[k]) + nearest(low[k])
      (high[k], low[k]) = ((high[k] - nearest(high[k])) * base, (low[k] - nearest(low[k])) * base)
    }
  }

  for k in 0..4 { left_over[k] += high[k].abs() + low[k].abs() }
  digits
}

// A weight is scaled as a squared length is, and then counted in units of its fifth digit.
inline fn in_top_digit(weight: F64, scale: F64) -> F64 { weight * scale * scale * down_four }

// Whether a part of the weights' difference underflows to nothing, and so isn't in `left_over`.
// Only a nearer test's range is wide enough for that.
inline fn is_scaled_away(first: F64, other: F64, scale: F64) -> Bool {
  (rounded, error) = two_sum(first, -other)
  (in_top_digit(rounded, scale) == 0.0 and rounded != 0.0)
    or (in_top_digit(error, scale) == 0.0 and error != 0.0)
}

inline fn lifted<m>(squares: Digits<5>, heavier: Digits<5>) -> Digits<5> {
  if m == 0 { squares } else { sum(squares, heavier) }
}

inline fn nearest(x: F64) -> F64 { (x + rounder) - rounder }

// Each of the first three lanes has the area of the other two.
inline fn other_areas(x: Digits<3>, y: Digits<3>) -> Digits<6> {
  area(x, y, [1, 2, 0, 0], [2, 0, 1, 0])
}

// The 2 by 2 determinants of the lanes that `first` and `second` name.
inline fn area(x: Digits<3>, y: Digits<3>, first: [Int; 4], second: [Int; 4]) -> Digits<6> {
  var total = product(picked(x, first), picked(y, second))
  taken = product(picked(y, first), picked(x, second))
  for i in 0..5 {
    for k in 0..4 { total[i][k] -= taken[i][k] }
  }

  carried(total)
}

inline fn picked<size>(a: Digits<size>, lanes: [Int; 4]) -> Digits<size> {
  var digits = [[0.0; 4]; size]
  for i in 0..size {
    for k in 0..4 { digits[i][k] = a[i][lanes[k]] }
  }

  digits
}

inline fn sum<size>(a: Digits<size>, b: Digits<size>) -> Digits<size> {
  var digits = [[0.0; 4]; size]
  for i in 0..size {
    for k in 0..4 { digits[i][k] = a[i][k] + b[i][k] }
  }

  digits
}

inline fn product<p, q>(a: Digits<p>, b: Digits<q>) -> Digits<p + q - 1> {
  var digits = [[0.0; 4]; p + q - 1]
  for i in 0..p {
    for j in 0..q {
      for k in 0..4 {
        digits[i + j][k] = if i == 0 or j == q - 1 {
          a[i][k] * b[j][k]
        } else {
          digits[i + j][k] + a[i][k] * b[j][k]
        }
      }
    }
  }

  digits
}

// Moves what's too large for each digit into the next.
inline fn carried<size>(a: Digits<size>) -> Digits<size + 1> {
  var digits = [[0.0; 4]; size + 1]
  for i in 0..size {
    for k in 0..4 {
      carry = nearest((a[i][k] + digits[i][k]) * (1.0 / base))
      digits[i][k] = (a[i][k] + digits[i][k]) - carry * base
      digits[i + 1][k] = carry
    }
  }

  digits
}

// Adds up the lanes, each times its factor, from the greatest digit down. The total is exact until
// it's too large for the rest of the digits to change its sign.
inline fn sign_of_sum<size>(a: Digits<size>, factors: Row) -> F64 {
  var total = 0.0
  for i in 0..size {
    var row = [0.0; 4]
    for k in 0..4 { row[k] = a[size - 1 - i][k] * factors[k] }
    total = total * base + ((row[0] + row[1]) + (row[2] + row[3]))
  }

  total
}
