// The package without any tuning. It tries each kind of number in turn, and breaks a tie
// by sorting the points and trying each term, or in a nearer test by comparing the two numbers. The
// tuned code has to give the same sign and stage.

import ../determinant { degree, no_weights }
import ../numbers/compensated { Compensated }
import ../numbers/dyadic { Dyadic }
import ../numbers/estimate { Estimate }
import ../numbers/expansion { Expansion }
import ../predicates { Answer, NotFinite, Sign }
import ../weighing { Weight }
import ./samples { array_of }

pub fn decide<d, n, m, W: Weight>(
  points: [[F64; d]; n],
  numbers: [Int; n]?,
  weights: [W; m],
) -> Answer {
  is_equal = weights.all(weight => weight.float() - weights[0].float() == 0.0)
  if m == 2 {  // This is a nearer test.
    exact = if is_equal { settle(points, [0.0; 2]) } else { settle(points, weights) }
    if exact.sign == 0 and numbers is some(given) and given[0] != given[1] {
      return Answer { sign: if given[0] > given[1] { 1 } else { -1 }, stage: :tie_break }
    }

    return exact
  }

  exact = if is_equal { settle(points, no_weights) } else { settle(points, weights) }
  if exact.sign == 0 and numbers is some(given) and Set.of(given).size == n {
    return Answer { sign: break_tie(points, given, weights), stage: :tie_break }
  }

  exact
}

fn settle<d, n, m, W: Weight>(points: [[F64; d]; n], weights: [W; m]) -> Answer {
  for position, point in points {
    if not point.all(x => x.is_finite()) { fail NotFinite { position } }
    if weights.get(position) is some(x) and not x.is_finite() { fail NotFinite { position } }
  }

  plain = determinant.of(points, (a, b) => Estimate.difference(a, b, degree(d, n)), weights)
  if plain.is_certain() { return Answer { sign: sign_of(plain.value), stage: :plain } }

  closer = determinant.of(points, Compensated.difference, weights)
  if closer.is_certain(plain) {
    return Answer { sign: sign_of(closer.corrected()), stage: :compensated }
  }

  if not points.all(point => point.all(x => expansion.is_in_range(x, degree(d, n))))
      or not weights.all(x => expansion.is_weight_in_range(x, degree(d, n))) {
    return Answer {
      sign: determinant.of(points, Dyadic.difference, weights).sign(),
      stage: :big_integer,
    }
  }

  if closer.is_exact() {
    return Answer { sign: sign_of(closer.value), stage: :compensated }
  }

  exact = determinant.of(points, Expansion.difference, weights)
  Answer { sign: sign_of(exact.leading_term()), stage: :expansion }
}

fn sign_of(x: F64) -> Sign { Int(x > 0.0) - Int(x < 0.0) }

// Each term gives the rank of the point that's shifted along each of x, y and z.
const terms_2d: List<[Int?; 3]> = [[0, none, none], [none, 0, none], [1, none, none], [1, 0, none]]

const terms_3d: List<[Int?; 3]> = [
  [0, none, none],
  [none, 0, none],
  [none, none, 0],
  [1, none, none],
  [1, 0, none],
  [1, none, 0],
  [none, 1, none],
  [none, 1, 0],
  [none, none, 1],
  [2, none, none],
  [2, 0, none],
  [2, none, 0],
  [2, 1, none],
  [2, 1, 0],
]

fn break_tie<d, n, m, W: Weight>(
  points: [[F64; d]; n],
  numbers: [Int; n],
  weights: [W; m],
) -> Sign {
  var sorted = copy points, sorted_weights = copy weights, inversions = 0
  for i, number in numbers {
    sorted[numbers.count(other => other < number)] = points[i]
    if m > 0 {
      sorted_weights[numbers.count(other => other < number)] = weights[i]
    }

    inversions += numbers[..i].count(other => other > number)
  }

  sign = first_nonzero_term(sorted, sorted_weights)
  if inversions % 2 == 0 { sign } else { -sign }
}

fn first_nonzero_term<d, n, m, W: Weight>(points: [[F64; d]; n], weights: [W; m]) -> Sign {
  if n == d + 2 {
    raised = first_raised_term(points)
    if raised != 0 { return raised }
  }

  for term in if d == 2 { terms_2d[..] } else { terms_3d[..] } {
    (stand_ins, direction) = substitute(points, term)
    var sign = settle(stand_ins, weights).sign
    if n == d + 2 and sign == 0 { sign = first_raised_term(stand_ins) }
    if sign != 0 { return direction * sign }
  }

  panic("the last term shifts a point along every axis, and so it isn't zero")
}

fn first_raised_term<d, n>(points: [[F64; d]; n]) -> Sign {
  for raised in 0..n - 1 {
    others: [[F64; d]; d + 1] = array_of(i => points[if i < raised { i } else { i + 1 }])
    sign = settle(others, no_weights).sign
    if sign != 0 {
      return if (raised + n) % 2 == 0 { sign } else { -sign }
    }
  }

  0
}

fn substitute<d, n>(points: [[F64; d]; n], term: [Int?; 3]) -> ([[F64; d]; n], Sign) {
  var stand_ins = copy points, direction: Sign = 1
  last = points[n - 1]
  for axis in 0..d {
    rank = term[axis] else continue
    stand_ins[rank] = last
    stand_ins[rank][axis] = if last[axis] == 0.0 { 1.0 } else { 0.0 }
    if last[axis] > 0.0 { direction = -direction }
  }

  (stand_ins, direction)
}
