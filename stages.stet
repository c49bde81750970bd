// Finds the exact sign of a determinant, by trying each kind of number from the cheapest up.

import hint
import ./determinant { degree }
import ./numbers/dyadic { Dyadic }
import ./numbers/estimate { Estimate }
import ./numbers/expansion { Expansion }
import ./predicates { Answer, NotFinite, Sign }

pub inline fn settle<d, n>(points: [[F64; d]; n]) -> Answer fails NotFinite {
  plain = determinant.of(points, (a, b) => Estimate.difference(a, b, degree(d, n)))
  if plain.is_certain() { return Answer { sign: sign_of(plain.value), stage: :plain } }
  settle_close_call(points)
}

fn settle_close_call<d, n>(points: [[F64; d]; n]) -> Answer fails NotFinite {
  hint.no_inline()

  if points.all(point => point.all(x => expansion.is_in_range(x, degree(d, n)))) {
    exact = determinant.of(points, Expansion.difference)
    return Answer { sign: sign_of(exact.leading_term()), stage: :expansion }
  }

  // An estimate from a NaN or an infinity is never certain, so this needn't come any sooner.
  for position, point in points {
    if not point.all(x => x.is_finite()) { fail NotFinite { position } }
  }

  Answer { sign: determinant.of(points, Dyadic.difference).sign(), stage: :big_integer }
}

// This doesn't branch, since a sign is as hard to predict as a coin toss.
inline fn sign_of(x: F64) -> Sign { Int(x > 0.0) - Int(x < 0.0) }
