// Finds the exact sign of a determinant.

import ./determinant
import ./numbers/dyadic { Dyadic }
import ./predicates { Answer, NotFinite }

pub fn settle<d, n>(points: [[F64; d]; n]) -> Answer fails NotFinite {
  for position, point in points {
    if not point.all(x => x.is_finite()) { fail NotFinite { position } }
  }

  Answer { sign: determinant.of(points, Dyadic.difference).sign(), stage: :big_integer }
}
