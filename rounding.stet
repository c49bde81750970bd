// All that the proofs suppose about floats. The prover can't relate a rounded result to the exact
// one, so the error bounds and the expansions are left to rounding.tests. None of this is built.

import ./evident
import ./exact
import ./numbers/rough { Rough }
import ./stages
import ./weighing { Radius, Weight }

// Wherever a stage that uses floats answers for these points, it gives the exact sign.
pub spec fn is_right_for<d, n, m, W: Weight>(points: [[F64; d]; n], weights: [W; m]) -> Bool {
  (rough, sign) = (Rough.of(points, weights), exact.sign_with(points, weights))
  (not rough.is_certain() or rough.sign() == sign)
    and (m > 0
      or rough.is_certain()
      or not rough.is_bounded()
      or evident.rounding_makes_up_no_tie(points, rough))
    and stages.floats_give(sign, points, rough, weights)
}

spec fn is_right_for_all<d, n, m, W: Weight>() -> Bool {
  every points: [[F64; d]; n] {
    every weights: [W; m] { is_right_for(points, weights) }
  }
}

pub spec fn is_right() -> Bool {
  opaque

  is_right_for_all<2, 3, 0, F64>()
    and is_right_for_all<3, 4, 0, F64>()
    and is_right_for_all<2, 4, 0, F64>()
    and is_right_for_all<3, 5, 0, F64>()
    and is_right_for_all<2, 4, 4, F64>()
    and is_right_for_all<3, 5, 5, F64>()
    and is_right_for_all<2, 3, 2, F64>()
    and is_right_for_all<3, 3, 2, F64>()
}

// This is apart from the rest, so that the rules for other calls don't suppose it.
pub spec fn is_right_with_radii() -> Bool {
  opaque

  claim if result { is_right() }

  is_right()
    and is_right_for_all<2, 4, 4, Radius>()
    and is_right_for_all<3, 5, 5, Radius>()
    and is_right_for_all<2, 3, 2, Radius>()
    and is_right_for_all<3, 3, 2, Radius>()
}

pub spec fn is_right_with<W: Weight>() -> Bool {
  if W.is_radius { is_right_with_radii() } else { is_right() }
}

pub proof fn applies_to<d, n, m, W: Weight>(points: [[F64; d]; n], weights: [W; m]) {
  claim if is_right_with<W>() { is_right_for(points, weights) }
}
