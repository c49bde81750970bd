// Decides a call that the rough bound left open. It looks for an evident tie, then tries the
// stages, and breaks a tie if the points have numbers.

import ./answers { has_right_sign, is_close_answer, is_exact, is_nearer_answer }
import ./evident { Tie }
import ./numbers/rough { Rough }
import ./predicates { Answer, NotFinite, Stage }
import ./rounding
import ./stages { are_finite_with, is_first_bad }
import ./ties { are_distinct, break_tie, break_tie_in_order }
import ./weighing { Weight }

// Gives the exact sign, unless that's zero and the points have distinct numbers.
pub inline fn decide<d, n, m, W: Weight>(
  points: [[F64; d]; n],
  numbers: [Int; n]?,
  rough: Rough<d, n>,
  weights: [W; m],
) -> Answer fails NotFinite {
  proved require rough.is_of(points, weights), not rough.is_certain()

  // These don't suppose that rounding is right. They have this function to themselves, since a test
  // runs all the claims beside a tested one, and those below are slow to run.
  tested claim if succeeds {
    stages.big_integer_sign(points, weights)
      == if result.stage == :tie_break { 0 } else { result.sign }
  }

  tested claim if succeeds and result.stage == :tie_break {
    numbers is some(given) and result.sign == break_tie_in_order(points, given, weights)
  }

  settle_or_break(points, numbers, rough, weights)
}

simd fn settle_or_break<d, n, m, W: Weight>(
  points: [[F64; d]; n],
  numbers: [Int; n]?,
  rough: Rough<d, n>,
  weights: [W; m],
) -> Answer fails NotFinite {
  proved require rough.is_of(points, weights), not rough.is_certain()

  claim succeeds == are_finite_with(points, weights)
  claim if fails NotFinite { position } { is_first_bad(points, position, weights) }
  claim if succeeds { is_close_answer(points, numbers, rough, result, weights) }
  claim if succeeds and rounding.is_right_for(points, weights) { is_exact(points, result, weights) }
  claim if succeeds and rounding.is_right_with<W>() {
    has_right_sign(points, numbers, result.sign, weights)
  }

  seen = evident.tie(points, rough, weights)
  var stage: Stage? = none
  if seen is none {
    settled = stages.settle(points, rough, weights)
    if settled.sign != 0 { return settled }
    stage = settled.stage
  }

  if numbers is some(given) and are_distinct(given) {
    tie = seen else Tie<d>.unexplained()
    return Answer { sign: break_tie(points, given, tie, weights), stage: :tie_break }
  }

  Answer { sign: 0, stage: stage else stages.stage_of_tie(points, weights) }
}

// The same for a nearer test, whose numbers are those of its first two points. The lower-numbered
// one counts as lighter, which settles every tie.
pub simd fn decide_nearer<d, W: Weight>(
  points: [[F64; d]; 3],
  numbers: [Int; 2]?,
  rough: Rough<d, 3>,
  weights: [W; 2],
) -> Answer fails NotFinite {
  proved require rough.is_of(points, weights), not rough.is_certain()

  claim succeeds == are_finite_with(points, weights)
  claim if fails NotFinite { position } { is_first_bad(points, position, weights) }
  claim if succeeds { is_nearer_answer(points, numbers, result, weights) }

  settled = stages.settle(points, rough, weights)
  if settled.sign == 0 and numbers is some(given) and are_distinct(given) {
    return Answer { sign: 2 * Int(given[0] > given[1]) - 1, stage: :tie_break }
  }

  settled
}
