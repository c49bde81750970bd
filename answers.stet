// What a right answer is, for the claims in predicates.stet to use. None of this is built.

import ./evident
import ./exact { sign_of }
import ./numbers/rough { Rough }
import ./predicates { Answer }
import ./rounding
import ./stages
import ./ties { are_distinct, is_broken_by }
import ./weighing { Weight }

// How a call's answer follows from the exact one, which doesn't depend on the numbers. The code is
// too large for the prover to look inside, so the rules in proved.stet rest on this.
pub spec fn is_answer<d, n, m, numbered, W: Weight>(
  points: [[F64; d]; n],
  numbers: [Int; numbered]?,
  answer: Answer,
  weights: [W; m],
) -> Bool {
  rough = Rough.of(points, weights)
  if rough.is_certain() {
    answer == Answer { sign: rough.sign(), stage: :plain }
  } else {
    is_close_answer(points, numbers, rough, answer, weights)
  }
}

pub spec fn is_close_answer<d, n, m, numbered, W: Weight>(
  points: [[F64; d]; n],
  numbers: [Int; numbered]?,
  rough: Rough<d, n>,
  answer: Answer,
  weights: [W; m],
) -> Bool {
  require rough.is_of(points, weights)

  if m == 0 and evident.tie(points, rough, weights) is not none {
    follows_from(Answer { sign: 0, stage: stages.stage_of_tie(points, weights) }, numbers, answer)
  } else {
    stages.settle(points, rough, weights) returns settled
      and settled.stage != :tie_break
      and follows_from(settled, numbers, answer)
  }
}

spec fn follows_from<n>(settled: Answer, numbers: [Int; n]?, answer: Answer) -> Bool {
  if settled.sign == 0 and numbers is some(given) and are_distinct(given) {
    answer.sign != 0 and answer.stage == :tie_break
  } else {
    answer == settled
  }
}

// The sign is the exact one, unless that's zero and the tie was broken.
pub spec fn is_exact<d, n, m, W: Weight>(
  points: [[F64; d]; n],
  answer: Answer,
  weights: [W; m],
) -> Bool {
  exact.sign_with(points, weights) == if answer.stage == :tie_break { 0 } else { answer.sign }
}

// The sign is the exact one, or if that's zero and the numbers are distinct, a broken tie's.
pub spec fn has_right_sign<d, n, m, W: Weight>(
  points: [[F64; d]; n],
  numbers: [Int; n]?,
  sign: Int,
  weights: [W; m],
) -> Bool {
  if exact.sign_with(points, weights) == 0 and numbers is some(given) and are_distinct(given) {
    sign != 0 and is_broken_by(sign, points, given, weights)
  } else {
    sign == exact.sign_with(points, weights)
  }
}

// All three of those, with what each supposes about rounding.
pub spec fn is_right_answer<d, n, m, W: Weight>(
  points: [[F64; d]; n],
  numbers: [Int; n]?,
  answer: Answer,
  weights: [W; m],
) -> Bool {
  is_answer(points, numbers, answer, weights)
    and (not rounding.is_right_for(points, weights) or is_exact(points, answer, weights))
    and (not rounding.is_right_with<W>() or has_right_sign(points, numbers, answer.sign, weights))
}

// The same for a nearer test, whose tie goes to the higher number whether or not rounding is right.
pub spec fn is_nearer_answer<d, W: Weight>(
  points: [[F64; d]; 3],
  numbers: [Int; 2]?,
  answer: Answer,
  weights: [W; 2],
) -> Bool {
  is_answer(points, numbers, answer, weights)
    and (answer.stage != :tie_break
      or (numbers is some(given) and answer.sign == sign_of(given[0] - given[1])))
    and (not rounding.is_right_for(points, weights) or is_exact(points, answer, weights))
}
