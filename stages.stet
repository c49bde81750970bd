// Finds the exact sign of a determinant, by trying each kind of number from the cheapest up.

import ./determinant { degree }
import ./exact
import ./sizes { line_points, nearer_weights, round_surplus }
import ./numbers/anchored { Anchored }
import ./numbers/compensated { Compensated }
import ./numbers/digits
import ./numbers/dyadic { Dyadic }
import ./numbers/estimate { Estimate }
import ./numbers/expansion { Expansion }
import ./numbers/rough { Rough }
import ./predicates { Answer, NotFinite, Sign, Stage }
import ./weighing { Weight }

pub spec fn are_finite<d>(points: [[F64; d]]) -> Bool {
  every point in points {
    every x in point { x.is_finite() }
  }
}

pub spec fn are_finite_with<d, m, W: Weight>(points: [[F64; d]], weights: [W; m]) -> Bool {
  are_finite(points) and every weight in weights { weight.is_finite() }
}

// The point at `position` is the first that has a NaN or an infinity, in it or as its weight.
pub spec fn is_first_bad<d, m, W: Weight>(
  points: [[F64; d]],
  position: Int,
  weights: [W; m],
) -> Bool {
  0 <= position < points.size
    and are_finite(points[..position])
    and (every i in 0..min(position, m) { weights[i].is_finite() })
    and (not points[position].all(x => x.is_finite())
      or (position < m and not weights[position].is_finite()))
}

// Whether the weights are one finite float. Only their differences matter, so they then do nothing.
pub inline fn are_alike<m, W: Weight>(weights: [W; m]) -> Bool {
  var all = weights[0].is_finite()
  for weight in weights[1..] { all &= weight == weights[0] }
  all
}

// Each stage after the rough bound's gives this sign, under the condition that it's trusted on.
pub spec fn floats_give<d, n, m, W: Weight>(
  sign: Int,
  points: [[F64; d]; n],
  rough: Rough<d, n>,
  weights: [W; m],
) -> Bool {
  opaque

  (plain, closer) = (estimate_of(points, weights), Compensated.determinant(points, weights))
  (not plain.is_certain() or has_sign(plain.value, sign))
    and (m > 0 or n == line_points or anchors_give(sign, points, rough))
    and (not closer.is_certain(plain) or has_sign(closer.corrected(), sign))
    and (not are_in_range(points, weights) or expansions_give(sign, points, weights))
}

spec fn anchors_give<d, n>(sign: Int, points: [[F64; d]; n], rough: Rough<d, n>) -> Bool {
  closer = Anchored.determinant(points, rough)
  not closer.is_certain(rough) or has_sign(closer.corrected(), sign)
}

spec fn expansions_give<d, n, m, W: Weight>(
  sign: Int,
  points: [[F64; d]; n],
  weights: [W; m],
) -> Bool {
  closer = Compensated.determinant(points, weights)
  (not closer.is_exact() or has_sign(closer.value, sign))
    and (if digits.determinant_sign(points, weights) is some(found) {
      has_sign(found, sign)
    } else {
      true
    })
    and has_sign(leading_term(points, weights), sign)
}

spec fn has_sign(x: F64, sign: Int) -> Bool {
  sign == if x > 0.0 { 1 } else if x < 0.0 { -1 } else { 0 }
}

// This is for a call that the rough bound left open.
pub inline fn settle<d, n, m, W: Weight>(
  points: [[F64; d]; n],
  rough: Rough<d, n>,
  weights: [W; m],
) -> Answer fails NotFinite {
  proved require rough.is_of(points, weights)
  claim succeeds == are_finite_with(points, weights)
  claim if fails NotFinite { position } { is_first_bad(points, position, weights) }
  claim if succeeds { result.stage != :tie_break }
  claim if succeeds and floats_give(exact.sign_with(points, weights), points, rough, weights) {
    result.sign == exact.sign_with(points, weights)
  }

  if m == nearer_weights or n == line_points {
    // A line or nearer test's rough bound was its estimate's, and it has too few terms to gain by
    // an anchor.
    closer = Compensated.determinant(points, weights)
    if not closer.is_certain(estimate_of(points, weights)) {
      return settle_exactly(points, weights)
    }

    return Answer { sign: sign_of(closer.corrected()), stage: :compensated }
  }

  // Anchors only settle near ties, and most of a crystal's close calls are exact ones.
  if m > 0 { return settle_by_bounds(points, weights) }

  closer = Anchored.determinant(points, rough)
  if not closer.is_certain(rough) { return settle_by_bounds(points, weights) }

  // Only a circle's or a sphere's estimate can be certain where its rough bound wasn't.
  plain = estimate_of(points, weights).with_result(rough.value, closer.magnitude)
  stage: Stage = if n == d + round_surplus and plain.is_certain() { :plain } else { :compensated }
  Answer { sign: sign_of(closer.corrected()), stage }
}

inline fn estimate_of<d, n, m, W: Weight>(points: [[F64; d]; n], weights: [W; m]) -> Estimate {
  claim if result.magnitude.is_finite() { are_finite_with(points, weights) }
  claim not (result.magnitude < 0.0), result.roundings >= 1.0

  determinant.of(points, (a, b) => Estimate.difference(a, b, degree(d, n)), weights)
}

simd fn settle_by_bounds<d, n, m, W: Weight>(points: [[F64; d]; n], weights: [W; m]) -> Answer
    fails NotFinite {
  claim succeeds == are_finite_with(points, weights)
  claim if fails NotFinite { position } { is_first_bad(points, position, weights) }
  claim if succeeds { result.stage != :tie_break }
  claim if succeeds
      and floats_give(
        exact.sign_with(points, weights),
        points,
        Rough.of(points, weights),
        weights,
      ) {
    result.sign == exact.sign_with(points, weights)
  }

  plain = estimate_of(points, weights)
  if plain.is_certain() { return Answer { sign: sign_of(plain.value), stage: :plain } }

  closer = Compensated.determinant(points, weights)
  if closer.is_certain(plain) {
    return Answer { sign: sign_of(closer.corrected()), stage: :compensated }
  }

  settle_exactly(points, weights)
}

// This is for a call that no error bound can settle.
simd fn settle_exactly<d, n, m, W: Weight>(points: [[F64; d]; n], weights: [W; m]) -> Answer
    fails NotFinite {
  claim succeeds == are_finite_with(points, weights)
  claim if fails NotFinite { position } { is_first_bad(points, position, weights) }
  claim if succeeds { result.stage != :tie_break }
  claim if succeeds
      and floats_give(
        exact.sign_with(points, weights),
        points,
        Rough.of(points, weights),
        weights,
      ) {
    result.sign == exact.sign_with(points, weights)
  }

  if not are_in_range(points, weights) { return settle_out_of_range(points, weights) }

  closer = Compensated.determinant(points, weights)
  if closer.is_exact() {
    return Answer { sign: sign_of(closer.value), stage: :compensated }
  }

  found = digits.determinant_sign(points, weights) else leading_term(points, weights)
  Answer { sign: sign_of(found), stage: :expansion }
}

// The stage at which `settle_exactly` would find a tie, for one that's already known.
pub simd fn stage_of_tie<d, n, m, W: Weight>(points: [[F64; d]; n], weights: [W; m]) -> Stage {
  claim result != :tie_break

  if not are_in_range(points, weights) { return :big_integer }
  if Compensated.determinant(points, weights).is_exact() { :compensated } else { :expansion }
}

// This doesn't stop early, so that it has no branches.
inline fn are_in_range<d, n, m, W: Weight>(points: [[F64; d]; n], weights: [W; m]) -> Bool {
  claim if result { are_finite_with(points, weights) }

  var all = true
  for point in points {
    for x in point { all &= expansion.is_in_range(x, degree(d, n)) }
  }

  if m == 0 { return all }

  var all_weights = true
  for weight in weights {
    all_weights &= expansion.is_weight_in_range(weight, degree(d, n))
  }

  // Equal weights cancel, whatever their size. Equal radii don't, since they're also added.
  all & (all_weights | (not W.is_radius and are_alike(weights)))
}

fn leading_term<d, n, m, W: Weight>(points: [[F64; d]; n], weights: [W; m]) -> F64 {
  determinant.of(points, Expansion.difference, weights).leading_term()
}

fn settle_out_of_range<d, n, m, W: Weight>(points: [[F64; d]; n], weights: [W; m]) -> Answer
    fails NotFinite {
  claim succeeds == are_finite_with(points, weights)
  claim if fails NotFinite { position } { is_first_bad(points, position, weights) }
  claim if succeeds { result.stage != :tie_break }
  claim if succeeds { result.sign == exact.sign_with(points, weights) }

  // An estimate from a NaN or an infinity is never certain, so this needn't come any sooner.
  for position, point in points {
    if not point.all(x => x.is_finite()) { fail NotFinite { position } }
    if position < m and not weights[position].is_finite() { fail NotFinite { position } }
  }

  Answer { sign: big_integer_sign(points, weights), stage: :big_integer }
}

pub fn big_integer_sign<d, n, m, W: Weight>(points: [[F64; d]; n], weights: [W; m]) -> Sign {
  claim result == exact.sign_with(points, weights)
  claim never panics except ["deep recursion"]
  claim terminates

  found = determinant.of(points, Dyadic.difference, weights)
  prove found.value() == exact.value_from_first(points, weights)
  proof exact.origin_is_ignored(points, weights)
  found.sign()
}

// This doesn't branch, since a sign is as hard to predict as a coin toss.
inline fn sign_of(x: F64) -> Sign { Int(x > 0.0) - Int(x < 0.0) }
