// Finds the exact sign of a determinant, by trying each kind of number from the cheapest up.

import ./determinant { degree }
import ./exact
import ./numbers/anchored { Anchored }
import ./numbers/compensated { Compensated }
import ./numbers/digits
import ./numbers/dyadic { Dyadic }
import ./numbers/estimate { Estimate }
import ./numbers/expansion { Expansion }
import ./numbers/rough { Rough }
import ./predicates { Answer, NotFinite, Sign, Stage }

pub spec fn are_finite<d>(points: [[F64; d]]) -> Bool {
  every point in points {
    every x in point { x.is_finite() }
  }
}

// The point at `position` is the first that has a NaN or an infinity.
pub spec fn is_first_bad<d>(points: [[F64; d]], position: Int) -> Bool {
  0 <= position < points.size
    and are_finite(points[..position])
    and not points[position].all(x => x.is_finite())
}

// Each stage after the rough bound's gives this sign, under the condition that it's trusted on.
pub spec fn floats_give<d, n>(sign: Int, points: [[F64; d]; n], rough: Rough<d, n>) -> Bool {
  opaque

  (plain, closer) = (estimate_of(points), Compensated.determinant(points))
  (not plain.is_certain() or has_sign(plain.value, sign))
    and (n == 3 or anchors_give(sign, points, rough))
    and (not closer.is_certain(plain) or has_sign(closer.corrected(), sign))
    and (not are_in_range(points) or expansions_give(sign, points))
}

spec fn anchors_give<d, n>(sign: Int, points: [[F64; d]; n], rough: Rough<d, n>) -> Bool {
  closer = Anchored.determinant(points, rough)
  not closer.is_certain(rough) or has_sign(closer.corrected(), sign)
}

spec fn expansions_give<d, n>(sign: Int, points: [[F64; d]; n]) -> Bool {
  closer = Compensated.determinant(points)
  (not closer.is_exact() or has_sign(closer.value, sign))
    and (if digits.determinant_sign(points) is some(found) { has_sign(found, sign) } else { true })
    and has_sign(leading_term(points), sign)
}

spec fn has_sign(x: F64, sign: Int) -> Bool {
  sign == if x > 0.0 { 1 } else if x < 0.0 { -1 } else { 0 }
}

// This is for a call that the rough bound left open.
pub inline fn settle<d, n>(points: [[F64; d]; n], rough: Rough<d, n>) -> Answer fails NotFinite {
  proved require rough.is_of(points)
  claim succeeds == are_finite(points)
  claim if fails NotFinite { position } { is_first_bad(points, position) }
  claim if succeeds { result.stage != :tie_break }
  claim if succeeds and floats_give(exact.sign(points), points, rough) {
    result.sign == exact.sign(points)
  }

  if n == 3 {
    // A line's rough bound was its estimate's, and its two terms are too few to gain by an anchor.
    closer = Compensated.determinant(points)
    if not closer.is_certain(estimate_of(points)) { return settle_exactly(points) }
    return Answer { sign: sign_of(closer.corrected()), stage: :compensated }
  }

  closer = Anchored.determinant(points, rough)
  if not closer.is_certain(rough) { return settle_by_bounds(points) }

  // Only a circle's or a sphere's estimate can be certain where its rough bound wasn't.
  plain = estimate_of(points).with_result(rough.value, closer.magnitude)
  stage: Stage = if n == d + 2 and plain.is_certain() { :plain } else { :compensated }
  Answer { sign: sign_of(closer.corrected()), stage }
}

inline fn estimate_of<d, n>(points: [[F64; d]; n]) -> Estimate {
  claim if result.magnitude.is_finite() { are_finite(points) }
  claim not (result.magnitude < 0.0), result.roundings >= 1.0

  determinant.of(points, (a, b) => Estimate.difference(a, b, degree(d, n)))
}

simd fn settle_by_bounds<d, n>(points: [[F64; d]; n]) -> Answer fails NotFinite {
  claim succeeds == are_finite(points)
  claim if fails NotFinite { position } { is_first_bad(points, position) }
  claim if succeeds { result.stage != :tie_break }
  claim if succeeds and floats_give(exact.sign(points), points, Rough.of(points)) {
    result.sign == exact.sign(points)
  }

  plain = estimate_of(points)
  if plain.is_certain() { return Answer { sign: sign_of(plain.value), stage: :plain } }

  closer = Compensated.determinant(points)
  if closer.is_certain(plain) {
    return Answer { sign: sign_of(closer.corrected()), stage: :compensated }
  }

  settle_exactly(points)
}

// This is for a call that no error bound can settle.
simd fn settle_exactly<d, n>(points: [[F64; d]; n]) -> Answer fails NotFinite {
  claim succeeds == are_finite(points)
  claim if fails NotFinite { position } { is_first_bad(points, position) }
  claim if succeeds { result.stage != :tie_break }
  claim if succeeds and floats_give(exact.sign(points), points, Rough.of(points)) {
    result.sign == exact.sign(points)
  }

  if not are_in_range(points) { return settle_out_of_range(points) }

  closer = Compensated.determinant(points)
  if closer.is_exact() {
    return Answer { sign: sign_of(closer.value), stage: :compensated }
  }

  found = digits.determinant_sign(points) else leading_term(points)
  Answer { sign: sign_of(found), stage: :expansion }
}

// The stage at which `settle_exactly` would find a tie, for one that's already known.
pub simd fn stage_of_tie<d, n>(points: [[F64; d]; n]) -> Stage {
  claim result != :tie_break

  if not are_in_range(points) { return :big_integer }
  if Compensated.determinant(points).is_exact() { :compensated } else { :expansion }
}

// This doesn't stop early, so that it has no branches.
inline fn are_in_range<d, n>(points: [[F64; d]; n]) -> Bool {
  claim if result { are_finite(points) }

  var all = true
  for point in points {
    for x in point { all &= expansion.is_in_range(x, degree(d, n)) }
  }

  all
}

fn leading_term<d, n>(points: [[F64; d]; n]) -> F64 {
  determinant.of(points, Expansion.difference).leading_term()
}

fn settle_out_of_range<d, n>(points: [[F64; d]; n]) -> Answer fails NotFinite {
  claim succeeds == are_finite(points)
  claim if fails NotFinite { position } { is_first_bad(points, position) }
  claim if succeeds { result.stage != :tie_break }
  claim if succeeds { result.sign == exact.sign(points) }

  // An estimate from a NaN or an infinity is never certain, so this needn't come any sooner.
  for position, point in points {
    if not point.all(x => x.is_finite()) { fail NotFinite { position } }
  }

  Answer { sign: big_integer_sign(points), stage: :big_integer }
}

pub fn big_integer_sign<d, n>(points: [[F64; d]; n]) -> Sign {
  claim result == exact.sign(points)
  claim never panics except ["deep recursion"]
  claim terminates

  found = determinant.of(points, Dyadic.difference)
  prove found.value() == exact.value_from_first(points)
  proof exact.origin_is_ignored(points)
  found.sign()
}

// This doesn't branch, since a sign is as hard to predict as a coin toss.
inline fn sign_of(x: F64) -> Sign { Int(x > 0.0) - Int(x < 0.0) }
