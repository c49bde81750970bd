import random { Rng }
import ../determinant { no_weights }
import ../tests/calls { Call, Given, without_weights }
import ../tests/kinds { Kind, Rule, check_rule, unweighted, weighted_round }
import ../tests/samples { Shape, array_of }

fn sign_of(x: F64) -> Int { Int(x > 0.0) - Int(x < 0.0) }

// This is none if the call doesn't fit.
fn sign_found<d, n, m, W: Given>(call: Call<d, n, m, W>) -> Int? {
  determinant_sign(call.points, call.weights()).map(sign_of)
}

fn check_fits_exactly<d, n, m, W: Given>(call: Call<d, n, m, W>) {
  expect (call, sign_found(call)) == (call, call.exact_sign())
}

type SignIsExact {}

SignIsExact is Rule {
  fn check<d, n, m, W: Given>(self, edit rng: Rng) {
    for shape in Shape.all {
      call = samples.draw_call<d, n, m, W>(edit rng, shape)
      if call.is_in_range() and sign_found(call) is not none { check_fits_exactly(call) }
    }
  }
}

test "the sign is the exact one, if the differences fit" (seed: u64) {
  check_rule(SignIsExact {}, Kind.all, seed)
}

// Each digit of each difference is nearly as large as it can be, and one point is a copy of
// another, or the nearest thing to one. So every digit of the result has to be right.
type FullDigitsFit {}

FullDigitsFit is Rule {
  fn check<d, n, m, W: Given>(self, edit rng: Rng) {
    var points: [[F64; d]; n] = array_of(_ => array_of(_ => {
      high = ((1 << 21) - 1 - rng.below(3)) * (1 << 22) + (1 << 21) - 1 - rng.below(3)
      (F64(high) * base + base / 2.0 - 4096.0).copysign(rng.normal())
    }))

    points[0] = array_of(_ => F64(rng.between(-2047, 2047)))
    copied = rng.between(1, n - 1)
    points[copied] = points[0]
    points[copied][rng.below(d)] += F64(rng.between(-1, 1))
    if rng.chance(0.5) { points[copied] = points[copied % (n - 1) + 1] }
    check_fits_exactly(without_weights(points))
  }
}

test "differences of 65 bits fit, and are exact" (seed: u64) {
  check_rule(FullDigitsFit {}, unweighted, seed)
}

test "a 66th bit doesn't fit, whether or not subtracting rounds it off" {
  (fits, too_small) = (F64(1.0).ldexp(-64), F64(1.0).ldexp(-65))
  expect determinant_sign([[0.0, 0.0], [1.5, 0.0], [1.5, fits]], no_weights).map(sign_of) == 1
  expect determinant_sign([[0.0, 0.0], [1.5, 0.0], [1.5, too_small]], no_weights) is none
  expect determinant_sign([[fits, 0.0], [1.5, 1.5], [0.5, 0.5]], no_weights).map(sign_of) == 1
  expect determinant_sign([[too_small, 0.0], [1.5, 1.5], [0.5, 0.5]], no_weights) is none
}

test "a largest difference that's a power of two may have been rounded up, so it gets a bit more" {
  (fits, too_small) = (F64(1.0).ldexp(-65), F64(1.0).ldexp(-66))
  expect determinant_sign([[fits, 0.0], [1.0, 1.0], [0.5, 0.5]], no_weights).map(sign_of) == 1
  expect determinant_sign([[0.0, 0.0], [1.0, 0.0], [1.0, fits]], no_weights).map(sign_of) == 1
  expect determinant_sign([[0.0, 0.0], [1.0, 0.0], [1.0, too_small]], no_weights) is none
}

type ExtraBitIsNoticed {}

ExtraBitIsNoticed is Rule {
  fn check<d, n, m, W: Given>(self, edit _rng: Rng) {
    for i in 1..n {
      for axis in 0..d {
        var points: [[F64; d]; n] = array_of(at => [1.5 * F64(min(at, 1)); d])
        points[i][axis] = F64(1.0).ldexp(-64)
        expect determinant_sign(points, no_weights) is not none
        points[i][axis] /= 2.0
        expect determinant_sign(points, no_weights) is none
      }
    }
  }
}

test "a 66th bit is noticed in every point, along every axis" {
  check_rule(ExtraBitIsNoticed {}, unweighted, 0)
}

// A whole number of either sign, with up to so many bits.
fn whole_of(edit rng: Rng, bits: Int) -> F64 { (rng.float() - 0.5).ldexp(bits).round() }

// A weight has up to 130 bits, and a radius has 64, which leaves its sums 65.
fn full_float<W: Given>(edit rng: Rng, least_radius_bits: Int) -> F64 {
  if W.is_radius {
    rng.float().ldexp(rng.between(least_radius_bits, 64)).round()
  } else {
    whole_of(edit rng, rng.between(0, 130))
  }
}

// The last point is a copy of another, so the sign is from their weights or radii alone. Their
// differences from the first point's use every digit, and only differ in the very last bit, if at
// all.
type FullWeightsFit {}

FullWeightsFit is Rule {
  fn check<d, n, m, W: Given>(self, edit rng: Rng) {
    var call = Call<d, n, m, W> {
      points: array_of(_ => array_of(_ => whole_of(edit rng, 65))),
      floats: array_of(_ => full_float<W>(edit rng, 40)),
    }

    copied = rng.below(n - 1)
    call.points[n - 1] = call.points[copied]
    call.floats[n - 1] = call.floats[copied] + F64(rng.between(-1, 1))
    check_fits_exactly(call)
  }
}

test "differences in weight of 130 bits and sums of radii of 65 fit, and are exact" (seed: u64) {
  check_rule(FullWeightsFit {}, weighted_round, seed)
}

type ExtraWeightBitIsNoticed {}

ExtraWeightBitIsNoticed is Rule {
  fn check<d, n, m, W: Given>(self, edit _rng: Rng) {
    (least, large) = if W.is_radius { (-64, 0.75) } else { (-128, 3.0) }
    points: [[F64; d]; n] = array_of(at => [1.5 * F64(min(at, 1)); d])
    for others in [0.0, large] {
      for i in 0..m {
        var call = Call<d, n, m, W> { points, floats: [others; m] }
        call.floats[i] = F64(1.0).ldexp(least)
        expect sign_found(call) is not none
        call.floats[i] /= 2.0
        expect sign_found(call) is none
      }
    }
  }
}

test "a weight's 131st bit or a radius's 66th is noticed, whether or not it's rounded off" {
  check_rule(ExtraWeightBitIsNoticed {}, weighted_round, 0)
}

// The two points are mirror images through a plane that the place is on, or is a last bit from. So
// every digit cancels, and the sign is from the last bits of the place and the weights or radii.
type FullNearerFits {}

FullNearerFits is Rule {
  fn check<d, n, m, W: Given>(self, edit rng: Rng) {
    var points: [[F64; d]; n] = array_of(_ => array_of(_ => whole_of(edit rng, 65)))
    axis = rng.below(d)
    points[1] = points[0]
    points[0][axis] = whole_of(edit rng, rng.between(0, 65))
    (points[1][axis], points[2][axis]) = (-points[0][axis], F64(rng.between(-1, 1)))

    // As radii, the last two choices could have sums that don't fit.
    first = full_float<W>(edit rng, 0)
    second =
      [first + 1.0, 0.0, first, 4.0 * points[0][axis]][rng.below(if W.is_radius { 2 } else { 4 })]
    check_fits_exactly(Call<d, n, m, W> { points, floats: array_of(i => [first, second][i]) })
  }
}

test "a nearer test's differences of 65 bits fit, and are exact" (seed: u64) {
  check_rule(FullNearerFits {}, kinds.nearer, seed)
}

test "a nearer test's slightest weight is noticed, whether or not subtracting rounds it off" {
  (x, slight) = (F64(1.0).ldexp(499), F64(1.0).ldexp(-968))
  expect determinant_sign([[x, 0.0], [0.0, x], [x, x]], [slight, 0.0]) is none
  expect determinant_sign([[0.0, 0.0], [x, 0.0], [0.0, 0.0]], [slight, x * x]) is none
}
