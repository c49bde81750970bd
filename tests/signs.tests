// The rules for a call without numbers, on hard samples.

import random { Rng }
import ../sizes { round_surplus }
import ../predicates { NotFinite }
import ./calls { Call, Given, ask }
import ./kinds { Kind, Rule, check_rule, unweighted }
import ./samples { Shape, array_of }

type SignIsExact {}

SignIsExact is Rule {
  fn check<d, n, m, W: Given>(self, edit rng: Rng) {
    for shape in Shape.all {
      call = samples.draw_call<d, n, m, W>(edit rng, shape)
      expect (call, call.ask().sign) == (call, call.exact_sign())
    }
  }
}

test "every sign is the exact one" (seed: u64) { check_rule(SignIsExact {}, Kind.all, seed) }

// The answer is known from how the points were built, so this needs no model.
type BuiltTieIsZero {}

BuiltTieIsZero is Rule {
  fn check<d, n, m, W: Given>(self, edit rng: Rng) {
    // Mirror images are on one circle or sphere, but seldom on a line or a plane.
    shapes: List<Shape> = if n == d + round_surplus { [:whole, :mirrored] } else { [:whole] }
    for shape in shapes {
      for _ in 0..50 {
        points = samples.draw<d, n>(edit rng, shape)
        expect (points, ask(points).sign) == (points, 0)
      }
    }
  }
}

test "points that were put exactly on a line, plane, circle or sphere give zero" (seed: u64) {
  check_rule(BuiltTieIsZero {}, unweighted, seed)
}

type SwapFlips {}

SwapFlips is Rule {
  fn check<d, n, m, W: Given>(self, edit rng: Rng) {
    for shape in Shape.all {
      call = samples.draw_call<d, n, m, W>(edit rng, shape)
      sign = call.ask().sign
      for i in 0..call.numbered() {
        for j in 0..i {
          swapped = call.swapped(i, j)
          expect (swapped, swapped.ask().sign) == (swapped, -sign)
        }
      }
    }
  }
}

test "swapping any two points flips the sign" (seed: u64) {
  check_rule(SwapFlips {}, Kind.all, seed)
}

fn check_refused<d, n, m, W: Given>(call: Call<d, n, m, W>, bad: F64, edit rng: Rng) {
  for i in 0..n {
    for axis in 0..d {
      var spoiled = copy call
      spoiled.points[i][axis] = bad
      expect spoiled.ask() fails NotFinite { position } and position == i
    }
  }

  for i in 0..m {
    var spoiled = copy call
    spoiled.floats[i] = bad
    expect spoiled.ask() fails NotFinite { position } and position == i

    other = rng.below(n)
    spoiled.points[other][rng.below(d)] = bad
    expect spoiled.ask() fails NotFinite { position } and position == min(i, other)
  }
}

type BadFloatIsRefused { shape: Shape }

BadFloatIsRefused is Rule {
  fn check<d, n, m, W: Given>(self, edit rng: Rng) {
    for bad in [F64.nan(), F64.infinity(), -F64.infinity()] {
      check_refused(samples.draw_call<d, n, m, W>(edit rng, @shape), bad, edit rng)
    }
  }
}

test "a NaN or an infinity is refused wherever it is" (seed: u64, shape: Shape) {
  check_rule(BadFloatIsRefused { shape }, Kind.all, seed)
}

fn at_an_edge(edit rng: Rng, low: F64, high: F64) -> F64 {
  [0.0, low, low.nextafter(1.0), 1.0, high][rng.below(5)].copysign(rng.normal())
}

type RangeNeedsNoBigIntegers {}

RangeNeedsNoBigIntegers is Rule {
  fn check<d, n, m, W: Given>(self, edit rng: Rng) {
    var points: [[F64; d]; n] = array_of(_ => array_of(_ => at_an_edge(edit rng, 1e-45, 1e60)))
    if rng.chance(0.5) { points[rng.below(n)] = points[rng.below(n)] }
    (low, high) = if W.is_radius { (1e-45, 1e60) } else { (1e-90, 1e120) }
    call = Call<d, n, m, W> { points, floats: array_of(_ => at_an_edge(edit rng, low, high)) }
    answer = call.ask()
    expect (call, answer.sign, answer.stage == :big_integer) == (call, call.exact_sign(), false)
  }
}

// This is the range that README.md gives.
test "coordinates and radii from 1e-45 to 1e60, and weights from 1e-90 to 1e120, need no big integers" (
  seed: u64,
) {
  check_rule(RangeNeedsNoBigIntegers {}, Kind.all, seed)
}

// These are like the points' squared distances, on top of any weight that they share.
fn clear_weights<m>(edit rng: Rng, scale: Int) -> [F64; m] {
  shared = [0.0, samples.any_float(edit rng), F64(1.0).ldexp(2 * scale + 45)][rng.below(3)]
  array_of(_ => shared + rng.float().ldexp(2 * scale))
}

// These are like the points' distances, or nearly equal and far larger, or next to nothing.
fn clear_radii<m>(edit rng: Rng, scale: Int) -> [F64; m] {
  (shared, power) = [(0.0, scale), (1e13, scale), (0.0, -1000)][rng.below(3)]
  array_of(_ => (shared + rng.float()).ldexp(power))
}

type ClearCallIsPlain {}

ClearCallIsPlain is Rule {
  fn check<d, n, m, W: Given>(self, edit rng: Rng) {
    for _ in 0..1000 {
      // The larger radii need room above the coordinates.
      scale = rng.between(-140, if W.is_radius { 170 } else { 190 })
      points = samples.draw<d, n>(edit rng, :scattered)
      call = Call<d, n, m, W> {
        points: array_of(i => array_of(axis => points[i][axis].ldexp(scale))),
        floats: if W.is_radius {
          clear_radii(edit rng, scale)
        } else {
          clear_weights(edit rng, scale)
        },
      }

      expect (call, call.ask().stage) == (call, :plain)
    }
  }
}

// The seed is fixed, since scattered points come near a tie once in a long while.
test "a clear call is plain at any scale, however large a weight or radius its points share" {
  check_rule(ClearCallIsPlain {}, Kind.all, 1)
}
