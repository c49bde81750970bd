import big { Integer }
import random { Rng }
import ../determinant { degree }
import ../tests/calls { Call, Given }
import ../tests/kinds { Kind, Rule, check_rule }
import ../tests/model { whole }
import ../tests/samples { Shape, array_of }

fn Expansion.terms(self) -> List<F64> { @smaller + [@largest] }

fn Expansion.whole(self) -> Integer {
  var total = Integer.from_int(0)
  for term in @terms() { total = total.add(whole(term)) }
  total
}

// Each term is nonzero, and all of its bits are under the lowest one that's set in the next.
fn Expansion.is_well_formed(self) -> Bool {
  sizes = @terms().map(term => whole(term).magnitude)
  every i in 1..sizes.size {
    not sizes[i - 1].is_zero()
      and not sizes[i].is_zero()
      and sizes[i].low_bits(sizes[i - 1].bit_length()).is_zero()
  }
}

// Short floats that are close in size make the ties and cancellations that could break a term.
fn draw_float(edit rng: Rng) -> F64 {
  bits = if rng.chance(0.5) { 3 } else { 53 }
  shift = if rng.chance(0.5) { 53 * rng.between(-1, 1) + rng.below(3) } else { rng.below(60) }
  F64(rng.between(-(1 << bits), 1 << bits)).ldexp(shift - bits)
}

fn draw_formula(edit rng: Rng, depth: Int) -> Expansion {
  if depth == 0 {
    (x, y) = (draw_float(edit rng), draw_float(edit rng))
    difference = Expansion.difference(x, y)
    expect difference.whole() == whole(x).sub(whole(y)) and difference.is_well_formed()
    return difference
  }

  (a, b) = (draw_formula(edit rng, depth - 1), draw_formula(edit rng, rng.below(depth)))
  results = [a.plus(b), a.minus(b), a.times(b), a.plus(b).minus(a)]
  expect results[0].whole() == a.whole().add(b.whole())
  expect results[1].whole() == a.whole().sub(b.whole())
  expect results[2].whole().shl(1074) == a.whole().mul(b.whole())
  expect results[3].whole() == b.whole()
  expect results.all(each => each.is_well_formed())
  results[rng.below(results.size)]
}

test "sums and products are exact, and their terms never overlap" (seed: u64) {
  var rng = random.new(seed)
  for _ in 0..10 { _ = draw_formula(edit rng, 3) }
}

// The least and the greatest power of two that can start a float that's in range.
fn ends_of(is_allowed: fn(F64) -> Bool) -> (F64, F64) {
  powers = List.filled_by(2098, i => F64(1.0).ldexp(i - 1074)).filter(is_allowed)
  (powers[0], powers[powers.size - 1] / 2.0)
}

fn at_an_end(edit rng: Rng, ends: (F64, F64), share_of_low: F64) -> F64 {
  size = if rng.chance(share_of_low) { ends.0 } else { ends.1 }
  (size * (1.0 + rng.float())).copysign(rng.normal())
}

// The coordinates, weights and radii are as small and as large as the range allows, and use their
// last bits.
type EndsAreExact {}

EndsAreExact is Rule {
  fn check<d, n, m, W: Given>(self, edit rng: Rng) {
    ends = ends_of(x => is_in_range(x, degree(d, n)))
    weight_ends = ends_of(x => is_weight_in_range(W.of(x), degree(d, n)))
    for share_of_low in [0.0, 0.5, 1.0] {
      call = Call<d, n, m, W> {
        points: array_of(_ => array_of(_ => at_an_end(edit rng, ends, share_of_low))),
        floats: array_of(_ => at_an_end(edit rng, weight_ends, share_of_low)),
      }

      terms = determinant.of(call.points, Expansion.difference, call.weights()).terms()
      expect call.is_near(terms, 0.0)
    }
  }
}

test "a determinant is exact at both ends of the range" (seed: u64) {
  check_rule(EndsAreExact {}, Kind.all, seed)
}

type SignIsExact {}

SignIsExact is Rule {
  fn check<d, n, m, W: Given>(self, edit rng: Rng) {
    for shape in Shape.all {
      call = samples.draw_call<d, n, m, W>(edit rng, shape)
      if not call.is_in_range() { continue }
      leading = determinant.of(call.points, Expansion.difference, call.weights()).leading_term()
      expect Int(leading > 0.0) - Int(leading < 0.0) == call.exact_sign()
    }
  }
}

test "the leading term has the exact sign, on hard samples that are in range" (seed: u64) {
  check_rule(SignIsExact {}, Kind.all, seed)
}
