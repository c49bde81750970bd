// The one list of the kinds of call. A generic test is written as a Rule, and names the kinds that
// it's checked on.

import random { Rng }
import ../predicates { NotFinite }
import ../weighing { Radius }
import ./calls { Given }

// Each kind has a call in the plane and one in space. A round test is a circle or sphere test.
pub type Kind =
  | side
  | round
  | round_with_weights
  | round_with_radii
  | nearer_with_weights
  | nearer_with_radii

pub const unweighted: [Kind] = [:side, :round]

pub const weighted: [Kind] = [
  :round_with_weights,
  :round_with_radii,
  :nearer_with_weights,
  :nearer_with_radii,
]

pub const radii_only: [Kind] = [:round_with_radii, :nearer_with_radii]
pub const weighted_round: [Kind] = [:round_with_weights, :round_with_radii]
pub const nearer: [Kind] = [:nearer_with_weights, :nearer_with_radii]
pub const all_but_nearer: [Kind] = [:side, :round, :round_with_weights, :round_with_radii]

// A function can't be passed while it's still generic, so a Rule carries one as its member.
pub trait Rule {
  check<d, n, m, W: Given>(self, edit rng: Rng) fails NotFinite
}

pub fn check_rule<R: Rule>(rule: R, kinds: [Kind], seed: u64) {
  var rng = random.new(seed)
  for kind in kinds {
    check_in<R, 2>(rule, kind, edit rng)
    check_in<R, 3>(rule, kind, edit rng)
  }
}

fn check_in<R: Rule, d>(rule: R, kind: Kind, edit rng: Rng) {
  match kind {
    :side => rule.check<d, d + 1, 0, F64>(edit rng)
    :round => rule.check<d, d + 2, 0, F64>(edit rng)
    :round_with_weights => rule.check<d, d + 2, d + 2, F64>(edit rng)
    :round_with_radii => rule.check<d, d + 2, d + 2, Radius>(edit rng)
    :nearer_with_weights => rule.check<d, 3, 2, F64>(edit rng)
    :nearer_with_radii => rule.check<d, 3, 2, Radius>(edit rng)
  }
}
