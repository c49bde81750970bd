// Expansions, which are exact sums of several floats.
//
// The algorithms are from Shewchuk, "Adaptive Precision Floating-Point Arithmetic and Fast Robust
// Geometric Predicates". The terms go from the smallest to the largest, none of them is zero, and
// they're what he calls strongly nonoverlapping. So the largest term outweighs all the others, and
// gives the sign.

import ../determinant { Arithmetic }
import ./error_free { two_product, two_sum }
import ../weighing { Weight }

// Many differences need no more than one float, and then nothing is allocated.
pub type Expansion { smaller: List<F64> = [], largest: F64 }

// Whether expansions stay exact on coordinates like this one, in a formula that multiplies `degree`
// differences together. A float's last bit is at least 2^-52 of its first, so no bit of a product
// is then under 2^-1020. At the other end, 2^1000 leaves room for the differences and the sums.
pub inline fn is_in_range(x: F64, degree: Int) -> Bool {
  (low, high) = (F64(1.0).ldexp(52 - 1020 / degree), F64(1.0).ldexp(1000 / degree))
  ((x == 0.0) | (low <= x.abs())) & (x.abs() <= high)
}

// The same for a weight, which stands for two differences that are multiplied together. A radius is
// a length, as a coordinate is.
pub inline fn is_weight_in_range<W: Weight>(weight: W, degree: Int) -> Bool {
  x = weight.float()
  if W.is_radius { return is_in_range(x, degree) }

  (low, high) = (F64(1.0).ldexp(52 - 2 * (1020 / degree)), F64(1.0).ldexp(2 * (1000 / degree)))
  ((x == 0.0) | (low <= x.abs())) & (x.abs() <= high)
}

pub inline fn Expansion.difference(a: F64, b: F64) -> Expansion { from_pair(two_sum(a, -b)) }

pub inline fn Expansion.leading_term(self) -> F64 { @largest }

inline fn from_pair(pair: (F64, F64)) -> Expansion {
  (largest, error) = pair
  if error == 0.0 { Expansion { largest } } else { Expansion { smaller: [error], largest } }
}

pub Expansion is Arithmetic {
  inline fn plus(self, other: Expansion) -> Expansion { sum(self, other, 1.0) }

  inline fn minus(self, other: Expansion) -> Expansion { sum(self, other, -1.0) }

  inline fn times(self, other: Expansion) -> Expansion {
    if @is_single() and other.is_single() { return from_pair(two_product(@largest, other.largest)) }
    if @smaller.size < other.smaller.size { product(other, self) } else { product(self, other) }
  }

  inline fn less_weight(self, weight: F64, other: F64) -> Expansion {
    @minus(Expansion.difference(weight, other))
  }

  inline fn less_square(self, radius: F64, other: F64) -> Expansion {
    @minus(Expansion.difference(radius, other).times(Expansion.difference(radius, -other)))
  }
}

inline fn Expansion.is_single(self) -> Bool { @smaller.is_empty() }

inline fn Expansion.size(self) -> Int { @smaller.size + 1 }

inline fn Expansion.term(self, at: Int) -> F64 { @smaller.get(at) else @largest }

// `direction` is 1 to add b, and -1 to subtract it.
inline fn sum(a: Expansion, b: Expansion, direction: F64) -> Expansion {
  if a.is_single() and b.is_single() { return from_pair(two_sum(a.largest, direction * b.largest)) }
  merged_sum(a, b, direction)
}

// Shewchuk's Fast-Expansion-Sum, which takes the terms of both in order of size.
fn merged_sum(a: Expansion, b: Expansion, direction: F64) -> Expansion {
  var total = with_room(a.size() + b.size()), i = 0, j = 0
  while i < a.size() or j < b.size() {
    if j == b.size() or (i < a.size() and a.term(i).abs() < b.term(j).abs()) {
      total.absorb(a.term(i))
      i += 1
    } else {
      total.absorb(direction * b.term(j))
      j += 1
    }
  }

  total.finish()
  total
}

fn product(long: Expansion, short: Expansion) -> Expansion {
  if short.largest == 0.0 { return Expansion { largest: 0.0 } }
  var total = scaled(long, short.term(0))
  for at in 1..short.size() { total = merged_sum(total, scaled(long, short.term(at)), 1.0) }
  total
}

// Shewchuk's Scale-Expansion.
fn scaled(a: Expansion, factor: F64) -> Expansion {
  var total = with_room(2 * a.size())
  for at in 0..a.size() {
    (high, low) = two_product(a.term(at), factor)
    total.absorb(low)
    total.absorb(high)
  }

  total.finish()
  total
}

inline fn with_room(size: Int) -> Expansion {
  var empty = Expansion { largest: 0.0 }
  empty.smaller.reserve(size)
  empty
}

// Adds to the largest term, and keeps what's rounded off as a term of its own.
inline fn Expansion.absorb(edit self, x: F64) {
  (largest, error) = two_sum(@largest, x)
  @largest = largest
  if error != 0.0 { @smaller.push(error) }
}

// The largest terms may have canceled, and then the next one takes their place.
inline fn Expansion.finish(edit self) {
  if @largest == 0.0 and @smaller.pop() is some(next) { @largest = next }
}
