// Compensated arithmetic that takes half the operations, and settles all but the nearest ties.
//
// Each sum of products starts from an anchor, which is a float at least four times the sum's
// magnitude (Rump, Ogita and Oishi, "Accurate Floating-Point Summation"). The running total stays
// so near the anchor that subtracting one total from another is exact, and so a fused multiply-add
// gives what was rounded off each product.
//
// Write u for roundoff. Each product then leaves at most 5·u times the sum's magnitude to the
// correction, and no correction comes to 32·u times its own. What's lost in adding those up and in
// leaving out their products is under 2^12·u² times the determinant's magnitude.

import ../determinant { degree }
import ../sizes { plane_points, sphere_points }
import ./error_free { two_sum }
import ./estimate { Estimate, roundoff }
import ./rough { Rough }

// `magnitude` is the same as an Estimate's, to the last bit.
pub type Anchored { value: F64, correction: F64, pub readonly magnitude: F64 }

// This is for a circle, a plane or a sphere. Each lane has one term of the determinant.
pub inline fn Anchored.determinant<d, n>(points: [[F64; d]; n], rough: Rough<d, n>) -> Anchored {
  (x, y, z) = (offsets(points, 0), offsets(points, 1), offsets(points, d - 1))

  // With the same anchor in each lane, their values add up exactly.
  anchor = rough.bound() / roundoff
  var terms = Lanes {}
  for k in 0..4 {
    (a, b, c) = determinant.others(k)
    (factor, minor) = if d == 2 {
      (sum_of_2(x.get(k), x.get(k), y.get(k), y.get(k)), area(x, y, b, a))
    } else if n == plane_points {
      (z.get(k), area(x, y, a, b))
    } else {
      lift = sum_of_3(x.get(k), x.get(k), y.get(k), y.get(k), z.get(k), z.get(k))
      (bc, ac, ab) = (area(x, y, b, c), area(x, y, a, c), area(x, y, a, b))
      (lift, sum_of_3(z.get(a), bc, z.get(b).negated(), ac, z.get(c), ab))
    }

    terms.set(
      k,
      Total.of_product(factor, minor, anchor).finish(anchor, factor.magnitude * minor.magnitude),
    )
  }

  first = terms.get(0).plus(terms.get(1).negated())
  first.plus(
    if n == sphere_points { terms.get(2).plus(terms.get(3).negated()) } else { terms.get(2) }
  )
}

pub inline fn Anchored.corrected(self) -> F64 { @value + @correction }

// The rough bound is at least 9·u times the magnitude, so this is over 2^20·u² times that. It
// covers the error here, and twice a Compensated's bound as well. So if this is certain, that would
// be too.
pub inline fn error_bound<d, n>(rough: Rough<d, n>) -> F64 {
  rough.bound() * (131_072.0 * roundoff)
}

// Whether the exact result is sure to have the sign of `corrected`, which then isn't zero.
pub inline fn Anchored.is_certain<d, n>(self, rough: Rough<d, n>) -> Bool {
  claim if result { rough.is_bounded() }

  @corrected().abs() > error_bound(rough)
}

inline fn offsets<d, n>(points: [[F64; d]; n], axis: Int) -> Lanes {
  (to, from) = (determinant.column(points, axis), points[0][axis])
  var lanes = Lanes {}
  for k in 0..4 {
    (value, correction) = two_sum(to[k], -from)
    magnitude = Estimate.difference(to[k], from, degree(d, n)).magnitude
    lanes.set(k, Anchored { value, correction, magnitude })
  }

  lanes
}

inline fn area(x: Lanes, y: Lanes, a: Int, b: Int) -> Anchored {
  sum_of_2(x.get(a), y.get(b), y.get(a).negated(), x.get(b))
}

// a·b + c·d
inline fn sum_of_2(a: Anchored, b: Anchored, c: Anchored, d: Anchored) -> Anchored {
  magnitude = a.magnitude * b.magnitude + c.magnitude * d.magnitude
  anchor = 4.0 * magnitude
  Total.of_product(a, b, anchor).add_product(c, d).finish(anchor, magnitude)
}

// a·b + c·d + e·f
inline fn sum_of_3(
  a: Anchored,
  b: Anchored,
  c: Anchored,
  d: Anchored,
  e: Anchored,
  f: Anchored,
) -> Anchored {
  magnitude = a.magnitude * b.magnitude + c.magnitude * d.magnitude + e.magnitude * f.magnitude
  anchor = 4.0 * magnitude
  Total.of_product(a, b, anchor).add_product(c, d).add_product(e, f).finish(anchor, magnitude)
}

// A running total, which includes the anchor.
type Total { value: F64, correction: F64 }

inline fn Total.of_product(a: Anchored, b: Anchored, anchor: F64) -> Total {
  value = a.value.mul_add(b.value, anchor)
  rounded_off = a.value.mul_add(b.value, anchor - value)
  Total {
    value,
    correction: a.value.mul_add(b.correction, a.correction.mul_add(b.value, rounded_off)),
  }
}

inline fn Total.add_product(self, a: Anchored, b: Anchored) -> Total {
  next = Total.of_product(a, b, @value)
  Total { value: next.value, correction: @correction + next.correction }
}

inline fn Total.finish(self, anchor: F64, magnitude: F64) -> Anchored {
  Anchored { value: @value - anchor, correction: @correction, magnitude }
}

inline fn Anchored.negated(self) -> Anchored {
  Anchored { ..self, value: -@value, correction: -@correction }
}

// The two have to have had the same anchor.
inline fn Anchored.plus(self, other: Anchored) -> Anchored {
  Anchored {
    value: @value + other.value,
    correction: @correction + other.correction,
    magnitude: @magnitude + other.magnitude,
  }
}

// Four numbers, with each field in a vector.
type Lanes {
  values: [F64; 4] = [0.0; 4],
  corrections: [F64; 4] = [0.0; 4],
  magnitudes: [F64; 4] = [0.0; 4],
}

inline fn Lanes.get(self, k: Int) -> Anchored {
  Anchored { value: @values[k], correction: @corrections[k], magnitude: @magnitudes[k] }
}

inline fn Lanes.set(edit self, k: Int, number: Anchored) {
  (@values[k], @corrections[k], @magnitudes[k]) =
    (number.value, number.correction, number.magnitude)
}
