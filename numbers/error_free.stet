// Operations that return a rounded result and its rounding error, which add up to the exact one.

// Knuth's algorithm. It's exact unless it overflows, and then the error is a NaN.
pub inline fn two_sum(a: F64, b: F64) -> (F64, F64) {
  sum = a + b
  from_b = sum - a
  (sum, (a - (sum - from_b)) + (b - from_b))
}

// It's exact unless it overflows, or the product has a bit that's worth less than 2^-1074.
pub inline fn two_product(a: F64, b: F64) -> (F64, F64) {
  product = a * b
  (product, a.mul_add(b, -product))
}
