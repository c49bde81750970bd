import random { Rng }
import ../determinant { degree, no_weights }
import ../tests/model
import ../tests/samples { Shape, array_of }
import ../weighing { sizes_of }
import ./expansion

fn sign_of(x: F64) -> Int { Int(x > 0.0) - Int(x < 0.0) }

fn check_sign<d, n, m>(points: [[F64; d]; n], weights: [F64; m] = no_weights) {
  if points.all(point => point.all(x => expansion.is_in_range(x, degree(d, n))))
      and weights.all(x => expansion.is_weight_in_range(x, degree(d, n)))
      and determinant_sign(points, weights) is some(found) {
    expect (points, weights, sign_of(found)) == (points, weights, model.sign(points, weights))
  }
}

fn check_weighted<d, n, m>(edit rng: Rng, shape: Shape) {
  (points, weights) = samples.draw_weighted<d, n, m>(edit rng, shape)
  check_sign(points, weights)
}

test "the sign is the exact one, if the differences fit" (seed: u64) {
  var rng = random.new(seed)
  for shape in Shape.all {
    check_sign(samples.draw_at_any_scale<2, 3>(edit rng, shape))
    check_sign(samples.draw_at_any_scale<3, 4>(edit rng, shape))
    check_sign(samples.draw_at_any_scale<2, 4>(edit rng, shape))
    check_sign(samples.draw_at_any_scale<3, 5>(edit rng, shape))
    check_weighted<2, 4, 4>(edit rng, shape)
    check_weighted<3, 5, 5>(edit rng, shape)
    check_weighted<2, 3, 2>(edit rng, shape)
    check_weighted<3, 3, 2>(edit rng, shape)
  }
}

// Each digit of each difference is nearly as large as it can be, and one point is a copy of
// another, or the nearest thing to one. So every digit of the result has to be right.
fn check_full_digits<d, n>(edit rng: Rng) {
  var points: [[F64; d]; n] = array_of(_ => array_of(_ => {
    high = ((1 << 21) - 1 - rng.below(3)) * (1 << 22) + (1 << 21) - 1 - rng.below(3)
    (F64(high) * base + base / 2.0 - 4096.0).copysign(rng.normal())
  }))

  points[0] = array_of(_ => F64(rng.between(-2047, 2047)))
  copied = rng.between(1, n - 1)
  points[copied] = points[0]
  points[copied][rng.below(d)] += F64(rng.between(-1, 1))
  if rng.chance(0.5) { points[copied] = points[copied % (n - 1) + 1] }
  expect (points, determinant_sign(points, no_weights).map(sign_of)) == (points, model.sign(points))
}

test "differences of 65 bits fit, and are exact" (seed: u64) {
  var rng = random.new(seed)
  check_full_digits<2, 3>(edit rng)
  check_full_digits<3, 4>(edit rng)
  check_full_digits<2, 4>(edit rng)
  check_full_digits<3, 5>(edit rng)
}

test "a 66th bit doesn't fit, whether or not subtracting rounds it off" {
  (fits, too_small) = (F64(1.0).ldexp(-64), F64(1.0).ldexp(-65))
  expect determinant_sign([[0.0, 0.0], [1.5, 0.0], [1.5, fits]], no_weights).map(sign_of) == 1
  expect determinant_sign([[0.0, 0.0], [1.5, 0.0], [1.5, too_small]], no_weights) is none
  expect determinant_sign([[fits, 0.0], [1.5, 1.5], [0.5, 0.5]], no_weights).map(sign_of) == 1
  expect determinant_sign([[too_small, 0.0], [1.5, 1.5], [0.5, 0.5]], no_weights) is none
}

test "a largest difference that's a power of two may have been rounded up, so it gets a bit more" {
  (fits, too_small) = (F64(1.0).ldexp(-65), F64(1.0).ldexp(-66))
  expect determinant_sign([[fits, 0.0], [1.0, 1.0], [0.5, 0.5]], no_weights).map(sign_of) == 1
  expect determinant_sign([[0.0, 0.0], [1.0, 0.0], [1.0, fits]], no_weights).map(sign_of) == 1
  expect determinant_sign([[0.0, 0.0], [1.0, 0.0], [1.0, too_small]], no_weights) is none
}

fn check_each_place<d, n>() {
  for i in 1..n {
    for axis in 0..d {
      var points: [[F64; d]; n] = array_of(at => [1.5 * F64(min(at, 1)); d])
      points[i][axis] = F64(1.0).ldexp(-64)
      expect determinant_sign(points, no_weights) is not none
      points[i][axis] /= 2.0
      expect determinant_sign(points, no_weights) is none
    }
  }
}

test "a 66th bit is noticed in every point, along every axis" {
  check_each_place<2, 3>()
  check_each_place<3, 4>()
  check_each_place<2, 4>()
  check_each_place<3, 5>()
}

// The last point is a copy of another, so the sign is from their weights alone. Their differences
// from the first point's use every digit, and only differ in the very last bit, if at all.
fn check_full_weights<d, n>(edit rng: Rng) {
  var points: [[F64; d]; n] = array_of(_ => array_of(_ => (rng.float() - 0.5).ldexp(65).round()))
  var weights: [F64; n] = array_of(_ => (rng.float() - 0.5).ldexp(rng.between(0, 130)).round())
  copied = rng.below(n - 1)
  points[n - 1] = points[copied]
  weights[n - 1] = weights[copied] + F64(rng.between(-1, 1))
  expect (points, weights, determinant_sign(points, weights).map(sign_of))
    == (points, weights, model.sign(points, weights))
}

test "differences in weight of 130 bits fit, and are exact" (seed: u64) {
  var rng = random.new(seed)
  check_full_weights<2, 4>(edit rng)
  check_full_weights<3, 5>(edit rng)
}

fn check_each_weight<d, n>(others: F64) {
  points: [[F64; d]; n] = array_of(at => [1.5 * F64(min(at, 1)); d])
  for i in 0..n {
    var weights = [others; n]
    weights[i] = F64(1.0).ldexp(-128)
    expect determinant_sign(points, weights) is not none
    weights[i] /= 2.0
    expect determinant_sign(points, weights) is none
  }
}

test "a 131st bit is noticed in every weight, whether or not subtracting rounds it off" {
  others = each(0.0, 3.0)
  check_each_weight<2, 4>(others)
  check_each_weight<3, 5>(others)
}

// As with full weights, the sign is from the last bit of two copies' radii.
fn check_full_radii<d, n>(edit rng: Rng) {
  var points: [[F64; d]; n] = array_of(_ => array_of(_ => (rng.float() - 0.5).ldexp(65).round()))
  var radii: [F64; n] = array_of(_ => rng.float().ldexp(rng.between(40, 64)).round())
  copied = rng.below(n - 1)
  points[n - 1] = points[copied]
  radii[n - 1] = radii[copied] + F64(rng.between(-1, 1))
  expect (points, radii, determinant_sign(points, sizes_of(radii)).map(sign_of))
    == (points, radii, model.sign(points, radii: radii))
}

test "sums of radii of 65 bits fit, and are exact" (seed: u64) {
  var rng = random.new(seed)
  check_full_radii<2, 4>(edit rng)
  check_full_radii<3, 5>(edit rng)
}

fn check_each_radius<d, n>(others: F64) {
  points: [[F64; d]; n] = array_of(at => [1.5 * F64(min(at, 1)); d])
  for i in 0..n {
    var radii = [others; n]
    radii[i] = F64(1.0).ldexp(-64)
    expect determinant_sign(points, sizes_of(radii)) is not none
    radii[i] /= 2.0
    expect determinant_sign(points, sizes_of(radii)) is none
  }
}

test "a 66th bit is noticed in every radius, whether or not adding rounds it off" {
  others = each(0.0, 0.75)
  check_each_radius<2, 4>(others)
  check_each_radius<3, 5>(others)
}

// The two points are mirror images through a plane that the place is on, or is a last bit from. So
// every digit cancels, and the sign is from the last bits of the place and the weights or radii.
fn check_full_nearer<d>(edit rng: Rng) {
  var points: [[F64; d]; 3] = array_of(_ => array_of(_ => (rng.float() - 0.5).ldexp(65).round()))
  axis = rng.below(d)
  points[1] = points[0]
  points[0][axis] = (rng.float() - 0.5).ldexp(rng.between(0, 65)).round()
  (points[1][axis], points[2][axis]) = (-points[0][axis], F64(rng.between(-1, 1)))

  weight = (rng.float() - 0.5).ldexp(rng.between(0, 130)).round()
  weights = [weight, [weight, weight + 1.0, 4.0 * points[0][axis], 0.0][rng.below(4)]]
  expect (points, weights, determinant_sign(points, weights).map(sign_of))
    == (points, weights, model.sign(points, weights))

  radius = rng.float().ldexp(rng.between(0, 64)).round()
  radii = [radius, [radius + 1.0, 0.0][rng.below(2)]]
  expect (points, radii, determinant_sign(points, sizes_of(radii)).map(sign_of))
    == (points, radii, model.sign(points, radii: radii))
}

test "a nearer test's differences of 65 bits fit, and are exact" (seed: u64) {
  var rng = random.new(seed)
  check_full_nearer<2>(edit rng)
  check_full_nearer<3>(edit rng)
}

test "a nearer test's slightest weight is noticed, whether or not subtracting rounds it off" {
  (x, slight) = (F64(1.0).ldexp(499), F64(1.0).ldexp(-968))
  expect determinant_sign([[x, 0.0], [0.0, x], [x, x]], [slight, 0.0]) is none
  expect determinant_sign([[0.0, 0.0], [x, 0.0], [0.0, 0.0]], [slight, x * x]) is none
}
