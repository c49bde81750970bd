import random { Rng }
import ./predicates { Answer }
import ./tests/calls { ask, ask_with_radii, no_weights }
import ./tests/model
import ./tests/samples { Shape, array_of }
import ./weighing { sizes_of }

fn check<d, n, m>(points: [[F64; d]; n], weights: [F64; m] = no_weights) {
  tested claim is_right_for(points, weights)

  // Optimized code, JavaScript and Wasm run no claims, so this is what checks them on these points.
  if points.all(point => point.all(x => x.is_finite())) and weights.all(x => x.is_finite()) {
    expect (points, weights, ask(points, none, weights).sign)
      == (points, weights, model.sign(points, weights))
  }
}

fn check_samples<d, n, m>(edit rng: Rng, shape: Shape) {
  (points, weights) = samples.draw_weighted<d, n, m>(edit rng, shape)
  check(points, weights)
}

test "each stage that uses floats is right, even where an earlier one would have answered" (
  seed: u64,
) {
  var rng = random.new(seed)
  for shape in Shape.all {
    check_samples<2, 3, 0>(edit rng, shape)
    check_samples<3, 4, 0>(edit rng, shape)
    check_samples<2, 4, 0>(edit rng, shape)
    check_samples<3, 5, 0>(edit rng, shape)
    check_samples<2, 4, 4>(edit rng, shape)
    check_samples<3, 5, 5>(edit rng, shape)
    check_samples<2, 3, 2>(edit rng, shape)
    check_samples<3, 3, 2>(edit rng, shape)
  }
}

// A nudge of the right size puts a tie just inside or outside a stage's bound.
fn check_nudged<d, n, m>(edit rng: Rng) {
  shape = [Shape.rounded, Shape.tied, Shape.lattice][rng.below(3)]
  (drawn, weights) = samples.draw_weighted<d, n, m>(edit rng, shape)
  var points = copy drawn
  (i, axis) = (rng.below(n), rng.below(d))
  largest = points.map(point => point[axis].abs()).max() else 0.0
  points[i][axis] -= largest.ldexp(-rng.between(36, 110))
  check(points, weights)
}

test "each is right about a tie that's nudged by any amount" (seed: u64) {
  var rng = random.new(seed)
  for _ in 0..5 {
    check_nudged<2, 3, 0>(edit rng)
    check_nudged<3, 4, 0>(edit rng)
    check_nudged<2, 4, 0>(edit rng)
    check_nudged<3, 5, 0>(edit rng)
    check_nudged<2, 4, 4>(edit rng)
    check_nudged<3, 5, 5>(edit rng)
    check_nudged<2, 3, 2>(edit rng)
    check_nudged<3, 3, 2>(edit rng)
  }
}

// Random scales seldom land on the few where a guard against underflow or overflow is all that
// stands between a miss and a tie. In these, the determinant is in the products' very last bits.
test "each is right about the nearest misses, at every scale" {
  start = -1020 + 255 * each(0..8)
  for power in start..start + 255 {
    x = F64(1.0).ldexp(power)
    (over, under) = (x * (1.0 + F64.epsilon()), x * (1.0 - F64.epsilon()))
    check([[0.0, 0.0], [over, x], [x, under]])
    check([[0.0, 0.0, 0.0], [over, x, 0.0], [x, under, 0.0], [x, x, over]])
    check([[x, 0.0], [0.0, x], [-x, 0.0], [x.ldexp(-52), -x]])
    check([[x, 0.0, 0.0], [0.0, x, 0.0], [-x, 0.0, 0.0], [0.0, 0.0, x], [x.ldexp(-52), 0.0, -x]])
    check([[x, 0.0], [x.ldexp(-52), -x], [0.0, 0.0]], [0.0, 0.0])
    check([[over, under, x], [x, x, x], [0.0, 0.0, 0.0]], [0.0, 0.0])
  }
}

// The points tie, so the determinant is the weight's last bit times a small cell's size.
test "each is right about the slightest weights, at every scale" {
  start = each(-1074, -550, -26, 498)
  for power in start..start + 524 by 3 {
    weight = F64(1.0).ldexp(power)
    over = weight.nextafter(F64.infinity())
    for x in [F64(1.0).ldexp(-152), 0.1, F64(1.0).ldexp(199), weight.sqrt()] {
      check([[x, 0.0], [0.0, x], [x, x]], [weight, over])
      check([[0.0, 0.0], [x, 0.0], [x, x], [0.0, x]], [0.0, weight, over, 0.0])
      check(
        [[0.0, 0.0, 0.0], [x, 0.0, 0.0], [0.0, x, 0.0], [0.0, 0.0, x], [x, x, 0.0]],
        [0.0, weight, 0.0, 0.0, over],
      )
    }
  }
}

// If what's supposed were false of any points at all, the proofs that suppose it would say nothing.
fn check_spoiled<d, n, m>(edit rng: Rng, shape: Shape, bad: F64) {
  var points = samples.draw_at_any_scale<d, n>(edit rng, shape)
  var weights = samples.weights_for<d, n, m>(points, edit rng)
  for _ in 0..rng.between(1, 5) {
    if m > 0 and rng.chance(0.5) {
      weights[rng.below(m)] = bad.copysign(rng.normal())
    } else {
      points[rng.below(n)][rng.below(d)] = bad.copysign(rng.normal())
    }
  }

  check(points, weights)
}

test "each is right or silent about NaNs, infinities and the largest floats" (
  seed: u64,
  shape: Shape,
) {
  var rng = random.new(seed)
  for bad in [F64.nan(), F64.infinity(), F64.max_value()] {
    check_spoiled<2, 3, 0>(edit rng, shape, bad)
    check_spoiled<3, 4, 0>(edit rng, shape, bad)
    check_spoiled<2, 4, 0>(edit rng, shape, bad)
    check_spoiled<3, 5, 0>(edit rng, shape, bad)
    check_spoiled<2, 4, 4>(edit rng, shape, bad)
    check_spoiled<3, 5, 5>(edit rng, shape, bad)
    check_spoiled<2, 3, 2>(edit rng, shape, bad)
    check_spoiled<3, 3, 2>(edit rng, shape, bad)
  }
}

fn check_radii<d, n, m>(points: [[F64; d]; n], radii: [F64; m]) {
  tested claim is_right_for(points, sizes_of(radii))

  if points.all(point => point.all(x => x.is_finite())) and radii.all(x => x.is_finite()) {
    expect (points, radii, ask_with_radii(points, radii).sign)
      == (points, radii, model.sign(points, radii: radii))
  }
}

fn check_changed_radii<d, n, m>(edit rng: Rng, shape: Shape) {
  (points, radii) = samples.draw_with_radii<d, n, m>(edit rng, shape)
  check_radii(points, radii)

  var moved = copy points, spoiled = copy radii
  (i, axis) = (rng.below(n), rng.below(d))
  largest = points.map(point => point[axis].abs()).max() else 0.0
  moved[i][axis] -= largest.ldexp(-rng.between(36, 110))
  check_radii(moved, radii)

  bad = [F64.nan(), F64.infinity(), F64.max_value()][rng.below(3)]
  for _ in 0..rng.between(1, m) { spoiled[rng.below(m)] = bad }
  moved[i][axis] = bad
  if rng.chance(0.5) { check_radii(points, spoiled) } else { check_radii(moved, radii) }
}

test "each is right with radii, on samples that are also nudged and spoiled" (seed: u64) {
  var rng = random.new(seed)
  for shape in Shape.all {
    check_changed_radii<2, 4, 4>(edit rng, shape)
    check_changed_radii<3, 5, 5>(edit rng, shape)
    check_changed_radii<2, 3, 2>(edit rng, shape)
    check_changed_radii<3, 3, 2>(edit rng, shape)
  }
}

// The points tie, and so do the radii but for the square of their last bit, as 0² + 3² - 1² - 2²
// isn't zero. In the nearer test, it's the last bit itself that decides.
test "each is right about a radius's last bit, at every scale" {
  start = each(-1074, -550, -26, 498)
  for power in start..start + 524 by 3 {
    r = List.filled_by(4, steps => (1.0 + F64(steps) * F64.epsilon()).ldexp(power))
    for x in [F64(1.0).ldexp(-152), 0.1, F64(1.0).ldexp(199), r[0]] {
      check_radii([[x, 0.0], [0.0, x], [x, x]], [r[0], r[1]])
      check_radii([[0.0, 0.0], [x, 0.0], [x, x], [0.0, x]], [r[0], r[1], r[3], r[2]])
      check_radii(
        [[0.0, 0.0, 0.0], [x, 0.0, 0.0], [0.0, x, 0.0], [0.0, 0.0, x], [x, x, 0.0]],
        [r[0], r[1], r[2], r[0], r[3]],
      )
    }
  }
}

test "each is right about a tiny circle whose points have huge radii" {
  (a, b, c, d) = ([0.0, 0.0], [4e-50, 0.0], [0.0, 4e-50], [1e-50, 1e-50])
  (equal, unequal) = ([1e300; 4], [1e300, 1e300, 1e300, 9e299])
  expect ask_with_radii([a, b, c, d], equal) == Answer { sign: 1, stage: :plain }
  expect ask_with_radii([b, a, c, d], equal) == Answer { sign: -1, stage: :plain }
  expect ask_with_radii([a, b, c, d], unequal) == Answer { sign: -1, stage: :big_integer }
  check_radii([a, b, c, d], equal)
  check_radii([b, a, c, d], equal)
  check_radii([a, b, c, d], unequal)
}

test "each is right about a tiny sphere whose points have huge radii" {
  x = 1e-45
  points: [[F64; 3]; 5] = [[0, 0, 0], [4.0 * x, 0, 0], [0, 4.0 * x, 0], [0, 0, 4.0 * x], [x, x, x]]
  expect ask_with_radii(points, [1e305; 5]) == Answer { sign: 1, stage: :plain }
  check_radii(points, [1e305; 5])
}

// The floats are equal, or equal but for one, or all different. Each set is tried both as weights
// and as radii.
fn check_sizes<d, n, m>(edit rng: Rng, shape: Shape, power: Int, size: F64) {
  drawn = samples.draw<d, d + 2>(edit rng, shape)
  largest = F64.max_value()
  points: [[F64; d]; n] =
    array_of(i => array_of(axis => drawn[i][axis].ldexp(power).clamp(-largest, largest)))
  var one_differs = [size; m]
  one_differs[rng.below(m)] = [0.0, size.nextafter(0.0), size / 2.0][rng.below(3)]
  for floats in [[size; m], one_differs, array_of<m, F64>(_ => size * rng.float())] {
    check(points, floats)
    check_radii(points, floats)
  }
}

// Samples seldom pair one extreme with another. These powers of two are at the ends of the floats'
// range, and just inside or outside each end of each test's range of expansions.
const edge_powers = [
  -1074, -1000, -970, -960, -464, -452, -360, -350, -208, -198, -156, -146, 0,
  196, 202, 246, 252, 396, 402, 496, 502, 996, 1002, 1023,
]

test "each is right about weights and radii of any size, on coordinates of any other" {
  set_time_limit(20m)  // It takes seconds natively, but minutes as JavaScript.

  (power, size_power) = (each(edge_powers), each(edge_powers))
  var rng = random.new(u64.wrap(4096 * power + size_power))
  size = (1.0 + rng.float()).ldexp(size_power)
  for shape in [Shape.grid, Shape.all[rng.below(Shape.all.size)]] {
    check_sizes<2, 4, 4>(edit rng, shape, power, size)
    check_sizes<3, 5, 5>(edit rng, shape, power, size)
    check_sizes<2, 3, 2>(edit rng, shape, power, size)
    check_sizes<3, 3, 2>(edit rng, shape, power, size)
  }
}
