import random { Rng }
import ./predicates { Answer }
import ./tests/calls { Call, Given, ask_with_radii, with_radii, with_weights, without_weights }
import ./tests/kinds { Kind, Rule, check_rule, weighted }
import ./tests/samples { Shape, array_of }

fn check_stages<d, n, m, W: Given>(call: Call<d, n, m, W>) {
  tested claim is_right_for(call.points, call.weights())

  // Optimized code, JavaScript and Wasm run no claims, so this is what checks them on these points.
  if call.points.all(point => point.all(x => x.is_finite()))
      and call.floats.all(x => x.is_finite()) {
    expect (call, call.ask().sign) == (call, call.exact_sign())
  }
}

type OnSamples {}

OnSamples is Rule {
  fn check<d, n, m, W: Given>(self, edit rng: Rng) {
    for shape in Shape.all { check_stages(samples.draw_call<d, n, m, W>(edit rng, shape)) }
  }
}

test "each stage that uses floats is right, even where an earlier one would have answered" (
  seed: u64,
) {
  check_rule(OnSamples {}, Kind.all, seed)
}

// A nudge of the right size puts a tie just inside or outside a stage's bound.
type OnNudges {}

OnNudges is Rule {
  fn check<d, n, m, W: Given>(self, edit rng: Rng) {
    near_ties = List.filled_by(5, _ => [Shape.rounded, Shape.tied, Shape.lattice][rng.below(3)])
    for shape in near_ties + Shape.all {
      var call = samples.draw_call<d, n, m, W>(edit rng, shape)
      (i, axis) = (rng.below(n), rng.below(d))
      largest = call.points.map(point => point[axis].abs()).max() else 0.0
      call.points[i][axis] -= largest.ldexp(-rng.between(36, 110))
      check_stages(call)
    }
  }
}

test "each is right about a tie that's nudged by any amount" (seed: u64) {
  check_rule(OnNudges {}, Kind.all, seed)
}

// Random scales seldom land on the few where a guard against underflow or overflow is all that
// stands between a miss and a tie. In these, the determinant is in the products' very last bits.
test "each is right about the nearest misses, at every scale" {
  start = -1020 + 255 * each(0..8)
  for power in start..start + 255 {
    x = F64(1.0).ldexp(power)
    (over, under) = (x * (1.0 + F64.epsilon()), x * (1.0 - F64.epsilon()))
    check_stages(without_weights([[0.0, 0.0], [over, x], [x, under]]))
    check_stages(without_weights([[0.0, 0.0, 0.0], [over, x, 0.0], [x, under, 0.0], [x, x, over]]))
    check_stages(without_weights([[x, 0.0], [0.0, x], [-x, 0.0], [x.ldexp(-52), -x]]))
    check_stages(without_weights([
      [x, 0.0, 0.0],
      [0.0, x, 0.0],
      [-x, 0.0, 0.0],
      [0.0, 0.0, x],
      [x.ldexp(-52), 0.0, -x],
    ]))
    check_stages(with_weights([[x, 0.0], [x.ldexp(-52), -x], [0.0, 0.0]], [0.0, 0.0]))
    check_stages(with_weights([[over, under, x], [x, x, x], [0.0, 0.0, 0.0]], [0.0, 0.0]))
  }
}

// The points tie, so the determinant is the weight's last bit times a small cell's size.
test "each is right about the slightest weights, at every scale" {
  start = each(-1074, -550, -26, 498)
  for power in start..start + 524 by 3 {
    weight = F64(1.0).ldexp(power)
    over = weight.nextafter(F64.infinity())
    for x in [F64(1.0).ldexp(-152), 0.1, F64(1.0).ldexp(199), weight.sqrt()] {
      check_stages(with_weights([[x, 0.0], [0.0, x], [x, x]], [weight, over]))
      check_stages(with_weights([[0.0, 0.0], [x, 0.0], [x, x], [0.0, x]], [0.0, weight, over, 0.0]))
      check_stages(
        with_weights(
          [[0.0, 0.0, 0.0], [x, 0.0, 0.0], [0.0, x, 0.0], [0.0, 0.0, x], [x, x, 0.0]],
          [0.0, weight, 0.0, 0.0, over],
        )
      )
    }
  }
}

// If what's supposed were false of any points at all, the proofs that suppose it would say nothing.
type OnSpoiledSamples {}

OnSpoiledSamples is Rule {
  fn check<d, n, m, W: Given>(self, edit rng: Rng) {
    for shape in Shape.all {
      var call = samples.draw_call<d, n, m, W>(edit rng, shape)
      bad = [F64.nan(), F64.infinity(), F64.max_value()][rng.below(3)]
      for _ in 0..rng.between(1, 5) {
        if m > 0 and rng.chance(0.5) {
          call.floats[rng.below(m)] = bad.copysign(rng.normal())
        } else {
          call.points[rng.below(n)][rng.below(d)] = bad.copysign(rng.normal())
        }
      }

      check_stages(call)
    }
  }
}

test "each is right or silent about NaNs, infinities and the largest floats" (seed: u64) {
  check_rule(OnSpoiledSamples {}, Kind.all, seed)
}

// The points tie, and so do the radii but for the square of their last bit, as 0² + 3² - 1² - 2²
// isn't zero. In the nearer test, it's the last bit itself that decides.
test "each is right about a radius's last bit, at every scale" {
  start = each(-1074, -550, -26, 498)
  for power in start..start + 524 by 3 {
    r = List.filled_by(4, steps => (1.0 + F64(steps) * F64.epsilon()).ldexp(power))
    for x in [F64(1.0).ldexp(-152), 0.1, F64(1.0).ldexp(199), r[0]] {
      check_stages(with_radii([[x, 0.0], [0.0, x], [x, x]], [r[0], r[1]]))
      check_stages(with_radii([[0.0, 0.0], [x, 0.0], [x, x], [0.0, x]], [r[0], r[1], r[3], r[2]]))
      check_stages(
        with_radii(
          [[0.0, 0.0, 0.0], [x, 0.0, 0.0], [0.0, x, 0.0], [0.0, 0.0, x], [x, x, 0.0]],
          [r[0], r[1], r[2], r[0], r[3]],
        )
      )
    }
  }
}

test "each is right about a tiny circle whose points have huge radii" {
  (a, b, c, d) = ([0.0, 0.0], [4e-50, 0.0], [0.0, 4e-50], [1e-50, 1e-50])
  (equal, unequal) = ([1e300; 4], [1e300, 1e300, 1e300, 9e299])
  expect ask_with_radii([a, b, c, d], equal) == Answer { sign: 1, stage: :plain }
  expect ask_with_radii([b, a, c, d], equal) == Answer { sign: -1, stage: :plain }
  expect ask_with_radii([a, b, c, d], unequal) == Answer { sign: -1, stage: :big_integer }
  check_stages(with_radii([a, b, c, d], equal))
  check_stages(with_radii([b, a, c, d], equal))
  check_stages(with_radii([a, b, c, d], unequal))
}

test "each is right about a tiny sphere whose points have huge radii" {
  x = 1e-45
  points: [[F64; 3]; 5] = [[0, 0, 0], [4.0 * x, 0, 0], [0, 4.0 * x, 0], [0, 0, 4.0 * x], [x, x, x]]
  expect ask_with_radii(points, [1e305; 5]) == Answer { sign: 1, stage: :plain }
  check_stages(with_radii(points, [1e305; 5]))
}

// The coordinates are scaled by 2^power. The weights or radii are all `size`, or all but one, or
// are different fractions of it.
type OnEdges { power: Int, size: F64 }

OnEdges is Rule {
  fn check<d, n, m, W: Given>(self, edit rng: Rng) {
    for shape in [Shape.grid, Shape.all[rng.below(Shape.all.size)]] {
      drawn = samples.draw<d, d + 2>(edit rng, shape)
      largest = F64.max_value()
      points: [[F64; d]; n] =
        array_of(i => array_of(axis => drawn[i][axis].ldexp(@power).clamp(-largest, largest)))
      var one_differs = [@size; m]
      one_differs[rng.below(m)] = [0.0, @size.nextafter(0.0), @size / 2.0][rng.below(3)]
      for floats in [[@size; m], one_differs, array_of<m, F64>(_ => @size * rng.float())] {
        check_stages(Call<d, n, m, W> { points, floats })
      }
    }
  }
}

// Samples seldom pair one extreme with another. These powers of two are at the ends of the floats'
// range, and just inside or outside each end of each test's range of expansions.
const edge_powers = [
  -1074, -1000, -970, -960, -464, -452, -360, -350, -208, -198, -156, -146, 0,
  196, 202, 246, 252, 396, 402, 496, 502, 996, 1002, 1023,
]

test "each is right about weights and radii of any size, on coordinates of any other" {
  set_time_limit(20m)  // It takes seconds natively, but minutes as JavaScript.

  (power, size_power) = (each(edge_powers), each(edge_powers))
  var rng = random.new(u64.wrap(4096 * power + size_power))
  size = (1.0 + rng.float()).ldexp(size_power)
  check_rule(OnEdges { power, size }, weighted, rng.next())
}
