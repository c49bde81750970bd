// A call allocates only where README.md says that it may.

import big { Integer }
import random { Rng }
import sim
import ../sizes { nearer_weights }
import ../predicates { Answer, Point2, Point3 }
import ./calls { Call, Given, broken, with_radii, with_weights, without_weights }
import ./kinds { Kind, Rule, check_rule }
import ./model { whole }
import ./samples { Shape, array_of }

// Asks with the numbers and without. Gives those two answers, and the bytes that they allocated.
fn measure<d, n, m, W: Given>(call: Call<d, n, m, W>, numbers: [Int; n]) -> (Answer, Answer, Int) {
  bytes = sim.bytes_allocated(() => { _ = (call.ask(numbers), call.ask()) })
  (call.ask(numbers), call.ask(), bytes)
}

// Each is a grid's spacing, and the coordinate that all of its points share.
const walls = [(1e-5, 0.0), (2.82e-10, 0.0), (1e25, 0.0), (0.1, 5_000_000.1)]

test "a plane test's tie on a wall allocates nothing, whatever the units and the origin" {
  (x, z) = each(walls)
  points: [Point3; 4] = [[0, 2.0 * x, z], [2.0 * x, 2.0 * x, z], [0, 0, z], [x, x, z]]
  expect measure(without_weights(points), [0, 1, 2, 3])
    == (broken(1), Answer { sign: 0, stage: :compensated }, 0)
}

test "a tie with radii on a wall allocates nothing, whatever the units and the origin" {
  (x, y) = each(walls)
  points: [Point3; 5] = [
    [x, y, 0],
    [2.0 * x, y, 2.0 * x],
    [2.0 * x, y, 0],
    [2.0 * x, y, x],
    [0, y, x],
  ]
  expect measure(with_radii(points, [0.0, 2.0 * x, 0.0, x, 2.0 * x]), [0, 1, 2, 3, 4])
    == (broken(1), Answer { sign: 0, stage: :compensated }, 0)
}

test "a nearer test's tie allocates nothing in units that make it round" {
  points: [Point2; 3] = [[0.1, 0.7], [0.7, 0.1], [0.3, 0.3]]
  expect measure(with_weights(points, [0.0, 0.0]), [1, 0, 2])
    == (broken(1), Answer { sign: 0, stage: :expansion }, 0)
}

test "a difference of 65 bits allocates nothing, even if it rounds up to a power of two" {
  least = F64(1.0).ldexp(-65)
  points: [Point2; 3] = [[least, least], [0.3, 0.3], [1, 1]]
  expect measure(without_weights(points), [1, 0, 2])
    == (broken(1), Answer { sign: 0, stage: :expansion }, 0)
}

// README.md's limit of 65 bits, in whole numbers.
fn fits<d>(points: [[F64; d]], weights: [F64], radii: [F64]) -> Bool {
  var lengths = List<Integer>(), squares = List<Integer>()
  has_unequal_radii = radii.any(radius => radius.abs() != radii[0].abs())
  for i in 0..points.size {
    for j in 0..i {
      for axis in 0..d {
        lengths.push(whole(points[i][axis]).sub(whole(points[j][axis])))
      }

      if i < weights.size {
        squares.push(whole(weights[i]).sub(whole(weights[j])).shl(1074))
      }

      if i < radii.size and has_unequal_radii {
        (r, s) = (whole(radii[i]), whole(radii[j]))
        lengths.append([r.add(s), r.sub(s)])
      }
    }
  }

  sizes = lengths.map(bit_count) + squares.map(square => bit_count(square).ceil_div(2))
  step = max((sizes.max() else 0) - 65, 0)
  lengths.all(length => length.shr(step).shl(step) == length)
    and squares.all(square => square.shr(2 * step).shl(2 * step) == square)
}

fn bit_count(x: Integer) -> Int { x.magnitude.bit_length() }

// As weights, the radii are squared and rounded, and keep their signs.
fn check_bytes<d, n, m, W: Given>(points: [[F64; d]; n], radii: [F64; m], edit rng: Rng) {
  var call = Call<d, n, m, W> { points, floats: radii }
  if not W.is_radius {
    for edit weight in call.floats { weight *= weight.abs() }
  }

  (numbered, unnumbered, bytes) = measure(call, samples.distinct_numbers<n>(edit rng))
  if unnumbered.stage == :big_integer { return }
  if fits(points, call.weights_given(), call.radii_given())
      or numbered.stage is :plain | :compensated {
    expect bytes == 0
  }
}

// A few neighbors on a grid, in any units and at any origin. They're often on a wall or a line, or
// all at one place.
type OnGrids {}

OnGrids is Rule {
  fn check<d, n, m, W: Given>(self, edit rng: Rng) {
    for _ in 0..10 {
      spacing = [1.0, 0.1, 1.0 + rng.float()][rng.below(3)].ldexp(rng.between(-146, 190))
      var points = [[0.0; d]; n]
      for axis in 0..d {
        far = rng.float().ldexp(rng.between(-140, 190))
        origin = [0.0, -spacing, 5e7 * spacing * rng.float(), far, -far][rng.below(5)]
        width = rng.between(1, 3)
        for edit point in points { point[axis] = origin + spacing * F64(rng.below(width)) }
      }

      radii: [F64; m] = array_of(_ => spacing * F64(rng.between(-1, 2)))
      check_bytes<d, n, m, W>(points, radii, edit rng)
    }
  }
}

test "a call on a grid allocates only where it may, in any units and at any origin" (seed: u64) {
  check_rule(OnGrids {}, Kind.all, seed)
}

// A nearer test's points are on a circle or a sphere, and its place is often their center.
fn draw<d, n, m>(edit rng: Rng, shape: Shape) -> [[F64; d]; n] {
  if m != nearer_weights { return samples.draw(edit rng, shape) }
  round = samples.draw<d, d + 2>(edit rng, shape)
  array_of(i => if i < 2 { round[i] } else { [0.0; d] })
}

// These have coordinates of mixed sizes, on both sides of the limit. Some are put on a wall.
type OnSamples {}

OnSamples is Rule {
  fn check<d, n, m, W: Given>(self, edit rng: Rng) {
    for shape in Shape.all {
      drawn = draw<d, n, m>(edit rng, shape)
      (power, wall, level) =
        (rng.between(-60, 140), rng.below(2 * d), rng.float().ldexp(rng.below(60)))
      points: [[F64; d]; n] = array_of(i => array_of(axis => if axis == wall {
        level
      } else {
        drawn[i][axis].ldexp(power)
      }))

      if points.any(point => point.any(x => not (x * x).is_finite())) { continue }

      axis = rng.below(d)
      check_bytes<d, n, m, W>(points, array_of<m, F64>(i => points[i][axis]), edit rng)
    }
  }
}

test "a hard call allocates only where it may" (seed: u64) {
  check_rule(OnSamples {}, Kind.all, seed)
}
