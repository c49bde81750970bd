// Every answer, with its stage, is the one that the plain version gives.

import random { Rng }
import ../bench/clouds { Cloud }
import ../bench/mesher { Mesh }
import ./calls { ask, no_weights }
import ./plain
import ./samples { Shape, array_of }

fn check_same<d, n, m>(points: [[F64; d]; n], numbers: [Int; n], weights: [F64; m] = no_weights) {
  expect (points, weights, ask(points, none, weights))
    == (points, weights, plain.decide(points, none, weights))
  expect (points, numbers, weights, ask(points, numbers, weights))
    == (points, numbers, weights, plain.decide(points, numbers, weights))
}

fn check_samples<d, n, m>(edit rng: Rng) {
  for shape in Shape.all {
    (points, weights) = samples.draw_weighted<d, n, m>(edit rng, shape)
    check_same(points, samples.distinct_numbers<n>(edit rng), weights)
  }

  degenerate = samples.draw_degenerate<d, n>(edit rng)
  numbers = samples.distinct_numbers<n>(edit rng)
  check_same(degenerate, numbers, samples.weights_for<d, n, m>(degenerate, edit rng))
}

test "hard samples get the plain version's answers" (seed: u64) {
  var rng = random.new(seed)
  check_samples<2, 3, 0>(edit rng)
  check_samples<3, 4, 0>(edit rng)
  check_samples<2, 4, 0>(edit rng)
  check_samples<3, 5, 0>(edit rng)
  check_samples<2, 4, 4>(edit rng)
  check_samples<3, 5, 5>(edit rng)
}

// A nudge of any size takes a tie across each stage's bound.
fn check_nudges<d, n, m>(edit rng: Rng, shape: Shape) {
  (points, weights) = samples.draw_weighted<d, n, m>(edit rng, shape)
  (i, axis, numbers) = (rng.below(n), rng.below(d), samples.distinct_numbers<n>(edit rng))
  for power in 36..54 {
    var nudged = copy points
    nudged[i][axis] -= nudged[i][axis].ldexp(-power)
    check_same(nudged, numbers, weights)
  }
}

test "calls on both sides of an error bound get the plain version's answers" (seed: u64) {
  var rng = random.new(seed)
  shape = [Shape.rounded, Shape.tied, Shape.lattice][rng.below(3)]
  check_nudges<2, 3, 0>(edit rng, shape)
  check_nudges<3, 4, 0>(edit rng, shape)
  check_nudges<2, 4, 0>(edit rng, shape)
  check_nudges<3, 5, 0>(edit rng, shape)
  check_nudges<2, 4, 4>(edit rng, shape)
  check_nudges<3, 5, 5>(edit rng, shape)
}

fn check_calls<d, n>(points: [[F64; d]], calls: [[u32; n]], weights: [F64] = []) {
  for call in calls {
    (picked, numbers) =
      (array_of<n, [F64; d]>(i => points[call[i]]), array_of<n, Int>(i => Int(call[i])))
    if weights.is_empty() {
      check_same(picked, numbers)
    } else if n == d + 2 {
      check_same(picked, numbers, array_of<n, F64>(i => weights[call[i]]))
    }
  }
}

fn check_meshing<d>(cloud: Cloud) {
  points = clouds.draw<d>(cloud, 125)
  var mesh = Mesh<d>.new(points, clouds.weigh(cloud, points))
  for point in d + 1..mesh.points.size { mesh.insert(u32(point)) }
  check_calls(mesh.points, mesh.side_calls)
  check_calls(mesh.points, mesh.sphere_calls, mesh.weights)
}

test "a mesher's calls get the plain version's answers" {
  cloud = each(Cloud.all)
  check_meshing<2>(cloud)
  check_meshing<3>(cloud)
}
