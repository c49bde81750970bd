// Every answer, with its stage, is the one that the plain version gives.

import random { Rng }
import ../bench/clouds { Cloud }
import ../bench/mesher { Mesh }
import ./calls { ask }
import ./plain
import ./samples { Shape, array_of }

fn check_same<d, n>(points: [[F64; d]; n], numbers: [Int; n]) {
  expect (points, ask(points)) == (points, plain.decide(points, none))
  expect (points, numbers, ask(points, numbers)) == (points, numbers, plain.decide(points, numbers))
}

fn check_samples<d, n>(edit rng: Rng) {
  for shape in Shape.all {
    check_same(
      samples.draw_at_any_scale<d, n>(edit rng, shape),
      samples.distinct_numbers<n>(edit rng),
    )
  }

  check_same(samples.draw_degenerate<d, n>(edit rng), samples.distinct_numbers<n>(edit rng))
}

test "hard samples get the plain version's answers" (seed: u64) {
  var rng = random.new(seed)
  check_samples<2, 3>(edit rng)
  check_samples<3, 4>(edit rng)
  check_samples<2, 4>(edit rng)
  check_samples<3, 5>(edit rng)
}

// A nudge of any size takes a tie across each stage's bound.
fn check_nudges<d, n>(edit rng: Rng, shape: Shape) {
  points = samples.draw_at_any_scale<d, n>(edit rng, shape)
  (i, axis, numbers) = (rng.below(n), rng.below(d), samples.distinct_numbers<n>(edit rng))
  for power in 36..54 {
    var nudged = copy points
    nudged[i][axis] -= nudged[i][axis].ldexp(-power)
    check_same(nudged, numbers)
  }
}

test "calls on both sides of an error bound get the plain version's answers" (seed: u64) {
  var rng = random.new(seed)
  shape = [Shape.rounded, Shape.tied, Shape.lattice][rng.below(3)]
  check_nudges<2, 3>(edit rng, shape)
  check_nudges<3, 4>(edit rng, shape)
  check_nudges<2, 4>(edit rng, shape)
  check_nudges<3, 5>(edit rng, shape)
}

fn check_calls<d, n>(points: [[F64; d]], calls: [[u32; n]]) {
  for call in calls {
    check_same(array_of<n, [F64; d]>(i => points[call[i]]), array_of<n, Int>(i => Int(call[i])))
  }
}

fn check_meshing<d>(cloud: Cloud) {
  var mesh = Mesh<d>.new(clouds.draw(cloud, 125))
  for point in d + 1..mesh.points.size { mesh.insert(u32(point)) }
  check_calls(mesh.points, mesh.side_calls)
  check_calls(mesh.points, mesh.sphere_calls)
}

test "a mesher's calls get the plain version's answers" {
  cloud = each(Cloud.all)
  check_meshing<2>(cloud)
  check_meshing<3>(cloud)
}
