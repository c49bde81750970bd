// Every answer, with its stage, is the one that the plain version gives.

import random { Rng }
import ../bench/clouds { Cloud }
import ../bench/mesher { Mesh }
import ../sizes { round_surplus }
import ./calls { Call, Given, with_weights, without_weights }
import ./kinds { Kind, Rule, check_rule }
import ./samples { Shape, array_of }

fn check_same<d, n, m, W: Given>(call: Call<d, n, m, W>, numbers: [Int; n]) {
  expect (call, call.ask()) == (call, call.plain_answer())
  expect (call, numbers, call.ask(numbers)) == (call, numbers, call.plain_answer(numbers))
}

type OnSamples {}

OnSamples is Rule {
  fn check<d, n, m, W: Given>(self, edit rng: Rng) {
    for shape in Shape.all {
      call = samples.draw_call<d, n, m, W>(edit rng, shape)
      check_same(call, samples.distinct_numbers<n>(edit rng))
    }

    degenerate = samples.draw_degenerate_call<d, n, m, W>(edit rng)
    check_same(degenerate, samples.distinct_numbers<n>(edit rng))
  }
}

test "hard samples get the plain version's answers" (seed: u64) {
  check_rule(OnSamples {}, Kind.all, seed)
}

// A nudge of any size takes a tie across each stage's bound.
type OnNudges {}

OnNudges is Rule {
  fn check<d, n, m, W: Given>(self, edit rng: Rng) {
    shape = [Shape.rounded, Shape.tied, Shape.lattice][rng.below(3)]
    call = samples.draw_call<d, n, m, W>(edit rng, shape)
    (i, axis, numbers) = (rng.below(n), rng.below(d), samples.distinct_numbers<n>(edit rng))
    for power in 36..54 {
      var nudged = copy call
      nudged.points[i][axis] -= call.points[i][axis].ldexp(-power)
      check_same(nudged, numbers)
    }
  }
}

test "calls on both sides of an error bound get the plain version's answers" (seed: u64) {
  check_rule(OnNudges {}, Kind.all, seed)
}

fn check_calls<d, n>(points: [[F64; d]], calls: [[u32; n]], weights: [F64] = []) {
  for call in calls {
    (picked, numbers) =
      (array_of<n, [F64; d]>(i => points[call[i]]), array_of<n, Int>(i => Int(call[i])))
    if weights.is_empty() {
      check_same(without_weights(picked), numbers)
    } else if n == d + round_surplus {
      check_same(with_weights(picked, array_of<n, F64>(i => weights[call[i]])), numbers)
    }
  }
}

fn check_meshing<d>(cloud: Cloud) {
  points = clouds.draw<d>(cloud, 125)
  var mesh = Mesh<d>.new(points, clouds.weigh(cloud, points))
  for point in d + 1..mesh.points.size { mesh.insert(u32(point)) }
  check_calls(mesh.points, mesh.side_calls)
  check_calls(mesh.points, mesh.sphere_calls, mesh.weights)
}

test "a mesher's calls get the plain version's answers" {
  cloud = each(Cloud.all)
  check_meshing<2>(cloud)
  check_meshing<3>(cloud)
}
