// Every kind of call, in few enough of them for each kind of build. The scripts in test/ run these
// as optimized vector code, as JavaScript and as Wasm, which the proofs don't see.

import predicates {
  Answer, NotFinite, Point2, Point3, in_circle, in_sphere, side_of_line, side_of_plane,
}
import random { Rng }
import ./calls { ask }
import ./model
import ./plain
import ./samples { Shape, array_of }

fn check_call<d, n, m>(points: [[F64; d]; n], edit rng: Rng) {
  numbers = samples.distinct_numbers<n>(edit rng)
  weights = samples.weights_for<d, n, m>(points, edit rng)
  (exact, broken) = (ask(points, none, weights), ask(points, numbers, weights))
  expect (points, weights, exact.sign) == (points, weights, model.sign(points, weights))
  expect (points, weights, exact) == (points, weights, plain.decide(points, none, weights))
  expect (points, numbers, weights, broken)
    == (points, numbers, weights, plain.decide(points, numbers, weights))

  // A repeated number breaks no tie, only the numbers' order matters, and -0.0 is the same as 0.0.
  var repeated = copy numbers
  repeated[rng.between(1, n - 1)] = numbers[0]
  expect ask(points, repeated, weights) == exact
  expect ask(points, array_of<n, Int>(i => numbers.count(other => other < numbers[i])), weights)
    == broken
  expect ask(
    with_some_replaced(points, edit rng, x => if x == 0.0 { -x } else { x }),
    numbers,
    weights,
  ) == broken

  // Equal infinities mustn't look like a tie.
  bad = [F64.nan(), F64.infinity(), -F64.infinity()][rng.below(3)]
  spoiled = with_some_replaced(points, edit rng, _ => bad)
  if spoiled.find_where(point => point.any(x => not x.is_finite())) is some(first) {
    expect ask(spoiled, none, weights) fails NotFinite { position } and position == first
    expect ask(spoiled, numbers, weights) fails NotFinite { position } and position == first
  }
}

// Replaces a few coordinates, or many, or all of those along one axis.
fn with_some_replaced<d, n>(
  points: [[F64; d]; n],
  edit rng: Rng,
  new: fn(F64) -> F64,
) -> [[F64; d]; n] {
  (share, whole_axis) = ([0.0, 0.1, 0.5][rng.below(3)], rng.below(2 * d))
  array_of(i => array_of(axis => if axis == whole_axis or rng.chance(share) {
    new(points[i][axis])
  } else {
    points[i][axis]
  }))
}

fn check_calls<d, n, m>(edit rng: Rng) {
  for shape in Shape.all {
    check_call<d, n, m>(samples.draw_at_any_scale<d, n>(edit rng, shape), edit rng)
  }

  for _ in 0..3 {
    check_call<d, n, m>(samples.draw_degenerate<d, n>(edit rng), edit rng)
  }
}

test "hard, repeated and bad points get the right answers, with numbers or without" {
  var rng = random.new(u64(each(0..40)))
  check_calls<2, 3, 0>(edit rng)
  check_calls<3, 4, 0>(edit rng)
  check_calls<2, 4, 0>(edit rng)
  check_calls<3, 5, 0>(edit rng)
  check_calls<2, 4, 4>(edit rng)
  check_calls<3, 5, 5>(edit rng)
}

// A test is inlined in its caller's loop, and the compiler may then do several calls at once.
fn check_loop<d, n>(edit rng: Rng, sign_of: fn([[F64; d]; n]) -> Int fails NotFinite) {
  var calls = List.filled_by(200, _ => samples.draw<d, n>(edit rng, :scattered))
  for shape in Shape.all {
    calls[rng.below(200)] = samples.draw_at_any_scale(edit rng, shape)
  }

  calls[rng.below(200)] = samples.draw_degenerate(edit rng)
  expected = calls.sum(call => plain.decide(call, none).sign)
  expect sum_of_signs(calls, sign_of) == expected

  bad = rng.below(n)
  calls[rng.below(200)][bad][rng.below(d)] = [F64.nan(), F64.infinity()][rng.below(2)]
  expect sum_of_signs(calls, sign_of) fails NotFinite { position } and position == bad
}

fn sum_of_signs<d, n>(
  calls: [[[F64; d]; n]],
  sign_of: fn([[F64; d]; n]) -> Int fails NotFinite,
) -> Int {
  var sum = 0
  for call in calls { sum += sign_of(call) }
  sum
}

test "a loop of clear calls still stops for a close one or a bad one" {
  var rng = random.new(u64(each(0..5)))
  check_loop<2, 3>(edit rng, p => side_of_line(p[0], p[1], p[2]).sign)
  check_loop<3, 4>(edit rng, p => side_of_plane(p[0], p[1], p[2], p[3]).sign)
  check_loop<2, 4>(edit rng, p => in_circle(p[0], p[1], p[2], p[3]).sign)
  check_loop<3, 5>(edit rng, p => in_sphere(p[0], p[1], p[2], p[3], p[4]).sign)
}
