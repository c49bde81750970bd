// Every kind of call, in few enough of them for each kind of build. The scripts in test/ run these
// as optimized vector code, as JavaScript and as Wasm, which the proofs don't see.

import predicates {
  Answer, NotFinite, Point2, Point3, in_circle, in_sphere, side_of_line, side_of_plane,
}
import random { Rng }
import ./calls { Call, Given, without_weights }
import ./kinds { Kind, Rule, check_rule }
import ./samples { Shape, array_of }

fn check_call<d, n, m, W: Given>(call: Call<d, n, m, W>, edit rng: Rng) {
  numbers = samples.distinct_numbers<n>(edit rng)
  (exact, broken) = (call.ask(), call.ask(numbers))
  expect (call, exact.sign) == (call, call.exact_sign())
  expect (call, exact) == (call, call.plain_answer())
  expect (call, numbers, broken) == (call, numbers, call.plain_answer(numbers))

  // A repeated number breaks no tie, only the numbers' order matters, and -0.0 is the same as 0.0.
  var repeated = copy numbers
  repeated[rng.between(1, call.numbered() - 1)] = numbers[0]
  expect call.ask(repeated) == exact
  expect call.ask(array_of<n, Int>(i => numbers.count(other => other < numbers[i]))) == broken
  negated = with_some_replaced(call.points, edit rng, x => if x == 0.0 { -x } else { x })
  expect Call { ..call, points: negated }.ask(numbers) == broken

  // A swap flips the sign, and equal weights or radii are the same as none.
  var renumbered = copy numbers
  renumbered.swap(0, 1)
  expect call.swapped(0, 1).ask().sign == -exact.sign
  expect call.swapped(0, 1).ask(renumbered).sign == -broken.sign
  expect Call { ..call, floats: [samples.any_float(edit rng); m] }.ask() == call.ask_unweighted()

  // Equal infinities mustn't look like a tie.
  bad = [F64.nan(), F64.infinity(), -F64.infinity()][rng.below(3)]
  spoiled = Call { ..call, points: with_some_replaced(call.points, edit rng, _ => bad) }
  if spoiled.points.find_where(point => point.any(x => not x.is_finite())) is some(first) {
    expect spoiled.ask() fails NotFinite { position } and position == first
    expect spoiled.ask(numbers) fails NotFinite { position } and position == first
  }
}

// Replaces a few coordinates, or many, or all of those along one axis.
fn with_some_replaced<d, n>(
  points: [[F64; d]; n],
  edit rng: Rng,
  new: fn(F64) -> F64,
) -> [[F64; d]; n] {
  (share, whole_axis) = ([0.0, 0.1, 0.5][rng.below(3)], rng.below(2 * d))
  array_of(i => array_of(axis => if axis == whole_axis or rng.chance(share) {
    new(points[i][axis])
  } else {
    points[i][axis]
  }))
}

type AnswersAreRight {}

AnswersAreRight is Rule {
  fn check<d, n, m, W: Given>(self, edit rng: Rng) {
    for shape in Shape.all {
      check_call(samples.draw_call<d, n, m, W>(edit rng, shape), edit rng)
    }

    for _ in 0..3 {
      check_call(samples.draw_degenerate_call<d, n, m, W>(edit rng), edit rng)
    }
  }
}

test "hard, repeated and bad points get the right answers, with numbers or without" {
  check_rule(AnswersAreRight {}, Kind.all, u64(each(0..40)))
}

// A test is inlined in its caller's loop, and the compiler may then do several calls at once.
fn check_loop<d, n>(edit rng: Rng, sign_of: fn([[F64; d]; n]) -> Int fails NotFinite) {
  var calls = List.filled_by(200, _ => samples.draw<d, n>(edit rng, :scattered))
  for shape in Shape.all {
    calls[rng.below(200)] = samples.draw_at_any_scale(edit rng, shape)
  }

  calls[rng.below(200)] = samples.draw_degenerate(edit rng)
  expected = calls.sum(call => without_weights(call).plain_answer().sign)
  expect sum_of_signs(calls, sign_of) == expected

  bad = rng.below(n)
  calls[rng.below(200)][bad][rng.below(d)] = [F64.nan(), F64.infinity()][rng.below(2)]
  expect sum_of_signs(calls, sign_of) fails NotFinite { position } and position == bad
}

fn sum_of_signs<d, n>(
  calls: [[[F64; d]; n]],
  sign_of: fn([[F64; d]; n]) -> Int fails NotFinite,
) -> Int {
  var sum = 0
  for call in calls { sum += sign_of(call) }
  sum
}

test "a loop of clear calls still stops for a close one or a bad one" {
  var rng = random.new(u64(each(0..5)))
  check_loop<2, 3>(edit rng, p => side_of_line(p[0], p[1], p[2]).sign)
  check_loop<3, 4>(edit rng, p => side_of_plane(p[0], p[1], p[2], p[3]).sign)
  check_loop<2, 4>(edit rng, p => in_circle(p[0], p[1], p[2], p[3]).sign)
  check_loop<3, 5>(edit rng, p => in_sphere(p[0], p[1], p[2], p[3], p[4]).sign)
}
