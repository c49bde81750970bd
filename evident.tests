import random { Rng }
import ./determinant { no_weights }
import ./tests/calls { Given }
import ./tests/kinds { Rule, check_rule, unweighted }
import ./tests/model
import ./tests/samples { array_of }

fn is_evident<d, n>(points: [[F64; d]; n]) -> Bool {
  rough = Rough.of(points, no_weights)
  not rough.is_certain() and tie(points, rough, no_weights) is not none
}

// The coordinates are unrelated, apart from which of them are equal.
fn draw_pattern<d, n>(edit rng: Rng) -> [[F64; d]; n] {
  values = List.filled_by(d, _ => List.filled_by(rng.between(2, 4), _ => rng.normal()))
  array_of(_ => array_of(axis => values[axis][rng.below(values[axis].size)]))
}

type PatternTies {}

PatternTies is Rule {
  fn check<d, n, m, W: Given>(self, edit rng: Rng) {
    for _ in 0..10 {
      points = draw_pattern<d, n>(edit rng)
      if is_evident(points) { expect (points, model.sign(points)) == (points, 0) }
    }
  }
}

test "points whose pattern says that they tie do" (seed: u64) {
  check_rule(PatternTies {}, unweighted, seed)
}

test "a grid's usual ties are evident, in any order" (seed: u64) {
  var rng = random.new(seed)
  var line = [[0.1, 0.3], [0.7, 0.3], [1e9, 0.3]]
  var square = [[0.1, 0.2], [0.7, 0.2], [0.7, 0.9], [0.1, 0.9]]
  var edges = [[0.1, 0.2, 0.3], [0.1, 0.2, 0.4], [0.7, 0.9, 0.5], [0.7, 0.9, 0.6]]
  var cube = [[0.1, 0.1, 0.1], [0.3, 0.1, 0.1], [0.1, 0.3, 0.1], [0.1, 0.1, 0.3], [0.3, 0.3, 0.3]]
  var face = [[0.1, 0.2, 0.3], [0.1, 0.2, 0.4], [0.7, 0.9, 0.3], [0.7, 0.9, 0.4], [1.1, 1.2, 1.3]]
  var whole = [[500_005.0, 0.0], [500_000.0, 5.0], [499_995.0, 0.0], [500_003.0, -4.0]]
  rng.shuffle(edit line)
  rng.shuffle(edit square)
  rng.shuffle(edit edges)
  rng.shuffle(edit cube)
  rng.shuffle(edit face)
  rng.shuffle(edit whole)
  expect is_evident(line) and is_evident(square) and is_evident(edges)
  expect is_evident(cube) and is_evident(face) and is_evident(whole)
  expect tie(cube, Rough.of(cube, no_weights), no_weights) == Tie<3>.unexplained()
  of_face = tie(face, Rough.of(face, no_weights), no_weights) else panic("it's evident")
  expect every i in 0..5 { of_face.is_off_rectangle(i) == (face[i] == [1.1, 1.2, 1.3]) }
}

// Consecutive Fibonacci numbers make an area of 1, which is the least that isn't a tie.
test "the nearest miss on a grid isn't taken for a tie, however large or small it is" {
  scale = F64(1.0).ldexp(each(-500, -31, -30, -29, 0, 1, 2, 200))
  var a = scale, b = scale
  for _ in 0..75 {
    (a, b) = (b, a + b)
    expect not is_evident([[0.0, 0.0], [a, b], [b, a + b]])
    expect not is_evident([[0.0, 0.0, 0.0], [a, b, 0.0], [b, a + b, 0.0], [0.0, 0.0, scale]])
  }
}

// Subtracting rounds a tiny coordinate away, up or down. Two such errors mustn't hide each other.
test "a line's tie isn't made up from differences that were rounded, in any mix of directions" {
  tiny = F64(1.0).ldexp(-60)
  values = [-tiny, tiny, 3.0 * tiny, -1.0, 1.0]
  for choice in 0..Int(5).pow(6) {
    points: [[F64; 2]; 3] =
      array_of(i => array_of(axis => values[choice / Int(5).pow(2 * i + axis) % 5]))
    if is_evident(points) { expect (points, model.sign(points)) == (points, 0) }
  }
}

type StepBeatsBound {}

StepBeatsBound is Rule {
  fn check<d, n, m, W: Given>(self, edit rng: Rng) {
    (power, scale) = (rng.between(-1000, 1000), 1.0 + rng.float())
    step = F64(1.0).ldexp(power / degree(d, n))
    var points: [[F64; d]; n] = array_of(_ => array_of(_ => step * F64(rng.between(-9, 9))))

    // The determinant is a multiple of `least`.
    least = step.powi(degree(d, n))
    expect is_too_coarse_to_miss(points, least / 4.0 * scale)
    points[rng.below(n)][rng.below(d)] = step * F64(2 * rng.between(-9, 9) + 1)
    expect not is_too_coarse_to_miss(points, least / 2.0 * scale)
  }
}

test "coordinates are coarse enough just if their step's power is over twice the bound" (
  seed: u64,
) {
  check_rule(StepBeatsBound {}, unweighted, seed)
}
