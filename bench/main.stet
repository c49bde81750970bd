// Times each test on a million calls of each kind, and counts the stages that settled them.

import predicates { Answer, Stage, in_circle, in_sphere, side_of_line, side_of_plane }
import random { Rng }

const samples = 4000
const passes = 250

type Kind =
  | scattered     // Points anywhere in a box.
  | near_tie      // Points that tied until they were rounded.
  | whole_tie     // Corners of a box, or of one of its faces or edges, at small whole numbers.
  | fraction_tie  // The same, where every coordinate uses all 53 bits.
  | sloping_tie   // Whole numbers at survey offsets, all on one sloping line or plane.
  | tiny_tie      // Corners again, at about 1e-200.

fn array_of<n, T: Owned + Copy>(item: fn(Int) -> T) -> [T; n] {
  var items = [item(0); n]
  for i in 1..n { items[i] = item(i) }
  items
}

fn draw<d, n>(edit rng: Rng, kind: Kind) -> [[F64; d]; n] {
  match kind {
    :scattered => array_of(_ => array_of(_ => rng.normal()))
    :near_tie =>
      array_of(_ => if n == d + 1 { on_slope(edit rng) } else { on_unit_sphere(edit rng) })
    :whole_tie => corners(edit rng, x => (x * 100.0).round())
    :fraction_tie => corners(edit rng, x => x)
    :sloping_tie => array_of(_ => on_whole_slope(edit rng))
    :tiny_tie => corners(edit rng, x => x * 1e-200)
  }
}

fn on_slope<d>(edit rng: Rng) -> [F64; d] {
  var point: [F64; d] = array_of(_ => rng.normal())
  point[0] = 0.3 + 0.7 * point[1..].sum()
  point
}

fn on_whole_slope<d>(edit rng: Rng) -> [F64; d] {
  var point: [F64; d] = array_of(_ => F64(500_000 + rng.below(100)))
  point[0] = 3.0 * point[1..].sum()
  point
}

fn on_unit_sphere<d>(edit rng: Rng) -> [F64; d] {
  point: [F64; d] = array_of(_ => rng.normal())
  array_of(axis => point[axis] / point.sum(y => y * y).sqrt())
}

// For a side test, the points share one coordinate, and the rest are free.
fn corners<d, n>(edit rng: Rng, place: fn(F64) -> F64) -> [[F64; d]; n] {
  var points: [[F64; d]; n] = array_of(_ => array_of(_ => place(rng.normal())))
  if n == d + 1 {
    axis = rng.below(d)
    for i in 1..n { points[i][axis] = points[0][axis] }
    return points
  }

  picks = rng.sample(List.filled_by(1 << d, corner => corner), n)
  array_of(i => array_of(axis => points[(picks[i] >> axis) & 1][axis]))
}

fn report<d, n>(name: Str, ask: fn([[F64; d]; n]) -> Answer fails predicates.NotFinite) {
  var rng = random.new(1)
  for kind in Kind.all {
    inputs = List.filled_by(samples, _ => draw<d, n>(edit rng, kind))
    var counts = List.filled(Stage.all.size, 0), sum = 0
    start = Clock.monotonic()
    for _ in 0..passes {
      for points in inputs { sum += ask(points).sign }
    }

    nanoseconds = (Clock.monotonic() - start).float_seconds() * 1e9 / F64(samples * passes)
    for points in inputs { counts[Int(ask(points).stage)] += 1 }
    stages = Stage.all
      .filter(stage => counts[Int(stage)] > 0)
      .map(stage => "{stage.name} {counts[Int(stage)]}")
    label = "{name} {kind.name}".pad_end(38)
    Console.print(
      "{label}{nanoseconds.to_fixed(1).pad_start(8)} ns  {stages.join(", ")}; signs add up to {sum / passes}"
    )
  }
}

fn main() {
  report<2, 3>("side_of_line", p => side_of_line(p[0], p[1], p[2]))
  report<3, 4>("side_of_plane", p => side_of_plane(p[0], p[1], p[2], p[3]))
  report<2, 4>("in_circle", p => in_circle(p[0], p[1], p[2], p[3]))
  report<3, 5>("in_sphere", p => in_sphere(p[0], p[1], p[2], p[3], p[4]))

  report<2, 3>("numbered side_of_line", p => side_of_line(p[0], p[1], p[2], [2, 0, 1]))
  report<3, 4>("numbered side_of_plane", p => side_of_plane(p[0], p[1], p[2], p[3], [2, 0, 3, 1]))
  report<2, 4>("numbered in_circle", p => in_circle(p[0], p[1], p[2], p[3], [2, 0, 3, 1]))
  report<3, 5>("numbered in_sphere", p => in_sphere(p[0], p[1], p[2], p[3], p[4], [2, 0, 4, 3, 1]))
}
