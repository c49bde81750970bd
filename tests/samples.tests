// Points that are hard to judge. Random ones almost never are, so these are built on purpose.

import random { Rng }
import ../determinant { degree }
import ../sizes { nearer_weights, round_surplus }
import ./calls { Call, Given }

pub type Shape =
  | scattered  // Anywhere in a box.
  | grid       // Small whole numbers, which often tie and often repeat a point.
  | lattice    // Nearby points of a grid with any spacing and origin, often on one plane.
  | rounded    // On one line, plane, circle or sphere, until they were rounded.
  | tied       // Exactly on one, with coordinates of such mixed sizes that subtracting them rounds.
  | nudged     // The same, with one coordinate moved to the next float.
  | mirrored   // Mirror images of one point, with its coordinates in any order.
  | whole      // Exactly on one, at whole numbers that are so large that their products round.
  | extreme    // Drawn from a few floats of any size.

// With d + 1 points the sample is for a side test, and with d + 2 for a circle or a sphere.
pub fn draw<d, n>(edit rng: Rng, shape: Shape) -> [[F64; d]; n] {
  var points = [[0.0; d]; n]
  match shape {
    :scattered => fill(edit points, () => signed(edit rng))
    :grid => fill(edit points, () => F64(rng.between(-1, 1)))
    :lattice => on_lattice(edit points, edit rng)
    :rounded => if n != d + round_surplus {
      near_flat(edit points, edit rng)
    } else {
      near_round(edit points, edit rng)
    }
    :tied => tie(edit points, edit rng)
    :nudged => {
      tie(edit points, edit rng)
      edit x = points[rng.below(n)][rng.below(d)]
      x = x.nextafter(signed(edit rng).sign() * F64.infinity())
    }
    :mirrored => mirror(edit points, edit rng)
    :whole => if n != d + round_surplus {
      whole_flat(edit points, edit rng)
    } else {
      whole_round(edit points, edit rng)
    }
    :extreme => {
      pool = List.filled_by(rng.between(2, 8), _ => any_float(edit rng))
      fill(edit points, () => pool[rng.below(pool.size)])
    }
  }

  rng.shuffle(edit points)
  points
}

// A sample that's often scaled, as a whole or along each axis, to where its products overflow or
// underflow. A coordinate that would itself overflow becomes the largest float.
pub fn draw_at_any_scale<d, n>(edit rng: Rng, shape: Shape) -> [[F64; d]; n] {
  points = draw<d, n>(edit rng, shape)
  if shape == :extreme or rng.chance(0.3) { return points }

  var shifts = [rng.between(-1120, 1050) / degree(d, n); d]
  if rng.chance(0.3) { shifts = array_of(_ => rng.between(-1070, 1000)) }
  largest = F64.max_value()
  array_of(i => array_of(axis => points[i][axis].ldexp(shifts[axis]).clamp(-largest, largest)))
}

// Only a few scales come near the largest float, so this takes many draws.
test "a sample is finite at any scale" {
  shape = each(Shape.all)
  var rng = random.new(1)
  for _ in 0..20_000 {
    expect draw_at_any_scale<3, 4>(edit rng, shape).all(point => point.all(x => x.is_finite()))
  }
}

pub fn any_float(edit rng: Rng) -> F64 {
  edges = [0.0, F64.from_bits(1), F64.smallest_normal(), 1.0, F64.max_value()]
  x = if rng.chance(0.3) { edges[rng.below(edges.size)] } else { F64.from_bits(rng.next() >> 1) }
  if x.is_finite() { x.copysign(signed(edit rng)) } else { any_float(edit rng) }
}

fn signed(edit rng: Rng) -> F64 { rng.normal().clamp(-4.0, 4.0) }

fn fill<d, n>(edit points: [[F64; d]; n], next: fn() -> F64) {
  for edit point in points {
    for edit x in point { x = next() }
  }
}

fn on_lattice<d, n>(edit points: [[F64; d]; n], edit rng: Rng) {
  spacing = [1.0, 0.1, 0.375, 1021.0, 3e7 + 1.0, rng.float()][rng.below(6)]
  var steps = [[0; d]; n]
  for axis in 0..d {
    width = rng.between(1, 4)
    for edit step in steps { step[axis] = rng.below(width) }
  }

  if rng.chance(0.3) {
    (tilted, slopes) = (rng.below(d), [rng.between(-2, 2), rng.between(-2, 2)])
    for edit step in steps {
      step[tilted] = slopes[0] * step[(tilted + 1) % d] + slopes[1] * step[(tilted + d - 1) % d]
    }
  }

  for axis in 0..d {
    origin = [0.0, 0.0, -0.2, 100.0, 500_000.0, -4_000_000.0][rng.below(6)]
    for i in 0..n { points[i][axis] = origin + spacing * F64(steps[i][axis]) }
  }
}

// The last point is a mix of the others.
fn near_flat<d, n>(edit points: [[F64; d]; n], edit rng: Rng) {
  fill(edit points, () => signed(edit rng))
  points[n - 1] = points[0]
  for i in 1..n - 1 {
    share = signed(edit rng)
    for axis in 0..d {
      points[n - 1][axis] += share * (points[i][axis] - points[0][axis])
    }
  }
}

fn near_round<d, n>(edit points: [[F64; d]; n], edit rng: Rng) {
  fill(edit points, () => signed(edit rng))
  center: [F64; d] = array_of(_ => signed(edit rng))
  for edit point in points {
    length = point.sum(x => x * x).sqrt()
    for axis in 0..d { point[axis] = center[axis] + point[axis] / length }
  }
}

// For a side test, two coordinates of each point are equal. For a circle or a sphere, the points
// are different corners of one box.
fn tie<d, n>(edit points: [[F64; d]; n], edit rng: Rng) {
  spread = rng.below(90)
  fill(edit points, () => signed(edit rng).ldexp(-rng.between(0, spread)))
  if n != d + round_surplus {
    axis = rng.below(d)
    for edit point in points { point[axis] = point[(axis + 1) % d] }
  } else {
    ends = [points[0], points[1]]
    corners = rng.sample(List.filled_by(1 << d, corner => corner), n)
    for i, corner in corners {
      for axis in 0..d { points[i][axis] = ends[(corner >> axis) & 1][axis] }
    }
  }
}

// These are on one circle or sphere, and seldom corners of a box. The coordinates are at or next to
// powers of two, where roundings are largest and often cancel.
fn mirror<d, n>(edit points: [[F64; d]; n], edit rng: Rng) {
  spread = [0, 30, 90][rng.below(3)]
  original: [F64; d] = array_of(_ => {
    (1.0 + F64(rng.between(-2, 2)) * F64.epsilon()).ldexp(-rng.between(0, spread))
  })

  for edit point in points {
    point = array_of(axis => original[axis].copysign(signed(edit rng)))
    rng.shuffle(edit point)
  }
}

// Each point is a few long steps from the origin, in one fewer directions than there are axes.
fn whole_flat<d, n>(edit points: [[F64; d]; n], edit rng: Rng) {
  size = 1 << rng.between(10, 48)
  for _ in 1..d {
    step: [F64; d] = array_of(_ => F64(rng.between(-size, size)))
    for edit point in points {
      count = F64(rng.between(-9, 9))
      for axis in 0..d { point[axis] += count * step[axis] }
    }
  }
}

// A product of complex numbers is just as long if any of them is swapped for its conjugate. In
// space, the points are on two such circles, one above the other.
fn whole_round<d, n>(edit points: [[F64; d]; n], edit rng: Rng) {
  size = 1 << rng.between(2, 12)
  factors = List.filled_by(4, _ => (rng.between(1, size), rng.between(1, size)))
  height = rng.between(1, size)
  for edit point in points {
    var x = 1, y = 0
    for (real, imaginary) in factors {
      either = if rng.chance(0.5) { imaginary } else { -imaginary }
      (x, y) = (x * real - y * either, x * either + y * real)
    }

    point = array_of(axis => F64([x, y, if rng.chance(0.5) { height } else { -height }][axis]))
  }
}

type WeightMix =
  | equal    // One float of any size.
  | whole    // Small whole numbers.
  | species  // Two weights, as in a crystal.
  | fitted   // Such that the points would tie, but for rounding.
  | slight   // Zero, or so small that they only matter near a tie.
  | shared   // One large weight, give or take its last bits.
  | extreme  // Drawn from a few floats of any size.

// A sample at any scale, with weights or radii that are hard to judge it with.
pub fn draw_call<d, n, m, W: Given>(edit rng: Rng, shape: Shape) -> Call<d, n, m, W> {
  points = if m == nearer_weights {
    draw_for_nearer<d, n>(edit rng, shape)
  } else {
    draw_at_any_scale<d, n>(edit rng, shape)
  }

  call_on(points, edit rng)
}

pub fn draw_degenerate_call<d, n, m, W: Given>(edit rng: Rng) -> Call<d, n, m, W> {
  points = draw_degenerate<d, n>(edit rng)
  call_on(points, edit rng)
}

pub fn call_on<d, n, m, W: Given>(points: [[F64; d]; n], edit rng: Rng) -> Call<d, n, m, W> {
  floats: [F64; m] = if W.is_radius {
    radii_for(points, edit rng)
  } else {
    weights_for(points, edit rng)
  }

  Call { points, floats }
}

// Two points of a circle's or a sphere's sample, and a place. Some shapes are centered on the
// origin, and any two points' middle is a tie until it's rounded.
fn draw_for_nearer<d, n>(edit rng: Rng, shape: Shape) -> [[F64; d]; n] {
  round = draw_at_any_scale<d, d + 2>(edit rng, shape)
  middle: [F64; d] = array_of(axis => round[0][axis] / 2.0 + round[1][axis] / 2.0)
  place = [round[2], [0.0; d], middle][rng.below(3)]
  array_of(i => [round[0], round[1], place][i])
}

fn weights_for<d, n, m>(points: [[F64; d]; n], edit rng: Rng) -> [F64; m] {
  var weights = [0.0; m]
  if m == 0 { return weights }

  size = squared_distance(points[0], points[1])
  species = [size * rng.float(), size * signed(edit rng)]
  pool = List.filled_by(rng.between(2, 4), _ => any_float(edit rng))
  (kind, shift) = (WeightMix.all[rng.below(WeightMix.all.size)], rng.between(10, 140))
  for i in 0..m {
    weight = match kind {
      :equal => pool[0]
      :whole => F64(rng.between(-2, 2))
      :species => species[rng.below(2)]
      :fitted => squared_distance(points[i], points[n - 1])
      :slight => size.ldexp(-shift) * F64(rng.between(-1, 1))
      :shared => size.ldexp(shift) * (1.0 + F64(rng.between(-2, 2)) * F64.epsilon())
      :extreme => pool[rng.below(pool.size)]
    }

    weights[i] = if weight.is_finite() { weight } else { F64.max_value() }
  }

  weights
}

type RadiusMix =
  | root        // The roots of hard weights. Their squares seldom fit in a float.
  | whole       // Small whole numbers.
  | coordinate  // One of each point's own coordinates, which leaves a box's corners tied.
  | shared      // One float of any size, or the next one down.
  | extreme     // Drawn from a few floats of any size.

// About half of them are negative.
fn radii_for<d, n, m>(points: [[F64; d]; n], edit rng: Rng) -> [F64; m] {
  weights = weights_for<d, n, m>(points, edit rng)
  pool = List.filled_by(rng.between(1, 4), _ => any_float(edit rng))
  kind: RadiusMix = if rng.chance(0.4) {
    :root
  } else {
    RadiusMix.all[rng.below(RadiusMix.all.size)]
  }

  axis = rng.below(d)
  array_of(i => {
    radius = match kind {
      :root => weights[i].abs().sqrt()
      :whole => F64(rng.below(3))
      :coordinate => points[i][axis]
      :shared => if rng.chance(0.5) { pool[0] } else { pool[0].nextafter(0.0) }
      :extreme => pool[rng.below(pool.size)]
    }

    radius.copysign(signed(edit rng))
  })
}

fn squared_distance<d>(a: [F64; d], b: [F64; d]) -> F64 {
  array_of<d, F64>(axis => a[axis] - b[axis]).sum(x => x * x)
}

// Points that repeat or line up so often that every one of the tie-break's terms gets a turn.
pub fn draw_degenerate<d, n>(edit rng: Rng) -> [[F64; d]; n] {
  var points = [[0.0; d]; n]
  for axis in 0..d {
    values = List.filled_by(rng.between(1, 3), _ => {
      if rng.chance(0.1) { any_float(edit rng) } else { F64(rng.between(-3, 3)) }
    })

    for edit point in points { point[axis] = values[rng.below(values.size)] }
  }

  for _ in 0..rng.below(3) { points[rng.below(n)] = points[rng.below(n)] }
  points
}

pub fn distinct_numbers<n>(edit rng: Rng) -> [Int; n] {
  picks = rng.sample([Int.min_value(), -7, 0, 1, 2, 3, 1000, Int.max_value()], n)
  array_of(i => picks[i])
}

pub fn array_of<n, T: Owned + Copy>(item: fn(Int) -> T) -> [T; n] {
  var items = [item(0); n]
  for i in 1..n { items[i] = item(i) }
  items
}
