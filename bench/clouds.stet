// The sets of points that are meshed.

import random { Rng }

// In the plane, a sphere is a circle and a slope is a line.
pub type Cloud =
  | scattered
  | whole_grid
  | decimal_grid
  | whole_survey_grid
  | decimal_survey_grid
  | sphere
  | slope        // On a sloping plane, until the points were rounded.
  | exact_slope  // Exactly on one, at whole numbers, and inside a frame.
  | atoms        // Scattered about as densely as a protein's, and weighted by element.
  | crystal      // Rock salt, whose two ions alternate on a grid.

const survey_origin = [500_000.0, 4_000_000.0, 100.0]

// These are in ångströms. The atoms are hydrogen, carbon, nitrogen and oxygen, and the ions are
// sodium and chloride.
const atom_spacing = 2.2
const atom_radii = [1.2, 1.7, 1.55, 1.52]
const ion_spacing = 2.82
const ion_radii = [1.02, 1.81]

// About `count` points, in the order to insert them.
pub fn draw<d>(cloud: Cloud, count: Int) -> List<[F64; d]> {
  var rng = random.new(1)
  points: List<[F64; d]> = match cloud {
    :scattered => List.filled_by(count, _ => point_of(_ => rng.float()))
    :whole_grid => grid(count, 1.0, [0.0; 3])
    :decimal_grid => grid(count, 0.1, [0.0; 3])
    :whole_survey_grid => grid(count, 1.0, survey_origin)
    :decimal_survey_grid => grid(count, 0.1, survey_origin)
    :sphere => List.filled_by(count, _ => on_sphere(edit rng))
    :slope => List.filled_by(count, _ => on_slope(point_of<d>(_ => rng.float()), [0.3, 0.7]))
    :exact_slope => {
      side = if d == 2 { 1 } else { count.isqrt() }
      List.filled_by(
        count,
        i => on_slope(point_of<d>(axis => F64(if axis == 0 { i / side } else { i % side })), [
          2.0, 3.0,
        ]),
      )
    }
    :atoms => {
      side = atom_spacing * F64(count).pow(1.0 / F64(d))
      List.filled_by(count, _ => point_of(_ => side * rng.float()))
    }
    :crystal => grid(count, ion_spacing, [0.0; 3])
  }

  ordered = in_rounds(points, edit rng)
  if cloud == :exact_slope { frame<d>(10.0 * F64(count)) + ordered } else { ordered }
}

// A weight for each of the cloud's points, or none.
pub fn weigh<d>(cloud: Cloud, points: [[F64; d]]) -> List<F64> {
  radii_of(cloud, points).map(radius => radius * radius)
}

pub fn radii_of<d>(cloud: Cloud, points: [[F64; d]]) -> List<F64> {
  var rng = random.new(2)
  match cloud {
    :atoms => points.map(_ => atom_radii[rng.below(atom_radii.size)])
    :crystal =>
      points.map(point => ion_radii[Int((point.sum() / ion_spacing).round() % 2.0 == 1.0)])
    else => []
  }
}

// A place near each point. A crystal's are half steps away, and so are often as near to several.
pub fn places<d>(cloud: Cloud, points: [[F64; d]]) -> List<[F64; d]> {
  var rng = random.new(3)
  points.map(point => point_of<d>(axis => if cloud == :crystal {
    ion_spacing * ((point[axis] / ion_spacing).round() + F64(rng.below(2)) / 2.0)
  } else {
    point[axis] + rng.normal()
  }))
}

// A triangle or a tetrahedron around the origin. Without one, all the cells of points that are
// exactly on a plane would be flat, and meshing them takes quadratic time.
fn frame<d>(size: F64) -> List<[F64; d]> {
  List.filled_by(d + 1, corner => point_of(axis => if axis == corner { 3.0 * size } else { -size }))
}

fn point_of<d>(coordinate: fn(Int) -> F64) -> [F64; d] {
  var point = [0.0; d]
  for axis in 0..d { point[axis] = coordinate(axis) }
  point
}

fn grid<d>(count: Int, spacing: F64, origin: [F64; 3]) -> List<[F64; d]> {
  side = F64(count).pow(1.0 / F64(d)).round().to_int() else panic("the count is an Int")
  List.filled_by(side.pow(d), i => {
    point_of(axis => origin[axis] + spacing * F64(i / side.pow(axis) % side))
  })
}

fn on_sphere<d>(edit rng: Rng) -> [F64; d] {
  direction: [F64; d] = point_of(_ => rng.normal())
  point_of(axis => direction[axis] / direction.sum(x => x * x).sqrt())
}

// Replaces the last coordinate.
fn on_slope<d>(take point: [F64; d], slopes: [F64; 2]) -> [F64; d] {
  point[d - 1] = 1.0
  for axis in 0..d - 1 { point[d - 1] += slopes[axis] * point[axis] }
  point
}

// Meshers insert points in random rounds that grow in size, and sort each round along a curve so
// that the walks are short (Amenta, Choi and Rote, "Incremental Constructions con BRIO").
fn in_rounds<d>(take points: List<[F64; d]>, edit rng: Rng) -> List<[F64; d]> {
  low: [F64; d] = point_of(axis => points.map(point => point[axis]).min() else 0.0)
  high: [F64; d] = point_of(axis => points.map(point => point[axis]).max() else 0.0)
  rng.shuffle(edit points)
  var end = points.size
  while end > 16 {
    points[end / 4..end].sort_by_int(point => z_order(point, low, high))
    end /= 4
  }

  points
}

fn z_order<d>(point: [F64; d], low: [F64; d], high: [F64; d]) -> Int {
  var key = 0
  for axis in 0..d {
    share = (point[axis] - low[axis]) / (high[axis] - low[axis])
    place = share.ldexp(20).to_int_clamped(0, (1 << 20) - 1)
    for bit in 0..20 { key |= ((place >> bit) & 1) << (bit * d + axis) }
  }

  key
}
