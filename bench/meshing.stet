// Meshes each cloud, and times the calls that the mesher made by making them again, apart from its
// other work. Its arguments are how many points to mesh, and then which clouds, as in
// `meshing 1000000 sphere slope`. Two versions of the package should print the same checksums.
// In a cloud that has weights, it goes on to find the owner of a place near each point. It
// also times the same calls with the radii whose rounded squares those weights are.

import predicates {
  Answer, NotFinite, Point2, Point3, Stage, in_circle, in_circle_with_radii, in_sphere,
  in_sphere_with_radii, nearer_in_plane_with_radii, nearer_in_space_with_radii, side_of_line,
  side_of_plane,
}
import ./clouds { Cloud }
import ./mesher { Mesh }

// This many calls are too many for the processor to learn their branches.
const batch_size = 200_000

// A batch's time is the best of this many.
const repeats = 3

type Tally { time: Duration = 0s, checksum: u32 = 0, by_stage: [Int; 5] = [0; 5] }

// The package's functions, in the order that they're reported.
type Function =
  | side_of_line
  | in_circle
  | side_of_plane
  | in_sphere
  | nearer_in_plane
  | nearer_in_space
  | in_circle_with_radii
  | in_sphere_with_radii
  | nearer_in_plane_with_radii
  | nearer_in_space_with_radii

// A function has a tally once a cloud has called it.
type Tallies { by_function: Map<Function, Tally> = Map() }

// A point's index is its number.
inline fn line(p: [Point2], c: [u32; 3]) -> Answer {
  side_of_line(p[c[0]], p[c[1]], p[c[2]], [c[0], c[1], c[2]])
}

inline fn circle(p: [Point2], c: [u32; 4]) -> Answer {
  in_circle(p[c[0]], p[c[1]], p[c[2]], p[c[3]], [c[0], c[1], c[2], c[3]])
}

inline fn plane(p: [Point3], c: [u32; 4]) -> Answer {
  side_of_plane(p[c[0]], p[c[1]], p[c[2]], p[c[3]], [c[0], c[1], c[2], c[3]])
}

inline fn sphere(p: [Point3], c: [u32; 5]) -> Answer {
  in_sphere(p[c[0]], p[c[1]], p[c[2]], p[c[3]], p[c[4]], [c[0], c[1], c[2], c[3], c[4]])
}

inline fn weighted_circle(p: [Point2], w: [F64], c: [u32; 4]) -> Answer {
  weights = [w[c[0]], w[c[1]], w[c[2]], w[c[3]]]
  in_circle(p[c[0]], p[c[1]], p[c[2]], p[c[3]], [c[0], c[1], c[2], c[3]], weights)
}

inline fn weighted_sphere(p: [Point3], w: [F64], c: [u32; 5]) -> Answer {
  weights = [w[c[0]], w[c[1]], w[c[2]], w[c[3]], w[c[4]]]
  in_sphere(p[c[0]], p[c[1]], p[c[2]], p[c[3]], p[c[4]], [c[0], c[1], c[2], c[3], c[4]], weights)
}

inline fn circle_with_radii(p: [Point2], r: [F64], c: [u32; 4]) -> Answer {
  radii = [r[c[0]], r[c[1]], r[c[2]], r[c[3]]]
  in_circle_with_radii(p[c[0]], p[c[1]], p[c[2]], p[c[3]], radii, [c[0], c[1], c[2], c[3]])
}

inline fn sphere_with_radii(p: [Point3], r: [F64], c: [u32; 5]) -> Answer {
  radii = [r[c[0]], r[c[1]], r[c[2]], r[c[3]], r[c[4]]]
  numbers: [Int; 5] = [c[0], c[1], c[2], c[3], c[4]]
  in_sphere_with_radii(p[c[0]], p[c[1]], p[c[2]], p[c[3]], p[c[4]], radii, numbers)
}

inline fn nearer_with_radii<d>(p: [[F64; d]], r: [F64], places: [[F64; d]], c: [u32; 3]) -> Answer {
  (a, b, q, radii) = (p[c[0]], p[c[1]], places[c[2]], [r[c[0]], r[c[1]]])
  if d == 2 {
    nearer_in_plane_with_radii(mesher.flat(a), mesher.flat(b), mesher.flat(q), radii, [c[0], c[1]])
  } else {
    nearer_in_space_with_radii(mesher.solid(a), mesher.solid(b), mesher.solid(q), radii, [
      c[0],
      c[1],
    ])
  }
}

fn sum_of_signs<n>(calls: [[u32; n]], ask: fn([u32; n]) -> Answer fails NotFinite) -> Int {
  var sum = 0
  for call in calls { sum += ask(call).sign }
  sum
}

fn Tallies.replay<n>(
  edit self,
  function: Function,
  calls: [[u32; n]],
  ask: fn([u32; n]) -> Answer fails NotFinite,
) {
  edit tally = @by_function.get_or_insert(function, Tally {})
  var best = 1h
  for _ in 0..repeats {
    start = Clock.monotonic()
    tally.checksum +%= u32.wrap(sum_of_signs(calls, ask))
    best = min(best, Clock.monotonic() - start)
  }

  tally.time += best
  for call in calls {
    answer = ask(call)
    tally.by_stage[Int(answer.stage)] += 1
    tally.checksum = tally.checksum *% 31 +% u32(3 * Int(answer.stage) + answer.sign + 1)
  }
}

fn Tally.print(self, label: Str) {
  calls = F64(max(@by_stage.sum(), 1))
  shares = Stage.all
    .filter(stage => @by_stage[Int(stage)] > 0)
    .map(stage => "{stage.name} {(100.0 * F64(@by_stage[Int(stage)]) / calls).to_fixed(1)}%")
  millions = (calls / 1e6).to_fixed(1).pad_start(6)
  each = (@time.float_seconds() * 1e9 / calls).to_fixed(1).pad_start(7)
  Console.print(
    "{label.pad_end(34)}{millions}M calls{each} ns  {@checksum.hex(8)}  {shares.join(", ")}"
  )
  _ = Stdout.flush()
}

// Meshes the points, and hands over the log of calls and any radii whenever it has a batch.
fn mesh_in_batches<d>(
  cloud: Cloud,
  count: Int,
  replay: fn(Mesh<d>, [F64]) fails NotFinite,
) -> Mesh<d> {
  points = clouds.draw<d>(cloud, count)
  radii = clouds.radii_of(cloud, points)
  var mesh = Mesh<d>.new(points, clouds.weigh(cloud, points))
  for point in d + 1..mesh.points.size {
    mesh.insert(u32(point))
    if mesh.side_calls.size + mesh.sphere_calls.size > batch_size or point == mesh.points.size - 1 {
      replay(mesh, radii)
      mesh.side_calls.clear()
      mesh.sphere_calls.clear()
    }
  }

  mesh
}

// Each walk starts where the last one ended. A few owners are checked against every other point.
fn time_walks<d>(cloud: Cloud, edit mesh: Mesh<d>, edit tallies: Tallies) {
  if mesh.weights.is_empty() { return }

  with_weights: Function = if d == 2 { :nearer_in_plane } else { :nearer_in_space }
  with_radii: Function = if d == 2 {
    :nearer_in_plane_with_radii
  } else {
    :nearer_in_space_with_radii
  }

  (edges, places) = (mesh.edges(), clouds.places(cloud, mesh.points))
  radii = clouds.radii_of(cloud, mesh.points)
  var owner = mesh.inner_cells()[0][0]
  for at, place in places {
    owner = mesh.owner(edges, owner, places, u32(at))
    if at % places.size.ceil_div(100) == 0 {
      for other in 0..u32(mesh.points.size) {
        if mesh.nearer(other, owner, place).sign > 0 { panic("a walk missed the owner") }
      }
    }

    if mesh.nearer_calls.size > batch_size or at == places.size - 1 {
      calls = mesh.nearer_calls
      tallies.replay(with_weights, calls, call => mesh.nearer(call[0], call[1], places[call[2]]))
      tallies.replay(with_radii, calls, call => nearer_with_radii(mesh.points, radii, places, call))
      mesh.nearer_calls.clear()
    }
  }
}

// Returns the time that the calls took.
fn report(cloud: Cloud, count: Int) -> Duration {
  var tallies = Tallies {}
  var flat = mesh_in_batches<2>(cloud, count, (mesh, radii) => {
    (points, calls) = (mesh.points[..], mesh.sphere_calls[..])
    tallies.replay(:side_of_line, mesh.side_calls, call => line(points, call))
    if mesh.weights.is_empty() {
      tallies.replay(:in_circle, calls, call => circle(points, call))
    } else {
      tallies.replay(:in_circle, calls, call => weighted_circle(points, mesh.weights, call))
      tallies.replay(:in_circle_with_radii, calls, call => circle_with_radii(points, radii, call))
    }
  })

  var solid = mesh_in_batches<3>(cloud, count, (mesh, radii) => {
    (points, calls) = (mesh.points[..], mesh.sphere_calls[..])
    tallies.replay(:side_of_plane, mesh.side_calls, call => plane(points, call))
    if mesh.weights.is_empty() {
      tallies.replay(:in_sphere, calls, call => sphere(points, call))
    } else {
      tallies.replay(:in_sphere, calls, call => weighted_sphere(points, mesh.weights, call))
      tallies.replay(:in_sphere_with_radii, calls, call => sphere_with_radii(points, radii, call))
    }
  })

  time_walks(cloud, edit flat, edit tallies)
  time_walks(cloud, edit solid, edit tallies)

  var total = 0s
  for function in Function.all {
    tally = tallies.by_function.get(function) else continue
    tally.print("{cloud.name} {function.name}")
    total += tally.time
  }

  total
}

data BadArgument { text: Text }

fn main() {
  var count = 1_000_000, chosen = List<Cloud>(), total = 0s
  for arg in Env.args() {
    if arg.to_int() is some(number) and number >= 8 {
      count = number
    } else {
      chosen.push(Cloud.from_name("{arg}") else fail BadArgument { text: "{arg}" })
    }
  }

  for cloud in Cloud.all {
    if chosen.is_empty() or chosen.has(cloud) { total += report(cloud, count) }
  }

  Console.print("The calls took {total.float_seconds().to_fixed(2)} s in all.")
}
