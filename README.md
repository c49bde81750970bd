# predicates

Always-correct side, circle, sphere and nearer tests on floating-point coordinates, with optional
weights or radii. For any finite F64s, each gives the sign that exact arithmetic would, so zero
means truly degenerate and swapping two points flips the sign. It adds precision only when it has
to, and can break exact ties consistently.

Add it to a program with `stet add DIR geometry/predicates`, where DIR is this folder.

```stet
import geometry/predicates { in_circle, side_of_line }

fn main() {
  // Ordinary arithmetic says that this turns right.
  turn = side_of_line([0.5000000000000046, 0.5000000000000053], [12, 12], [24, 24])
  Console.print("{turn.sign} {turn.stage.name}")  // 1 compensated

  // A square's corners are on one circle, until their numbers break the tie.
  (a, b, c, d) = ([0.0, 0.0], [1.0, 0.0], [1.0, 1.0], [0.0, 1.0])
  Console.print("{in_circle(a, b, c, d).sign}")  // 0
  Console.print("{in_circle(a, b, c, d, numbers: [0, 1, 2, 3]).sign}")  // 1
}
```

demo/main.stet goes on to cut a grid into Delaunay triangles.

## The tests

A point is `[x, y]` or `[x, y, z]`. Each call returns an `Answer`, with a `sign` of -1, 0 or 1 and
the `stage` that settled it. It fails with `NotFinite` if a coordinate, a weight or a radius is a NaN
or an infinity, and gives the position of the first such point. A nearer test's q is at position 2.

| Call | 1 means | 0 means |
|-|-|-|
| `side_of_line(a, b, c)` | a, b, c turn left (counterclockwise, with y up) | on one line |
| `side_of_plane(a, b, c, d)` | d is above a, b, c, from where they look counterclockwise | on one plane |
| `in_circle(a, b, c, d)` | d is inside, if `side_of_line(a, b, c)` is 1 | on one circle or line |
| `in_sphere(a, b, c, d, e)` | e is inside, if `side_of_plane(a, b, c, d)` is 1 | on one sphere or plane |
| `nearer_in_plane(a, b, q)` | a is nearer than b to the place q | they're equally near |
| `nearer_in_space(a, b, q)` | the same, in space | they're equally near |

If you don't know which way a circle's or a sphere's points go around, multiply by their side test.
Axes are right-handed. If you're porting code that uses Shewchuk's `orient3d` and `insphere`, note
that both have the opposite signs to these.

## Weights

Pass `weights` to a circle, sphere or nearer test, with one float of any sign and size for each
point. (If you have radii, see below.) A place's *power* to a point is their squared distance
minus the point's weight, and the nearer point is the one with less power. A nearer test's weights
and numbers are for a and b only. The side tests take no weights.

In a circle or sphere test, each point's x² + y² (+ z²) counts as less by its weight, exactly. So a
heavier last point is further inside. Only the differences between weights matter, and equal weights
give the same answers as none.

- **A point can be hidden.** With unequal weights, a point inside a triangle or tetrahedron can be
  outside its circle or sphere, and so be left out of the mesh.
- **Of two copies of a point,** the lighter is outside the circle or sphere of a triangle or
  tetrahedron that has the other as a corner, and the heavier is inside. Numbers decide only between
  equal weights. That leaves out flat triangles and tetrahedra.
- **The way of meshing below is safe with any weights and repeats.** Its cells fill the hull exactly
  once. Of a point's copies they can use only the heaviest, and of those the highest-numbered.
- **Each place has one owner,** which is nearer to it than every other point, given the same weights
  and numbers. If the mesh has cells, the owner is a corner, and stepping along edges to any nearer
  neighbor always ends there.

This is demo/weighted.stet. It tries every triangle, so it's for a few points.

```stet
import geometry/predicates { Point2, in_circle, nearer_in_plane, side_of_line }

// A point's index is its number. Point 3 is so light that it's hidden, and 4 is a lighter copy
// of 1.
const points: [Point2] = [[0, 0], [4, 0], [0, 4], [1, 1], [4, 0], [5, 5]]
const weights: [F64] = [0, 1, 0, -7, 0, 2]

// A triangle is in the mesh if it isn't flat, and no point is inside its circle.
fn is_cell(i: Int, j: Int, k: Int) -> Bool {
  (a, b, c) = (points[i], points[j], points[k])
  turn = side_of_line(a, b, c).sign
  if turn == 0 { return false }
  for other, d in points {
    if [i, j, k].has(other) { continue }
    four = [weights[i], weights[j], weights[k], weights[other]]
    if in_circle(a, b, c, d, numbers: [i, j, k, other], weights: four).sign == turn { return false }
  }

  true
}

fn is_nearer(i: Int, j: Int, place: Point2) -> Bool {
  two = [weights[i], weights[j]]
  nearer_in_plane(points[i], points[j], place, numbers: [i, j], weights: two).sign == 1
}

// Starts at any corner, and steps to a nearer neighbor until there's none. If all of the points
// are on one line there are no cells, and you have to compare them all.
fn owner(cells: [[Int; 3]], place: Point2) -> Int {
  var at = cells[0][0]
  loop {
    neighbors = cells.filter(cell => cell.has(at)).flat_map(cell => [cell[0], cell[1], cell[2]])
    at = neighbors.first_where(next => is_nearer(next, at, place)) else return at
  }
}

fn main() {
  var cells = List<[Int; 3]>()
  for i in 0..points.size {
    for j in i + 1..points.size {
      for k in j + 1..points.size {
        if is_cell(i, j, k) { cells.push([i, j, k]) }
      }
    }
  }

  Console.print("{cells}")                                        // [[0, 1, 2], [1, 2, 5]]
  Console.print("{owner(cells, [1, 1])} {owner(cells, [4, 4])}")  // 0 5
}
```

For millions of points, in the plane or in space, there's bench/mesher.stet. It's the benchmark's
mesher, and **it doesn't give the example's mesh as it stands.**
- It needs points at different places, so remove repeats first, and keep the heaviest copy of each.
  It also needs at least three points in the plane, or four in space.
- It also returns flat cells, which have no area or volume, and there can be very many. For 1,000
  points on one line in space, it makes nearly half a million.
- To get the example's kind of mesh, drop each cell whose side test without numbers is 0. That works
  with weights and without.

## Radii

For atoms, grains or bubbles, pass the radii that you have to `in_circle_with_radii`,
`in_sphere_with_radii`, `nearer_in_plane_with_radii` or `nearer_in_space_with_radii`. Each takes its
points, then `radii`, and then any `numbers`. They take no weights. A nearer test's radii are for a
and b only.

```stet
import geometry/predicates { in_circle_with_radii, nearer_in_plane_with_radii }

fn main() {
  // The last ball is so small that it's hidden.
  hidden = in_circle_with_radii([0, 0], [4, 0], [0, 4], [1, 1], radii: [2.5, 2.5, 2.5, 0.25])
  Console.print("{hidden.sign} {hidden.stage.name}")  // -1 plain

  tied = nearer_in_plane_with_radii([0, 0], [4, 0], [3, 0], radii: [3, 1], numbers: [5, 2])
  Console.print("{tied.sign} {tied.stage.name}")  // 1 tie_break
}
```

A point with radius r has the weight r², and all that "Weights" says holds for it. A radius may be
any finite float. A negative one counts as its size, so -2 and 2 are equal radii.

**The square is exact.** It isn't rounded, and can't overflow or underflow. So near a tie, the sign
can differ from the one that `r * r` gets as a weight. Use radii for all of a mesh's calls, or for
none.

## Stages

Every stage's sign is equally certain.

| Stage | How | What it settles |
|-|-|-|
| `plain` | Floats, with an error bound | Nearly everything |
| `compensated` | Two floats, with an error bound | Near ties, and ties that no rounding affects |
| `expansion` | Exact sums of floats | Other ties, and the very nearest misses |
| `big_integer` | Exact integers | Close calls and overflows with extreme coordinates, weights or radii |

Big integers are never needed if each coordinate or radius is 0 or has a size from 1e-45 to 1e60,
and each weight is 0 or has a size from 1e-90 to 1e120. A clear call is plain, however large a
weight or radius its points share.

Most of a grid's ties show in the coordinates themselves, as when the points are corners of a box.
Those skip the exact arithmetic, but still name the stage that it would have taken. With unequal
weights there's no such shortcut.

## Speed

These are rough times in ns for one call, with numbers, on a 2 GHz Xeon. They're averages over the
calls that Delaunay meshing makes for a million points. To get your own, build bench/meshing.stet
with `stet build bench/meshing.stet -o tmp/meshing`. bench/main.stet times each kind of tie alone.

| Points | Line | Circle | Plane | Sphere |
|-|-:|-:|-:|-:|
| Scattered | 5 | 4 | 6 | 8 |
| A grid with a spacing of 1 or 0.1, near the origin or at survey offsets | 8 | 20 | 29 | 45 |
| On a circle or a sphere | 5 | 7 | 7 | 60 |
| On a sloping line or plane, until they were rounded | 11 | 48 | 12 | 55 |

These are for the same meshing with weights, and then for walks to the owners of a million places.
A quarter of the crystal's sphere tests are ties or near ties.

| Weighted points | Circle | Sphere | Nearer in the plane | Nearer in space |
|-|-:|-:|-:|-:|
| Scattered atoms of four elements | 12 | 20 | 6 | 6 |
| A crystal of rock salt, with a spacing of 2.82 | 16 | 85 | 7 | 9 |

With radii in place of weights, each of those takes 1 to 3 ns more.

The compiler can vectorize that benchmark's loop, so a clear call on its own takes longer than the
first table's first row says. Close calls rely on fused multiply-add, and are much slower in
JavaScript and Wasm, which lack it.

A call allocates nothing, with numbers or without, unless it needs big integers (see "Stages"), or
its own input spans more than 65 bits. It's within that if there's one power of two, s, such that:
- Along each axis, the exact difference between any two of its points is a whole multiple of s, and
  smaller than 2^65 · s. A nearer test's q counts as a point.
- So are the sum and the difference of any two of its radii, unless all of them are equal.
- The difference between any two of its weights is a whole multiple of s², and smaller than
  2^130 · s².

The units and the origin don't matter otherwise, and no kind of tie is an exception. Beyond that
limit, a call still allocates nothing if it's settled at the stage `plain` or `compensated`. One
that does allocate takes up to a few µs, and more as the coordinates' sizes get further apart.

## Breaking ties

Pass `numbers`, with one Int for each point, such as its index in your list. A sign that would be
zero then becomes 1 or -1, at the stage `tie_break`, even if the points are all the same. Each point
counts as shifted infinitesimally, and lower numbers more (Simulation of Simplicity). Before that, a
circle, sphere or nearer test counts the lowest-numbered point as infinitesimally lighter, and then
the next. That puts it just outside the circle or sphere through the others, and makes the higher
number the nearer. Each point has to keep its number and weight from call to call. If two points in
a call have the same number, a tie stays zero.

**For points at different places and with equal weights, the tests agree with each other.** A point
that the side tests put inside a triangle or tetrahedron is inside its circle or sphere. So you may
pass numbers to every test, and flip edges.

With numbers, three points on a line count as a triangle, and four on a plane as a tetrahedron. If
you don't want such flat ones, pass numbers only to the circle or sphere test, as the demo does.

### The limit: repeated points

This is for equal weights, or none. If a point is repeated, each test still agrees with itself, but
the circle and sphere tests can contradict the side tests. Of two copies of a point, the
lower-numbered counts as outside a circle or sphere through the other, wherever the side tests put
it. (A flat triangle or tetrahedron has no such circle or sphere, and there either copy may count as
inside.)

Take a (0, 0), b (4, -1), c (4, 1) and d (0, 0), numbered 1, 2, 3 and 0. The line tests put d inside
the triangle a, b, c, yet `in_circle` gives -1. No real points are like that, and flipping edges
among them can make an edge twice, which breaks the mesh.

- **A mesher that flips edges must remove repeated points first.** Compare coordinates with `==`,
  since -0.0 and 0.0 are the same place.
- **The demo's way of meshing is safe with repeats.** Pass numbers only to the circle or sphere
  test. Skip each triangle or tetrahedron whose side test is zero, and keep the others whose circles
  or spheres are empty. They fill the hull exactly once, and use only the highest-numbered copy of
  each point.

## What's proved

These hold for every test, on every input, with weights, radii or neither.
- A call with a NaN or an infinity is refused, and no other is. The refusal names the first such
  point.
- Every call ends, and none panics. That leaves out running out of memory, or of stack in the
  library that multiplies big integers. Code that calls the tests doesn't pass `must not panic`,
  but it can say `claim never panics except ["deep recursion"]`.
- With distinct numbers, the sign is never zero.
- Numbers never change an answer whose sign wasn't zero. If two of a call's numbers are equal, it
  answers as if it had none.
- Equal weights give a circle or sphere test the very answer that none do, broken ties included.
- Equal radii give a circle, sphere or nearer test the sign and the stage that no weights do, broken
  ties included. Negating a radius changes neither.

**The rest suppose one thing, which is only tested:** that when a stage or a shortcut works out a
sign with floats, it's the exact one (rounding.stet). The prover can't follow rounding, so a slip in
that arithmetic could break all of these rules and still pass `stet prove`. The big integers, and
the ties that show in equal coordinates, are proved right without it.
- Every sign is the one that exact arithmetic gives (exact.stet), unless that's zero and the tie was
  broken. A radius counts as its exact square.
- Swapping two points, along with any weights, radii and numbers, flips the sign. For a nearer test,
  that's a and b. That includes broken ties.
- Without weights, or with equal ones, a point that the side tests put inside a triangle or
  tetrahedron is inside its circle or sphere, if it isn't at a corner.
- A copy of a corner is inside that circle or sphere if it's heavier than the corner, and outside if
  it's lighter. Between equal weights, the higher number counts as the heavier. With unequal radii,
  this is only tested.
- In a nearer test's tie, the higher number is the nearer. If a is nearer than b, and b than c, then
  a is nearer than c. So among points with distinct numbers, one is nearer than every other.

The two rules about triangles and tetrahedra leave out flat ones.

The rules for one call are in predicates.stet, and those for several are in proved.stet and
proofs/radii.stet. The proofs are of the source, and not of what it's compiled to.

## What's only tested

- **That the stages that use floats are right.** rounding.tests tries the very statement that the
  proofs suppose, on ties, near ties and floats of every size. That includes weights and radii,
  equal or not, that are any amount larger or smaller than the coordinates. Other tests check each
  error bound and the expansions' arithmetic, and compare the answers with a determinant in big
  integers.
- **That a side, circle or sphere test's tie is broken as "Breaking ties" says, and that each then
  agrees with itself.** Broken ties, with weights, radii or neither, are compared with the whole
  polynomial of the changed points.
- **That the tests agree with each other on flat triangles and tetrahedra.**
- **That meshing works.** Keeping the empty circles or spheres has to give meshes with no holes or
  overlaps, even with weights or radii and repeated points, and has to use the right copy of each.
  Flipping without weights or repeats has to leave no holes or overlaps either, in the plane and in
  space.
- **That the benchmark's mesher gives the example's kind of mesh,** once its flat cells are dropped.
- **That a place's owner is a corner of the mesh, and that every walk ends there.**
- **Which stage settles a call,** and that the shortcuts don't change it. The tests compare them
  with a plain version, in tests/plain.tests. That a clear call is plain, and the ranges that need
  no big integers, are only tested too. Radii are tested for those two, and on a small grid for
  giving the stages that their squares do.
- **That a call allocates only where "Speed" says that it may.** tests/allocation.tests counts the
  bytes, on hard samples and on grids in any units and at any origin.
- **That each kind of build is right.** test/optimized.sh runs all of the tests on optimized vector
  code, and test/meshing.sh checks the built benchmark's answers. test/javascript_and_wasm.sh runs
  the examples, tests/builds.tests and near misses at every scale as JavaScript and as Wasm. The
  scripts in slow/ go further. Those builds run no claims, so there rounding.tests checks each
  call's answer, and not each stage's. test/importing.sh builds a program that adds the package.
