# predicates

This package tells geometry code whether three points turn left or right, whether a point is above a
plane or inside a circle or sphere, and which of two points is nearer. Ordinary arithmetic rounds,
so it can put a point on both sides of a line, and break a mesh. For any finite F64s, these tests
give the sign that exact arithmetic would, and only add precision when they have to.

## Meshing points

Add the package to your program with `stet add DIR geometry/predicates`, where DIR is this folder.

Its main job is to build a Delaunay mesh. That cuts the points' *hull*, which is the smallest convex
shape around them, into *cells*. A cell is a triangle in the plane, or a tetrahedron in space, and
it belongs in the mesh if no point is inside the circle or sphere through its corners. A cell with
no area or volume is *flat*.

A point that's exactly on such a circle is a *tie*, and a grid is full of them. To have them broken
consistently, give each point its own *number*, such as its index in your list. This program meshes
two squares by trying every triangle.

```stet
import geometry/predicates { Point2, in_circle, side_of_line }

fn is_cell(points: [Point2], i: Int, j: Int, k: Int) -> Bool {
  (a, b, c) = (points[i], points[j], points[k])

  // This is 1 or -1 as the corners go around one way or the other, and 0 if the triangle is flat.
  turn = side_of_line(a, b, c).sign
  if turn == 0 { return false }

  for other, d in points {
    if [i, j, k].has(other) { continue }

    // The point is inside the circle if this has the same sign as the turn.
    if in_circle(a, b, c, d, numbers: [i, j, k, other]).sign == turn { return false }
  }

  true
}

fn main() {
  points: [Point2] = [[0, 0], [0.1, 0], [0.2, 0], [0, 0.1], [0.1, 0.1], [0.2, 0.1]]
  var cells = List<[Int; 3]>()
  for i in 0..points.size {
    for j in i + 1..points.size {
      for k in j + 1..points.size {
        if is_cell(points, i, j, k) { cells.push([i, j, k]) }
      }
    }
  }

  Console.print("{cells}")  // [[0, 1, 3], [1, 2, 4], [1, 3, 4], [2, 4, 5]]
}
```

In space, do the same with `side_of_plane` and `in_sphere`. This is *the safe way* to mesh: skip the
flat cells, pass numbers only to the circle or sphere test, and keep each cell whose circle or
sphere is empty. Those cells fill the hull exactly once, even if some points are repeated. Of a
point's copies, they use only the highest-numbered.

### Millions of points

Trying every cell only suits a few points. bench/mesher.stet, which is the benchmark's mesher,
handles millions, in the plane or in space. **As it stands, it doesn't give the safe way's mesh.**
- It needs points at different places, so remove repeats first. It also needs at least three points
  in the plane, or four in space.
- It also returns flat cells, and there can be very many. For 1,000 points on one line in space, it
  makes nearly half a million.
- To get the safe way's mesh, drop each cell whose `side_of_line` or `side_of_plane` without numbers
  is 0.

## The tests

A point is `[x, y]` or `[x, y, z]`, and the axes are right-handed. There are two *side tests*, a
*circle test*, a *sphere test* and two *nearer tests*. Each returns an `Answer`, whose `sign` is -1,
0 or 1, and whose `stage` says what kind of arithmetic found it. Zero is never a rounding error, and
swapping two points (but not the place q) flips the sign.

| Call | 1 means | 0 means |
|-|-|-|
| `side_of_line(a, b, c)` | a, b, c turn left (counterclockwise, with y up) | on one line |
| `side_of_plane(a, b, c, d)` | d is above a, b, c, from where they look counterclockwise | on one plane |
| `in_circle(a, b, c, d)` | d is inside, if `side_of_line(a, b, c)` is 1 | on one circle or line |
| `in_sphere(a, b, c, d, e)` | e is inside, if `side_of_plane(a, b, c, d)` is 1 | on one sphere or plane |
| `nearer_in_plane(a, b, q)` | a is nearer than b to the place q | they're equally near |
| `nearer_in_space(a, b, q)` | the same, in space | they're equally near |

If you don't know which way a circle's or a sphere's points go around, multiply by their side test.
If you're porting code that uses Shewchuk's `orient3d` and `insphere`, note that both have the
opposite signs to these.

A call that's given a NaN or an infinity fails with `NotFinite`. That has the position of the first
such point, counting from 0, so a nearer test's q is at position 2.

## Ties

Any sign of zero is a tie. To break ties, pass `numbers`, with one Int for each point, or in a
nearer test for a and b only. A sign that would be zero then becomes 1 or -1, even if the points are
all the same. Each point has to keep its number from call to call. If two points in a call have the
same number, a tie stays zero.

A circle, sphere or nearer test first decides against the lowest-numbered point, and then the next.
That point counts as just outside the circle or sphere through the others, or as the further of the
two. If that settles nothing, and in any side test, each point counts as shifted infinitesimally,
and lower numbers more (Simulation of Simplicity). So if a side test has numbers, three points on a
line count as a triangle, and four on a plane as a tetrahedron.

**For points at different places, the tests agree with each other.** A point that the side tests put
inside a cell is inside its circle or sphere. So you may pass numbers to every test, and mesh by
flipping edges.

### The limit: repeated points

If a point is repeated, each test still agrees with itself, but the circle and sphere tests can
contradict the side tests. Of two copies of a point, the lower-numbered is outside the circle or
sphere of a cell that has the other as a corner, wherever the side tests put it, and the
higher-numbered is inside. A flat cell has no such circle or sphere, and there either copy may count
as inside.

Take a (0, 0), b (4, -1), c (4, 1) and d (0, 0), numbered 1, 2, 3 and 0. The side tests put d inside
the triangle a, b, c, yet `in_circle` gives -1. No real points are like that, and flipping edges
among them can make an edge twice, which breaks the mesh.

**A mesher that flips edges must remove repeated points first.** Compare coordinates with `==`,
since -0.0 and 0.0 are the same place.

## Weights

A *weight* gives a point more or less of the space around it. A place's *power* to a point is their
squared distance minus the point's weight, and the nearer point is the one with less power. In a
circle or sphere test, each point's x² + y² (+ z²) counts as less by its weight, exactly. So a
heavier last point is further inside.

Pass `weights` to a circle, sphere or nearer test, with one float of any sign and size for each
point but a nearer test's q. The side tests take none. Each point has to keep its weight from call
to call. Only the differences between weights matter, and equal weights give the same answers as
none. To decide a tie against a point is to count it as infinitesimally lighter.

- **A point can be hidden.** With unequal weights, the tests needn't agree with each other. A point
  inside a cell can be outside its circle or sphere, and so be left out of the mesh.
- **Between copies of a point, weight comes before number.** In the rule for repeated points, the
  lighter copy is outside and the heavier is inside. Numbers decide only between equal weights.
- **The safe way works with any weights.** Of a point's copies it can use only the heaviest, and of
  those the highest-numbered. The advice on the benchmark's mesher holds too, if you keep the
  heaviest copy when you remove repeats.
- **Each place has one *owner*,** which is nearer to it than every other point, given the same
  weights and numbers. If the mesh has cells, the owner is a corner, and stepping along edges to any
  nearer neighbor always ends there. If it has none, you have to compare all of the points.

demo/weighted.stet meshes weighted points, and walks to the owners of two places.

## Radii

For atoms, grains or bubbles, pass the radii that you have to `in_circle_with_radii`,
`in_sphere_with_radii`, `nearer_in_plane_with_radii` or `nearer_in_space_with_radii`. Each takes its
points, then `radii` in place of weights, and then any `numbers`.

```stet
import geometry/predicates { in_circle_with_radii }

fn main() {
  // The last radius is so small that its point is hidden.
  answer = in_circle_with_radii([0, 0], [4, 0], [0, 4], [1, 1], radii: [2.5, 2.5, 2.5, 0.25])
  Console.print("{answer.sign}")  // -1
}
```

A point with radius r has the weight r², and all that "Weights" says holds for it. A radius may be
any finite float. Its sign is ignored, so -2 and 2 are equal radii.

**The square is exact.** It isn't rounded, and can't overflow or underflow. So near a tie, the sign
can differ from the one that `r * r` gets as a weight. Use radii for all of a mesh's calls, or for
none.

## Stages

A call is *clear* if it's far from a tie, and *close* otherwise. Each call tries these kinds of
arithmetic in turn, and its `stage` names the one that settled it. Every stage's sign is equally
certain.

| Stage | How | What it settles |
|-|-|-|
| `plain` | Floats, with an error bound | Clear calls, which are nearly all |
| `compensated` | Two floats, with an error bound | Near ties, and ties that no rounding affects |
| `expansion` | Exact sums of floats | Other ties, and the very nearest misses |
| `big_integer` | Exact integers | Close calls and overflows with extreme coordinates, weights or radii |
| `tie_break` | The points' numbers | Every tie that's broken |

Big integers are never needed if each coordinate or radius is 0 or has a size from 1e-45 to 1e60,
and each weight is 0 or has a size from 1e-90 to 1e120. A clear call is plain, however large a
weight or radius its points share.

Most of a grid's ties show in the coordinates themselves, as when the points are corners of a box. A
*shortcut* spares those the exact arithmetic, but they still name the stage that it would have
taken. With unequal weights there's no such shortcut.

## Speed

These are rough times in ns for one call, with numbers, on a 2 GHz Xeon. They're averages over the
calls that meshing makes for a million points. To get your own, build the benchmark with
`stet build bench/meshing.stet -o tmp/meshing`. bench/main.stet times each kind of tie alone.

| Points | Line | Circle | Plane | Sphere |
|-|-:|-:|-:|-:|
| Scattered | 5 | 4 | 6 | 8 |
| A grid with a spacing of 1 or 0.1, near the origin or at survey offsets | 8 | 20 | 29 | 45 |
| On a circle or a sphere | 5 | 7 | 7 | 60 |
| On a sloping line or plane, until they were rounded | 11 | 48 | 12 | 55 |

These are for the same meshing with weights, and then for walks to the owners of a million places.
A quarter of the crystal's sphere tests are ties or near ties. With radii in place of weights, each
call takes 1 to 3 ns more.

| Weighted points | Circle | Sphere | Nearer in the plane | Nearer in space |
|-|-:|-:|-:|-:|
| Scattered atoms of four elements | 12 | 20 | 6 | 6 |
| A crystal of rock salt, with a spacing of 2.82 | 16 | 85 | 7 | 9 |

The compiler can vectorize the benchmark's loop, so a clear call on its own takes longer than the
first table's first row says. Close calls rely on fused multiply-add, and are much slower in
JavaScript and Wasm, which lack it.

### Allocation

A call allocates nothing, with numbers or without, unless it needs big integers or its own input
spans more than 65 bits. It's within that limit if there's one power of two, s, such that:
- Along each axis, the exact difference between any two of its points is a whole multiple of s, and
  smaller than 2^65 · s. A nearer test's q counts as a point.
- So are the sum and the difference of any two of its radii, unless all of them are equal.
- The difference between any two of its weights is a whole multiple of s², and smaller than
  2^130 · s².

The units and the origin don't matter otherwise, and no kind of tie is an exception. Beyond that
limit, a call still allocates nothing if it's settled at the stage `plain` or `compensated`. One
that does allocate takes up to a few µs, and more as the coordinates' sizes get further apart.

## What's proved

Unless it says otherwise, each rule holds for every test, on every input, with weights, radii or
neither. Each names the file that has its claims. The proofs are of the source, and not of what it's
compiled to.

- A call with a NaN or an infinity as a coordinate, a weight or a radius is refused, and no other
  is. The refusal names the first such point. (predicates.stet)
- Every call ends, and none panics. That leaves out running out of memory, or of stack in the
  library that multiplies big integers. Code that calls the tests doesn't pass `must not panic`, but
  it can say `claim never panics except ["deep recursion"]`. (predicates.stet)
- With distinct numbers, the sign is never zero. Numbers never change an answer whose sign wasn't
  zero. If two of a call's numbers are equal, it answers as if it had none. (proved/numbers.stet)
- Equal weights give a circle or sphere test the sign and the stage that none do, broken ties
  included. Equal radii do that for a nearer test too. (proved/equal_weights.stet)
- Negating a radius changes neither the sign nor the stage. (proved/negated_radii.stet)

### What the other proofs suppose

**The rest suppose one thing, which is only tested:** that when a stage or a shortcut works out a
sign with floats, it's the exact one (rounding.stet). The prover can't follow rounding, so a slip in
that arithmetic could break all of these rules and still pass `stet prove`. The big integers, and
the ties that show in equal coordinates, are proved right without it.

- Every sign is the one that exact arithmetic gives, as exact.stet defines it, unless that's zero
  and the tie was broken. A radius counts as its exact square. In a nearer test's tie, the higher
  number is the nearer. (proved/exact_signs.stet)
- Swapping two points, along with any weights, radii and numbers, flips the sign, even of a broken
  tie. For a nearer test, that's a and b. (proved/swaps.stet)
- Without weights, or with equal ones, a point that the side tests put inside a cell that isn't flat
  is inside its circle or sphere, if it isn't at a corner. (proved/agreement.stet)
- If a cell isn't flat, a copy of a corner is inside its circle or sphere if it's heavier than the
  corner, and outside if it's lighter. Between equal weights, the higher number counts as the
  heavier. With unequal radii, this is only tested. (proved/copies.stet)
- If a is nearer than b, and b than c, then a is nearer than c. So among points with distinct
  numbers, one is nearer than every other. (proved/nearness.stet)

## What's only tested

- **That the stages that use floats are right.** rounding.tests tries the very statement that the
  proofs suppose, on ties, near ties and floats of every size. That includes weights and radii,
  equal or not, that are any amount larger or smaller than the coordinates. Other tests check each
  error bound and the expansions' arithmetic, and compare the answers with a determinant in big
  integers.
- **That a side, circle or sphere test's tie is broken as "Ties" says, and that each test then
  agrees with itself.** Broken ties, with weights, radii or neither, are compared with the whole
  polynomial of the changed points.
- **That the tests agree with each other on flat cells.**
- **That meshing works.** The safe way has to leave no holes or overlaps, even with weights or radii
  and repeated points, and has to use the right copy of each. Flipping edges without weights or
  repeats has to leave none either, in the plane and in space.
- **That the benchmark's mesher gives the safe way's mesh,** once its flat cells are dropped.
- **That a place's owner is a corner of the mesh, and that every walk ends there.**
- **Which stage settles a call,** and that the shortcuts don't change it. Every kind of call is
  compared with a version that has no shortcuts, in tests/plain.tests. That a clear call is plain,
  and the ranges that need no big integers, are only tested too.
- **That a call allocates only where "Allocation" says that it may.** tests/allocation.tests counts
  the bytes, on hard samples and on grids in any units and at any origin.
- **That each kind of build is right.** test/optimized.sh runs all of the tests on optimized vector
  code, and test/meshing.sh checks the built benchmark's answers. test/javascript_and_wasm.sh runs
  known cases, tests/builds.tests and near misses at every scale as JavaScript and as Wasm, and the
  scripts in slow/ go further. Those builds run no claims, so there rounding.tests checks each
  call's answer, and not each stage's.
- **That a program can add the package.** test/importing.sh builds and runs this page's examples in
  one, and slow/importing.sh proves one that calls all ten functions.
