# predicates

Always-correct side, circle and sphere tests on floating-point coordinates. For any finite F64s,
each gives the sign that exact arithmetic would, so zero means truly degenerate and swapping two
points flips the sign. It adds precision only when it has to, and can break exact ties consistently.

Add it to a program with `stet add DIR geometry/predicates`, where DIR is this folder.

```stet
import geometry/predicates { in_circle, side_of_line }

fn main() {
  // Ordinary arithmetic says that this turns right.
  turn = side_of_line([0.5000000000000046, 0.5000000000000053], [12, 12], [24, 24])
  Console.print("{turn.sign} {turn.stage.name}")  // 1 compensated

  // A square's corners are on one circle, until their numbers break the tie.
  (a, b, c, d) = ([0.0, 0.0], [1.0, 0.0], [1.0, 1.0], [0.0, 1.0])
  Console.print("{in_circle(a, b, c, d).sign}")  // 0
  Console.print("{in_circle(a, b, c, d, numbers: [0, 1, 2, 3]).sign}")  // 1
}
```

demo/main.stet goes on to cut a grid into Delaunay triangles.

## The tests

A point is `[x, y]` or `[x, y, z]`. Each call returns an `Answer`, with a `sign` of -1, 0 or 1 and
the `stage` that settled it. It fails with `NotFinite` if a coordinate is a NaN or an infinity.

| Call | 1 means | 0 means |
|-|-|-|
| `side_of_line(a, b, c)` | a, b, c turn left (counterclockwise, with y up) | on one line |
| `side_of_plane(a, b, c, d)` | d is above a, b, c, from where they look counterclockwise | on one plane |
| `in_circle(a, b, c, d)` | d is inside, if `side_of_line(a, b, c)` is 1 | on one circle or line |
| `in_sphere(a, b, c, d, e)` | e is inside, if `side_of_plane(a, b, c, d)` is 1 | on one sphere or plane |

If you don't know which way a circle's or a sphere's points go around, multiply by their side test.
Axes are right-handed. If you're porting code that uses Shewchuk's `orient3d` and `insphere`, note
that both have the opposite signs to these.

## Stages

Every stage's sign is equally certain.

| Stage | How | What it settles |
|-|-|-|
| `plain` | Floats, with an error bound | Nearly everything |
| `compensated` | Two floats, with an error bound | Near ties, and ties that no rounding affects |
| `expansion` | Exact sums of floats | Other ties, and the very nearest misses |
| `big_integer` | Exact integers | Close calls and overflows with extreme coordinates |

Big integers are never needed if each coordinate is 0 or has a size from 1e-45 to 1e60.

Most of a grid's ties show in the coordinates themselves, as when the points are corners of a box.
Those skip the exact arithmetic, but still name the stage that it would have taken.

## Speed

These are rough times in ns for one call, with numbers, on a 2 GHz Xeon. They're averages over the
calls that Delaunay meshing makes for a million points. To get your own, build bench/meshing.stet
with `stet build bench/meshing.stet -o tmp/meshing`. bench/main.stet times each kind of tie alone.

| Points | Line | Circle | Plane | Sphere |
|-|-:|-:|-:|-:|
| Scattered | 5 | 4 | 6 | 8 |
| A grid with a spacing of 1 or 0.1, near the origin or at survey offsets | 8 | 20 | 29 | 45 |
| On a circle or a sphere | 5 | 7 | 7 | 60 |
| On a sloping line or plane, until they were rounded | 11 | 48 | 12 | 55 |

The compiler can vectorize that benchmark's loop, so a clear call on its own takes longer than the
first row says. Close calls rely on fused multiply-add, and are much slower in JavaScript and Wasm,
which lack it.

A call allocates nothing unless it needs big integers, or expansions of differences that span more
than 65 bits. Those take up to a few µs, and more as the coordinates' sizes get further apart.

## Breaking ties

Pass `numbers`, with one Int for each point, such as its index in your list. A sign that would be
zero then becomes 1 or -1, at the stage `tie_break`, even if the points are all the same. Each point
counts as shifted infinitesimally, and lower numbers more (Simulation of Simplicity). Before that, a
circle or sphere test counts the lowest-numbered point as just outside the circle or sphere through
the others. Each point has to keep its number from call to call. If two points in a call have the
same number, a tie stays zero.

**For points at different places, the four tests agree with each other.** A point that the side
tests put inside a triangle or tetrahedron is inside its circle or sphere. So you may pass numbers
to every test, and flip edges.

With numbers, three points on a line count as a triangle, and four on a plane as a tetrahedron. If
you don't want such flat ones, pass numbers only to the circle or sphere test, as the demo does.

### The limit: repeated points

If a point is repeated, each test still agrees with itself, but the circle and sphere tests can
contradict the side tests. Of two copies of a point, the lower-numbered counts as outside a circle
or sphere through the other, wherever the side tests put it. (A flat triangle or tetrahedron has no
such circle or sphere, and there either copy may count as inside.)

Take a (0, 0), b (4, -1), c (4, 1) and d (0, 0), numbered 1, 2, 3 and 0. The line tests put d inside
the triangle a, b, c, yet `in_circle` gives -1. No real points are like that, and flipping edges
among them can make an edge twice, which breaks the mesh.

- **A mesher that flips edges must remove repeated points first.** Compare coordinates with `==`,
  since -0.0 and 0.0 are the same place.
- **The demo's way of meshing is safe with repeats.** Pass numbers only to the circle or sphere
  test. Skip each triangle or tetrahedron whose side test is zero, and keep the others whose circles
  or spheres are empty. They fill the hull exactly once, and use only the highest-numbered copy of
  each point.

## What's proved

These hold for all four tests, on every input.
- A call is refused just if it has a NaN or an infinity, and the refusal names the first such point.
- Every call ends, and none panics. That leaves out running out of memory, or of stack in the
  library that multiplies big integers. Code that calls the tests doesn't pass `must not panic`,
  but it can say `claim never panics except ["deep recursion"]`.
- With distinct numbers, the sign is never zero.
- Numbers never change an answer whose sign wasn't zero, and repeated numbers change nothing.

**The rest suppose one thing, which is only tested:** that when a stage that uses floats gives a
sign, it's the exact one. That's the error bounds, the expansions, and two shortcuts that find a tie
by arithmetic (a line's equal products, and coordinates too coarse to miss). rounding.stet states
it. The prover can't relate a rounded result to the exact one, so the reasons are in comments. A
slip in that arithmetic could break all three of these rules and still pass `stet prove`.
- Every sign that isn't a broken tie is that of a textbook determinant in whole numbers
  (exact.stet), and a tie is only broken if that's zero. Big integers, and the ties that show in
  equal coordinates, are proved right outright.
- Swapping two points, along with their numbers if they have any, flips the sign.
- A point that the side tests put inside a triangle or tetrahedron is inside its circle or sphere,
  if it isn't at a corner. A corner's copy is inside if its number is higher, and outside if it's
  lower. Both leave out flat triangles and tetrahedra.

The rules for one call are in predicates.stet, and those for several are in proved.stet. The proofs
are of the source, and not of what it's compiled to.

## What's only tested

- **That the stages that use floats are right.** rounding.tests tries the very statement that the
  proofs suppose, on ties, near ties and floats of every size. Other tests check each error bound
  and the expansions' arithmetic, and compare the answers with a determinant in big integers.
- **That a tie is broken as "Breaking ties" says, and that each test then agrees with itself.**
  Broken ties are compared with the whole polynomial of the changed points.
- **That the tests agree with each other on flat triangles and tetrahedra.**
- **That meshing works.** Keeping the empty circles or spheres has to give meshes with no holes or
  overlaps, even with repeated points. So does flipping without repeats, in the plane and in space.
- **Which stage settles a call,** and that the shortcuts don't change it. The tests compare them
  with a plain version, in tests/plain.tests.
- **That each kind of build is right.** test/optimized.sh runs all of the tests on optimized vector
  code, and test/meshing.sh checks the built benchmark's answers. test/javascript_and_wasm.sh runs
  the examples, tests/builds.tests and near misses at every scale as JavaScript and as Wasm. The
  scripts in slow/ go further. Those builds run no claims, so there rounding.tests checks each
  call's answer, and not each stage's.
