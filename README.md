# predicates

Always-correct side, circle and sphere tests on floating-point coordinates. For any finite F64s,
each gives the sign that exact arithmetic would, so zero means truly degenerate and swapping two
points flips the sign. It adds precision only when it has to, and can break exact ties consistently.

Add it to a program with `stet add DIR geometry/predicates`, where DIR is this folder.

```stet
import geometry/predicates { in_circle, side_of_line }

fn main() {
  // Ordinary arithmetic says that this turns right.
  turn = side_of_line([0.5000000000000046, 0.5000000000000053], [12, 12], [24, 24])
  Console.print("{turn.sign} {turn.stage.name}")  // 1 compensated

  // A square's corners are on one circle, until their numbers break the tie.
  (a, b, c, d) = ([0.0, 0.0], [1.0, 0.0], [1.0, 1.0], [0.0, 1.0])
  Console.print("{in_circle(a, b, c, d).sign}")  // 0
  Console.print("{in_circle(a, b, c, d, numbers: [0, 1, 2, 3]).sign}")  // 1
}
```

demo/main.stet goes on to cut a grid into Delaunay triangles.

## The tests

A point is `[x, y]` or `[x, y, z]`. Each call returns an `Answer`, with a `sign` of -1, 0 or 1 and
the `stage` that settled it. It fails with `NotFinite` if a coordinate is a NaN or an infinity.

| Call | 1 means | 0 means |
|-|-|-|
| `side_of_line(a, b, c)` | a, b, c turn left (counterclockwise, with y up) | on one line |
| `side_of_plane(a, b, c, d)` | d is above a, b, c, from where they look counterclockwise | on one plane |
| `in_circle(a, b, c, d)` | d is inside, if `side_of_line(a, b, c)` is 1 | on one circle or line |
| `in_sphere(a, b, c, d, e)` | e is inside, if `side_of_plane(a, b, c, d)` is 1 | on one sphere or plane |

If you don't know which way a circle's or a sphere's points go around, multiply by their side test.
Axes are right-handed. If you're porting code that uses Shewchuk's `orient3d` and `insphere`, note
that both have the opposite signs to these.

## Stages

Every stage's sign is equally certain. These are rough times for one call on a Xeon, from
bench/main.stet, which you can build with `stet build bench/main.stet -o tmp/bench`.

| Stage | How | What it settles | Line | Plane | Circle | Sphere |
|-|-|-|-:|-:|-:|-:|
| `plain` | Floats, with an error bound | Nearly everything | 2 ns | 4 ns | 4 ns | 10 ns |
| `compensated` | Two floats, with an error bound | Near ties, and ties that no rounding affects | 20 ns | 50 ns | 60 ns | 150 ns |
| `expansion` | Exact sums of floats | Other ties, and the very nearest misses | 0.2 µs | 1.5 µs | 2 µs | 5 µs |
| `big_integer` | Exact integers | Close calls and overflows with extreme coordinates | 0.4 µs | 1 µs | 1.5 µs | 4 µs |

Big integers are never needed if each coordinate is 0 or has a size from 1e-45 to 1e60. They get
slower as the coordinates' sizes get further apart.

## Breaking ties

Pass `numbers`, with one Int for each point, such as its index in your list. A sign that would be
zero then becomes 1 or -1, at the stage `tie_break`, even if the points are all the same. It's the
sign that the points would have if each were changed infinitesimally, and lower numbers more
(Simulation of Simplicity). So the four tests agree with each other, as long as each point keeps its
number. If two points in a call have the same number, a tie stays zero.

With numbers, three points on a line count as a triangle. If you don't want such flat triangles,
pass numbers only to the circle or sphere test, as the demo does.

## What's proved

These hold for all four tests, and for every call that returns or fails.
- With distinct numbers, the sign is never zero.
- Numbers never change an answer whose sign wasn't zero, and repeated numbers change nothing.
- If the numbers broke a tie both before and after two points were swapped, along with their
  numbers, the two signs are opposite.
- Finite points are never refused.

## What's only tested

- **That each sign is exact,** and so that zero means degenerate and that a swap flips any other
  sign. The tests compare it with a textbook determinant in big integers, on ties, near ties and
  floats of every size. They also check each error bound and the expansions' arithmetic.
- **That broken ties agree with each other.** They're compared with the whole polynomial of the
  changed points, and have to give Delaunay meshes with no holes or overlaps.
- That a NaN or an infinity is always refused, which stage settles a call, and that none panics.
