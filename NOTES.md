# Notes

## Open questions about the spec
None.

## Rules that must always hold
A place's power to a point is their squared distance minus the point's weight, which is 0 if none is
given. A point with radius r has the weight r², exactly, even where no float is that number. A cell
is a triangle or a tetrahedron, and it's flat if its side test without numbers is zero.

1. Every sign is the one that exact arithmetic gives, and zero means truly degenerate. In a circle
   or sphere test, each point's squared length counts as less by its weight. A nearer test compares
   a place's powers to two points.
2. Swapping two points, with their weights or radii and their numbers, flips the sign. In a nearer
   test, that's a and b.
3. With tie-breaking, distinctly numbered points never give zero.
4. Tie-breaking never changes a sign that wasn't zero.
5. As long as each point keeps its own number and weight, broken ties agree this far.
   - Each test agrees with itself, even on repeated points.
   - For points at different places and with equal weights, the tests agree with each other. One
     that the side tests put inside a cell is inside its circle or sphere, so edges may be flipped.
   - Of two copies of a point, the lighter is outside the circle or sphere of a cell that has the
     other as a corner, wherever the side tests put it, and the heavier is inside. Between equal
     weights, the lower-numbered counts as the lighter. This leaves out flat cells.
   - With any weights, and numbers passed only to the circle or sphere test, the cells that aren't
     flat and whose circles or spheres are empty fill the hull exactly once. Of a point's copies
     they can use only the heaviest, and of those the highest-numbered.
   - One point is nearer to a place than every other. If that mesh has cells, it's a corner, and
     stepping along edges to any nearer neighbor always ends there.
6. A coordinate, a weight or a radius that's a NaN or an infinity is refused and never gets a sign.
   Nothing else is refused, not even a radius whose square would overflow.
7. Equal weights give the signs that no weights do, broken ties included.
8. Equal radii give the signs and stages that no weights do, broken ties included.
9. Negating a radius never changes an answer, or its stage.
10. No call can give both weights and radii.
11. What the proofs suppose is only about the arithmetic in floats. It's true of every input that it
    speaks of, even one that no call would hand to that stage.
12. A call allocates only where README.md says that it may, with numbers or without. That goes by
    the call's own input, so a change of units or of origin that stays within those limits never
    makes it allocate.

## Other rules
- A tie is broken by moving the lowest-numbered point toward +x, then +y, then +z, and then the next
  point in the same way. Each keeps its weight. In a circle, sphere or nearer test, something else
  is tried first: the lowest-numbered point counts as infinitesimally lighter. If the others are
  flat, the next lowest is tried, and so on.
- Numbers may be any Ints, and only their order matters.
- -0.0 is the same coordinate or weight as 0.0.
- The stage may depend on the order of the arguments. It's the first one that can settle the call,
  even where a shortcut found the sign.
- Equal weights, of any size, also give the stage that no weights do.
- A close call with unequal radii may be settled at another stage than with their squares as
  weights.
- `NotFinite` gives the position of the first point with a bad coordinate, weight or radius,
  counting from 0. A nearer test's place is at position 2. Every call's refusal has the same words.
