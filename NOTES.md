# Notes

## Open questions about the spec
- **Should the rule for copies cover flat triangles and tetrahedra?** It can't while every sign
  stays as it is, so rule 5 leaves them out. (0, 0), (1, 0), (2, 0), numbered 1, 2, 3, turn left,
  and a copy of the first that's numbered 0 counts as inside their circle.

## Rules that must always hold
1. Every sign is the one that exact arithmetic gives, and zero means truly degenerate.
2. Swapping two points flips the sign, with tie-breaking or without.
3. With tie-breaking, distinctly numbered points never give zero.
4. Tie-breaking never changes a sign that wasn't zero.
5. As long as each point keeps its own number, broken ties agree this far. A cell is a triangle or
   a tetrahedron, and it's flat if its side test without numbers is zero.
   - Each test agrees with itself, even on repeated points.
   - For points at different places, the tests agree with each other. One that the side tests put
     inside a cell is inside its circle or sphere, so edges may be flipped.
   - Of two copies of a point, the lower-numbered is outside the circle or sphere of a cell that has
     the other as a corner, wherever the side tests put it, and the higher-numbered is inside. If
     the cell is flat, either may be inside or outside.
   - With numbers passed only to the circle or sphere test, the cells that aren't flat and whose
     circles or spheres are empty fill the hull exactly once. They use only the highest-numbered
     copy of each point.
6. A NaN or an infinity is refused and never gets a sign. Nothing else is refused.

## Other rules
- A tie is broken by moving the lowest-numbered point toward +x, then +y, then +z, and then the next
  point in the same way. In a circle or sphere test, something else is tried first: the
  lowest-numbered point counts as just outside the circle or sphere through the others. If the
  others are flat, the next lowest is tried, and so on.
- Numbers may be any Ints, and only their order matters.
- -0.0 is the same coordinate as 0.0.
- The stage may depend on the order of the arguments. It's the first one that can settle the call,
  even where a shortcut found the sign.
- `NotFinite` gives the position of the first bad point among the arguments, counting from 0.
