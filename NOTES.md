# Notes

README.md explains the terms that are used here.

## Rules that must always hold
1. Every sign is the one that exact arithmetic gives, and zero means truly degenerate. In a circle
   or sphere test, each point's squared length counts as less by its weight. A nearer test compares
   a place's powers to two points. A radius r is the weight r², even where no float is that number.
2. Swapping two points, with their weights or radii and their numbers, flips the sign. In a nearer
   test, that's a and b.
3. Distinct numbers break every tie, and numbers never change a sign that wasn't zero.
4. As long as each point keeps its own number and weight, broken ties agree this far.
   - Each test agrees with itself, even on repeated points.
   - For points at different places and with equal weights, the tests agree with each other. One
     that the side tests put inside a cell is inside its circle or sphere, so edges may be flipped.
   - Of two copies of a point, the lighter is outside the circle or sphere of a cell that has the
     other as a corner, wherever the side tests put it, and the heavier is inside. Between equal
     weights, the lower-numbered counts as the lighter. This leaves out flat cells.
   - With any weights, and numbers passed only to the circle or sphere test, the cells that aren't
     flat and whose circles or spheres are empty fill the hull exactly once. Of a point's copies
     they can use only the heaviest, and of those the highest-numbered.
   - One point is nearer to a place than every other. If that mesh has cells, it's a corner, and
     stepping along edges to any nearer neighbor always ends there.
5. A coordinate, a weight or a radius that's a NaN or an infinity is refused and never gets a sign.
   Nothing else is refused, not even a radius whose square would overflow.
6. Equal weights or equal radii, of any size, give the signs and the stages that no weights do,
   broken ties included.
7. Negating a radius never changes a sign or its stage.
8. No call can give both weights and radii.
9. What the proofs suppose is only about the arithmetic in floats. It's true of every input that it
   speaks of, even one that no call would hand to that stage.
10. A call allocates only where README.md says that it may, with numbers or without. That goes by
    the call's own input, so a change of units or of origin that stays within those limits never
    makes it allocate.

## Other rules
- The shifts that break a tie move the lowest-numbered point toward +x, then +y, then +z, and then
  the next point in the same way. Each keeps its weight. Making a point lighter comes before those,
  and goes on to the next lowest number only if the other points are flat.
- Numbers may be any Ints, and only their order matters.
- -0.0 is the same weight as 0.0.
- The stage may depend on the order of the arguments. It's the first one that can settle the call.
- A close call with unequal radii may be settled at another stage than with their squares as
  weights.
- Every call's refusal has the same words.
