# Notes

## Open questions about the spec
- **What is the supported range?** The spec doesn't say. Here it's every finite F64, since a tiny
  coordinate such as 1e-200 is easy to get from a calculation. Expansions can't hold the products
  of such numbers, so those cases go to big integers, a stage that the spec doesn't mention.
- **Which side of a plane is positive?** Here it's above, as the spec words the question. That's
  the opposite of Shewchuk's `orient3d`, so the functions don't use his names.
- **What if two points have the same number?** The spec only covers distinct numbers. Here the call
  gives the exact sign, and leaves a tie as zero.

## Rules that must always hold
1. Every sign is the one that exact arithmetic gives, and zero means truly degenerate.
2. Swapping two points flips the sign, with tie-breaking or without.
3. With tie-breaking, distinctly numbered points never give zero.
4. Tie-breaking never changes a sign that wasn't zero.
5. Broken ties never contradict each other, within one test or between tests: they all describe
   one slightly changed set of points.
6. A NaN or an infinity is refused and never gets a sign. Nothing else is refused.

## Other rules
- A tie is broken by moving the lowest-numbered point toward +x, then +y, then +z, and then the next
  point in the same way. In a circle or sphere test, something else is tried first: the
  lowest-numbered point counts as just outside the circle or sphere through the others.
- Numbers may be any Ints, and only their order matters.
- -0.0 is the same coordinate as 0.0.
- The stage may depend on the order of the arguments.
- `NotFinite` gives the position of the first bad point among the arguments, counting from 0.
