# Reviews

## 2027-01-07, after radii were added

No call gave a wrong answer, panicked or was slow. There's one fault, and it's in the proofs.

### Found: what the proofs suppose of radii is false

- **Input.** In a test in rounding.tests,
  `check_radii([[0.0, 0.0], [4e-50, 0.0], [0.0, 4e-50], [1e-50, 1e-50]], [1e300; 4])`.
- **The right answer.** It passes. `rounding.is_right_with_radii()` says that every stage that uses
  floats gives the exact sign or none, for all points and radii. The exact sign here is 1.
- **What it did.** The test fails with "claim is false", and `digits.determinant_sign` gives 0. A
  sphere fails too, on (0, 0, 0), (4x, 0, 0), (0, 4x, 0), (0, 0, 4x), (x, x, x), with x = 1e-45 and
  five radii of 1e305.
- **The harm.** `in_circle_with_radii` itself rightly gives 1 here. But a proof that supposes
  something false says nothing. That's eight in proofs/radii.stet (`*_is_exact`, `*_swaps` and
  `*_goes_by_power`), and `has_right_sign` for unequal radii. Each call's own claim of an exact sign
  stands, since it only supposes something of that call's input. What's lost is that a swap flips a
  circle or sphere test's broken tie with unequal radii. README.md now calls that only tested.

### Tried

- 3 million hard calls of all ten functions from an importing program, against exact integers in
  Python: ties built from known answers, near misses, repeats, flat points, mixed sizes, the edges
  of each stage's range, NaNs, infinities and extreme numbers. The 380,000 broken ties were compared
  with really moving and lightening the points. None in README.md's range needed big integers.
- Parts of those again as development, release, AVX2, JavaScript and Wasm builds, at least 200,000
  each. Signs and stages were the same.
- The proofs' supposition itself on 20,000 of those inputs, where it held.
- Equal weights and equal radii, up to the largest float, against none, on 66,000 calls each.
- 600 small meshes with repeats and many ties, with weights, radii or neither. Each filled its hull
  once and used the right copies, and every walk ended at the owner.
- The ticket's cases (of case 8, the cells) and README.md's three examples. In an importing program,
  `stet prove`, `stet prove deps`, `stet release` and `claim never panics except ["deep recursion"]`.

### Known gaps that could hurt a user, for the owner to decide

README.md names each of these, and each does as it says.

- **Repeated points can break a mesher that flips edges.** With (0, 0), (4, -1), (4, 1), (0, 0),
  numbered 1, 2, 3, 0, the last is inside the triangle and outside its circle. No call warns of it.
- **The rule for copies fails on a flat cell.** (0, 0), (1, 0), (2, 0), numbered 1, 2, 3, turn left,
  and a copy of the first that's numbered 0 is inside their circle.
- **Radii and `r * r` can't be mixed in a mesh.** With a (0.1, 0), and b and q at (0, 0), a nearer
  test gives 0 for radii 0.1 and 0, but 1 for weights `0.1 * 0.1` and 0.
- **Exact signs rest on a supposition that's only tested.** The gate passed while it was false.

## 2027-01-07, a second look at the same code

No call gave a wrong answer or panicked. There's one small fault, and the one above is still open.

### Found: breaking a tie on a fine grid allocates, where README.md says that it won't

- **Input.** `side_of_plane([0, 2e-5, 0], [2e-5, 2e-5, 0], [0, 0, 0], [1e-5, 1e-5, 0])`, with
  `numbers: [0, 1, 2, 3]`.
- **The right answer.** 1, with no allocation. README.md allows one only for big integers, a nearer
  test, or differences that span more than 65 bits, and these span 54.
- **What it did.** It gave 1, and allocated 3 times. It doesn't without numbers, or with a spacing
  of 0.1. `in_sphere_with_radii` allocated 40 times on (x, 0, 0), (2x, 0, 2x), (2x, 0, 0),
  (2x, 0, x), (0, 0, x), with x = 1e-5, radii 0, 2x, 0, x, 2x and numbers 0 to 4. That took 2.6 µs,
  against 0.8 µs for x = 0.1.
- **The harm.** It only matters to a caller that mustn't allocate. On a grid of three points a side,
  up to 0.5% of random calls allocate at a spacing of 1e-5 or 2.82e-10 (rock salt, in meters). None
  did at 0.001, 0.1, 1 or 2.82.

### Tried

- Every way to place a side, circle or sphere test's points on small grids, with repeats, a random
  numbering, and weights, radii or neither. That's 59 million placements and 18 million ties, each
  at three spacings. All agreed with an independent tie-break in exact integers.
- That the tests agree on flat cells. All 5,896 points that were inside one, and not at a corner,
  were inside its circle or sphere.
- 30 million circle and sphere ties built by symmetry from full-length floats of mixed sizes, half
  with radii. Each gave 0, and then the known sign once a last bit was changed.
- All of those through a C library, from four threads at once. The 30 million ran again with the
  host flushing subnormals, rounding up and rounding toward zero, and no sign was wrong.
- 280 calls of all ten functions with literal arguments, also worked out in a `const` at build
  time. Signs and stages were those of the same calls at run time.
- README.md's two tables of times, at a million points. They're about right on a noisy machine, and
  the checksums match. The slowest call that I could make, with sizes far apart, took 0.3 ms.
- The benchmark against the commit before radii. Existing calls have the same checksums, and three
  unweighted clouds take the same number of instructions, within 0.01%.
- bench/mesher.stet on 2,000 small sets, most with repeats, against trying every cell. Its cells
  that aren't flat were always the right ones.

### A gap that could hurt a user, for the owner to decide

- **README.md offers bench/mesher.stet for large meshes, but it doesn't give the demo's mesh.** It
  also returns flat cells, and those can use a lighter copy. On the ticket's case 8, whose only cell
  is 0, 1, 2, it gives `[[0, 1, 2], [4, 1, 0]]` with the radii's squares as weights. README.md's own
  example gets that extra cell too. For 5,000 points on one line in space, it took 19 s to make and
  print 300 MB of flat cells. The file's comment rules out repeats, but README.md names neither
  that nor the flat cells.
