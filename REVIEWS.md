# Reviews

## 2027-01-07, after radii were added

No call gave a wrong answer, panicked or was slow. There's one fault, and it's in the proofs.

### Found: what the proofs suppose of radii is false

- **Input.** In a test in rounding.tests,
  `check_radii([[0.0, 0.0], [4e-50, 0.0], [0.0, 4e-50], [1e-50, 1e-50]], [1e300; 4])`.
- **The right answer.** It passes. `rounding.is_right_with_radii()` says that every stage that uses
  floats gives the exact sign or none, for all points and radii. The exact sign here is 1.
- **What it did.** The test fails with "claim is false", and `digits.determinant_sign` gives 0. A
  sphere fails too, on (0, 0, 0), (4x, 0, 0), (0, 4x, 0), (0, 0, 4x), (x, x, x), with x = 1e-45 and
  five radii of 1e305.
- **The harm.** `in_circle_with_radii` itself rightly gives 1 here. But a proof that supposes
  something false says nothing. That's eight in proofs/radii.stet (`*_is_exact`, `*_swaps` and
  `*_goes_by_power`), and `has_right_sign` for unequal radii. Each call's own claim of an exact sign
  stands, since it only supposes something of that call's input. What's lost is that a swap flips a
  circle or sphere test's broken tie with unequal radii. README.md now calls that only tested.

### Tried

- 3 million hard calls of all ten functions from an importing program, against exact integers in
  Python: ties built from known answers, near misses, repeats, flat points, mixed sizes, the edges
  of each stage's range, NaNs, infinities and extreme numbers. The 380,000 broken ties were compared
  with really moving and lightening the points. None in README.md's range needed big integers.
- Parts of those again as development, release, AVX2, JavaScript and Wasm builds, at least 200,000
  each. Signs and stages were the same.
- The proofs' supposition itself on 20,000 of those inputs, where it held.
- Equal weights and equal radii, up to the largest float, against none, on 66,000 calls each.
- 600 small meshes with repeats and many ties, with weights, radii or neither. Each filled its hull
  once and used the right copies, and every walk ended at the owner.
- The ticket's cases (of case 8, the cells) and README.md's three examples. In an importing program,
  `stet prove`, `stet prove deps`, `stet release` and `claim never panics except ["deep recursion"]`.

### Known gaps that could hurt a user, for the owner to decide

README.md names each of these, and each does as it says.

- **Repeated points can break a mesher that flips edges.** With (0, 0), (4, -1), (4, 1), (0, 0),
  numbered 1, 2, 3, 0, the last is inside the triangle and outside its circle. No call warns of it.
- **The rule for copies fails on a flat cell.** (0, 0), (1, 0), (2, 0), numbered 1, 2, 3, turn left,
  and a copy of the first that's numbered 0 is inside their circle.
- **Radii and `r * r` can't be mixed in a mesh.** With a (0.1, 0), and b and q at (0, 0), a nearer
  test gives 0 for radii 0.1 and 0, but 1 for weights `0.1 * 0.1` and 0.
- **Exact signs rest on a supposition that's only tested.** The gate passed while it was false.
