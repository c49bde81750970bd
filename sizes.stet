// Throughout the package, a call has n points in d dimensions, and m weights. Those sizes say which
// test it is, and these are their names.
//
//   Test     d       n   m
//   line     2       3   0
//   plane    3       4   0
//   circle   2       4   0 or 4
//   sphere   3       5   0 or 5
//   nearer   2 or 3  3   2        The third point is the place, which has no weight.
//
// They're constants because comparing a size with one keeps the other branch from being built. A
// function such as `is_nearer(m)` doesn't, and the prover then has to read, and importers are
// warned of, code that never runs.

// This tells a nearer test from all of the others.
pub const nearer_weights = 2

// A circle or sphere test is round, and has this many more points than dimensions.
pub const round_surplus = 2

pub const sphere_points = 5

// A nearer test has as many points as a line test, so it has to be ruled out first.
pub const line_points = 3

// A circle test has as many points as a plane test, so this is only for points in space.
pub const plane_points = 4
