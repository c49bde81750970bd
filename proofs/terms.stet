// Why each term that `ties` works out has the sign of its coefficient.

part of ties

// The position of the second lowest of five numbers.
spec fn second_lowest<n>(numbers: [Int; n]) -> Int {
  if n != sphere_points {
    0
  } else {
    exact.other(lowest(four_others(numbers, lowest(numbers))), lowest(numbers))
  }
}

// No term that comes before the lowest-numbered point's shift along this axis can matter.
spec fn may_shift<d, n>(points: [[F64; d]; n], axis: Int) -> Bool {
  evident.is_flat(points, axis) or (n != d + round_surplus and axis == 0)
}

// The sign from shifting the first point, or else for a sphere, from raising the second as well.
spec fn shift_sign(rows: [Row], first: Int, second: Int, axis: Int) -> Int {
  if not (0 <= first < rows.size and 0 <= second < rows.size) { return 0 }
  alone = exact.shifted(rows, first, axis)
  if alone != 0 or rows.size < 5 { return sign_of(alone) }
  sign_of(exact.raised(rows.with_item_at(first, exact.unit(axis)), second))
}

// The sign of a circle test, or else from raising one of its points.
spec fn circle_sign(rows: [Row], at: Int) -> Int {
  if not (0 <= at < rows.size) { return 0 }
  if exact.det(rows) != 0 { sign_of(exact.det(rows)) } else { sign_of(exact.raised(rows, at)) }
}

proof fn raised_is_side<d, n>(points: [[F64; d]; n], at: Int) {
  require n == d + round_surplus, 0 <= at < n

  spec (a, b, c) = (points[other(0, at)], points[other(1, at)], points[other(2, at)])
  spec found = exact.raised(rows_of(points), at)
  claim if d == 2 { found == signed(exact.value([a, b, c]), at + n) }
  claim if n == sphere_points {
    found == signed(exact.value([a, b, c, points[other(3, at)]]), at + n)
  }

  exact.raised_is_side(rows_of(points), at)
}

// A point of space, without one axis.
spec fn seen_along<d>(point: [F64; d], axis: Int) -> [F64; 2] {
  require 0 <= axis < 3, d == 3

  [point[other(0, axis)], point[other(1, axis)]]
}

proof fn shifted_is_smaller_test<d, n>(
  points: [[F64; d]; n],
  numbers: [Int; n],
  at: Int,
  axis: Int,
) {
  require are_finite(points), 0 <= at < n, may_shift(points, axis)

  spec found = shift_sign(rows_of(points), at, second_lowest(numbers), axis)
  spec x = other(0, axis)
  spec (a, b) = (points[other(0, at)], points[other(1, at)])
  claim if n == line_points { found == signed(compare(b[x], a[x]), at + axis + 1) }
  claim if d == 2 and n == d + round_surplus {
    c = points[other(2, at)]
    found == signed(compare(a[x], b[x]) * compare(a[x], c[x]) * compare(b[x], c[x]), at + axis + 1)
  }

  claim if d == 3 and n == plane_points {
    c = points[other(2, at)]
    found == signed(
      exact.sign([seen_along(a, axis), seen_along(b, axis), seen_along(c, axis)]),
      at + axis + 1,
    )
  }

  claim if n == sphere_points and at == lowest(numbers) {
    found == signed(
      circle_sign(rows_of(four_seen(points, at, axis)), lowest(four_others(numbers, at))),
      at + axis + 1,
    )
  }

  rows = rows_of(points)
  exact.moved_last(rows, at, exact.unit(axis))
  (p, q) = (exact.row(a), exact.row(b))
  if n == line_points {
    exact.shifted_line(p, q, axis)
    exact.floats_compare(b[x], a[x])
  } else if n != sphere_points {
    c = points[other(2, at)]
    r = exact.row(c)
    prove rows.without(at) + [exact.unit(axis)] == [p, q, r, exact.unit(axis)]
    if d == 2 {
      evident.flat_rows(points, axis)
      prove p.along(axis) == q.along(axis) and p.along(axis) == r.along(axis)
      exact.shifted_circle(p, q, r, axis)
      exact.floats_compare(a[x], b[x])
      exact.floats_compare(a[x], c[x])
      exact.floats_compare(b[x], c[x])
    } else {
      exact.shifted_plane(p, q, r, axis)
      seen_line(a, b, c, axis)
    }
  } else {
    next = lowest(four_others(numbers, at))
    shifted_is_circle(points, at, next, axis)
  }
}

proof fn seen_line<d>(a: [F64; d], b: [F64; d], c: [F64; d], axis: Int) {
  require 0 <= axis < 3, d == 3

  claim exact.value([seen_along(a, axis), seen_along(b, axis), seen_along(c, axis)]) == exact.det3(
    exact.dropped(exact.row(a), axis, 0),
    exact.dropped(exact.row(b), axis, 0),
    exact.dropped(exact.row(c), axis, 0),
  )
}

spec fn four_seen<d, n>(points: [[F64; d]; n], at: Int, axis: Int) -> [[F64; 2]; 4] {
  require n == sphere_points, d == 3, 0 <= at < 5, 0 <= axis < 3

  [
    seen_along(points[other(0, at)], axis),
    seen_along(points[other(1, at)], axis),
    seen_along(points[other(2, at)], axis),
    seen_along(points[other(3, at)], axis),
  ]
}

proof fn seen_row<d>(point: [F64; d], axis: Int, level: Int) {
  require 0 <= axis < 3, d == 3, exact.row(point).along(axis) == level

  claim exact.row(seen_along(point, axis)) == exact.dropped(exact.row(point), axis, level * level)
}

proof fn shifted_is_circle<d, n>(points: [[F64; d]; n], at: Int, next: Int, axis: Int) {
  require n == sphere_points, d == 3, 0 <= at < 5, 0 <= next < 4, evident.is_flat(points, axis)

  spec (rows, seen) = (rows_of(points), rows_of(four_seen(points, at, axis)))
  claim shift_sign(rows, at, other(next, at), axis)
    == signed(circle_sign(seen, next), at + axis + 1)

  level = exact.whole(points[0][axis])
  rest = rows.without(at)
  prove every i in 0..4 { seen[i] == exact.dropped(rest[i], axis, level * level) } by {
    seen_row(points[other(i, at)], axis, level)
  }

  exact.moved_last(rows, at, exact.unit(axis))
  exact.shifted_sphere(rest, seen, axis, level * level)

  lifted = rows.with_item_at(other(next, at), exact.lift(5))
  exact.moved_last(lifted, at, exact.unit(axis))
  exact.shifted_sphere(
    lifted.without(at),
    seen.with_item_at(next, exact.lift(4)),
    axis,
    level * level,
  )
  prove lifted.with_item_at(at, exact.unit(axis))
    == rows.with_item_at(at, exact.unit(axis)).with_item_at(other(next, at), exact.lift(5))
  prove exact.raised(rows.with_item_at(at, exact.unit(axis)), other(next, at))
    == signed(exact.raised(seen, next), at + axis + 1)
}
