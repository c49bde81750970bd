// Both ways to break a tie start with the same term, so they agree if it isn't zero.

part of ties

// The sign from the first terms that could matter, for points in the order of their numbers. It's 0
// if those are all zero. With weights, it only covers the raises, which don't depend on them.
spec fn lead<d, n>(points: [[F64; d]; n], is_weighted: Bool) -> Int {
  opaque

  flat = evident.flat_axis(points)
  if n == d + round_surplus and flat is none {
    first_raise(rows_of(points), 0, raises_tried(points, is_weighted))
  } else if is_weighted {
    0
  } else {
    shift_sign(rows_of(points), 0, 1, flat else 0)
  }
}

spec fn lead_decides<d, n>(points: [[F64; d]; n], is_weighted: Bool) -> Bool {
  rounding.is_right() and are_finite(points) and lead(points, is_weighted) != 0
}

// The sign from the first terms, for points in any order.
pub spec fn leading_sign<d, n>(points: [[F64; d]; n], numbers: [Int; n], is_weighted: Bool) -> Int {
  signed(lead(in_order(points, numbers), is_weighted), inversions(numbers))
}

spec fn raises_tried<d, n>(points: [[F64; d]; n], is_weighted: Bool) -> Int {
  if is_weighted or has_repeat(points) { n - 1 } else { d - 1 }
}

spec fn first_raise(rows: [Row], from: Int, to: Int) -> Int {
  decreases to - from

  if not (0 <= from < min(to, rows.size)) { return 0 }
  if exact.raised(rows, from) != 0 {
    sign_of(exact.raised(rows, from))
  } else {
    first_raise(rows, from + 1, to)
  }
}

// The term shifts the first point along the axis, and does nothing else.
spec fn shifts_first_along(term: Term, axis: Int) -> Bool {
  every k in 0..3 {
    term[k] == if k == axis { some(0) } else { none }
  }
}

// If the points are flat along the axis, this puts them all at another level.
spec fn leveled<d, n>(points: [[F64; d]; n], axis: Int, level: F64) -> [[F64; d]; n] {
  opaque

  require 0 <= axis < d
  claim every i in 0..n {
    every k in 0..d {
      identical(
        result[i][k],
        if k == axis and evident.is_flat(points, axis) { level } else { points[i][k] },
      )
    }
  }

  var moved = points
  if evident.is_flat(points, axis) {
    for i in 0..n { moved[i][axis] = level }
  }

  moved
}

// A shift's coefficient is a test without its axis.
proof fn leveling_keeps_shift<d, n>(points: [[F64; d]; n], axis: Int, level: F64) {
  require are_finite(points), level.is_finite(), may_shift(points, axis)

  spec moved = leveled(points, axis, level)
  claim are_finite(moved), may_shift(moved, axis)
  claim shift_sign(rows_of(moved), 0, 1, axis) == shift_sign(rows_of(points), 0, 1, axis)

  if n == sphere_points {
    shifted_is_circle(points, 0, 0, axis)
    shifted_is_circle(moved, 0, 0, axis)
  } else {
    shifted_is_smaller_test(points, [0; n], 0, axis)
    shifted_is_smaller_test(moved, [0; n], 0, axis)
  }
}

// Points that are flat along another axis stay flat, so their terms would be zero.
proof fn others_are_not_flat<d, n>(points: [[F64; d]; n], axis: Int) {
  require are_finite(points), 0 <= axis < d, shift_sign(rows_of(points), 0, 1, axis) != 0

  claim every k in 0..d { k == axis or not evident.is_flat(points, k) }

  prove every k in 0..d { k == axis or not evident.is_flat(points, k) } by {
    if k != axis and evident.is_flat(points, k) {
      shifted = rows_of(points).with_item_at(0, exact.unit(axis))
      level = exact.whole(points[0][k])
      evident.flat_rows(points, k)
      exact.flat_is_zero(shifted, k, level)
      if n == sphere_points {
        exact.flat_is_zero(shifted.with_item_at(1, exact.lift(5)), k, level)
      }
    }
  }
}

// The first point has become a copy of the last, which is moved along the axis in that direction.
spec fn stands_in<d, n>(
  points: [[F64; d]; n],
  stand_ins: [[F64; d]; n],
  direction: Int,
  axis: Int,
) -> Bool {
  0 <= axis < d
    and (every i in 1..n { identical(stand_ins[i], points[i]) })
    and (every k in 0..d { k == axis or identical(stand_ins[0][k], points[n - 1][k]) })
    and direction != 0
    and direction == compare(stand_ins[0][axis], points[n - 1][axis])
}

proof fn stand_ins_lead<d, n>(
  points: [[F64; d]; n],
  stand_ins: [[F64; d]; n],
  direction: Int,
  axis: Int,
) {
  require are_finite(points), are_finite(stand_ins), may_shift(points, axis)
  require stands_in(points, stand_ins, direction, axis),
    shift_sign(rows_of(points), 0, 1, axis) != 0

  spec sign = if n == d + round_surplus and exact.sign(stand_ins) == 0 {
    first_raise(rows_of(stand_ins), 0, raises_tried(stand_ins, false))
  } else {
    exact.sign(stand_ins)
  }

  claim direction * sign == shift_sign(rows_of(points), 0, 1, axis)

  (rows, moved, level) = (rows_of(points), exact.row(stand_ins[0]), exact.whole(points[0][axis]))
  if n == d + round_surplus { evident.flat_rows(points, axis) }
  prove rows_of(stand_ins) == rows.with_item_at(0, moved)
  exact.floats_compare(stand_ins[0][axis], points[n - 1][axis])
  step = moved.along(axis) - rows[n - 1].along(axis)
  prove sign_of(step) == direction
  exact.stand_in_shifts(d, rows, moved, axis, level)
  exact.sign_of_product(step, exact.shifted(rows, 0, axis))
  prove exact.sign(stand_ins) == direction * sign_of(exact.shifted(rows, 0, axis))
  if exact.shifted(rows, 0, axis) == 0 {
    exact.flat_is_zero(rows.with_item_at(0, exact.lift(n)), axis, level)
    prove rows_of(stand_ins).with_item_at(0, exact.lift(n)) == rows.with_item_at(0, exact.lift(n))
    lifted = rows.with_item_at(1, exact.lift(n))
    exact.stand_in_shifts(d, lifted, moved, axis, level)
    exact.sign_of_product(step, exact.shifted(lifted, 0, axis))
    prove rows_of(stand_ins).with_item_at(1, exact.lift(n)) == lifted.with_item_at(0, moved)
    prove rows.with_item_at(0, exact.unit(axis)).with_item_at(1, exact.lift(n))
      == lifted.with_item_at(0, exact.unit(axis))
    prove sign == direction * sign_of(exact.shifted(lifted, 0, axis)) by {
      unfold first_raise(rows_of(stand_ins), 0, raises_tried(stand_ins, false)) 2
    }
  }
}

proof fn quick_term_leads<d, n>(
  points: [[F64; d]; n],
  numbers: [Int; n],
  tie: Tie<d>,
  sign: Int,
  is_weighted: Bool,
) {
  require not is_weighted or (n == d + round_surplus and tie.flat_axis() is none)
  require are_finite(points), are_distinct(numbers), evident.describes(tie, points), sign != 0
  require sign
    == if n == d + round_surplus and tie.flat_axis() is none {
      sign_of(exact.raised(rows_of(points), lowest_to_raise(numbers, tie)))
    } else {
      shift_sign(rows_of(points), lowest(numbers), second_lowest(numbers), tie.flat_axis() else 0)
    }

  claim leading_sign(points, numbers, is_weighted) == sign

  if n == d + round_surplus and tie.flat_axis() is none {
    raise_leads(points, numbers, lowest_to_raise(numbers, tie), is_weighted)
  } else {
    shift_leads(points, numbers, tie.flat_axis() else 0)
  }
}

// The lowest-numbered point whose raise matters decides, if it's among those that are tried.
pub proof fn raise_leads<d, n>(
  points: [[F64; d]; n],
  numbers: [Int; n],
  at: Int,
  is_weighted: Bool,
) {
  require n == d + round_surplus, are_finite(points), are_distinct(numbers), 0 <= at < n
  require exact.raised(rows_of(points), at) != 0
  require every i in 0..n {
    numbers[i] >= numbers[at] or exact.raised(rows_of(points), i) == 0
  }

  require rank_of(numbers, numbers[at]) < raises_tried(points, is_weighted)

  claim leading_sign(points, numbers, is_weighted) == sign_of(exact.raised(rows_of(points), at))

  (sorted, rank) = (in_order(points, numbers), rank_of(numbers, numbers[at]))
  rows = rows_of(sorted)
  ranks_follow_numbers(numbers)
  sorting_keeps_raise(points, numbers, at)
  prove every r in 0..rank { exact.raised(rows, r) == 0 } by {
    sorting_keeps_raise(points, numbers, position_of(numbers, r))
  }

  sorting_keeps_repeat(points, numbers)
  first_raise_is(rows, 0, rank, raises_tried(sorted, is_weighted))
  if evident.flat_axis(sorted) is some(flat) {
    evident.flat_rows(sorted, flat)
    exact.flat_is_zero(rows.with_item_at(rank, exact.lift(n)), flat, exact.whole(sorted[0][flat]))
  }
}

proof fn first_raise_is(rows: [Row], from: Int, at: Int, to: Int) {
  require 0 <= from <= at < min(to, rows.size), exact.raised(rows, at) != 0
  require every r in from..at { exact.raised(rows, r) == 0 }
  decreases at - from

  claim first_raise(rows, from, to) == sign_of(exact.raised(rows, at))

  if from < at { first_raise_is(rows, from + 1, at, to) }
}

proof fn shift_leads<d, n>(points: [[F64; d]; n], numbers: [Int; n], axis: Int) {
  require are_finite(points), are_distinct(numbers), may_shift(points, axis)
  require shift_sign(rows_of(points), lowest(numbers), second_lowest(numbers), axis) != 0

  claim leading_sign(points, numbers, false)
    == shift_sign(rows_of(points), lowest(numbers), second_lowest(numbers), axis)

  (sorted, first, second) = (in_order(points, numbers), lowest(numbers), second_lowest(numbers))
  (rows, unit) = (rows_of(sorted), exact.unit(axis))
  lowest_ranks(numbers)
  sorting_keeps_row(points, numbers, first, unit)
  if n == sphere_points {
    sorting_keeps_rows(points, numbers, first, unit, second, exact.lift(5))
  }

  prove shift_sign(rows, 0, 1, axis)
    == signed(shift_sign(rows_of(points), first, second, axis), inversions(numbers))

  flat = evident.flat_axis(sorted)
  others_are_not_flat(sorted, axis)
  if evident.is_flat(points, axis) { sorting_keeps_flat(points, numbers, axis) }
  prove flat == axis or (flat is none and n != d + round_surplus and axis == 0)
  prove lead(sorted, false) == shift_sign(rows, 0, 1, axis)
}
