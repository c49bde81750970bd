// Why a swap flips the sign.

part of ties

pub proof fn swap_flips<d, n>(
  points: [[F64; d]; n],
  numbers: [Int; n],
  swapped: [[F64; d]; n],
  renumbered: [Int; n],
  i: Int,
  j: Int,
) {
  require are_finite(points), is_swap(points, swapped, i, j), is_swap(numbers, renumbered, i, j)

  claim are_finite(swapped), exact.sign(swapped) == -exact.sign(points)
  claim every before: Sign {
    every after: Sign {
      if has_right_sign(points, some(numbers), before, no_weights)
          and has_right_sign(swapped, some(renumbered), after, no_weights) {
        after == -before
      }
    }
  }

  exact.swap_negates(rows_of(points), i, j)
  prove rows_of(swapped) == exact.swapped(rows_of(points), i, j)
  swap_keeps_ranks(numbers, renumbered, i, j)
  if are_distinct(numbers) {
    swap_changes_parity(numbers, renumbered, i, j)
    swap_keeps_sorted(points, numbers, swapped, renumbered, i, j)
    slow_way_flips(points, numbers, swapped, renumbered, i, j)
    prove leading_sign(swapped, renumbered, false) == -leading_sign(points, numbers, false)
    prove every before: Sign {
      every after: Sign {
        if is_broken_by(before, points, numbers, no_weights)
            and is_broken_by(after, swapped, renumbered, no_weights) {
          after == -before
        }
      }
    } by {
      unfold is_broken_by(before, points, numbers, no_weights)
      unfold is_broken_by(after, swapped, renumbered, no_weights)
      cases leading_sign(points, numbers, false) == 0
    }
  }
}

// This doesn't suppose anything about rounding.
proof fn slow_way_flips<d, n>(
  points: [[F64; d]; n],
  numbers: [Int; n],
  swapped: [[F64; d]; n],
  renumbered: [Int; n],
  i: Int,
  j: Int,
) {
  require are_distinct(numbers), is_swap(points, swapped, i, j), is_swap(numbers, renumbered, i, j)

  claim if break_tie_in_order(points, numbers, no_weights) returns before
      and break_tie_in_order(swapped, renumbered, no_weights) returns after {
    after == -before
  }

  swap_changes_parity(numbers, renumbered, i, j)
  swap_keeps_sorted(points, numbers, swapped, renumbered, i, j)
}

proof fn swap_changes_parity<n>(numbers: [Int; n], renumbered: [Int; n], i: Int, j: Int) {
  require are_distinct(numbers), is_swap(numbers, renumbered, i, j)

  claim inversions(renumbered) % 2 != inversions(numbers) % 2 by {
    cases i
    cases j
  }
}

proof fn swap_keeps_sorted<d, n>(
  points: [[F64; d]; n],
  numbers: [Int; n],
  swapped: [[F64; d]; n],
  renumbered: [Int; n],
  i: Int,
  j: Int,
) {
  require are_distinct(numbers), is_swap(points, swapped, i, j), is_swap(numbers, renumbered, i, j)

  claim identical(in_order(swapped, renumbered), in_order(points, numbers))

  swap_keeps_ranks(numbers, renumbered, i, j)
  ranks_follow_numbers(numbers)
  prove every k in 0..n {
    identical(in_order(swapped, renumbered)[rank_of(numbers, numbers[k])], points[k])
  }

  prove every rank in 0..n {
    identical(in_order(swapped, renumbered)[rank], in_order(points, numbers)[rank])
  } by {
    prove identical(in_order(points, numbers)[rank], points[position_of(numbers, rank)])
  }
}
