// Why a swap flips the sign.

part of ties

pub proof fn swap_flips<d, n, m, W: Weight>(
  points: [[F64; d]; n],
  numbers: [Int; n],
  weights: [W; m],
  swapped: [[F64; d]; n],
  renumbered: [Int; n],
  reweighted: [W; m],
  i: Int,
  j: Int,
) {
  require are_finite(points), is_swap(points, swapped, i, j), is_swap(numbers, renumbered, i, j)
  require m == 0 or (m == n and is_swap(weights, reweighted, i, j))

  claim are_finite(swapped),
    exact.sign_with(swapped, reweighted) == -exact.sign_with(points, weights)
  claim every before: Sign {
    every after: Sign {
      if has_right_sign(points, some(numbers), before, weights)
          and has_right_sign(swapped, some(renumbered), after, reweighted) {
        after == -before
      }
    }
  }

  if m == 0 {
    exact.swap_negates(rows_of(points), i, j)
    prove rows_of(swapped) == exact.swapped(rows_of(points), i, j)
  } else {
    rows = exact.weighted_rows(points, weights)
    exact.swap_negates(rows, i, j)
    prove exact.weighted_rows(swapped, reweighted) == exact.swapped(rows, i, j)
  }

  swap_keeps_ranks(numbers, renumbered, i, j)
  if are_distinct(numbers) {
    swap_changes_parity(numbers, renumbered, i, j)
    swap_keeps_sorted(points, numbers, swapped, renumbered, i, j)
    slow_way_flips(points, numbers, weights, swapped, renumbered, reweighted, i, j)
    prove leading_sign(swapped, renumbered, m > 0) == -leading_sign(points, numbers, m > 0)
    prove every before: Sign {
      every after: Sign {
        if is_broken_by(before, points, numbers, weights)
            and is_broken_by(after, swapped, renumbered, reweighted) {
          after == -before
        }
      }
    } by {
      unfold is_broken_by(before, points, numbers, weights)
      unfold is_broken_by(after, swapped, renumbered, reweighted)
      cases leading_sign(points, numbers, m > 0) == 0
    }
  }
}

// This doesn't suppose anything about rounding.
proof fn slow_way_flips<d, n, m, W: Weight>(
  points: [[F64; d]; n],
  numbers: [Int; n],
  weights: [W; m],
  swapped: [[F64; d]; n],
  renumbered: [Int; n],
  reweighted: [W; m],
  i: Int,
  j: Int,
) {
  require are_distinct(numbers), is_swap(points, swapped, i, j), is_swap(numbers, renumbered, i, j)
  require m == 0 or (m == n and is_swap(weights, reweighted, i, j))

  claim if break_tie_in_order(points, numbers, weights) returns before
      and break_tie_in_order(swapped, renumbered, reweighted) returns after {
    after == -before
  }

  swap_changes_parity(numbers, renumbered, i, j)
  swap_keeps_sorted(points, numbers, swapped, renumbered, i, j)
  if m > 0 {
    swap_keeps_sorted(weights, numbers, reweighted, renumbered, i, j)
  }

  prove identical(in_order(reweighted, renumbered), in_order(weights, numbers))
}

proof fn swap_changes_parity<n>(numbers: [Int; n], renumbered: [Int; n], i: Int, j: Int) {
  require are_distinct(numbers), is_swap(numbers, renumbered, i, j)

  claim inversions(renumbered) % 2 != inversions(numbers) % 2 by {
    cases i
    cases j
  }
}

proof fn swap_keeps_sorted<T: Plain, m, n>(
  items: [T; m],
  numbers: [Int; n],
  swapped: [T; m],
  renumbered: [Int; n],
  i: Int,
  j: Int,
) {
  require m == n,
    are_distinct(numbers),
    is_swap(items, swapped, i, j),
    is_swap(numbers, renumbered, i, j)

  claim identical(in_order(swapped, renumbered), in_order(items, numbers))

  swap_keeps_ranks(numbers, renumbered, i, j)
  ranks_follow_numbers(numbers)
  prove every k in 0..n {
    identical(in_order(swapped, renumbered)[rank_of(numbers, numbers[k])], items[k])
  }

  prove every rank in 0..n {
    identical(in_order(swapped, renumbered)[rank], in_order(items, numbers)[rank])
  } by {
    prove identical(in_order(items, numbers)[rank], items[position_of(numbers, rank)])
  }
}
