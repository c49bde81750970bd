// What sorting the points by their numbers keeps, and what a swap does to it.

part of ties

spec fn are_among<T: Exact>(found: [T], items: [T]) -> Bool {
  every k in 0..found.size {
    any i in 0..items.size { identical(found[k], items[i]) }
  }
}

// The position of the number that has this rank.
spec fn position_of<n>(numbers: [Int; n], rank: Int) -> Int {
  opaque

  claim 0 <= result < n
  claim if any k in 0..n { rank_of(numbers, numbers[k]) == rank } {
    rank_of(numbers, numbers[result]) == rank
  }

  numbers.find_where(number => rank_of(numbers, number) == rank) else 0
}

proof fn ranks_follow_numbers<n>(numbers: [Int; n]) {
  require are_distinct(numbers)

  claim every i in 0..n { 0 <= rank_of(numbers, numbers[i]) < n }
  claim every i in 0..n {
    every j in 0..n {
      (numbers[i] < numbers[j]) == (rank_of(numbers, numbers[i]) < rank_of(numbers, numbers[j]))
    }
  }

  claim every rank in 0..n {
    rank_of(numbers, numbers[position_of(numbers, rank)]) == rank
  }
}

proof fn lowest_ranks<n>(numbers: [Int; n]) {
  require are_distinct(numbers)

  spec (first, second) = (lowest(numbers), second_lowest(numbers))
  claim rank_of(numbers, numbers[first]) == 0
  claim if n == 5 { rank_of(numbers, numbers[second]) == 1 }
  claim if n == 5 {
    every i in 0..n { i == first or numbers[second] <= numbers[i] }
  }
}

// Whether `after` is `before` with the items at i and j swapped.
pub spec fn is_swap<T: Exact>(before: [T], after: [T], i: Int, j: Int) -> Bool {
  0 <= i < j < before.size and after.size == before.size and every k in 0..before.size {
    identical(after[k], before[if k == i { j } else if k == j { i } else { k }])
  }
}

spec fn with_neighbors_swapped<n>(numbers: [Int; n], at: Int) -> [Int; n] {
  opaque

  require 0 <= at < n - 1
  claim is_swap(numbers, result, at, at + 1)

  var swapped = numbers
  swapped[at] = numbers[at + 1]
  swapped[at + 1] = numbers[at]
  swapped
}

proof fn swap_keeps_ranks<n>(numbers: [Int; n], swapped: [Int; n], i: Int, j: Int) {
  require is_swap(numbers, swapped, i, j)

  claim are_distinct(swapped) == are_distinct(numbers)
  claim every k in 0..n { rank_of(swapped, numbers[k]) == rank_of(numbers, numbers[k]) }
}

proof fn one_less_inversion<n>(numbers: [Int; n], swapped: [Int; n], at: Int) {
  require is_swap(numbers, swapped, at, at + 1), numbers[at] > numbers[at + 1]

  claim inversions(swapped) == inversions(numbers) - 1
}

// Each swap of neighbors that are out of order takes away one inversion, and negates the
// determinant.
proof fn sorting_negates<n>(rows: [Row], numbers: [Int; n], sorted: [Row]) {
  require are_distinct(numbers), rows.size == n, sorted.size == n
  require every i in 0..n {
    0 <= rank_of(numbers, numbers[i]) < n and sorted[rank_of(numbers, numbers[i])] == rows[i]
  }

  decreases inversions(numbers)

  claim exact.det(sorted) == signed(exact.det(rows), inversions(numbers))

  if range_list(0, n - 1).first_where(i => numbers[i] > numbers[i + 1]) is some(at) {
    swapped = with_neighbors_swapped(numbers, at)
    swap_keeps_ranks(numbers, swapped, at, at + 1)
    one_less_inversion(numbers, swapped, at)
    exact.swap_negates(rows, at, at + 1)
    sorting_negates(exact.swapped(rows, at, at + 1), swapped, sorted)
  } else {
    prove every i in 0..n - 1 { numbers[i] < numbers[i + 1] }
    already_sorted(numbers)
    prove sorted == rows
  }
}

proof fn already_sorted<n>(numbers: [Int; n]) {
  require every i in 0..n - 1 { numbers[i] < numbers[i + 1] }

  claim inversions(numbers) == 0, every i in 0..n { rank_of(numbers, numbers[i]) == i }
}

proof fn sorting_keeps_rows<d, n>(
  points: [[F64; d]; n],
  numbers: [Int; n],
  i: Int,
  a: Row,
  j: Int,
  b: Row,
) {
  require are_distinct(numbers), 0 <= i < n, 0 <= j < n

  spec before = rows_of(points).with_item_at(i, a).with_item_at(j, b)
  spec after = rows_of(in_order(points, numbers))
    .with_item_at(rank_of(numbers, numbers[i]), a)
    .with_item_at(rank_of(numbers, numbers[j]), b)
  claim exact.det(after) == signed(exact.det(before), inversions(numbers))

  ranks_follow_numbers(numbers)
  sorting_negates(before, numbers, after)
}

proof fn sorting_keeps_row<d, n>(points: [[F64; d]; n], numbers: [Int; n], at: Int, new: Row) {
  require are_distinct(numbers), 0 <= at < n

  spec before = rows_of(points).with_item_at(at, new)
  spec after = rows_of(in_order(points, numbers)).with_item_at(rank_of(numbers, numbers[at]), new)
  claim exact.det(after) == signed(exact.det(before), inversions(numbers))

  ranks_follow_numbers(numbers)
  sorting_negates(before, numbers, after)
}

proof fn sorting_keeps_raise<d, n>(points: [[F64; d]; n], numbers: [Int; n], at: Int) {
  require are_distinct(numbers), 0 <= at < n

  claim exact.raised(rows_of(in_order(points, numbers)), rank_of(numbers, numbers[at]))
    == signed(exact.raised(rows_of(points), at), inversions(numbers))

  sorting_keeps_row(points, numbers, at, exact.lift(n))
}

proof fn sorting_keeps_flat<d, n>(points: [[F64; d]; n], numbers: [Int; n], axis: Int) {
  require are_finite(points), are_distinct(numbers), evident.is_flat(points, axis)

  claim evident.is_flat(in_order(points, numbers), axis)

  ranks_follow_numbers(numbers)
  prove every rank in 0..n { in_order(points, numbers)[rank][axis] == points[0][axis] } by {
    prove identical(in_order(points, numbers)[rank], points[position_of(numbers, rank)])
  }
}

proof fn sorting_keeps_repeat<d, n>(points: [[F64; d]; n], numbers: [Int; n]) {
  require are_distinct(numbers)

  claim if has_repeat(points) { has_repeat(in_order(points, numbers)) }

  ranks_follow_numbers(numbers)
  prove every i in 0..n {
    every j in 0..i {
      if points[i] == points[j] { has_repeat(in_order(points, numbers)) }
    }
  } by {
    (a, b) = (rank_of(numbers, numbers[i]), rank_of(numbers, numbers[j]))
    prove in_order(points, numbers)[max(a, b)] == in_order(points, numbers)[min(a, b)]
  }
}
