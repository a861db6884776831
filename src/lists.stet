// Lemmas about lists, which know nothing of boards.

// If just one item's piece can hold the value, only that piece counts.
pub proof fn count_in_one_piece<T: Exact, U: Exact>(
  items: [T],
  piece: fn(T) -> List<U>,
  key: T,
  value: U,
) {
  require every item in items { identical(item, key) or piece(item).count_of(value) == 0 }
  claim items.flat_map(piece).count_of(value) == items.count_of(key) * piece(key).count_of(value)

  if items.size > 0 {
    count_in_one_piece(items[..items.size - 1], piece, key, value)
  }
}

pub proof fn count_in_range(size: Int, value: Int) {
  claim range_list(0, size).count_of(value) == Int(0 <= value < size)

  if size > 0 { count_in_range(size - 1, value) }
}

pub proof fn single_item_has_one_position<T: Exact>(items: [T], first: Int, second: Int) {
  require 0 <= first < items.size, 0 <= second < items.size
  require identical(items[first], items[second]), items.count_of(items[first]) <= 1
  claim first == second
}

pub proof fn sum_of_pieces<T: Exact, U: Exact>(
  items: [T],
  piece: fn(T) -> List<U>,
  subtotal: fn(T) -> Int,
  term: fn(U) -> Int,
) {
  require every item in items { subtotal(item) == piece(item).sum(term) }
  claim items.sum(subtotal) == items.flat_map(piece).sum(term)

  if items.size > 0 {
    sum_of_pieces(items[..items.size - 1], piece, subtotal, term)
  }
}

pub proof fn size_of_pieces<T: Exact, U: Exact>(
  items: [T],
  piece: fn(T) -> List<U>,
  size: fn(T) -> Int,
) {
  require every item in items { size(item) == piece(item).size }
  claim items.sum(size) == items.flat_map(piece).size

  if items.size > 0 { size_of_pieces(items[..items.size - 1], piece, size) }
}

pub proof fn item_of_a_piece<T: Exact, U: Exact>(
  items: [T],
  piece: fn(T) -> List<U>,
  size: fn(T) -> Int,
  at: Int,
  offset: Int,
) {
  require every item in items { size(item) == piece(item).size }
  require 0 <= at < items.size, 0 <= offset < piece(items[at]).size

  spec position = items[..at].sum(size) + offset
  claim 0 <= position < items.flat_map(piece).size
    and identical(items.flat_map(piece)[position], piece(items[at])[offset])

  if at == items.size - 1 {
    size_of_pieces(items[..at], piece, size)
  } else {
    item_of_a_piece(items[..items.size - 1], piece, size, at, offset)
  }
}

// Both count the pairs of equal items.
pub proof fn matches_either_way(first: [Int], second: [Int]) {
  claim first.sum(item => second.count_of(item)) == second.sum(item => first.count_of(item))

  if first.size > 0 { matches_either_way(first[..first.size - 1], second) }
}

pub proof fn count_in_pieces<T: Exact>(
  items: [T],
  piece: fn(T) -> List<Int>,
  count: fn(T) -> Int,
  value: Int,
) {
  require every item in items { count(item) == piece(item).count_of(value) }
  claim items.sum(count) == items.flat_map(piece).count_of(value)

  if items.size > 0 {
    count_in_pieces(items[..items.size - 1], piece, count, value)
  }
}

pub proof fn matches_in_pieces<T: Exact, U: Exact>(
  items: [T],
  piece: fn(T) -> List<U>,
  count: fn(T) -> Int,
  matches: fn(U) -> Bool,
) {
  require every item in items { count(item) == piece(item).count(matches) }
  claim items.sum(count) == items.flat_map(piece).count(matches)

  if items.size > 0 {
    matches_in_pieces(items[..items.size - 1], piece, count, matches)
  }
}

// Adds up the terms of the items that are in `0..end`.
pub spec fn sum_below(items: [Int], end: Int, term: fn(Int) -> Int) -> Int {
  claim if end <= 0 { result == 0 }

  last = items.last() else return 0
  sum_below(items[..items.size - 1], end, term) + if 0 <= last < end { term(last) } else { 0 }
}

pub proof fn sum_below_grows(items: [Int], end: Int, term: fn(Int) -> Int) {
  require end >= 0
  claim sum_below(items, end + 1, term)
    == sum_below(items, end, term) + items.count_of(end) * term(end)

  if items.size > 0 { sum_below_grows(items[..items.size - 1], end, term) }
}

pub proof fn sum_below_is_whole(items: [Int], end: Int, term: fn(Int) -> Int) {
  require every item in items { 0 <= item < end }
  claim sum_below(items, end, term) == items.sum(term)

  if items.size > 0 { sum_below_is_whole(items[..items.size - 1], end, term) }
}
