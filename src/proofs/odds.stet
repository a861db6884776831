part of odds

// First, a color's share of some weights, which folding a digit away doesn't change.

// A color in a cell.
spec data Spot { row: Int, column: Int, color: Int }

spec fn exact(weights: [i128]) -> List<Int> { weights.map(weight => Int(weight)) }

spec fn weight_at(weights: [Int], at: Int) -> Int {
  if 0 <= at < weights.size { weights[at] } else { 0 }
}

// Given the digits of a row's first few cells, the spot's cell has its color.
spec fn shows(level: Level, spot: Spot, cells: Int, digits: Int) -> Bool {
  decreases cells - spot.column

  if cells <= spot.column + 1 {
    return has_color(last_mark(level, spot.row, spot.column, digits).tile, spot.color)
  }

  shows(level, spot, cells - 1, digits / radix_of(level, spot.row, cells - 1))
}

// The total weight of the numbers below `end` that show the spot.
spec fn share(level: Level, spot: Spot, cells: Int, weights: [Int], end: Int) -> Int {
  if end <= 0 { return 0 }
  share(level, spot, cells, weights, end - 1)
    + if shows(level, spot, cells, end - 1) { weight_at(weights, end - 1) } else { 0 }
}

// The total weight of the marks below `end` that have this color.
spec fn marked_weight(marks: [Mark], by_digit: [Int], color: Int, end: Int) -> Int {
  if not (0 < end <= marks.size) { return 0 }
  marked_weight(marks, by_digit, color, end - 1)
    + if has_color(marks[end - 1].tile, color) { weight_at(by_digit, end - 1) } else { 0 }
}

spec fn run_sum(weights: [Int], first: Int, count: Int) -> Int {
  if count <= 0 {
    0
  } else {
    run_sum(weights, first, count - 1) + weight_at(weights, first + count - 1)
  }
}

spec fn stride_sum(weights: [Int], first: Int, stride: Int, count: Int) -> Int {
  if count <= 0 { return 0 }
  stride_sum(weights, first, stride, count - 1) + weight_at(weights, (count - 1) * stride + first)
}

spec fn stride_sums(weights: [Int], stride: Int, count: Int) -> List<Int> {
  range_list(0, stride).map(first => stride_sum(weights, first, stride, count))
}

spec fn is_folded(weights: [Int], radix: Int, merged: [Int], by_digit: [Int]) -> Bool {
  radix > 0
    and merged.size == weights.size / radix
    and by_digit == stride_sums(weights, radix, merged.size)
    and every at, weight in merged { weight == run_sum(weights, at * radix, radix) }
}

// For the cells that they still have, the folded weights give the same shares as the whole ones.
spec fn have_same_shares(level: Level, row: Int, cells: Int, folded: [Int], whole: [Int]) -> Bool {
  every column in 0..cells {
    every color in 0..level.palette.size {
      share(level, Spot { row, column, color }, cells, folded, folded.size)
        == share(level, Spot { row, column, color }, level.width, whole, whole.size)
    }
  }
}

proof fn share_of_a_run(level: Level, spot: Spot, last: Int, weights: [Int], run: Int, count: Int) {
  spec radix = radix_of(level, spot.row, last)
  spec marks = marks_of(level, spot.row, last)

  require spot.column <= last, run >= 0, 0 <= count <= radix

  spec gain = share(level, spot, last + 1, weights, run * radix + count)
    - share(level, spot, last + 1, weights, run * radix)
  claim if spot.column < last {
    gain == if shows(level, spot, last, run) { run_sum(weights, run * radix, count) } else { 0 }
  } else {
    gain
      == marked_weight(marks, stride_sums(weights, radix, run + 1), spot.color, count)
        - marked_weight(marks, stride_sums(weights, radix, run), spot.color, count)
  }

  if count > 0 {
    share_of_a_run(level, spot, last, weights, run, count - 1)
    index_splits(run, count - 1, radix)
  }
}

proof fn no_weight_is_marked(marks: [Mark], by_digit: [Int], color: Int, end: Int) {
  require every weight in by_digit { weight == 0 }
  claim marked_weight(marks, by_digit, color, end) == 0
}

proof fn share_of_runs(
  level: Level,
  spot: Spot,
  last: Int,
  weights: [Int],
  merged: [Int],
  runs: Int,
) {
  spec radix = radix_of(level, spot.row, last)
  spec marks = marks_of(level, spot.row, last)

  require spot.column <= last,
    0 <= runs <= merged.size,
    every at, weight in merged { weight == run_sum(weights, at * radix, radix) }

  claim share(level, spot, last + 1, weights, runs * radix)
    == if spot.column < last {
      share(level, spot, last, merged, runs)
    } else {
      marked_weight(marks, stride_sums(weights, radix, runs), spot.color, radix)
    }

  if runs > 0 {
    share_of_runs(level, spot, last, weights, merged, runs - 1)
    share_of_a_run(level, spot, last, weights, runs - 1, radix)
  } else {
    no_weight_is_marked(marks, stride_sums(weights, radix, 0), spot.color, radix)
  }
}

proof fn folding_keeps_shares(
  level: Level,
  row: Int,
  last: Int,
  whole: [Int],
  weights: [Int],
  merged: [Int],
  by_digit: [Int],
) {
  spec radix = radix_of(level, row, last)

  require last >= 0,
    weights.size == span(level, row, 0, last + 1),
    is_folded(weights, radix, merged, by_digit)
  require have_same_shares(level, row, last + 1, weights, whole)

  claim merged.size == span(level, row, 0, last)
    and have_same_shares(level, row, last, merged, whole)
  claim every color in 0..level.palette.size {
    marked_weight(marks_of(level, row, last), by_digit, color, radix)
      == share(level, Spot { row, column: last, color }, level.width, whole, whole.size)
  }

  prove every column in 0..last {
    every color in 0..level.palette.size {
      share(level, Spot { row, column, color }, last, merged, merged.size)
        == share(level, Spot { row, column, color }, level.width, whole, whole.size)
    }
  } by {
    share_of_runs(level, Spot { row, column, color }, last, weights, merged, merged.size)
  }

  prove every color in 0..level.palette.size {
    marked_weight(marks_of(level, row, last), by_digit, color, radix)
      == share(level, Spot { row, column: last, color }, level.width, whole, whole.size)
  } by {
    share_of_runs(level, Spot { row, column: last, color }, last, weights, merged, merged.size)
  }
}

// Second, that the tallies are the shares of the products, a place at a time.

spec fn high_products(starts: Counts, finishes: Counts, place: Int) -> List<Int> {
  range_list(0, starts.size).map(state => starts.high_product(finishes, place, state))
}

spec fn are_shares(tallies: [Tally], level: Level, row: Int, weights: [Int]) -> Bool {
  tallies.size == level.width and every column, tally in tallies {
    tally.size == level.palette.size and every color, count in tally {
      count.value() == share(level, Spot { row, column, color }, level.width, weights, weights.size)
    }
  }
}

spec fn gains(
  level: Level,
  row: Int,
  column: Int,
  before: Tally,
  after: Tally,
  weights: [Int],
) -> Bool {
  after.size == before.size and every color in 0..min(after.size, level.palette.size) {
    after[color].value()
      == 0x1_0000_0000 * before[color].value()
        + share(level, Spot { row, column, color }, level.width, weights, weights.size)
  }
}

proof fn share_is_linear(level: Level, spot: Spot, high: [Int], low: [Int], both: [Int], end: Int) {
  require high.size == both.size,
    low.size == both.size,
    every at, weight in both { weight == 0x1_0000_0000 * high[at] + low[at] }
  claim share(level, spot, level.width, both, end)
    == 0x1_0000_0000 * share(level, spot, level.width, high, end)
      + share(level, spot, level.width, low, end)

  if end > 0 { share_is_linear(level, spot, high, low, both, end - 1) }
}

proof fn tallies_start_at_zero(level: Level, row: Int, tallies: [Tally], weights: [Int]) {
  require tallies.size == level.width, every weight in weights { weight == 0 }
  require every tally in tallies {
    tally.size == level.palette.size and every count in tally { count.value() == 0 }
  }

  claim are_shares(tallies, level, row, weights)
}

proof fn tallies_gain_a_place(
  level: Level,
  row: Int,
  before: [Tally],
  after: [Tally],
  high: [Int],
  low: [Int],
  both: [Int],
) {
  require high.size == both.size,
    low.size == both.size,
    every at, weight in both { weight == 0x1_0000_0000 * high[at] + low[at] }
  require are_shares(before, level, row, high), after.size == before.size
  require every column, tally in after { gains(level, row, column, before[column], tally, low) }
  claim are_shares(after, level, row, both)

  prove every column in 0..level.width {
    every color in 0..level.palette.size {
      after[column][color].value()
        == share(level, Spot { row, column, color }, level.width, both, both.size)
    }
  } by {
    share_is_linear(level, Spot { row, column, color }, high, low, both, both.size)
  }
}

// Third, that those shares count the fillings that have the color in the cell.

// Of the fillings that go through this state after this many rows, by any one way of reaching it,
// how many show the spot.
spec fn showing(level: Level, spot: Spot, rows: Int, state: Int) -> Int {
  if rows <= spot.row {
    endings(level, rows, state)
      .count(ending => has_color(tile_of(ending, spot.row - rows, spot.column), spot.color))
  } else if has_color(mark_in(level, spot.row, state, spot.column).tile, spot.color) {
    endings(level, rows, state).size
  } else {
    0
  }
}

proof fn colors_in_topped(
  top: [Tile],
  rests: [List<List<Tile>>],
  row: Int,
  column: Int,
  color: Int,
) {
  require row >= 0, 0 <= column < top.size
  claim topped(top, rests).count(ending => has_color(tile_of(ending, row, column), color))
    == if row > 0 {
      rests.count(ending => has_color(tile_of(ending, row - 1, column), color))
    } else if has_color(top[column], color) {
      rests.size
    } else {
      0
    }

  if rests.size > 0 {
    colors_in_topped(top, rests[..rests.size - 1], row, column, color)
  }
}

proof fn showing_adds_up(level: Level, spot: Spot, rows: Int, state: Int) {
  require rows <= spot.row < level.rows.size, 0 <= spot.column < level.width
  claim showing(level, spot, rows, state)
    == successors(level, rows, state).sum(next => showing(level, spot, rows + 1, next))

  prove every next in successors(level, rows, state) {
    showing(level, spot, rows + 1, next)
      == topped(tiles_in(level, rows, next), endings(level, rows + 1, next))
        .count(ending => has_color(tile_of(ending, spot.row - rows, spot.column), spot.color))
  } by {
    colors_in_topped(
      tiles_in(level, rows, next),
      endings(level, rows + 1, next),
      spot.row - rows,
      spot.column,
      spot.color,
    )
  }

  lists.matches_in_pieces(
    successors(level, rows, state),
    next => topped(tiles_in(level, rows, next), endings(level, rows + 1, next)),
    next => showing(level, spot, rows + 1, next),
    ending => has_color(tile_of(ending, spot.row - rows, spot.column), spot.color),
  )
}

proof fn every_filling_goes_through(level: Level, spot: Spot, rows: Int) {
  require 0 <= rows <= spot.row + 1 <= level.rows.size, 0 <= spot.column < level.width
  claim reached(level, rows).sum(state => showing(level, spot, rows, state))
    == showing(level, spot, 0, 0)

  if rows > 0 {
    last = rows - 1
    every_filling_goes_through(level, spot, last)
    prove every state in reached(level, last) {
      showing(level, spot, last, state)
        == successors(level, last, state).sum(next => showing(level, spot, rows, next))
    } by {
      showing_adds_up(level, spot, last, state)
    }

    lists.sum_of_pieces(
      reached(level, last),
      state => successors(level, last, state),
      state => showing(level, spot, last, state),
      state => showing(level, spot, rows, state),
    )
  }
}

proof fn shows_its_mark(level: Level, spot: Spot, cells: Int, state: Int) {
  require spot.column < cells <= level.width
  decreases cells - spot.column
  claim shows(level, spot, cells, leading(level, spot.row, state, cells))
    == has_color(mark_in(level, spot.row, state, spot.column).tile, spot.color)

  if cells > spot.column + 1 { shows_its_mark(level, spot, cells - 1, state) }
}

proof fn share_of_products(level: Level, spot: Spot, starts: Counts, finishes: Counts, end: Int) {
  spec rows = spot.row + 1

  require has_starts(starts, level, rows),
    has_finishes(finishes, level, rows),
    0 <= end <= starts.size,
    spot.column < level.width

  claim share(level, spot, level.width, high_products(starts, finishes, 0), end)
    == lists.sum_below(reached(level, rows), end, state => showing(level, spot, rows, state))

  if end > 0 {
    share_of_products(level, spot, starts, finishes, end - 1)
    shows_its_mark(level, spot, level.width, end - 1)
    counts.long_multiplication(starts, finishes, end - 1)
    lists.sum_below_grows(reached(level, rows), end - 1, state => showing(level, spot, rows, state))
  }
}

proof fn colors_in_boards(level: Level, grids: [List<List<Tile>>], spot: Spot) {
  require every rows in grids { is_grid(rows, level.rows.size, level.width) }
  claim boards_with(grids.map(rows => board_of(level, rows)), spot.row, spot.column, spot.color)
    == grids.count(rows => has_color(tile_of(rows, spot.row, spot.column), spot.color))

  if grids.size > 0 { colors_in_boards(level, grids[..grids.size - 1], spot) }
}

proof fn share_counts_fillings(level: Level, spot: Spot, starts: Counts, finishes: Counts) {
  spec rows = spot.row + 1

  require 0 <= spot.row < level.rows.size,
    0 <= spot.column < level.width,
    has_starts(starts, level, rows),
    has_finishes(finishes, level, rows)

  claim share(level, spot, level.width, high_products(starts, finishes, 0), starts.size)
    == boards_with(fillings_of(level), spot.row, spot.column, spot.color)

  share_of_products(level, spot, starts, finishes, starts.size)
  listing.reached_are_states(level, rows)
  lists.sum_below_is_whole(
    reached(level, rows),
    starts.size,
    state => showing(level, spot, rows, state),
  )
  every_filling_goes_through(level, spot, rows)
  listing.endings_are_grids(level, 0, 0)
  colors_in_boards(level, endings(level, 0, 0), spot)
}

proof fn shares_count_fillings(
  level: Level,
  row: Int,
  starts: Counts,
  finishes: Counts,
  tallies: [Tally],
) {
  require 0 <= row < level.rows.size,
    has_starts(starts, level, row + 1),
    has_finishes(finishes, level, row + 1)
  require are_shares(tallies, level, row, high_products(starts, finishes, 0))
  claim tallies_row(tallies, level, fillings_of(level), row)

  prove every column in 0..level.width {
    every color in 0..level.palette.size {
      tallies[column][color].value() == boards_with(fillings_of(level), row, column, color)
    }
  } by {
    share_counts_fillings(level, Spot { row, column, color }, starts, finishes)
  }
}

proof fn colors_flip(level: Level, boards: [Board], row: Int, column: Int, color: Int) {
  require 0 <= row < level.rows.size, 0 <= column < level.width
  claim boards_with(boards.map(board => plans.flipped(level, board)), column, row, color)
    == boards_with(boards, row, column, color)

  if boards.size > 0 {
    colors_flip(level, boards[..boards.size - 1], row, column, color)
  }
}

proof fn tallies_flip(level: Level, swept: [List<Tally>], turned: [List<Tally>]) {
  require swept.size == level.rows.size,
    every row, tallies in swept {
      tallies.size == level.width and tallies_row(tallies, level, fillings_of(level), row)
    }

  require turned.size == level.width,
    every column, tallies in turned {
      tallies.size == swept.size and every row, tally in tallies { tally == swept[row][column] }
    }

  spec boards = fillings_of(level).map(board => plans.flipped(level, board))
  claim every column, tallies in turned { tallies_row(tallies, level, boards, column) }

  prove every column in 0..level.width {
    every row in 0..swept.size {
      every color in 0..level.palette.size {
        turned[column][row][color].value() == boards_with(boards, column, row, color)
      }
    }
  } by {
    colors_flip(level, fillings_of(level), row, column, color)
  }
}
