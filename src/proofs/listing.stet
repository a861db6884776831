part of listing

// First, which states follow which.

pub proof fn extensions_are_in_range(
  level: Level,
  row: Int,
  column: Int,
  digits: Int,
  options: [Int],
  size: Int,
) {
  require 0 <= digits < size, every digit in options { 0 <= digit < radix_of(level, row, column) }
  claim extensions(level, row, column, digits, options).size <= options.size
  claim every longer in extensions(level, row, column, digits, options) {
    0 <= longer < size * radix_of(level, row, column)
  }

  if options.size > 0 {
    extensions_are_in_range(level, row, column, digits, options[..options.size - 1], size)
  }
}

pub proof fn row_starts_are_in_range(level: Level, row: Int, state: Int, column: Int) {
  claim row_starts(level, row, state, column).size <= span(level, row, 0, column)
  claim every digits in row_starts(level, row, state, column) {
    0 <= digits < span(level, row, 0, column)
  }

  if column > 0 {
    row_starts_are_in_range(level, row, state, column - 1)
    all_extensions_are_in_range(
      level,
      row,
      column - 1,
      row_starts(level, row, state, column - 1),
      options_at(level, row, state, column - 1),
      span(level, row, 0, column - 1),
    )
  }
}

proof fn all_extensions_are_in_range(
  level: Level,
  row: Int,
  column: Int,
  starts: [Int],
  options: [Int],
  size: Int,
) {
  require every digits in starts { 0 <= digits < size }
  require options.size <= radix_of(level, row, column),
    every digit in options { 0 <= digit < radix_of(level, row, column) }

  spec all = starts.flat_map(digits => extensions(level, row, column, digits, options))
  claim all.size <= starts.size * radix_of(level, row, column)
  claim every longer in all { 0 <= longer < size * radix_of(level, row, column) }

  if starts.size > 0 {
    all_extensions_are_in_range(level, row, column, starts[..starts.size - 1], options, size)
    extensions_are_in_range(level, row, column, starts[starts.size - 1], options, size)
  }
}

proof fn extension_is_listed(
  level: Level,
  row: Int,
  column: Int,
  digits: Int,
  options: [Int],
  longer: Int,
) {
  spec radix = radix_of(level, row, column)

  require digits >= 0, longer >= 0, every digit in options { 0 <= digit < radix }

  spec is_blocked =
    ends_line(level, row, column, digits, last_mark(level, row, column, longer).tile)
  claim extensions(level, row, column, digits, options).count_of(longer)
    == if longer / radix == digits and not is_blocked {
      options.count_of(longer % radix)
    } else {
      0
    }

  if options.size > 0 {
    extension_is_listed(level, row, column, digits, options[..options.size - 1], longer)
    index_splits(digits, options[options.size - 1], radix)
  }
}

// In this column, the state after a row can follow the state before it.
spec fn agree_at(level: Level, row: Int, state: Int, next: Int, column: Int) -> Bool {
  mark = mark_in(level, row, next, column)
  follows(level, row, column, mark_in(level, row - 1, state, column), mark)
    and not match_up(
      mark_in(level, row, next, column - 2).tile,
      mark_in(level, row, next, column - 1).tile,
      mark.tile,
    )
}

proof fn row_start_is_listed(level: Level, row: Int, state: Int, next: Int, column: Int) {
  require next >= 0, 0 <= column <= level.width, leading(level, row, next, 0) == 0
  claim row_starts(level, row, state, column).count_of(leading(level, row, next, column))
    == Int(every done in 0..column { agree_at(level, row, state, next, done) })

  if column > 0 {
    last = column - 1
    longer = leading(level, row, next, column)
    digit = longer % radix_of(level, row, last)
    options = options_at(level, row, state, last)
    row_start_is_listed(level, row, state, next, last)
    row_starts_are_in_range(level, row, state, last)
    prove options.count_of(digit) == Int(
      follows(
        level,
        row,
        last,
        mark_in(level, row - 1, state, last),
        mark_in(level, row, next, last),
      )
    ) by {
      lists.count_in_range(radix_of(level, row, last), digit)
      prove last_mark(level, row, last, digit) == mark_in(level, row, next, last)
    }

    prove every digits in row_starts(level, row, state, last) {
      digits == leading(level, row, next, last)
        or extensions(level, row, last, digits, options).count_of(longer) == 0
    } by {
      extension_is_listed(level, row, last, digits, options, longer)
    }

    prove extensions(level, row, last, leading(level, row, next, last), options).count_of(longer)
        == Int(agree_at(level, row, state, next, last)) by {
      extension_is_listed(level, row, last, leading(level, row, next, last), options, longer)
    }

    lists.count_in_one_piece(
      row_starts(level, row, state, last),
      digits => extensions(level, row, last, digits, options),
      leading(level, row, next, last),
      longer,
    )
  }
}

// Second, the one state that the window has after each row of a given board.

spec fn mark_on(level: Level, board: Board, row: Int, column: Int) -> Mark {
  tile = tile_at(board, row, column)
  Mark {
    tile,
    is_paired: tile_at(board, row - 1, column) == tile and may_hold(level, row + 1, column, tile),
  }
}

spec fn digit_on(level: Level, board: Board, row: Int, column: Int) -> Int {
  claim 0 <= result < radix_of(level, row, column)

  marks_of(level, row, column).find_where(mark => mark == mark_on(level, board, row, column)) else 0
}

spec fn digits_on(level: Level, board: Board, row: Int, column: Int) -> Int {
  claim result >= 0

  if column <= 0 { return 0 }
  digits_on(level, board, row, column - 1) * radix_of(level, row, column - 1)
    + digit_on(level, board, row, column - 1)
}

spec fn remembers(level: Level, board: Board, row: Int, state: Int) -> Bool {
  every column in 0..level.width {
    mark_in(level, row, state, column) == mark_on(level, board, row, column)
  }
}

proof fn digits_read_back(level: Level, board: Board, row: Int, column: Int) {
  require 0 <= column <= level.width
  decreases level.width - column
  claim leading(level, row, digits_on(level, board, row, level.width), column)
    == digits_on(level, board, row, column)

  if column < level.width { digits_read_back(level, board, row, column + 1) }
}

proof fn mark_reads_back(level: Level, board: Board, row: Int, column: Int) {
  require 0 <= column < level.width, is_mark(level, row, column, mark_on(level, board, row, column))
  claim mark_in(level, row, digits_on(level, board, row, level.width), column)
    == mark_on(level, board, row, column)

  digits_read_back(level, board, row, column + 1)
  index_splits(
    digits_on(level, board, row, column),
    digit_on(level, board, row, column),
    radix_of(level, row, column),
  )
  prove marks_of(level, row, column).count_of(mark_on(level, board, row, column)) == 1
}

proof fn only_one_state_remembers(level: Level, board: Board, row: Int, state: Int, column: Int) {
  require state >= 0,
    leading(level, row, state, 0) == 0,
    remembers(level, board, row, state),
    0 <= column <= level.width
  claim leading(level, row, state, column) == digits_on(level, board, row, column)

  if column > 0 {
    last = column - 1
    only_one_state_remembers(level, board, row, state, last)
    lists.single_item_has_one_position(
      marks_of(level, row, last),
      leading(level, row, state, column) % radix_of(level, row, last),
      digit_on(level, board, row, last),
    )
  }
}

proof fn state_holds_a_mark(level: Level, row: Int, state: Int, column: Int) {
  claim is_mark(level, row, column, mark_in(level, row, state, column))
}

// Third, that those states follow one another just if the board is a filling.

// The tile belongs in its cell, and no line ends at it.
spec fn is_good_cell(level: Level, board: Board, row: Int, column: Int) -> Bool {
  tile = tile_at(board, row, column)
  is_choice(level, row, column, tile)
    and not match_up(tile_at(board, row, column - 2), tile_at(board, row, column - 1), tile)
    and not match_up(tile_at(board, row - 2, column), tile_at(board, row - 1, column), tile)
}

spec fn is_good_row(level: Level, board: Board, row: Int) -> Bool {
  every column in 0..level.width { is_good_cell(level, board, row, column) }
}

proof fn good_cells_agree(
  level: Level,
  board: Board,
  row: Int,
  state: Int,
  next: Int,
  column: Int,
) {
  require remembers(level, board, row - 1, state),
    remembers(level, board, row, next),
    0 <= column < level.width
  claim agree_at(level, row, state, next, column) == is_good_cell(level, board, row, column)

  state_holds_a_mark(level, row, next, column)
}

proof fn successor_is_good(level: Level, board: Board, row: Int, state: Int, next: Int) {
  require is_grid(board.rows, level.rows.size, level.width), 0 <= row < level.rows.size
  require remembers(level, board, row - 1, state)
  require successors(level, row, state).count_of(next) > 0,
    tiles_in(level, row, next) == board.rows[row]
  claim is_good_row(level, board, row) and next == digits_on(level, board, row, level.width)

  row_starts_are_in_range(level, row, state, level.width)
  states.state_is_in_range(level, row, next)
  row_start_is_listed(level, row, state, next, level.width)

  only_one_state_remembers(level, board, row, next, level.width)
  prove every column in 0..level.width { is_good_cell(level, board, row, column) } by {
    good_cells_agree(level, board, row, state, next, column)
  }
}

proof fn good_row_is_a_successor(level: Level, board: Board, row: Int, state: Int) {
  require is_grid(board.rows, level.rows.size, level.width), 0 <= row < level.rows.size
  require remembers(level, board, row - 1, state), is_good_row(level, board, row)

  spec next = digits_on(level, board, row, level.width)
  claim remembers(level, board, row, next) and tiles_in(level, row, next) == board.rows[row]
  claim successors(level, row, state).count_of(next) == 1

  prove every column in 0..level.width {
    mark_in(level, row, next, column) == mark_on(level, board, row, column)
  } by {
    state_holds_a_mark(level, row - 1, state, column)
    mark_reads_back(level, board, row, column)
  }

  prove every column in 0..level.width { agree_at(level, row, state, next, column) }

  digits_read_back(level, board, row, 0)
  row_start_is_listed(level, row, state, next, level.width)
}

proof fn count_in_topped(top: [Tile], rests: [List<List<Tile>>], rows: [List<Tile>]) {
  require rows.size > 0
  claim topped(top, rests).count_of(rows)
    == if top == rows[0] { rests.count_of(rows[1..]) } else { 0 }

  if rests.size > 0 { count_in_topped(top, rests[..rests.size - 1], rows) }
}

proof fn ending_is_listed(level: Level, board: Board, row: Int, state: Int) {
  require is_grid(board.rows, level.rows.size, level.width), 0 <= row <= level.rows.size
  require remembers(level, board, row - 1, state)
  decreases level.rows.size - row
  claim endings(level, row, state).count_of(board.rows[row..])
    == Int(every lower in row..level.rows.size { is_good_row(level, board, lower) })

  if row < level.rows.size {
    // No state is negative, so a bad row has none.
    key = if is_good_row(level, board, row) {
      digits_on(level, board, row, level.width)
    } else {
      -1
    }

    prove every next in successors(level, row, state) {
      next == key
        or topped(tiles_in(level, row, next), endings(level, row + 1, next))
            .count_of(board.rows[row..])
          == 0
    } by {
      if tiles_in(level, row, next) == board.rows[row] {
        successor_is_good(level, board, row, state, next)
      }
    }

    lists.count_in_one_piece(
      successors(level, row, state),
      next => topped(tiles_in(level, row, next), endings(level, row + 1, next)),
      key,
      board.rows[row..],
    )
    if is_good_row(level, board, row) {
      good_row_is_a_successor(level, board, row, state)
      ending_is_listed(level, board, row + 1, key)
      count_in_topped(tiles_in(level, row, key), endings(level, row + 1, key), board.rows[row..])
    } else {
      row_starts_are_in_range(level, row, state, level.width)
    }
  }
}

pub proof fn endings_are_grids(level: Level, row: Int, state: Int) {
  require row <= level.rows.size
  decreases level.rows.size - row
  claim every rows in endings(level, row, state) {
    is_grid(rows, level.rows.size - row, level.width)
  }

  if row < level.rows.size {
    prove every next in successors(level, row, state) {
      every rows in topped(tiles_in(level, row, next), endings(level, row + 1, next)) {
        is_grid(rows, level.rows.size - row, level.width)
      }
    } by {
      endings_are_grids(level, row + 1, next)
    }
  }
}

proof fn good_rows_make_a_filling(level: Level, board: Board) {
  require is_grid(board.rows, level.rows.size, level.width)
  claim (fills(board, level) and is_quiet(board))
    == every row in 0..level.rows.size { is_good_row(level, board, row) }
}

proof fn count_of_boards(level: Level, grids: [List<List<Tile>>], board: Board) {
  require every rows in grids { is_grid(rows, level.rows.size, level.width) }
  claim grids.map(rows => board_of(level, rows)).count_of(board) == grids.count_of(board.rows)
  claim is_grid(board.rows, level.rows.size, level.width) or grids.count_of(board.rows) == 0

  if grids.size > 0 { count_of_boards(level, grids[..grids.size - 1], board) }
}

proof fn board_is_listed(level: Level, board: Board) {
  claim fillings_of(level).count_of(board) == Int(fills(board, level) and is_quiet(board))

  endings_are_grids(level, 0, 0)
  count_of_boards(level, endings(level, 0, 0), board)
  if is_grid(board.rows, level.rows.size, level.width) {
    ending_is_listed(level, board, 0, 0)
    good_rows_make_a_filling(level, board)
  }
}

pub proof fn reached_are_states(level: Level, rows: Int) {
  claim every state in reached(level, rows) { 0 <= state < states_of(level, rows - 1) }

  prove every state in reached(level, rows - 1) {
    every next in successors(level, rows - 1, state) { 0 <= next < states_of(level, rows - 1) }
  } by {
    row_starts_are_in_range(level, rows - 1, state, level.width)
  }
}
