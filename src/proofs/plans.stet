part of plans

spec fn is_turned(turned: Level, level: Level) -> Bool {
  turned.palette == level.palette
    and turned.width == level.rows.size
    and turned.rows.size == level.width
    and every row in 0..level.rows.size {
      every column in 0..level.width { turned.rows[column][row] == level.rows[row][column] }
    }
}

proof fn flips_back(turned: Level, level: Level, board: Board) {
  require is_turned(turned, level), is_grid(board.rows, level.rows.size, level.width)
  claim flipped(turned, flipped(level, board)) == board
}

proof fn flipped_filling_fills(turned: Level, level: Level, board: Board) {
  require is_turned(turned, level), fills(board, level), is_quiet(board)
  claim fills(flipped(level, board), turned) and is_quiet(flipped(level, board))
}

proof fn count_of_flipped(turned: Level, level: Level, boards: [Board], board: Board) {
  require is_turned(turned, level),
    every each in boards { is_grid(each.rows, turned.rows.size, turned.width) }
  claim boards.map(each => flipped(turned, each)).count_of(board)
    == if is_grid(board.rows, level.rows.size, level.width) {
      boards.count_of(flipped(level, board))
    } else {
      0
    }

  if boards.size > 0 {
    count_of_flipped(turned, level, boards[..boards.size - 1], board)
    flips_back(level, turned, boards[boards.size - 1])
  }
}

proof fn flipped_board_is_listed(turned: Level, level: Level, boards: [Board], board: Board) {
  require is_turned(turned, level), lists_fillings(boards, turned)
  claim boards.map(each => flipped(turned, each)).count_of(board)
    == Int(fills(board, level) and is_quiet(board))

  count_of_flipped(turned, level, boards, board)
  other = flipped(level, board)
  if fills(board, level) and is_quiet(board) {
    // A board is a filling just if its flip is one, which takes a step in each direction.
    flipped_filling_fills(turned, level, board)
  } else if is_grid(board.rows, level.rows.size, level.width)
      and fills(other, turned)
      and is_quiet(other) {
    flipped_filling_fills(level, turned, other)
    flips_back(turned, level, board)
  }
}

proof fn plan_lists_fillings(plan: Plan, level: Level) {
  require if plan.is_transposed { is_turned(plan.level, level) } else { plan.level == level }
  claim lists_fillings(plan.boards(), level)

  listing.each_filling_is_listed_once(plan.level)
  if plan.is_transposed {
    prove every board: Board {
      plan.boards().count_of(board) == Int(fills(board, level) and is_quiet(board))
    } by {
      flipped_board_is_listed(plan.level, level, fillings_of(plan.level), board)
    }
  }
}
