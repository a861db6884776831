// What a legal move is, and a search that's proved to find one whenever there is one.
import ./levels { Level, Tile }
import ./rules { Board, fills, is_line, is_quiet, tile_at }

pub table Direction | rows: Size | columns: Size {
  right             | 0          | 1
  down              | 1          | 0
}

// A swap of the tile in a cell with its neighbor. Rows and columns count from 0.
pub data Move { row: Size, column: Size, direction: Direction }

pub fn Move.other_row(self) -> Int { @row + @direction.rows }
pub fn Move.other_column(self) -> Int { @column + @direction.columns }

// The two cells share a side.
claim every move: Move {
  (move.other_row() - move.row).abs() + (move.other_column() - move.column).abs() == 1
}

spec fn with_tile(board: Board, row: Int, column: Int, tile: Tile) -> Board {
  if 0 <= row < board.rows.size and 0 <= column < board.rows[row].size {
    Board { rows: board.rows.with_item_at(row, board.rows[row].with_item_at(column, tile)) }
  } else {
    board
  }
}

pub spec fn swapped(board: Board, move: Move) -> Board {
  first = tile_at(board, move.row, move.column)
  second = tile_at(board, move.other_row(), move.other_column())
  with_tile(
    with_tile(board, move.row, move.column, second),
    move.other_row(),
    move.other_column(),
    first,
  )
}

// Neither cell is a hole or a fixed tile.
pub spec fn is_movable(level: Level, move: Move) -> Bool {
  move.other_row() < level.rows.size
    and move.other_column() < level.width
    and level.rows[move.row][move.column] is :open
    and level.rows[move.other_row()][move.other_column()] is :open
}

pub spec fn is_legal(level: Level, board: Board, move: Move) -> Bool {
  is_movable(level, move) and not is_quiet(swapped(board, move))
}

// No legal move comes before this one in reading order.
pub spec fn is_earliest(level: Level, board: Board, first: Move) -> Bool {
  every move: Move {
    if is_legal(level, board, move) {
      (first.row, first.column, first.other_row()) <= (move.row, move.column, move.other_row())
    }
  }
}

// Returns the first legal move in reading order.
pub fn find(level: Level, board: Board) -> Move? {
  proved require fills(board, level) and is_quiet(board)
  claim if result is some(move) {
    is_legal(level, board, move) and is_earliest(level, board, move)
  }

  claim if result is none {
    every move: Move { not is_legal(level, board, move) }
  }

  for row in 0..level.height() {
    // No earlier row has a move.
    invariant every move: Move {
      if move.row < row { not is_legal(level, board, move) }
    }

    for column in 0..level.width {
      // Nor does an earlier cell of this row.
      invariant every move: Move {
        if move.row == row and move.column < column { not is_legal(level, board, move) }
      }

      across = Move { row, column, direction: :right }
      if is_allowed(level, board, across) { return across }
      down = Move { row, column, direction: :down }
      if is_allowed(level, board, down) { return down }
    }
  }

  none
}

// The board has no line yet, so a new one has to go through one of the two cells.
fn is_allowed(level: Level, board: Board, move: Move) -> Bool {
  proved require fills(board, level) and is_quiet(board)
  claim result == is_legal(level, board, move)

  level.cell(move.row, move.column) is :open
    and level.cell(move.other_row(), move.other_column()) is :open
    and (is_in_line_after(board, move, move.row, move.column)
      or is_in_line_after(board, move, move.other_row(), move.other_column()))
}

fn is_in_line_after(board: Board, move: Move, row: Int, column: Int) -> Bool {
  for back in 0..3 {
    if starts_line_after(board, move, row, column - back) { return true }
    if starts_line_after(board, move, row - back, column) { return true }
  }

  false
}

fn starts_line_after(board: Board, move: Move, row: Int, column: Int) -> Bool {
  tile = tile_after(board, move, row, column)
  is_line(tile, tile_after(board, move, row, column + 1), tile_after(board, move, row, column + 2))
    or is_line(
      tile,
      tile_after(board, move, row + 1, column),
      tile_after(board, move, row + 2, column),
    )
}

fn tile_after(board: Board, move: Move, row: Int, column: Int) -> Tile {
  if row == move.row and column == move.column {
    board.tile(move.other_row(), move.other_column())
  } else if row == move.other_row() and column == move.other_column() {
    board.tile(move.row, move.column)
  } else {
    board.tile(row, column)
  }
}
