// Lists a level's fillings in the sweep's order, and proves that the list has each of them once.
// The count, the odds and the numbering are all claimed of this list. None of this is built.
import ./levels { Level, Tile }
import ./lists
import ./rules { Board, fills, is_quiet, lists_fillings, match_up, tile_at }
import ./states {
  digits_below, follows, is_choice, is_mark, last_mark, leading, mark_in, marks_of, may_hold,
  radix_of, span, states_of,
}
import ./window { Mark }

part proofs/listing

// The tile would be the third of a line, after the two cells that the digits end with.
pub spec fn ends_line(level: Level, row: Int, column: Int, digits: Int, tile: Tile) -> Bool {
  second_left = last_mark(level, row, column - 2, digits / radix_of(level, row, column - 1))
  match_up(second_left.tile, last_mark(level, row, column - 1, digits).tile, tile)
}

// The digits with this cell's put on the end, unless that makes a line in the row.
pub spec fn extension(level: Level, row: Int, column: Int, digits: Int, digit: Int) -> List<Int> {
  if ends_line(level, row, column, digits, last_mark(level, row, column, digit).tile) { return [] }
  [digits * radix_of(level, row, column) + digit]
}

pub spec fn extensions(
  level: Level,
  row: Int,
  column: Int,
  digits: Int,
  options: [Int],
) -> List<Int> {
  options.flat_map(digit => extension(level, row, column, digits, digit))
}

// The digits that a cell can have, given the state before its row.
pub spec fn options_at(level: Level, row: Int, state: Int, column: Int) -> List<Int> {
  claim result.size <= radix_of(level, row, column)
  claim every digit in result { 0 <= digit < radix_of(level, row, column) }

  digits_below(level, row, column, mark_in(level, row - 1, state, column))
}

// The ways to fill a row up to this column, given the state before that row.
pub spec fn row_starts(level: Level, row: Int, state: Int, column: Int) -> List<Int> {
  if column <= 0 { return [0] }
  row_starts(level, row, state, column - 1).flat_map(
    digits => extensions(level, row, column - 1, digits, options_at(level, row, state, column - 1))
  )
}

// The states after a row that the state before it leads to.
pub spec fn successors(level: Level, row: Int, state: Int) -> List<Int> {
  row_starts(level, row, state, level.width)
}

// The state that each way to fill this many rows ends in.
pub spec fn reached(level: Level, rows: Int) -> List<Int> {
  if rows <= 0 { return [0] }
  reached(level, rows - 1).flat_map(state => successors(level, rows - 1, state))
}

pub spec fn tiles_in(level: Level, row: Int, state: Int) -> List<Tile> {
  range_list(0, level.width).map(column => mark_in(level, row, state, column).tile)
}

// The ways to fill this row and the ones below it, given the state before it.
pub spec fn endings(level: Level, row: Int, state: Int) -> List<List<List<Tile>>> {
  decreases level.rows.size - row

  if row >= level.rows.size { return [[]] }
  successors(level, row, state)
    .flat_map(next => topped(tiles_in(level, row, next), endings(level, row + 1, next)))
}

pub spec fn topped(top: [Tile], rests: [List<List<Tile>>]) -> List<List<List<Tile>>> {
  rests.map(rest => [top] + rest)
}

pub spec fn is_grid(rows: [List<Tile>], height: Int, width: Int) -> Bool {
  rows.size == height and every tiles in rows { tiles.size == width }
}

pub spec fn tile_of(rows: [List<Tile>], row: Int, column: Int) -> Tile {
  if 0 <= row < rows.size and 0 <= column < rows[row].size { rows[row][column] } else { none }
}

// A proof's lists can be longer than a board's, so this copies them a tile at a time.
pub spec fn board_of(level: Level, rows: [List<Tile>]) -> Board {
  opaque

  claim if is_grid(rows, level.rows.size, level.width) { result.rows == rows }

  prove level.rows[0].size == level.width

  Board {
    rows: range_list(0, level.rows.size)
      .map(row => range_list(0, level.width).map(column => tile_of(rows, row, column))),
  }
}

pub spec fn fillings_of(level: Level) -> List<Board> {
  endings(level, 0, 0).map(rows => board_of(level, rows))
}

pub proof fn each_filling_is_listed_once(level: Level) {
  claim lists_fillings(fillings_of(level), level)

  prove every board: Board {
    fillings_of(level).count_of(board) == Int(fills(board, level) and is_quiet(board))
  } by {
    board_is_listed(level, board)
  }
}
