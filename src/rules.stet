// The rules of the game, each stated as a spec function and then as code that's proved to match it.
import ./levels { Cell, Level, Tile }

pub data Board { rows: List<List<Tile>> }

// Beyond the edges there's no tile, as in a hole.
pub spec fn tile_at(board: Board, row: Int, column: Int) -> Tile {
  if 0 <= row < board.rows.size and 0 <= column < board.rows[row].size {
    board.rows[row][column]
  } else {
    none
  }
}

pub spec fn match_up(a: Tile, b: Tile, c: Tile) -> Bool { a is not none and a == b and a == c }

pub spec fn line_starts_at(board: Board, row: Int, column: Int) -> Bool {
  tile = tile_at(board, row, column)
  match_up(tile, tile_at(board, row, column + 1), tile_at(board, row, column + 2))
    or match_up(tile, tile_at(board, row + 1, column), tile_at(board, row + 2, column))
}

// The board has no ready-made line.
pub spec fn is_quiet(board: Board) -> Bool {
  every row in 0..board.rows.size {
    every column in 0..board.rows[row].size { not line_starts_at(board, row, column) }
  }
}

spec fn are_fixed_alike(a: Cell, b: Cell, c: Cell) -> Bool { a is :fixed(_) and a == b and a == c }

// The fixed tiles alone make a line.
pub spec fn fixed_tiles_line_up(level: Level) -> Bool {
  any row in 0..level.rows.size {
    any column in 0..level.width {
      cell = level.rows[row][column]
      are_fixed_alike(cell, level.cell(row, column + 1), level.cell(row, column + 2))
        or are_fixed_alike(cell, level.cell(row + 1, column), level.cell(row + 2, column))
    }
  }
}

// The board has the level's shape, holes and fixed tiles, and one of its colors in each open cell.
pub spec fn fills(board: Board, level: Level) -> Bool {
  board.rows.size == level.rows.size and every row in 0..level.rows.size {
    board.rows[row].size == level.width and every column in 0..level.width {
      match level.rows[row][column] {
        :hole => board.rows[row][column] is none
        :open => board.rows[row][column] is some(color) and color < level.palette.size
        :fixed(color) => board.rows[row][column] == color
      }
    }
  }
}

// The list has each of the level's fillings once, and nothing else.
pub spec fn lists_fillings(boards: [Board], level: Level) -> Bool {
  every board: Board {
    boards.count_of(board) == Int(fills(board, level) and is_quiet(board))
  }
}

pub fn Board.tile(self, row: Int, column: Int) -> Tile {
  claim result == tile_at(self, row, column)

  tiles = try @rows.get(row)
  try tiles.get(column)
}

pub fn is_line(first: Tile, second: Tile, third: Tile) -> Bool {
  first is not none and first == second and second == third
}

pub fn Board.has_line(self) -> Bool {
  claim result == not is_quiet(self)

  for row, tiles in @rows {
    for column, tile in tiles {
      if is_line(tile, @tile(row, column + 1), @tile(row, column + 2)) { return true }
      if is_line(tile, @tile(row + 1, column), @tile(row + 2, column)) { return true }
    }
  }

  false
}

pub fn has_fixed_line(level: Level) -> Bool {
  claim result == fixed_tiles_line_up(level)

  Board { rows: level.rows.map(cells => cells.map(cell => cell.fixed_tile())) }.has_line()
}

// The program never calls this. It's here to check the spec function `fills`, which most claims
// rest on. The two are proved to agree, so the examples in rules.tests catch a slip in either.
fn Board.fits(self, level: Level) -> Bool {
  claim result == fills(self, level)

  if @rows.size != level.rows.size { return false }
  for row, tiles in @rows {
    if tiles.size != level.width { return false }
    for column, tile in tiles {
      is_allowed = match level.rows[row][column] {
        :hole => tile is none
        :open => tile is some(color) and color < level.palette.size
        :fixed(color) => tile == color
      }

      if not is_allowed { return false }
    }
  }

  true
}
