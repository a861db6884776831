// Draws a level's fillings evenly without counting them, so that its width doesn't matter.
//
// A try gives each open cell any of the colors with equal chances, and is thrown away whole if that
// makes a line. So every filling has the same chance of being a try's result. Redrawing just one
// cell or row, or choosing among the colors that make no line, would favor some of them.
import random { Rng }
import ./levels { Cell, Color, Level, Tile }
import ./rules { Board, fills, is_line, is_quiet, tile_at }
import ./shortlists { Shortlists, are_fair, spare_tries }
import ./states { is_choice }

spec fn are_fixed_alike(a: Cell, b: Cell, c: Cell) -> Bool { a is :fixed(_) and a == b and a == c }

// The fixed tiles alone make a line.
pub spec fn fixed_tiles_line_up(level: Level) -> Bool {
  any row in 0..level.rows.size {
    any column in 0..level.width {
      cell = level.rows[row][column]
      are_fixed_alike(cell, level.cell(row, column + 1), level.cell(row, column + 2))
        or are_fixed_alike(cell, level.cell(row + 1, column), level.cell(row + 2, column))
    }
  }
}

pub fn has_fixed_line(level: Level) -> Bool {
  claim result == fixed_tiles_line_up(level)

  Board { rows: level.rows.map(cells => cells.map(cell => cell.fixed_tile())) }.has_line()
}

spec fn has_drawn_tiles(rows: [List<Tile>]) -> Bool {
  every draw_tile(_, _, row, column, _) returned tile {
    0 <= row < rows.size and 0 <= column < rows[row].size and rows[row][column] == tile
  }
}

// Returns none if the try had a line. It stops at the first, since no later tile could undo that.
// With shortlists, each open cell's color comes from its list and not from the whole palette. This
// and `draw_tile` are inline so that a try without them doesn't test for them at every cell.
pub inline fn try_filling(level: Level, lists: Shortlists?, edit rng: Rng) -> Board? {
  proved require are_fair(lists, level) and spare_tries(lists, level)
  claim if result is some(board) { fills(board, level) and is_quiet(board) }

  // It draws each cell once, in reading order, and the board has just the tiles that were drawn.
  claim before draw_tile(drawn, given, row, column, _) {
    drawn == level
      and given == lists
      and 0 <= column < level.width
      and draw_tile.calls.size == row * level.width + column
  }

  claim if result is some(board) {
    draw_tile.calls.size == level.rows.size * level.width and has_drawn_tiles(board.rows)
  }

  // It never throws away tiles that could have become a filling, so it favors none of them.
  claim if result is none {
    every board: Board {
      if has_drawn_tiles(board.rows) { not is_quiet(board) }
    }
  }

  var rows = List<List<Tile>>()
  for row in 0..level.height() {
    // The finished rows have all of the tiles that were drawn, and no others.
    invariant draw_tile.calls.size == row * level.width and has_drawn_tiles(rows)
    invariant every done, earlier in rows {
      every at, tile in earlier { draw_tile(_, _, done, at, _) returned tile }
    }

    var tiles = List<Tile>()
    tiles.reserve(level.width)
    for column in 0..level.width {
      tile = draw_tile(level, lists, row, column, edit rng)
      if column >= 2 and is_line(tiles[column - 2], tiles[column - 1], tile) { return none }
      if row >= 2 and is_line(rows[row - 2][column], rows[row - 1][column], tile) { return none }
      tiles.push(tile)
    }

    rows.push(tiles)
  }

  Board { rows }
}

inline fn draw_tile(
  level: Level,
  lists: Shortlists?,
  row: Int,
  column: Int,
  edit rng: Rng,
) -> Tile {
  proved require are_fair(lists, level) and 0 <= row < level.rows.size and 0 <= column < level.width
  claim is_choice(level, row, column, result)

  // An open cell's color is one random number, which is drawn from all of its list's or the
  // palette's.
  claim before Rng.below(_, limit) {
    limit == if lists is some(short) { short.rows[row][column].size } else { level.palette.size }
  }

  claim if level.cell(row, column) is :open {
    Rng.below.calls.size == 1
      and last Rng.below returned number
      and if lists is some(short) {
        short.rows[row][column].get(number) == some(result)
      } else {
        result is some(color) and color == number
      }
  }

  match level.cell(row, column) {
    :hole => none
    :open if lists is some(short) => {
      tiles = short.rows[row][column]
      tiles[rng.below(tiles.size)]
    }
    :open => Color(rng.below(level.palette.size))
    :fixed(color) => color
  }
}
