// Draws a level's fillings evenly without counting them, so that its width doesn't matter.
//
// A try gives each open cell any of the colors with equal chances, and is thrown away whole if that
// makes a line. So every filling has the same chance of being a try's result. Redrawing just one
// cell or row, or choosing among the colors that make no line, would favor some of them.
import random { Rng }
import ./levels { Cell, Color, Level, Tile }
import ./rules { Board, fills, is_line, is_quiet, tile_at }
import ./states { is_choice }

spec fn are_fixed_alike(a: Cell, b: Cell, c: Cell) -> Bool { a is :fixed(_) and a == b and a == c }

// The fixed tiles alone make a line.
pub spec fn fixed_tiles_line_up(level: Level) -> Bool {
  any row in 0..level.rows.size {
    any column in 0..level.width {
      cell = level.rows[row][column]
      are_fixed_alike(cell, level.cell(row, column + 1), level.cell(row, column + 2))
        or are_fixed_alike(cell, level.cell(row + 1, column), level.cell(row + 2, column))
    }
  }
}

pub fn has_fixed_line(level: Level) -> Bool {
  claim result == fixed_tiles_line_up(level)

  Board { rows: level.rows.map(cells => cells.map(cell => fixed_tile(cell))) }.has_line()
}

fn fixed_tile(cell: Cell) -> Tile {
  if cell is :fixed(color) { color } else { none }
}

// Returns none if the try had a line. It stops at the first, since no later tile could undo that.
pub fn try_filling(level: Level, edit rng: Rng) -> Board? {
  claim if result is some(board) { fills(board, level) and is_quiet(board) }

  var rows = List<List<Tile>>()
  for row in 0..level.height() {
    var tiles = List<Tile>()
    for column in 0..level.width {
      tile = draw_tile(level, row, column, edit rng)
      if column >= 2 and is_line(tiles[column - 2], tiles[column - 1], tile) { return none }
      if row >= 2 and is_line(rows[row - 2][column], rows[row - 1][column], tile) { return none }
      tiles.push(tile)
    }

    rows.push(tiles)
  }

  Board { rows }
}

fn draw_tile(level: Level, row: Int, column: Int, edit rng: Rng) -> Tile {
  claim is_choice(level, row, column, result)

  match level.cell(row, column) {
    :hole => none
    :open => Color(rng.below(level.palette.size))
    :fixed(color) => color
  }
}
