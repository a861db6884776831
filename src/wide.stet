// Draws a level's fillings evenly without counting them, so that its width doesn't matter.
//
// A try gives each open cell any of the colors with equal chances, and is thrown away whole if that
// makes a line. So every filling has the same chance of being a try's result. Redrawing just one
// cell or row, or choosing among the colors that make no line, would favor some of them.
import random { Rng }
import ./levels { Color, Level, Tile }
import ./rules { Board, fills, is_line, is_quiet, tile_at }
import ./states { is_choice }

// Returns none if the try had a line. It stops at the first, since no later tile could undo that.
pub fn try_filling(level: Level, edit rng: Rng) -> Board? {
  claim if result is some(board) { fills(board, level) and is_quiet(board) }

  var rows = List<List<Tile>>()
  for row in 0..level.height() {
    var tiles = List<Tile>()
    for column in 0..level.width {
      tile = draw_tile(level, row, column, edit rng)
      if column >= 2 and is_line(tiles[column - 2], tiles[column - 1], tile) { return none }
      if row >= 2 and is_line(rows[row - 2][column], rows[row - 1][column], tile) { return none }
      tiles.push(tile)
    }

    rows.push(tiles)
  }

  Board { rows }
}

fn draw_tile(level: Level, row: Int, column: Int, edit rng: Rng) -> Tile {
  claim is_choice(level, row, column, result)

  match level.cell(row, column) {
    :hole => none
    :open => Color(rng.below(level.palette.size))
    :fixed(color) => color
  }
}
