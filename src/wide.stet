// Draws a level's fillings evenly without counting them, so that its width doesn't matter.
//
// A try is one attempt with --wide. It picks a color for each open cell, whatever the others got,
// and is thrown away whole if that makes a line. So every filling has the same chance of being a
// try's result. Redrawing just one cell or row, or avoiding the colors that would make a line with
// the tiles drawn so far, would favor some of them.
import random { Rng }
import ./levels { Level, Tile }
import ./pickers { Picker, suits }
import ./rules { Board, fills, is_line, is_quiet, tile_at }

// Makes one try. Returns none if it had a line.
pub inline fn try_filling(level: Level, picker: Picker, edit rng: Rng) -> Board? {
  proved require suits(picker, level)
  claim if result is some(board) { fills(board, level) and is_quiet(board) }
  claim before draw_board(drawn, given, _) { drawn == level and given == picker }
  claim draw_board.calls.size == 1 and last draw_board returned tried and result == tried

  // Both arms give the same result, and the match is only for speed. `draw_board` and `Picker.pick`
  // are inline, so each arm gets its own copy of them, which needn't test the picker at every cell.
  // That saves up to 8% of the work. This function is inline too, to spare each try a call.
  match picker {
    :whole_palette => draw_board(level, :whole_palette, edit rng)
    :shortlists(_) => draw_board(level, picker, edit rng)
  }
}

spec fn has_drawn_tiles(rows: [List<Tile>]) -> Bool {
  every Picker.pick(_, _, row, column, _) returned tile {
    0 <= row < rows.size and 0 <= column < rows[row].size and rows[row][column] == tile
  }
}

// Stops at the first line, since no later tile could undo that.
inline fn draw_board(level: Level, picker: Picker, edit rng: Rng) -> Board? {
  proved require suits(picker, level)
  claim if result is some(board) { fills(board, level) and is_quiet(board) }

  // It draws each cell once, in reading order, and the board has just the tiles that were drawn.
  claim before Picker.pick(given, drawn, row, column, _) {
    drawn == level
      and given == picker
      and 0 <= column < level.width
      and Picker.pick.calls.size == row * level.width + column
  }

  claim if result is some(board) {
    Picker.pick.calls.size == level.rows.size * level.width and has_drawn_tiles(board.rows)
  }

  // It never throws away tiles that could have become a filling, so it favors none of them.
  claim if result is none {
    every board: Board {
      if has_drawn_tiles(board.rows) { not is_quiet(board) }
    }
  }

  var rows = List<List<Tile>>()
  for row in 0..level.height() {
    // The finished rows have all of the tiles that were drawn, and no others.
    invariant Picker.pick.calls.size == row * level.width and has_drawn_tiles(rows)
    invariant every done, earlier in rows {
      every at, tile in earlier { Picker.pick(_, _, done, at, _) returned tile }
    }

    var tiles = List<Tile>()
    tiles.reserve(level.width)
    for column in 0..level.width {
      tile = picker.pick(level, row, column, edit rng)
      if column >= 2 and is_line(tiles[column - 2], tiles[column - 1], tile) { return none }
      if row >= 2 and is_line(rows[row - 2][column], rows[row - 1][column], tile) { return none }
      tiles.push(tile)
    }

    rows.push(tiles)
  }

  Board { rows }
}
