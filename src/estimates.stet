// Estimates each cell's color odds from a sample of the level's fillings, with a move or without.
import random { Rng }
import ./levels { Level }
import ./rules { Board, fills, is_quiet }
import ./wide

// For each cell, how many of the sample's fillings have each color of the palette there.
pub data Estimate { samples: Int, rows: List<List<List<Int>>> }

// No filling turned up within the limit, after this many had.
pub data OutOfAttempts { sampled: Int }

pub fn of(level: Level, samples: Int, max_attempts: Int, edit rng: Rng) -> Estimate {
  require samples >= 0, max_attempts >= 0

  var rows =
    List.filled(level.height(), List.filled(level.width, List.filled(level.palette.size, 0)))
  for sampled in 0..samples {
    board = draw(level, max_attempts, edit rng) else fail OutOfAttempts { sampled }
    tally(board, edit rows)
  }

  Estimate { samples, rows }
}

// Returns the first filling that turns up, or none if every try had a line.
fn draw(level: Level, max_attempts: Int, edit rng: Rng) -> Board? {
  require max_attempts >= 0
  claim if result is some(board) { fills(board, level) and is_quiet(board) }

  for _ in 0..max_attempts {
    if wide.try_filling(level, edit rng) is some(board) { return board }
  }

  none
}

fn tally(board: Board, edit rows: List<List<List<Int>>>) {
  for row, tiles in board.rows {
    for column, tile in tiles {
      if tile is some(color) { rows[row][column][color] += 1 }
    }
  }
}
