// Estimates each cell's color odds from a sample of the level's fillings, with a move or without.
import random { Rng }
import ./levels { Level }
import ./pickers { Picker, suits }
import ./rules { Board, fills, is_quiet, tile_at }
import ./wide

// For each cell, how many of the sample's fillings have each color of the palette there.
pub data Estimate { samples: Int, rows: List<List<List<Int>>> }

// No filling turned up within the limit, after this many had.
pub data OutOfAttempts { sampled: Int }

spec fn has_color(board: Board, row: Int, column: Int, color: Int) -> Bool {
  tile_at(board, row, column) is some(own) and own == color
}

spec fn fit(rows: [List<List<Int>>], level: Level) -> Bool {
  rows.size == level.rows.size and every tallies in rows {
    tallies.size == level.width and every tally in tallies { tally.size == level.palette.size }
  }
}

// Each number is how many of the fillings that were drawn have that color in that cell.
spec fn count_the_draws(rows: [List<List<Int>>]) -> Bool {
  every row, tallies in rows {
    every column, tally in tallies {
      every color, times in tally {
        times == draw.calls.count(
          call => call.result is some(some(board)) and has_color(board, row, column, color)
        )
      }
    }
  }
}

pub fn of(level: Level, samples: Int, max_attempts: Int, edit rng: Rng) -> Estimate {
  require samples >= 0, max_attempts >= 0
  claim before draw(drawn, _, attempts, _) { drawn == level and attempts == max_attempts }
  claim fails == draw returned none
  claim if succeeds {
    result.samples == samples
      and draw.calls.size == samples
      and fit(result.rows, level)
      and count_the_draws(result.rows)
  }

  picker = Picker(level)
  var rows =
    List.filled(level.height(), List.filled(level.width, List.filled(level.palette.size, 0)))
  for sampled in 0..samples {
    // The tallies are right for the fillings that have been drawn so far.
    invariant draw.calls.size == sampled and fit(rows, level) and count_the_draws(rows)

    board = draw(level, picker, max_attempts, edit rng) else fail OutOfAttempts { sampled }
    add_to_tallies(board, edit rows)
  }

  Estimate { samples, rows }
}

// Returns the first filling that turns up, or none if every try had a line.
fn draw(level: Level, picker: Picker, max_attempts: Int, edit rng: Rng) -> Board? {
  require max_attempts >= 0
  proved require suits(picker, level)
  claim if result is some(board) { fills(board, level) and is_quiet(board) }
  claim wide.try_filling.calls.size <= max_attempts
  claim if result is none {
    wide.try_filling.calls.size == max_attempts
      and every wide.try_filling(_, _, _) returned tried { tried is none }
  }

  // It passes over no filling, with a move or without, and changes none.
  claim if result is some(board) { last wide.try_filling returned tried and tried == board }
  claim before wide.try_filling(drawn, given, _) {
    drawn == level
      and given == picker
      and every wide.try_filling(_, _, _) returned tried { tried is none }
  }

  for _ in 0..max_attempts {
    if wide.try_filling(level, picker, edit rng) is some(board) { return board }
  }

  none
}

// The board has been added to the cells before this one in reading order, and to no others.
spec fn is_added(
  board: Board,
  before: [List<List<Int>>],
  after: [List<List<Int>>],
  end_row: Int,
  end_column: Int,
) -> Bool {
  after.size == before.size and every row, tallies in after {
    tallies.size == before[row].size and every column, tally in tallies {
      tally.size == before[row][column].size and every color, times in tally {
        times
          == before[row][column][color]
            + Int((row, column) < (end_row, end_column) and has_color(board, row, column, color))
      }
    }
  }
}

fn add_to_tallies(board: Board, edit rows: List<List<List<Int>>>) {
  claim is_added(board, old rows, rows, board.rows.size, 0)

  for row, tiles in board.rows {
    for column, tile in tiles {
      invariant is_added(board, old rows, rows, row, column)

      if tile is some(color) { rows[row][column][color] += 1 }
    }
  }
}
