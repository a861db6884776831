// The tiles that a designer puts in chosen cells, to script a level's opening.
import ./levels { Cell, Color, Level }
import ./rules { Board, fills, tile_at }

// A put as it was typed, so its row and column count from 1.
pub data Put { row: Size, column: Size, letter: Char }

Put is Shown {
  fn text(self) -> Text { "{@row},{@column},{@letter}" }
}

pub Put is FromText {
  misfit = "must be ROW,COLUMN,COLOR, as in 3,4,R"

  fn read(text: Str) -> Put? {
    [row, column, color] = text.split(',').list() else return none
    [letter] = color.char_list() else return none
    Put {
      row: try Size.of(try row.parse_digits(10)),
      column: try Size.of(try column.parse_digits(10)),
      letter,
    }
  }
}

pub table Problem | message: Str {
  outside         | "that cell is outside the level"
  unknown_color   | "that isn't one of the level's colors"
  hole            | "that cell is a hole"
  fixed_tile      | "that cell has a fixed tile of another color"
  two_colors      | "another --put gives that cell another color"
}

pub data Mistake { put: Put, problem: Problem }

// The board has each put's letter in that put's cell.
pub spec fn has_puts(board: Board, level: Level, puts: [Put]) -> Bool {
  every put in puts {
    tile_at(board, put.row - 1, put.column - 1) is some(color) and is_color_of(put, level, color)
  }
}

spec fn is_color_of(put: Put, level: Level, color: Int) -> Bool {
  0 <= color < level.palette.size and Char(level.palette[color]) == put.letter
}

// Each put names one of the level's colors, and an open cell or a fixed tile of that color. No two
// give one cell different colors.
pub spec fn are_allowed(level: Level, puts: [Put]) -> Bool {
  every put in puts {
    1 <= put.row <= level.rows.size
      and 1 <= put.column <= level.width
      and match level.rows[put.row - 1][put.column - 1] {
        :hole => false
        :open => any color in 0..level.palette.size { is_color_of(put, level, color) }
        :fixed(color) => is_color_of(put, level, color)
      }
      and every other in puts {
        if (other.row, other.column) == (put.row, put.column) { other.letter == put.letter }
      }
  }
}

// The rows are the level's, but each put's cell is fixed in its color.
pub spec fn are_pinned(rows: [List<Cell>], level: Level, puts: [Put]) -> Bool {
  rows.size == level.rows.size
    and (every cells in rows { cells.size == level.width })
    and (every put in puts {
      1 <= put.row <= rows.size
        and 1 <= put.column <= level.width
        and rows[put.row - 1][put.column - 1] is :fixed(color)
        and is_color_of(put, level, color)
    })
    and every row in 0..rows.size {
      every column in 0..level.width {
        rows[row][column] == level.rows[row][column]
          or (level.rows[row][column] is :open
            and any put in puts { put.row == row + 1 and put.column == column + 1 })
      }
    }
}

// The ways to fill `pinned` are just the ways to fill the level that have the put tiles.
pub spec fn pins(pinned: Level, level: Level, puts: [Put]) -> Bool {
  every board: Board {
    fills(board, pinned) == (fills(board, level) and has_puts(board, level, puts))
  }
}

// Returns the level with each put tile fixed, whose fillings are those that have the put tiles.
// It's no use for finding moves, since the player can swap a put tile.
pub fn pin(level: Level, puts: [Put]) -> Level {
  claim succeeds == are_allowed(level, puts)
  claim if succeeds {
    are_pinned(result.rows, level, puts) and pins(result, level, puts)
  }

  claim if puts.is_empty() { succeeds and result == level }

  var rows = copy level.rows
  for done, put in puts {
    invariant are_pinned(rows, level, puts[..done])

    (row, column) = (put.row - 1, put.column - 1)
    if not (0 <= row < level.height() and 0 <= column < level.width) {
      fail Mistake { put, problem: :outside }
    }

    color = level.palette.find_where(letter => Char(letter) == put.letter)
      else fail Mistake { put, problem: :unknown_color }
    match rows[row][column] {
      :open => rows[row][column] = :fixed(Color(color))
      :fixed(own) if own == color => {}
      :fixed(_) if level.rows[row][column] is :open => fail Mistake { put, problem: :two_colors }
      :fixed(_) => fail Mistake { put, problem: :fixed_tile }
      :hole => fail Mistake { put, problem: :hole }
    }
  }

  Level { palette: level.palette, width: level.width, rows }
}
