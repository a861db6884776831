// The tiles that a designer puts in chosen cells, to script a level's opening.
import ./levels { Color, Level }
import ./rules { Board, fills, tile_at }

// A put as it was typed, so its row and column count from 1.
pub data Put { row: Size, column: Size, letter: Char }

Put is Shown {
  fn text(self) -> Text { "{@row},{@column},{@letter}" }
}

pub Put is FromText {
  misfit = "must be ROW,COLUMN,COLOR, as in 3,4,R"

  fn read(text: Str) -> Put? {
    [row, column, color] = text.split(',').list() else return none
    [letter] = color.char_list() else return none
    Put {
      row: try Size.of(try row.parse_digits(10)),
      column: try Size.of(try column.parse_digits(10)),
      letter,
    }
  }
}

pub table Problem | message: Str {
  outside         | "that cell is outside the level"
  unknown_color   | "that isn't one of the level's colors"
  hole            | "that cell is a hole"
  fixed_tile      | "that cell has a fixed tile of another color"
  two_colors      | "another --put gives that cell another color"
}

pub data Mistake { put: Put, problem: Problem }

// Returns the level with each put tile fixed, whose fillings are those that have the put tiles.
// It's no use for finding moves, since the player can swap a put tile.
pub fn pin(level: Level, puts: [Put]) -> Level {
  var rows = copy level.rows
  for put in puts {
    (row, column) = (put.row - 1, put.column - 1)
    if not (0 <= row < level.height() and 0 <= column < level.width) {
      fail Mistake { put, problem: :outside }
    }

    color = level.palette.find_where(letter => Char(letter) == put.letter)
      else fail Mistake { put, problem: :unknown_color }
    match rows[row][column] {
      :open => rows[row][column] = :fixed(Color(color))
      :fixed(own) if own == color => {}
      :fixed(_) if level.rows[row][column] is :open => fail Mistake { put, problem: :two_colors }
      :fixed(_) => fail Mistake { put, problem: :fixed_tile }
      :hole => fail Mistake { put, problem: :hole }
    }
  }

  Level { palette: level.palette, width: level.width, rows }
}
