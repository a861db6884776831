// The text that the command prints.
import big
import ./dealer { Deal, is_playable }
import ./levels { Level }
import ./moves { Move }
import ./odds { Odds }

// Draws a dealt board as its level is drawn, with a color's letter in each open cell.
pub fn deal_text(level: Level, deal: Deal, shows_move: Bool) -> Text {
  proved require is_playable(level, deal)

  var text = ""
  for tiles in deal.board.rows {
    for tile in tiles {
      text.push_char(if tile is some(color) { Char(level.palette[color]) } else { '#' })
    }

    text.push('\n')
  }

  if shows_move { text.add("{move_text(deal.move)}\n") }
  text
}

// People count rows and columns from 1.
fn move_text(move: Move) -> Text {
  "swap row {move.row + 1}, column {move.column + 1} {move.direction.name}"
}

// Shows the count, and then a grid for each color with its share of the fillings in each cell.
pub fn odds_text(level: Level, found: Odds, is_exact: Bool) -> Text {
  require not found.fillings.is_zero()

  var text = "Fillings with no line: {found.fillings}\n"
  for color, letter in level.palette {
    text.add("\n{if is_exact { "Fillings" } else { "Percent" }} with {Char(letter)}:\n")
    text.add(aligned(List.filled_by(level.height(), row => List.filled_by(level.width, column => {
      if level.cell(row, column) is :hole { return "#" }
      count = found.rows[row][column][color]
      if is_exact { count.decimal() } else { percent(count, found.fillings) }
    }))))
  }

  text
}

// Rounds to a tenth, but shows 0 and 100 only for what's impossible or certain.
fn percent(part: big.Nat, whole: big.Nat) -> Text {
  if part.is_zero() { return "0" }
  if part == whole { return "100" }

  rounded = part.to_integer().mul_int(1000).div_rounded(whole.to_integer(), :half_even)
  tenths = rounded?.to_int() else panic("a part is less than its whole")
  match tenths {
    0 => "<0.1"
    1000 => ">99.9"
    else => "{tenths / 10}.{tenths % 10}"
  }
}

// Lines up a grid's entries on the right, in columns of one width.
fn aligned(rows: [List<Text>]) -> Text {
  var width = 0
  for row in rows {
    for entry in row { width = max(width, entry.size) }
  }

  var text = ""
  for row in rows {
    text.add("{row.map(entry => entry.pad_start(width)).join("  ")}\n")
  }

  text
}
