// The text that the command prints.
import big
import ./dealer { Deal, is_playable }
import ./estimates { Estimate }
import ./levels { Cell, Level, Tile }
import ./moves { Move }
import ./odds { Odds }
import ./rules { Board, fills }

// A board that fills its level never needs the question mark.
spec fn symbol(level: Level, tile: Tile) -> u8 {
  if tile is some(color) { level.palette.get(color) else '?' } else { '#' }
}

spec fn drawing(level: Level, rows: [List<Tile>]) -> [u8] {
  rows.flat_map(tiles => tiles.map(tile => symbol(level, tile)) + "\n")
}

// The direction comes from where the other cell is, and not from what the code calls it.
spec fn wording(move: Move) -> [u8] {
  direction = if move.other_row() > move.row { " down" } else { " right" }
  "swap row "
    + signed_decimal(move.row + 1)
    + ", column "
    + signed_decimal(move.column + 1)
    + direction
}

pub spec fn shown(level: Level, deal: Deal, shows_move: Bool) -> [u8] {
  drawing(level, deal.board.rows) + if shows_move { wording(deal.move) + "\n" } else { "" }
}

// Nobody can take one board for another.
pub proof fn drawings_differ(level: Level, first: Board, second: Board) {
  require fills(first, level), fills(second, level), first != second
  claim drawing(level, first.rows) != drawing(level, second.rows)

  rows_are_told_apart(level, first.rows, second.rows)
}

spec fn is_drawable(level: Level, rows: [List<Tile>]) -> Bool {
  every tiles in rows {
    tiles.size == level.width and every tile in tiles {
      if tile is some(color) { color < level.palette.size }
    }
  }
}

proof fn rows_are_told_apart(level: Level, first: [List<Tile>], second: [List<Tile>]) {
  require is_drawable(level, first), is_drawable(level, second), first.size == second.size
  claim if drawing(level, first) == drawing(level, second) { first == second }

  if first.size > 0 and drawing(level, first) == drawing(level, second) {
    prove drawing(level, first)
      == first[0].map(tile => symbol(level, tile)) + "\n" + drawing(level, first[1..])
    prove drawing(level, second)
      == second[0].map(tile => symbol(level, tile)) + "\n" + drawing(level, second[1..])
    rows_are_told_apart(level, first[1..], second[1..])
  }
}

// Draws a dealt board as its level is drawn, with a color's letter in each open cell.
pub fn deal_text(level: Level, deal: Deal, shows_move: Bool) -> Text {
  proved require is_playable(level, deal)
  claim result == shown(level, deal, shows_move)

  var text = ""
  for row, tiles in deal.board.rows {
    invariant text == drawing(level, deal.board.rows[..row])

    for column, tile in tiles {
      invariant text
        == drawing(level, deal.board.rows[..row]) + tiles[..column].map(done => symbol(level, done))

      text.push_char(if tile is some(color) { Char(level.palette[color]) } else { '#' })
    }

    text.push('\n')
  }

  if shows_move { text.add("{move_text(deal.move)}\n") }
  text
}

// People count rows and columns from 1.
fn move_text(move: Move) -> Text {
  claim result == wording(move)

  "swap row {move.row + 1}, column {move.column + 1} {move.direction.name}"
}

// Shows the count, and then a grid for each color with its share of the fillings in each cell.
pub fn odds_text(level: Level, found: Odds, is_exact: Bool) -> Text {
  require not found.fillings.is_zero()

  var text = "Fillings with no line: {found.fillings}\n"
  add_grids(
    edit text,
    level,
    if is_exact { "Fillings" } else { "Percent" },
    (row, column, color) => {
      count = found.rows[row][column][color]
      if is_exact { count.decimal() } else { percent(count, found.fillings) }
    },
  )

  text
}

// Shows the sample's size, and then a grid for each color with its share of the sample in each
// cell.
pub fn estimate_text(level: Level, estimate: Estimate) -> Text {
  var text = "Estimated from a sample of {estimate.samples}\n"
  add_grids(edit text, level, "Percent", (row, column, color) => {
    sampled_percent(
      level.cell(row, column),
      color,
      estimate.rows[row][column][color],
      estimate.samples,
    )
  })

  text
}

// Adds a grid for each color. `entry` is given a row, a column and a color, but never a hole's.
fn add_grids(edit text: Text, level: Level, unit: Str, entry: fn(Int, Int, Int) -> Text) {
  for color, letter in level.palette {
    text.add("\n{unit} with {Char(letter)}:\n")
    text.add(aligned(List.filled_by(level.height(), row => List.filled_by(level.width, column => {
      if level.cell(row, column) is :hole { "#" } else { entry(row, column, color) }
    }))))
  }
}

// Only a fixed tile's odds are known. A color that's in all of the sample, or none of it, needn't
// be certain or impossible.
fn sampled_percent(cell: Cell, color: Int, times: Int, samples: Int) -> Text {
  claim if cell is :fixed(own) {
    result == if own == color { "100" } else { "0" }
  } else {
    result.starts_with("~")
  }

  if cell is :fixed(own) {
    return if own == color { "100" } else { "0" }
  }

  tenths = times.mul_div(1000, samples, :half_even) else panic("a sample isn't empty")
  "~{tenths / 10}.{tenths % 10}"
}

// Rounds to a tenth, but shows 0 and 100 only for what's impossible or certain.
fn percent(part: big.Nat, whole: big.Nat) -> Text {
  if part.is_zero() { return "0" }
  if part == whole { return "100" }

  rounded = part.to_integer().mul_int(1000).div_rounded(whole.to_integer(), :half_even)
  tenths = rounded?.to_int() else panic("a part is less than its whole")
  match tenths {
    0 => "<0.1"
    1000 => ">99.9"
    else => "{tenths / 10}.{tenths % 10}"
  }
}

// Lines up a grid's entries on the right, in columns of one width.
fn aligned(rows: [List<Text>]) -> Text {
  var width = 0
  for row in rows {
    for entry in row { width = max(width, entry.size) }
  }

  var text = ""
  for row in rows {
    text.add("{row.map(entry => entry.pad_start(width)).join("  ")}\n")
  }

  text
}
