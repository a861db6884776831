// A slow, plain model of the spec, for the other tests to compare with. It works on the characters
// of a drawing, and shares no code with the program.

// A level with n colors has the first n of these.
pub const letters = "RGBYPOWK"

pub type Drawing = List<List<u8>>

// Most of a generated level's cells are open, as in a real one.
pub table Symbol | byte: u8 {
  open           | '.'
  also_open      | '.'
  open_again     | '.'
  hole           | '#'
  red            | 'R'
  green          | 'G'
}

type Side = Int where 1 <= it <= 5

// The model lists every filling, so the cells after this many open ones are made blue or holes.
pub table Colors | count: Size | max_open_cells: Int {
  three          | 3           | 6
  four           | 4           | 6
  five           | 5           | 5
  six            | 6           | 4
  seven          | 7           | 4
  eight          | 8           | 4
}

pub data Sketch { colors: Colors, width: Side, height: Side, symbols: [Symbol; 25] }

pub data Level { colors: Text, rows: Drawing }

// Makes a level from its rows, with a slash between them. `times` repeats them down the level.
pub fn Level.new(colors: Str, rows: Str, times: Size = 1) -> Level {
  Level { colors, rows: drawing(List.filled(times, rows).join("/")) }
}

pub fn open_level(colors: Str, width: Size, height: Size) -> Level {
  Level(colors, ".".repeat(width), times: height)
}

pub fn Sketch.level(self) -> Level {
  var rows = List<List<u8>>(), open_cells = 0
  for row in 0..@height {
    var line = List<u8>()
    for column in 0..@width {
      byte = @symbols[row * 5 + column].byte
      if byte == '.' { open_cells += 1 }
      stand_in: u8 = if (row + column) % 3 == 0 { '#' } else { 'B' }
      line.push(if byte == '.' and open_cells > @colors.max_open_cells { stand_in } else { byte })
    }

    rows.push(line)
  }

  Level { colors: letters[..@colors.count], rows }
}

// Levels with more open cells or other fixed tiles than a generated one has, with a slash between
// rows.
table Chosen | colors: Str | rows: Str {
  square     | "RGB"       | ".../.../..."
  column     | "RGBY"      | "./././././."
  row        | "RGBY"      | "......"
  ring       | "RGB"       | ".../.#./..."
  ragged     | "RGB"       | "#..#/R..G/#.R./.#.#"
  tall       | "RGBY"      | "Y./.Y/Y./#./.Y/Y."
  wide       | "RGB"       | "R.R.B/..#../G.G.B"
  cornered   | "RGB"       | "RR.GG/##B##/##B##"
  fixed_line | "RGB"       | "R./R./R."
  only_holes | "RGB"       | "##/##"
  in_five    | "RGBYP"     | "P./../.P"
  in_eight   | "RGBYPOWK"  | "K.K/W../#.W"
}

pub fn chosen_levels() -> List<Level> {
  Chosen.all.map(chosen => Level(chosen.colors, chosen.rows))
}

pub fn drawing(rows: Str) -> Drawing { rows.split('/').map(row => copy row.bytes) }

pub fn text_of(rows: Drawing) -> Text { rows.map(row => "{row.utf8_lossy()}\n").join("") }

// The contents of the level's file.
pub fn Level.text(self) -> Text { "colors {@colors}\n{text_of(@rows)}" }

fn is_run(a: u8, b: u8, c: u8) -> Bool { a != '#' and a == b and a == c }

pub fn has_line(rows: Drawing) -> Bool {
  for y, row in rows {
    for x, tile in row {
      if x >= 2 and is_run(tile, row[x - 1], row[x - 2]) { return true }
      if y >= 2 and is_run(tile, rows[y - 1][x], rows[y - 2][x]) { return true }
    }
  }

  false
}

// A tile that's put in a cell. Unlike on the command line, y and x count from 0.
pub data Put { y: Int, x: Int, letter: u8 }

// Gives a put for each letter in these rows, in reading order.
pub fn puts_in(rows: Str) -> List<Put> {
  var puts = List<Put>()
  for y, row in drawing(rows) {
    for x, letter in row {
      if letter != '.' { puts.push(Put { y, x, letter }) }
    }
  }

  puts
}

// Each pick chooses a cell and a color. Most go to open cells, so that the puts are often allowed.
pub fn Level.puts_from(self, picks: [(u8, u8)]) -> List<Put> {
  var cells = List<(Int, Int)>()
  for y, row in @rows {
    for x, cell in row {
      cells.grow_by(if cell == '.' { 8 } else { 1 }, (y, x))
    }
  }

  picks.map(((cell, color)) => {
    (y, x) = cells[Int(cell) % cells.size]
    Put { y, x, letter: @colors[Int(color) % @colors.size] }
  })
}

pub fn has_puts(board: Drawing, puts: [Put]) -> Bool {
  puts.all(put => board[put.y][put.x] == put.letter)
}

// No put would change a hole, a fixed tile or another put.
pub fn Level.allows(self, puts: [Put]) -> Bool {
  puts.all(
    put => [u8('.'), put.letter].has(@rows[put.y][put.x])
      and puts.all(other => (other.y, other.x) != (put.y, put.x) or other.letter == put.letter)
  )
}

pub fn Level.has_fixed_line(self, puts: [Put] = []) -> Bool {
  var known = @rows.map(row => row.replace(".", "#"))
  for put in puts { known[put.y][put.x] = put.letter }
  has_line(known)
}

// Tries every color in every open cell, and keeps the boards that have no line.
pub fn Level.fillings(self) -> List<Drawing> {
  var found = List<Drawing>(), board = copy @rows
  for number in 0..@colors.size.pow(@rows.sum(row => row.count(cell => cell == '.'))) {
    var rest = number
    for y, row in @rows {
      for x, cell in row {
        if cell != '.' { continue }
        board[y][x] = @colors[rest % @colors.size]
        rest /= @colors.size
      }
    }

    if not has_line(board) { found.push(board) }
  }

  found
}

// Makes each swap of two open neighbors on a copy of the board, and looks for a line anywhere.
pub fn Level.has_move(self, board: Drawing) -> Bool {
  for y, row in @rows {
    for x in 0..row.size {
      if @is_move(board, y, x, y, x + 1) or @is_move(board, y, x, y + 1, x) { return true }
    }
  }

  false
}

pub fn Level.is_move(self, board: Drawing, y: Int, x: Int, other_y: Int, other_x: Int) -> Bool {
  if other_y >= @rows.size or other_x >= @rows[0].size { return false }
  if @rows[y][x] != '.' or @rows[other_y][other_x] != '.' { return false }

  var after = copy board
  after[y][x] = board[other_y][other_x]
  after[other_y][other_x] = board[y][x]
  has_line(after)
}
