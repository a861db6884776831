// A level as its designer drew it, and the text format that it's read from.
import ./states

// A position in the level's palette.
pub type Color = u8 where it < 8

pub type Cell = hole | open | fixed(Color)

// What a filled board has in a cell. It's none in a hole.
pub type Tile = Color?

pub fn Cell.fixed_tile(self) -> Tile {
  if self is :fixed(color) { color } else { none }
}

// The letter of each color. No two look the same, and none looks like a hole or a line's end.
pub type Palette = List<u8>
  where 3 <= it.size <= 8 and every color, letter in it {
    (letter.is_letter() or letter.is_digit())
      and every earlier in 0..color { it[earlier] != letter }
  }

pub data Level { palette: Palette, width: Size, rows: List<List<Cell>> }
  where width > 0 and rows.size > 0 and rows.all(row => row.size == width),
    every row in rows {
      every cell in row {
        if cell is :fixed(color) { color < palette.size }
      }
    }

pub fn Level.height(self) -> Size { @rows.size }

// Treats everything beyond the edges as a hole.
pub fn Level.cell(self, row: Int, column: Int) -> Cell {
  if 0 <= row < @rows.size and 0 <= column < @width { @rows[row][column] } else { :hole }
}

// Lists what a filled board could have here, if lines didn't matter.
pub fn Level.choices(self, row: Int, column: Int) -> List<Tile> {
  claim result == states.choices_of(self, row, column)

  match @cell(row, column) {
    :hole => [none]
    :open => List.filled_by(@palette.size, color => some(Color(color)))
    :fixed(color) => [some(color)]
  }
}

pub fn Level.transposed(self) -> Level {
  Level { palette: @palette, width: @rows.size, rows: transpose(@rows, @width) }
}

// Turns rows of this width into columns.
pub fn transpose<T: Copy>(rows: [List<T>], width: Size) -> List<List<T>> {
  require every row in rows { row.size == width }
  claim never panics

  List.filled_by(width, column => rows.map(row => row[column]))
}

pub table Problem | message: Str {
  no_palette      | "expected a line such as 'colors RGB'"
  bad_palette     | "the colors must be three to eight different letters or digits"
  no_rows         | "expected the board's rows after the colors"
  blank_line      | "a blank line can't come between rows. Draw holes as '#'"
  shifted_row     | "this row's indentation differs from the first row's. Draw holes as '#'"
  uneven_row      | "this row isn't as long as the first"
  unknown_cell    | "a cell must be '.', '#' or one of the level's colors"
}

pub data ParseError { line_number: Int, problem: Problem }

spec fn symbol_of(cell: Cell, palette: Palette) -> u8? {
  match cell {
    :hole => '#'
    :open => '.'
    :fixed(color) => palette.get(color)
  }
}

spec fn draws(line: [u8], row: [Cell], palette: Palette) -> Bool {
  line.size == row.size and every column, cell in row { symbol_of(cell, palette) == line[column] }
}

spec fn without_blanks(lines: [Str]) -> List<Str> {
  lines.filter(line => not line.trim().is_empty())
}

spec fn names(line: Str, palette: Palette) -> Bool {
  line.word_list().size == 2 and line.word_list()[1] == palette
}

// The first line names the palette, and each one after it draws a row.
spec fn describe(lines: [Str], palette: Palette, rows: [List<Cell>]) -> Bool {
  lines.size == rows.size + 1
    and names(lines[0].trim(), palette)
    and every at, row in rows { draws(lines[at + 1].trim(), row, palette) }
}

// The line has the margin, then the row, and then only white space.
spec fn draws_after(margin: [u8], line: [u8], row: [Cell], palette: Palette) -> Bool {
  end = margin.size + row.size
  end <= line.size
    and line[..margin.size] == margin
    and draws(line[margin.size..end], row, palette)
    and every at in end..line.size { line[at].is_space() }
}

// The rows are drawn one directly below another, from line `top` on, after the same white space.
spec fn is_block(lines: [Str], top: Int, left: Int, palette: Palette, rows: [List<Cell>]) -> Bool {
  0 <= top < lines.size
    and top + rows.size <= lines.size
    and without_blanks(lines[..top]).size == 1
    and 0 <= left <= lines[top].size
    and every at in 0..left { lines[top][at].is_space() }
    and every at, row in rows {
      draws_after(lines[top].bytes[..left], lines[top + at], row, palette)
    }
}

// Reads a line such as "colors RGB", and then a line for each row. Fails at the earliest fault.
pub fn parse(text: Str) -> Level {
  spec drawn = text.trim_prefix("\u{feff}").lines()
  claim if succeeds { describe(without_blanks(drawn), result.palette, result.rows) }

  // Cells are neighbors in the level just when they're neighbors in the text.
  claim if succeeds {
    any top: Int, left: Int { is_block(drawn, top, left, result.palette, result.rows) }
  }

  var palette: Palette? = none, rows = List<List<Cell>>()
  var top = 0  // The index of the first row's line, once there is one.
  lines = text.trim_prefix("\u{feff}").lines()
  for index, padded in lines {
    invariant if palette is some(letters) {
      describe(without_blanks(lines[..index]), letters, rows)
    } else {
      without_blanks(lines[..index]).size == 0 and rows.size == 0
    }

    invariant rows.size == 0
      or (palette is some(letters)
        and top + rows.size <= index
        and is_block(lines, top, indentation(lines[top]).size, letters, rows))

    line = padded.trim()
    if line.is_empty() { continue }

    line_number = index + 1
    if palette is some(letters) {
      if rows.is_empty() { top = index }
      next = top + rows.size
      if index != next {
        fail ParseError { line_number: next + 1, problem: :blank_line }
      }

      if indentation(padded) != indentation(lines[top]) {
        fail ParseError { line_number, problem: :shifted_row }
      }

      row = parse_row(line, letters) catch problem { fail ParseError { line_number, problem } }
      if rows.first() is some(first) and first.size != row.size {
        fail ParseError { line_number, problem: :uneven_row }
      }

      rows.push(row)
    } else {
      palette = parse_palette(line) catch problem { fail ParseError { line_number, problem } }
    }
  }

  end = lines.size + 1
  letters = palette else fail ParseError { line_number: end, problem: :no_palette }
  first = rows.first() else fail ParseError { line_number: end, problem: :no_rows }
  Level { palette: letters, width: first.size, rows }
}

fn indentation(line: Str) -> Str { line[..line.size - line.trim_start().size] }

fn parse_palette(line: Str) -> Palette {
  claim if succeeds { names(line, result) }

  ["colors", word] = line.words().list() else fail Problem.no_palette
  Palette.of(copy word.bytes) else fail Problem.bad_palette
}

fn parse_row(line: Str, palette: Palette) -> List<Cell> {
  claim if succeeds { draws(line, result, palette) }

  var row = List<Cell>()
  for symbol in line.bytes {
    row.push(match symbol {
      '#' => :hole
      '.' => :open
      else => :fixed(Color(palette.find(symbol) else fail Problem.unknown_cell))
    })
  }

  row
}
