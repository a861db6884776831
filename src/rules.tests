import ./model

fn level_of(rows: Str) -> Level { levels.parse("colors RGB\n{rows.replace("/", "\n")}") }

fn board_of(rows: Str) -> Board {
  Board { rows: model.drawing(rows).map(row => row.map(letter => tile_of(letter))) }
}

fn tile_of(letter: u8) -> Tile { "RGBY".bytes.find(letter).map(color => levels.Color(color)) }

fn has_line(rows: Str) -> Bool { board_of(rows).has_line() }

test has_line {
  "GRRR"        => true
  "GB/BR/GR/BR" => true
  "RR#R"        => false
  "R/R/#/R"     => false
  "###"         => false
  "GRR/RGB"     => false  // A line doesn't wrap to the next row.
  "RGB/GRG/BGR" => false  // A diagonal isn't a line.
}

fn fits(board: Str, level: Str) -> Bool { board_of(board).fits(level_of(level)) }

test fits {
  "R#B", "R#."     => true
  "G#B", "R#."     => false
  "RGB", "R#."     => false
  "R##", "R#."     => false
  "R#Y", "R#."     => false
  "R#", "R#."      => false
  "R#B/R#B", "R#." => false
}
