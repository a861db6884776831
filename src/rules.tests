import ./boards { board_of, level_of }
import ./model { Sketch }

fn has_line(rows: Str) -> Bool { board_of(rows).has_line() }

test has_line {
  "GRRR"        => true
  "GB/BR/GR/BR" => true
  "RR#R"        => false
  "R/R/#/R"     => false
  "###"         => false
  "GRR/RGB"     => false  // A line doesn't wrap to the next row.
  "RGB/GRG/BGR" => false  // A diagonal isn't a line.
}

test "finds a line of fixed tiles just where the model does" (sketch: Sketch) {
  drawn = sketch.level()
  expect has_fixed_line(boards.from_model(drawn)) == drawn.has_fixed_line()
}

// These are examples of the spec function `fills`, which `Board.fits` is proved to equal.
fn fits(board: Str, level: Str) -> Bool { board_of(board).fits(level_of("RGB", level)) }

test fits {
  "R#B", "R#."     => true
  "G#B", "R#."     => false
  "RGB", "R#."     => false
  "R##", "R#."     => false
  "R#Y", "R#."     => false
  "R#", "R#."      => false
  "R#B/R#B", "R#." => false
}
