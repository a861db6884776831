import ./boards { board_of, level_of }
import ./model { Sketch }

fn first_move(level: Str, board: Str) -> Move? { find(level_of("RGB", level), board_of(board)) }

test first_move {
  "....", "RRGR"       => Move { row: 0, column: 2, direction: :right }
  ".../...", "RGR/BRB" => Move { row: 0, column: 1, direction: :down }
  "RR..", "RRGR"       => Move { row: 0, column: 2, direction: :right }  // Fixed tiles count in a line,
  "...R", "RRGR"       => none  // but they don't move.
  "..#.", "RR#R"       => none
  ".#...", "R#RGR"     => none
  ".../...", "RGB/GBR" => none
}

test "finds a move on the same boards as the model" (sketch: Sketch) {
  drawn = sketch.level()
  level = boards.from_model(drawn)
  for board in drawn.fillings().first_items(100) {
    expect (find(level, boards.from_drawing(board)) is not none) == drawn.has_move(board)
  }
}
