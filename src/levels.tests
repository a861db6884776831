test "reads holes, open cells and fixed tiles" {
  level = parse("colors RGBY\n.#R\nY..\n")
  expect level.palette == "RGBY".bytes
  expect level.width == 3
  expect level.rows == [[:open, :hole, :fixed(0)], [:fixed(3), :open, :open]]
}

test "ignores white space around the board, CR LF and a byte-order mark" {
  expect parse("\u{feff}\r\ncolors  123 \r\n\r\n  .1 \r\n  #.") == parse("colors 123\n.1\n#.\n")
}

table Mistake     | text: Str                  | line_number: Int | problem: Problem {
  empty           | ""                         | 1                | :no_palette
  rows_first      | "...\ncolors RGB"          | 1                | :no_palette
  spaced_colors   | "colors R G B\n..."        | 1                | :no_palette
  two_colors      | "colors RG\n..."           | 1                | :bad_palette
  five_colors     | "colors RGBYP\n..."        | 1                | :bad_palette
  repeated_color  | "colors RGR\n..."          | 1                | :bad_palette
  hole_as_a_color | "colors RG#\n..."          | 1                | :bad_palette
  accented_color  | "colors RGé\n..."          | 1                | :bad_palette
  only_colors     | "colors RGB\n"             | 2                | :no_rows
  short_row       | "colors RGB\n\n...\n..\n"  | 4                | :uneven_row
  fourth_color    | "colors RGB\n..Y"          | 2                | :unknown_cell
  wrong_case      | "colors RGB\n..r"          | 2                | :unknown_cell
  gap_then_short  | "colors RGB\n...\n\n..\n"  | 3                | :blank_line
  two_line_gap    | "colors RGB\n.\n.\n \n\n." | 4                | :blank_line
  fault_then_gap  | "colors RGB\n.\nX\n\n."    | 3                | :unknown_cell
  tab_for_a_space | "colors RGB\n .\n\t."      | 3                | :shifted_row
  tab_moved       | "colors RGB\n \t.\n\t ."   | 3                | :shifted_row
  outdented_row   | "colors RGB\n .\n .\n."    | 4                | :shifted_row
  shifted_and_bad | "colors RGB\n.\n X."       | 3                | :shifted_row
  space_in_a_row  | "colors RGB\n...\n. ."     | 3                | :unknown_cell
  no_break_space  | "colors RGB\n.\n\u{a0}."   | 3                | :unknown_cell
}

test "names the line of each mistake" {
  mistake = each(Mistake.all)
  expect parse(mistake.text) fails ParseError {
    line_number: mistake.line_number,
    problem: mistake.problem,
  }
}
