test "reads holes, open cells and fixed tiles" {
  level = parse("colors RGBY\n.#R\nY..\n")
  expect level.palette == "RGBY".bytes
  expect level.width == 3
  expect level.rows == [[:open, :hole, :fixed(0)], [:fixed(3), :open, :open]]
}

test "ignores white space around the board, CR LF and a byte-order mark" {
  expect parse("\u{feff}\r\ncolors  123 \r\n\r\n  .1 \r\n  #.") == parse("colors 123\n.1\n#.\n")
}

table Mistake     | text: Str                  | line_number: Int | problem: Problem {
  empty           | ""                         | 1                | :no_palette
  rows_first      | "...\ncolors RGB"          | 1                | :no_palette
  spaced_colors   | "colors R G B\n..."        | 1                | :no_palette
  two_colors      | "colors RG\n..."           | 1                | :bad_palette
  nine_colors     | "colors RGBYPOWKC\n..."    | 1                | :bad_palette
  repeated_color  | "colors RGR\n..."          | 1                | :bad_palette
  hole_as_a_color | "colors RG#\n..."          | 1                | :bad_palette
  accented_color  | "colors RGé\n..."          | 1                | :bad_palette
  only_colors     | "colors RGB\n"             | 2                | :no_rows
  short_row       | "colors RGB\n\n...\n..\n"  | 4                | :uneven_row
  fourth_color    | "colors RGB\n..Y"          | 2                | :unknown_cell
  wrong_case      | "colors RGB\n..r"          | 2                | :unknown_cell
  gap_then_short  | "colors RGB\n...\n\n..\n"  | 3                | :blank_line
  two_line_gap    | "colors RGB\n.\n.\n \n\n." | 4                | :blank_line
  fault_then_gap  | "colors RGB\n.\nX\n\n."    | 3                | :unknown_cell
  tab_for_a_space | "colors RGB\n .\n\t."      | 3                | :shifted_row
  tab_moved       | "colors RGB\n \t.\n\t ."   | 3                | :shifted_row
  outdented_row   | "colors RGB\n .\n .\n."    | 4                | :shifted_row
  shifted_and_bad | "colors RGB\n.\n X."       | 3                | :shifted_row
  space_in_a_row  | "colors RGB\n...\n. ."     | 3                | :unknown_cell
  no_break_space  | "colors RGB\n.\n\u{a0}."   | 3                | :unknown_cell
}

test "names the line of each mistake" {
  mistake = each(Mistake.all)
  expect parse(mistake.text) fails ParseError {
    line_number: mistake.line_number,
    problem: mistake.problem,
  }
}

// A line below the colors, in its parts.
data Line { margin: Text, cells: Text, tail: Text }

// Goes by the rules' words, on lines whose parts are known, so it trims nothing.
fn earliest_fault(lines: [Line]) -> ParseError? {
  top = lines.find_where(line => line.cells != "")
    else return ParseError { line_number: lines.size + 2, problem: :no_rows }

  for at in top..lines.size {
    line = lines[at]
    line_number = at + 2
    if line.cells == "" {
      is_between_rows = lines[at..].any(later => later.cells != "")
      if is_between_rows { return ParseError { line_number, problem: :blank_line } }
    } else if line.margin != lines[top].margin {
      return ParseError { line_number, problem: :shifted_row }
    } else if line.cells.has('X') {
      return ParseError { line_number, problem: :unknown_cell }
    } else if line.cells.size != lines[top].cells.size {
      return ParseError { line_number, problem: :uneven_row }
    }
  }

  none
}

fn expect_read_by_the_rules(lines: [Line]) {
  text = " colors RGB\n" + lines.map(line => "{line.margin}{line.cells}{line.tail}\n").join("")
  if earliest_fault(lines) is some(fault) {
    expect parse(text) fails ParseError { line_number: fault.line_number, problem: fault.problem }
  } else {
    rows = lines.filter(line => line.cells != "").map(line => line.cells)
    expect parse(text) == parse("colors RGB\n{rows.join("\n")}")
  }
}

test "any four lines are read as drawn, or refused at their earliest fault" {
  var kinds = List<Line>()
  for margin in ["", " ", "\t"] {
    for (cells, tail) in [("", ""), (".R", ""), ("#.", " \r"), (".", " "), (".X", "")] {
      kinds.push(Line { margin, cells, tail })
    }
  }

  for first in kinds {
    for second in kinds {
      for third in kinds {
        for fourth in kinds { expect_read_by_the_rules([first, second, third, fourth]) }
      }
    }
  }
}
