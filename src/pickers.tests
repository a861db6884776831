import ./boards { level_of }
import ./model { Sketch }

fn letters_at(rows: Str, row: Int, column: Int) -> Text {
  level = level_of("RGB", rows)
  tiles = match Picker(level) {
    :whole_palette => level.choices(row, column)
    :shortlists(lists) => lists[row][column]
  }

  tiles.filter_map(tile => tile.map(color => "{Char("RGB"[color])}")).join("")
}

test "leaves out a color that two fixed tiles would make a line of" {
  (cells, at) = each(("GG.", 2), ("G.G", 1), (".GG", 0))
  expect letters_at(cells, 0, at) == "RB"
  expect letters_at(cells.char_list().map(cell => "{cell}").join("/"), at, 0) == "RB"
}

test "keeps a color that only might make a line" {
  expect letters_at(each("..GG", ".#GG", ".G./G.#", ".GB"), 0, 0) == "RGB"
}

test "a cell whose colors are all ruled out still has some to try" {
  expect letters_at("RR.GG", 0, 2) == "B"
  expect letters_at("RR.GG/##B##/##B##", 0, 2) == "RGB"
}

test "has shortlists just if some color in an open cell would make a line" (sketch: Sketch) {
  drawn = sketch.level()
  if drawn.has_fixed_line() { return }

  var is_any_ruled_out = false
  for y, row in drawn.rows {
    for x, cell in row {
      for letter in drawn.colors.bytes {
        if cell == '.' and drawn.has_fixed_line([model.Put { y, x, letter }]) {
          is_any_ruled_out = true
        }
      }
    }
  }

  expect (Picker(boards.from_model(drawn)) is :shortlists(_)) == is_any_ruled_out
}
