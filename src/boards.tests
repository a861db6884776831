// Makes the program's levels and boards from short drawings, with a slash between rows.
import ./levels { Color, Level }
import ./model
import ./rules { Board }

pub fn level_of(rows: Str) -> Level { levels.parse("colors RGB\n{rows.replace("/", "\n")}") }

pub fn board_of(rows: Str) -> Board { from_drawing(model.drawing(rows)) }

pub fn from_drawing(rows: model.Drawing) -> Board {
  Board {
    rows: rows.map(row => row.map(letter => model.letters.bytes.find(letter).map(at => Color(at)))),
  }
}
