// Makes the program's levels and boards from short drawings, with a slash between rows, and
// judges how evenly boards were drawn.
import random { Rng }
import ./levels { Color, Level }
import ./model
import ./rules { Board }

pub fn level_of(colors: Str, rows: Str, times: Size = 1) -> Level {
  from_model(model.Level(colors, rows, times))
}

pub fn open_level(colors: Str, width: Size, height: Size) -> Level {
  from_model(model.open_level(colors, width, height))
}

pub fn from_model(drawn: model.Level) -> Level { levels.parse(drawn.text()) }

pub fn board_of(rows: Str) -> Board { from_drawing(model.drawing(rows)) }

pub fn from_drawing(rows: model.Drawing) -> Board {
  Board {
    rows: rows.map(row => row.map(letter => model.letters.bytes.find(letter).map(at => Color(at)))),
  }
}

pub fn model_fillings(drawn: model.Level) -> List<Board> {
  drawn.fillings().map(filling => from_drawing(filling))
}

const times_each = 100

// Expects `draw` to give just these boards, each about once in every `one_in` calls.
pub fn expect_even(expected: [Board], one_in: Int, draw: fn(edit Rng) -> Board?) {
  var rng = random.new(1), seen = Map<Board, Int>()
  for _ in 0..one_in * times_each {
    if draw(edit rng) is some(board) { seen.increment(board) }
  }

  expect Set.of(seen.keys()) == Set.of(expected)
  expect is_even(seen.values())
}

// A chi-squared test: an even deal is within four standard deviations of the mean.
fn is_even(times_seen: [Int]) -> Bool {
  chi_squared = F64(times_seen.sum(times => (times - times_each).pow(2))) / F64(times_each)
  freedom = F64(times_seen.size - 1)
  chi_squared < freedom + 4.0 * (2.0 * freedom).sqrt()
}

// Five standard deviations are passed by chance less than once in a million tries.
pub fn is_likely(times: Int, tries: Int, chance: F64) -> Bool {
  mean = F64(tries) * chance
  (F64(times) - mean).abs() <= 5.0 * (mean * (1.0 - chance)).sqrt()
}
