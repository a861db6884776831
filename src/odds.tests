import ./boards { level_of }
import ./model { Sketch }

fn expect_model_odds(drawn: model.Level, is_transposed: Bool) {
  level = boards.from_model(drawn)
  odds = of(Plan { level: if is_transposed { level.transposed() } else { level }, is_transposed })
  fillings = drawn.fillings()
  expect odds.fillings.to_u64() == u64(fillings.size)
  expect odds.rows.map(row => row.size) == drawn.rows.map(row => row.size)
  for y, row in odds.rows {
    for x, tally in row {
      expected = drawn.colors.bytes.map(color => fillings.count(board => board[y][x] == color))
      expect tally == expected.map(count => big.Nat.from_u64(u64(count)))
    }
  }
}

test "tallies a generated level as the model does" (sketch: Sketch, is_transposed: Bool) {
  expect_model_odds(sketch.level(), is_transposed)
}

test "tallies the chosen levels as the model does" {
  is_transposed = each(false, true)
  for drawn in model.chosen_levels() { expect_model_odds(drawn, is_transposed) }
}

test "with counts of many digits, a tally is the count of the level with that tile fixed" {
  level = level_of("RGBY", ".../R../.#./..G/...", times: 6)
  odds = of(Plan { level, is_transposed: false })
  expect odds.fillings.bit_length() > 128
  for (row, column) in [(0, 0), (14, 1), (29, 2)] {
    for color in 0..4 {
      var fixed = copy level
      fixed.rows[row][column] = :fixed(levels.Color(color))
      expect odds.rows[row][column][color] == sweep.count(fixed)
    }
  }
}
