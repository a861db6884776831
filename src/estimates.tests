import ./boards { is_likely, level_of }
import ./model

test "a large sample is near the model's odds, which include the fillings with no move" {
  // R is in the second cell of 27% of the first level's fillings, and of all its playable boards.
  (colors, rows) = each(
    ("RGB", "R..."),
    ("RGB", "..."),
    ("RGB", "..R/.#./R.R"),
    ("RGBY", "RR.GG/.#.#./##.##"),
    ("RGBYP", "P./../.P"),
    ("RGBYPOWK", "K.K/W../#.W"),
  )

  drawn = model.Level(colors, rows)
  fillings = drawn.fillings()
  var rng = random.new(1)
  estimate = of(boards.from_model(drawn), 20_000, 1000, edit rng)
  expect estimate.samples == 20_000
  for y, row in drawn.rows {
    for x in 0..row.size {
      for color, letter in colors.bytes {
        chance = F64(fillings.count(board => board[y][x] == letter)) / F64(fillings.size)
        expect is_likely(estimate.rows[y][x][color], 20_000, chance)
      }
    }
  }
}

test "the limit on attempts starts again for each filling" {
  // A ninth of this level's tries have a line.
  level = level_of("RGB", "R..")
  var rng = random.new(1)
  expect of(level, 1000, 20, edit rng).rows[0][2].sum() == 1000
  expect of(level, 1000, 1, edit rng) fails OutOfAttempts { .. }
  expect of(level_of("RGB", "R."), 1000, 1, edit rng) succeeds
}
