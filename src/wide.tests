import ./boards
import ./model { Sketch }

test "a try gives only what the model finds to be a filling" (sketch: Sketch, seed: Int) {
  drawn = sketch.level()
  level = boards.from_model(drawn)
  fillings = Set.of(boards.model_fillings(drawn))
  var rng = random.new(seed)
  picker = each(Picker.whole_palette, Picker(level))
  for _ in 0..50 {
    if try_filling(level, picker, edit rng) is some(board) { expect fillings.has(board) }
  }
}

// `choices` is how many ways the picker has to color the level's open cells.
fn expect_even_tries(drawn: model.Level, picker: Picker, choices: Int) {
  level = boards.from_model(drawn)
  boards.expect_even(boards.model_fillings(drawn), one_in: choices, (edit rng) => {
    try_filling(level, picker, edit rng)
  })
}

test "a try is as likely to give one filling as another, and fails no more often than it must" {
  // Lines can run across and down, and through fixed tiles that come before or after an open cell.
  (colors, rows) = each(
    ("RGB", "....."),
    ("RGB", "././././."),
    ("RGB", "..R/.../R.R"),
    ("RGBYP", ".P./#.#/#.#"),
    ("RGBYPOWK", "..K/##."),
  )

  expect_even_tries(model.Level(colors, rows), :whole_palette, colors.size.pow(rows.count(".")))
}

test "shortlists favor no filling, and spare the tries that two fixed tiles would end" {
  // Each has the number of ways to choose among the colors that no two fixed tiles rule out.
  (colors, rows, choices) = each(
    ("RGB", "..RR..", 3 * 2 * 2 * 3),
    ("RGB", "..R/.../R.R", 3 * 3 * 3 * 3 * 2 * 2),
    ("RGBYP", "RR.GG/##.../##.##", 3 * 5 * 5 * 5 * 5),
  )

  drawn = model.Level(colors, rows)
  expect_even_tries(drawn, Picker(boards.from_model(drawn)), choices)
}
