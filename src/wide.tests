import ./boards
import ./model { Sketch }

test "finds a line of fixed tiles just where the model does" (sketch: Sketch) {
  drawn = sketch.level()
  expect has_fixed_line(boards.from_model(drawn)) == drawn.has_fixed_line()
}

test "a try gives only what the model finds to be a filling" (sketch: Sketch, seed: Int) {
  drawn = sketch.level()
  level = boards.from_model(drawn)
  fillings = Set.of(boards.model_fillings(drawn))
  var rng = random.new(seed)
  picker = each(Picker.whole_palette, Picker(level))
  for _ in 0..50 {
    if try_filling(level, picker, edit rng) is some(board) { expect fillings.has(board) }
  }
}

test "a try is as likely to give one filling as another, and fails no more often than it must" {
  // Lines can run across and down, and through fixed tiles that come before or after an open cell.
  (colors, rows) = each(
    ("RGB", "....."),
    ("RGB", "././././."),
    ("RGB", "..R/.../R.R"),
    ("RGBYP", ".P./#.#/#.#"),
    ("RGBYPOWK", "..K/##."),
  )

  drawn = model.Level(colors, rows)
  level = boards.from_model(drawn)
  fillings = boards.model_fillings(drawn)
  times_each = 100

  var rng = random.new(1), seen = Map<Board, Int>()
  for _ in 0..colors.size.pow(rows.count(".")) * times_each {
    if try_filling(level, :whole_palette, edit rng) is some(board) { seen.increment(board) }
  }

  expect Set.of(seen.keys()) == Set.of(fillings)
  expect boards.is_even(seen.values(), times_each)
}

test "shortlists favor no filling, and spare the tries that two fixed tiles would end" {
  // Each has the number of ways to choose among the colors that no two fixed tiles rule out.
  (colors, rows, choices) = each(
    ("RGB", "..RR..", 3 * 2 * 2 * 3),
    ("RGB", "..R/.../R.R", 3 * 3 * 3 * 3 * 2 * 2),
    ("RGBYP", "RR.GG/##.../##.##", 3 * 5 * 5 * 5 * 5),
  )

  drawn = model.Level(colors, rows)
  level = boards.from_model(drawn)
  picker = Picker(level)
  fillings = boards.model_fillings(drawn)
  times_each = 100

  var rng = random.new(1), seen = Map<Board, Int>()
  for _ in 0..choices * times_each {
    if try_filling(level, picker, edit rng) is some(board) { seen.increment(board) }
  }

  expect Set.of(seen.keys()) == Set.of(fillings)
  expect boards.is_even(seen.values(), times_each)
}
