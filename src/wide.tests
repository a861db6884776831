import ./boards
import ./model { Sample, Sketch }

test "finds a line of fixed tiles just where the model does" (sketch: Sketch) {
  sample = sketch.sample()
  expect has_fixed_line(levels.parse(sample.text())) == sample.has_fixed_line()
}

test "a try gives only what the model finds to be a filling" (sketch: Sketch, seed: Int) {
  sample = sketch.sample()
  level = levels.parse(sample.text())
  fillings = Set.of(sample.fillings().map(filling => boards.from_drawing(filling)))
  var rng = random.new(seed)
  picker = each(Picker.whole_palette, Picker(level))
  for _ in 0..50 {
    if try_filling(level, picker, edit rng) is some(board) { expect fillings.has(board) }
  }
}

test "a try is as likely to give one filling as another, and fails no more often than it must" {
  // Lines can run across and down, and through fixed tiles that come before or after an open cell.
  (colors, rows) = each(
    ("RGB", "....."),
    ("RGB", "././././."),
    ("RGB", "..R/.../R.R"),
    ("RGBYP", ".P./#.#/#.#"),
    ("RGBYPOWK", "..K/##."),
  )

  sample = Sample { colors, rows: model.drawing(rows) }
  level = levels.parse(sample.text())
  fillings = sample.fillings().map(filling => boards.from_drawing(filling))
  times_each = 100

  var rng = random.new(1), seen = Map<Board, Int>()
  for _ in 0..colors.size.pow(rows.count(".")) * times_each {
    if try_filling(level, :whole_palette, edit rng) is some(board) { seen.increment(board) }
  }

  expect Set.of(seen.keys()) == Set.of(fillings)
  expect boards.is_even(seen.values(), times_each)
}

test "shortlists favor no filling, and spare the tries that two fixed tiles would end" {
  // Each has the number of ways to choose among the colors that no two fixed tiles rule out.
  (colors, rows, choices) = each(
    ("RGB", "..RR..", 3 * 2 * 2 * 3),
    ("RGB", "..R/.../R.R", 3 * 3 * 3 * 3 * 2 * 2),
    ("RGBYP", "RR.GG/##.../##.##", 3 * 5 * 5 * 5 * 5),
  )

  sample = Sample { colors, rows: model.drawing(rows) }
  level = levels.parse(sample.text())
  picker = Picker(level)
  fillings = sample.fillings().map(filling => boards.from_drawing(filling))
  times_each = 100

  var rng = random.new(1), seen = Map<Board, Int>()
  for _ in 0..choices * times_each {
    if try_filling(level, picker, edit rng) is some(board) { seen.increment(board) }
  }

  expect Set.of(seen.keys()) == Set.of(fillings)
  expect boards.is_even(seen.values(), times_each)
}
