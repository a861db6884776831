import ./boards
import ./model { Sample, Sketch }

fn expect_each_filling_once(sample: Sample, is_transposed: Bool) {
  level = levels.parse(sample.text())
  turned = if is_transposed { level.transposed() } else { level }
  fillings = Fillings(Plan { level: turned, is_transposed })
  expected = sample.fillings().map(filling => boards.from_drawing(filling))
  expect fillings.count().to_u64() == u64(expected.size)

  numbered = List.filled_by(expected.size, number => fillings.at(big.Nat.from_u64(u64(number))))
  expect Set.of(numbered) == Set.of(expected)
}

test "numbers each filling of a generated level once" (sketch: Sketch, is_transposed: Bool) {
  expect_each_filling_once(sketch.sample(), is_transposed)
}

test "numbers each filling of the chosen levels once" {
  is_transposed = each(false, true)
  for sample in model.chosen_samples() { expect_each_filling_once(sample, is_transposed) }
}

test "with a count of many digits, the first and last numbers give the extreme fillings" {
  level = boards.level_of("./".repeat(300))
  fillings = Fillings(Plan { level, is_transposed: false })
  last = fillings.count().checked_sub(big.Nat.from_u64(1)) else panic("there are fillings")
  expect fillings.at(big.Nat.zero()) == boards.board_of("R/R/G/".repeat(99) + "R/R/G")
  expect fillings.at(last) == boards.board_of("B/B/G/".repeat(99) + "B/B/G")
}
