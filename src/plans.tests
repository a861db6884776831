import big
import ./boards { level_of, open_level }
import ./model { Sketch }
import ./sweep

test "a long level is swept along its length, whichever way it's drawn" {
  keeping = each(Keeping.all)
  tall = open_level("RGBY", 4, 40)
  expect choose(tall, keeping, 100) == Plan { level: tall, is_transposed: false }
  expect choose(open_level("RGBY", 40, 4), keeping, 100)
    == Plan { level: tall, is_transposed: true }
}

test "a level has the same count either way" (sketch: Sketch) {
  level = boards.from_model(sketch.level())
  expect level.transposed().transposed() == level
  expect sweep.count(level.transposed()) == sweep.count(level)
}

test "a refusal names the least memory that's accepted" {
  level = open_level("RGBY", 8, 8)
  expect choose(level, :latest_row, 1151) fails :needs_megabytes(1152)
  expect choose(level, :latest_row, 1152) succeeds
  expect choose(level, :every_row, 1152) fails :needs_megabytes(_)
}

test "a table is allowed as many digits as its counts could have" {
  colors = each(3..=8)
  level = open_level(model.letters[..colors], 1, 1)
  var most = big.Nat.from_u64(1)
  for open_cells in 0..2000 {
    expect most.bit_length() <= digits_needed(level, open_cells) * counts.digit_bits
    most = most.mul(big.Nat.from_u64(u64(colors)))
  }
}

test "no amount of memory admits a level whose states don't fit in a digit" {
  expect choose(open_level("RGBY", 11, 11), :latest_row, Int.max_value()) fails :too_wide
  expect choose(open_level("RGB", 100, 100), :every_row, Int.max_value()) fails :too_wide
}

test "holes and fixed tiles let a wider level fit" {
  // Only the three open columns have more than one mark, so the window has 8 * 8 * 8 states.
  level = level_of("RGBY", "#R.G#R.G#R.G/#G.R#G.R#G.R", times: 6)
  expect choose(level, :every_row, 1) succeeds
}

fn is_slow(level: Level) -> Bool {
  plan = choose(level, :every_row, 4000) catch _ { panic("a test's level fits") }
  plan.is_slow_to_deal()
}

test "no level in the README's table is slow to deal, nor a long one drawn either way" {
  (colors, width, height) =
    each(("RGBY", 6, 8), ("RGBY", 7, 7), ("RGB", 9, 9), ("RGBY", 8, 8), ("RGBY", 5, 100))
  expect not is_slow(open_level(colors, width, height))
  expect not is_slow(open_level(colors, height, width))
}

test "a level is slow to deal once its rows' ways times their length reach ten million" {
  // Each row has 5 * 5 * 5 * 5 ways and a hundred cells, though most are holes.
  (rows, expected) = each((159, false), (160, true))
  level = level_of("RGBYP", "...." + "#".repeat(96), times: rows)
  expect is_slow(level) == expected
  expect is_slow(level.transposed()) == expected
}
