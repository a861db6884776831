import random
import ./boards { level_of }
import ./model { Sketch }

fn expect_each_filling_once(drawn: model.Level, is_transposed: Bool) {
  level = boards.from_model(drawn)
  turned = if is_transposed { level.transposed() } else { level }
  fillings = Fillings(Plan { level: turned, is_transposed })
  expected = boards.model_fillings(drawn)
  expect fillings.count().to_u64() == u64(expected.size)

  numbered = List.filled_by(expected.size, number => fillings.at(big.Nat.from_u64(u64(number))))
  expect Set.of(numbered) == Set.of(expected)
}

test "numbers each filling of a generated level once" (sketch: Sketch, is_transposed: Bool) {
  expect_each_filling_once(sketch.level(), is_transposed)
}

test "numbers each filling of the chosen levels once" {
  is_transposed = each(false, true)
  for drawn in model.chosen_levels() { expect_each_filling_once(drawn, is_transposed) }
}

test "an attempt lists no more starts of rows than its plan's work" (sketch: Sketch) {
  level = boards.from_model(sketch.level())
  var listed = 0
  for cells in level.rows {
    // With no row above it, a row has the most ways to start.
    for width in 1..=level.width {
      start = Level { palette: level.palette, width, rows: [cells[..width]] }
      listed += candidates(start, 0, window.marks_in(start, -1, 0), proof_only(0)).size
    }
  }

  expect listed <= Plan { level, is_transposed: false }.attempt_work()
}

test "with a count of many digits, the first and last numbers give the extreme fillings" {
  level = level_of("RGB", ".", times: 300)
  fillings = Fillings(Plan { level, is_transposed: false })
  last = fillings.count().checked_sub(big.Nat.from_u64(1)) else panic("there are fillings")
  expect fillings.at(big.Nat.zero()) == boards.board_of("R/R/G/".repeat(99) + "R/R/G")
  expect fillings.at(last) == boards.board_of("B/B/G/".repeat(99) + "B/B/G")
}

// Counts the fillings that come before this one in reading order. Each of them agrees with it up to
// some cell, and has an earlier color there.
fn count_before(board: Board, level: Level) -> big.Nat {
  var earlier = big.Nat.zero(), settled = copy level
  for row, tiles in board.rows {
    for column, tile in tiles {
      if level.cell(row, column) is not :open { continue }
      color = tile else panic("an open cell has a tile")
      for other in 0..=color {
        settled.rows[row][column] = :fixed(other)
        if other < color { earlier = earlier.add(sweep.count(settled)) }
      }
    }
  }

  earlier
}

test "with a count of many digits, a filling's number is how many come before it" (seed: Int) {
  level = level_of(each("RGB", "RGBY"), "..#/R../.#./..G/...", times: 5)
  fillings = Fillings(Plan { level, is_transposed: false })
  expect fillings.count().bit_length() > 65

  var rng = random.new(seed)
  drawn = big.Nat.from_bytes(rng.bytes(32)).div_rem(fillings.count()) else panic("it has fillings")
  expect count_before(fillings.at(drawn.remainder), level) == drawn.remainder
}

test "the numbers on each side of a digit's edge give neighboring fillings" {
  level = level_of("RGBY", "..#/R../.#./..G/...", times: 5)
  fillings = Fillings(Plan { level, is_transposed: false })
  number = big.Integer.from_int(1).shl(each(32, 64, 96)).add_int(each(-1, 0)).magnitude
  expect count_before(fillings.at(number), level) == number
}
