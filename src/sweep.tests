import ./boards { level_of }
import ./model { Sketch }

fn expect_model_count(drawn: model.Level) {
  expect "{count(boards.from_model(drawn))}" == "{drawn.fillings().size}"
}

test "counts a generated level as the model does" (sketch: Sketch) {
  expect_model_count(sketch.level())
}

test "counts the chosen levels as the model does" {
  for drawn in model.chosen_levels() { expect_model_count(drawn) }
}

fn count_of(colors: Str, rows: Str) -> Text { "{count(level_of(colors, rows))}" }

test count_of {
  "RGB", "RR.RR"   => "2"
  "RGB", "RR#RR"   => "1"
  "RGB", "R/R/#/R" => "1"
  "RGB", "RRR."    => "0"
  "RGB", "#"       => "1"
}

test "a count can be far larger than a machine word" {
  // A strip ends with a run of one or of two, in any color but the one before that run.
  var shorter = big.Nat.from_u64(4), longer = big.Nat.from_u64(16)
  for _ in 2..200 {
    (shorter, longer) = (longer, shorter.add(longer).mul(big.Nat.from_u64(3)))
  }

  expect count_of("RGBY", "./".repeat(199) + ".") == "{longer}"
}
