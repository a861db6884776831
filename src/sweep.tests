import ./levels
import ./model { Sample, Sketch }

fn expect_model_count(sample: Sample) {
  expect "{count(levels.parse(sample.text()))}" == "{sample.fillings().size}"
}

test "counts a generated level as the model does" (sketch: Sketch) {
  expect_model_count(sketch.sample())
}

test "counts the chosen levels as the model does" {
  for sample in model.chosen_samples() { expect_model_count(sample) }
}

fn count_of(colors: Str, rows: Str) -> Text {
  "{count(levels.parse(Sample { colors, rows: model.drawing(rows) }.text()))}"
}

test count_of {
  "RGB", "RR.RR"   => "2"
  "RGB", "RR#RR"   => "1"
  "RGB", "R/R/#/R" => "1"
  "RGB", "RRR."    => "0"
  "RGB", "#"       => "1"
}

test "a count can be far larger than a machine word" {
  // A strip ends with a run of one or of two, in any color but the one before that run.
  var shorter = big.Nat.from_u64(4), longer = big.Nat.from_u64(16)
  for _ in 2..200 {
    (shorter, longer) = (longer, shorter.add(longer).mul(big.Nat.from_u64(3)))
  }

  expect count_of("RGBY", "./".repeat(199) + ".") == "{longer}"
}
