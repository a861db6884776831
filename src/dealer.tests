import ./boards { level_of }
import ./model { Sample, Sketch }
import ./plans

fn fillings_of(level: Level) -> Fillings {
  Fillings(plans.choose(level, :every_row, 100) catch _ { panic("a test's level is small") })
}

fn playable_boards(sample: Sample) -> List<Board> {
  sample.fillings().filter(board => sample.has_move(board)).map(board => boards.from_drawing(board))
}

test "deals only boards that the model finds playable" (sketch: Sketch, seed: Int) {
  sample = sketch.sample()
  level = levels.parse(sample.text())
  fillings = fillings_of(level)
  if fillings.count().is_zero() { return }

  var rng = random.new(seed)
  playable = playable_boards(sample)
  if deal(level, fillings, 20, edit rng) is some(dealt) { expect playable.has(dealt.board) }
}

test "deals every playable board about as often as any other" {
  // Choosing each tile evenly in turn would favor the boards with pairs, which limit later choices.
  sample = Sample { colors: "RGB", rows: model.drawing(each(".....", "R../.#./..G")) }
  level = levels.parse(sample.text())
  fillings = fillings_of(level)
  playable = playable_boards(sample)
  times_each = 100

  var rng = random.new(1), seen = Map<Board, Int>()
  for _ in 0..playable.size * times_each {
    dealt = deal(level, fillings, 1000, edit rng) else panic("playable boards are common here")
    seen.increment(dealt.board)
  }

  expect Set.of(seen.keys()) == Set.of(playable)

  // A chi-squared test: an even deal is within four standard deviations of the mean.
  chi_squared = F64(seen.values().sum(times => (times - times_each).pow(2))) / F64(times_each)
  freedom = F64(playable.size - 1)
  expect chi_squared < freedom + 4.0 * (2.0 * freedom).sqrt()
}

test "gives up on a level that has no move" {
  level = level_of(each("...", "../..", "..#..", "#"))
  var rng = random.new(1)
  expect deal(level, fillings_of(level), 50, edit rng) is none
}

test "a large random number falls evenly in each third of its range" {
  third = big.Nat.from_u64(1).shl(200)
  var rng = random.new(1), seen = [0; 3]
  for _ in 0..3000 {
    number = random_below(third.mul(big.Nat.from_u64(3)), edit rng)
    seen[Int(number.shr(200).to_u64() else panic("it's below 3"))] += 1
  }

  expect seen.all(times => 900 < times < 1100)
}
