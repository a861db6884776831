import ./boards { is_likely, level_of }
import ./model { Sketch }
import ./odds
import ./plans
import ./puts { Put }

fn fillings_of(level: Level) -> Fillings {
  Fillings(plans.choose(level, :every_row, 100) catch _ { panic("a test's level is small") })
}

fn source_of(level: Level, is_wide: Bool) -> Source {
  if is_wide { :wide(:whole_palette) } else { :numbered(fillings_of(level)) }
}

fn playable_boards(drawn: model.Level) -> List<Board> {
  drawn.fillings().filter(board => drawn.has_move(board)).map(board => boards.from_drawing(board))
}

test "deals only boards that the model finds playable" (sketch: Sketch, seed: Int) {
  drawn = sketch.level()
  level = boards.from_model(drawn)
  fillings = fillings_of(level)
  if fillings.count().is_zero() { return }

  var rng = random.new(seed)
  playable = playable_boards(drawn)
  for source in [Source.numbered(fillings), :wide(:whole_palette), :wide(Picker(level))] {
    if deal(level, level, source, 20, edit rng) is some(dealt) { expect playable.has(dealt.board) }
  }
}

fn expect_even_deals(playable: [Board], level: Level, pinned: Level, source: Source) {
  boards.expect_even(playable, one_in: playable.size, (edit rng) => {
    deal(level, pinned, source, 1000, edit rng)?.board else panic("playable boards are common here")
  })
}

test "deals every playable board about as often as any other" {
  // Choosing each tile evenly in turn would favor the boards with pairs, which limit later choices.
  (colors, rows) =
    each(("RGB", "....."), ("RGB", "R../.#./..G"), ("RGBY", "....."), ("RGBY", "Y../.#Y/..G"))
  drawn = model.Level(colors, rows)
  level = boards.from_model(drawn)
  source = source_of(level, is_wide: each(false, true))
  expect_even_deals(playable_boards(drawn), level, level, source)
}

test "deals every playable board that has the put tiles about as often as any other" {
  // Some of these boards' only moves swap a put tile.
  drawn = model.Level(each("RGB", "RGBY"), "...../.#G##")
  level = boards.from_model(drawn)
  pinned = puts.pin(level, [
    Put { row: 1, column: 2, letter: 'G' },
    Put { row: 1, column: 3, letter: 'G' },
  ])
  source = each(Source.numbered(fillings_of(pinned)), Source.wide(Picker(pinned)))
  playable = playable_boards(drawn).filter(board => board.rows[0][1..3].all(tile => tile == 1))
  expect playable.size >= 20
  expect_even_deals(playable, level, pinned, source)
}

test "gives up on a level that has no move" {
  level = level_of("RGB", each("...", "../..", "..#..", "#"))
  var rng = random.new(1)
  expect deal(level, level, source_of(level, is_wide: each(false, true)), 50, edit rng) is none
}

test "a large random number falls evenly in each third of its range" {
  third = big.Nat.from_u64(1).shl(200)
  var rng = random.new(1), seen = [0; 3]
  for _ in 0..3000 {
    number = random_below(third.mul(big.Nat.from_u64(3)), edit rng)
    seen[Int(number.shr(200).to_u64() else panic("it's below 3"))] += 1
  }

  expect seen.all(times => 900 < times < 1100)
}

test "a random number reaches every value below a limit at the edge of a byte" {
  limit = each(1, 2, 255, 256, 257)
  var rng = random.new(1), seen = Set<big.Nat>()
  for _ in 0..20 * limit {
    seen.add(random_below(big.Nat.from_u64(u64(limit)), edit rng))
  }

  expect seen == Set.of(List.filled_by(limit, number => big.Nat.from_u64(u64(number))))
}

test "each bit of a large random number is a fair coin, and no two go together" {
  bits = each(64, 65, 135)
  tries = 1000

  // Each bit's history is kept as a number, with a bit for each try.
  var rng = random.new(1), histories = List.filled(bits, big.Integer.from_int(0))
  for _ in 0..tries {
    number = random_below(big.Nat.from_u64(3).shl(bits), edit rng)
    for bit in 0..bits {
      histories[bit] = histories[bit].shl(1).add_int(Int(number.has_bit(bit)))
    }
  }

  for bit, history in histories {
    expect is_likely(history.magnitude.count_ones(), tries, 0.5)
    for lower in histories[..bit] {
      expect is_likely(history.bit_xor(lower).magnitude.count_ones(), tries, 0.5)
    }
  }
}

test "with a count of many digits, each cell's colors are dealt as often as its odds say" {
  // So few of this level's fillings have no move that discarding them doesn't shift the odds.
  tall = level_of("RGBY", ".../R../R#./..Y/.G.", times: 4)
  level = if each(false, true) { tall.transposed() } else { tall }
  plan = plans.choose(level, :every_row_and_tally, 100)
  expected = odds.of(plan)
  expect expected.fillings.bit_length() > 64

  (source, attempts) =
    each((Source.numbered(Fillings(plan)), 10), (Source.wide(:whole_palette), 10_000))
  var rng = random.new(1), dealt = List<Board>()
  for _ in 0..2000 {
    dealt.push(
      deal(level, level, source, attempts, edit rng)?.board else panic("nearly all are playable")
    )
  }

  for row, tallies in expected.rows {
    for column, tally in tallies {
      for color, count in tally {
        times = dealt.count(board => board.rows[row][column] == levels.Color(color))
        chance = count.to_integer().divide_to_float(expected.fillings.to_integer())
        expect is_likely(times, dealt.size, chance else panic("there are fillings"))
      }
    }
  }
}
