// Returns a table whose counts are the factors, each to the given power.
fn powers(factors: [u32], exponent: u8) -> Counts {
  var table = Counts.ones(factors.size)
  for _ in 0..exponent {
    var totals = Totals(factors.size), words = List<u64>()
    for place in 0..table.places() {
      table.load_digits(place, edit words)
      for state, factor in factors { words[state] *= factor }
      totals.add_place(words)
    }

    table = totals.into_counts()
  }

  table
}

test "carries between planes as big numbers do" (factors: List<u32>, exponent: u8) {
  table = powers(factors, exponent)
  for state, factor in factors {
    expect table.get(state) == big.Nat.from_u64(factor).pow(exponent)
  }
}

test "the largest sums that are allowed don't overflow" {
  expect powers([0xffff_ffff], 9).get(0) == big.Nat.from_u64(0xffff_ffff).pow(9)
}
