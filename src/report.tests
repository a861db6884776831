fn percent_of(part: u64, whole: u64) -> Text {
  percent(big.Nat.from_u64(part), big.Nat.from_u64(whole))
}

test percent_of {
  0, 7               => "0"
  7, 7               => "100"
  1, 3               => "33.3"
  2, 3               => "66.7"
  1, 4               => "25.0"
  1, 16              => "6.2"
  3, 16              => "18.8"
  1, 2000            => "<0.1"
  1999, 2000         => ">99.9"
  1, 1000            => "0.1"
  1, 1_000_000       => "<0.1"
  999_999, 1_000_000 => ">99.9"
}

test sampled_percent {
  :open, 0, 0, 7                                 => "~0.0"
  :open, 0, 7, 7                                 => "~100.0"
  :open, 0, 1, 3                                 => "~33.3"
  :open, 0, 2, 3                                 => "~66.7"
  :open, 0, 1, 16                                => "~6.2"
  :open, 0, 3, 16                                => "~18.8"
  :open, 0, 1, 2000                              => "~0.0"
  :open, 0, 3, 2000                              => "~0.2"
  :open, 0, 1999, 2000                           => "~100.0"
  :open, 0, Int.max_value() / 2, Int.max_value() => "~50.0"
  :fixed(7), 7, 5, 5                             => "100"
  :fixed(7), 0, 0, 5                             => "0"
}
