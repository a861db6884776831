part of window

// Where a step's links should lead from this state. Only those whose middle is 0 have any.
spec fn due_links(level: Level, row: Int, column: Int, before: Int) -> List<Int> {
  opaque

  kept = kept_size(level, row, column)
  if before % kept >= recent_size(level, row, column) { return [] }
  above = last_mark(level, row - 1, column, before / kept)
  extensions(level, row, column, before % kept, digits_below(level, row, column, above))
}

spec fn is_step(level: Level, row: Int, column: Int, made: Step) -> Bool {
  is_closed(made)
    and made.size_before == window_size(level, row, column)
    and made.size_after == window_size(level, row, column + 1)
    and made.middles == middle_size(level, row, column)
    and made.shift_before == recent_size(level, row, column)
    and made.shift_after == recent_size(level, row, column) * radix_of(level, row, column)
    and every before in 0..made.size_before {
      linked_from(made.links, before) == due_links(level, row, column, before)
    }
}

proof fn last_two_digits_stay(high: Int, low: Int, second: Int, last: Int) {
  require high >= 0, low >= 0, second >= 1, last >= 1

  spec whole = high * (second * last) + low
  claim whole >= 0 and whole % last == low % last and whole / last % second == low / last % second

  division_is_unique(whole, last, high * second + low / last, low % last)
}

// This is why one middle's links can stand for every middle's.
proof fn extensions_shift(
  level: Level,
  row: Int,
  column: Int,
  high: Int,
  low: Int,
  options: [Int],
) {
  require high >= 0, low >= 0

  spec shift = high * recent_size(level, row, column)
  claim extensions(level, row, column, shift + low, options)
    == shifted(extensions(level, row, column, low, options), shift * radix_of(level, row, column))

  if options.size > 0 {
    digit = options[options.size - 1]
    extensions_shift(level, row, column, high, low, options[..options.size - 1])
    prove extension(level, row, column, shift + low, digit) == shifted(
      extension(level, row, column, low, digit),
      shift * radix_of(level, row, column),
    ) by {
      last_two_digits_stay(
        high,
        low,
        radix_of(level, row, column - 2),
        radix_of(level, row, column - 1),
      )
    }
  }
}

// Shifting a state by another middle never gives one whose middle is 0.
proof fn only_its_own_middle(oldest: Int, rest: Int, middle: Int, middles: Int, recent: Int) {
  require oldest >= 0, recent >= 1, 0 <= middle < middles, 0 <= rest < middles * recent
  require middle != rest / recent

  spec kept = middles * recent
  spec before = oldest * kept + rest - middle * recent
  claim before < 0 or before % kept >= recent
}

proof fn step_extends(
  level: Level,
  row: Int,
  column: Int,
  made: Step,
  oldest: Int,
  rest: Int,
  middles: Int,
) {
  spec kept = kept_size(level, row, column)
  spec recent = recent_size(level, row, column)

  require is_step(level, row, column, made), 0 <= middles <= made.middles
  require oldest >= 0, 0 <= rest < kept, oldest * kept + rest < made.size_before

  spec options = digits_below(level, row, column, last_mark(level, row - 1, column, oldest))
  claim targets(made, middles, oldest * kept + rest)
    == if rest / recent < middles { extensions(level, row, column, rest, options) } else { [] }

  if middles > 0 {
    middle = middles - 1
    before = oldest * kept + rest - middle * recent
    step_extends(level, row, column, made, oldest, rest, middle)
    if middle == rest / recent {
      prove linked_from(made.links, before)
          == extensions(level, row, column, rest % recent, options) by {
        division_is_unique(before, kept, oldest, rest % recent)
      }

      extensions_shift(level, row, column, middle, rest % recent, options)
    } else {
      prove linked_from(made.links, before).size == 0 by {
        only_its_own_middle(oldest, rest, middle, made.middles, recent)
      }
    }
  }
}

// What's left in the window of the row above, at the place that it has in a state.
spec fn upper_part(level: Level, row: Int, state: Int, column: Int) -> Int {
  trailing(level, row - 1, state, column) * span(level, row, 0, column)
}

pub proof fn two_digits_fit(high: Int, highs: Int, low: Int, lows: Int) {
  require 0 <= high < highs, 0 <= low < lows
  claim 0 <= high * lows + low < highs * lows
}

proof fn step_fills_a_cell(
  level: Level,
  row: Int,
  column: Int,
  made: Step,
  state: Int,
  digits: Int,
) {
  require 0 <= column < level.width,
    is_step(level, row, column, made),
    state >= 0,
    0 <= digits < span(level, row, 0, column)
  claim targets(made, made.middles, digits + upper_part(level, row, state, column)) == shifted(
    extensions(level, row, column, digits, options_at(level, row, state, column)),
    upper_part(level, row, state, column + 1),
  )

  oldest = leading(level, row - 1, state, column + 1) % radix_of(level, row - 1, column)
  upper = trailing(level, row - 1, state, column + 1)
  lows = span(level, row, 0, column)
  high = upper * span(level, row, 0, column - 2)
  options = options_at(level, row, state, column)
  states.state_splits(level, row - 1, state, column + 1)
  prove targets(made, made.middles, digits + upper_part(level, row, state, column))
      == extensions(level, row, column, upper * lows + digits, options) by {
    states.window_slides(level, row, column)
    two_digits_fit(upper, span(level, row - 1, column + 1, level.width), digits, lows)
    two_digits_fit(
      trailing(level, row - 1, state, column),
      span(level, row - 1, column, level.width),
      digits,
      lows,
    )
    prove upper_part(level, row, state, column)
      == oldest * kept_size(level, row, column) + upper * lows
    prove last_mark(level, row - 1, column, oldest) == mark_in(level, row - 1, state, column)
    step_extends(level, row, column, made, oldest, upper * lows + digits, made.middles)
  }

  prove high * recent_size(level, row, column) == upper * lows by {
    states.span_ends_with_recent(level, row, column)
  }

  extensions_shift(level, row, column, high, digits, options)
}

proof fn step_fills_each(
  level: Level,
  row: Int,
  column: Int,
  made: Step,
  state: Int,
  starts: [Int],
) {
  require 0 <= column < level.width, is_step(level, row, column, made), state >= 0
  require every digits in starts { 0 <= digits < span(level, row, 0, column) }
  claim shifted(starts, upper_part(level, row, state, column))
      .flat_map(each => targets(made, made.middles, each))
    == shifted(
      starts.flat_map(
        digits => extensions(level, row, column, digits, options_at(level, row, state, column))
      ),
      upper_part(level, row, state, column + 1),
    )

  if starts.size > 0 {
    step_fills_each(level, row, column, made, state, starts[..starts.size - 1])
    step_fills_a_cell(level, row, column, made, state, starts[starts.size - 1])
  }
}

proof fn steps_fill_the_row(level: Level, row: Int, found: [Step], state: Int, column: Int) {
  require found.size == level.width, every at, made in found { is_step(level, row, at, made) }
  require 0 <= state < states_of(level, row - 1), 0 <= column <= level.width
  claim advanced(found, column, [state])
    == shifted(row_starts(level, row, state, column), upper_part(level, row, state, column))

  if column == 0 {
    states.state_splits(level, row - 1, state, 0)
  } else {
    steps_fill_the_row(level, row, found, state, column - 1)
    listing.row_starts_are_in_range(level, row, state, column - 1)
    step_fills_each(
      level,
      row,
      column - 1,
      found[column - 1],
      state,
      row_starts(level, row, state, column - 1),
    )
  }
}
