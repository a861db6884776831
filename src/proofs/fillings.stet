part of fillings

spec fn are_marks_in(level: Level, row: Int, state: Int, marks: [Mark]) -> Bool {
  marks.size == level.width
    and every column, mark in marks { mark == mark_in(level, row, state, column) }
}

spec fn states_in(candidates: [Candidate]) -> List<Int> {
  candidates.map(candidate => Int(candidate.state))
}

// Each candidate's last two tiles are those that its digits have before this column.
spec fn end_at(level: Level, row: Int, column: Int, candidates: [Candidate]) -> Bool {
  every candidate in candidates {
    candidate.last == last_mark(level, row, column - 1, candidate.state).tile
      and candidate.second_last
        == last_mark(
          level,
          row,
          column - 2,
          candidate.state / radix_of(level, row, column - 1),
        ).tile
  }
}

// When these states share out the numbers in order, `number` is at `offset` in the picked one's
// share.
spec fn is_share(finishes: Counts, sharers: [Int], number: Int, picked: Int, offset: Int) -> Bool {
  0 <= offset < finishes.value(picked) and any at in 0..sharers.size {
    sharers[at] == picked and number == finishes.total(finishes.places(), sharers[..at]) + offset
  }
}

proof fn span_grows(level: Level, row: Int, fewer: Int, more: Int) {
  require 0 <= fewer <= more
  claim span(level, row, 0, fewer) <= span(level, row, 0, more)

  if fewer < more { span_grows(level, row, fewer, more - 1) }
}

proof fn share_has_the_ending(
  level: Level,
  row: Int,
  finishes: Counts,
  state: Int,
  number: Int,
  picked: Int,
  offset: Int,
) {
  require row < level.rows.size, has_finishes(finishes, level, row + 1)
  require is_share(finishes, successors(level, row, state), number, picked, offset)
  claim offset < endings(level, row + 1, picked).size
    and 0 <= number < endings(level, row, state).size
    and endings(level, row, state)[number]
      == [tiles_in(level, row, picked)] + endings(level, row + 1, picked)[offset]

  sharers = successors(level, row, state)
  listing.row_starts_are_in_range(level, row, state, level.width)
  prove every at in 0..sharers.size {
    if sharers[at] == picked
        and number == finishes.total(finishes.places(), sharers[..at]) + offset {
      offset < endings(level, row + 1, picked).size
        and 0 <= number < endings(level, row, state).size
        and endings(level, row, state)[number]
          == [tiles_in(level, row, picked)] + endings(level, row + 1, picked)[offset]
    }
  } by {
    lists.item_of_a_piece(
      sharers,
      next => topped(tiles_in(level, row, next), endings(level, row + 1, next)),
      next => finishes.value(next),
      at,
      offset,
    )
  }
}

spec fn extended(start: Candidate, placements: [Placement], radix: Int) -> List<Candidate> {
  claim result.size <= placements.size

  placement = placements.last() else return []
  earlier = extended(start, placements[..placements.size - 1], radix)
  state = start.state * radix + placement.digit
  if not (0 <= state <= u32.max_value()) or is_line(start.second_last, start.last, placement.tile) {
    return earlier
  }

  earlier + [Candidate { state: u32(state), second_last: start.last, last: placement.tile }]
}

proof fn extended_are_extensions(
  level: Level,
  row: Int,
  column: Int,
  start: Candidate,
  placements: [Placement],
) {
  spec radix = radix_of(level, row, column)

  require end_at(level, row, column, [start])
  require (start.state + 1) * radix <= u32.max_value()
  require every placement in placements {
    0 <= placement.digit < radix
      and placement.tile == last_mark(level, row, column, placement.digit).tile
  }

  claim states_in(extended(start, placements, radix))
    == extensions(level, row, column, start.state, placements.map(placement => placement.digit))
  claim end_at(level, row, column + 1, extended(start, placements, radix))

  if placements.size > 0 {
    extended_are_extensions(level, row, column, start, placements[..placements.size - 1])
    index_splits(start.state, placements[placements.size - 1].digit, radix)
  }
}
