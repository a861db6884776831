part of sweep

pub proof fn finishes_add_up(level: Level, row: Int, after: Counts, state: Int) {
  require row < level.rows.size, has_finishes(after, level, row + 1)
  claim after.total(after.places(), successors(level, row, state))
    == endings(level, row, state).size

  listing.row_starts_are_in_range(level, row, state, level.width)
  lists.size_of_pieces(
    successors(level, row, state),
    next => topped(tiles_in(level, row, next), endings(level, row + 1, next)),
    next => after.value(next),
  )
}
