part of sweep

pub proof fn finishes_add_up(level: Level, row: Int, after: Counts, state: Int) {
  require row < level.rows.size, has_finishes(after, level, row + 1)
  claim after.total(after.places(), successors(level, row, state))
    == endings(level, row, state).size

  listing.row_starts_are_in_range(level, row, state, level.width)
  lists.size_of_pieces(
    successors(level, row, state),
    next => topped(tiles_in(level, row, next), endings(level, row + 1, next)),
    next => after.value(next),
  )
}

spec fn fill_row(level: Level, row: Int, steps: [Step]) -> Bool {
  every state in 0..states_of(level, row - 1) {
    advanced(steps, steps.size, [state]) == successors(level, row, state)
  }
}

proof fn steps_advance_each(level: Level, row: Int, steps: [Step], starts: [Int]) {
  require fill_row(level, row, steps), paths.are_below(starts, states_of(level, row - 1))
  claim advanced(steps, steps.size, starts)
    == starts.flat_map(state => successors(level, row, state))

  if starts.size == 0 {
    paths.paths_are_separate(steps, steps.size, starts, starts)
  } else {
    steps_advance_each(level, row, steps, starts[..starts.size - 1])
    paths.paths_are_separate(steps, steps.size, starts[..starts.size - 1], [
      starts[starts.size - 1],
    ])
  }
}

proof fn starts_add_up(level: Level, row: Int, steps: [Step], before: Counts, state: Int) {
  require row >= 0, has_starts(before, level, row), is_chain(steps), fill_row(level, row, steps)
  require size_at(steps, 0) == before.size, 0 <= state < size_at(steps, steps.size)
  claim before.total(before.places(), origins(steps, steps.size, state))
    == reached(level, row + 1).count_of(state)

  starts = reached(level, row)
  listing.reached_are_states(level, row)
  steps_advance_each(level, row, steps, starts)
  paths.origins_are_states(steps, steps.size, state)
  paths.paths_go_both_ways(steps, steps.size, starts, state)
  sum_same(
    origins(steps, steps.size, state),
    origin => before.value(origin),
    origin => starts.count_of(origin),
  )
}
