// Counts a level's fillings, which are the ways to fill it with no line, a row at a time.
import big
import ./counts { Counts, Totals }
import ./levels { Level }
import ./listing { endings, fillings_of, reached, successors, tiles_in, topped }
import ./lists
import ./paths { advanced, is_chain, origins, size_at, total_at }
import ./states { states_of }
import ./window { Step }

part proofs/sweep

// The table has the ways to finish the board from each state, once this many rows have been filled.
pub spec fn has_finishes(table: Counts, level: Level, rows: Int) -> Bool {
  table.size == states_of(level, rows - 1)
    and every state in 0..table.size { table.value(state) == endings(level, rows, state).size }
}

// The table has the ways to reach each state, by filling this many rows.
pub spec fn has_starts(table: Counts, level: Level, rows: Int) -> Bool {
  table.size == states_of(level, rows - 1)
    and every state in 0..table.size { table.value(state) == reached(level, rows).count_of(state) }
}

pub fn count(level: Level) -> big.Nat {
  claim result.value() == fillings_of(level).size

  var ways = ways_after_last_row(level)
  for row in reverse 0..level.height() {
    // The table counts the ways to fill the rows that have been swept, given the state above them.
    invariant has_finishes(ways, level, row)

    ways = back_over_row(level, row, ways)
  }

  ways.get(0)
}

// Item n has the ways to finish the board from each state, once n rows have been filled. There's
// one state before the first row, so item 0 has just the level's count.
pub fn ways_to_finish(level: Level) -> List<Counts> {
  claim result.size == level.rows.size + 1
  claim every rows, table in result { has_finishes(table, level, rows) }

  var tables: List<Counts> = [ways_after_last_row(level)]
  for row in reverse 0..level.height() {
    invariant tables.size == level.rows.size + 1 - row
    invariant every back, table in tables { has_finishes(table, level, level.rows.size - back) }

    tables.push(back_over_row(level, row, tables[tables.size - 1]))
  }

  tables.reverse()
  tables
}

fn ways_after_last_row(level: Level) -> Counts {
  claim has_finishes(result, level, level.rows.size)

  Counts.ones(window.state_count(level, level.height() - 1))
}

// Turns the ways to finish the board from each state after this row into those from before it.
fn back_over_row(level: Level, row: Int, after: Counts) -> Counts {
  proved require row < level.rows.size and has_finishes(after, level, row + 1)
  claim has_finishes(result, level, row)

  prove every state in 0..states_of(level, row - 1) {
    after.total(after.places(), successors(level, row, state)) == endings(level, row, state).size
  } by {
    finishes_add_up(level, row, after, state)
  }

  summed(after, window.steps(level, row), :backward, window.state_count(level, row - 1))
}

// Turns the ways to reach each state before this row into the ways to reach each state after it.
pub fn forward_over_row(level: Level, row: Int, before: Counts) -> Counts {
  proved require row >= 0 and has_starts(before, level, row)
  claim has_starts(result, level, row + 1)

  steps = window.steps(level, row)
  prove every state in 0..states_of(level, row) {
    before.total(before.places(), origins(steps, steps.size, state))
      == reached(level, row + 1).count_of(state)
  } by {
    starts_add_up(level, row, steps, before, state)
  }

  summed(before, steps, :forward, window.state_count(level, row))
}

type Direction = backward | forward

// The states of the old table whose counts add up to this state's in the new one.
spec fn terms(steps: [Step], direction: Direction, state: Int) -> List<Int> {
  match direction {
    :backward => advanced(steps, steps.size, [state])
    :forward => origins(steps, steps.size, state)
  }
}

// Takes a table through the steps one digit at a time, so that they work on machine words and never
// have to carry. The table that comes out has `size` states.
fn summed(table: Counts, steps: [Step], direction: Direction, size: Size) -> Counts {
  proved require is_chain(steps)
  proved require match direction {
    :backward => size == size_at(steps, 0) and table.size == size_at(steps, steps.size)
    :forward => table.size == size_at(steps, 0) and size == size_at(steps, steps.size)
  }

  claim result.size == size
  claim every state in 0..size {
    result.value(state) == table.total(table.places(), terms(steps, direction, state))
  }

  var totals = Totals(size), words = List<u64>(), spare = List<u64>()
  for place in 0..table.places() {
    invariant totals.size == size and totals.places() == place
    invariant every state in 0..size {
      totals.value(state) == table.total(place, terms(steps, direction, state))
    }

    table.load_digits(place, edit words)
    spec digits = words
    match direction {
      :backward => sum_backward(steps, edit words, edit spare)
      :forward => sum_forward(steps, edit words, edit spare)
    }

    totals.add_place(words)
    prove every state in 0..size {
      totals.value(state) == table.total(place + 1, terms(steps, direction, state))
    } by {
      prove words[state] == total_at(digits, terms(steps, direction, state))
      counts.total_gains_a_place(table, place, digits, terms(steps, direction, state))
    }
  }

  totals.into_counts()
}

fn sum_backward(steps: [Step], edit words: List<u64>, edit spare: List<u64>) {
  proved require is_chain(steps) and words.size == size_at(steps, steps.size)
  claim words.size == size_at(steps, 0)
  claim every state, word in words {
    word == total_at(old words, advanced(steps, steps.size, [state]))
  }

  for at, step in reverse steps {
    invariant every state in 0..size_at(steps, 0) {
      total_at(words, advanced(steps, at, [state]))
        == total_at(old words, advanced(steps, steps.size, [state]))
    }

    step.sum_backward(words, edit spare)
    prove every state in 0..size_at(steps, 0) {
      total_at(spare, advanced(steps, at, [state]))
        == total_at(words, advanced(steps, at + 1, [state]))
    } by {
      paths.total_goes_back(steps, at, step, spare, words, [state])
    }

    swap(edit words, edit spare)
  }
}

fn sum_forward(steps: [Step], edit words: List<u64>, edit spare: List<u64>) {
  proved require is_chain(steps) and words.size == size_at(steps, 0)
  claim words.size == size_at(steps, steps.size)
  claim every state, word in words {
    word == total_at(old words, origins(steps, steps.size, state))
  }

  for at, step in steps {
    step.sum_forward(words, edit spare)
    prove every state, word in spare {
      word == total_at(old words, origins(steps, at + 1, state))
    } by {
      paths.total_goes_forward(steps, at, step, old words, words, state)
    }

    swap(edit words, edit spare)
  }
}
