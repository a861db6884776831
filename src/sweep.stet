// Counts a level's fillings, which are the ways to fill it with no line, a row at a time.
import big
import ./counts { Counts, Totals }
import ./levels { Level }
import ./window { Step }

pub fn count(level: Level) -> big.Nat {
  var ways = ways_after_last_row(level)
  for row in reverse 0..level.height() { ways = back_over_row(level, row, ways) }
  ways.get(0)
}

// Item n has the ways to finish the board from each state, once n rows have been filled. There's
// one state before the first row, so item 0 has just the level's count.
pub fn ways_to_finish(level: Level) -> List<Counts> {
  var tables: List<Counts> = [ways_after_last_row(level)]
  for row in reverse 0..level.height() {
    tables.push(back_over_row(level, row, tables[tables.size - 1]))
  }

  tables.reverse()
  tables
}

fn ways_after_last_row(level: Level) -> Counts {
  Counts.ones(window.state_count(level, level.height() - 1))
}

// Turns the ways to finish the board from each state after this row into those from before it.
fn back_over_row(level: Level, row: Int, after: Counts) -> Counts {
  summed(after, window.steps(level, row), :backward, window.state_count(level, row - 1))
}

// Turns the ways to reach each state before this row into the ways to reach each state after it.
pub fn forward_over_row(level: Level, row: Int, before: Counts) -> Counts {
  summed(before, window.steps(level, row), :forward, window.state_count(level, row))
}

type Direction = backward | forward

// Takes a table through the steps one digit at a time, so that they work on machine words and never
// have to carry. The table that comes out has `size` states.
fn summed(table: Counts, steps: [Step], direction: Direction, size: Size) -> Counts {
  var totals = Totals(size), words = List<u64>(), spare = List<u64>()
  for place in 0..table.places() {
    table.load_digits(place, edit words)
    match direction {
      :backward => sum_backward(steps, edit words, edit spare)
      :forward => sum_forward(steps, edit words, edit spare)
    }

    totals.add_place(words)
  }

  totals.into_counts()
}

fn sum_backward(steps: [Step], edit words: List<u64>, edit spare: List<u64>) {
  for step in reverse steps {
    step.sum_backward(words, edit spare)
    swap(edit words, edit spare)
  }
}

fn sum_forward(steps: [Step], edit words: List<u64>, edit spare: List<u64>) {
  for step in steps {
    step.sum_forward(words, edit spare)
    swap(edit words, edit spare)
  }
}
