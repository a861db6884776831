// Counts a level's fillings, which are the ways to fill it with no line, a row at a time.
import big
import ./counts { Counts }
import ./levels { Level }
import ./window

pub fn count(level: Level) -> big.Nat {
  var ways = ways_after_last_row(level)
  for row in reverse 0..level.height() { ways = back_over_row(level, row, ways) }
  ways.get(0)
}

// Item n has the ways to finish the board from each state, once n rows have been filled. There's
// one state before the first row, so item 0 has just the level's count.
pub fn ways_to_finish(level: Level) -> List<Counts> {
  var tables: List<Counts> = [ways_after_last_row(level)]
  for row in reverse 0..level.height() {
    tables.push(back_over_row(level, row, tables[tables.size - 1]))
  }

  tables.reverse()
  tables
}

fn ways_after_last_row(level: Level) -> Counts {
  Counts.ones(window.state_count(level, level.height() - 1))
}

// Turns the ways to finish the board from each state after this row into those from before it.
fn back_over_row(level: Level, row: Int, after: Counts) -> Counts {
  steps = window.steps(level, row)
  var spare = List<u64>()
  after.summed(window.state_count(level, row - 1), (edit values) => {
    for step in reverse steps {
      step.sum_backward(values, edit spare)
      swap(edit values, edit spare)
    }
  })
}

// Turns the ways to reach each state before this row into the ways to reach each state after it.
pub fn forward_over_row(level: Level, row: Int, before: Counts) -> Counts {
  steps = window.steps(level, row)
  var spare = List<u64>()
  before.summed(window.state_count(level, row), (edit values) => {
    for step in steps {
      step.sum_forward(values, edit spare)
      swap(edit values, edit spare)
    }
  })
}
