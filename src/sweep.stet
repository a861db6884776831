// Counts a level's fillings, which are the ways to fill it with no line, a row at a time.
import big
import ./counts { Counts }
import ./levels { Level }
import ./window

pub fn count(level: Level) -> big.Nat {
  var ways = ways_after_last_row(level)
  for row in reverse 0..level.height() { ways = back_over_row(level, row, ways) }
  ways.get(0)
}

fn ways_after_last_row(level: Level) -> Counts {
  Counts.ones(window.state_count(level, level.height() - 1))
}

// Turns the ways to finish the board from each state after this row into those from before it.
fn back_over_row(level: Level, row: Int, after: Counts) -> Counts {
  steps = window.steps(level, row)
  var spare = List<u64>()
  after.summed(window.state_count(level, row - 1), (edit values) => {
    for step in reverse steps {
      step.sum_backward(values, edit spare)
      swap(edit values, edit spare)
    }
  })
}
