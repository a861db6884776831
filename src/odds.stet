// Works out how many of a level's fillings have each color in each cell.
import big
import ./counts { Counts }
import ./levels { Level }
import ./plans { Plan }
import ./sweep
import ./window

// The number of fillings for each color of the palette. In a hole, they're all 0.
pub type Tally = List<big.Nat>

pub data Odds { fillings: big.Nat, rows: List<List<Tally>> }

pub fn of(plan: Plan) -> Odds {
  level = plan.level
  finishes = sweep.ways_to_finish(level)
  var starts = Counts.ones(1), rows = List<List<Tally>>()
  for row in 0..level.height() {
    invariant sweep.has_starts(starts, level, row)

    starts = sweep.forward_over_row(level, row, starts)
    rows.push(tally_row(level, row, starts, finishes[row + 1]))
  }

  Odds {
    fillings: finishes[0].get(0),
    rows: if plan.is_transposed { levels.transpose(rows, level.width) } else { rows },
  }
}

// The state after a row says what's in that row. The fillings that go through a state are the ways
// to reach it times the ways to finish from it. Those products are added up by long multiplication,
// one place at a time from the highest, so only the tallies have to be big numbers.
fn tally_row(level: Level, row: Int, starts: Counts, finishes: Counts) -> List<Tally> {
  var tallies = List.filled(level.width, List.filled(level.palette.size, big.Nat.zero()))
  marks = List.filled_by(level.width, column => window.marks(level, row, column))
  var weights = List<i128>()
  for place in reverse 0..starts.product_places(finishes) {
    starts.products_at(place, finishes, edit weights)
    for column in reverse 0..level.width {
      by_digit = fold_last_digit(edit weights, marks[column].size)
      edit tally = tallies[column]
      for edit total in tally { total = total.shl(counts.digit_bits) }
      for digit, mark in marks[column] {
        color = mark.tile else continue
        tally[color] = tally[color].add(big.Integer.from_i128(by_digit[digit]).magnitude)
      }
    }
  }

  tallies
}

// Returns the total weight of the states that end in each digit. Then drops that digit from the
// states, and merges the weights of those that become the same.
fn fold_last_digit(edit weights: List<i128>, radix: Size) -> List<i128> {
  var by_digit = List.filled(radix, i128(0))
  merged_size = weights.size / radix
  for merged in 0..merged_size {
    var sum: i128 = 0
    for digit in 0..radix {
      weight = weights[merged * radix + digit]
      by_digit[digit] += weight
      sum += weight
    }

    weights[merged] = sum
  }

  weights.truncate(merged_size)
  by_digit
}
