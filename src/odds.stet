// Works out how many of a level's fillings have each color in each cell.
import big
import ./counts { Counts }
import ./levels { Level, Tile }
import ./listing {
  board_of, endings, fillings_of, is_grid, reached, successors, tile_of, tiles_in, topped,
}
import ./lists
import ./plans { Plan }
import ./rules { Board, tile_at }
import ./states { last_mark, leading, mark_in, marks_of, radix_of, span, states_of }
import ./sweep { has_finishes, has_starts }
import ./window { Mark }

part proofs/odds

// The number of fillings for each color of the palette. In a hole, they're all 0.
pub type Tally = List<big.Nat>

pub data Odds { fillings: big.Nat, rows: List<List<Tally>> }

spec fn has_color(tile: Tile, color: Int) -> Bool { tile is some(own) and own == color }

pub spec fn boards_with(boards: [Board], row: Int, column: Int, color: Int) -> Int {
  boards.count(board => has_color(tile_at(board, row, column), color))
}

spec fn tallies_row(tallies: [Tally], level: Level, boards: [Board], row: Int) -> Bool {
  every column, tally in tallies {
    tally.size == level.palette.size
      and every color, count in tally { count.value() == boards_with(boards, row, column, color) }
  }
}

// There's a tally for each cell as the designer drew it, and each counts the plan's boards.
pub spec fn are_exact(odds: Odds, plan: Plan) -> Bool {
  (height, width) = if plan.is_transposed {
    (plan.level.width, plan.level.rows.size)
  } else {
    (plan.level.rows.size, plan.level.width)
  }

  odds.fillings.value() == plan.boards().size
    and odds.rows.size == height
    and every row, tallies in odds.rows {
      tallies.size == width and tallies_row(tallies, plan.level, plan.boards(), row)
    }
}

pub fn of(plan: Plan) -> Odds {
  claim are_exact(result, plan)

  level = plan.level
  finishes = sweep.ways_to_finish(level)
  var starts = Counts.ones(1), rows = List<List<Tally>>()
  for row in 0..level.height() {
    invariant has_starts(starts, level, row) and rows.size == row

    starts = sweep.forward_over_row(level, row, starts)
    rows.push(tally_row(level, row, starts, finishes[row + 1]))
  }

  if plan.is_transposed {
    spec swept = rows
    rows = levels.transpose(rows, level.width)
    proof tallies_flip(level, swept, rows)
  }

  Odds { fillings: finishes[0].get(0), rows }
}

// The state after a row says what's in that row. The fillings that go through a state are the ways
// to reach it times the ways to finish from it. Those products are added up by long multiplication,
// one place at a time from the highest, so only the tallies have to be big numbers.
fn tally_row(level: Level, row: Int, starts: Counts, finishes: Counts) -> List<Tally> {
  proved require 0 <= row < level.rows.size
    and has_starts(starts, level, row + 1)
    and has_finishes(finishes, level, row + 1)
  claim result.size == level.width and tallies_row(result, level, fillings_of(level), row)

  var tallies = List.filled(level.width, List.filled(level.palette.size, big.Nat.zero()))
  marks = List.filled_by(level.width, column => window.marks(level, row, column))
  var weights = List<i128>()
  places = starts.product_places(finishes)
  proof tallies_start_at_zero(level, row, tallies, high_products(starts, finishes, max(places, 0)))
  for place in reverse 0..places {
    // So far, the tallies are right for the places of the products that have been added.
    invariant are_shares(tallies, level, row, high_products(starts, finishes, place))

    spec higher = tallies
    starts.products_at(place, finishes, edit weights)
    spec products = exact(weights)
    add_place(level, row, marks, edit weights, edit tallies)
    proof tallies_gain_a_place(
      level,
      row,
      higher,
      tallies,
      high_products(starts, finishes, place + 1),
      products,
      high_products(starts, finishes, place),
    )
  }

  proof shares_count_fillings(level, row, starts, finishes, tallies)
  tallies
}

// Moves each tally up a place, and adds the weights of the states that have its color in its cell.
fn add_place(
  level: Level,
  row: Int,
  marks: [List<Mark>],
  edit weights: List<i128>,
  edit tallies: List<Tally>,
) {
  proved require marks.size == level.width
    and every column, digits in marks { digits == marks_of(level, row, column) }
  proved require weights.size == states_of(level, row) and every weight in weights { weight >= 0 }
  proved require tallies.size == level.width
  claim tallies.size == level.width
  claim every column, tally in tallies {
    gains(level, row, column, (old tallies)[column], tally, exact(old weights))
  }

  for column in reverse 0..level.width {
    // Folding a cell away leaves the colors of the cells before it with the same weights.
    invariant have_same_shares(level, row, column, exact(weights), exact(old weights))

    spec unfolded = exact(weights)
    by_digit = fold_last_digit(edit weights, marks[column].size)
    proof folding_keeps_shares(
      level,
      row,
      column,
      exact(old weights),
      unfolded,
      exact(weights),
      exact(by_digit),
    )
    add_digits(marks[column], by_digit, edit tallies[column])
  }
}

// Does that for one cell, given the total weight of each of its marks.
fn add_digits(marks: [Mark], by_digit: [i128], edit tally: Tally) {
  proved require every weight in by_digit { weight >= 0 }
  claim tally.size == (old tally).size
  claim every color, count in tally {
    count.value()
      == 0x1_0000_0000 * (old tally)[color].value()
        + marked_weight(marks, exact(by_digit), color, marks.size)
  }

  prove big.power(2, counts.digit_bits) == 0x1_0000_0000

  for edit total in tally { total = total.shl(counts.digit_bits) }
  for digit, mark in marks {
    color = mark.tile else continue
    tally[color] = tally[color].add(big.Integer.from_i128(by_digit[digit]).magnitude)
  }
}

// Returns the total weight of the states that end in each digit. Then drops that digit from the
// states, and merges the weights of those that become the same.
fn fold_last_digit(edit weights: List<i128>, radix: Size) -> List<i128> {
  proved require every weight in weights { weight >= 0 }
  claim is_folded(exact(old weights), radix, exact(weights), exact(result))
  claim (every weight in weights { weight >= 0 }) and every weight in result { weight >= 0 }

  spec unfolded = exact(weights)
  var by_digit = List.filled(radix, i128(0))
  merged_size = weights.size / radix
  for merged in 0..merged_size {
    invariant every at, weight in weights {
      weight >= 0
        and weight == if at < merged { run_sum(unfolded, at * radix, radix) } else { unfolded[at] }
    }

    invariant every digit, total in by_digit {
      total >= 0 and total == stride_sum(unfolded, digit, radix, merged)
    }

    var sum: i128 = 0
    for digit in 0..radix {
      invariant sum >= 0 and sum == run_sum(unfolded, merged * radix, digit)

      weight = weights[merged * radix + digit]
      by_digit[digit] += weight
      sum += weight
    }

    weights[merged] = sum
  }

  weights.truncate(merged_size)
  by_digit
}
