// Numbers a level's fillings from 0, so that a random number picks one evenly.
import big
import ./counts { Counts }
import ./levels { Level, Tile }
import ./listing { endings, extensions, options_at, row_starts, successors, tiles_in, topped }
import ./lists
import ./plans { Plan, is_narrow }
import ./rules { Board, is_line }
import ./states { last_mark, mark_in, radix_of, span }
import ./sweep { has_finishes }
import ./window { Mark, Placement }

part proofs/fillings

pub type Fillings { plan: Plan, finishes: List<Counts> }
  claim is_narrow(@plan.level) and @finishes.size == @plan.level.rows.size + 1
  claim every rows, table in @finishes { has_finishes(table, @plan.level, rows) }

pub spec fn Fillings.boards(self) -> List<Board> { @plan.boards() }

pub fn Fillings.new(take plan: Plan) -> Fillings {
  proved require is_narrow(plan.level)
  claim result.boards() == (old plan).boards()

  finishes = sweep.ways_to_finish(plan.level)
  Fillings { plan, finishes }
}

pub fn Fillings.count(self) -> big.Nat {
  claim result.value() == @boards().size

  @finishes[0].get(0)
}

// Returns a different filling for each number below the count. At each row, the candidates share
// out the numbers in order, and each gets as many as it has ways to finish the board.
pub fn Fillings.at(self, number: big.Nat) -> Board {
  proved require number.value() < @boards().size
  claim result == @boards()[number.value()]
  claim never panics

  level = @plan.level
  rows = rows_at(level, @finishes, number)
  prove every tiles in rows { tiles.size == level.width } and rows.size == level.rows.size by {
    listing.endings_are_grids(level, 0, 0)
  }

  board = Board {
    rows: if @plan.is_transposed { levels.transpose(rows, level.width) } else { rows },
  }

  prove every row, tiles in board.rows { tiles == @boards()[number.value()].rows[row] }
  board
}

fn rows_at(level: Level, finishes: [Counts], number: big.Nat) -> List<List<Tile>> {
  proved require is_narrow(level) and finishes.size == level.rows.size + 1
  proved require every rows, table in finishes { has_finishes(table, level, rows) }
  proved require number.value() < endings(level, 0, 0).size
  claim result == endings(level, 0, 0)[number.value()]
  claim never panics

  var rest = copy number, rows = List<List<Tile>>(), above = window.marks_in(level, -1, 0)
  var state: Size = 0
  for row in 0..level.height() {
    invariant rest.value() < endings(level, row, state).size
    invariant endings(level, 0, 0)[number.value()]
      == rows + endings(level, row, state)[rest.value()]

    spec (before, unpicked) = (state, rest.value())
    proof listing.row_starts_are_in_range(level, row, state, level.width)
    proof sweep.finishes_add_up(level, row, finishes[row + 1], state)
    state = pick(candidates(level, row, above, proof_only(state)), finishes[row + 1], edit rest)
    proof share_has_the_ending(level, row, finishes[row + 1], before, unpicked, state, rest.value())
    above = window.marks_in(level, row, state)
    rows.push(above.map(mark => mark.tile))
  }

  rows
}

// The start of a row, as the digits of a state, with its last two tiles.
data Candidate { state: u32, second_last: Tile, last: Tile }

// Lists the ways to fill a row that make no line with the rows above. `before` is the state that
// has the marks in `above`.
fn candidates(level: Level, row: Int, above: [Mark], before: ProofOnly<Size>) -> List<Candidate> {
  proved require is_narrow(level)
    and 0 <= row < level.rows.size
    and are_marks_in(level, row - 1, before, above)
  claim states_in(result) == successors(level, row, before)
  claim never panics

  var found: List<Candidate> = [Candidate { state: 0, second_last: none, last: none }]
  for column in 0..level.width {
    invariant states_in(found) == row_starts(level, row, before, column)
      and end_at(level, row, column, found)

    (radix, placements) = cell_digits(level, row, column, above[column])
    spec options = options_at(level, row, before, column)
    proof listing.row_starts_are_in_range(level, row, before, column)
    prove span(level, row, 0, column + 1) <= u32.max_value() by {
      span_grows(level, row, column + 1, level.width)
    }

    var longer = List<Candidate>()
    for done, start in found {
      invariant states_in(longer) == states_in(found[..done])
        .flat_map(digits => extensions(level, row, column, digits, options))
      invariant end_at(level, row, column + 1, longer) and longer.size <= 16 * done

      prove states_in(found)[done] == start.state
      prove (start.state + 1) * radix <= span(level, row, 0, column + 1)
      start.extend(placements, radix, edit longer)
      proof extended_are_extensions(level, row, column, start, placements)
    }

    found = longer
  }

  found
}

// Returns how many digits a cell has, and the ways to fill it below this mark.
fn cell_digits(level: Level, row: Size, column: Size, above: Mark) -> (Size, List<Placement>) {
  claim result.0 == radix_of(level, row, column)
    and window.are_placements(level, row, column, above, result.1)
  claim never panics

  (window.marks(level, row, column).size, window.placements(level, row, column, above))
}

// Adds a longer candidate for each placement that makes no line in the row.
inline fn Candidate.extend(
  self,
  placements: [Placement],
  radix: Size,
  edit longer: List<Candidate>,
) {
  proved require (@state + 1) * radix <= u32.max_value()
    and longer.size + placements.size <= Size.max_items()
  proved require every placement in placements { 0 <= placement.digit < radix }
  claim longer == old longer + extended(self, placements, radix)
  claim never panics

  for placement in placements {
    if is_line(@second_last, @last, placement.tile) { continue }
    state = u32(Int(@state) * radix + placement.digit)
    longer.push(Candidate { state, second_last: @last, last: placement.tile })
  }
}

// Returns the state whose share has this number, and makes the number relative to that share.
fn pick(candidates: [Candidate], finishes: Counts, edit number: big.Nat) -> Size {
  proved require every state in states_in(candidates) { state < finishes.size }
  proved require number.value() < finishes.total(finishes.places(), states_in(candidates))
  claim is_share(finishes, states_in(candidates), (old number).value(), result, number.value())
  claim never panics

  for at, candidate in candidates {
    invariant (old number).value()
      == finishes.total(finishes.places(), states_in(candidates)[..at]) + number.value()

    number = number.checked_sub(finishes.get(candidate.state)) else return candidate.state
  }

  panic("the shares add up to the count that the number is below")
}
