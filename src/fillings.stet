// Numbers a level's fillings from 0, so that a random number picks one evenly.
import big
import ./counts { Counts }
import ./levels { Level, Tile }
import ./plans { Plan }
import ./rules { Board, is_line }
import ./sweep
import ./window { Mark }

pub type Fillings { plan: Plan, finishes: List<Counts> }

pub fn Fillings.new(take plan: Plan) -> Fillings {
  finishes = sweep.ways_to_finish(plan.level)
  Fillings { plan, finishes }
}

pub fn Fillings.count(self) -> big.Nat { @finishes[0].get(0) }

// Returns a different filling for each number below the count. At each row, the candidates share
// out the numbers in order, and each gets as many as it has ways to finish the board.
pub fn Fillings.at(self, number: big.Nat) -> Board {
  require number.compare(@count()) < 0

  level = @plan.level
  var rest = copy number, rows = List<List<Tile>>(), above = window.marks_in(level, -1, 0)
  for row in 0..level.height() {
    state = pick(candidates(level, row, above), @finishes[row + 1], edit rest)
    above = window.marks_in(level, row, state)
    rows.push(above.map(mark => mark.tile))
  }

  Board { rows: if @plan.is_transposed { levels.transpose(rows, level.width) } else { rows } }
}

// The start of a row, as the digits of a state, with its last two tiles.
data Candidate { state: u32, second_last: Tile, last: Tile }

// Lists the ways to fill a row that make no line with the rows above.
fn candidates(level: Level, row: Int, above: [Mark]) -> List<Candidate> {
  var found: List<Candidate> = [Candidate { state: 0, second_last: none, last: none }]
  for column in 0..level.width {
    radix = window.marks(level, row, column).size
    placements = window.placements(level, row, column, above[column])
    var longer = List<Candidate>()
    for start in found {
      for placement in placements {
        if is_line(start.second_last, start.last, placement.tile) { continue }
        state = u32(Int(start.state) * radix + placement.digit)
        longer.push(Candidate { state, second_last: start.last, last: placement.tile })
      }
    }

    found = longer
  }

  found
}

// Returns the state whose share has this number, and makes the number relative to that share.
fn pick(candidates: [Candidate], finishes: Counts, edit number: big.Nat) -> Int {
  for candidate in candidates {
    number = number.checked_sub(finishes.get(candidate.state)) else return candidate.state
  }

  panic("the shares add up to the count that the number is below")
}
