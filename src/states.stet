// What the window's states mean, in terms for claims to use. None of this is built.
import ./levels { Cell, Color, Level, Tile }
import ./window { Mark }

spec fn cell_at(level: Level, row: Int, column: Int) -> Cell {
  if 0 <= row < level.rows.size and 0 <= column < level.width {
    level.rows[row][column]
  } else {
    :hole
  }
}

pub spec fn is_choice(level: Level, row: Int, column: Int, tile: Tile) -> Bool {
  match cell_at(level, row, column) {
    :hole => tile is none
    :open => tile is some(color) and color < level.palette.size
    :fixed(color) => tile == color
  }
}

pub spec fn may_hold(level: Level, row: Int, column: Int, tile: Tile) -> Bool {
  tile is not none and is_choice(level, row, column, tile)
}

pub spec fn is_mark(level: Level, row: Int, column: Int, mark: Mark) -> Bool {
  is_choice(level, row, column, mark.tile)
    and if mark.is_paired {
      may_hold(level, row - 1, column, mark.tile) and may_hold(level, row + 1, column, mark.tile)
    }
}

pub spec fn choices_of(level: Level, row: Int, column: Int) -> List<Tile> {
  claim 1 <= result.size <= 8
  claim every tile: Tile {
    result.count_of(tile) == Int(is_choice(level, row, column, tile))
  }

  match cell_at(level, row, column) {
    :hole => [none]
    :open => range_list(0, level.palette.size).map(color => some(Color(color)))
    :fixed(color) => [color]
  }
}

pub spec fn marks_for(level: Level, row: Int, column: Int, tiles: [Tile]) -> List<Mark> {
  claim tiles.size <= result.size <= 2 * tiles.size
  claim every mark: Mark {
    result.count_of(mark)
      == if mark.is_paired
          and not (may_hold(level, row - 1, column, mark.tile)
            and may_hold(level, row + 1, column, mark.tile)) {
              0
            } else {
              tiles.count_of(mark.tile)
            }
  }

  if tiles.size == 0 { return [] }
  tile = tiles[tiles.size - 1]
  unpaired =
    marks_for(level, row, column, tiles[..tiles.size - 1]) + [Mark { tile, is_paired: false }]
  can_pair = may_hold(level, row - 1, column, tile) and may_hold(level, row + 1, column, tile)
  if can_pair { unpaired + [Mark { tile, is_paired: true }] } else { unpaired }
}

// Has each of the cell's marks once.
pub spec fn marks_of(level: Level, row: Int, column: Int) -> List<Mark> {
  opaque

  claim 1 <= result.size <= 16
  claim every mark: Mark {
    result.count_of(mark) == Int(is_mark(level, row, column, mark))
  }

  claim if row < 0 or column < 0 { result == [Mark { tile: none, is_paired: false }] }

  marks_for(level, row, column, choices_of(level, row, column))
}

pub spec fn radix_of(level: Level, row: Int, column: Int) -> Int {
  marks_of(level, row, column).size
}

// How many numbers the digits of these columns can make.
pub spec fn span(level: Level, row: Int, from: Int, to: Int) -> Int {
  decreases to - from
  claim result >= 1
  claim if row < 0 { result == 1 }

  if to <= from {
    1
  } else {
    span(level, row, from, to - 1) * radix_of(level, row, to - 1)
  }
}

// How many states the window has when it holds exactly this row.
pub spec fn states_of(level: Level, row: Int) -> Int { span(level, row, 0, level.width) }

// How many it has just before this cell is filled.
pub spec fn window_size(level: Level, row: Int, column: Int) -> Int {
  span(level, row - 1, column, level.width) * span(level, row, 0, column)
}

// How many numbers the two cells before this one can make.
pub spec fn recent_size(level: Level, row: Int, column: Int) -> Int {
  claim result >= 1

  radix_of(level, row, column - 2) * radix_of(level, row, column - 1)
}

// The same, for the cells between those two and the one above this one.
pub spec fn middle_size(level: Level, row: Int, column: Int) -> Int {
  claim result >= 1

  span(level, row - 1, column + 1, level.width) * span(level, row, 0, column - 2)
}

// The same, for all that the window keeps when this cell is filled.
pub spec fn kept_size(level: Level, row: Int, column: Int) -> Int {
  claim result >= recent_size(level, row, column)

  middle_size(level, row, column) * recent_size(level, row, column)
}

// The mark of this cell, in a number whose last digit is that cell's.
pub spec fn last_mark(level: Level, row: Int, column: Int, digits: Int) -> Mark {
  marks_of(level, row, column)[if digits < 0 { 0 } else { digits % radix_of(level, row, column) }]
}

// The digits of a row's state that come before this column.
pub spec fn leading(level: Level, row: Int, state: Int, column: Int) -> Int {
  decreases level.width - column
  claim if state >= 0 { result >= 0 }

  if column >= level.width { return state }
  leading(level, row, state, column + 1) / radix_of(level, row, column)
}

// The digits of a row's state from this column on.
pub spec fn trailing(level: Level, row: Int, state: Int, column: Int) -> Int {
  decreases level.width - column

  if column >= level.width { return 0 }
  digit = leading(level, row, state, column + 1) % radix_of(level, row, column)
  digit * span(level, row, column + 1, level.width) + trailing(level, row, state, column + 1)
}

pub spec fn mark_in(level: Level, row: Int, state: Int, column: Int) -> Mark {
  last_mark(level, row, column, leading(level, row, state, column + 1))
}

// The mark doesn't finish a line in its column, and is paired just if it should be.
pub spec fn follows(level: Level, row: Int, column: Int, above: Mark, mark: Mark) -> Bool {
  not (above.is_paired and above.tile == mark.tile)
    and mark.is_paired == (above.tile == mark.tile and may_hold(level, row + 1, column, mark.tile))
}

// The digits that a cell can have below this mark.
pub spec fn digits_below(level: Level, row: Int, column: Int, above: Mark) -> List<Int> {
  range_list(0, radix_of(level, row, column))
    .filter(digit => follows(level, row, column, above, last_mark(level, row, column, digit)))
}

pub proof fn span_splits(level: Level, row: Int, from: Int, to: Int) {
  require from < to
  decreases to - from
  claim span(level, row, from, to) == radix_of(level, row, from) * span(level, row, from + 1, to)

  if from + 1 < to { span_splits(level, row, from, to - 1) }
}

pub proof fn state_splits(level: Level, row: Int, state: Int, column: Int) {
  require state >= 0, column <= level.width
  decreases level.width - column
  claim 0 <= trailing(level, row, state, column) < span(level, row, column, level.width)
  claim state
    == leading(level, row, state, column) * span(level, row, column, level.width)
      + trailing(level, row, state, column)

  if column < level.width {
    state_splits(level, row, state, column + 1)
    span_splits(level, row, column, level.width)
  }
}

// A number is one of a row's states just if it has no digits before the first column.
pub proof fn state_is_in_range(level: Level, row: Int, state: Int) {
  require state >= 0
  claim (state < states_of(level, row)) == (leading(level, row, state, 0) == 0)

  state_splits(level, row, state, 0)
}

pub proof fn span_ends_with_recent(level: Level, row: Int, column: Int) {
  claim span(level, row, 0, column)
    == span(level, row, 0, column - 2) * recent_size(level, row, column)
}

pub proof fn window_slides(level: Level, row: Int, column: Int) {
  require 0 <= column < level.width

  spec kept = kept_size(level, row, column)
  claim kept == span(level, row - 1, column + 1, level.width) * span(level, row, 0, column)
  claim window_size(level, row, column) == kept * radix_of(level, row - 1, column)
  claim window_size(level, row, column + 1) == kept * radix_of(level, row, column)

  span_ends_with_recent(level, row, column)
  span_splits(level, row - 1, column, level.width)
}
