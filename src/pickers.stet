// How a wide try picks each open cell's color.
//
// Usually it picks from the whole palette. But a color that would make a line with two fixed tiles
// is sure to waste the try, and a level or a scripted opening can have so many such pairs that
// nearly every try would be wasted. So if there's any, each cell gets a shortlist of the colors
// that are left. The lists are made before any tile is drawn, and leave out no filling, so they
// favor none.
import random { Rng }
import ./levels { Cell, Color, Level, Tile }
import ./rules { Board, fills, is_line, is_quiet, tile_at }
import ./states { is_choice }

pub type Picker = whole_palette | shortlists(List<List<List<Tile>>>)

// The picker favors none of the level's fillings, and wastes no try on a color that's ruled out. It
// has shortlists only if it needs them, since a try is quicker without.
pub spec fn suits(picker: Picker, level: Level) -> Bool {
  match picker {
    :whole_palette => not rules_out_a_color(level)
    :shortlists(rows) => rules_out_a_color(level) and are_shortlists(rows, level)
  }
}

spec fn are_shortlists(rows: [List<List<Tile>>], level: Level) -> Bool {
  rows.size == level.rows.size and every row, cells in rows {
    cells.size == level.width and every column, tiles in cells {
      is_fair(tiles, level, row, column) and is_short(tiles, level, row, column)
    }
  }
}

// The list has only tiles that the cell can hold, none of them twice, and every filling's is there.
spec fn is_fair(tiles: [Tile], level: Level, row: Int, column: Int) -> Bool {
  tiles.size > 0
    and (every at, tile in tiles {
      is_choice(level, row, column, tile) and every earlier in 0..at { tiles[earlier] != tile }
    })
    and every board: Board {
      if fills(board, level) and is_quiet(board) { tiles.has(tile_at(board, row, column)) }
    }
}

spec fn are_both(a: Cell, b: Cell, tile: Tile) -> Bool {
  a is :fixed(color) and a == b and tile == color
}

// Here the tile would make a line with two fixed tiles.
spec fn joins_a_pair(level: Level, row: Int, column: Int, tile: Tile) -> Bool {
  are_both(level.cell(row, column - 2), level.cell(row, column - 1), tile)
    or are_both(level.cell(row, column - 1), level.cell(row, column + 1), tile)
    or are_both(level.cell(row, column + 1), level.cell(row, column + 2), tile)
    or are_both(level.cell(row - 2, column), level.cell(row - 1, column), tile)
    or are_both(level.cell(row - 1, column), level.cell(row + 1, column), tile)
    or are_both(level.cell(row + 1, column), level.cell(row + 2, column), tile)
}

// Two fixed tiles rule a color out of an open cell.
spec fn rules_out_a_color(level: Level) -> Bool {
  any row: Size, column: Size, tile: Tile {
    level.cell(row, column) is :open and joins_a_pair(level, row, column, tile)
  }
}

// The list has no tile that two fixed tiles rule out, unless they rule out all of the cell's.
spec fn is_short(tiles: [Tile], level: Level, row: Size, column: Size) -> Bool {
  (every tile in tiles { not joins_a_pair(level, row, column, tile) }) or every tile: Tile {
    if is_choice(level, row, column, tile) { joins_a_pair(level, row, column, tile) }
  }
}

pub fn Picker.new(level: Level) -> Picker {
  claim suits(result, level)

  if not has_ruled_out_color(level) { return :whole_palette }
  :shortlists(List.filled_by(level.height(), row => {
    List.filled_by(level.width, column => shortlist(level, row, column))
  }))
}

// `wide.try_filling` says why this is inline.
pub inline fn Picker.pick(self, level: Level, row: Int, column: Int, edit rng: Rng) -> Tile {
  proved require suits(self, level) and 0 <= row < level.rows.size and 0 <= column < level.width
  claim is_choice(level, row, column, result)

  // An open cell's color is one random number, which is drawn from all of its list's or the
  // palette's.
  claim before Rng.below(_, limit) {
    limit == match self {
      :whole_palette => level.palette.size
      :shortlists(rows) => rows[row][column].size
    }
  }

  claim if level.cell(row, column) is :open {
    Rng.below.calls.size == 1 and last Rng.below returned number and match self {
      :whole_palette => result is some(color) and color == number
      :shortlists(rows) => rows[row][column].get(number) == some(result)
    }
  }

  cell = level.cell(row, column)
  if cell is not :open { return cell.fixed_tile() }
  match self {
    :whole_palette => Color(rng.below(level.palette.size))
    :shortlists(rows) => {
      tiles = rows[row][column]
      tiles[rng.below(tiles.size)]
    }
  }
}

fn has_ruled_out_color(level: Level) -> Bool {
  claim result == rules_out_a_color(level)

  for row, cells in level.rows {
    for column, cell in cells {
      if cell is :open and loses_a_color(level, row, column) { return true }
    }
  }

  false
}

// Only the color of a fixed neighbor can be ruled out, so it needn't try the others.
fn loses_a_color(level: Level, row: Size, column: Size) -> Bool {
  claim result == any tile: Tile { joins_a_pair(level, row, column, tile) }

  [(0, -1), (0, 1), (-1, 0), (1, 0)].any(((down, across)) => {
    level.cell(row + down, column + across) is :fixed(color)
      and is_ruled_out(level, row, column, color)
  })
}

fn shortlist(level: Level, row: Size, column: Size) -> List<Tile> {
  proved require row < level.rows.size and column < level.width
  claim is_fair(result, level, row, column) and is_short(result, level, row, column)

  choices = level.choices(row, column)
  left = choices.filter(tile => not is_ruled_out(level, row, column, tile))

  // If none is left, the level has no filling, and a try fails whichever it draws.
  if left.is_empty() { choices } else { left }
}

fn is_ruled_out(level: Level, row: Size, column: Size, tile: Tile) -> Bool {
  claim result == joins_a_pair(level, row, column, tile)
  claim every board: Board {
    if result and fills(board, level) and is_quiet(board) { tile_at(board, row, column) != tile }
  }

  completes_line(tile, steps => level.cell(row, column + steps).fixed_tile())
    or completes_line(tile, steps => level.cell(row + steps, column).fixed_tile())
}

// `tile_away` gives the tile that's some steps before or after this one, in its row or its column.
fn completes_line(tile: Tile, tile_away: fn(Int) -> Tile) -> Bool {
  is_line(tile_away(-2), tile_away(-1), tile)
    or is_line(tile_away(-1), tile, tile_away(1))
    or is_line(tile, tile_away(1), tile_away(2))
}
