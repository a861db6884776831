// Lists the colors that are worth trying in each cell, which leaves out any that would make a line
// with two fixed tiles. A level or a scripted opening can have so many such pairs that nearly every
// wide try would have a line.
//
// The lists are made before any tile is drawn, and leave out no filling, so they favor none.
import ./levels { Cell, Level, Tile }
import ./rules { Board, fills, is_line, is_quiet, tile_at }
import ./states { is_choice }

pub data Shortlists { rows: List<List<List<Tile>>> }

// The list has only tiles that the cell can hold, none of them twice, and every filling's is there.
spec fn is_fair(tiles: [Tile], level: Level, row: Int, column: Int) -> Bool {
  tiles.size > 0
    and (every at, tile in tiles {
      is_choice(level, row, column, tile) and every earlier in 0..at { tiles[earlier] != tile }
    })
    and every board: Board {
      if fills(board, level) and is_quiet(board) { tiles.has(tile_at(board, row, column)) }
    }
}

pub spec fn are_fair(lists: Shortlists?, level: Level) -> Bool {
  if lists is some(short) {
    short.rows.size == level.rows.size and every row, cells in short.rows {
      cells.size == level.width
        and every column, tiles in cells { is_fair(tiles, level, row, column) }
    }
  }
}

spec fn are_both(a: Cell, b: Cell, tile: Tile) -> Bool {
  a is :fixed(color) and a == b and tile == color
}

// Here the tile would make a line with two fixed tiles.
spec fn joins_a_pair(level: Level, row: Int, column: Int, tile: Tile) -> Bool {
  are_both(level.cell(row, column - 2), level.cell(row, column - 1), tile)
    or are_both(level.cell(row, column - 1), level.cell(row, column + 1), tile)
    or are_both(level.cell(row, column + 1), level.cell(row, column + 2), tile)
    or are_both(level.cell(row - 2, column), level.cell(row - 1, column), tile)
    or are_both(level.cell(row - 1, column), level.cell(row + 1, column), tile)
    or are_both(level.cell(row + 1, column), level.cell(row + 2, column), tile)
}

// Two fixed tiles rule a color out of an open cell.
pub spec fn rules_out_a_color(level: Level) -> Bool {
  any row: Size, column: Size, tile: Tile {
    level.cell(row, column) is :open and joins_a_pair(level, row, column, tile)
  }
}

// The list has no tile that two fixed tiles rule out, unless they rule out all of the cell's.
spec fn is_short(tiles: [Tile], level: Level, row: Size, column: Size) -> Bool {
  (every tile in tiles { not joins_a_pair(level, row, column, tile) }) or every tile: Tile {
    if is_choice(level, row, column, tile) { joins_a_pair(level, row, column, tile) }
  }
}

// No try is spent on a color that two fixed tiles rule out. Without lists, it may take any color.
pub spec fn spare_tries(lists: Shortlists?, level: Level) -> Bool {
  if lists is some(short) {
    every row, cells in short.rows {
      every column, tiles in cells { is_short(tiles, level, row, column) }
    }
  } else {
    not rules_out_a_color(level)
  }
}

// Returns none if every open cell keeps the whole palette, since a try is quicker without lists.
pub fn of(level: Level) -> Shortlists? {
  claim are_fair(result, level) and spare_tries(result, level)
  claim if result is not none { rules_out_a_color(level) }

  if not has_ruled_out_color(level) { return none }
  Shortlists {
    rows: List.filled_by(level.height(), row => {
      List.filled_by(level.width, column => shortlist(level, row, column))
    }),
  }
}

fn has_ruled_out_color(level: Level) -> Bool {
  claim result == rules_out_a_color(level)

  for row, cells in level.rows {
    for column, cell in cells {
      if cell is :open and loses_a_color(level, row, column) { return true }
    }
  }

  false
}

// Only the color of a fixed neighbor can be ruled out, so it needn't try the others.
fn loses_a_color(level: Level, row: Size, column: Size) -> Bool {
  claim result == any tile: Tile { joins_a_pair(level, row, column, tile) }

  [(0, -1), (0, 1), (-1, 0), (1, 0)].any(((down, across)) => {
    level.cell(row + down, column + across) is :fixed(color)
      and is_ruled_out(level, row, column, color)
  })
}

fn shortlist(level: Level, row: Size, column: Size) -> List<Tile> {
  proved require row < level.rows.size and column < level.width
  claim is_fair(result, level, row, column) and is_short(result, level, row, column)

  choices = level.choices(row, column)
  left = choices.filter(tile => not is_ruled_out(level, row, column, tile))

  // If none is left, the level has no filling, and a try fails whichever it draws.
  if left.is_empty() { choices } else { left }
}

fn is_ruled_out(level: Level, row: Size, column: Size, tile: Tile) -> Bool {
  claim result == joins_a_pair(level, row, column, tile)
  claim every board: Board {
    if result and fills(board, level) and is_quiet(board) { tile_at(board, row, column) != tile }
  }

  completes_line(tile, steps => level.cell(row, column + steps).fixed_tile())
    or completes_line(tile, steps => level.cell(row + steps, column).fixed_tile())
}

// `tile_away` gives the tile that's some steps before or after this one, in its row or its column.
fn completes_line(tile: Tile, tile_away: fn(Int) -> Tile) -> Bool {
  is_line(tile_away(-2), tile_away(-1), tile)
    or is_line(tile_away(-1), tile, tile_away(1))
    or is_line(tile, tile_away(1), tile_away(2))
}
