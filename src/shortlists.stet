// Lists the colors that are worth trying in each cell, which leaves out any that would make a line
// with two fixed tiles. A closely scripted opening has so many such pairs that nearly every wide
// try would have a line.
//
// The lists are made before any tile is drawn, and leave out no filling, so they favor none.
import ./levels { Level, Tile }
import ./rules { is_line }

pub data Shortlists { rows: List<List<List<Tile>>> }

pub fn of(level: Level) -> Shortlists {
  Shortlists {
    rows: List.filled_by(level.height(), row => {
      List.filled_by(level.width, column => shortlist(level, row, column))
    }),
  }
}

fn shortlist(level: Level, row: Size, column: Size) -> List<Tile> {
  choices = level.choices(row, column)
  left = choices.filter(tile => not is_ruled_out(level, row, column, tile))

  // If none is left, the level has no filling, and a try fails whichever it draws.
  if left.is_empty() { choices } else { left }
}

fn is_ruled_out(level: Level, row: Size, column: Size, tile: Tile) -> Bool {
  completes_line(tile, steps => level.cell(row, column + steps).fixed_tile())
    or completes_line(tile, steps => level.cell(row + steps, column).fixed_tile())
}

// `tile_away` gives the tile that's some steps before or after this one, in its row or its column.
fn completes_line(tile: Tile, tile_away: fn(Int) -> Tile) -> Bool {
  is_line(tile_away(-2), tile_away(-1), tile)
    or is_line(tile_away(-1), tile, tile_away(1))
    or is_line(tile, tile_away(1), tile_away(2))
}
