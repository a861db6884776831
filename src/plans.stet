// Decides which way to sweep a level, and refuses one that won't fit in memory before any is used.
import ./counts
import ./levels { Level }
import ./window

// `level` is the one to sweep from top to bottom. If it's transposed, its rows are the designer's
// columns.
pub data Plan { level: Level, is_transposed: Bool }

// Whether a sweep drops each row's counts as it goes, keeps them all, or also tallies each cell.
pub type Keeping = latest_row | every_row | every_row_and_tally

pub type TooLarge = too_wide | needs_megabytes(i128)

// `Counts.summed` needs fewer terms than this. So many states would take over 100 GB anyway.
const max_states = (1 << counts.digit_bits) - 1

const megabyte = 1_000_000
const list_overhead = 64

// Sweeps down the level or across it, whichever takes less memory.
pub fn choose(level: Level, keeping: Keeping, max_megabytes: Int) -> Plan {
  var best: (Plan, i128)? = none
  for is_transposed in [false, true] {
    turned = if is_transposed { level.transposed() } else { copy level }
    bytes = bytes_needed(turned, keeping) else continue
    if best is some((_, fewest)) and fewest <= bytes { continue }
    best = (Plan { level: turned, is_transposed }, bytes)
  }

  (plan, bytes) = best else fail TooLarge.too_wide
  megabytes = (bytes + megabyte - 1) / megabyte
  if megabytes > max_megabytes { fail TooLarge.needs_megabytes(megabytes) }
  plan
}

// Estimates the peak, on the high side. Returns none if the window ever has too many states.
fn bytes_needed(level: Level, keeping: Keeping) -> i128? {
  all_open_cells = level.rows.sum(row => row.count(cell => cell is :open))
  var states = 1, most_states = 1, open_cells = all_open_cells, kept: i128 = 0
  for row, cells in level.rows {
    for column, cell in cells {
      states =
        states / window.marks(level, row - 1, column).size * window.marks(level, row, column).size
      if states > max_states { return none }
      most_states = max(most_states, states)
      if cell is :open { open_cells -= 1 }
    }

    kept += table_bytes(level, states, open_cells)
  }

  // A row is swept from one table to another, by way of a list of 4-byte carries and two lists of
  // 8-byte words. One that outgrows its room can leave a third behind.
  working = 2 * table_bytes(level, most_states, all_open_cells) + (4 + 3 * 8) * i128(most_states)
  match keeping {
    :latest_row => working
    :every_row => working + kept
    :every_row_and_tally => working + kept + tally_bytes(level, most_states, all_open_cells)
  }
}

// The size of a table whose counts are of ways to fill this many open cells.
fn table_bytes(level: Level, states: Int, open_cells: Int) -> i128 {
  digits_needed(level, open_cells) * (4 * states + list_overhead)
}

// The size of a count for each color of each cell, and of a 16-byte product for each state. The
// allocator may not put those products in the room that the sweep's lists have left.
fn tally_bytes(level: Level, states: Int, open_cells: Int) -> i128 {
  tallies = i128(level.height()) * level.width * level.palette.size
  tallies * (4 * digits_needed(level, open_cells) + list_overhead) + 16 * states
}

fn digits_needed(level: Level, open_cells: Int) -> i128 {
  // A choice among three colors takes under 1.6 bits.
  bits = if level.palette.size == 3 { (open_cells * 8).ceil_div(5) } else { open_cells * 2 }
  bits / counts.digit_bits + 1
}
