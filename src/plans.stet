// Decides which way to sweep a level, and refuses one that won't fit in memory before any is used.
import ./counts
import ./levels { Level }
import ./listing { fillings_of, is_grid }
import ./rules { Board, fills, is_quiet, lists_fillings, tile_at }
import ./states { states_of, window_size, window_slides }
import ./window

part proofs/plans

// `level` is the one to sweep from top to bottom. If it's transposed, its rows are the designer's
// columns.
pub data Plan { level: Level, is_transposed: Bool }

// Turns the rows of one of this level's boards into columns.
pub spec fn flipped(level: Level, board: Board) -> Board {
  opaque

  claim is_grid(result.rows, level.width, level.rows.size)
  claim every column in 0..level.width {
    every row in 0..level.rows.size { result.rows[column][row] == tile_at(board, row, column) }
  }

  prove level.rows[0].size == level.width

  Board {
    rows: range_list(0, level.width)
      .map(column => range_list(0, level.rows.size).map(row => tile_at(board, row, column))),
  }
}

// The fillings in the order of the sweep, but the way up that the designer drew the level.
pub spec fn Plan.boards(self) -> List<Board> {
  swept = fillings_of(@level)
  if @is_transposed { swept.map(board => flipped(@level, board)) } else { swept }
}

// Whether a sweep drops each row's counts as it goes, keeps them all, or also tallies each cell.
pub type Keeping = latest_row | every_row | every_row_and_tally

pub type TooLarge = too_wide | needs_megabytes(i128)

// `Totals.add_place` needs fewer terms than this. So many states would take over 100 GB anyway.
const max_states = (1 << counts.digit_bits) - 1

// Every row's states fit in 32 bits.
pub spec fn is_narrow(level: Level) -> Bool {
  every row in 0..level.rows.size { states_of(level, row) <= max_states }
}

type ColorCount = Int where 3 <= it <= 8

const megabyte = 1_000_000

// Sweeps down the level or across it, whichever takes less memory.
pub fn choose(level: Level, keeping: Keeping, max_megabytes: Int) -> Plan {
  claim if succeeds {
    lists_fillings(result.boards(), level) and is_narrow(result.level)
  }

  var best: (Plan, i128)? = none
  for is_transposed in [false, true] {
    turned = if is_transposed { level.transposed() } else { copy level }
    proof plan_lists_fillings(Plan { level: turned, is_transposed }, level)
    bytes = bytes_needed(turned, keeping) else continue
    if best is some((_, fewest)) and fewest <= bytes { continue }
    best = (Plan { level: turned, is_transposed }, bytes)
  }

  (plan, bytes) = best else fail TooLarge.too_wide
  megabytes = (bytes + megabyte - 1) / megabyte
  if megabytes > max_megabytes { fail TooLarge.needs_megabytes(megabytes) }
  plan
}

// Each attempt at a deal lists the ways to fill each row, and goes through that list for each of
// the row's cells. This counts those steps on the high side, by ignoring lines. A row has no more
// ways than states, so in a chosen plan they fit in 32 bits.
pub fn Plan.attempt_work(self) -> i128 {
  colors = @level.palette.size
  ways = @level.rows.sum(row => i128(colors.pow(row.count(cell => cell is :open))))
  ways * @level.width
}

// That much work takes a few hundredths of a second.
pub fn Plan.is_slow_to_deal(self) -> Bool { @attempt_work() >= 10_000_000 }

// Estimates the peak, on the high side. Returns none if the window ever has too many states.
fn bytes_needed(level: Level, keeping: Keeping) -> i128? {
  claim (result is none) or is_narrow(level)

  all_open_cells = level.rows.sum(row => row.count(cell => cell is :open))
  var states = 1, most_states = 1, open_cells = all_open_cells, kept: i128 = 0
  for row, cells in level.rows {
    invariant states == states_of(level, row - 1) and states <= max_states
    invariant every done in 0..row { states_of(level, done) <= max_states }

    for column, cell in cells {
      invariant states == window_size(level, row, column) and states <= max_states

      proof window_slides(level, row, column)
      states =
        states / window.marks(level, row - 1, column).size * window.marks(level, row, column).size
      if states > max_states { return none }
      most_states = max(most_states, states)
      if cell is :open { open_cells -= 1 }
    }

    kept += table_bytes(level, states, open_cells)
  }

  // A row is swept from one table to another, by way of a list of 4-byte carries and two lists of
  // 8-byte words. One that outgrows its room can leave a third behind.
  working = 2 * table_bytes(level, most_states, all_open_cells)
    + (4 + 3 * 8) * i128(most_states)
    + link_bytes(level)
  match keeping {
    :latest_row => working
    :every_row => working + kept
    :every_row_and_tally => working + kept + tally_bytes(level, most_states, all_open_cells)
  }
}

// The size of the 16-byte links of a row's steps, with the lists that they've outgrown. In up to
// four colors they're too few to matter. Counting them there could turn a sweep the other way, and
// so change the boards that a seed deals.
fn link_bytes(level: Level) -> i128 {
  if level.palette.size <= 4 { return 0 }

  var most: i128 = 0
  for row in 0..level.height() {
    var bytes: i128 = 0
    for column in 0..level.width {
      links = window.marks(level, row - 1, column).size * window.marks(level, row, column - 2).size
        * window.marks(level, row, column - 1).size * level.choices(row, column).size
      bytes += list_bytes(3 * 16 * links)
    }

    most = max(most, bytes)
  }

  most
}

// The size of a table whose counts are of ways to fill this many open cells.
fn table_bytes(level: Level, states: Int, open_cells: Int) -> i128 {
  digits_needed(level, open_cells) * list_bytes(4 * states)
}

// The size of a count for each color of each cell, and of a 16-byte product for each state. The
// allocator may not put those products in the room that the sweep's lists have left.
fn tally_bytes(level: Level, states: Int, open_cells: Int) -> i128 {
  tallies = i128(level.height()) * level.width * level.palette.size
  tallies * list_bytes(4 * digits_needed(level, open_cells)) + 16 * states
}

// What a list of this many bytes takes, with its header. As measured, the allocator rounds a small
// one up by as much as half, though never by 768 bytes, and a large one by under a sixty-fourth.
fn list_bytes(bytes: i128) -> i128 { 64 + bytes + min(bytes / 2, 768) + bytes / 64 }

fn digits_needed(level: Level, open_cells: Int) -> i128 {
  bits = (i128(open_cells) * hundredths_of_a_bit(level.palette.size) + 99) / 100
  bits / counts.digit_bits + 1
}

// What a choice among this many colors takes, on the high side.
table hundredths_of_a_bit(colors: ColorCount) -> Int {
  3 => 160
  4 => 200
  5 => 233
  6 => 259
  7 => 281
  8 => 300
}
