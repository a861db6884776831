// Deals playable boards evenly. Each attempt gives every filling the same chance, and a board with
// no move is thrown away whole. Mending it instead would favor some boards.
import big
import random { Rng }
import ./fillings { Fillings }
import ./levels { Level }
import ./moves { Move, is_earliest, is_legal }
import ./pickers { Picker, suits }
import ./rules { Board, fills, is_quiet, lists_fillings }
import ./wide

// A board, and one of the moves that it offers.
pub data Deal { board: Board, move: Move }

pub spec fn is_playable(level: Level, deal: Deal) -> Bool {
  fills(deal.board, level) and is_quiet(deal.board) and is_legal(level, deal.board, deal.move)
}

// Where the attempts get their boards. Numbered fillings have to be counted first. A wide try needs
// no count, but can fail by having a line.
pub type Source = numbered(Fillings) | wide(Picker)

pub spec fn serves(source: Source, level: Level) -> Bool {
  match source {
    :numbered(fillings) => lists_fillings(fillings.boards(), level) and fillings.boards().size > 0
    :wide(picker) => suits(picker, level)
  }
}

// Returns none if no attempt gave a playable board, though one may exist. The boards are drawn from
// `pinned`, which is the level with any put tiles fixed, and their moves are those of `level`.
pub fn deal(
  level: Level,
  pinned: Level,
  source: Source,
  max_attempts: Int,
  edit rng: Rng,
) -> Deal? {
  require max_attempts >= 0
  proved require serves(source, pinned) and every board: Board {
    if fills(board, pinned) { fills(board, level) }
  }

  claim if result is some(dealt) {
    is_playable(level, dealt) and is_earliest(level, dealt.board, dealt.move)
  }

  claim if result is some(dealt) { fills(dealt.board, pinned) }
  claim before wide.try_filling(drawn, picker, _) {
    drawn == pinned and source is :wide(own) and picker == own
  }

  claim draw.calls.size <= max_attempts
  claim if result is none { draw.calls.size == max_attempts }

  // It never gives up after drawing a board that it could have dealt.
  claim if result is none {
    every draw(_, _, _) returned drawn { is_unplayable(level, drawn) }
  }

  // It deals the first playable board that it draws, as it was drawn, so it favors none of them.
  claim if result is some(dealt) { last draw returned some(board) and board == dealt.board }
  claim before draw(_, _, _) {
    every draw(_, _, _) returned drawn { is_unplayable(level, drawn) }
  }

  for _ in 0..max_attempts {
    board = draw(pinned, source, edit rng) else continue
    if moves.find(level, board) is some(move) { return Deal { board, move } }
  }

  none
}

spec fn is_unplayable(level: Level, drawn: Board?) -> Bool {
  if drawn is some(board) {
    every move: Move { not is_legal(level, board, move) }
  }
}

// Makes one attempt at a filling. Returns none if it had a line.
fn draw(level: Level, source: Source, edit rng: Rng) -> Board? {
  proved require serves(source, level)
  claim if result is some(board) { fills(board, level) and is_quiet(board) }
  claim match source {
    :numbered(_) =>
      draw_numbered.calls.size == 1 and last draw_numbered returned board and result == board
    :wide(_) =>
      wide.try_filling.calls.size == 1 and last wide.try_filling returned tried and result == tried
  }

  match source {
    :numbered(fillings) => draw_numbered(level, fillings, edit rng)
    :wide(picker) => wide.try_filling(level, picker, edit rng)
  }
}

fn draw_numbered(level: Level, fillings: Fillings, edit rng: Rng) -> Board {
  proved require lists_fillings(fillings.boards(), level)
  claim fills(result, level) and is_quiet(result)

  // The board is decided by one number, which is drawn from all of the fillings' numbers.
  claim random_below.calls.size == 1
  claim before random_below(limit, _) { limit.value() == fillings.boards().size }
  claim every random_below(_, _) returned number { fillings.boards().get(number.value()) == result }

  fillings.at(random_below(fillings.count(), edit rng))
}

// Draws again if the number is too large, since taking a remainder would favor the small ones.
fn random_below(limit: big.Nat, edit rng: Rng) -> big.Nat {
  require not limit.is_zero()
  claim result.value() < limit.value()

  bits = limit.bit_length()
  loop {
    number = big.Nat.from_bytes(rng.bytes(bits.ceil_div(8))).low_bits(bits)
    if number.compare(limit) < 0 { return number }
  }
}
