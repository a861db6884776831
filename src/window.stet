// What the sweep remembers as it goes through a level in reading order: the latest cell of each
// column. That window has the two cells to the left of the next one, and the cell above it.
//
// A state of the window is a number, with a digit for each cell and the oldest cell first. A digit
// is a position in that cell's list of marks, so holes and fixed tiles make for fewer states.
import ./levels { Level, Tile }
import ./listing { ends_line, extension, extensions, options_at, row_starts, successors }
import ./paths {
  advanced, is_chain, is_closed, linked_from, linked_to, shifted, size_at, sources, targets,
  total_at,
}
import ./rules { is_line }
import ./states {
  choices_of, digits_below, follows, kept_size, last_mark, leading, mark_in, marks_for, marks_of,
  may_hold, middle_size, radix_of, recent_size, span, states_of, trailing, window_size,
}

part proofs/window

// A tile is paired if it matches the one above, and the cell below could make that a line.
pub data Mark { tile: Tile, is_paired: Bool }

// Lists all that the sweep might remember of a cell.
pub fn marks(level: Level, row: Int, column: Int) -> List<Mark> {
  claim result == marks_of(level, row, column)

  var found = List<Mark>()
  for at, tile in level.choices(row, column) {
    invariant found == marks_for(level, row, column, choices_of(level, row, column)[..at])

    found.push(Mark { tile, is_paired: false })
    if can_be(level, row - 1, column, tile) and can_be(level, row + 1, column, tile) {
      found.push(Mark { tile, is_paired: true })
    }
  }

  found
}

fn can_be(level: Level, row: Int, column: Int, tile: Tile) -> Bool {
  claim result == may_hold(level, row, column, tile)

  tile is not none and level.choices(row, column).has(tile)
}

// One way to fill a cell, and the digit that remembers it.
pub data Placement { tile: Tile, digit: Int }

pub spec fn are_placements(
  level: Level,
  row: Int,
  column: Int,
  above: Mark,
  found: [Placement],
) -> Bool {
  found.map(placement => placement.digit) == digits_below(level, row, column, above)
    and every placement in found {
      0 <= placement.digit < marks_of(level, row, column).size
        and placement.tile == last_mark(level, row, column, placement.digit).tile
    }
}

// Lists the ways to fill a cell that don't finish a line in its column.
pub fn placements(level: Level, row: Int, column: Int, above: Mark) -> List<Placement> {
  claim are_placements(level, row, column, above, result)

  var found = List<Placement>()
  for digit, mark in marks(level, row, column) {
    invariant found.map(placement => placement.digit) == range_list(0, digit)
      .filter(done => follows(level, row, column, above, last_mark(level, row, column, done)))
    invariant every placement in found {
      0 <= placement.digit < digit
        and placement.tile == last_mark(level, row, column, placement.digit).tile
    }

    prove mark == last_mark(level, row, column, digit)
    matches = above.tile == mark.tile
    if above.is_paired and matches { continue }
    if mark.is_paired == (matches and can_be(level, row + 1, column, mark.tile)) {
      found.push(Placement { tile: mark.tile, digit })
    }
  }

  found
}

// How filling one cell changes the state. The cell above drops off the front and the new one goes
// on the end. Whether that's allowed doesn't depend on the digits in the middle, so the links are
// listed just for the states whose middle is 0, and every other middle has the same ones, shifted.
pub data Step {
  size_before: Size,
  size_after: Size,
  middles: Size,
  shift_before: Size,
  shift_after: Size,
  links: List<Link>,
}

pub data Link { before: Size, after: Size }

// Returns how many states the window has when it holds exactly this row.
pub fn state_count(level: Level, row: Int) -> Size {
  claim result == states_of(level, row)

  var count = 1
  for column in 0..level.width { count *= marks(level, row, column).size }

  count
}

// Reads the marks out of a state in which the window holds exactly this row.
pub fn marks_in(level: Level, row: Int, state: Size) -> List<Mark> {
  require -1 <= row < level.height()
  claim never panics
  claim result.size == level.width
    and every column, mark in result { mark == mark_in(level, row, state, column) }

  var found = List<Mark>(), rest = state
  for column in reverse 0..level.width {
    invariant rest == leading(level, row, state, column) and found.size == level.width - column
    invariant every back, mark in found {
      mark == mark_in(level, row, state, level.width - 1 - back)
    }

    digits = marks(level, row, column)
    found.push(digits[rest % digits.size])
    rest /= digits.size
  }

  found.reversed()
}

// Returns a step for each cell of the row.
pub fn steps(level: Level, row: Int) -> List<Step> {
  claim result.size == level.width and is_chain(result)
  claim size_at(result, 0) == states_of(level, row - 1)
    and size_at(result, level.width) == states_of(level, row)
  claim every state in 0..states_of(level, row - 1) {
    advanced(result, level.width, [state]) == successors(level, row, state)
  }

  var found = List<Step>(), size = state_count(level, row - 1)
  for column in 0..level.width {
    invariant found.size == column and size == window_size(level, row, column)
    invariant every done, made in found { is_step(level, row, done, made) }

    next = step(level, row, column, size)
    size = next.size_after
    found.push(next)
  }

  prove every state in 0..states_of(level, row - 1) {
    advanced(found, level.width, [state]) == successors(level, row, state)
  } by {
    steps_fill_the_row(level, row, found, state, level.width)
  }

  found
}

fn step(level: Level, row: Int, column: Int, size_before: Size) -> Step {
  proved require 0 <= column < level.width and size_before == window_size(level, row, column)
  claim is_step(level, row, column, result)

  oldest = marks(level, row - 1, column)
  second_left = marks(level, row, column - 2)
  left = marks(level, row, column - 1)
  radix = marks(level, row, column).size
  kept = size_before / oldest.size
  recent_states = second_left.size * left.size
  prove kept == kept_size(level, row, column)
      and kept / recent_states == middle_size(level, row, column) by {
    states.window_slides(level, row, column)
    quotient_bound(size_before, oldest.size, kept_size(level, row, column))
    quotient_bound(kept, recent_states, middle_size(level, row, column))
  }

  proof states.window_slides(level, row, column)

  var links = List<Link>()
  for oldest_digit, above in oldest {
    invariant every before in 0..size_before {
      linked_from(links, before)
        == if before < oldest_digit * kept { due_links(level, row, column, before) } else { [] }
    }

    invariant every link in links {
      link.before < size_before - kept + recent_states and link.after < recent_states * radix
    }

    first = oldest_digit * kept
    spec options = digits_below(level, row, column, above)
    spec earlier = links
    for at, placement in placements(level, row, column, above) {
      invariant every before in 0..size_before {
        linked_from(links, before)
          == if first <= before < first + recent_states {
            extensions(level, row, column, before - first, options[..at])
          } else {
            linked_from(earlier, before)
          }
      }

      invariant every link in links {
        link.before < size_before - kept + recent_states and link.after < recent_states * radix
      }

      prove options[at] == placement.digit
      spec unplaced = links
      for recent in 0..recent_states {
        invariant every before in 0..size_before {
          linked_from(links, before)
            == linked_from(unplaced, before)
              + if first <= before < first + recent {
                extension(level, row, column, before - first, placement.digit)
              } else {
                []
              }
        }

        invariant every link in links {
          link.before < size_before - kept + recent_states and link.after < recent_states * radix
        }

        prove second_left[recent / left.size]
          == last_mark(level, row, column - 2, recent / left.size)
        prove ends_line(level, row, column, recent, placement.tile) == is_line(
          second_left[recent / left.size].tile,
          left[recent % left.size].tile,
          placement.tile,
        )
        if is_line(
          second_left[recent / left.size].tile,
          left[recent % left.size].tile,
          placement.tile,
        ) {
          continue
        }

        links.push(Link { before: first + recent, after: recent * radix + placement.digit })
      }
    }

    prove every before in first..first + kept {
      due_links(level, row, column, before)
        == if before < first + recent_states {
          extensions(level, row, column, before - first, options)
        } else {
          []
        }
    } by {
      index_splits(oldest_digit, before - first, kept)
      prove above == last_mark(level, row - 1, column, oldest_digit)
    }
  }

  Step {
    size_before,
    size_after: kept * radix,
    middles: kept / recent_states,
    shift_before: recent_states,
    shift_after: recent_states * radix,
    links,
  }
}

// Given a number for each state after the step, sums those that each state before it leads to.
pub fn Step.sum_backward(self, after: [u64], edit before: List<u64>) {
  claim before.size == @size_before
  claim every state, sum in before { sum == total_at(after, targets(self, @middles, state)) }

  before.clear()
  before.grow_to(@size_before, 0)
  for middle in 0..@middles {
    spec earlier = before
    edit sums = before[middle * @shift_before..]
    terms = after[middle * @shift_after..]
    for at, link in @links {
      invariant every state, sum in sums {
        sum
          == earlier[middle * @shift_before + state]
            + total_at(terms, linked_from(@links[..at], state))
      }

      sums[link.before] += terms[link.after]
    }

    prove every state, sum in before {
      sum == total_at(after, targets(self, middle + 1, state))
    } by {
      spec linked = linked_from(@links, state - middle * @shift_before)
      prove sum == earlier[state] + total_at(terms, linked)
      paths.shifted_total(after, targets(self, middle, state), linked, middle * @shift_after)
    }
  }
}

// Given a number for each state before the step, sums those that lead to each state after it.
pub fn Step.sum_forward(self, before: [u64], edit after: List<u64>) {
  claim after.size == @size_after
  claim every state, sum in after { sum == total_at(before, sources(self, @middles, state)) }

  after.clear()
  after.grow_to(@size_after, 0)
  for middle in 0..@middles {
    spec earlier = after
    edit sums = after[middle * @shift_after..]
    terms = before[middle * @shift_before..]
    for at, link in @links {
      invariant every state, sum in sums {
        sum
          == earlier[middle * @shift_after + state]
            + total_at(terms, linked_to(@links[..at], state))
      }

      sums[link.after] += terms[link.before]
    }

    prove every state, sum in after {
      sum == total_at(before, sources(self, middle + 1, state))
    } by {
      spec linked = linked_to(@links, state - middle * @shift_after)
      prove sum == earlier[state] + total_at(terms, linked)
      paths.shifted_total(before, sources(self, middle, state), linked, middle * @shift_before)
    }
  }
}
