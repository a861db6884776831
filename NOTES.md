# Notes

## Open questions about the spec
None.

## Rules that must always hold
1. No dealt board opens with three of one color in a row or a column. A hole interrupts a line.
2. Every dealt board offers a swap of two neighbors that makes a line.
3. A dealt board has my holes and my fixed tiles where I put them, and one of my colors everywhere
   else.
4. Without `--wide`, the count and the odds are exact, however large the numbers get.
5. Every playable board is exactly as likely to be dealt as any other, with `--wide` or without.
   With `--put`, that's every playable board that has the put tiles.
6. When the attempts run out I'm told so, and I'm not told that no playable board exists.
7. In a level that's accepted, cells that I drew next to each other, across or down, are neighbors,
   and no others are.
8. An estimate never passes for an exact figure. Whatever is printed without `~` about a cell's odds
   is exactly true.
9. Every board that's dealt has each put tile where I asked for it.

## Other rules
- A line runs along a row or a column. Diagonals don't count, and no tile swaps across a hole.
- Fixed tiles count in lines, and can't be swapped.
- A put tile counts in lines, and can be swapped like any other tile in an open cell.
- A put's row and column are digits alone, with no sign or space. Mistakes in puts are reported
  before a level's size or its lines are.
- The count and the odds cover every filling, with a move or without. Only dealing discards.
- A level may have blank lines before its first row and after its last, white space after any line
  and before its colors, CR LF and a byte-order mark. White space means spaces, tabs, CRs and form
  feeds, so a no-break space is refused as an unknown cell.
- Every row has the same length. A level has three to eight colors. They're ASCII, and upper and
  lower case are different colors.
- Of several faults in a level, the one on the earliest line is reported. A gap between rows is at
  its first blank line, and a row's indentation is reported before its other faults.
- Fixed tiles that already make a line aren't a format error. That level has a count of 0, though
  `count` may refuse it for its size.
- Percentages are rounded to a tenth, with ties to even. `0` and `100` mean impossible and certain,
  and an exact figure that would only round to those is shown as `<0.1` or `>99.9`.
- In an estimate every open cell has a `~`, from `~0.0` to `~100.0`, even if its color is forced.
  The sample is drawn evenly and independently from all fillings, with a move or without.
- `odds` and `deal` report a line of fixed and put tiles before a level's size. If the fixed tiles
  make one by themselves, the message has `fixed` and not `--put`. Otherwise it has `--put`.
- With `--wide`, a try never takes a color that two fixed or put tiles rule out, unless they rule
  out every color. A put that repeats a fixed tile doesn't change the boards that a seed deals.
- With `--wide`, tries that have a line and tries that have no move count against the same limit,
  which starts again for each board, or each filling of a sample.
- If the attempts run out partway through a sample, no estimate is printed.
- `odds` and `deal` suggest `--wide` when they refuse a level as too large, and `count` doesn't.
  It's only ever offered as something to try.
- `deal` warns of slow attempts before it counts the fillings, so a level that turns out to have
  none can get the warning too.
- These are refused: `--wide` with `--exact` or on `count`, and `--samples`, `--seed` or `--attempts`
  on `odds` without `--wide`, even with their default values.
- Boards are dealt independently, so one run can deal the same board twice.
- If the attempts run out partway through a run, the boards that were already dealt stay printed.
- `--show-move` gives the first legal move in reading order, and counts rows and columns from 1.
- A seed has 64 bits, even for a level with more fillings than that. Rule 5 holds as far as the
  generator passes for random.
- Memory is the only limit on a sweep's width. `--memory` covers the sweep's tables and the tallies
  of the odds, and not the program itself, the level or the text that's printed. A level that needs
  2^32 states or more in both directions is refused whatever it says. `--wide` has neither limit.
