# Notes

## Open questions about the spec
- **May the player swap a fixed tile?** The spec says that fixed tiles never change, so here they
  can't be swapped, though they count in lines. That's the safer reading: a dealt board has a move
  in either kind of game. If fixed tiles can move in yours, boards whose only move needs one are
  never dealt.
- **Do the count and the odds include boards with no move?** Here they do. They cover every filling
  with no ready-made line, and only dealing discards. On a small level, the odds among dealt boards
  can therefore differ from the reported ones: `R...` in three colors reports R in the second cell
  27.3% of the time, and every dealt board has it there.
- **How narrow is narrow?** The spec gives no width, so the only limit is memory, which the user
  can raise. An 11 by 11 in four colors that holes cut into quarters asks for about 90 GB. Holes can
  also let in a wide level that's slow to deal, as README.md shows. If you draw such levels, the
  sweep should take their separate parts one at a time.
- **Should `--memory` cover the printed text?** Here it doesn't, and `odds --exact` holds all of its
  text at once. That only shows when it prints many megabytes: a checkerboard of 2 by 6,000 takes
  300 MB with `--memory 212`. It could be counted, and more such levels refused.
- **Is a 64-bit seed enough?** Here it is. But an open 6 by 8 in four colors has more fillings
  than there are seeds, so most can never be a run's first board. Rule 5 holds only as far as the
  generator passes for random. A longer seed would be harder to write down.

## Rules that must always hold
1. No dealt board opens with three of one color in a row or a column. A hole interrupts a line.
2. Every dealt board offers a swap of two neighbors that makes a line.
3. A dealt board has my holes and my fixed tiles where I put them, and one of my colors everywhere
   else.
4. The count and the odds are exact, however large the numbers get.
5. Every playable board is as likely to be dealt as any other.
6. When the attempts run out I'm told so, and I'm not told that no playable board exists.
7. In a level that's accepted, cells that I drew next to each other, across or down, are neighbors,
   and no others are.

## Other rules
- A line runs along a row or a column. Diagonals don't count, and no tile swaps across a hole.
- A level may have blank lines before its first row and after its last, white space after any line
  and before its colors, CR LF and a byte-order mark. White space means spaces, tabs, CRs and form
  feeds, so a no-break space is refused as an unknown cell.
- Every row has the same length. Colors are ASCII, and upper and lower case are different colors.
- Of several faults in a level, the one on the earliest line is reported. A gap between rows is at
  its first blank line, and a row's indentation is reported before its other faults.
- Fixed tiles that already make a line aren't a format error. That level has a count of 0.
- Percentages are rounded to a tenth, with ties to even. `0` and `100` mean impossible and certain,
  and what would only round to those is shown as `<0.1` or `>99.9`.
- Boards are dealt independently, so one run can deal the same board twice.
- If the attempts run out partway through a run, the boards that were already dealt stay printed.
- `--show-move` gives the first legal move in reading order, and counts rows and columns from 1.
- `--memory` covers the sweep's tables and the tallies of the odds, and not the program itself, the
  level or the text that's printed. A level that needs 2^32 states or more in both directions is
  refused whatever it says.
