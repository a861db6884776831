# Notes

## Open questions about the spec
None.

## Rules that must always hold
1. No dealt board opens with three of one color in a row or a column. A hole interrupts a line.
2. Every dealt board offers a swap of two neighbors that makes a line.
3. A dealt board has my holes and my fixed tiles where I put them, and one of my colors everywhere
   else.
4. The count and the odds are exact, however large the numbers get.
5. Every playable board is as likely to be dealt as any other.
6. When the attempts run out I'm told so, and I'm not told that no playable board exists.
7. In a level that's accepted, cells that I drew next to each other, across or down, are neighbors,
   and no others are.

## Other rules
- A line runs along a row or a column. Diagonals don't count, and no tile swaps across a hole.
- Fixed tiles count in lines, and can't be swapped.
- The count and the odds cover every filling, with a move or without. Only dealing discards.
- A level may have blank lines before its first row and after its last, white space after any line
  and before its colors, CR LF and a byte-order mark. White space means spaces, tabs, CRs and form
  feeds, so a no-break space is refused as an unknown cell.
- Every row has the same length. Colors are ASCII, and upper and lower case are different colors.
- Of several faults in a level, the one on the earliest line is reported. A gap between rows is at
  its first blank line, and a row's indentation is reported before its other faults.
- Fixed tiles that already make a line aren't a format error. That level has a count of 0.
- Percentages are rounded to a tenth, with ties to even. `0` and `100` mean impossible and certain,
  and what would only round to those is shown as `<0.1` or `>99.9`.
- Boards are dealt independently, so one run can deal the same board twice.
- If the attempts run out partway through a run, the boards that were already dealt stay printed.
- `--show-move` gives the first legal move in reading order, and counts rows and columns from 1.
- A seed has 64 bits, even for a level with more fillings than that. Rule 5 holds as far as the
  generator passes for random.
- Memory is the only limit on width. `--memory` covers the sweep's tables and the tallies of the
  odds, and not the program itself, the level or the text that's printed. A level that needs 2^32
  states or more in both directions is refused whatever it says.
