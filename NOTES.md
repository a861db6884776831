# Notes

## Open questions about the spec
None.

## Rules that must always hold
1. No dealt board opens with three of one color in a row or a column. A hole interrupts a line.
2. Every dealt board offers a swap of two neighbors that makes a line.
3. A dealt board has my holes, my fixed tiles and my put tiles where I asked for them, and one of my
   colors everywhere else.
4. Without `--wide`, the count and the odds are exact, however large the numbers get.
5. Every playable board is exactly as likely to be dealt as any other, with `--wide` or without.
   With `--put`, that's every playable board that has the put tiles.
6. When the attempts run out I'm told so, and I'm not told that no playable board exists.
7. In a level that's accepted, cells that I drew next to each other, across or down, are neighbors,
   and no others are.
8. An estimate never passes for an exact figure. Whatever is printed without `~` about a cell's odds
   is exactly true.

## Other rules
- A level may have blank lines before its first row and after its last, white space after any line
  and before its colors, CR LF and a byte-order mark. White space means spaces, tabs, CRs and form
  feeds, so a no-break space is refused as an unknown cell.
- Colors are ASCII, and upper and lower case are different colors.
- Of several faults in a level, the one on the earliest line is reported. A gap between rows is at
  its first blank line, and a row's indentation is reported before its other faults.
- A put's row and column are digits alone, with no sign or space.
- `odds` and `deal` report a mistaken put first, then a line of fixed or put tiles, and then the
  level's size. If the fixed tiles make a line by themselves, the message has `fixed` and not
  `--put`, and otherwise it has `--put`. To `count`, such a level isn't a mistake: it has a count of
  0, unless it's refused for its size.
- `odds` and `deal` suggest `--wide` when they refuse a level as too large, and `count` doesn't.
  It's only ever offered as something to try.
- These are refused: `--wide` on `count`, and `--samples`, `--seed` or `--attempts` on `odds`
  without `--wide`, even with their default values.
- Percentages are rounded to a tenth, with ties to even. `0` and `100` mean impossible and certain,
  and an exact figure that would only round to those is shown as `<0.1` or `>99.9`.
- In an estimate every open cell has a `~`, even if its color is forced.
- Boards are dealt independently, so one run can deal the same board twice. A sample's fillings are
  drawn independently too.
- A put that repeats a fixed tile doesn't change the boards that a seed deals with `--wide`.
- If the attempts run out partway through a run, the boards that were already dealt stay printed,
  but no estimate is printed from part of a sample.
- `deal` warns of slow attempts before it counts the fillings, so a level that turns out to have
  none can get the warning too.
- A seed has 64 bits, even for a level with more fillings than that. Rule 5 holds as far as the
  generator passes for random.
- Memory is the only limit on a sweep's width. `--memory` covers the sweep's tables and the tallies
  of the odds, and not the program itself or the level. A level that needs 2^32 states or more in
  both directions is refused whatever it says. `--wide` has neither limit.
