# Quiet Starting Boards

A tile-matching level has to open with no three of one color in a line. Given a narrow level with
holes and fixed tiles, this command counts the ways to fill it so, reports each cell's color odds,
and deals boards evenly from those that also offer a move.

## Running it

`stet build -o tmp/quiet-boards` builds it. A level names three to eight colors, each a letter or a
digit, and then has its rows. A `.` is an open cell, a `#` is a hole, and a color is a fixed tile.
This is levels/garden.txt:

    colors RGBY
    #....#
    ..R...
    ...#..
    .Y....

Draw every hole as `#`, and never as empty space. A level is refused if it breaks either rule:
- Every row has the same indentation as the first row, character for character, so a tab isn't the
  same as any spaces.
- No blank line stands between two rows. A line of only white space is blank.

Name a level's file, or `-` for standard input.

    $ tmp/quiet-boards count levels/garden.txt
    90180136522

    $ tmp/quiet-boards odds levels/garden.txt | head -n 7
    Fillings with no line: 90180136522

    Percent with R:
       #  25.3  21.2  25.5  25.4     #
    20.5  17.4   100  17.4  22.0  26.4
    25.8  27.7  15.2     #  25.4  24.9
    26.7     0  23.6  26.3  24.9  24.9

    $ tmp/quiet-boards deal levels/garden.txt --seed 1 --show-move
    #YYGG#
    GBRYGG
    RRG#BG
    GYGBBR
    swap row 1, column 4 down

The count and the odds cover every filling, with a move or without. Only those with a move are
dealt, so on a small level dealt boards can differ from the odds. `R...` in three colors has R in
its second cell in 27.3% of its fillings, and in every dealt board.

| Option | Of | What it does |
|-|-|-|
| `--exact` | odds | Prints numbers of fillings, and not percentages |
| `-n`, `--boards N` | deal | Deals N boards, with a blank line between them |
| `--attempts N` | deal | Tries up to N fillings for each board (1,000 by default) |
| `--seed N` | deal | Repeats a deal. Without it, the seed is printed on standard error |
| `--show-move` | deal | Prints a legal move below each board |
| `--memory MB` | all | Refuses a level whose sweep would need more (4,000 by default). Printed text is extra |

It exits with 1 if the attempts ran out, though a playable board may exist. It exits with 2 for a
bad option, or a level that's unreadable or too large, with 3 if every filling has a line (`count`
just prints 0), and with 4 if output was lost. A closed pipe, as after `| head`, ends it with 141.

## How wide a level can be

The sweep remembers one cell of each column, and goes down or across, whichever is cheaper. Each
extra open column costs about six times as much in three colors, and eight times in four. Holes and
fixed tiles make the sweep cheaper. These are for levels with every cell open:

| Level | `count`, or `deal` of 100 | `odds` | Peak memory |
|-|-|-|-|
| 6 by 8, four colors | 0.1 s | 0.1 s | 26 MB |
| 7 by 7, four colors | 0.5 s | 1.2 s | 160 MB |
| 9 by 9, three colors | 4 s | 8 s | 1 GB |
| 8 by 8, four colors | 6 s | 13 s | 1.5 GB |

Each attempt at a deal also lists the ways to fill each row, which is slow if holes have let a wide
level fit. In four colors, a ring of 12 by 12 is counted in a second, but takes 0.2 s for each
board. A 14 by 14 of small islands with no move takes a minute and a half to give up.

## How sure it is

A *filling* is a board that has the level's holes and fixed tiles, one of its colors in every other
cell, and no ready-made line. src/rules.stet defines that, src/moves.stet defines a move, and the
claims in src/main.stet tie each command to them. The proofs cover levels of any size, swept either
way.

**Proved:**
- A level that's accepted has the colors, holes, open cells and fixed tiles that its text drew, and
  it's the one that the command answers for.
- Its rows were drawn on consecutive lines, all with the same indentation. So cells are neighbors in
  the level just when they were drawn next to each other, across or down.
- The count that's printed is exactly the number of fillings.
- The numbers behind the odds are exact: each is how many fillings have that color in that cell.
  Writing them out, as grids or percentages, is only tested.
- Each filling has exactly one number below the count, and each such number gives its filling and
  never a panic.
- Each attempt takes the filling of one random number below the count, and the first that has a move
  is dealt unchanged. So dealing is as even as those numbers are, which is only tested.
- Every dealt board is a filling, and has a swap of two neighbors, neither of them fixed, that makes
  a line. The search for a move never misses one, and finds the first in reading order.
- `deal` prints each board that it deals once, with that first move if you ask, and puts nothing
  else on standard output. Different boards never print alike. If it succeeds, it has printed as
  many as you asked for.
- The dealer stays within the attempt limit. It gives up only after that many boards, none of which
  had a move. A run stops for lack of any filling only if the level has none.

**Checked at run time:** the sweep's arithmetic and indexes. The proofs say that its answers are
right, and not that it always gets to one. If a sum overflowed, the program would stop with a panic
and not print a wrong number.

**Only tested:**
- That the random numbers are even. They come from a pseudorandom generator with a 64-bit seed. The
  tests look at every bit of large ones, run a chi-squared test on small levels in three and four
  colors, and compare thousands of boards with each cell's odds on levels whose count passes 64 bits.
- That the sweep finishes without a panic, on levels up to an open 8 by 8 in four colors.
- That the memory estimate covers the sweep's real peak. test/memory.sh measures that on 41 levels,
  and is skipped on a machine without GNU time.
- Reading the file and the options, that a well-drawn level is accepted, which fault is reported for
  one that isn't, the wording of messages and the exit codes.

The count, the odds and the deals are also compared with a brute-force model on small levels.
