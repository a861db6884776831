# Quiet Starting Boards

A tile-matching level has to open with no three of one color in a line. Given a narrow level with
holes and fixed tiles, this command counts the ways to fill it so, reports each cell's color odds,
and deals boards evenly from those that also offer a move. With `--wide` it deals full-size levels
just as evenly, and estimates their odds.

## Running it

`stet build -o tmp/quiet-boards` builds it. A level names three to eight colors, each a letter or a
digit, and then has its rows. A `.` is an open cell, a `#` is a hole, and a color is a fixed tile.
This is levels/garden.txt:

    colors RGBY
    #....#
    ..R...
    ...#..
    .Y....

Draw every hole as `#`, and never as empty space. A level is refused if it breaks either rule:
- Every row has the same indentation as the first row, character for character, so a tab isn't the
  same as any spaces.
- No blank line stands between two rows. A line of only white space is blank.

Name a level's file, or `-` for standard input.

    $ tmp/quiet-boards count levels/garden.txt
    90180136522

    $ tmp/quiet-boards odds levels/garden.txt | head -n 7
    Fillings with no line: 90180136522

    Percent with R:
       #  25.3  21.2  25.5  25.4     #
    20.5  17.4   100  17.4  22.0  26.4
    25.8  27.7  15.2     #  25.4  24.9
    26.7     0  23.6  26.3  24.9  24.9

    $ tmp/quiet-boards deal levels/garden.txt --seed 1 --show-move
    #YYGG#
    GBRYGG
    RRG#BG
    GYGBBR
    swap row 1, column 4 down

The count and the odds cover every filling, with a move or without. Only those with a move are
dealt, so on a small level dealt boards can differ from the odds. `R...` in three colors has R in
its second cell in 27.3% of its fillings, and in every dealt board.

| Option | Of | What it does |
|-|-|-|
| `--exact` | odds | Prints numbers of fillings, and not percentages |
| `-n`, `--boards N` | deal | Deals N boards, with a blank line between them |
| `--wide` | odds, deal | Works without a count, at any width. The odds are then estimates, so not `--exact` |
| `--samples N` | odds `--wide` | Estimates from N fillings (10,000 by default) |
| `--attempts N` | deal, odds `--wide` | Allows N tries for each board or filling (1,000 by default, or 1,000,000 with `--wide`) |
| `--seed N` | deal, odds `--wide` | Repeats a run. Without it, the seed is printed on standard error |
| `--show-move` | deal | Prints the first legal move below each board |
| `--put ROW,COLUMN,COLOR` | deal | Starts every board with that color in that cell. Give it once for each cell |
| `--memory MB` | all | Refuses a level whose sweep would need more (4,000 by default). Printed text is extra. It has no effect with `--wide` |

It exits with 1 if the attempts ran out, though a playable board may exist. It exits with 2 for a
bad option, or a level that's unreadable or too large, with 3 if every filling has a line (`count`
just prints 0), and with 4 if output was lost, even the help. A closed pipe, as after `| head`, ends
it with 141. If the fixed and put tiles alone make a line, `odds` and `deal` exit with 3 at any
size. With `--wide`, 3 means just that, and any other level with no filling runs out of attempts.

## Scripting an opening

`--put 3,4,R` starts every board with R in row 3, column 4, counting from 1 as `--show-move` does.
Unlike a fixed tile, a put tile can be swapped. The rest is dealt as usual, evenly among the
playable boards that have the put tiles. This leaves three greens one swap from a line:

    $ tmp/quiet-boards deal levels/meadow.txt --wide --seed 3 --show-move \
        --put 1,3,G --put 1,4,G --put 1,5,Y --put 1,6,G
    ##GGYGP##
    #PPOPYBG#
    RBRGYPRGB
    PPYRORBRO
    PBOO#YYBO
    RBGBGBORY
    BRBYBPBBY
    #RYGGPGB#
    ##PYGGP##
    swap row 1, column 5 right

**The move that's shown may not be the one you scripted.** `--show-move` gives the first legal move
in reading order, and the other tiles can offer an earlier one.

A put is refused with exit code 2 if it's malformed, outside the level, or of a color that the level
doesn't name, if another gives its cell a different color, or if it's on a hole or on a fixed tile
of another color. Repeating a put is harmless, and so is putting a fixed tile's own color on it,
which leaves it fixed. Puts that make a line deal nothing, and exit with 3. So do puts that force
one, such as by leaving a cell no color, though with `--wide` those run out of attempts.

## Full-size levels

Try `--wide` when `odds` or `deal` refuses a level as too large, or is too slow. Its boards are
exactly as fair, though a seed gives different ones. You give up the count and the exact odds. Do
without it for a long, narrow level, which the sweep handles easily and `--wide` may not.
levels/meadow.txt is 9 by 9, in six colors:

    $ tmp/quiet-boards deal levels/meadow.txt --wide --seed 1 --show-move
    ##ROYGG##
    #GOPGBOG#
    GGOGBGPBP
    OBGRBRGRG
    RBGB#OYPO
    BRYBOBGPR
    RBBGBOBOP
    #YBBPRGR#
    ##PRYOG##
    swap row 1, column 3 right

    $ tmp/quiet-boards odds levels/meadow.txt --wide --seed 1 | head -n 7
    Estimated from a sample of 10000

    Percent with R:
        #      #  ~16.5  ~16.6  ~16.4  ~16.3  ~17.2      #      #
        #  ~17.1  ~16.8  ~15.2  ~16.8  ~15.1  ~16.9  ~16.6      #
    ~17.2  ~17.2  ~17.0  ~12.1  ~17.6  ~13.0  ~16.2  ~16.4  ~16.6
    ~17.0  ~14.1  ~15.1    100   ~0.0    100  ~14.8  ~14.9  ~17.6

**One try** gives every open cell one of the colors, each as likely as the others. If that makes a
line, the whole board is thrown away, and `deal` also throws away one with no move. Nothing is
mended, so no board is favored. A cell's colors leave out any that would make a line with two fixed
or put tiles, so even a 9 by 9 in six colors that's full of such pairs takes few tries.

**It stops being practical** when nearly every try has a line, which depends on a level's area and
not its width. These are the largest open squares that it handles well:

| Colors | 3 | 4 | 5 | 6 | 7 | 8 |
|-|-|-|-|-|-|-|
| Side, for 100 boards in under 10 s | 9 | 11 | 14 | 16 | 18 | 21 |
| Side, for the odds in about 10 s or less | 7 | 9 | 11 | 13 | 15 | 16 |

One more cell on a side than the first row gives takes from 3 to over 20 times the tries, the most
in three colors, and the default attempts then often run out. Holes help. An open 12 by 12 in five
colors takes 0.2 s for 100 boards, and an open 9 by 9 takes 0.4 s for its odds, each in a few
megabytes at most. A level with no move uses up all of its tries, which takes about 20 s for a
12 by 12 of small islands.

**An estimate is likely to be off** by less than 100/√N percentage points with N samples, before
rounding: at least 19 figures in 20 are that close. That's 1 point by default, and 0.1 for a million
samples. A grid has many figures, so expect a few to be further off, though hardly ever by over
twice as much. A `~` marks every estimate. `~0.0` doesn't mean impossible, and `~100.0` doesn't mean
certain.

## How wide a level can be without `--wide`

The sweep remembers one cell of each column, and goes down or across, whichever is cheaper. Each
extra open column costs about six times as much in three colors, eight times in four, and so on up
to sixteen in eight. Holes and fixed tiles make the sweep cheaper. These are for levels with every
cell open:

| Level | `count`, or `deal` of 100 | `odds` | Peak memory |
|-|-|-|-|
| 6 by 8, four colors | 0.1 s | 0.1 s | 26 MB |
| 7 by 7, four colors | 0.5 s | 1.2 s | 160 MB |
| 9 by 9, three colors | 4 s | 8 s | 1 GB |
| 8 by 8, four colors | 6 s | 13 s | 1.5 GB |

The default memory allows every command an open 7 by 7 in five colors, and a 6 by 6 in six to eight.

Each attempt at a deal also lists the ways to fill each row, which is slow if holes have let a wide
level fit. In four colors, a ring of 12 by 12 is counted in a second, but takes 0.2 s for each
board. A 14 by 14 of small islands with no move takes a minute and a half to give up.

**`deal` warns you of that** before it starts, in one line on standard error that suggests `--wide`,
and then goes on. The rule is: add up each row's colorings, which are the number of colors to the
power of its open cells, and multiply by the length of a row. It warns at ten million or more. Put
tiles don't count as open, and if the sweep goes across, read columns for rows. So a 9 by 9 ring in
six colors comes to 181 million, those islands to 147 million, and an open 8 by 8 in four colors to
4 million.

## How sure it is

A *filling* is a board that has the level's holes and fixed tiles, one of its colors in every other
cell, and no ready-made line. src/rules.stet defines that, src/moves.stet defines a move, and the
claims in src/main.stet tie each command to them. With `--put`, only a board that has the put tiles
counts as a filling. The proofs cover levels of any size, swept either way.

**Proved:**
- A level that's accepted has the colors, holes, open cells and fixed tiles that its text drew, and
  it's the one that the command answers for. Its cells are neighbors just when they were drawn next
  to each other, across or down.
- The count that's printed is exactly the number of fillings.
- Without `--wide`, the number behind each of the odds is exactly how many fillings have that color
  in that cell. With `--wide`, it's how many of the sample do. The sample has as many fillings as
  you asked for, and skips none that a try gave.
- Every dealt board is a filling, and has a move: a swap of two neighbors, neither of them fixed,
  that makes a line. The search for a move never misses one, and finds the first in reading order.
- Every dealt board has each put tile where you asked for it, and a move may swap a put tile that's
  in an open cell.
- The check on puts refuses just those that are outside the level, aren't of its colors, or would
  change a hole, a fixed tile or another put. No board is then printed.
- Dealing favors no playable board, so long as the random numbers are even and independent. The
  first filling that turns up with a move is dealt unchanged, and each try is fair:
  - Without `--wide`, it draws one number below the count. Each filling has exactly one such number,
    and each number gives its filling without a panic.
  - With `--wide`, it draws one number for each open cell, to pick its color. It's dropped only if
    no filling has the tiles drawn so far. It picks from the palette, or from a list that's made
    beforehand, which has each color that a filling could have there, and none twice.
- No try with `--wide` gives a cell a color that would make a line with two fixed or put tiles,
  unless every color would. On a level where no color would, tries pick from the palette.
- `deal` prints each board that it deals once, with its first move if you ask, and nothing else on
  standard output. Different boards never print alike. If it succeeds, it has printed as many as you
  asked for.
- `deal` stays within the attempt limit, and gives up only after that many tries in a row gave no
  playable board. A sample gives up only after that many in a row gave no filling.
- A run stops for lack of any filling only if there's none. `odds` and `deal` always do so, and
  print nothing on standard output, if the fixed and allowed put tiles make a line. With `--wide`,
  that's the only time. Which tiles the message blames is only tested.
- Without `--wide`, `deal` has warned once before its first attempt if it finds the level slow to
  deal, and otherwise hasn't. That it works that out by the rule above is only tested.

**Checked at run time:** the sweep's arithmetic and indexes. The proofs say that its answers are
right, and not that it always gets to one. If a sum overflowed, the program would stop with a panic
and not print a wrong number.

**Only tested:**
- What `odds` prints from its proved numbers: working out the percentages, and putting each figure
  in the right cell of the right color's grid. The code that writes one estimate is proved to give
  an open cell a `~`, and a fixed tile its `0` or `100`, but not to be handed the right cell.
- That good input gets an answer. No proof says that a well-drawn level is accepted, or that a run
  with good puts isn't refused for another reason, such as the level's size.
- That the random numbers are even and independent. They come from a pseudorandom generator with a
  64-bit seed. The tests look at every bit of large ones, run a chi-squared test on small levels,
  and compare thousands of boards with each cell's odds on levels whose count passes 64 bits, with
  `--wide` and without.
- That `--wide` takes under 5 seconds and 100 MB for 100 boards of an open 12 by 12 in five to eight
  colors or a 10 by 10 in four, and for the odds of a 9 by 9 in five. test/wide.sh needs GNU time.
- That `--wide` deals a 9 by 9 in six colors within the default attempts, with 12 to 54 put tiles,
  and deals and samples one with 36 fixed tiles in pairs.
- That the sweep finishes without a panic, on levels up to an open 8 by 8 in four colors.
- That the memory estimate covers the sweep's real peak. test/memory.sh measures that on 42 levels,
  and is skipped on a machine without GNU time.
- Reading the file and the options, including each `--put`. Also that a seed repeats a run, which
  fault is reported for a badly drawn level, the wording of messages and the exit codes.

The count, the odds, the estimates and the deals are also compared with a brute-force model on small levels.
