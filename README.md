# Quiet Starting Boards

A level of a tile-matching puzzle should open with no three of one color already in a line, and
with at least one move to make. You draw the level's shape, its holes and its fixed tiles, and this
command deals such starting boards, each as likely as any other. It can also count the ways to fill
the level, and give the odds of each color in each cell.

## Dealing a board

Build the command, and deal a board for one of the sample levels:

    $ stet build -o tmp/quiet-boards

    $ tmp/quiet-boards deal levels/garden.txt --seed 1 --show-move
    #YYGG#
    GBRYGG
    RRG#BG
    GYGBBR
    swap row 1, column 4 down

Leave out `--seed` to get a different board each time, and add `-n 10` to deal ten. If a level is
refused as too large, or is slow to deal, try adding `--wide` (see "Full-size levels").

This page uses a few words in an exact way:
- A **line** is three tiles of one color side by side in a row or a column. Fixed tiles count in a
  line, diagonals don't, and a hole interrupts one.
- A **filling** is a board that has the level's holes and fixed tiles, one of its colors in every
  other cell, and no line.
- A **move** is a swap of two neighboring tiles that makes a line. Fixed tiles can't be swapped. A
  filling that has a move is **playable**, and only playable boards are dealt.
- An **attempt** draws one board at random, and throws it away whole if it won't do. The command
  makes attempts until one succeeds or it reaches its limit. The help and the code also call an
  attempt a *try*, which means the same.
- The **sweep** is how the command counts fillings. It passes over the level one row at a time, and
  remembers only the latest cells. Every command starts with a sweep unless you give `--wide`.

## Drawing a level

A level is a text file. Its first line names three to eight colors, each a letter or a digit, and
its rows follow. A `.` is an open cell, a `#` is a hole, and a color is a fixed tile. This is
levels/garden.txt:

    colors RGBY
    #....#
    ..R...
    ...#..
    .Y....

Draw every hole as `#`, and never as empty space. A level is refused unless it keeps these rules:
- Every row has the same length.
- Every row has the same indentation, character for character, so a tab doesn't match any spaces.
- No blank line stands between two rows. A line of only white space is blank.

To read a level from standard input, give `-` in place of the file's name.

## Counting fillings, and each cell's odds

`count` prints how many fillings a level has. `odds` prints a grid for each color, with the
percentage of the fillings that have that color in each cell.

    $ tmp/quiet-boards count levels/garden.txt
    90180136522

    $ tmp/quiet-boards odds levels/garden.txt | head -n 7
    Fillings with no line: 90180136522

    Percent with R:
       #  25.3  21.2  25.5  25.4     #
    20.5  17.4   100  17.4  22.0  26.4
    25.8  27.7  15.2     #  25.4  24.9
    26.7     0  23.6  26.3  24.9  24.9

The count and the odds cover every filling, whether or not it has a move. So on a small level, the
boards that are dealt can differ from the odds. For example, the one-row level `R...` in three
colors has R in its second cell in 27.3% of its fillings, but in every playable one.

## Options

| Option | Command | What it does |
|-|-|-|
| `-n`, `--boards N` | deal | Deals N boards, with a blank line between them |
| `--show-move` | deal | Prints a move below each board: the first one in reading order, with rows and columns counted from 1 |
| `--put ROW,COLUMN,COLOR` | deal | Starts every board with that color in that cell. Give it once for each cell |
| `--seed N` | deal, odds `--wide` | Repeats a run. Without it, the seed is printed on standard error |
| `--attempts N` | deal, odds `--wide` | Allows N attempts for each board or sampled filling (1,000 by default, or 1,000,000 with `--wide`) |
| `--wide` | deal, odds | Skips the sweep, so that a level can have any width. The odds are then estimates |
| `--samples N` | odds `--wide` | Estimates the odds from N fillings (10,000 by default) |
| `--exact` | odds | Prints numbers of fillings in place of percentages. It can't be used with `--wide` |
| `--memory MB` | all | Refuses a level whose sweep would need more (4,000 by default). Printed text is extra. It has no effect with `--wide` |

## Exit codes

| Code | Meaning |
|-|-|
| 0 | The command did what you asked. |
| 1 | The attempts ran out. A playable board may still exist. |
| 2 | An option is wrong, or the level is unreadable, badly drawn or too large. |
| 3 | The level has no filling, or none with your `--put` tiles. `count` prints 0 instead. |
| 4 | Some output couldn't be written, even if it was only the help. |
| 141 | The output went to a pipe that was closed, as `head` may do. |

If the fixed and put tiles make a line by themselves, `odds` and `deal` exit with 3 however large
the level is. With `--wide`, that's the only cause of a 3. Any other level with no filling runs out
of attempts, and exits with 1.

## Full-size levels

The sweep needs too much memory for a wide level, such as levels/meadow.txt, which is 9 by 9 in six
colors. `--wide` deals without it. Its boards are exactly as fair, though a seed gives different
ones. You give up the count, and the odds are estimated from a sample of fillings. Leave `--wide`
out for a long, narrow level, which the sweep handles easily and `--wide` may not.

    $ tmp/quiet-boards deal levels/meadow.txt --wide --seed 1 --show-move
    ##ROYGG##
    #GOPGBOG#
    GGOGBGPBP
    OBGRBRGRG
    RBGB#OYPO
    BRYBOBGPR
    RBBGBOBOP
    #YBBPRGR#
    ##PRYOG##
    swap row 1, column 3 right

    $ tmp/quiet-boards odds levels/meadow.txt --wide --seed 1 | head -n 7
    Estimated from a sample of 10000

    Percent with R:
        #      #  ~16.5  ~16.6  ~16.4  ~16.3  ~17.2      #      #
        #  ~17.1  ~16.8  ~15.2  ~16.8  ~15.1  ~16.9  ~16.6      #
    ~17.2  ~17.2  ~17.0  ~12.1  ~17.6  ~13.0  ~16.2  ~16.4  ~16.6
    ~17.0  ~14.1  ~15.1    100   ~0.0    100  ~14.8  ~14.9  ~17.6

With `--wide`, an attempt gives every open cell a random color. If that makes a line, the whole
board is thrown away, and `deal` also throws away a board that has no move. Nothing is mended, so no
board is favored. A cell skips any color that would make a line with two fixed or put tiles, so even
a 9 by 9 in six colors that's full of such pairs takes few attempts.

A `~` marks every estimate. `~0.0` doesn't mean impossible, and `~100.0` doesn't mean certain. With
the default sample, at least 19 figures in 20 are within 1 percentage point of the true odds, before
rounding. With N samples the margin is 100/√N points, so a million samples bring it down to 0.1. A
grid has many figures, so expect a few to miss the margin, though hardly ever by more than as much
again.

## Scripting an opening

`--put 3,4,R` starts every board with R in row 3, column 4, counting from 1. Unlike a fixed tile, a
put tile can be swapped. The other cells are dealt as usual, evenly among the playable boards that
have the put tiles. This example leaves three greens one swap from a line:

    $ tmp/quiet-boards deal levels/meadow.txt --wide --seed 3 --show-move \
        --put 1,3,G --put 1,4,G --put 1,5,Y --put 1,6,G
    ##GGYGP##
    #PPOPYBG#
    RBRGYPRGB
    PPYRORBRO
    PBOO#YYBO
    RBGBGBORY
    BRBYBPBBY
    #RYGGPGB#
    ##PYGGP##
    swap row 1, column 5 right

**The move that's shown may not be the one you scripted.** `--show-move` gives the first move in
reading order, and the other tiles can offer an earlier one.

A put is refused, with exit code 2, if:
- it's malformed, it's outside the level, or its color isn't one of the level's,
- it's on a hole, or on a fixed tile of another color, or
- another put gives the same cell a different color.

Repeating a put is harmless. So is putting a fixed tile's own color on it, and that tile stays
fixed. If the puts make a line, nothing is dealt and the exit code is 3. The same goes for puts that
force a line, as by leaving some cell no color, except that with `--wide` those run out of attempts.

## Limits

### Without `--wide`

The sweep's cost depends mostly on the level's width. It goes down the level or across it, whichever
is cheaper. Each extra open column multiplies the cost by about twice the number of colors, so by
six in three colors and by sixteen in eight. Holes and fixed tiles make it cheaper. These figures
are for levels with every cell open:

| Level | `count`, or `deal` of 100 | `odds` | Peak memory |
|-|-|-|-|
| 6 by 8, four colors | 0.1 s | 0.1 s | 26 MB |
| 7 by 7, four colors | 0.5 s | 1.2 s | 160 MB |
| 9 by 9, three colors | 4 s | 8 s | 1 GB |
| 8 by 8, four colors | 6 s | 13 s | 1.5 GB |

The default memory is enough for every command on an open 7 by 7 in five colors, and on an open
6 by 6 in six to eight.

Holes can let a much wider level fit, but dealing it may then be slow, because each attempt lists
the ways to fill each row. In four colors, a ring of 12 by 12 is counted in a second, but takes
0.2 s for each board. A 14 by 14 of small islands with no move takes a minute and a half to give up.

**`deal` warns you of slow attempts** before it starts. It prints one line on standard error that
suggests `--wide`, and then goes on. This is how it decides:
1. For each row, raise the number of colors to the power of the row's open cells. Cells with put
   tiles don't count as open.
2. Add up those numbers, and multiply the sum by the length of a row.
3. Warn if the result is ten million or more.

If the sweep goes across the level, it uses the columns in place of the rows. A 9 by 9 ring in six
colors comes to 181 million, the 14 by 14 of islands to 147 million, and an open 8 by 8 in four
colors to 4 million.

### With `--wide`

`--wide` stops being practical when nearly every attempt has a line. That depends on a level's area
and not on its width, and holes help. These are the sides of the largest open squares that it
handles well:

| Colors | 3 | 4 | 5 | 6 | 7 | 8 |
|-|-|-|-|-|-|-|
| 100 boards in under 10 s | 9 | 11 | 14 | 16 | 18 | 21 |
| The odds in about 10 s or less | 7 | 9 | 11 | 13 | 15 | 16 |

Dealing gets much harder just past those sizes. The next larger square needs from 3 to over 20 times
as many attempts, with the steepest rise in three colors, so the default attempts often run out.

In five colors, an open 12 by 12 takes 0.2 s for 100 boards, and an open 9 by 9 takes 0.4 s for its
odds. Each needs a few megabytes at most. A level with no move uses up all of its attempts, which
takes about 20 s for a 12 by 12 of small islands.

## What's proved, and what's only tested

The compiler proves the first list for levels of any size. Where you give `--put`, "filling" means
one that has your put tiles.

### Proved

**Your level is read as you drew it.** If it's accepted, the command answers for exactly the colors,
holes, open cells and fixed tiles in your text. Two cells are neighbors just when you drew them next
to each other, across or down.

**Every dealt board is playable.** It has your holes and fixed tiles, no line, and a move. No
filling that has a move is ever thrown away, and `--show-move` gives the first move in reading
order.

**Every dealt board has your put tiles,** and a put tile in an open cell can be part of a move. The
check on puts refuses those that are outside the level, aren't in its colors, or would change a
hole, a fixed tile or another put. It refuses no others, and after a refusal no board is printed.

**Dealing favors no playable board,** so long as the random numbers are even and independent. The
first playable board that an attempt gives is dealt unchanged.
- Without `--wide`, every filling has one number of its own, and an attempt draws one of those
  numbers.
- With `--wide`, an attempt draws each open cell's color separately, from a list that's settled
  beforehand. The list has no color twice, and has every color that a filling could have there. An
  attempt is abandoned only when its tiles can't be part of any filling.

**`--wide` wastes no attempt on a color that two fixed or put tiles rule out,** unless they rule out
every color for that cell. If they rule out nothing anywhere, every open cell draws from all of the
colors.

**`deal` prints what it dealt.** Each board is printed once, with its move if you asked, and nothing
else goes to standard output. Different boards never look alike. A run that succeeds has printed as
many boards as you asked for.

**The count and the numbers behind the odds are exact.** `count` prints the number of fillings.
`odds` works from exactly how many fillings have each color in each cell. With `--wide`, it works
from exactly how many of the sample do. The sample has as many fillings as you asked for, and leaves
out none that an attempt gave.

**It keeps to the attempt limit, and doesn't give up early.** `deal` gives up only after that many
attempts in a row gave no playable board, and a sample only after that many gave no filling.

**It stops for lack of a filling only when there's none.** If the fixed tiles and the accepted puts
make a line, `odds` and `deal` always stop for that reason, and print nothing on standard output.
With `--wide`, that's the only time they do.

**The warning of slow attempts comes in time.** When `deal` starts its attempts, it has warned once
if it judged the level to be slow, and otherwise it hasn't. That it judges by the rule above is only
tested.

### Checked as it runs

The proofs say that the sweep's answers are right, and not that it always reaches one. Its
arithmetic and indexes are checked on every run. If a sum overflowed, the program would crash rather
than print a wrong number.

### Only tested

- **How the odds are printed:** working out the percentages, and putting each figure in the right
  cell of the right color's grid. The code that writes one estimate is proved to give an open cell a
  `~` and a fixed tile its `0` or `100`, but not to be handed the right cell.
- **That good input gets an answer.** No proof says that a well-drawn level is accepted, or that a
  run with good puts isn't refused for another reason, such as the level's size. The sweep is tested
  to finish on levels up to an open 8 by 8 in four colors.
- **That the random numbers are even and independent.** They come from a pseudorandom generator with
  a 64-bit seed. The tests look at every bit of large numbers, and check that small levels' boards
  come up equally often. They also compare thousands of boards with each cell's odds, with `--wide`
  and without, on levels whose count passes 64 bits.
- **That `--wide` is quick.** It takes under 5 seconds and 100 MB for 100 boards of an open 12 by 12
  in five to eight colors or a 10 by 10 in four, and for the odds of a 9 by 9 in five. Within the
  default attempts, it deals a 9 by 9 in six colors with 12 to 54 put tiles, and both deals and
  samples one with 36 fixed tiles in pairs.
- **That the sweep stays within `--memory`,** which is measured on 42 levels.
- **Reading the file and the options,** including each `--put`, and that a seed repeats a run.
- **The messages and the exit codes,** including which fault is reported for a badly drawn level,
  and whether fixed or put tiles are blamed for a line.

The count, the odds, the estimates and the deals are also compared with a slow, simple model that
lists every filling of a small level.

## Changing the program

`stet prove --thorough` checks the proofs, and `stet test --thorough --scripts` runs all the tests.
NOTES.md has the rules to keep.

| Where | What's there |
|-|-|
| src/main.stet | The commands, and the claims that tie each one to the rules |
| src/rules.stet, src/moves.stet | What a line, a filling and a move are |
| src/commands/ | Tests of whole commands, with a file for each subject |
| src/model.tests | The slow model, which shares no code with the program |
| test/ | Scripts that run the built command. wide.sh and memory.sh are skipped without GNU time |
