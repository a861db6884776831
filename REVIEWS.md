# Reviews

## 2027-01-08, at 54cf677: no bug found

### What I tried
- 3,000 random small levels in three to eight colors, with holes, fixed tiles and puts, against a
  separate brute-force model. Counts, odds, estimates, dealt boards, first moves and exit codes all
  agreed, with `--wide` and without. 1,654 chi-squared tests of the deals showed no bias.
- 400 random levels under five commands without `--put`, against the build from before that option.
  Both printed the same. I didn't compare their speed.
- Over 30 edge or malformed puts, 9,900 puts on a 100 by 100, and a rough search for the 9 by 9
  script in six colors that's hardest for `--wide`. It found none harder than the open level.
- Odd level text (CRs, a byte-order mark, UTF-16, NUL, two levels in one file, a row that spells
  `colors`), the largest option values, a full or closed output, and the README's examples.
- 200 levels, most with puts, at the least `--memory` that admits each. The peak was at most 90% of
  it. Levels from 1 by 5,000 to 1,000 by 1,000 gave no panic.

### For the owner to decide
Each of these follows from README.md or NOTES.md, so I don't count it as a bug. Worst first:

1. **Should `--wide` cope with pairs of fixed tiles as it does with puts?** This level is too large
   to sweep in the default memory:

       colors RGBYPO
       RR.GG.BB.
       RR.GG.BB.
       .........
       GG.BB.RR.
       GG.BB.RR.
       .........
       BB.RR.GG.
       BB.RR.GG.
       .........

   `deal --wide --seed 1 -n 100` gives up after 2 boards, and `odds --wide --seed 1` after 2
   samples. Adding `--put 1,1,R`, which asks for nothing new, deals all 100. `odds` has no such way
   out. The same speed without a put would change the boards that a seed deals.
2. **Should a level with no move be given up on sooner?** Take a 14 by 14 in `RGBY` whose every
   third row and column is holes. `deal` is silent for nearly two minutes, and then says that more
   attempts may help, though no 2 by 2 island can hold a line. With `--wide`, a 9 by 9 whose 81 puts
   leave no move tries its one board a million times, in 8 s, and says the same.
3. **Should "too large" promise that `--wide` can deal the level?**
   `deal levels/meadow.txt --put 3,3,R --put 3,4,R --put 3,5,R` exits with 2, and says "With --wide,
   it can be dealt without a count". But those puts make a line, for which README.md gives exit code
   3. An open 5 by 500 in four colors gets the same advice, and `--wide` then runs out of attempts.
4. **Should `--wide` say when the puts leave a cell no color?** In `RGB`, with the rows `##B##`,
   `##B##` and `.....`, put R at 3,1 and 3,2, and G at 3,4 and 3,5. Every color at 3,3 makes a line,
   but `deal --wide` exits with 1, suggests more attempts, and doesn't mention the puts.
5. **Should a scripted opening be able to rule out other moves?** With the README's four puts,
   `--show-move` named another swap than the scripted one for 35 of the seeds from 1 to 100. A
   tutorial can't take the printed move for its own.

## 2027-01-08, at 971f3d6: no bug found

### What I tried
This review looked where the one above didn't.
- Speed without `--put`, against the build from before that option. Ten commands printed the same,
  and their times differed only by noise. On three, instruction counts were within 1%.
- 250 random levels up to 60 cells long, drawn down or across, against a separate model that counts
  by rows. Counts of up to 358 bits, exact odds and percentages all agreed, including 12 ties in
  rounding. So did `<0.1` and `>99.9`, on three levels built to have known odds.
- 6,000 levels with stray white space, blank lines or cuts, against a reader written from NOTES.md.
  Both accepted the same ones, and named the same line and fault for the rest.
- Boards from neighboring seeds, and pairs of successive boards, with and without `--wide` and
  `--put`. Chi-squared tests showed no bias, and the printed seed repeated each of 120 runs. Of 7,600
  estimates, 97.6% were within the README's 1 point, and none was off by 2.
- Levels read through links, a named pipe and a slow pipe, odd file names, and dealt boards piped
  back in. Also a slow reader, a file size limit, interrupts, and about 30 ways to spell the options.
  Memory didn't grow over 300,000 boards or 500,000 samples.
- The sizes in both of the README's tables, long levels such as 5 by 200 and 4 by 600, and 84 shaped
  levels such as rings and frames. `--wide` met its table. The sweeps that I timed from the other
  table took about three times as long here, as did the older build's on the 7 by 7.

### For the owner to decide
README.md names this gap, so I don't count it as a bug. The five questions above are still open.

1. **Should `deal` suggest `--wide` when it's slow, as it does when it refuses?** Take a 9 by 9 in
   `RGBYPO` with only its 32 edge cells open. `count` takes 1.3 s, and `deal --seed 1 -n 100` takes
   68 s with no advice. With `--wide`, 100 boards take under 0.01 s. In seven colors, the same ring
   is refused at once with the advice to use `--wide`, so the easier level has the longer wait.
