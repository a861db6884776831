# Reviews

## 2027-01-08, at 54cf677: no bug found

### What I tried
- 3,000 random small levels in three to eight colors, with holes, fixed tiles and puts, against a
  separate brute-force model. Counts, odds, estimates, dealt boards, first moves and exit codes all
  agreed, with `--wide` and without. 1,654 chi-squared tests of the deals showed no bias.
- 400 random levels under five commands without `--put`, against the build from before that option.
  Both printed the same. I didn't compare their speed.
- Over 30 edge or malformed puts, 9,900 puts on a 100 by 100, and a rough search for the 9 by 9
  script in six colors that's hardest for `--wide`. It found none harder than the open level.
- Odd level text (CRs, a byte-order mark, UTF-16, NUL, two levels in one file, a row that spells
  `colors`), the largest option values, a full or closed output, and the README's examples.
- 200 levels, most with puts, at the least `--memory` that admits each. The peak was at most 90% of
  it. Levels from 1 by 5,000 to 1,000 by 1,000 gave no panic.

### For the owner to decide
Each of these follows from README.md or NOTES.md, so I don't count it as a bug. Worst first:

1. **Should `--wide` cope with pairs of fixed tiles as it does with puts?** This level is too large
   to sweep in the default memory:

       colors RGBYPO
       RR.GG.BB.
       RR.GG.BB.
       .........
       GG.BB.RR.
       GG.BB.RR.
       .........
       BB.RR.GG.
       BB.RR.GG.
       .........

   `deal --wide --seed 1 -n 100` gives up after 2 boards, and `odds --wide --seed 1` after 2
   samples. Adding `--put 1,1,R`, which asks for nothing new, deals all 100. `odds` has no such way
   out. The same speed without a put would change the boards that a seed deals.
2. **Should a level with no move be given up on sooner?** Take a 14 by 14 in `RGBY` whose every
   third row and column is holes. `deal` is silent for nearly two minutes, and then says that more
   attempts may help, though no 2 by 2 island can hold a line. With `--wide`, a 9 by 9 whose 81 puts
   leave no move tries its one board a million times, in 8 s, and says the same.
3. **Should "too large" promise that `--wide` can deal the level?**
   `deal levels/meadow.txt --put 3,3,R --put 3,4,R --put 3,5,R` exits with 2, and says "With --wide,
   it can be dealt without a count". But those puts make a line, for which README.md gives exit code
   3. An open 5 by 500 in four colors gets the same advice, and `--wide` then runs out of attempts.
4. **Should `--wide` say when the puts leave a cell no color?** In `RGB`, with the rows `##B##`,
   `##B##` and `.....`, put R at 3,1 and 3,2, and G at 3,4 and 3,5. Every color at 3,3 makes a line,
   but `deal --wide` exits with 1, suggests more attempts, and doesn't mention the puts.
5. **Should a scripted opening be able to rule out other moves?** With the README's four puts,
   `--show-move` named another swap than the scripted one for 35 of the seeds from 1 to 100. A
   tutorial can't take the printed move for its own.
