# Reviews

## 2027-01-07, after `--latest`
**No bug found.**

### What was tried
- About 3,000 generated files, of up to 12,000 cards and 33 dishes, against a separate model of the ranks, totals, counts, replaced cards and groups. They mixed quotes, line breaks in cells, CRLF, byte-order marks and moved columns. Each report also matched a run on just its used cards, in another order.
- Chances against separate reshuffles on 2 to 35 dishes, and against the normal approximation on 100,000 cards of 2 to 9 dishes.
- Odd scores, times, names and options, the edges of their ranges, 100 and 101 groups, and the lines that errors give.
- A file that's cut short, doubled, reached by a link or a pipe, or appended to by the run itself. In 1,200 runs on a file that kept being rewritten or replaced, none mixed two versions.
- Large input. A million cards with `--latest` took 4.5 s in 100 groups. Without options they took 1 s with eight dishes, 6 s with nine and 25 s with twenty. `--ranks` on 100 cards of 32,767 dishes took 1.3 s.

### For the owner to decide
Each of these follows README.md or NOTES.md, but could hurt. The first six are with `--latest T` and the header `c,A,B,T`. Only the fifth gives an error.

1. **A correction that leaves a dish blank is ignored.** After `ann,9,1,2027-01-04 10:00`, Ann takes back her score with `ann,,1,2027-01-05 10:00`. Her 9 still counts. The ticket says that the latest card stands. This is the first question in NOTES.md.
2. **Different people who give the same name become one.** Of three cards named `n/a`, sent at different times, one is used and two are counted as replaced, even with `--blank n/a`. The same goes for any shared name. Without `--latest` the file would be refused. Nothing lists whose cards were replaced.
3. **One person who retypes their address counts twice.** `ann@x.org` and a later `Ann@x.org` are both used. So are two spellings of "José" that look the same, with the accent stored in different ways.
4. **A file that's cut off can undo a correction.** After `ann,9,1,2027-01-04 10:00`, a last row that's cut to `ann,1,9` has a blank time, so the old card replaces it. Likewise with `--by`, a last cell that's cut from `North` to `Nor` makes a new group, and lowers every group's share. Neither is among README.md's "three kinds of damage".
5. **Sending the same card twice in a minute refuses the file,** if times have no seconds and there's no later card. It has to be deleted by hand, though either card would give the same answer. This is the second question in NOTES.md.
6. **When the clocks go back, the earlier card can win.** A card at 01:50 replaces one sent twenty minutes later, at 01:10.
7. **On a small tasting, luck can pass more often than the threshold says.** Say eight people each give one of three dishes a 5, at random, and the others a 4. Over all the outcomes, 8.5% of reports find some pair's lead clear at a threshold of 5%. Only 0.05% name a favorite.
8. **Some wrong files are accepted in silence.** README.md's three kinds of damage are, as it says. Without `--dish`, a column of numbers such as Age is ranked as a dish. And the output of `--ranks`, read back as cards, gives the table upside down.
