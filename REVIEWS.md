# Reviews

## 2027-01-07, after `--latest`
**No bug found.**

### What was tried
- About 3,000 generated files, of up to 12,000 cards and 33 dishes, against a separate model of the ranks, totals, counts, replaced cards and groups. They mixed quotes, line breaks in cells, CRLF, byte-order marks and moved columns. Each report also matched a run on just its used cards, in another order.
- Chances against separate reshuffles on 2 to 35 dishes, and against the normal approximation on 100,000 cards of 2 to 9 dishes.
- Odd scores, times, names and options, the edges of their ranges, 100 and 101 groups, and the lines that errors give.
- A file that's cut short, doubled, reached by a link or a pipe, or appended to by the run itself. In 1,200 runs on a file that kept being rewritten or replaced, none mixed two versions.
- Large input. A million cards with `--latest` took 4.5 s in 100 groups. Without options they took 1 s with eight dishes, 6 s with nine and 25 s with twenty. `--ranks` on 100 cards of 32,767 dishes took 1.3 s.

### For the owner to decide
Each of these follows README.md or NOTES.md, but could hurt. The first six are with `--latest T` and the header `c,A,B,T`. Only the fifth gives an error.

1. **A correction that leaves a dish blank is ignored.** After `ann,9,1,2027-01-04 10:00`, Ann takes back her score with `ann,,1,2027-01-05 10:00`. Her 9 still counts. The ticket says that the latest card stands. This is the first question in NOTES.md.
2. **Different people who give the same name become one.** Of three cards named `n/a`, sent at different times, one is used and two are counted as replaced, even with `--blank n/a`. The same goes for any shared name. Without `--latest` the file would be refused. Nothing lists whose cards were replaced.
3. **One person who retypes their address counts twice.** `ann@x.org` and a later `Ann@x.org` are both used. So are two spellings of "José" that look the same, with the accent stored in different ways.
4. **A file that's cut off can undo a correction.** After `ann,9,1,2027-01-04 10:00`, a last row that's cut to `ann,1,9` has a blank time, so the old card replaces it. Likewise with `--by`, a last cell that's cut from `North` to `Nor` makes a new group, and lowers every group's share. Neither is among README.md's "three kinds of damage".
5. **Sending the same card twice in a minute refuses the file,** if times have no seconds and there's no later card. It has to be deleted by hand, though either card would give the same answer. This is the second question in NOTES.md.
6. **When the clocks go back, the earlier card can win.** A card at 01:50 replaces one sent twenty minutes later, at 01:10.
7. **On a small tasting, luck can pass more often than the threshold says.** Say eight people each give one of three dishes a 5, at random, and the others a 4. Over all the outcomes, 8.5% of reports find some pair's lead clear at a threshold of 5%. Only 0.05% name a favorite.
8. **Some wrong files are accepted in silence.** README.md's three kinds of damage are, as it says. Without `--dish`, a column of numbers such as Age is ranked as a dish. And the output of `--ranks`, read back as cards, gives the table upside down.

## 2027-01-07, a second look
**No bug found.** This one looked where the review above didn't.

### What was tried
- 20,000 generated files, many with damaged bytes, read both in pieces and in order. Their output, errors and exit codes all matched. A third had their odd rows at the end of a 256 KB piece.
- Reports on 2 to 100 dishes, built with and without AVX-512, and set to use 1 to 64 cores. They were all the same.
- Input from a terminal, a socket, a non-blocking pipe and a partly read file. Output to a full disk, a closed stream and a stalled reader. Signals during a run, and options' values that have commas, start with a dash or aren't UTF-8.
- 46,150 names made of formula signs, quotes and control characters, read back from `--ranks`.
- Chances over 1,000 neighboring seeds, against the exact chance on two dishes. They had the right mean and scatter, and no seed's followed the last one's.
- Input that might be slow: an unclosed quote or CR endings in a million rows, a 100 MB name, 16,000 columns, and 100 groups of 100 dishes. None took over 5 s. A billion reshuffles of 40 cards took 9 s, and 30 million cards of two dishes 12 s.

### For the owner to decide
Each of these follows README.md or NOTES.md, but could hurt, and none gives a warning.

1. **A dish that everyone puts first can lose its lead when one person dislikes the runner-up.** Twelve people score eight dishes `5,4,3,3,3,3,3,3`, and A is the clear favorite, with a chance of 0.0100. One of them lowers B from 4 to 1. A is still first on every card, and its lead grows from 12 to 18, but its chance is now 0.2690, and the report says "No clear favorite" and "Too close to call: A, B". With twenty dishes and fifty people, that same lower score *makes B a favorite*: "Clear favorite: A" becomes "Clear favorites: A, B". This is just what the formula for a pair's chance gives, since one wide gap adds more to the scatter than to the lead. But the ticket that chose the formula also says "Everyone agreed, so the first dish is the favorite", and README.md warns only of leads that swing both ways, and of very small tastings.
2. **Leaving out `--customer` can count a customer twice.** With the header `Id,Email,A,B,T` and `--dish A --dish B --latest T`, the ids are taken as the customers. Two cards from one address are both used, and the only sign is "0 excluded as replaced".
3. **A spreadsheet's row of totals counts as a customer.** A last row of `Average,1.33,2.67` is a used card, and gives the leading dish one more vote.
4. **Two stray quotes in an ignored column hide the cards between them.** If one comment is `"great` and one three rows down is `pizza was 12"`, that's sound CSV with one long cell. Those three cards are neither used nor counted as excluded. It takes a file that was written by hand, or by a tool that doesn't escape quotes.
