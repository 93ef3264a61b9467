# Notes

## Open questions
None.

## Rules that must always hold
1. My ranks follow my scores, and each rank ends up beside the dish that earned it.
2. Dishes that I tied share exactly their average rank, so my card weighs the same as anyone else's.
3. Raising all of my scores equally changes nothing.
4. An incomplete card never sways the result, and every card is counted as either used or excluded.
5. A reshuffle is fair: it keeps each card's ranks on that card, and every order is as likely as any other.
6. A dish is named a favorite only when, against every dish that isn't one, that pair's own chance passes the threshold that I chose.
7. The same cards and options give the same verdict, however the rows and columns are sorted.
8. An answer comes from one version of the file, and never from a mix of two.
9. Two dishes share a "Too close to call" line exactly when their pair's chance doesn't pass.
10. Both of a pair's adjusted gaps come from every used card, once, and from no excluded card.
11. My ranks and my report on all cards are just what I'd get by keeping only the customers and the chosen dishes, emptying the `--blank` cells, customers' names included, and deleting the replaced cards by hand. Only the count of replaced cards is added.
12. Every card is in exactly one group, and a group's report is just what its remaining cards alone would give at the shared threshold, with a count of the replaced cards that name it.
13. The shares of the groups that are judged never add up to more than my threshold.
14. No customer counts twice.
15. With up to 40 dishes and the default options, a lead that 30 cards show and none opposes is clear, however uneven it is.

## Other rules
- The input is UTF-8, separated by commas, and its first row is always the header. Spaces around a cell's text are ignored, and names are otherwise compared exactly. A space outside a cell's quotes, as in `a, "b"`, refuses the file.
- Headings, `--blank` texts and groups' names are compared exactly, without the spaces around them.
- A column that's named by an option has to match exactly one heading, and can't be taken twice, even as the default for customers. Otherwise the run ends with 2, no output and an error that names it, whatever else is wrong with the menu. A file with no header at all ends it with 1.
- If `--customer`, `--by` or `--latest` is given twice, the last one counts, as with `--seed`.
- An ignored column may say anything, but it still has to be UTF-8 and sound CSV.
- `--blank` applies only to the cards' customers and dishes, so a group or a heading may be "n/a", and a time may not. A text that's a valid score is a bad option.
- An error gives the line and the column in the file as it was sent. Blank lines and line breaks inside quotes count. A file that isn't UTF-8 ends the run with 1 and gives the first line that isn't, whatever else is wrong with it.
- Without `--latest`, two complete cards under one name refuse the file, even in different groups. "José" and "josé" are two customers, and cards with no name are all counted.
- With `--latest`, a complete card is replaced if a complete card anywhere in the file has the same name and a later time. If a customer's two latest complete cards have the same time, or both have none, the file is refused, even if the cards are alike. Cards that tie are no mistake if a later one replaces them all.
- A time has a year from 0000 to 9999, and no zone, so times are compared as they're written. 24:00 and a 60th second don't exist.
- Every card's scores and time are checked, even if it's replaced, incomplete or has no name. A row that isn't a card may have any time.
- A menu has at least 2 dishes, with different names that aren't blank. A report takes at most 100, and `--ranks` 32,767, which is what a doubled rank's 16 bits can hold. A longer menu ends the run with 1, no output and an error that gives the limit, whatever its cards are. Only the dishes count toward these rules, so a single `--dish` ends the run with 1 too.
- A score is an exact decimal, which may be negative. It has at most 9 decimal places, and is within about 9.2 billion of 0. Anything else that `--blank` doesn't name, such as "n/a", refuses the whole file with its line number.
- A short row's missing cells are blank. A row that's longer than the header refuses the file, since its cells may have slipped into the wrong columns. It's let off only if its customer, its dishes and its extra cells are all blank.
- A row whose customer and dishes are all blank, or are emptied by `--blank`, isn't a card. It isn't counted, and makes no group.
- A customer's incomplete card is excluded and counted even if they also sent a complete one.
- A card that ties every dish is complete, and is used.
- With no complete card at all there's no output, and the error gives the counts that a "Cards:" line would.
- A pair's scatter is the sum, over the used cards, of the squared difference between its two dishes' ranks. The menu's scatter is the mean of all its pairs' scatters.
- A pair's first adjusted gap is the gap between its rank totals, times the square root of (the menu's scatter / the pair's scatter). Equal totals have an adjusted gap of 0, even with no scatter.
- A pair whose totals differ has a second adjusted gap. For that, each used card that puts the pair's leader ahead counts as a difference of just one rank, and its ties and losses stay as they are. The steady gap is the sum of those differences, less one rank, and the steady scatter is the sum of their squares. The second adjusted gap is the steady gap times the square root of (the menu's scatter / the steady scatter), or 0 if the steady gap isn't above 0.
- A pair's chance is (1 + the reshuffles whose widest gap is at least the larger of its adjusted gaps) / (1 + all reshuffles). That comparison is exact, however many cards there are. A chance passes if it's at most the threshold, and is printed rounded up.
- A new version never changes the reshuffles that a seed gives.
- The favorites are the smallest leading group, at most half of the menu, in which every dish passes against every dish outside it. So five equal dishes and one bad one give no favorite.
- The pairs that don't pass are taken in table order, by first dish and then by second. Each that shares no "Too close to call" line yet starts one. Then each other dish, in table order, joins that line if it's too close to all that are on it so far. A line lists its dishes in table order.
- The threshold is above 0 and below 1. A run with too few reshuffles for any lead to pass it is refused. With `--by`, the error gives the number that the groups' share needs, so it comes only after the file has been read.
- The groups' share is the threshold divided by the number of groups that have a complete card, rounded down to two significant digits, even if there's only one group. It can have up to 12 decimal places, though the threshold has at most 9.
- Groups are ordered by name, as tied dishes are, and the cards that leave the column blank form the last. More than 100 groups end the run with 1, counting that one and those with no complete card. A group whose complete cards were all replaced is treated as one with no complete card, both here and for the share.
- Dishes with the same total are listed by name.
- `--ranks` prints nothing until the whole file has been checked.
- If the file is rewritten while a run still needs it, the run ends with 2. Any rows that `--ranks` has printed by then are right for the file as it was. Rows that are added after the first reading are left out, and don't stop the run.
- `--ranks` prints the count of cards on standard error, and puts a ' before a name that a spreadsheet would run as a formula.
- Control characters and direction marks in names are printed as U+FFFD, in a report's table and its other lines, and by `--ranks`.
