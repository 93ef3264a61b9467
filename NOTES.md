# Notes

## Open questions
None.

## Rules that must always hold
1. My ranks follow my scores, and each rank ends up beside the dish that earned it. Raising all of my scores equally changes nothing.
2. Dishes that I tied share exactly their average rank, so my card weighs the same as anyone else's.
3. Every card is counted as either used or excluded. The result, including both of a pair's adjusted gaps, comes from every used card, once, and from no excluded card.
4. No customer counts twice.
5. A reshuffle is fair: it keeps each card's ranks on that card, and every order is as likely as any other.
6. A dish is named a favorite only when, against every dish that isn't one, that pair's own chance passes the threshold that I chose.
7. Two dishes share a "Too close to call" line exactly when their pair's chance doesn't pass.
8. With up to 40 dishes and the default options, a lead that 30 cards show and none opposes is clear, however uneven it is.
9. The same cards and options give the same verdict, however the rows and columns are sorted.
10. An answer comes from one version of the file, and never from a mix of two.
11. My ranks and my report on all cards are just what I'd get by keeping only the customers and the chosen dishes, emptying the `--blank` cells, customers' names included, and deleting the replaced cards by hand. Only the count of replaced cards is added.
12. Every card is in exactly one group, and a group's report is just what its remaining cards alone would give at the shared threshold, with a count of the replaced cards that name it.
13. The shares of the groups that are judged never add up to more than my threshold.

## Other rules
### The file
- The input is UTF-8 and sound CSV, even in an ignored column. It's separated by commas, and its first row is always the header. A space outside a cell's quotes, as in `a, "b"`, refuses the file.
- Spaces around a cell's or an option's text are ignored. Headings, `--blank` texts and groups' names are otherwise compared exactly.
- An error gives the line and the column in the file as it was sent, counting blank lines and line breaks inside quotes. A file that isn't UTF-8 ends the run with 1 and gives the first line that isn't, whatever else is wrong with it.
- A menu has at least 2 dishes, with different names that aren't blank. Only the chosen dishes count, toward this and toward the limits. A bad menu, a single `--dish` or a file with no header ends the run with 1 and no output, whatever the cards are. If the menu is too long, the error gives the limit.
- If the file is rewritten while a run still needs it, any rows that `--ranks` has printed by then are right for the file as it was. Rows that are added after the first reading are left out, and don't stop the run.

### The cards
- A score is an exact decimal, which may be negative. It has at most 9 decimal places, and is within about 9.2 billion of 0. Anything else that `--blank` doesn't name, such as "n/a", refuses the whole file.
- Every card's scores and time are checked, even if it's replaced, incomplete or has no name.
- A row whose customer and dishes are all blank, or are emptied by `--blank`, isn't a card. It isn't counted, makes no group and may have any time.
- A short row's missing cells are blank. A row that's longer than the header refuses the file, since its cells may have slipped into the wrong columns. It's let off only if its customer, its dishes and its extra cells are all blank.
- A customer's incomplete card is excluded and counted even if they also sent a complete one. A card that ties every dish is complete.
- With no complete card at all there's no output, and the error gives the counts that a "Cards:" line would.

### The options
- A column that's named by an option has to match exactly one heading, and can't be taken twice, even as the default for customers. Otherwise the run ends with 2, no output and an error that names it, whatever else is wrong with the menu.
- If `--customer`, `--by` or `--latest` is given twice, the last one counts, as with `--seed`.
- `--blank` never empties a heading, a group's name or a time. So the first two may be "n/a", and a time may not.
- The threshold is above 0 and below 1, with at most 9 decimal places. The groups' share can have up to 12, and is rounded down even if there's only one group.
- A run with too few reshuffles for any lead to pass the threshold is refused. With `--by`, that depends on the groups' share, so it comes only after the file has been read.
- More than 100 groups end the run with 1. That counts the group of cards that leave the column blank, and those whose cards are all incomplete or replaced.

### A pair's chance
- A pair's plain gap is the gap between its rank totals. Its scatter is the sum, over the used cards, of the squared difference between its two dishes' ranks. The menu's scatter is the mean of all its pairs' scatters.
- A pair whose totals differ also has a steady gap. For that, each used card that puts the pair's leader ahead counts as a difference of just one rank, and its ties and losses stay as they are. The steady gap is the sum of those differences, less one rank, and the steady scatter is the sum of their squares.
- Each gap is adjusted by multiplying it by the square root of (the menu's scatter / that gap's own scatter). A gap that isn't above 0 is adjusted to 0, even with no scatter.
- A pair's chance is (1 + the reshuffles whose widest gap is at least the larger of its adjusted gaps) / (1 + all reshuffles).
- A new version never changes the reshuffles that a seed gives.

### The output
- Dishes with the same total are listed by name. So are groups, and the cards that leave the column blank form the last.
- The pairs that don't pass are taken in table order, by first dish and then by second. Each that shares no "Too close to call" line yet starts one. Then each other dish, in table order, joins that line if it's too close to all that are on it so far. A line lists its dishes in table order.
- `--ranks` prints nothing until the whole file has been checked. It prints the count of cards on standard error, and puts a ' before a name that a spreadsheet would run as a formula.
- Control characters and direction marks in names are printed as U+FFFD, in a report's table and its other lines, and by `--ranks`.
