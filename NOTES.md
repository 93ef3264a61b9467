# Notes

## Open questions
None.

## Rules that must always hold
1. My ranks follow my scores, and each rank ends up beside the dish that earned it.
2. Dishes that I tied share exactly their average rank, so my card weighs the same as anyone else's.
3. Raising all of my scores equally changes nothing.
4. An incomplete card never sways the result, and every card is counted as either used or excluded.
5. A reshuffle is fair: it keeps each card's ranks on that card, and every order is as likely as any other.
6. A dish is named a favorite only when, against every dish that isn't one, that pair's own chance passes the threshold that I chose.
7. The same cards and options give the same verdict, however the rows and columns are sorted.
8. An answer comes from one version of the file, and never from a mix of two.
9. Two dishes share a "Too close to call" line exactly when their pair's chance doesn't pass.
10. A pair's scatter comes from every used card, once, and from no excluded card.

## Other rules
- The input is UTF-8, separated by commas, and its first row is always the header. Spaces around a cell's text are ignored, and names are otherwise compared exactly. A space outside a cell's quotes, as in `a, "b"`, refuses the file.
- A cut-off last score, a missing header, or a repeated header of numbers can't be told from a sound file, and is accepted.
- Two complete cards under one name refuse the file. "José" and "josé" are two customers, and cards with no name are all counted.
- A menu has at least 2 dishes, with different names that aren't blank. A report takes at most 100, and `--ranks` 32,767, which is what a doubled rank's 16 bits can hold. A longer menu ends the run with 1, no output and an error that gives the limit, whatever its cards are.
- A score is an exact decimal, which may be negative. It has at most 9 decimal places, and is within about 9.2 billion of 0. Anything else, such as "n/a", refuses the whole file with its line number, and so does a row that's longer than the header.
- A row with nothing in any cell isn't a card, and isn't counted.
- A customer's incomplete card is excluded and counted even if they also sent a complete one.
- A card that ties every dish is complete, and is used.
- With no complete card there's no output, and the error gives the number excluded.
- A pair's scatter is the sum, over the used cards, of the squared difference between its two dishes' ranks. The menu's scatter is the mean of all its pairs' scatters.
- A pair's adjusted gap is the gap between its rank totals, times the square root of (the menu's scatter / the pair's scatter). Equal totals have an adjusted gap of 0, even with no scatter.
- A pair's chance is (1 + the reshuffles whose widest gap is at least its adjusted gap) / (1 + all reshuffles). That comparison is exact, however many cards there are. A chance passes if it's at most the threshold, and is printed rounded up.
- A new version never changes the reshuffles that a seed gives.
- The favorites are the smallest leading group, at most half of the menu, in which every dish passes against every dish outside it. So five equal dishes and one bad one give no favorite.
- The pairs that don't pass are taken in table order, by first dish and then by second. Each that shares no "Too close to call" line yet starts one. Then each other dish, in table order, joins that line if it's too close to all that are on it so far. A line lists its dishes in table order.
- The threshold is above 0 and below 1. A run with too few reshuffles for any lead to pass it is refused.
- Dishes with the same total are listed by name.
- `--ranks` prints nothing until the whole file has been checked.
- If the file is rewritten while a run still needs it, the run ends with 2. Any rows that `--ranks` has printed by then are right for the file as it was. Rows that are added after the first reading are left out, and don't stop the run.
- `--ranks` prints the count of cards on standard error, and puts a ' before a name that a spreadsheet would run as a formula. Control characters in names are printed as U+FFFD.
