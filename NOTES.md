# Notes

## Open questions
- **How many dishes can be favorites?** SPEC.md speaks of "clear favorites", and of "a favorite". Here they are the smallest leading group that is clearly ahead of every other dish, as long as that group is at most half of the menu. So five equal dishes and one bad one give no favorite, and not five.
- **Is a customer with two complete cards a mistake?** Here it is, and the file is refused, since that person would count twice. Cards with no customer's name are all counted.
- **May a new version change what a seed gives?** Here it may not, so every card still gets its own rolls in every reshuffle, and that's nearly all of a report's time. Drawing each pile of like cards' totals at once would be as fair, and much quicker on millions of cards, but the chances' last digits would change, and with them a verdict that's near the threshold.
- **Should a lead be judged by those two dishes' own ranks?** Here every lead is compared with the widest gap in a reshuffle of the whole menu, which errs both ways. If 22 people all put five dishes in the same order, there's no clear favorite. And if one of 20 dishes is loved or hated at even odds, while the rest all tie, it's named the favorite in about 14% of tastings at a threshold of 0.05. Reshuffling each pair by itself should mend both, but would change every chance.
- **Are "José" and "josé" one customer?** Here they're two, so that person counts twice. So are two names that look the same, but whose accents were typed differently. Treating them as one would refuse files whose customer codes differ only in case.
- **Should a file that may be damaged be refused?** Here a last row needs no line ending, as CSV allows, so a file that's cut off or still being written can have its last score of 10 read as 1. And if the dishes are named by numbers, a header that's repeated by joining two files is read as a card. A file with no header loses its first card to the dishes' names.

## Rules that must always hold
1. My ranks follow my scores, and each rank ends up beside the dish that earned it.
2. Dishes that I tied share exactly their average rank, so my card weighs the same as anyone else's.
3. Raising all of my scores equally changes nothing.
4. An incomplete card never sways the result, and every card is counted as either used or excluded.
5. A reshuffle is fair: it keeps each card's ranks on that card, and every order is as likely as any other.
6. A dish is named a favorite only when its lead over every dish that isn't one passes the chance threshold that I chose.
7. The same cards and options give the same verdict, however the rows and columns are sorted.
8. An answer comes from one version of the file, and never from a mix of two.

## Other rules
- The input is UTF-8, separated by commas, and its first row is always the header. Spaces around a cell's text are ignored, and names are otherwise compared exactly. A space outside a cell's quotes, as in `a, "b"`, refuses the file.
- A menu has from 2 to 32,767 dishes, with different names that aren't blank. The upper limit is what a doubled rank's 16 bits can hold.
- A score is an exact decimal, which may be negative. It has at most 9 decimal places, and is within about 9.2 billion of 0. Anything else, such as "n/a", refuses the whole file with its line number, and so does a row that's longer than the header.
- A row with nothing in any cell isn't a card, and isn't counted.
- A customer's incomplete card is excluded and counted even if they also sent a complete one.
- A card that ties every dish is complete, and is used.
- With no complete card there's no output, and the error gives the number excluded.
- A chance is (1 + the reshuffles with a gap as wide) / (1 + all reshuffles). It passes if it's at most the threshold, and is printed rounded up.
- The threshold is above 0 and below 1. A run with too few reshuffles for any lead to pass it is refused.
- Dishes with the same total are listed by name.
- `--ranks` prints nothing until the whole file has been checked.
- If the file is rewritten while a run still needs it, the run ends with 2. Any rows that `--ranks` has printed by then are right for the file as it was. Rows that are added after the first reading are left out, and don't stop the run.
- `--ranks` prints the count of cards on standard error, and puts a ' before a name that a spreadsheet would run as a formula. Control characters in names are printed as U+FFFD.
