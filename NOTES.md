# Notes

## Open questions
- **How many dishes can be favorites?** SPEC.md speaks of "clear favorites", and of "a favorite". Here they are the smallest leading group that is clearly ahead of every other dish, as long as that group is at most half of the menu. So five equal dishes and one bad one give no favorite, and not five.
- **Is a customer with two complete cards a mistake?** Here it is, and the file is refused, since that person would count twice. Cards with no customer's name are all counted.

## Rules that must always hold
1. My ranks follow my scores, and each rank ends up beside the dish that earned it.
2. Dishes that I tied share exactly their average rank, so my card weighs the same as anyone else's.
3. Raising all of my scores equally changes nothing.
4. An incomplete card never sways the result, and every card is counted as either used or excluded.
5. A reshuffle is fair: it keeps each card's ranks on that card, and every order is as likely as any other.
6. A dish is named a favorite only when its lead over every dish that isn't one passes the chance threshold that I chose.
7. The same cards and options give the same verdict, however the rows and columns are sorted.
