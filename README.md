# tasting

`tasting` is a command for a kitchen that has asked its customers to score the same dishes, and wants to know which ones they really prefer. Some people score everything high and others everything low, so it turns each customer's scores into ranks, which makes them all count equally. It then reshuffles the ranks to see which differences could be luck, and reports the clear favorites and the dishes that are too close to call.

## Running it
Give it a CSV file, or send one to its standard input. Each row below the header is one customer's *card*. The first column names the customer, and each other column is a dish. Higher scores are better, on any scale. Run these commands in the project's folder:

    $ stet build -o tmp/tasting
    $ head -n 3 sample.csv
    customer,Lentil dal,Miso salmon,Pad thai,Mushroom pie,Kale salad
    Ada,4,8,4,4,4
    Ben,5,8,4,5,5
    $ tmp/tasting sample.csv
    Cards: 22 used, 2 excluded as incomplete
    Chance threshold: 0.05, judged by 9,999 reshuffles with seed 1

    Dish          Mean rank  Rank total  Lead over next  Chance
    Miso salmon        1.07        23.5            44.5  0.0001
    Pad thai           3.09          68               3  0.9957
    Mushroom pie       3.23          71             4.5  0.9728
    Lentil dal         3.43        75.5            16.5  0.2254
    Kale salad         4.18          92

    Clear favorite: Miso salmon
    Too close to call: Pad thai, Mushroom pie, Lentil dal
    Too close to call: Pad thai, Lentil dal, Kale salad

| Option | Default | What it does |
|-|-|-|
| `--threshold N` | 0.05 | The highest chance at which a lead counts as clear |
| `--shuffles N` | 9999 | How many times to reshuffle |
| `--seed N` | 1 | Chooses the reshuffles. The same seed gives the same report |
| `--ranks` | | Prints each customer's ranks as CSV, in menu order, in place of the report |
| `--customer COLUMN` | The first | The customers' column |
| `--dish COLUMN` | All the others | A dish's column. Give it once for each dish, and any other column is ignored |
| `--blank TEXT` | | Makes a dish's or a customer's cell that says TEXT count as blank. It may be repeated, and can't be a score |
| `--by COLUMN` | | Sorts the cards into at most 100 groups, and adds a report on each. It can't be used with `--ranks` |
| `--latest COLUMN` | | The column of times. Only each customer's latest complete card is used |

It exits with 0 whether or not there's a favorite, 1 for cards that can't be used, 2 for a bad option or column, or a file that can't be read or that changes during the run, and 3 if output was lost.

## Reading the report
- The **Cards** line counts every card. One with a blank or missing score is excluded as incomplete.
- Rank 1 is best, and tied dishes share their average rank.
- **Lead over next** is the plain gap between two rank totals.
- A lead's **chance** says how easily luck could explain it. A dish that's a little ahead on nearly every card has a more convincing lead than one that's far ahead on some cards and far behind on others. So the gap is first *adjusted*: it grows if those two dishes stay closer together, card by card, than the menu's pairs do on average, and shrinks if they swing further apart. The chance is how often luck alone opens a gap that wide between any two dishes, when each card's ranks are dealt out at random. So it already allows for comparing many dishes. NOTES.md has the formula.
- **Winning by more on a few cards doesn't spoil an agreed lead.** Say that twelve people all put the salmon first, and one of them can't stand the runner-up. That card makes the lead uneven, though it only agrees with the others. So each lead also has a *steady gap*, in which every card that prefers the leading dish counts as a win by just one rank, and one win is taken off to be careful. That is adjusted too, and the chance goes by the larger of the two adjusted gaps. With up to 40 dishes and the default options, a lead that 30 cards show and none opposes is clear.
- **A few wide losses can still outweigh many narrow wins,** because a card that prefers the other dish counts in full, in both gaps. If most people like the salmon a little more than the dal, but a few put it last, the two may be too close to call.
- A chance has its limits. It's approximate on a very small tasting, and with under about a dozen cards few leads can pass. It's also an estimate: if it's near the threshold, use more reshuffles.
- The **favorites** are the fewest leading dishes that are each clearly ahead of every dish after them, if they're at most half of the menu. So five equal dishes and one bad one give no favorite. Beating the next dish isn't enough: a love-it-or-hate-it dish further down may still be too close.
- Each **too close to call** line lists dishes with no clear lead between any two. A dish can be on several lines, and a line can skip a dish. Above, Mushroom pie is consistently ahead of Kale salad, while Pad thai's lead over it swings too much to be clear. Sharing a line doesn't mean that dishes are equally good, only that luck could explain the gap between them.

## Preparing the file
A report takes at most 100 dishes, and `--ranks` takes at most 32,767.

Names are compared exactly, so "José" and "josé" are two customers, and cards with no name are all counted. Two complete cards under one name refuse the file, even in different groups, unless `--latest` can tell which is later.

**Check that the file is whole, and holds only what you mean to count.** These mistakes can't be told from a sound file, so they're accepted with no warning:
- If the file is cut off in its last score, 10 may read as 1.
- If the last row is cut off before its time, that time is blank. So with `--latest`, the customer's older card replaces it.
- If the last row is cut off within its group's name, `--by` takes "Nor" for a group beside "North", which can lower every group's share of the threshold.
- If the header is missing, the first card is lost, and its scores become the dishes' names.
- If joining two files repeats the header, and the dishes are named by numbers, that header counts as a card.
- A row of averages counts as one more customer, who sides with the crowd.
- A column of other numbers, such as Age, is ranked as a dish, unless you name the dishes with `--dish`.
- Two stray quotes in an ignored column hide the cards between them, as when one comment is `"great` and a later one is `pizza was 12"`. All that's between them reads as one comment, so those cards are neither used nor counted as excluded.
- Ids in the first column are taken for the customers, unless you give `--customer`. Someone who sent two cards then counts twice, even with `--latest`.
- If the output of `--ranks` is read back as cards, rank 1 is the lowest score, so the table comes out upside down.

## Reading a survey's export
Name the columns that matter, and what people wrote for a dish that they didn't try. A card whose name is one of those texts has no name, so it's never taken for a repeat. The dishes keep the file's order, and errors give the line in the file as it is.

    $ head -n 3 export.csv
    Time,Email,Region,Dal,Salmon,Pie,Notes,Notes,
    2027-01-04 10:00,c0@example.org,South,5,9,3,"said ""more""",,
    2027-01-04 10:00,c1@example.org,North,7,10,4,,,
    $ tmp/tasting --customer Email --dish Dal --dish Salmon --dish Pie \
        --blank n/a --blank "Didn't try" --by Region export.csv
    Cards: 16 used, 3 excluded as incomplete
    Chance threshold: 0.05, judged by 9,999 reshuffles with seed 1

    Dish    Mean rank  Rank total  Lead over next  Chance
    Salmon       1.00          16              19  0.0006
    Dal          2.19          35              10  0.0084
    Pie          2.81          45

    Clear favorite: Salmon

    == Region: North ==
    Cards: 9 used, 1 excluded as incomplete
    Chance threshold: 0.025, judged by 9,999 reshuffles with seed 1

    Dish    Mean rank  Rank total  Lead over next  Chance
    Salmon       1.00           9            10.5  0.0072
    Dal          2.17        19.5               6  0.0386
    Pie          2.83        25.5

    Clear favorite: Salmon
    Too close to call: Dal, Pie

    == Region: South ==
    Cards: 7 used, 1 excluded as incomplete
    Chance threshold: 0.025, judged by 9,999 reshuffles with seed 1

    Dish    Mean rank  Rank total  Lead over next  Chance
    Salmon       1.00           7             8.5  0.0297
    Dal          2.21        15.5               4  0.2533
    Pie          2.79        19.5

    No clear favorite
    Too close to call: Salmon, Dal
    Too close to call: Dal, Pie

    == Region left blank ==
    Cards: 0 used, 1 excluded as incomplete
    No complete cards

With `--by`, the report on all cards comes first, at your full threshold. The groups that have a complete card then share that threshold equally, rounded down to two significant digits, so that looking at many groups doesn't give luck more tries. A smaller share may need more reshuffles, and the error says how many.

**A favorite in one group but not in another doesn't show that their tastes differ.** Each group is judged by itself, and no two are compared. Above, every used card in both regions puts Salmon first, and the South just has too few cards for that to be clear.

## Counting only a customer's latest card
If some customers filled in the survey again, name the column that says when each card was sent. A customer's latest complete card is used, and replaces their other complete ones.

    $ grep -e Time -e eve@ resent.csv
    Time,Email,Region,Dal,Salmon,Pie,Notes
    2027-01-05 08:00,eve@example.org,South,5,8,5,second try
    2027-01-04 10:04,eve@example.org,North,8,1,9,
    $ tmp/tasting --customer Email --dish Dal --dish Salmon --dish Pie \
        --blank n/a --latest Time resent.csv
    Cards: 12 used, 2 excluded as incomplete, 3 excluded as replaced
    Chance threshold: 0.05, judged by 9,999 reshuffles with seed 1

    Dish    Mean rank  Rank total  Lead over next  Chance
    Salmon       1.00          12            13.5  0.0014
    Dal          2.13        25.5               9  0.0162
    Pie          2.88        34.5

    Clear favorite: Salmon

**Write a time as `2027-01-04 10:05` or `2027-01-04 10:05:30`,** on a 24-hour clock, with a space or a `T` in the middle. The year is from 0000 to 9999, missing seconds are 00, and a blank time is earlier than any other. Anything else on a card, or a date or a time that doesn't exist, such as 24:00 or a 60th second, ends the run with 1 and an error that gives the line. Times have no zone and are compared as they're written, so export them all in one zone, best of all one whose clocks are never put back.

- An incomplete card is counted as incomplete, and replaces nothing, even if it's the latest.
- Cards with no name, or one that `--blank` empties, never replace each other.
- If two of a customer's complete cards tie for the latest time, the file is refused, and the error gives both lines. That's so even if the cards are alike, or neither has a time. A tie is no mistake if a later card replaces both.
- `--ranks` lists the used cards in the file's order.
- With `--by`, cards are replaced first, across the whole file. Each group counts the replaced cards that name it, and one with no card left is treated as one with no complete card.

## What's proved
These rules hold for every run that finishes, as long as nothing changes the file while it's read. The proofs leave out some of the reading and most of the printing, which the next section lists.

### The cards
- **Every card is counted once,** as used, incomplete or replaced. Only the used cards add to the result.
- **No name counts twice.** No file is accepted in which two cards that would be used have exactly the same name. "Ann" and "ann" are two customers, and so are two cards with no name.
- **An export gives the cards that cleaning it by hand would.** Only the chosen columns are used, with the dishes in the file's order, the `--blank` scores and names emptied and the replaced cards deleted.
- **With `--latest`, a card is replaced exactly when it's complete, has a name, and a complete card with that name has a later time.** So whoever sent a complete card still has one that's used, and neither the rows' order nor an incomplete card changes which. A score or a time that can't be read refuses the file, even on a replaced card.

### The ranks
- **Each dish gets the rank that its score earns,** on a menu of any size. So a higher score ranks better, raising all of a card's scores equally changes nothing, and every card's ranks have the same total, whatever its ties.
- **Totals and scatters are exact.** A dish's total, and the sums behind both of a pair's gaps, come from each used card once and from no other card.

### The chances and the verdict
- **A reshuffle deals each used card once, and keeps its ranks on that card.** The tables that speed this up are checked for every outcome as the program is built.
- **There are as many reshuffles as you asked for.**
- **Each pair's chance goes by the larger of its own two adjusted gaps.** A reshuffle counts against a lead exactly when its widest gap is at least both of them, with no rounding.
- **A lead that no card opposes gets credit for every card that shows it,** less the one that's taken off, however uneven the wins are.
- **A chance is written rounded up, and looks as if it passes exactly when it does.**
- **A favorite's chance against every dish that isn't one passes the threshold.** The favorites are the fewest leading dishes of which that's true, if they're at most half of the menu. A dish is never chosen over one whose rank total is as good or better.
- **Two dishes are too close to call exactly when their chance doesn't pass.** They then share a line, and no line is a single dish or a part of another.

### With `--by`
- **Every card is in exactly one group, the one that it names.** A group's counts come from just its own cards. If any of them is used, the group is judged by their totals and scatters.
- **The groups' shares never add up to more than the threshold.** Each is the threshold divided by the number of groups that are judged, rounded down to two significant digits. No group is judged with too few reshuffles for its share. The report on all cards isn't part of that sum, and has the full threshold to itself.

The proofs trust Stet that work which is spread over the cores gives the same result as one loop. `stet prove --list-claims` lists the claims.

## What's only tested
### Reading
- Taking in the options and a pipe's or a small file's bytes, trimming spaces, turning a cell into a score or a time, and putting times in the right order are only tested.
- Tests show that a valid file is accepted, that ordinary cards take the fast scanner, and what each refusal says, including the first line that isn't UTF-8 and which of several mistakes is reported.
- Noticing that the file has changed is only tested. A run whose file is rewritten, at any of its steps, answers for one version of it or stops.
- The proofs cover the scanner and the CSV reader piece by piece, and don't show that reading the whole file as one CSV text gives the same cards. In tests, the scanner, the pieces and the rows of `--ranks` match plain versions that use only the CSV reader and writer, on generated and damaged files, and on every score of one or two digits.

### The chances and the verdict
- That every order of a card's ranks is equally likely, and that the reshuffles don't just repeat each other, are only tested. The reshuffles match a plain version, and a seed gives the report that was recorded for it.
- That the adjusted gaps make a good judge of luck is only tested. Chances are near the exact ones on small tastings, and random scores raise false alarms at about the threshold's rate.
- Tests on menus of up to 40 dishes show that a lead that 30 cards show and none opposes is clear, however narrow or uneven, and that a love-it-or-hate-it split that a coin often gives isn't.
- Which of the possible "Too close to call" lines are chosen, and in what order, is only tested.
- That a group's reshuffles are of its own cards is only tested, as are the groups' order and their limit of 100. With random scores, a dozen groups together keep to the threshold.

### Printing
- Of the output, only the first "Cards:" line and the digits of a chance are proved. The tables and their mean ranks, the names on the "Clear favorite" and "Too close to call" lines, each group's report, the errors, and which rows `--ranks` prints and what they say are only tested.
- The report's chances, favorites and "Too close to call" lines match a plain version, and agree with each other. Sorting the rows or columns doesn't change the report, and nor does the number of cores.
- Generated exports, and exports of a million cards, print the same ranks and reports as cleaning them, deleting their replaced cards and splitting them into groups by hand.

## What's checked as it runs
Indexes and totals that aren't proved safe are checked, and stop the run if they fail. Each part of a large file is compared with its checksum whenever it's read again.

## How it works
A large file is read once for its checksums, and then in pieces, on all cores. A vector scanner takes the cards whose scores are whole numbers below 100, and a CSV reader takes the rest. Names are compared by their fingerprints. If a piece has a mistake or two fingerprints match, the CSV reader goes through the whole file in order, and it decides whether to refuse it.

With `--customer`, `--dish`, `--blank`, `--by` or `--latest`, the CSV reader always goes through the whole file, and each row is first cleaned down to its customer and dishes. `--by` then goes through the same text again, to sort the cards into groups. `--latest` goes through it before either, to check every card and mark the rows that they should pass over.

A sorting network sorts many cards at once, one in each vector lane: 32 from the scanner, or eight of the others. Two sweeps turn the sorted scores into doubled ranks, and the same network sorts those back into menu order.

As the cards are ranked, each pair of dishes gets its *scatter*, the sum of the squared differences between their ranks. For the steady gap, each of its dishes also gets the sum of those differences and of their squares, with its wins cut to one rank. These scale the pair's two gaps, in whole numbers of any size, so that no rounding can tip a chance.

The reshuffles run 32 at a time, on all cores. For 200 or more cards of up to eight dishes, tables follow where each card's best ranks go, which gives the same totals as dealing them out one by one.

These times are for cards of eight dishes, on four cores with AVX-512. With AVX2 the reshuffles take about four times as long.

| Cards | Options | Time | Memory |
|-|-|-|-|
| 20,000 | `--shuffles 999999` | 1.2 s | 5 MB |
| 2,000,000 | | 1.1 s | 19 MB |
| 2,000,000 | `--ranks` | 0.07 s | 18 MB |

Input from a pipe is also kept in memory. A file that has to be read in order takes about a second and 440 MB for 2,000,000 cards. That includes a valid one, if a quoted name has a line break just where a piece ends. An export of 1,000,000 cards in a dozen groups takes about 4 s and 350 MB, and `--latest` adds about a second. With more than eight dishes the reshuffles are far slower, and `--by` doubles them: that export takes about 28 s with twelve dishes.

## Where things are
| In src/ | What's there |
|-|-|
| main | The options, the printing and the exit codes |
| tasting, purpose, counts, input, pinned_file | A file of cards, and the choice between the two ways to read it |
| in_pieces, header, piece, quick, fingerprints | Reading on all cores |
| in_order, sheet, columns, cards, latest, times, groups | Reading in order. `in_order.read` lists which step refuses what |
| ranks, small_ranks, network, ledger, pair_sums | Ranking the cards, and adding them up |
| shuffle, short_shuffle, dice, bit_counter | The reshuffles |
| judging, chance, adjusted_gap, leads, verdict | The chances and the verdict |
| report, ranks_csv | The text that's printed |
| file_spec, row_spec, proofs/ | What the claims take a file to hold, and the longer proofs |
| end_to_end/ | The tests that run the whole command, in a file for each subject |

Each module's own tests are beside it, and test/run.sh tries the built program on large files. To check everything, run `stet prove --thorough` and then `stet test --thorough --scripts`.
