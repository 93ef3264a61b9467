# tasting

Turns each customer's dish scores into ranks, so that generous and harsh raters count equally. It then reshuffles the ranks to see which differences could be luck, and reports the clear favorites and the dishes that are too close to call.

    $ stet build -o tmp/tasting
    $ head -n 3 sample.csv
    customer,Lentil dal,Miso salmon,Pad thai,Mushroom pie,Kale salad
    Ada,4,8,4,4,4
    Ben,5,8,4,5,5
    $ tmp/tasting sample.csv
    Cards: 22 used, 2 excluded as incomplete
    Chance threshold: 0.05, judged by 9,999 reshuffles with seed 1

    Dish          Mean rank  Rank total  Lead over next  Chance
    Miso salmon        1.07        23.5            44.5  0.0001
    Pad thai           3.09          68               3  0.9957
    Mushroom pie       3.23          71             4.5  0.9728
    Lentil dal         3.43        75.5            16.5  0.2254
    Kale salad         4.18          92

    Clear favorite: Miso salmon
    Too close to call: Pad thai, Mushroom pie, Lentil dal
    Too close to call: Pad thai, Lentil dal, Kale salad

The input is CSV, from a file or standard input. Unless you choose otherwise, its first column names the customer, and each other column is a dish. Higher scores are better, on any scale. A card with a blank or missing score is excluded and counted. A report takes at most 100 dishes, and `--ranks` 32,767.

Names are compared exactly, so "José" and "josé" are two customers, and two complete cards under one name refuse the file, unless `--latest` can tell which is later.

**Check that the file is whole, and holds only what you mean to count.** These mistakes can't be told from a sound file, so they're accepted with no warning:
- A file that's cut off in its last score, so that 10 reads as 1.
- A last row that's cut off before its time. Its time is then blank, so with `--latest` the customer's older card replaces it.
- A last row that's cut off within its group's name. With `--by`, "Nor" is then a group beside "North", which can lower every group's share of the threshold.
- A missing header. The first card is then lost, and its scores become the dishes' names.
- A header that's repeated by joining two files, if the dishes are named by numbers. It counts as a card.
- A row of averages. It counts as one more customer, who sides with the crowd.
- A column of other numbers, such as Age. It's ranked as a dish, unless you name the dishes with `--dish`.
- Two stray quotes in an ignored column, as when one comment is `"great` and a later one is `pizza was 12"`. All that's between them reads as one comment, so the cards there are neither used nor counted as excluded.
- Ids in the first column, without `--customer`. The ids are then taken for the customers, so someone who sent two cards counts twice, even with `--latest`.
- The output of `--ranks`, read back as cards. Rank 1 is read as the lowest score, so the table comes out upside down.

| Option | Default | What it does |
|-|-|-|
| `--threshold N` | 0.05 | The highest chance at which a lead counts as clear |
| `--shuffles N` | 9999 | How many times to reshuffle |
| `--seed N` | 1 | Chooses the reshuffles. The same seed gives the same report |
| `--ranks` | | Prints each customer's ranks as CSV, in menu order, in place of the report |
| `--customer COLUMN` | The first | The customers' column |
| `--dish COLUMN` | All the others | A dish's column. Give it once for each dish, and any other column is ignored |
| `--blank TEXT` | | Makes a dish's or a customer's cell that says TEXT count as blank. It may be repeated, and can't be a score |
| `--by COLUMN` | | Sorts the cards into at most 100 groups, and adds a report on each. It can't be used with `--ranks` |
| `--latest COLUMN` | | The column of times. Only each customer's latest complete card is used |

It exits with 0 whether or not there's a favorite, 1 for cards that can't be used, 2 for a bad option or column, or a file that can't be read or that changes during the run, and 3 if output was lost.

## Reading a survey's export
Name the columns that matter, and what people wrote for a dish that they didn't try. A card whose name is one of those texts has no name, so it's never taken for a repeat. The dishes keep the file's order, and errors give the line in the file as it is.

    $ head -n 3 export.csv
    Time,Email,Region,Dal,Salmon,Pie,Notes,Notes,
    2027-01-04 10:00,c0@example.org,South,5,9,3,"said ""more""",,
    2027-01-04 10:00,c1@example.org,North,7,10,4,,,
    $ tmp/tasting --customer Email --dish Dal --dish Salmon --dish Pie \
        --blank n/a --blank "Didn't try" --by Region export.csv
    Cards: 16 used, 3 excluded as incomplete
    Chance threshold: 0.05, judged by 9,999 reshuffles with seed 1

    Dish    Mean rank  Rank total  Lead over next  Chance
    Salmon       1.00          16              19  0.0006
    Dal          2.19          35              10  0.0084
    Pie          2.81          45

    Clear favorite: Salmon

    == Region: North ==
    Cards: 9 used, 1 excluded as incomplete
    Chance threshold: 0.025, judged by 9,999 reshuffles with seed 1

    Dish    Mean rank  Rank total  Lead over next  Chance
    Salmon       1.00           9            10.5  0.0072
    Dal          2.17        19.5               6  0.0386
    Pie          2.83        25.5

    Clear favorite: Salmon
    Too close to call: Dal, Pie

    == Region: South ==
    Cards: 7 used, 1 excluded as incomplete
    Chance threshold: 0.025, judged by 9,999 reshuffles with seed 1

    Dish    Mean rank  Rank total  Lead over next  Chance
    Salmon       1.00           7             8.5  0.0297
    Dal          2.21        15.5               4  0.2533
    Pie          2.79        19.5

    No clear favorite
    Too close to call: Salmon, Dal
    Too close to call: Dal, Pie

    == Region left blank ==
    Cards: 0 used, 1 excluded as incomplete
    No complete cards

With `--by`, the report on all cards comes first, at your full threshold. The groups that have a complete card then share that threshold equally, rounded down to two significant digits, so that looking at many groups doesn't give luck more tries. A smaller share may need more reshuffles, and the error says how many.

**A favorite in one group but not in another doesn't show that their tastes differ.** Each group is judged by itself, and no two are compared. Above, every used card in both regions puts Salmon first, and the South just has too few cards for that to be clear.

## Counting only a customer's latest card
If some customers filled in the survey again, name the column that says when each card was sent. A customer's latest complete card stands, and replaces their other complete ones.

    $ grep -e Time -e eve@ resent.csv
    Time,Email,Region,Dal,Salmon,Pie,Notes
    2027-01-05 08:00,eve@example.org,South,5,8,5,second try
    2027-01-04 10:04,eve@example.org,North,8,1,9,
    $ tmp/tasting --customer Email --dish Dal --dish Salmon --dish Pie \
        --blank n/a --latest Time resent.csv
    Cards: 12 used, 2 excluded as incomplete, 3 excluded as replaced
    Chance threshold: 0.05, judged by 9,999 reshuffles with seed 1

    Dish    Mean rank  Rank total  Lead over next  Chance
    Salmon       1.00          12            13.5  0.0014
    Dal          2.13        25.5               9  0.0162
    Pie          2.88        34.5

    Clear favorite: Salmon

**Write a time as `2027-01-04 10:05` or `2027-01-04 10:05:30`,** on a 24-hour clock, with a space or a `T` in the middle. Missing seconds are 00, and a blank time is earlier than any other. Anything else on a card, or a date or a time that doesn't exist, ends the run with 1 and an error that gives the line. A time has no zone, so export them all in one, best of all one whose clocks are never put back.

- An incomplete card is counted as incomplete, and replaces nothing, even if it's the latest.
- Cards with no name, or one that `--blank` empties, never replace each other.
- If two of a customer's complete cards tie for the latest time, the file is refused, and the error gives both lines.
- `--ranks` lists the used cards in the file's order.
- With `--by`, cards are replaced first, across the whole file. Each group counts the replaced cards that name it, and one with no card left is treated as one with no complete card.

## Reading the report
- Rank 1 is best, and tied dishes share their average rank.
- **Lead over next** is the plain gap between two rank totals.
- A lead's **chance** says how easily luck could explain it. A dish that's a little ahead on nearly every card has a more convincing lead than one that's far ahead on some cards and far behind on others. So the gap is first scaled up if those two dishes stay closer together, card by card, than the menu's pairs do on average, and scaled down if they swing further apart. The chance is how often luck alone opens a gap that wide between any two dishes, when each card's ranks are dealt out at random. So it already allows for comparing many dishes. NOTES.md has the formula.
- **Winning by more on a few cards doesn't spoil an agreed lead.** Say that twelve people all put the salmon first, and one of them can't stand the runner-up. That card makes the lead uneven, though it only agrees with the others. So each lead gets a second look, in which every card that prefers the leading dish counts as a win by just one rank, and one win is taken off to be careful. The chance goes by whichever look is more convincing. With up to 40 dishes and the default options, a lead that 30 cards show and none opposes is clear.
- **A few wide losses can still outweigh many narrow wins,** because a card that prefers the other dish counts in full, in both looks. If most people like the salmon a little more than the dal, but a few put it last, the two may be too close to call.
- A chance has its limits. It's approximate on a very small tasting, and with under about a dozen cards few leads can pass. It's also an estimate: if it's near the threshold, use more reshuffles.
- The **favorites** are the smallest leading group in which every dish is clearly ahead of every dish outside it, if that's at most half of the menu. Beating the next dish isn't enough: a love-it-or-hate-it dish further down may still be too close.
- Each **too close to call** line lists dishes with no clear lead between any two. A dish can be on several lines, and a line can skip a dish. Above, Mushroom pie is steadily ahead of Kale salad, while Pad thai's lead over it swings too much to be clear. Sharing a line doesn't mean that dishes are equally good, only that luck could explain the gap between them.

## How it works
A large file is read once for its checksums, and then in pieces, on all cores. A vector scanner takes the cards whose scores are whole numbers below 100, and a CSV reader takes the rest. Names are compared by their fingerprints. If a piece has a mistake or two fingerprints match, the CSV reader goes through the whole file in order, and it decides whether to refuse it.

With `--customer`, `--dish`, `--blank`, `--by` or `--latest`, the CSV reader always goes through the whole file, and each row is first cleaned down to its customer and dishes. `--by` then goes through the same text again, to sort the cards into groups. `--latest` goes through it before either, to check every card and mark the rows that they should pass over.

A sorting network sorts many cards at once, one in each vector lane: 32 from the scanner, or eight of the others. Two sweeps turn the sorted scores into doubled ranks, and the same network sorts those back into menu order.

As the cards are ranked, each pair of dishes gets its *scatter*, the sum of the squared differences between their ranks. For the second look, each of its dishes also gets the sum of those differences and of their squares, with its wins cut to one rank. These scale the pair's two gaps, in whole numbers of any size, so that no rounding can tip a chance.

The reshuffles run 32 at a time, on all cores. For 200 or more cards of up to eight dishes, tables follow where each card's best ranks go, which gives the same totals as dealing them out one by one.

These times are for cards of eight dishes, on four cores with AVX-512. With AVX2 the reshuffles take about four times as long.

| Cards | Options | Time | Memory |
|-|-|-|-|
| 20,000 | `--shuffles 999999` | 1.2 s | 5 MB |
| 2,000,000 | | 1.1 s | 19 MB |
| 2,000,000 | `--ranks` | 0.07 s | 18 MB |

Input from a pipe is also kept in memory. A file that has to be read in order takes about a second and 440 MB for 2,000,000 cards. That includes a valid one, if a quoted name has a line break just where a piece ends. An export of 1,000,000 cards in a dozen groups takes about 4 s and 350 MB, and `--latest` adds about a second. With more than eight dishes the reshuffles are far slower, and `--by` doubles them: that export takes about 28 s with twelve dishes.

## What's proved
These hold for every run that finishes, as long as nothing changes the file while it's read. The proofs stop short of three jobs, which are only tested:
- **Reading.** That's taking in the options and a pipe's or a small file's bytes, trimming spaces, turning a cell into a score or a time, and noticing that the file has changed.
- **Agreeing with one plain CSV reader.** The proofs cover the scanner and the CSV reader, piece by piece. They don't show that reading the whole file as one CSV text gives the same cards.
- **Printing.** That's the tables and their mean ranks, the names on the "Clear favorite" and "Too close to call" lines, each group's report, the errors, and which rows `--ranks` prints and what they say. Of the output, only the first "Cards:" line and the digits of a chance are proved.

### The cards
- **Every card is counted once,** as used, incomplete or replaced. Only the used cards add to the result.
- **No name counts twice.** No file is accepted in which two cards that would be used have exactly the same name. "Ann" and "ann" are two customers, and so are two cards with no name.
- **An export gives the cards that cleaning it by hand would.** Only the chosen columns are used, with the dishes in the file's order, the `--blank` scores and names emptied and the replaced cards deleted.
- **With `--latest`, a card is replaced exactly when it's complete, has a name, and a complete card with that name has a later time.** So whoever sent a complete card still has one that's used, and neither the rows' order nor an incomplete card changes which. A score or a time that can't be read refuses the file, even on a replaced card. That times are put in the right order is only tested.

### The ranks
- **Each dish gets the rank that its score earns,** on a menu of any size. So a higher score ranks better, raising all of a card's scores equally changes nothing, and every card's ranks have the same total, whatever its ties.
- **Totals and scatters are exact.** A dish's total, and the sums behind both looks at a pair, come from each used card once and from no other card.

### The chances and the verdict
- **A reshuffle deals each used card once, and keeps its ranks on that card.** The tables that speed this up are checked for every outcome as the program is built. That every order is equally likely is only tested.
- **There are as many reshuffles as you asked for.** That they don't just repeat each other is only tested.
- **Each pair's chance goes by the larger of its own two scaled gaps.** A reshuffle counts against a lead exactly when its widest gap is at least both of them, with no rounding. That this makes a good judge of luck is only tested.
- **A lead that no card opposes gets credit for every card that shows it,** less the one that's taken off, however uneven the wins are. That 30 such cards are enough to be clear is only tested.
- **A chance is written rounded up, and looks as if it passes exactly when it does.**
- **A favorite's chance against every dish that isn't one passes the threshold.** The favorites are the fewest leading dishes of which that's true, if they're at most half of the menu. A dish is never chosen over one whose rank total is as good or better.
- **Two dishes are too close to call exactly when their chance doesn't pass.** They then share a line, and no line is a single dish or a part of another. Which of the possible lines are chosen, and in what order, is only tested.

### With `--by`
- **Every card is in exactly one group, the one that it names.** A group's counts come from just its own cards. If any of them is used, the group is judged by their totals and scatters. That its reshuffles are of those same cards is only tested, as are the groups' order and their limit of 100.
- **The groups' shares never add up to more than the threshold.** Each is the threshold divided by the number of groups that are judged, rounded down to two significant digits. No group is judged with too few reshuffles for its share. The report on all cards isn't part of that sum, and has the full threshold to itself.

The proofs trust Stet that work which is spread over the cores gives the same result as one loop. `stet prove --list-claims` lists the claims.

## What's only tested
- That a valid file is accepted, that ordinary cards take the scanner, and what each refusal says, including the first line that isn't UTF-8.
- A run whose file is rewritten, at any of its steps, answers for one version of it or stops.
- The scanner, the pieces and the rows of `--ranks` match plain versions that use only the CSV reader and writer, on generated and damaged files, and on every score of one or two digits.
- Generated exports, and one of a million cards, print the same ranks and reports as cleaning and splitting them by hand. With random scores, a dozen groups together keep to the threshold.
- With `--latest`, generated files, and one of a million cards, print the same ranks, reports and groups as deleting the replaced cards by hand.
- Reshuffles match a plain version, and a seed gives the report that was recorded for it. The reshuffles' orders are evenly spread. Chances are near the exact ones on small tastings, and random scores raise false alarms at about the threshold's rate.
- On menus of up to 40 dishes, a lead that 30 cards show and none opposes is clear, however narrow or uneven, and a love-it-or-hate-it split that a coin often gives isn't.
- The report's chances, favorites and groups match a plain version, and agree with each other. Sorting the rows or columns doesn't change it, and nor does the number of cores.

## What's checked as it runs
Indexes and totals that aren't proved safe are checked, and stop the run if they fail. Each part of a large file is compared with its checksum whenever it's read again.
