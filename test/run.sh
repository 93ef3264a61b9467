#!/bin/sh
# Runs the built program, $PROGRAM, whose vector code the other tests only run a lane at a time.
set -eu

expect_line() {
  grep -qxF -- "$1" out || { echo "expected the line '$1', but got:"; head -n 20 out; exit 1; }
}

# Writes cards from harsh and generous raters, who all tend to like the second dish best. Every
# hundredth card lacks its last score.
make_cards() {
  awk -v cards="$1" -v dishes="$2" 'BEGIN {
    printf "customer"
    for (dish = 1; dish <= dishes; dish++) printf ",d%d", dish
    print ""
    state = 1
    for (card = 1; card <= cards; card++) {
      printf "c%d", card
      for (dish = 1; dish <= dishes; dish++) {
        state = state * 16807 % 2147483647
        if (card % 100 == 0 && dish == dishes) printf ","
        else printf ",%d", card % 5 + state % 5 + (dish == 2)
      }
      print ""
    }
  }' > cards.csv
}

# Ranks the cards by counting, with no sorting network.
plain_ranks() {
  awk -F, 'NR == 1 { print; next }
    $NF != "" {
      printf "%s", $1
      for (dish = 2; dish <= NF; dish++) {
        rank = 0.5
        for (other = 2; other <= NF; other++) rank += ($other > $dish) + ($other == $dish) / 2
        printf ",%s", rank
      }
      print ""
    }' cards.csv
}

for dishes in 2 7 8 31 40; do
  make_cards 1003 "$dishes"
  plain_ranks > expected
  "$PROGRAM" --ranks cards.csv > out 2> err
  cmp expected out
done

# Real vectors give the very same chances as src/end_to_end/favorites.tests gets.
"$PROGRAM" "$(dirname "$0")/../sample.csv" > out
expect_line 'Mushroom pie       3.23          71             4.5  0.9728'
expect_line 'Lentil dal         3.43        75.5            16.5  0.2254'

# A seed keeps giving the same reshuffles, and so the reports that have these checksums.
for recorded in '2 392652534' '3 3099427676' '4 927964269' '5 739536562' '6 1524452149' \
  '7 4020537523' '8 683007151' '9 3675967555' '40 2165170824'; do
  make_cards 1003 "${recorded% *}"
  "$PROGRAM" --shuffles 2000 --seed 7 cards.csv > out
  [ "$(cksum < out | cut -d ' ' -f 1)" = "${recorded#* }" ] || { cat out; exit 1; }
done

# Five people agree by luck once in 16 tastings. The margin is four standard errors.
printf 'who,A,B\n,1,2\n,1,2\n,1,2\n,1,2\n,1,2\n' | "$PROGRAM" --shuffles 1000000 > out
awk '$1 == "B" { chance = $5 } END { exit !(0.0615 <= chance && chance <= 0.0636) }' out ||
  { cat out; exit 1; }

# With the default options, a lead that 30 cards show and none opposes is clear, on every menu of up
# to 40 dishes, whether one of its wins is as wide as the menu, or a few, or all.
for dishes in $(seq 2 40); do
  for wide in 1 3 30; do
    awk -v dishes="$dishes" -v wide="$wide" 'BEGIN {
      printf "customer,A,B"
      for (dish = 3; dish <= dishes; dish++) printf ",d%d", dish
      for (card = 1; card <= 30; card++) {
        printf "\n,99,%d", card <= wide ? 0 : 98
        for (dish = 3; dish <= dishes; dish++) printf ",%d", 1 + (card + dish) % dishes
      }
    }' | "$PROGRAM" > out
    expect_line 'Clear favorite: A'
  done
done

# A large tasting.
make_cards 100000 8
"$PROGRAM" cards.csv > out
expect_line 'Cards: 99,000 used, 1,000 excluded as incomplete'
expect_line 'Clear favorite: d2'

# Its report doesn't depend on the cores, the order of the rows, or which reader takes each card.
# Every third card is raised by a half, which leaves it to the CSV reader.
"$PROGRAM" --shuffles 500 cards.csv > expected
STET_CORES=1 "$PROGRAM" --shuffles 500 cards.csv | cmp expected -
{ head -n 1 cards.csv; tail -n +2 cards.csv | sort -r; } > sorted.csv
"$PROGRAM" --shuffles 500 sorted.csv | cmp expected -
awk -F, -v OFS=, 'NR % 3 == 0 { for (i = 2; i <= NF; i++) if ($i != "") $i = $i ".5" } 1' \
  cards.csv > raised.csv
"$PROGRAM" --shuffles 500 raised.csv | cmp expected -

# Its pieces are listed in order, from a file, a redirection or a pipe, on any number of cores.
plain_ranks > expected
"$PROGRAM" --ranks cards.csv 2> err | cmp expected -
"$PROGRAM" --ranks < cards.csv 2> err | cmp expected -
cat cards.csv | STET_CORES=1 "$PROGRAM" --ranks 2> err | cmp expected -

# A reader that stops early ends it quietly.
{ "$PROGRAM" --ranks cards.csv 2> err || echo "exit $?" > out; } | head -n 1 > first
expect_line 'exit 141'
[ ! -s err ]

# A file that's sorted while a slow reader takes its ranks stops the run, before any wrong row. On
# one core the program can't get far ahead of that reader.
cp cards.csv changing.csv
: > out
{ STET_CORES=1 "$PROGRAM" --ranks changing.csv 2> err || echo "exit $?" > out; } | {
  read -r header
  cat sorted.csv 1<> changing.csv
  echo "$header"
  cat
} > listed
head -c "$(wc -c < listed)" expected | cmp - listed
expect_line 'exit 2'

# A repeat at the far end is found before anything is printed.
echo 'c1,1,2,3,4,5,6,7,8' >> cards.csv
"$PROGRAM" --ranks cards.csv > listed 2> out && exit 1
expect_line 'tasting: line 100002: "c1" already has a card, on line 2'
[ ! -s listed ]

# So is one whose two cards go to different readers.
echo ' c1 ,1.5,2,3,4,5,6,7,8' >> raised.csv
"$PROGRAM" raised.csv > listed 2> out && exit 1
expect_line 'tasting: line 100002: "c1" already has a card, on line 2'

# So is the first line that isn't UTF-8, in a file, a redirection or a pipe.
{ cat sorted.csv; printf 'Jos\351,1,2\nZo\353,2,1\n'; } > latin.csv
for command in '"$PROGRAM" latin.csv' '"$PROGRAM" < latin.csv' 'cat latin.csv | "$PROGRAM"'; do
  eval "$command" > listed 2> out || echo "exit $?" >> out
  expect_line "tasting: line 100002: the cards aren't UTF-8 text"
  expect_line 'exit 1'
  [ ! -s listed ]
done

# The longest menu for a report.
make_cards 3 100
"$PROGRAM" --shuffles 99 cards.csv > out
expect_line 'Cards: 3 used, 0 excluded as incomplete'
expect_line 'No clear favorite'

# The longest for --ranks, on which every card's ranks still add up to 1 + 2 + … + 32,767.
make_cards 3 32767
"$PROGRAM" --ranks cards.csv > listed 2> out
expect_line 'Cards: 3 used, 0 excluded as incomplete'
awk -F, 'NR > 1 { sum = 0; for (i = 2; i <= NF; i++) sum += $i; right += sum == 32767 * 16384 }
  END { exit right != 3 }' listed
"$PROGRAM" cards.csv > listed 2> out && exit 1
expect_line 'tasting: line 1: there are more than 100 dishes'
[ ! -s listed ]

# An export of a million cards in a dozen groups, some with comments of two lines.
make_cards 1000000 4
awk -F, 'NR == 1 { print "Time,Email,Region,d1,Notes,d2,d3,d4"; next } {
  note = NR % 50 ? "" : "\"late,\n1,2,3\""
  print "10:00," $1 ",r" NR % 12 "," $2 "," note "," $3 "," $4 "," ($5 == "" ? "n/a" : $5)
}' cards.csv > export.csv
set -- --customer Email --dish d1 --dish d2 --dish d3 --dish d4 --blank n/a export.csv
"$PROGRAM" --ranks cards.csv > expected 2> err
"$PROGRAM" --ranks "$@" 2> err | cmp expected -

# Its report is what cleaning and splitting it by hand gives.
"$PROGRAM" --shuffles 250 cards.csv > expected
for region in 0 1 10 11 2 3 4 5 6 7 8 9; do
  printf '\n== Region: r%s ==\n' "$region"
  awk -v region="$region" 'NR == 1 || NR % 12 == region' cards.csv |
    "$PROGRAM" --shuffles 250 --threshold 0.0041
done >> expected
"$PROGRAM" --shuffles 250 --by Region "$@" | cmp expected -

# The most groups, on the longest menu.
make_cards 300 100
awk '{ print $0 "," (NR == 1 ? "Town" : int((NR - 2) / 3)) }' cards.csv |
  "$PROGRAM" --by Town --threshold 0.5 --shuffles 199 > out
[ "$(grep -c '^Chance threshold: 0.005,' out)" = 100 ]

# A million cards, of which 400,000 are second tries. Half of those are dated before the first.
make_cards 1000000 4
awk -F, -v OFS=, 'NR == 1 { print $0, "Sent", "Region"; next } {
  card = NR - 1
  $1 = "c" (card - 1) % 600000
  day = card <= 600000 ? "05" : card <= 800000 ? "06" : "04"
  print $0, "2027-01-" day " 10:00", "r" card % 7
}' cards.csv > resent.csv

# They give what deleting the replaced ones by hand gives.
awk -F, 'NR == FNR { if ($5 != "" && $6 > latest[$1]) latest[$1] = $6; next }
  $5 == "" || $6 == latest[$1]' resent.csv resent.csv > kept.csv
set -- --shuffles 250 --dish d1 --dish d2 --dish d3 --dish d4
"$PROGRAM" --ranks "$@" kept.csv > expected 2> err
"$PROGRAM" --ranks --latest Sent "$@" resent.csv 2> out | cmp expected -
expect_line 'Cards: 594,000 used, 10,000 excluded as incomplete, 396,000 excluded as replaced'
"$PROGRAM" --by Region "$@" kept.csv > expected
"$PROGRAM" --by Region --latest Sent "$@" resent.csv > out
sed 's/, [0-9,]* excluded as replaced$//' out | cmp expected -
[ "$(tr -d , < out | awk '/^Cards:/ && NR > 1 { sum += $8 } END { print sum }')" = 396000 ]
