// The plain version shuffles a list for each lane, with the same rolls. A roll stands for one
// outcome, whose digits say where each rank goes.
fn plain_reshuffle(deck: Deck, start: Dice) -> List<Totals> {
  var source = copy start, totals: List<Totals> = List.filled(deck.dish_count, [0; lanes])
  for pile in deck.piles {
    for _ in 0..pile.count {
      var hands = List.filled(lanes, pile.ranks)
      for draw in deck.draws {
        for lane, roll in source.fair_rolls(draw.choice) {
          var weight = outcomes_of(draw)
          outcome = Int(roll) * weight / 65_536
          for at in Int(draw.start)..Int(draw.end) {
            weight /= at + 1
            hands[lane].swap(at, outcome / weight % (at + 1))
          }
        }
      }

      for lane, hand in hands {
        for dish, rank in hand { totals[dish][lane] += rank }
      }
    }
  }

  totals
}

fn outcomes_of(draw: Draw) -> Int {
  var product = 1
  for at in Int(draw.start)..Int(draw.end) { product *= at + 1 }
  product
}

fn untied_card(dish_count: DishCount) -> List<DoubledRank> {
  List.filled_by(dish_count, dish => DoubledRank(2 * dish + 2))
}

// Counts how often each value of `key` comes up, in 32 reshuffles of one card for each stream.
fn tally(dish_count: DishCount, streams: Int, key: fn([Int]) -> Int) -> List<Int> {
  deck = Deck(Ledger.of(untied_card(dish_count), dish_count))
  var counts = Map<Int, Int>()
  for stream in 0..streams {
    totals = deck.reshuffle(Dice(7, stream))
    for lane in 0..lanes { counts.increment(key(totals.map(total => total[lane]))) }
  }

  counts.values()
}

fn chi_squared(counts: [Int]) -> F64 {
  expected = F64(counts.sum()) / F64(counts.size)
  counts.map(count => (F64(count) - expected).powi(2) / expected).sum()
}

// A deck only does this for itself if it has many cards.
fn Deck.reshuffle_by_tables(self, start: Dice) -> List<Totals> {
  Tables(@dish_count, @draws[0].choice).reshuffle(@piles, start)
}

type SmallMenu = Int where 2 <= it <= 12

test "it gives the plain version's totals" (scores: List<u8>, dish_count: SmallMenu, seed: Int) {
  whole_cards = scores[..scores.size.round_down(dish_count)].map(score => Int(score % 5))
  deck = Deck(Ledger.of(ranks.rank_cards(whole_cards, dish_count), dish_count))
  expected = plain_reshuffle(deck, Dice(seed, 0))
  expect deck.reshuffle(Dice(seed, 0)) == expected
  if dish_count <= short_shuffle.max_table_dishes {
    expect deck.reshuffle_by_tables(Dice(seed, 0)) == expected
  }
}

// Each number below 2^(n - 1) says which neighbors are tied on a sorted card of n dishes.
fn card_with_ties(dish_count: DishCount, ties: Int) -> List<DoubledRank> {
  scores = List.filled_by(dish_count, dish => (~ties & ((1 << dish) - 1)).count_ones())
  ranks.rank_cards(scores, dish_count)
}

test "a short menu gets the plain version's totals, with every pattern of ties" {
  dish_count = each(2..=short_shuffle.max_table_dishes)
  var cards = List<DoubledRank>()
  for ties in 0..1 << (dish_count - 1) {
    cards.append(card_with_ties(dish_count, ties).repeat(1 + ties % 3))
  }

  deck = Deck(Ledger.of(cards, dish_count))
  expect deck.piles.size == 1 << (dish_count - 1)
  expect deck.reshuffle_by_tables(Dice(3, 0)) == plain_reshuffle(deck, Dice(3, 0))
}

test "a short menu's pile gets the plain version's totals, wherever its last block ends" {
  (dish_count, cards) = (each(7, 8), each(16, 17, 127, 128, 129))
  deck = Deck(Ledger.of(untied_card(dish_count).repeat(cards), dish_count))
  expect deck.reshuffle_by_tables(Dice(5, 0)) == plain_reshuffle(deck, Dice(5, 0))
}

// These cards' seven cuts have the same rise, so they fill its counter in 37 blocks.
test "a pile that fills a counter gets the totals of dealing every card" {
  deck = Deck(Ledger.of(untied_card(8).repeat(5000), 8))
  expect deck.reshuffle_by_tables(Dice(1, 0)) == deck.deal_every_card(Dice(1, 0))
}

test "a long menu, whose sums outgrow 16 bits, gets the plain version's totals" {
  deck = Deck(Ledger.of(List.filled(200, untied_card(400)).flat_map(card => card), 400))
  totals = deck.reshuffle(Dice(1, 0))
  expect totals.all(total => total.all(sum => sum > 65_535))
  expect totals == plain_reshuffle(deck, Dice(1, 0))
}

// No real card is like these, but they stand for the luck of coming last on every card.
test "the largest possible sums are carried in time" {
  totals = Deck(Ledger.of(List.filled(1024 * 64, DoubledRank(128)), 64)).reshuffle(Dice(1, 0))
  expect totals.all(total => total == [1024 * 128; lanes])
}

test "the draws place every rank once, by a choice of the right size" {
  dish_count = each(2, 7, 8, 100, ranks.max_dishes)
  var next = 1
  for draw in plan_draws(dish_count) {
    expect draw.start == next and draw.end > next
    expect draw.choice == Choice(u16(outcomes_of(draw)))
    next = draw.end
  }

  expect next == dish_count
}

test "a card keeps its own ranks" (scores: [u8; 9], seed: Int) {
  card = ranks.rank_cards(scores.map(score => Int(score % 6)), 9)
  totals = Deck(Ledger.of(card, 9)).reshuffle(Dice(seed, 0))
  for lane in 0..lanes {
    expect totals.map(total => DoubledRank(total[lane])).sorted() == card.sorted()
  }
}

test "a deck has every card, in an order of its own" {
  expected = [Pile { ranks: [2, 4, 6], count: 2 }, Pile { ranks: [3, 3, 6], count: 1 }]
  expect Deck(Ledger.of([6, 3, 3, 2, 4, 6, 6, 2, 4], 3)).piles == expected
  expect Deck(Ledger.of([4, 6, 2, 3, 3, 6, 2, 6, 4], 3)).piles == expected
}

// A fair shuffle passes each limit here 999 times in 1,000, and the seed is fixed.
test "every order is about as common as any other" {
  orders = tally(4, 300, hand => hand[0] * 10_000 + hand[1] * 100 + hand[2])
  expect orders.size == 24 and chi_squared(orders) < 49.7

  // These two positions are filled by different rolls.
  pairs = tally(9, 300, hand => hand[2] * 100 + hand[8])
  expect pairs.size == 72 and chi_squared(pairs) < 113.6
}
