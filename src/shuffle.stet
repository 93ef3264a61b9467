// Reshuffles the ranks on every card, and adds up what each dish gets. Each lane of a vector holds
// a separate reshuffle of the whole tasting.
part proofs/shuffle

import ./dice { Choice, Dice, Row, lanes, pick }
import ./ledger { Ledger, is_ranked_card, total_for }
import ./network { small_column }
import ./ranks { DishCount, DoubledRank }
import ./short_shuffle { Tables }

// One roll places as many ranks as it can while they have at most this many arrangements, so it's
// enough for a card of seven dishes. With more, too many rolls would be spare.
const max_outcomes = 5040

// Past this position, it's quicker to swap in each lane by itself than to visit every position.
const max_swept_position = 32

// With fewer cards, it's quicker to deal them than to set up and empty a short menu's counters.
const min_cards_for_tables = 200

// A dish's total in each lane.
pub type Totals = [Int; lanes]

// Cards that have the same ranks, on whichever dishes.
pub data Pile { ranks: List<DoubledRank>, count: Size }

// The piles' cards, one by one.
pub spec fn cards_of(piles: [Pile]) -> [List<Int>] {
  last = piles.last() else return []
  cards_of(piles[..piles.size - 1]) + copies(last.ranks, last.count)
}

pub spec fn copies(card: [Int], count: Int) -> [List<Int>] {
  decreases count
  claim result.size == max(count, 0)

  if count <= 0 { [] } else { copies(card, count - 1) + [card] }
}

// Each card's ranks, in the order that they were dealt to the dishes.
spec data Hands { cards: List<List<Int>> }

// The rule. These are the dishes' totals after each card's ranks were put in some order.
pub spec fn is_reshuffle(totals: [Int], cards: [List<Int>]) -> Bool {
  opaque
  any hands: Hands { is_deal(hands.cards, totals, cards) }
}

spec fn is_deal(hands: [List<Int>], totals: [Int], cards: [List<Int>]) -> Bool {
  hands.size == cards.size
    and (every at in 0..cards.size { is_permutation(hands[at], cards[at]) })
    and every dish, total in totals { total == total_for(dish, hands) }
}

pub spec fn totals_in(totals: [Totals], lane: Int) -> [Int] {
  require 0 <= lane < lanes
  claim result.size == totals.size
    and every dish in 0..totals.size { result[dish] == totals[dish][lane] }

  totals.map(total => total[lane])
}

// The positions in `start..end`, whose ranks are placed by one roll.
data Draw { start: u16, end: u16, choice: Choice }

// A short menu has tables, which are a quicker way to the same totals.
pub type Deck {
  pub readonly dish_count: DishCount,
  piles: List<Pile>,
  draws: List<Draw>,
  tables: Tables?,
}
  claim every pile in @piles { is_ranked_card(pile.ranks, @dish_count) }
  claim fill_up_to(@draws, @dish_count)
  claim if @tables is some(tables) { tables.dish_count == @dish_count }

pub spec fn Deck.cards(self) -> [List<Int>] { cards_of(@piles) }

// A deck forgets the order of the cards and of the dishes, so neither can affect a reshuffle.
pub fn Deck.new(ledger: Ledger) -> Deck {
  claim result.dish_count == ledger.totals.size
  claim every card: List<DoubledRank> {
    result.cards().count(other => other == card) == ledger.pile_size(card)
  }

  dish_count = DishCount(ledger.totals.size)
  var piles = ledger.piles.map((card, count) => Pile { ranks: card, count })
  piles.sort_by(pile => pile.ranks[..])
  prove every card: List<DoubledRank> {
    cards_of(piles).count(other => other == card) == ledger.pile_size(card)
  } by {
    piles_count_cards(piles, card)
    entries_have_each_key_once(ledger.piles, card)
  }

  draws = plan_draws(dish_count)
  suits_tables = dish_count <= short_shuffle.max_table_dishes
    and piles.sum(pile => pile.count) >= min_cards_for_tables
  tables: Tables? = if suits_tables { Tables(dish_count, draws[0].choice) } else { none }
  Deck { dish_count, piles, draws, tables }
}

pub fn Deck.rank_count(self) -> Int { @dish_count * @piles.sum(pile => pile.count) }

// The draws place the rank at each position from 1 to `end` once, in order.
spec fn fill_up_to(draws: [Draw], end: Int) -> Bool {
  end == next_position(draws, draws.size) and every at, draw in draws {
    draw.start == next_position(draws, at) and draw.start < draw.end <= end
  }
}

spec fn next_position(draws: [Draw], done: Int) -> Int {
  if draws.get(done - 1) is some(draw) { draw.end } else { 1 }
}

// The rank at position i has i + 1 places to go.
fn plan_draws(dish_count: DishCount) -> List<Draw> {
  claim fill_up_to(result, dish_count)

  var draws = List<Draw>(), start = 1
  while start < dish_count {
    var end = start + 1, outcomes = end
    while end < dish_count and outcomes * (end + 1) <= max_outcomes {
      end += 1
      outcomes *= end
    }

    draws.push(Draw { start: u16(start), end: u16(end), choice: Choice(u16(outcomes)) })
    start = end
  }

  draws
}

// Returns each dish's total of doubled ranks, after a different reshuffle in each lane.
pub fn Deck.reshuffle(self, start: Dice) -> List<Totals> {
  claim result.size == @dish_count
  claim every lane in 0..lanes { is_reshuffle(totals_in(result, lane), @cards()) }

  if @tables is some(tables) { tables.reshuffle(@piles, start) } else { @deal_every_card(start) }
}

simd fn Deck.deal_every_card(self, start: Dice) -> List<Totals> {
  claim result.size == @dish_count
  claim every lane in 0..lanes { is_reshuffle(totals_in(result, lane), @cards()) }

  var source = copy start
  var hand: List<Row> = List.filled(@dish_count, [0; lanes])
  var totals: List<Totals> = List.filled(@dish_count, [0; lanes])

  // Ranks are added up in 16 bits, and carried into the totals before those could overflow.
  var sums = copy hand
  cards_per_carry = 65_535 / (2 * @dish_count)
  var room = cards_per_carry
  proof nothing_is_dealt(totals, sums)
  for at, pile in @piles {
    invariant room > 0 and has_room(sums, room)

    for dealt in 0..pile.count {
      spec done = cards_of(@piles[..at]) + copies(pile.ranks, dealt)

      // The sums have room for another card, and with the totals they hold every card so far.
      invariant room > 0 and has_room(sums, room)
      invariant have_dealt(totals, sums, done)

      deal(pile.ranks, @draws, edit source, edit hand)
      spec before = sums
      proof hand_is_in_range(hand, pile.ranks)
      add_hand(edit sums, hand, proof_only(room))
      proof one_more_is_dealt(totals, before, done, hand, pile.ranks, sums)
      room -= 1
      if room == 0 {
        carry(edit sums, edit totals)
        room = cards_per_carry
      }
    }
  }

  carry(edit sums, edit totals)
  prove every lane in 0..lanes {
    totals_in(totals, lane) == running_totals(totals, sums, lane)
  }

  totals
}

// This many more cards fit in the sums, even if one dish comes last on all of them.
spec fn has_room(sums: [Row], cards: Int) -> Bool {
  every dish in 0..sums.size {
    every lane in 0..lanes { sums[dish][lane] + cards * 2 * sums.size <= 65_535 }
  }
}

// The sums never wrap.
inline fn add_hand(edit sums: [Row], hand: [Row], room: ProofOnly<Int>) {
  proved require hand.size == sums.size and room > 0 and has_room(sums, room) and is_in_range(hand)
  claim is_added(sums, old sums, hand) and has_room(sums, room - 1)

  for dish, dealt in hand {
    var sum = sums[dish]
    for lane in 0..lanes { sum[lane] = sum[lane] +% dealt[lane] }
    sums[dish] = sum
  }
}

// Puts one card's ranks into `hand`, in a random order in each lane. This is the inside-out form of
// the Fisher-Yates shuffle.
inline fn deal(card: [DoubledRank], draws: [Draw], edit source: Dice, edit hand: [Row]) {
  proved require hand.size == card.size and fill_up_to(draws, card.size)
  claim is_dealt(hand, card, card.size)

  hand[0] = [card[0]; lanes]
  for number, draw in draws {
    invariant is_dealt(hand, card, next_position(draws, number))

    var rolls = source.fair_rolls(draw.choice)
    for at in draw.start..draw.end {
      // The hand's first `at` positions have the card's first `at` ranks.
      invariant is_dealt(hand, card, at)

      places = pick(edit rolls, u16(at + 1))
      spec before = hand
      if at <= max_swept_position {
        place_by_sweep(card[at], places, edit hand[..at + 1])
      } else {
        place_by_lane(card[at], places, edit hand[..at + 1])
      }

      proof one_more_is_placed(before, hand, card, at, places)
    }
  }
}

// Puts `rank` in each lane's place, and moves the rank that was there to the last position. A lane
// can't index by itself, so this visits every position, and swaps in the lanes that picked it.
inline fn place_by_sweep(rank: DoubledRank, places: Row, edit hand: [Row]) {
  proved require hand.size <= 65_535 and every place in places { place < hand.size }
  claim is_placed(hand, old hand, rank, places, lanes)

  last = hand.size - 1
  var moved: Row = [rank; lanes], position: Row = [0; lanes]
  for at, edit slot in hand[..last] {
    invariant every lane in 0..lanes {
      position[lane] == at
        and moved[lane] == if places[lane] < at { (old hand)[places[lane]][lane] } else { rank }
    }

    invariant every done in 0..at {
      every lane in 0..lanes {
        hand[done][lane] == if places[lane] == done { rank } else { (old hand)[done][lane] }
      }
    }

    var row = slot
    for lane in 0..lanes {
      is_picked = places[lane] == position[lane]
      moved[lane] = if is_picked { row[lane] } else { moved[lane] }
      row[lane] = if is_picked { rank } else { row[lane] }
      position[lane] = position[lane] +% 1
    }

    slot = row
  }

  hand[last] = moved
}

// Does the same as `place_by_sweep`, in a time that doesn't grow with the menu.
fn place_by_lane(rank: DoubledRank, places: Row, edit hand: [Row]) {
  proved require every place in places { place < hand.size }
  claim is_placed(hand, old hand, rank, places, lanes)

  last = hand.size - 1
  for lane, place in places {
    hand[last][lane] = hand[place][lane]
    hand[place][lane] = rank
  }
}

inline fn carry(edit sums: [Row], edit totals: [Totals]) {
  proved require sums.size == totals.size
  claim every dish in 0..sums.size {
    every lane in 0..lanes { sums[dish][lane] == 0 }
  }

  claim every lane in 0..lanes {
    running_totals(totals, sums, lane) == running_totals(old totals, old sums, lane)
  }

  for dish, edit sum in sums {
    edit total = totals[dish]
    for lane in 0..lanes { total[lane] += sum[lane] }
    sum = [0; lanes]
  }
}
