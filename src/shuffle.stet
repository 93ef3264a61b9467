// Reshuffles the ranks on every card, and adds up what each dish gets. Each lane of a vector holds
// a separate reshuffle of the whole tasting.
import ./dice { Choice, Dice, Row, lanes, pick }
import ./ledger { Ledger }
import ./ranks { DishCount, DoubledRank }
import ./short_shuffle { Tables }

// One roll places as many ranks as it can while they have at most this many arrangements, so it's
// enough for a card of seven dishes. With more, too many rolls would be spare.
const max_outcomes = 5040

// Past this position, it's quicker to swap in each lane by itself than to visit every position.
const max_swept_position = 32

// With fewer cards, it's quicker to deal them than to set up and empty a short menu's counters.
const min_cards_for_tables = 200

// A dish's total in each lane.
pub type Totals = [Int; lanes]

// Cards that have the same ranks, on whichever dishes.
pub data Pile { ranks: List<DoubledRank>, count: Size }

// The positions in `start..end`, whose ranks are placed by one roll.
data Draw { start: u16, end: u16, choice: Choice }

// A short menu has tables, which are a quicker way to the same totals.
pub type Deck { dish_count: DishCount, piles: List<Pile>, draws: List<Draw>, tables: Tables? }

// A deck forgets the order of the cards and of the dishes, so neither can affect a reshuffle.
pub fn Deck.new(ledger: Ledger) -> Deck {
  dish_count = DishCount(ledger.totals.size)
  var piles = ledger.piles.map((card, count) => Pile { ranks: card, count })
  piles.sort_by(pile => pile.ranks[..])
  draws = plan_draws(dish_count)
  suits_tables =
    dish_count <= short_shuffle.max_dishes and piles.sum(pile => pile.count) >= min_cards_for_tables
  tables: Tables? = if suits_tables { Tables(dish_count, draws[0].choice) } else { none }
  Deck { dish_count, piles, draws, tables }
}

pub fn Deck.rank_count(self) -> Int { @dish_count * @piles.sum(pile => pile.count) }

// The rank at position i has i + 1 places to go.
fn plan_draws(dish_count: DishCount) -> List<Draw> {
  var draws = List<Draw>(), start = 1
  while start < dish_count {
    var end = start + 1, outcomes = end
    while end < dish_count and outcomes * (end + 1) <= max_outcomes {
      end += 1
      outcomes *= end
    }

    draws.push(Draw { start: u16(start), end: u16(end), choice: Choice(u16(outcomes)) })
    start = end
  }

  draws
}

// Returns each dish's total of doubled ranks, after a different reshuffle in each lane.
pub fn Deck.reshuffle(self, start: Dice) -> List<Totals> {
  if @tables is some(tables) { tables.reshuffle(@piles, start) } else { @deal_every_card(start) }
}

simd fn Deck.deal_every_card(self, start: Dice) -> List<Totals> {
  var source = copy start
  var hand: List<Row> = List.filled(@dish_count, [0; lanes])
  var totals: List<Totals> = List.filled(@dish_count, [0; lanes])

  // Ranks are added up in 16 bits, and carried into the totals before those could overflow.
  var sums = copy hand
  cards_per_carry = 65_535 / (2 * @dish_count)
  var room = cards_per_carry
  for pile in @piles {
    for _ in 0..pile.count {
      deal(pile.ranks, @draws, edit source, edit hand)
      for dish, dealt in hand {
        var sum = sums[dish]
        for lane in 0..lanes { sum[lane] = sum[lane] +% dealt[lane] }
        sums[dish] = sum
      }

      room -= 1
      if room == 0 {
        carry(edit sums, edit totals)
        room = cards_per_carry
      }
    }
  }

  carry(edit sums, edit totals)
  totals
}

// Puts one card's ranks into `hand`, in a random order in each lane. This is the inside-out form of
// the Fisher-Yates shuffle.
inline fn deal(card: [DoubledRank], draws: [Draw], edit source: Dice, edit hand: [Row]) {
  hand[0] = [card[0]; lanes]
  for draw in draws {
    var rolls = source.fair_rolls(draw.choice)
    for at in draw.start..draw.end {
      places = pick(edit rolls, u16(at + 1))
      if at <= max_swept_position {
        place_by_sweep(card[at], places, edit hand[..at + 1])
      } else {
        place_by_lane(card[at], places, edit hand[..at + 1])
      }
    }
  }
}

// Puts `rank` in each lane's place, and moves the rank that was there to the last position. A lane
// can't index by itself, so this visits every position, and swaps in the lanes that picked it.
inline fn place_by_sweep(rank: DoubledRank, places: Row, edit hand: [Row]) {
  last = hand.size - 1
  var moved: Row = [rank; lanes], position: Row = [0; lanes]
  for edit slot in hand[..last] {
    var row = slot
    for lane in 0..lanes {
      is_picked = places[lane] == position[lane]
      moved[lane] = if is_picked { row[lane] } else { moved[lane] }
      row[lane] = if is_picked { rank } else { row[lane] }
      position[lane] = position[lane] +% 1
    }

    slot = row
  }

  hand[last] = moved
}

// Does the same as `place_by_sweep`, in a time that doesn't grow with the menu.
fn place_by_lane(rank: DoubledRank, places: Row, edit hand: [Row]) {
  last = hand.size - 1
  for lane, place in places {
    hand[last][lane] = hand[place][lane]
    hand[place][lane] = rank
  }
}

inline fn carry(edit sums: [Row], edit totals: [Totals]) {
  for dish, edit sum in sums {
    edit total = totals[dish]
    for lane in 0..lanes { total[lane] += sum[lane] }
    sum = [0; lanes]
  }
}
