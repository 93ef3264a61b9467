// Why dealing the cards one by one keeps each card's ranks, and adds up what each dish gets.
part of shuffle

proof fn piles_count_cards(piles: [Pile], card: [Int]) {
  claim cards_of(piles).count(other => other == card)
    == piles.sum(pile => if pile.ranks == card { pile.count } else { 0 })

  if piles.last() is some(last) {
    piles_count_cards(piles[..piles.size - 1], card)
    copies_count(last.ranks, last.count, card)
  }
}

proof fn copies_count(copied: [Int], count: Size, card: [Int]) {
  claim copies(copied, count).count(other => other == card)
    == if copied == card { count } else { 0 }
}

proof fn entries_have_each_key_once(piles: Map<List<DoubledRank>, Int>, card: List<DoubledRank>) {
  claim piles.entry_list().sum(entry => if entry.key == card { entry.value } else { 0 })
    == (piles.get(card) else 0)
}

pub proof fn no_cards_give_no_totals(totals: [Int]) {
  require every total in totals { total == 0 }
  claim is_reshuffle(totals, [])
}

proof fn hands_show_a_reshuffle(hands: Hands, totals: [Int], cards: [List<Int>]) {
  require is_deal(hands.cards, totals, cards)
  claim is_reshuffle(totals, cards)
}

pub proof fn one_more_hand(
  totals: [Int],
  cards: [List<Int>],
  hand: [Int],
  card: [Int],
  now: [Int],
) {
  require is_reshuffle(totals, cards), is_permutation(hand, card)
  require hand.size == totals.size, now.size == totals.size
  require every dish in 0..now.size { now[dish] == totals[dish] + hand[dish] }
  claim is_reshuffle(now, cards + [card])

  unfold is_reshuffle(totals, cards)
  prove every hands: Hands {
    if is_deal(hands.cards, totals, cards) { is_reshuffle(now, cards + [card]) }
  } by {
    hands_show_a_reshuffle(Hands { cards: hands.cards + [hand] }, now, cards + [card])
  }
}

// Each dish's total in one lane, with what hasn't been carried into it yet.
spec fn running_totals(totals: [Totals], sums: [Row], lane: Int) -> [Int] {
  require 0 <= lane < lanes, sums.size == totals.size
  claim result.size == totals.size
  claim every dish in 0..totals.size { result[dish] == totals[dish][lane] + sums[dish][lane] }

  range_list(0, totals.size).map(dish => totals[dish][lane] + sums[dish][lane])
}

spec fn have_dealt(totals: [Totals], sums: [Row], cards: [List<Int>]) -> Bool {
  sums.size == totals.size
    and every lane in 0..lanes { is_reshuffle(running_totals(totals, sums, lane), cards) }
}

proof fn nothing_is_dealt(totals: [Totals], sums: [Row]) {
  require sums.size == totals.size
  require every dish in 0..sums.size {
    every lane in 0..lanes { sums[dish][lane] == 0 and totals[dish][lane] == 0 }
  }

  claim have_dealt(totals, sums, [])
}

spec fn is_added(sums: [Row], before: [Row], hand: [Row]) -> Bool {
  before.size == sums.size and hand.size == sums.size and every dish in 0..sums.size {
    every lane in 0..lanes { sums[dish][lane] == before[dish][lane] + hand[dish][lane] }
  }
}

proof fn one_more_is_dealt(
  totals: [Totals],
  before: [Row],
  cards: [List<Int>],
  hand: [Row],
  card: [Int],
  sums: [Row],
) {
  require have_dealt(totals, before, cards),
    is_dealt(hand, card, card.size),
    is_added(sums, before, hand)
  claim have_dealt(totals, sums, cards + [card])

  prove every lane in 0..lanes {
    is_reshuffle(running_totals(totals, sums, lane), cards + [card])
  } by {
    one_more_hand(
      running_totals(totals, before, lane),
      cards,
      small_column(hand, lane),
      card,
      running_totals(totals, sums, lane),
    )
  }
}

// In each lane, the hand starts with the card's first `count` ranks, in some order.
spec fn is_dealt(hand: [Row], card: [Int], count: Int) -> Bool {
  hand.size == card.size and 0 <= count <= card.size and every lane in 0..lanes {
    is_permutation(small_column(hand, lane)[..count], card[..count])
  }
}

spec fn is_in_range(hand: [Row]) -> Bool {
  every dish in 0..hand.size {
    every lane in 0..lanes { hand[dish][lane] <= 2 * hand.size }
  }
}

proof fn hand_is_in_range(hand: [Row], card: [Int]) {
  require is_dealt(hand, card, card.size), every rank in card { rank <= 2 * card.size }
  claim is_in_range(hand)
}

// In the lanes below `done`, the rank has gone to its place, and the one that was there to the end.
spec fn is_placed(hand: [Row], before: [Row], rank: Int, places: Row, done: Int) -> Bool {
  hand.size == before.size
    and (every place in places { place < hand.size })
    and every at in 0..hand.size {
      every lane in 0..lanes {
        hand[at][lane]
          == if lane < done and at == places[lane] {
            rank
          } else if lane < done and at == hand.size - 1 {
            before[places[lane]][lane]
          } else {
            before[at][lane]
          }
      }
    }
}

proof fn one_more_is_placed(before: [Row], hand: [Row], card: [Int], at: Int, places: Row) {
  require hand.size == card.size, at < card.size, is_dealt(before, card, at)
  require is_placed(hand[..at + 1], before[..at + 1], card[at], places, lanes)
  claim is_dealt(hand, card, at + 1)

  prove every lane in 0..lanes {
    is_permutation(small_column(hand, lane)[..at + 1], card[..at + 1])
  } by {
    (was, now, place) =
      (small_column(before, lane)[..at], small_column(hand, lane)[..at + 1], Int(places[lane]))
    prove now
      == if place == at {
        was + [card[at]]
      } else {
        was.with_item_at(place, card[at]) + [was[place]]
      }

    prove card[..at + 1] == card[..at] + [card[at]]
  }
}
