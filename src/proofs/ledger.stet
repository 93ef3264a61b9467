// Why ledgers add up, and why the set of a card's ranks is enough to find its pile.
part of ledger

// A card's ranks, best first.
pub spec fn in_order(card: [Int]) -> [Int] {
  opaque

  claim result.size == card.size and is_permutation(result, card)
  claim is_rising(result)

  last = card.last() else return []
  others = in_order(card[..card.size - 1])
  proof lower_items_come_first(others, last)
  place = others.count(other => other < last)
  others[..place] + [last] + others[place..]
}

pub proof fn added_cards_are_held(
  before: Ledger,
  cards: [List<Int>],
  now: Ledger,
  more: [List<Int>],
) {
  require before.holds(cards), now.has_added(before, more)
  claim now.holds(cards + more)
}

pub proof fn merged_cards_are_held(
  a: Ledger,
  a_cards: [List<Int>],
  b: Ledger,
  b_cards: [List<Int>],
  merged: Ledger,
) {
  require a.holds(a_cards), b.holds(b_cards), merged.is_sum_of(a, b)
  claim merged.holds(a_cards + b_cards)
}

proof fn lanes_add_up(cards: [List<Int>], first: Int, dish: Int, row: SmallRow, count: Int) {
  require 0 <= first, 0 <= count <= small_lanes, first + count <= cards.size
  require every lane in 0..count { (cards[first + lane].get(dish) else 0) == row[lane] }
  decreases count
  claim total_for(dish, cards[..first + count])
    == total_for(dish, cards[..first]) + row[..count].sum()

  if count > 0 { lanes_add_up(cards, first, dish, row, count - 1) }
}

spec fn is_set_of(rank_set: u64, card: [Int]) -> Bool {
  (every rank in card { 0 <= rank < 64 })
    and every rank in 0..64 { has_bit(rank_set, rank) == card.has(rank) }
}

// What `sorted_ranks` makes of the ranks below `end`.
spec fn ranks_below(rank_set: u64, end: Int) -> [Int] {
  decreases end

  if end <= 0 { return [] }
  (lower, rank) = (ranks_below(rank_set, end - 1), end - 1)
  if has_bit(rank_set, rank) {
    lower + range_list(lower.size, rank - lower.size - 1).map(_ => rank)
  } else {
    lower
  }
}

proof fn no_ranks_between(rank_set: u64, from: Int, to: Int) {
  require 0 <= from <= to, every bit in from..to { not has_bit(rank_set, bit) }
  claim ranks_below(rank_set, to) == ranks_below(rank_set, from)
}

proof fn lower_items_come_first(sorted: [Int], limit: Int) {
  require is_rising(sorted)
  claim every at, item in sorted {
    (item < limit) == (at < sorted.count(other => other < limit))
  }
}

proof fn set_gives_lower_ranks(rank_set: u64, sorted: [Int], end: Int) {
  require is_ranking(sorted), is_rising(sorted), is_set_of(rank_set, sorted), 0 <= end <= 64
  decreases end
  claim ranks_below(rank_set, end) == sorted[..sorted.count(other => other < end)]

  if end > 0 {
    rank = end - 1
    set_gives_lower_ranks(rank_set, sorted, rank)
    lower_items_come_first(sorted, rank)
    lower_items_come_first(sorted, end)
    count_same(sorted, other => other <= rank, other => other < end)
    if sorted.has(rank) { unfold is_ranking(sorted) }
  }
}

proof fn set_gives_sorted_ranks(rank_set: u64, card: [Int]) {
  require is_ranking(card), is_set_of(rank_set, card)
  claim ranks_below(rank_set, 64) == in_order(card) and is_ranked_card(in_order(card), card.size)

  ranks.any_order_is_a_ranking(card, in_order(card))
  set_gives_lower_ranks(rank_set, in_order(card), 64)
}

spec fn counted_like(pile: [Int], counts: [MapEntry<u64, Int>]) -> Int {
  counts.sum(entry => if ranks_below(entry.key, 64) == pile { entry.value } else { 0 })
}

// `counts` has these cards, by their sets of ranks.
spec fn are_counted(counts: Map<u64, Int>, cards: [List<Int>], dish_count: Int) -> Bool {
  (every rank_set, _ in counts { is_ranked_card(ranks_below(rank_set, 64), dish_count) })
    and every pile: List<DoubledRank> {
      counted_like(pile, counts.entry_list()) == count_like(pile, cards)
    }
}
