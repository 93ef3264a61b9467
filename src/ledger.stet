// All that a report needs to know about the cards' ranks. It doesn't grow with the number of cards
// unless the menu is long, and separate cores' ledgers can be merged.
part proofs/ledger

import masks
import ./network { SmallRow, is_rising, small_lanes }
import ./pair_sums { PairSums }
import ./ranks { DishCount, DoubledRank, cards_in, is_ranking }
import ./small_ranks { card_in_lanes }

// `totals` has each dish's total of doubled ranks. `piles` counts the cards by their sorted ranks.
pub type Ledger {
  pub readonly totals: List<Int>,
  pub readonly pair_sums: PairSums,
  pub readonly piles: Map<List<DoubledRank>, Int> = Map(),
}
  claim every card, _ in @piles { is_ranked_card(card, @totals.size) }
  claim @pair_sums.rows.size == @totals.size

pub spec fn is_ranked_card(card: [Int], dish_count: Int) -> Bool {
  card.size == dish_count and is_ranking(card)
}

// The ledger has these cards' ranks, and no others. Each dish has the total of its own ranks, each
// pair has its own sums, and each card is in the one pile that has its ranks.
pub spec fn Ledger.holds(self, cards: [List<Int>]) -> Bool {
  (every dish, total in @totals { total == total_for(dish, cards) })
    and @pair_sums.are_of(cards)
    and every pile: List<DoubledRank> { @pile_size(pile) == count_like(pile, cards) }
}

pub spec fn total_for(dish: Int, cards: [List<Int>]) -> Int {
  cards.sum(card => card.get(dish) else 0)
}

pub spec fn count_like(pile: [Int], cards: [List<Int>]) -> Int {
  cards.count(card => in_order(card) == pile)
}

pub spec fn Ledger.pile_size(self, pile: List<DoubledRank>) -> Int { @piles.get(pile) else 0 }

pub fn Ledger.new(dish_count: DishCount) -> Ledger {
  claim result.totals.size == dish_count and result.holds([])

  Ledger { totals: List.filled(dish_count, 0), pair_sums: PairSums(dish_count) }
}

// The ranks come one card after another.
pub fn Ledger.of(doubled_ranks: [DoubledRank], dish_count: DishCount) -> Ledger {
  spec cards = cards_in(doubled_ranks, dish_count)
  require doubled_ranks.size % dish_count == 0
  proved require every card in cards { is_ranking(card) }
  claim result.totals.size == dish_count and result.holds(cards)

  var ledger = Ledger(dish_count)
  for at in 0..doubled_ranks.size / dish_count {
    invariant ledger.totals.size == dish_count and ledger.holds(cards[..at])

    card = doubled_ranks.chunk(at, dish_count)
    prove card == cards[at]
    ledger.add_card(card)
    prove cards[..at + 1] == cards[..at] + [card]
  }

  ledger
}

pub spec fn Ledger.has_added(self, before: Ledger, cards: [List<Int>]) -> Bool {
  @totals.size == before.totals.size
    and (every dish, total in @totals { total == before.totals[dish] + total_for(dish, cards) })
    and @pair_sums.have_added(before.pair_sums, cards)
    and every pile: List<DoubledRank> {
      @pile_size(pile) == before.pile_size(pile) + count_like(pile, cards)
    }
}

fn Ledger.add_card(edit self, card: [DoubledRank]) {
  proved require is_ranked_card(card, @totals.size)
  claim @has_added(old self, [card])

  for dish, rank in card { @totals[dish] += rank }
  @pair_sums.add_card(card)
  pile = card.sorted()
  proof ranks.any_order_is_a_ranking(card, pile)
  proof ranks.one_rising_order(pile, in_order(card))
  @piles.get_or_insert(take pile, 0) += 1
}

// The first `count` cards whose ranks are in lanes.
pub spec fn cards_in_lanes(rows: [SmallRow], dish_count: Int, count: Int) -> [List<Int>] {
  claim result.size == max(count, 0)
  claim every at in 0..count { result[at] == card_in_lanes(rows, dish_count, at) }

  range_list(0, count).map(at => card_in_lanes(rows, dish_count, at))
}

// Adds cards whose ranks are in lanes, as `QuickCards.ranks` returns them. Their doubled ranks are
// below 64, so a card is counted by the set of them, which needs no sorting.
pub simd fn Ledger.add_lanes(edit self, rows: [SmallRow], card_count: Size) {
  spec cards = cards_in_lanes(rows, old @totals.size, card_count)
  proved require every card in cards { is_ranking(card) }
  claim @has_added(old self, cards)

  var counts = Map<u64, Int>()
  for batch in 0..card_count.ceil_div(small_lanes) {
    spec done = cards[..min(batch * small_lanes, card_count)]

    invariant every dish, total in @totals { total == (old @totals)[dish] + total_for(dish, done) }
    invariant @pair_sums.have_added(old @pair_sums, done)
    invariant are_counted(counts, done, @totals.size)

    first = batch * small_lanes
    used_lanes = min(card_count - first, small_lanes)
    batch_rows = rows.chunk(batch, @totals.size)
    prove every lane in 0..used_lanes {
      cards[first + lane] == network.small_column(batch_rows, lane)
    }

    spec (before, added) = (@pair_sums, pair_sums.first_cards(batch_rows, used_lanes))
    @pair_sums.add_lanes(batch_rows, used_lanes)
    prove cards[..first + used_lanes] == done + added
    proof pair_sums.additions_join(old @pair_sums, done, before, added, @pair_sums)
    rank_sets = add_batch(edit @totals, batch_rows, used_lanes)
    for lane, rank_set in rank_sets[..used_lanes] {
      invariant are_counted(counts, cards[..first + lane], @totals.size)

      count_card(
        edit counts,
        rank_set,
        proof_only(cards[..first + lane]),
        proof_only(cards[first + lane]),
      )
    }

    prove every dish in 0..@totals.size {
      total_for(dish, cards[..first + used_lanes])
        == total_for(dish, cards[..first]) + batch_rows[dish][..used_lanes].sum()
    } by {
      lanes_add_up(cards, first, dish, batch_rows[dish], used_lanes)
    }
  }

  @add_piles(counts)
}

// Adds up the first lanes of each dish's row, and returns the set of ranks in each lane.
inline fn add_batch(edit totals: [Int], rows: [SmallRow], used_lanes: Int) -> [u64; small_lanes] {
  proved require rows.size == totals.size and 0 <= used_lanes <= small_lanes
  claim every dish, total in totals { total == (old totals)[dish] + rows[dish][..used_lanes].sum() }
  claim every lane in 0..small_lanes { is_set_of(result[lane], network.small_column(rows, lane)) }

  var rank_sets = [u64(0); small_lanes]
  for dish, row in rows {
    invariant every lane in 0..small_lanes {
      is_set_of(rank_sets[lane], network.small_column(rows, lane)[..dish])
    }

    for lane in 0..small_lanes { rank_sets[lane] |= u64(1) << row[lane] }

    totals[dish] += row[..used_lanes].sum(rank => Int(rank))
  }

  rank_sets
}

inline fn count_card(
  edit counts: Map<u64, Int>,
  rank_set: u64,
  earlier: ProofOnly<List<List<Int>>>,
  card: ProofOnly<List<Int>>,
) {
  proved require are_counted(counts, earlier, card.size)
    and is_ranking(card)
    and is_set_of(rank_set, card)
  claim are_counted(counts, earlier + [card], card.size)

  proof set_gives_sorted_ranks(rank_set, card)
  counts.get_or_insert(rank_set, 0) += 1
}

fn Ledger.add_piles(edit self, counts: Map<u64, Int>) {
  proved require every rank_set, _ in counts {
    is_ranked_card(ranks_below(rank_set, 64), @totals.size)
  }

  claim @totals == old @totals and @pair_sums == old @pair_sums
  claim every pile: List<DoubledRank> {
    @pile_size(pile) == (old self).pile_size(pile) + counted_like(pile, counts.entry_list())
  }

  spec entries = counts.entry_list()
  spec var done = 0
  for rank_set, count in counts {
    invariant every pile: List<DoubledRank> {
      @pile_size(pile) == (old self).pile_size(pile) + counted_like(pile, entries[..done])
    }

    @piles.get_or_insert(sorted_ranks(rank_set), 0) += count
    spec done += 1
  }
}

// A doubled rank is its first place plus its last, so it says how many dishes share it.
fn sorted_ranks(rank_set: u64) -> List<DoubledRank> {
  claim result == ranks_below(rank_set, 64)

  var sorted = List<DoubledRank>(), rest = rank_set
  spec var from = 0
  while rest != 0 {
    invariant 0 <= from <= 64 and sorted == ranks_below(rank_set, from)
    invariant every bit in 0..64 {
      has_bit(rest, bit) == (bit >= from and has_bit(rank_set, bit))
    }

    rank = masks.first_set_bit(rest)
    proof no_ranks_between(rank_set, from, rank)
    first_place = sorted.size + 1
    sorted.grow_to(rank - first_place, DoubledRank(rank))
    rest = masks.clear_first_set_bit(rest)
    spec from = rank + 1
  }

  proof no_ranks_between(rank_set, from, 64)
  sorted
}

pub fn Ledger.merge(edit self, other: Ledger) {
  require other.totals.size == @totals.size
  claim @is_sum_of(old self, other)

  for dish, total in other.totals { @totals[dish] += total }
  @pair_sums.merge(other.pair_sums)
  for pile, count in other.piles { @piles.get_or_insert(pile, 0) += count }
}

pub spec fn Ledger.is_sum_of(self, a: Ledger, b: Ledger) -> Bool {
  @totals.size == a.totals.size
    and @totals.size == b.totals.size
    and (every dish, total in @totals { total == a.totals[dish] + b.totals[dish] })
    and @pair_sums.are_sum_of(a.pair_sums, b.pair_sums)
    and every pile: List<DoubledRank> { @pile_size(pile) == a.pile_size(pile) + b.pile_size(pile) }
}
