// All that a report needs to know about the cards' ranks. It doesn't grow with the number of cards
// unless the menu is long, and separate cores' ledgers can be merged.
import ./network { SmallRow, small_lanes }
import ./ranks { DishCount, DoubledRank }

// `totals` has each dish's total of doubled ranks. `piles` counts the cards by their sorted ranks.
pub type Ledger {
  pub readonly totals: List<Int>,
  pub readonly piles: Map<List<DoubledRank>, Int> = Map(),
}

pub fn Ledger.new(dish_count: DishCount) -> Ledger { Ledger { totals: List.filled(dish_count, 0) } }

// The ranks come one card after another.
pub fn Ledger.of(doubled_ranks: [DoubledRank], dish_count: DishCount) -> Ledger {
  require doubled_ranks.size % dish_count == 0

  var ledger = Ledger(dish_count)
  for card in doubled_ranks.chunks(dish_count) {
    for dish, rank in card { ledger.totals[dish] += rank }
    ledger.piles.increment(card.sorted())
  }

  ledger
}

// Adds cards whose ranks are in lanes, as `QuickCards.ranks` returns them. Their doubled ranks are
// below 64, so a card is counted by the set of them, which needs no sorting.
pub simd fn Ledger.add_lanes(edit self, rows: [SmallRow], card_count: Size) {
  var counts = Map<u64, Int>()
  for batch in 0..card_count.ceil_div(small_lanes) {
    cards = min(card_count - batch * small_lanes, small_lanes)
    var rank_sets = [u64(0); small_lanes]
    for dish, row in rows.chunk(batch, @totals.size) {
      for lane in 0..small_lanes { rank_sets[lane] |= u64(1) << row[lane] }
      @totals[dish] += row[..cards].sum(rank => Int(rank))
    }

    for rank_set in rank_sets[..cards] { counts.increment(rank_set) }
  }

  for rank_set, count in counts { @piles.get_or_insert(sorted_ranks(rank_set), 0) += count }
}

// A doubled rank is its first place plus its last, so it says how many dishes share it.
fn sorted_ranks(rank_set: u64) -> List<DoubledRank> {
  var ranks = List<DoubledRank>(), rest = rank_set
  while rest != 0 {
    rank = rest.trailing_zeros()
    first_place = ranks.size + 1
    ranks.grow_to(rank - first_place, DoubledRank(rank))
    rest &= rest - 1
  }

  ranks
}

pub fn Ledger.merge(edit self, other: Ledger) {
  require other.totals.size == @totals.size

  for dish, total in other.totals { @totals[dish] += total }
  for ranks, count in other.piles { @piles.get_or_insert(ranks, 0) += count }
}
