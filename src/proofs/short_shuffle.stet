// Why following sets through tables gives the totals of putting each card's ranks in some order.
//
// The sets of one card follow an order of its ranks. So the card's worst rank, less the rise at
// each cut that a dish is above, is the rank that the order gives that dish.
part of short_shuffle

// For each dish, where its rank was on the sorted card.
spec data Order { origins: List<Int> }

// The set has the dishes whose ranks came from above this cut. It has no room for an eighth.
spec fn is_above(set: u8, cut: Int, origins: [Int]) -> Bool {
  every dish in 0..min(origins.size, 7) { has_bit(set, dish) == (origins[dish] <= cut) }
}

spec fn Lookups.give(self, early: Early, late: Late, size: Int, origins: [Int]) -> Bool {
  size <= 7
    and origins.size == size
    and is_permutation(origins, range_list(0, size))
    and every cut in 0..size - 1 { is_above(@set(cut, early, late), cut, origins) }
}

spec fn has_an_order(lookups: Lookups, size: Int, early: Early, late: Late) -> Bool {
  opaque
  any order: Order { lookups.give(early, late, size, order.origins) }
}

spec fn are_right(lookups: Lookups, size: Int) -> Bool {
  every early in 0..early_outcomes {
    every late in 0..late_outcomes { has_an_order(lookups, size, early, late) }
  }
}

spec fn are_cuts(cuts: Cuts, sorted: [Int]) -> Bool {
  every cut in 0..8 {
    has_bit(cuts, cut) == (cut + 1 < sorted.size and sorted[cut] != sorted[cut + 1])
  }
}

spec fn are_others_alone(sets: Sets, before: Sets, pair: Int) -> Bool {
  every cut in 0..max_table_dishes - 1 {
    every other in 0..block_size { other == pair or sets[cut][other] == before[cut][other] }
  }
}

spec fn Lookups.have_written(
  self,
  sets: Sets,
  end: Int,
  early: Vector,
  late: Vector,
  kept: Vector,
  cuts: Cuts,
  pair: Int,
) -> Bool {
  require end <= 6,
    0 <= pair < block_size,
    every i in 0..width { early[i] < early_outcomes and late[i] < late_outcomes }

  every cut in 0..end {
    every i in 0..width {
      not has_bit(cuts, cut) or sets[cut][pair][i] == @set(cut, early[i], late[i]) & kept[i]
    }
  }
}

// One card's set for each cut.
spec fn sets_at(sets: Sets, pair: Int, byte: Int) -> [u8] {
  require 0 <= pair < block_size, 0 <= byte < width
  claim result.size == 7 and every cut in 0..7 { result[cut] == sets[cut][pair][byte] }

  range_list(0, 7).map(cut => sets[cut][pair][byte])
}

spec fn follow(sets: [u8], cuts: Cuts, size: Int, origins: [Int]) -> Bool {
  size <= sets.size + 1
    and origins.size == size
    and is_permutation(origins, range_list(0, size))
    and every cut in 0..size - 1 { not has_bit(cuts, cut) or is_above(sets[cut], cut, origins) }
}

spec fn follow_an_order(sets: [u8], cuts: Cuts, size: Int) -> Bool {
  opaque
  any order: Order { follow(sets, cuts, size, order.origins) }
}

spec fn kept_by(place: Int) -> u8 {
  require 0 <= place < 8

  0x7f & ~(u8(1) << place)
}

proof fn origins_are_in_range(origins: [Int]) {
  require is_permutation(origins, range_list(0, origins.size))
  claim every origin in origins { 0 <= origin < origins.size }
}

proof fn kept_bits(set: u8, place: Int) {
  require 0 <= place < 8
  claim every dish in 0..7 {
    has_bit(set & kept_by(place), dish) == (has_bit(set, dish) and dish != place)
  }

  claim every dish in 0..7 { has_bit(kept_by(place), dish) == (dish != place) }
}

proof fn eighth_swap(
  lookups: Lookups,
  early: Early,
  late: Late,
  place: Int,
  cuts: Cuts,
  sets: [u8],
  seven: [Int],
) {
  require lookups.give(early, late, 7, seven),
    0 <= place < 8,
    sets.size == 7,
    sets[6] == kept_by(place)
  require every cut in 0..6 {
    not has_bit(cuts, cut) or sets[cut] == lookups.set(cut, early, late) & kept_by(place)
  }

  claim follow_an_order(sets, cuts, 8)

  origins = if place == 7 { seven + [7] } else { seven.with_item_at(place, 7) + [seven[place]] }
  origins_are_in_range(seven)
  prove range_list(0, 8) == range_list(0, 7) + [7]
  prove is_permutation(origins, range_list(0, 8))
  prove every cut in 0..6 { not has_bit(cuts, cut) or is_above(sets[cut], cut, origins) } by {
    kept_bits(lookups.set(cut, early, late), place)
  }
}

proof fn looked_up_sets_follow_an_order(
  tables: Tables,
  early: Early,
  late: Late,
  kept: u8,
  cuts: Cuts,
  sets: [u8],
) {
  require sets.size == 7
  require every cut in 0..6 {
    not has_bit(cuts, cut) or sets[cut] == tables.lookups.set(cut, early, late) & kept
  }

  require if tables.dish_count == 8 {
    sets[6] == kept and any place in 0..8 { kept == kept_by(place) }
  } else {
    kept == 255
  }

  claim follow_an_order(sets, cuts, tables.dish_count)

  size = min(tables.dish_count, 7)
  prove every order: Order {
    if tables.lookups.give(early, late, size, order.origins) {
      follow_an_order(sets, cuts, tables.dish_count)
    }
  } by {
    if tables.dish_count == 8 {
      prove every place in 0..8 {
        if kept == kept_by(place) { follow_an_order(sets, cuts, 8) }
      } by {
        eighth_swap(tables.lookups, early, late, place, cuts, sets, order.origins)
      }
    }
  }
}

// How many of a block's first cards have this dish in their set, in one lane.
spec fn times_above(block: Block, cards: Int, dish: Int, lane: Int) -> Int {
  require 0 <= cards <= 2 * block_size, 0 <= lane < lanes
  decreases cards

  if cards == 0 { return 0 }
  card = cards - 1
  times_above(block, card, dish, lane) + one_if(block[card / 2][2 * lane + card % 2], dish)
}

// The rises at the cuts below `end`, for each time that this dish was above one.
spec fn rises(sets: Sets, sorted: [Int], end: Int, cards: Int, dish: Int, lane: Int) -> Int {
  require 0 <= end < sorted.size <= max_table_dishes,
    0 <= cards <= 2 * block_size,
    0 <= lane < lanes
  decreases end

  if end == 0 { return 0 }
  rises(sets, sorted, end - 1, cards, dish, lane)
    + (sorted[end] - sorted[end - 1]) * times_above(sets[end - 1], cards, dish, lane)
}

proof fn ties_have_no_rise(sets: Sets, sorted: [Int], from: Int, end: Int, cards: Int) {
  require 0 <= from <= end < sorted.size <= max_table_dishes, 0 <= cards <= 2 * block_size
  require every cut in from..end { sorted[cut] == sorted[cut + 1] }
  decreases end
  claim every dish in 0..8 {
    every lane in 0..lanes {
      rises(sets, sorted, end, cards, dish, lane) == rises(sets, sorted, from, cards, dish, lane)
    }
  }

  if from < end { ties_have_no_rise(sets, sorted, from, end - 1, cards) }
}

spec fn is_last_pair(mask: Vector, cards: Int) -> Bool {
  every i in 0..width {
    mask[i] == if cards % 2 == 1 and i % 2 == 1 { 0 } else { 255 }
  }
}

proof fn whole_pairs_count_each_card(block: Block, pairs: BlockSize, dish: Int, lane: Int) {
  require 0 <= lane < lanes
  decreases pairs
  claim times_set(block, pairs, dish, 2 * lane) + times_set(block, pairs, dish, 2 * lane + 1)
    == times_above(block, 2 * pairs, dish, lane)

  if pairs > 0 { whole_pairs_count_each_card(block, pairs - 1, dish, lane) }
}

proof fn pairs_count_each_card(
  block: Block,
  masked: Block,
  mask: Vector,
  cards: Int,
  dish: Int,
  lane: Int,
) {
  spec last = (cards - 1) / 2

  require 1 <= cards <= 2 * block_size, 0 <= lane < lanes, is_last_pair(mask, cards)
  require every pair in 0..last { masked[pair] == block[pair] }
  require every i in 0..width { masked[last][i] == block[last][i] & mask[i] }

  claim times_set(masked, last + 1, dish, 2 * lane)
      + times_set(masked, last + 1, dish, 2 * lane + 1)
    == times_above(block, cards, dish, lane)

  whole_pairs_count_each_card(block, last, dish, lane)
  prove masked[last][2 * lane] == block[last][2 * lane]
  prove masked[last][2 * lane + 1] == if cards % 2 == 1 { 0 } else { block[last][2 * lane + 1] }
}

spec fn in_lane(counter: BitCounter, dish: Int, lane: Int) -> Int {
  require 0 <= dish < 8, 0 <= lane < lanes

  counter.count(dish, 2 * lane) + counter.count(dish, 2 * lane + 1)
}

// The rises that the counters hold for a dish, which are still to come off its total.
spec fn held(counters: Counters, dish: Int, lane: Int) -> Int {
  opaque

  require 0 <= dish < 8, 0 <= lane < lanes

  range_list(0, counters.size).sum(at => (at + min_rise) * in_lane(counters[at], dish, lane))
}

spec fn balance(totals: [Totals], counters: Counters, dish: Int, lane: Int) -> Int {
  require 0 <= dish < totals.size <= 8, 0 <= lane < lanes

  totals[dish][lane] - held(counters, dish, lane)
}

proof fn one_counter_changes(before: Counters, now: Counters, rise: Int, dish: Int, lane: Int) {
  spec changed = rise - min_rise

  require 0 <= dish < 8, 0 <= lane < lanes, min_rise <= rise <= max_rise
  require every at in 0..now.size { at == changed or now[at] == before[at] }

  claim held(now, dish, lane) - rise * in_lane(now[changed], dish, lane)
    == held(before, dish, lane) - rise * in_lane(before[changed], dish, lane)

  sum_differs_at(
    range_list(0, now.size),
    changed,
    at => (at + min_rise) * in_lane(now[at], dish, lane),
    at => (at + min_rise) * in_lane(before[at], dish, lane),
  )
}

proof fn empty_counters_hold_nothing(counters: Counters, dish: Int, lane: Int) {
  require 0 <= dish < 8, 0 <= lane < lanes, every at in 0..counters.size { counters[at].has_none() }
  claim held(counters, dish, lane) == 0

  sum_bounds(
    range_list(0, counters.size),
    at => (at + min_rise) * in_lane(counters[at], dish, lane),
    0,
    0,
  )
}

// Each dish's total so far in one lane, though an eighth dish's means nothing.
spec fn followed(totals: [Totals], counters: Counters, worst_total: Int, lane: Int) -> [Int] {
  require totals.size <= 8, 0 <= lane < lanes
  claim result.size == totals.size
  claim every dish in 0..totals.size {
    result[dish] == worst_total + balance(totals, counters, dish, lane)
  }

  range_list(0, totals.size).map(dish => worst_total + balance(totals, counters, dish, lane))
}

spec fn with_eighth(totals: [Int], card_count: Int) -> [Int] {
  claim result.size == totals.size

  if totals.size == 8 { totals[..7] + [72 * card_count - totals[..7].sum()] } else { totals }
}

spec fn have_followed(
  totals: [Totals],
  counters: Counters,
  worst_total: Int,
  cards: [List<Int>],
) -> Bool {
  totals.size <= 8 and every lane in 0..lanes {
    is_reshuffle(with_eighth(followed(totals, counters, worst_total, lane), cards.size), cards)
  }
}

proof fn nothing_is_followed(totals: [Totals], counters: Counters) {
  require totals.size <= 8, every at in 0..counters.size { counters[at].has_none() }
  require every dish in 0..totals.size {
    every lane in 0..lanes { totals[dish][lane] == 0 }
  }

  claim have_followed(totals, counters, 0, [])

  prove every lane in 0..lanes {
    is_reshuffle(with_eighth(followed(totals, counters, 0, lane), 0), [])
  } by {
    prove every dish in 0..totals.size { followed(totals, counters, 0, lane)[dish] == 0 } by {
      empty_counters_hold_nothing(counters, dish, lane)
    }

    shuffle.no_cards_give_no_totals(with_eighth(followed(totals, counters, 0, lane), 0))
  }
}

// A card adds the rises between its worst rank and the one that the order gives the dish.
proof fn card_adds_its_rises(
  sets: Sets,
  sorted: [Int],
  cuts: Cuts,
  end: Int,
  card: Int,
  dish: Int,
  lane: Int,
  origins: [Int],
) {
  require 0 <= end < sorted.size <= max_table_dishes,
    0 <= card < 2 * block_size,
    0 <= lane < lanes,
    are_cuts(cuts, sorted)
  require follow(sets_at(sets, card / 2, 2 * lane + card % 2), cuts, sorted.size, origins)
  require 0 <= dish < min(sorted.size, 7), 0 <= origins[dish]
  decreases end
  claim rises(sets, sorted, end, card + 1, dish, lane)
    == rises(sets, sorted, end, card, dish, lane) + sorted[end] - sorted[min(origins[dish], end)]

  if end > 0 {
    card_adds_its_rises(sets, sorted, cuts, end - 1, card, dish, lane, origins)
    if sorted[end] != sorted[end - 1] {
      prove times_above(sets[end - 1], card + 1, dish, lane)
        == times_above(sets[end - 1], card, dish, lane) + Int(origins[dish] < end)
    }
  }
}

// The totals after a block's first cards.
spec fn after_cards(totals: [Int], sets: Sets, sorted: [Int], cards: Int, lane: Int) -> [Int] {
  spec last = sorted.size - 1

  require 1 <= sorted.size <= max_table_dishes, 0 <= cards <= 2 * block_size, 0 <= lane < lanes

  claim result.size == totals.size
  claim every dish in 0..totals.size {
    result[dish]
      == totals[dish] + cards * sorted[last] - rises(sets, sorted, last, cards, dish, lane)
  }

  end = sorted.size - 1
  range_list(0, totals.size)
    .map(dish => totals[dish] + cards * sorted[end] - rises(sets, sorted, end, cards, dish, lane))
}

proof fn one_more_is_followed(
  totals: [Int],
  cards: [List<Int>],
  sorted: [Int],
  origins: [Int],
  now: [Int],
) {
  require is_reshuffle(with_eighth(totals, cards.size), cards),
    is_ranked_card(sorted, totals.size),
    now.size == totals.size <= 8
  require origins.size == sorted.size, is_permutation(origins, range_list(0, sorted.size))
  require every dish in 0..min(now.size, 7) {
    now[dish] == totals[dish] + (sorted.get(origins[dish]) else 0)
  }

  claim is_reshuffle(with_eighth(now, cards.size + 1), cards + [sorted])

  hand = origins.map(origin => sorted.get(origin) else 0)
  ranks.map_keeps_permutation(
    origins,
    range_list(0, sorted.size),
    origin => sorted.get(origin) else 0,
  )
  prove range_list(0, sorted.size).map(origin => sorted.get(origin) else 0) == sorted
  if now.size == 8 {
    ranks.rankings_weigh_the_same(sorted)
    prove hand.sum() == 72
    sums_add(totals, hand, now, 7)
    prove hand[..7].sum() + hand[7] == 72
  }

  shuffle.one_more_hand(
    with_eighth(totals, cards.size),
    cards,
    hand,
    sorted,
    with_eighth(now, cards.size + 1),
  )
}

proof fn sums_add(a: [Int], b: [Int], both: [Int], end: Int) {
  require 0 <= end <= min(a.size, min(b.size, both.size)),
    every at in 0..end { both[at] == a[at] + b[at] }
  claim both[..end].sum() == a[..end].sum() + b[..end].sum()
}

proof fn no_cards_have_no_rises(sets: Sets, sorted: [Int], end: Int, lane: Int) {
  require 0 <= end < sorted.size <= max_table_dishes, 0 <= lane < lanes
  decreases end
  claim every dish in 0..8 { rises(sets, sorted, end, 0, dish, lane) == 0 }

  if end > 0 { no_cards_have_no_rises(sets, sorted, end - 1, lane) }
}

spec fn is_dealt_block(sets: Sets, sorted: [Int], cuts: Cuts, cards: Int) -> Bool {
  2 <= sorted.size <= max_table_dishes
    and 0 <= cards <= 2 * block_size
    and are_cuts(cuts, sorted)
    and every pair in 0..(cards + 1) / 2 {
      every byte in 0..width {
        follow_an_order(sets_at(sets, pair, byte), cuts, sorted.size)
      }
    }
}

proof fn lane_is_followed(
  totals: [Int],
  done: [List<Int>],
  sets: Sets,
  sorted: [Int],
  cuts: Cuts,
  cards: Int,
  lane: Int,
) {
  require is_reshuffle(with_eighth(totals, done.size), done), is_ranked_card(sorted, totals.size)
  require is_dealt_block(sets, sorted, cuts, cards), 0 <= lane < lanes
  decreases cards
  claim is_reshuffle(
    with_eighth(after_cards(totals, sets, sorted, cards, lane), done.size + cards),
    done + copies(sorted, cards),
  )

  now = after_cards(totals, sets, sorted, cards, lane)
  if cards == 0 {
    no_cards_have_no_rises(sets, sorted, sorted.size - 1, lane)
  } else {
    card = cards - 1
    lane_is_followed(totals, done, sets, sorted, cuts, card, lane)
    (before, earlier) = (after_cards(totals, sets, sorted, card, lane), done + copies(sorted, card))
    its_sets = sets_at(sets, card / 2, 2 * lane + card % 2)
    prove follow_an_order(its_sets, cuts, sorted.size)
    prove every order: Order {
      if follow(its_sets, cuts, sorted.size, order.origins) {
        is_reshuffle(with_eighth(now, earlier.size + 1), earlier + [sorted])
      }
    } by {
      origins_are_in_range(order.origins)
      prove every dish in 0..min(now.size, 7) {
        now[dish] == before[dish] + sorted[order.origins[dish]]
      } by {
        card_adds_its_rises(sets, sorted, cuts, sorted.size - 1, card, dish, lane, order.origins)
      }

      one_more_is_followed(before, earlier, sorted, order.origins, now)
    }
  }
}

proof fn block_is_followed(
  totals: [Totals],
  counters: Counters,
  worst_total: Int,
  done: [List<Int>],
  sets: Sets,
  sorted: [Int],
  cuts: Cuts,
  cards: Int,
  new_totals: [Totals],
  new_counters: Counters,
) {
  spec last = sorted.size - 1

  require have_followed(totals, counters, worst_total, done), is_ranked_card(sorted, totals.size)
  require is_dealt_block(sets, sorted, cuts, cards), new_totals.size == totals.size
  require every dish in 0..totals.size {
    every lane in 0..lanes {
      balance(new_totals, new_counters, dish, lane)
        == balance(totals, counters, dish, lane) - rises(sets, sorted, last, cards, dish, lane)
    }
  }

  claim have_followed(
    new_totals,
    new_counters,
    worst_total + cards * sorted[last],
    done + copies(sorted, cards),
  )

  prove every lane in 0..lanes {
    is_reshuffle(
      with_eighth(
        followed(new_totals, new_counters, worst_total + cards * sorted[last], lane),
        done.size + cards,
      ),
      done + copies(sorted, cards),
    )
  } by {
    before = followed(totals, counters, worst_total, lane)
    lane_is_followed(before, done, sets, sorted, cuts, cards, lane)
    prove followed(new_totals, new_counters, worst_total + cards * sorted[last], lane)
      == after_cards(before, sets, sorted, cards, lane)
  }
}

proof fn copies_join(card: [Int], first: Size, more: Size) {
  decreases more
  claim copies(card, first) + copies(card, more) == copies(card, first + more)

  if more > 0 { copies_join(card, first, more - 1) }
}
