// Why keys and tags that share 16 bits go through the same stages as those in ranks.stet.
part of small_ranks

spec fn keys(packed: [Int]) -> [Int] {
  claim result.size == packed.size and every at in 0..packed.size { result[at] == packed[at] / 256 }

  packed.map(item => item / 256)
}

spec fn tags(packed: [Int]) -> [Int] {
  claim result.size == packed.size and every at in 0..packed.size { result[at] == packed[at] % 256 }

  packed.map(item => item % 256)
}

spec fn is_packed(packed: [Int], high: [Int], low: [Int]) -> Bool {
  high.size == packed.size and low.size == packed.size and every at in 0..packed.size {
    0 <= high[at] and 0 <= low[at] < 256 and packed[at] == 256 * high[at] + low[at]
  }
}

spec fn with_last_place(sorted: [Int], at: Int) -> Int {
  require 0 <= at < sorted.size

  256 * tags(sorted)[at] + last_place(keys(sorted), at)
}

spec fn with_first_place(placed: [Int], at: Int) -> Int {
  require 0 <= at < placed.size

  placed[at] + first_place(tags(placed), at)
}

proof fn sorting_moves_both(before: [Int], high: [Int], low: [Int], now: [Int]) {
  require is_packed(before, high, low), is_permutation(now, before), is_rising(now)
  claim move_together(high, low, keys(now), tags(now)) and is_rising(keys(now))
  claim every item in now { item >= 0 }

  prove keys(before) == high and tags(before) == low
}

// Neighbors share a last place exactly when they're tied, so those places give the first ones.
proof fn last_places_show_ties(scores: [Int], places: [Int], at: Int) {
  require places.size == scores.size, 0 <= at < scores.size
  require every i in 0..scores.size { places[i] == last_place(scores, i) }
  decreases scores.size - at
  claim first_place(places, at) == first_place(scores, at)

  if at + 1 < scores.size { last_places_show_ties(scores, places, at + 1) }
}

proof fn stages_give_ranks(
  card: [Int],
  tagged: [Int],
  sorted: [Int],
  placed: [Int],
  ranked: [Int],
  in_menu_order: [Int],
) {
  require card.size <= max_small_dishes, is_packed(tagged, card, range_list(0, card.size))
  require is_permutation(sorted, tagged), is_rising(sorted)
  require sorted.size == card.size, placed.size == card.size, ranked.size == card.size
  require every at in 0..card.size { placed[at] == with_last_place(sorted, at) }
  require every at in 0..card.size { ranked[at] == with_first_place(placed, at) }
  require is_permutation(in_menu_order, ranked), is_rising(in_menu_order)
  claim tags(in_menu_order) == ranks_of(card)

  sorting_moves_both(tagged, card, range_list(0, card.size), sorted)
  prove every at in 0..card.size {
    first_place(tags(placed), at) == first_place(keys(sorted), at)
  } by {
    last_places_show_ties(keys(sorted), tags(placed), at)
  }

  ranks.sweeps_find_ranks(keys(sorted))
  sorting_moves_both(ranked, tags(sorted), ranks_of(keys(sorted)), in_menu_order)
  ranks.back_in_menu_order(
    card,
    keys(sorted),
    tags(sorted),
    keys(in_menu_order),
    tags(in_menu_order),
  )
}
