// Why two sorts and two sweeps give the ranks that `doubled_rank` defines.
part of ranks

// One of the cards that a list holds one after another.
pub spec fn nth_card(items: [Int], dish_count: Int, number: Int) -> [Int] {
  start = number * dish_count
  if 0 <= start <= start + dish_count <= items.size { items[start..start + dish_count] } else { [] }
}

// `ranks` has the ranks of the first `count` cards.
pub spec fn are_ranked(scores: [Int], ranks: [Int], dish_count: Int, count: Int) -> Bool {
  ranks.size == count * dish_count and every card in 0..count {
    nth_card(ranks, dish_count, card) == ranks_of(nth_card(scores, dish_count, card))
  }
}

proof fn rank_at(scores: [Int], ranks: [Int], dish_count: DishCount, at: Int) {
  require scores.size % dish_count == 0,
    are_ranked(scores, ranks, dish_count, scores.size / dish_count)
  require 0 <= at < scores.size

  spec start = at - at % dish_count
  claim start + dish_count <= scores.size
    and ranks[at] == doubled_rank(scores[start..start + dish_count], scores[at])

  card = at / dish_count
  prove nth_card(ranks, dish_count, card)[at % dish_count] == ranks[at]
}

// What each sweep finds for a position of scores that are sorted, lowest first.
pub spec fn last_place(sorted: [Int], at: Int) -> Int {
  require 0 <= at < sorted.size
  decreases at
  claim sorted.size - at <= result <= sorted.size

  if at > 0 and sorted[at] == sorted[at - 1] {
    last_place(sorted, at - 1)
  } else {
    sorted.size - at
  }
}

pub spec fn first_place(sorted: [Int], at: Int) -> Int {
  require 0 <= at < sorted.size
  decreases sorted.size - at
  claim 1 <= result <= sorted.size - at

  if at + 1 < sorted.size and sorted[at] == sorted[at + 1] {
    first_place(sorted, at + 1)
  } else {
    sorted.size - at
  }
}

proof fn last_place_counts(sorted: [Int], at: Int) {
  require is_rising(sorted), 0 <= at < sorted.size
  decreases at
  claim last_place(sorted, at) == sorted.count(other => other >= sorted[at])

  if at > 0 and sorted[at] == sorted[at - 1] { last_place_counts(sorted, at - 1) }
}

proof fn first_place_counts(sorted: [Int], at: Int) {
  require is_rising(sorted), 0 <= at < sorted.size
  decreases sorted.size - at
  claim first_place(sorted, at) == sorted.count(other => other > sorted[at]) + 1

  if at + 1 < sorted.size and sorted[at] == sorted[at + 1] { first_place_counts(sorted, at + 1) }
}

pub proof fn sweeps_find_ranks(sorted: [Int]) {
  require is_rising(sorted)
  claim every at in 0..sorted.size {
    first_place(sorted, at) + last_place(sorted, at) == ranks_of(sorted)[at]
  } by {
    first_place_counts(sorted, at)
    last_place_counts(sorted, at)
  }
}

// Two lists were put in a new order together.
pub spec fn move_together(keys: [Int], tags: [Int], new_keys: [Int], new_tags: [Int]) -> Bool {
  keys.size == tags.size
    and new_keys.size == keys.size
    and new_tags.size == keys.size
    and is_permutation(new_keys, keys)
    and is_permutation(new_tags, tags)
    and every at in 0..keys.size {
      any from in 0..keys.size { new_keys[at] == keys[from] and new_tags[at] == tags[from] }
    }
}

proof fn untag(keys: [Row], tags: [Row], new_keys: [Row], new_tags: [Row], lane: Int) {
  require 0 <= lane < lanes, keys.size == tags.size, new_keys.size == new_tags.size
  require is_permutation(tagged(new_keys, new_tags, lane), tagged(keys, tags, lane))
  claim move_together(
    column(keys, lane),
    column(tags, lane),
    column(new_keys, lane),
    column(new_tags, lane),
  )

  (before, now) = (tagged(keys, tags, lane), tagged(new_keys, new_tags, lane))
  prove before.map(pair => pair.0) == column(keys, lane)
    and now.map(pair => pair.0) == column(new_keys, lane)
  prove before.map(pair => pair.1) == column(tags, lane)
    and now.map(pair => pair.1) == column(new_tags, lane)
  map_keeps_permutation(now, before, pair => pair.0)
  map_keeps_permutation(now, before, pair => pair.1)
  prove every at in 0..now.size { before.has(now[at]) }
}

pub proof fn map_keeps_permutation<T: Exact>(a: [T], b: [T], f: fn(T) -> Int) {
  require is_permutation(a, b)
  claim is_permutation(a.map(f), b.map(f))
}

// A card's scores are sorted with their dishes, ranked, and sorted by dish.
pub proof fn back_in_menu_order(
  card: [Int],
  sorted: [Int],
  dishes: [Int],
  menu: [Int],
  ranks: [Int],
) {
  require move_together(card, range_list(0, card.size), sorted, dishes)
  require move_together(dishes, ranks_of(sorted), menu, ranks), is_rising(menu)
  claim ranks == ranks_of(card)

  one_rising_order(menu, range_list(0, card.size))
}

pub proof fn one_rising_order(a: [Int], b: [Int]) {
  require is_permutation(a, b), is_rising(a), is_rising(b)
  claim a == b

  permutation_sorted(a, b, (x, y) => x < y)
}

pub proof fn ranks_are_a_ranking(card: [Int]) { claim is_ranking(ranks_of(card)) }

pub proof fn any_order_is_a_ranking(ranks: [Int], reordered: [Int]) {
  require is_ranking(ranks), is_permutation(reordered, ranks)
  claim is_ranking(reordered)
}

pub proof fn rankings_weigh_the_same(ranks: [Int]) {
  require is_ranking(ranks)
  claim ranks.sum() == ranks.size * (ranks.size + 1)

  scores = ranks.map(rank => -rank)
  every_card_weighs_the_same(scores)
  prove every rank in ranks { doubled_rank(scores, -rank) == rank }
}
