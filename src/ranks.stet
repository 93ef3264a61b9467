// Turns scores into ranks. A card's best dish has rank 1, and tied dishes share the average of the
// places that they take up. That can end in a half, so every rank is kept doubled.
part proofs/ranks

import ./network { Network, Row, column, is_rising, lanes, tagged }

pub type DoubledRank = u16

// This is the most dishes whose doubled ranks fit in a vector's 16-bit lanes.
pub const max_dishes = 32_767

pub type DishCount = Int where 2 <= it <= max_dishes

// What a rank is. A score's places begin after the higher scores, and end after the equal ones.
pub spec fn doubled_rank(card: [Int], score: Int) -> Int {
  first = card.count(other => other > score) + 1
  last = card.count(other => other >= score)
  first + last
}

// A card's doubled ranks, in menu order.
pub spec fn ranks_of(card: [Int]) -> [Int] {
  claim result.size == card.size
  claim every dish in 0..card.size { result[dish] == doubled_rank(card, card[dish]) }

  card.map(score => doubled_rank(card, score))
}

// These could be a card's doubled ranks. Each is its first place plus its last.
pub spec fn is_ranking(ranks: [Int]) -> Bool {
  opaque
  every rank in ranks {
    rank == ranks.count(other => other < rank) + 1 + ranks.count(other => other <= rank)
  }
}

// The cards that a list holds one after another.
pub spec fn cards_in(items: [Int], dish_count: Int) -> [List<Int>] {
  require dish_count > 0
  claim result.size == items.size / dish_count
  claim every at in 0..result.size { result[at] == nth_card(items, dish_count, at) }

  range_list(0, items.size / dish_count).map(at => nth_card(items, dish_count, at))
}

// Ranks each card. The scores and the result both hold one card after another, in menu order.
pub fn rank_cards(scores: [Int], dish_count: DishCount) -> List<DoubledRank> {
  require scores.size % dish_count == 0
  claim result.size == scores.size
  claim cards_in(result, dish_count) == cards_in(scores, dish_count).map(card => ranks_of(card))
  claim every card in cards_in(result, dish_count) { is_ranking(card) }
  claim every at, score in scores {
    start = at - at % dish_count
    result[at] == doubled_rank(scores[start..start + dish_count], score)
  }

  if scores.is_empty() { return [] }  // A long menu's network takes time to build.

  network = Network(dish_count)
  var rows: List<Row> = List.filled(dish_count, [0; lanes])
  var dishes = copy rows, ranks = List<DoubledRank>()
  card_count = scores.size / dish_count
  for batch in 0..card_count.ceil_div(lanes) {
    invariant are_ranked(scores, ranks, dish_count, min(batch * lanes, card_count))

    // Each card gets a lane. The last batch may leave some over, whose ranks aren't read.
    first = batch * lanes
    used_lanes = min(card_count - first, lanes)
    for lane in 0..used_lanes {
      invariant every earlier in 0..lane {
        column(rows, earlier) == nth_card(scores, dish_count, first + earlier)
      }

      fill_lane(edit rows, lane, scores.chunk(first + lane, dish_count))
    }

    spec cards = rows
    ranked = rank_batch(network, edit rows, edit dishes)
    for lane in 0..used_lanes {
      invariant are_ranked(scores, ranks, dish_count, first + lane)

      append_lane(edit ranks, ranked, lane)
    }
  }

  prove every card in cards_in(scores, dish_count) { is_ranking(ranks_of(card)) } by {
    ranks_are_a_ranking(card)
  }

  prove every at, score in scores {
    start = at - at % dish_count
    ranks[at] == doubled_rank(scores[start..start + dish_count], score)
  } by {
    rank_at(scores, ranks, dish_count, at)
  }

  ranks
}

inline fn fill_lane(edit rows: [Row], lane: Int, card: [Int]) {
  proved require card.size == rows.size and 0 <= lane < lanes
  claim column(rows, lane) == card
  claim every other in 0..lanes {
    other == lane or column(rows, other) == column(old rows, other)
  }

  for dish, score in card { rows[dish][lane] = score }
}

inline fn append_lane(edit ranks: List<DoubledRank>, rows: [Row], lane: Int) {
  proved require 0 <= lane < lanes
  claim ranks == old ranks + column(rows, lane)

  for row in rows { ranks.push(DoubledRank(row[lane])) }
}

// Returns the ranks of the card in each lane. Both `scores` and `dishes` are then scratch space.
fn rank_batch(network: Network, edit scores: [Row], edit dishes: [Row]) -> List<Row> {
  proved require scores.size == dishes.size
  claim result.size == scores.size
  claim every lane in 0..lanes { column(result, lane) == ranks_of(column(old scores, lane)) }

  for dish, edit row in dishes { row = [dish; lanes] }
  spec numbered = dishes
  network.sort(edit scores, edit dishes)
  spec sorted_dishes = dishes
  var ranks = rank_sorted(scores)
  spec sorted_ranks = ranks
  network.sort(edit dishes, edit ranks)  // Sorting by dish brings back the menu's order.
  prove every lane in 0..lanes { column(ranks, lane) == ranks_of(column(old scores, lane)) } by {
    prove column(numbered, lane) == range_list(0, scores.size)
    untag(old scores, numbered, scores, sorted_dishes, lane)
    untag(sorted_dishes, sorted_ranks, dishes, ranks, lane)
    back_in_menu_order(
      column(old scores, lane),
      column(scores, lane),
      column(sorted_dishes, lane),
      column(dishes, lane),
      column(ranks, lane),
    )
  }

  ranks
}

// Returns the doubled ranks of scores that are sorted in each lane, lowest first. One sweep finds
// the last place of each run of equal scores, and a sweep the other way adds its first place.
simd fn rank_sorted(scores: [Row]) -> List<Row> {
  require scores.size >= 1
  proved require every lane in 0..lanes { is_rising(column(scores, lane)) }
  claim result.size == scores.size
  claim every lane in 0..lanes { column(result, lane) == ranks_of(column(scores, lane)) }

  size = scores.size
  var ranks: List<Row> = List.filled(size, [0; lanes])
  var places = [size; lanes], previous = scores[0]
  for at, row in scores {
    invariant ranks.size == size and previous == scores[max(at - 1, 0)]
    invariant every lane in 0..lanes {
      places[lane] == last_place(column(scores, lane), max(at - 1, 0))
    }

    invariant every done in 0..at {
      every lane in 0..lanes { ranks[done][lane] == last_place(column(scores, lane), done) }
    }

    keep_tied_places(edit places, size - at, row, previous)
    ranks[at] = places
    previous = row
  }

  spec last_places = ranks
  places = [1; lanes]
  for at, row in reverse scores {
    invariant ranks.size == size and previous == scores[min(at, size - 1)]
    invariant every lane in 0..lanes {
      places[lane] == first_place(column(scores, lane), min(at, size - 1))
    }

    invariant every done in at..size {
      every lane in 0..lanes {
        ranks[done][lane] == last_places[done][lane] + first_place(column(scores, lane), done)
      }
    }

    keep_tied_places(edit places, size - at, row, previous)
    var sums = ranks[at]
    for lane in 0..lanes { sums[lane] += places[lane] }
    ranks[at] = sums
    previous = row
  }

  prove every lane in 0..lanes { column(ranks, lane) == ranks_of(column(scores, lane)) } by {
    sweeps_find_ranks(column(scores, lane))
  }

  ranks
}

// Moves each lane on to `place`, unless its score is tied with the one before.
inline fn keep_tied_places(edit places: Row, place: Int, scores: Row, previous: Row) {
  for lane in 0..lanes {
    places[lane] = if scores[lane] == previous[lane] { places[lane] } else { place }
  }
}

// Writes a rank, or a total of ranks, as people know it: 4 is "2", and 5 is "2.5".
pub fn halved_text(doubled: Size) -> Text {
  if doubled % 2 == 0 { "{doubled / 2}" } else { "{doubled / 2}.5" }
}

pub proof fn raising_every_score_changes_no_rank(card: [Int], raised: [Int], raise: Int) {
  require raised.size == card.size,
    every dish in 0..card.size { raised[dish] == card[dish] + raise }
  claim every dish in 0..card.size {
    doubled_rank(raised, raised[dish]) == doubled_rank(card, card[dish])
  }
}

pub proof fn a_higher_score_ranks_better(card: [Int], higher: Int, lower: Int) {
  require card.has(higher), card.has(lower), higher > lower
  claim 2 <= doubled_rank(card, higher) < doubled_rank(card, lower) <= 2 * card.size
}

// However many ties a card has, its doubled ranks add up to twice 1 + 2 + … + n.
pub proof fn every_card_weighs_the_same(card: [Int]) {
  claim card.sum(score => doubled_rank(card, score)) == card.size * (card.size + 1)
}
