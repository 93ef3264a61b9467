// Turns scores into ranks. A card's best dish has rank 1, and tied dishes share the average of the
// places that they take up. That can end in a half, so every rank is kept doubled.
import ./network { Network, Row, lanes }

pub type DoubledRank = u16

// This is the most dishes whose doubled ranks fit in a vector's 16-bit lanes.
pub const max_dishes = 32_767

pub type DishCount = Int where 2 <= it <= max_dishes

// What a rank is. A score's places begin after the higher scores, and end after the equal ones.
pub spec fn doubled_rank(card: [Int], score: Int) -> Int {
  first_place = card.count(other => other > score) + 1
  last_place = card.count(other => other >= score)
  first_place + last_place
}

// Ranks each card. The scores and the result both hold one card after another, in menu order.
pub fn rank_cards(scores: [Int], dish_count: DishCount) -> List<DoubledRank> {
  require scores.size % dish_count == 0
  tested claim result.size == scores.size
  tested claim every at, score in scores {
    start = at - at % dish_count
    result[at] == doubled_rank(scores[start..start + dish_count], score)
  }

  if scores.is_empty() { return [] }  // A long menu's network takes time to build.

  network = Network(dish_count)
  var rows: List<Row> = List.filled(dish_count, [0; lanes])
  var dishes = copy rows, ranks = List<DoubledRank>()
  for batch in scores.chunks(lanes * dish_count) {
    // Each card gets a lane. The last batch may leave some over, whose ranks aren't read.
    card_count = batch.size / dish_count
    for dish in 0..dish_count {
      dishes[dish] = [dish; lanes]
      for lane in 0..card_count { rows[dish][lane] = batch[lane * dish_count + dish] }
    }

    network.sort(edit rows, edit dishes)
    var sorted_ranks = rank_sorted(rows)
    network.sort(edit dishes, edit sorted_ranks)  // Sorting by dish brings back the menu's order.
    for lane in 0..card_count {
      for row in sorted_ranks { ranks.push(DoubledRank(row[lane])) }
    }
  }

  ranks
}

// Returns the doubled ranks of scores that are sorted in each lane, lowest first. One sweep finds
// the last place of each run of equal scores, and a sweep the other way adds its first place.
simd fn rank_sorted(scores: [Row]) -> List<Row> {
  require scores.size >= 1

  size = scores.size
  var ranks: List<Row> = List.filled(size, [0; lanes])
  var places = [size; lanes], previous = scores[0]
  for at, row in scores {
    keep_tied_places(edit places, size - at, row, previous)
    ranks[at] = places
    previous = row
  }

  places = [1; lanes]
  for at, row in reverse scores {
    keep_tied_places(edit places, size - at, row, previous)
    var sums = ranks[at]
    for lane in 0..lanes { sums[lane] += places[lane] }
    ranks[at] = sums
    previous = row
  }

  ranks
}

// Moves each lane on to `place`, unless its score is tied with the one before.
inline fn keep_tied_places(edit places: Row, place: Int, scores: Row, previous: Row) {
  for lane in 0..lanes {
    places[lane] = if scores[lane] == previous[lane] { places[lane] } else { place }
  }
}

// Writes a rank, or a total of ranks, as people know it: 4 is "2", and 5 is "2.5".
pub fn halved_text(doubled: Size) -> Text {
  if doubled % 2 == 0 { "{doubled / 2}" } else { "{doubled / 2}.5" }
}

pub proof fn raising_every_score_changes_no_rank(card: [Int], raised: [Int], raise: Int) {
  require raised.size == card.size,
    every dish in 0..card.size { raised[dish] == card[dish] + raise }
  claim every dish in 0..card.size {
    doubled_rank(raised, raised[dish]) == doubled_rank(card, card[dish])
  }
}

pub proof fn a_higher_score_ranks_better(card: [Int], higher: Int, lower: Int) {
  require card.has(higher), card.has(lower), higher > lower
  claim 2 <= doubled_rank(card, higher) < doubled_rank(card, lower) <= 2 * card.size
}

// However many ties a card has, its doubled ranks add up to twice 1 + 2 + … + n.
pub proof fn every_card_weighs_the_same(card: [Int]) {
  claim card.sum(score => doubled_rank(card, score)) == card.size * (card.size + 1)
}
