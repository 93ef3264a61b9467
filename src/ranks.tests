// The plain version lines the scores up, best first, and averages the places that a score is in.
fn plain_ranks(card: [Int]) -> List<DoubledRank> {
  best_first = card.sorted().reversed()
  card.map(score => {
    var places = List<Int>()
    for at, other in best_first {
      if other == score { places.push(at + 1) }
    }

    DoubledRank(2 * places.sum() / places.size)
  })
}

type SmallMenu = Int where 2 <= it <= 20

test "the best dish is first, and ranks come back in menu order" {
  expect rank_cards([7, 9, 3, 8], 4) == [6, 2, 8, 4]
}

test "tied dishes share their average rank" {
  expect rank_cards([5, 9, 5, 1], 4).map(rank => halved_text(rank)) == ["2.5", "1", "2.5", "4"]
  expect rank_cards([4, 4, 4], 3) == [4, 4, 4]
}

test "the most extreme scores are ranked" {
  expect rank_cards([Int.min_value(), Int.max_value(), 0, Int.min_value()], 4) == [7, 2, 4, 7]
}

test "every card of up to five dishes gets the plain version's ranks" {
  dish_count = each(2..=5)
  var scores = List<Int>()
  for card in 0..dish_count.pow(dish_count) {
    for dish in 0..dish_count { scores.push(card / dish_count.pow(dish) % dish_count) }
  }

  expect rank_cards(scores, dish_count)
    == scores.chunks(dish_count).list().flat_map(card => plain_ranks(card))
}

test "any cards get the plain version's ranks" (drawn: List<Int>, dish_count: SmallMenu) {
  scores = drawn[..drawn.size.round_down(dish_count)]
  expect rank_cards(scores, dish_count)
    == scores.chunks(dish_count).list().flat_map(card => plain_ranks(card))
}

test "raising one person's scores changes no rank" (cards: List<([i8; 6], i32)>) {
  scores = cards.flat_map(((card, _)) => card.map(score => Int(score)))
  raised = cards.flat_map(((card, raise)) => card.map(score => Int(score) + raise))
  expect rank_cards(raised, 6) == rank_cards(scores, 6)
}

test "every card's ranks have the same total" (card: [i8; 7]) {
  expect rank_cards(card.map(score => score % 4), 7).sum(rank => Int(rank)) == 7 * 8
}
