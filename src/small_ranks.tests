import random

fn expect_the_general_ranks(scores: [SmallRow]) {
  var rows = copy scores
  rank_lanes(Network(rows.size), edit rows)
  for lane in 0..small_lanes {
    card = scores.map(row => Int(row[lane]))
    expect rows.map(row => row[lane]) == ranks.rank_cards(card, card.size)
  }
}

type SmallMenu = Int where 2 <= it <= 12

test "any cards get the general version's ranks" (dish_count: SmallMenu, top: u8, seed: Int) {
  var luck = random.new(seed), scores: List<SmallRow> = List.filled(dish_count, [0; small_lanes])
  for edit row in scores {
    for edit score in row { score = u16(luck.between(0, top)) }
  }

  expect_the_general_ranks(scores)
}

test "the longest menu is ranked, with the highest and lowest scores" {
  var scores: List<SmallRow> = List.filled(max_small_dishes, [0; small_lanes])
  for dish, edit row in scores {
    for lane, edit score in row { score = u16(255 - dish * lane % 256) }
  }

  expect_the_general_ranks(scores)
}
