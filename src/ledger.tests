import random

type LaneMenu = Int where 2 <= it <= 31

test "each dish gets its own ranks" { expect Ledger.of([2, 4, 6, 3, 6, 3], 3).totals == [5, 10, 9] }

test "each pair gets the squares of its own differences" {
  rows = Ledger.of([2, 4, 6, 3, 6, 3], 3).pair_sums.rows
  expect rows.map(row => row.map(sums => sums.scatter))
    == [[0, 4 + 9, 16 + 0], [4 + 9, 0, 4 + 9], [16 + 0, 4 + 9, 0]]
}

test "in the steady sums, a win counts as one rank, and ties and losses stay as they are" {
  rows = Ledger.of([2, 4, 6, 3, 6, 3], 3).pair_sums.rows
  expect rows.map(row => row.map(sums => sums.steady_lead))
    == [[0, 2 + 2, 2 + 0], [-2 - 3, 0, 2 - 3], [-4 + 0, -2 + 2, 0]]
  expect rows.map(row => row.map(sums => sums.steady_scatter))
    == [[0, 4 + 4, 4 + 0], [4 + 9, 0, 4 + 9], [16 + 0, 4 + 4, 0]]
}

test "cards in lanes, and ledgers that are merged, add up as the cards do one by one" (
  dish_count: LaneMenu,
  size: u8,
  seed: Int,
) {
  var luck = random.new(seed)
  card_count = Int(size % 70)
  scores = List.filled_by(card_count * dish_count, _ => luck.below(dish_count))
  doubled_ranks = ranks.rank_cards(scores, dish_count)

  // The spare lanes differ from dish to dish, so that they'd show in a scatter.
  var rows: List<SmallRow> =
    List.filled_by(card_count.ceil_div(32) * dish_count, at => [u16(9 + at % 7); small_lanes])
  for at, card in doubled_ranks.chunks(dish_count) {
    for dish, rank in card { rows[at / 32 * dish_count + dish][at % 32] = rank }
  }

  var ledger = Ledger(dish_count)
  ledger.add_lanes(rows, card_count)
  expect ledger == Ledger.of(doubled_ranks, dish_count)

  ledger.merge(Ledger.of(doubled_ranks, dish_count))
  expect ledger == Ledger.of(doubled_ranks + doubled_ranks, dish_count)
}
