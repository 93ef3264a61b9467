// The plain version swaps seven positions by an outcome's digits, the last digit first.
fn plain_hand(outcome: Int, dish_count: TableDishCount) -> List<Int> {
  var places = List.filled(7, 0), rest = outcome, hand = List.filled_by(7, at => at)
  for at in reverse 1..7 { (places[at], rest) = (rest % (at + 1), rest / (at + 1)) }
  for at in 1..min(dish_count, 7) { hand.swap(at, places[at]) }
  hand
}

fn members(set: u8) -> List<Int> {
  List.filled_by(8, at => at).filter(at => (set >> at) & 1 == 1)
}

test "the tables give every cut's positions, for every outcome" {
  dish_count = each(2..=7)
  tables = Tables(dish_count, Choice(1)).lookups
  for early in 0..early_outcomes {
    row = early % early_rows
    var sets = List.filled_by(4, cut => [tables.early_sets[cut][row]; width])
    if early >= early_rows { sets[0] = [tables.first_cut_if_unswapped[row]; width] }
    by_cut = sets.map(set => move_late(set, tables.leaving, tables.corners)) + tables.late_sets
    for late in 0..late_outcomes {
      hand = plain_hand(early * late_outcomes + late, dish_count)
      for cut in 1..dish_count {
        expect members(by_cut[cut - 1][late]).map(at => hand[at]).sorted()
          == List.filled_by(cut, origin => origin)
      }
    }
  }
}
