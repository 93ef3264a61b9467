// The dishes are A, B, C and so on. Every lead is clear, but for the pairs that are listed.
fn leads_with(dish_count: Int, close_pairs: Str) -> Leads {
  Leads(List.filled_by(dish_count, behind => {
    List.filled_by(behind, ahead => {
      Lead { adjusted_gap: 0, is_clear: not close_pairs.contains(letters([ahead, behind])) }
    })
  }))
}

fn letters(dishes: [Int]) -> Text { dishes.map(dish => "{Char(u8(65 + dish))}").join("") }

fn clusters(dish_count: Int, close_pairs: Str) -> List<Text> {
  leads_with(dish_count, close_pairs).too_close_to_call().map(cluster => letters(cluster))
}

test "beating the next dish isn't enough to be a favorite" {
  expect leads_with(6, "").count_favorites() == 1
  expect leads_with(6, "AC").count_favorites() == 3
  expect leads_with(6, "AB BD").count_favorites() == 0
  expect leads_with(6, "AF").count_favorites() == 0
}

test "clusters start from pairs in table order, and may skip a dish" {
  expect clusters(5, "AC BC CD") == ["AC", "BC", "CD"]
  expect clusters(4, "BC AD") == ["AD", "BC"]
}

test "a dish joins a cluster only if it's close to all that joined before it" {
  expect clusters(4, "AB AC BC AD BD") == ["ABC", "ABD"]
  expect clusters(5, "AB AC BC AD BD AE BE DE") == ["ABC", "ABDE"]
  expect clusters(5, "AB AC BC AD AE DE BD CE") == ["ABC", "ABD", "ACE", "ADE"]
}
