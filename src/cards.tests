import ./in_order

const point = 1_000_000_000

fn problem_in(text: Str) -> Text {
  _ = in_order.parse(text) catch InvalidLine(invalid) { return invalid.message() }
  "none"
}

test "cards are read in menu order" {
  cards = in_order.parse("\u{feff}who, Soup ,\"Mac, cheese\"\r\nAnn, 7.5 ,-2\r\n\r\nBo,0,10")
  expect cards.dishes == ["Soup", "Mac, cheese"] and cards.customers == ["Ann", "Bo"]
  expect cards.scores == [15 * point / 2, -2 * point, 0, 10 * point] and cards.incomplete == 0
}

test "scores are compared exactly" {
  cards = in_order.parse("who,A,B,C\nAnn,7,7.000,7.000000001")
  expect cards.scores == [7 * point, 7 * point, 7 * point + 1]
}

test "a card with a blank or missing score is excluded and counted" {
  cards = in_order.parse("who,A,B\nAnn,,2\nBo,1, \nCy,1\nDi\nEd,3,4\n,5,\n")
  expect cards.customers == ["Ed"] and cards.scores == [3 * point, 4 * point]
  expect cards.incomplete == 5
}

test "a row with nothing in it isn't a card" {
  cards = in_order.parse("who,A,B\n,,\n , ,\n")
  expect cards.customers.is_empty() and cards.incomplete == 0
}

test "nobody counts twice" {
  expect problem_in("who,A,B\nAnn,1,2\nBo,1,2\n Ann,2,1")
    == "line 4: \"Ann\" already has a card, on line 2"

  // A card that was sent again to fill a gap is fine, and so are cards with no name.
  cards = in_order.parse("who,A,B\nAnn,1,\nAnn,1,2\n,1,2\n,2,1")
  expect cards.customers == ["Ann", "", ""] and cards.incomplete == 1
}

test "a bad menu is refused" {
  expect in_order.parse(each("", "who", "who,A", "who;A;B")) fails InvalidLine {
    line: 1,
    problem: :too_few_dishes,
  }

  expect problem_in("\nwho,A,,B") == "line 2: column 3 has no dish's name"
  expect problem_in("who,A,B,A ") == "line 1: \"A\" is on the menu twice"
  expect problem_in("who" + ",A".repeat(32_768)) == "line 1: there are more than 32,767 dishes"
}

test "a bad card is refused, even if it's incomplete" {
  expect problem_in("who,A,B\nAnn,1,2,3") == "line 2: this card has more cells than the header"
  cell = each("n/a", "NaN", "7 8", "0.0000000001", "10000000000")
  expect problem_in("who,A,B\nAnn,,{cell}").starts_with("line 2: \"{cell}\" for B isn't a score")
}

test "each card is either used whole or counted as excluded" (rows: List<[i8?; 3]>) {
  var text = "who,A,B,C\n", scores = List<Int>(), incomplete = 0
  for at, row in rows {
    text.add("c{at}")
    for cell in row {
      text.add(if cell is some(score) { ",{score}" } else { "," })
    }

    text.add("\n")

    if row.any(cell => cell is none) {
      incomplete += 1
    } else {
      scores.extend(row.filter_map(cell => cell.map(score => Int(score) * point)))
    }
  }

  cards = in_order.parse(text)
  expect cards.scores == scores and cards.incomplete == incomplete
  expect cards.customers.size + cards.incomplete == rows.size
}

test "damaged input is read or refused, with no panic" (position: u8, new_byte: u8) {
  var input = copy "who,A,\"B\"\r\nAnn,1.5,-2\nBo,,3\nCy,4,4\n".bytes
  input[Int(position) % input.size] = new_byte
  cards = in_order.parse(input.utf8_lossy()) catch _ { return }
  expect cards.scores.size == cards.customers.size * cards.dishes.size
}
