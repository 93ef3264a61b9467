import ./in_order
import ./ranks { DoubledRank }
import ./samples

data Ranked { cards: List<(Text, List<DoubledRank>)>, incomplete: Int }

fn Piece.ranked(self) -> Ranked {
  dish_count = @others.dish_count()
  rows = @quick.ranks()
  var cards = List.filled_by(@quick.names.size, at => {
    (@name(@quick.names[at]).utf8_lossy(), rows.chunk(at / 32, dish_count).map(row => row[at % 32]))
  })

  other_ranks = ranks.rank_cards(@others.scores, dish_count)
  for at, place in @places {
    cards.insert(place + at, (@others.customers[at], other_ranks.chunk(at, dish_count).list()))
  }

  Ranked { cards, incomplete: @incomplete() }
}

fn piece_of(rows: [u8], dish_count: Int) -> Piece {
  Piece.read(concat(["\n", rows]), in_order.parse(samples.header(dish_count)))
}

// The plain version gives every row to the CSV reader.
fn expect_the_plain_cards(rows: [u8], dish_count: Int) {
  var plain = in_order.parse(samples.header(dish_count)), is_valid = rows.utf8() is not none
  plain.add_rows("\n" + rows.utf8_lossy()) catch _ { is_valid = false }
  if is_valid {
    expect piece_of(rows, dish_count).ranked() == Piece.of_cards(plain, proof_only([])).ranked()
  } else {
    expect piece_of(rows, dish_count) fails Unreadable {}
  }
}

type SmallMenu = Int where 2 <= it <= 9

test "any rows give the plain version's cards" (dish_count: SmallMenu, size: u8) {
  expect_the_plain_cards(samples.any_rows(dish_count, size % 80), dish_count)
}

test "damaged rows give the plain version's cards, or are refused as it refuses them" (size: u8) {
  var rows = samples.any_rows(3, size % 6).into_bytes()
  samples.damage(edit rows)
  expect_the_plain_cards(rows, 3)
}

test "every row of up to five telling bytes is read as the plain version reads it" {
  (size, ending) = (each(1..=5), each("", "\n"))
  for code in 0..Int(5).pow(size) {
    row = List.filled_by(size, at => ",1\"\r "[code / Int(5).pow(at) % 5])
    expect_the_plain_cards(concat([row, ending]), 2)
  }
}

// The proofs define a simple row's scores by its digits, and leave other rows' to `Decimal.read`.
test "the two readers agree on every score of one or two digits" {
  written = List.filled_by(100, score => "{score}") + List.filled_by(10, score => "0{score}")
  first = written[each(0..110)]
  rows = written.map(second => ",{first},{second}\n").join("")
  expect piece_of(rows, 2).quick.names.size == 110
  expect_the_plain_cards(rows, 2)
}

test "rows are read wherever they end in a window" {
  ending = each("\n", "\r\n")
  for size in 50..70 {
    expect_the_plain_cards("{"n".repeat(size)},10,7{ending}Bo,1,2\n", 2)
  }

  for dish_count in 20..34 {
    expect_the_plain_cards("A{",3".repeat(dish_count - 1)},10{ending}", dish_count)
    expect_the_plain_cards("B{",3".repeat(dish_count)}{ending}", dish_count)
  }
}

test "ordinary cards take the quick way" {
  piece = piece_of("Ann,1,10\r\n\"Lee, Bo\",07,7\nZoë,,3\n{"n".repeat(99)},0,99\n,1,2\n", 2)
  expect piece.quick.names.size == 4 and piece.quick.incomplete == 1
}
