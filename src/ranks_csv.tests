import ./in_order
import ./samples

// The plain version reads every row with the CSV reader, and writes every cell with the CSV writer.
fn expect_the_plain_rows(text: Str, dish_count: Int) {
  menu = in_order.parse(samples.header(dish_count))
  var plain = copy menu, writer = csv.Writer.for_people(',', line_ending: :lf)
  plain.add_rows("\n{text}")
  for at, card in ranks.rank_cards(plain.scores, dish_count).chunks(dish_count) {
    writer.write_cell(printf.replace_control_chars(plain.customers[at]))
    for rank in card { writer.write_cell(halved_text(rank)) }
    writer.end_row()
  }

  expect rows(Piece.read(concat(["\n", text]), menu)).utf8_lossy() == writer.take_text()
}

type SmallMenu = Int where 2 <= it <= 22

test "any cards are written as the plain version writes them" (dish_count: SmallMenu, size: u8) {
  expect_the_plain_rows(samples.any_rows(dish_count, size % 40), dish_count)
}

test "every ASCII character is written as the CSV writer would, wherever it is in a name" {
  var text = ""
  for byte in u8(0)..128 {
    if byte == '"' { continue }
    c = Char(byte)
    for name in ["{c}", "{c}a", "a{c}", "a{c}b", "1{c}2", "a {c}b", "a{c}-b"] {
      text.add("\"{name}\",1,2\n")
    }
  }

  expect_the_plain_rows(text, 2)
}

test "every short name of the characters that may be plain is written as the CSV writer would" {
  var text = ""
  for code in 0..Int(7).pow(4) {
    for at in 0..4 { text.push_char(Char("e1 -'._"[code / Int(7).pow(at) % 7])) }
    text.add(",1,1\n")
  }

  expect_the_plain_rows(text, 2)
}

test "a name is written whole, whether or not it fits in the window" {
  for size in 60..68 {
    expect_the_plain_rows("{"n".repeat(size)},1,2\n{"n".repeat(size)}=,2,2\n", 2)
  }
}
