// Generates files of cards, with most of what a reader could get wrong.
import sim

pub fn header(dish_count: Int) -> Text {
  "who" + List.filled_by(dish_count, dish => ",d{dish}").join("") + "\n"
}

// Returns a file with a card for each row of scores. The cards have no names.
pub fn csv_of(dishes: [Text], rows: [List<Int>]) -> Text {
  lines = rows.map(row => "," + row.map(score => "{score}").join(","))
  "who,{dishes.join(",")}\n{lines.join("\n")}\n"
}

// Returns rows that are valid, and whose customers are different.
pub fn any_rows(dish_count: Int, row_count: Int) -> Text {
  var rows = ""
  for number in 0..row_count {
    rows.add(if Sim.below(3) == 0 { odd_name(number) } else { "Ann Lee {number}" })
    for _ in 0..(if Sim.below(12) == 0 { Sim.below(dish_count) } else { dish_count }) {
      rows.add(",")
      rows.add(if Sim.below(4 * dish_count) == 0 { odd_score() } else { "{Sim.below(12)}" })
    }

    rows.add(sim.one_of(["\n", "\n", "\n", "\n", "\r\n", "\r\n", "\n\n", "\n,,\r\n"]))
  }

  if Sim.below(3) == 0 { rows.trim_end() } else { rows }
}

fn odd_name(number: Int) -> Text {
  sim.one_of([
    "",
    "\"\"",
    " ",
    "{number}",
    "{"x".repeat(Sim.below(70))}{number}",
    "\"Lee, {number}\"",
    "\"a \"\"{number}\"\"\"",
    "\"two\nlines {number}\"",
    " Bo {number}",
    "Bo {number}\u{a0}",
    "Zoë {number}é",
    "\u{feff}{number}",
    "{number}\u{202e}",
    "={number}",
    "{number}@b.example",
    "a{number}{Char(sim.one_of(" !#$%&'()*+-./:;<=>?[]^_|~\t\u{0}\u{7f}".bytes))}b",
    "{number} -b",
  ])
}

fn odd_score() -> Text {
  sim.one_of(["", "", "", " ", "07", "00", "99", "100", "007", "7.5", "-1", " 7", "\"7\"", "1e1"])
}

// Changes one byte to one that means something in CSV, or that isn't UTF-8.
pub fn damage(edit text: [u8]) {
  if not text.is_empty() {
    text[Sim.below(text.size)] = sim.one_of([u8('"'), ',', '\n', '\r', '1', 'x', ' ', 0, 0xe9])
  }
}
