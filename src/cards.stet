// Reads the score cards from CSV. The header names the customers' column and then the dishes, and
// each later row is one customer's card.
part proofs/cards

import csv
import unicode
import ./ranks { DishCount, max_dishes, nth_card }

// Scores are exact, so that two of them tie only if they're really equal.
type Score = Decimal(9)

// The complete cards, and a count of the others. `scores` holds one card after another.
pub type Cards {
  pub readonly dishes: List<Text>,
  pub readonly customers: List<Text> = [],
  pub readonly scores: List<Int> = [],
  pub readonly incomplete: Size = 0,
} where 2 <= dishes.size <= max_dishes
  claim @scores.size == @customers.size * @dishes.size

// A customer's name and the scores that they gave, in menu order. This is what claims call a card.
pub spec data Card { name: List<u8>, scores: List<Int> }

pub spec fn complete(cards: [Card], dish_count: Int) -> [Card] {
  cards.filter(card => card.scores.size == dish_count)
}

pub spec fn count_incomplete(cards: [Card], dish_count: Int) -> Int {
  cards.count(card => card.scores.size != dish_count)
}

// Nobody has two of these cards, though any number of them may have no name.
pub spec fn are_from_different_customers(cards: [Card]) -> Bool {
  every later in 0..cards.size {
    every earlier in 0..later {
      cards[later].name.size == 0 or cards[earlier].name != cards[later].name
    }
  }
}

pub spec fn Cards.kept(self) -> [Card] {
  claim result.size == @customers.size
  claim every at in 0..result.size {
    result[at].name == @customers[at] and result[at].scores == nth_card(@scores, @dishes.size, at)
  }

  range_list(0, @customers.size)
    .map(at => Card { name: @customers[at], scores: nth_card(@scores, @dishes.size, at) })
}

// The rule. Each of these cards was kept whole if it's complete, and otherwise only counted.
pub spec fn Cards.have_added(self, before: Cards, cards: [Card]) -> Bool {
  @dishes == before.dishes
    and @kept() == before.kept() + complete(cards, @dishes.size)
    and @incomplete == before.incomplete + count_incomplete(cards, @dishes.size)
}

// A row of CSV, as its cells.
pub type Cells = List<List<u8>>

pub spec fn csv_rows(text: [u8]) -> [Cells] { csv.table_of(csv.without_bom(text, true), ',') }

// The text closes each of its quotes, and has no other mistake. That number is csv's "no limit".
pub spec fn is_csv(text: [u8]) -> Bool { csv.is_table(csv.without_bom(text, true), ',', 1 << 56) }

// No card has more cells than the menu, or a cell that's neither blank nor a score. So a card with
// as many scores as dishes has each dish's score in that dish's column.
pub spec fn fit_the_menu(rows: [Cells], dish_count: Int) -> Bool {
  every row in rows {
    not is_card(row) or (row.size <= dish_count + 1 and are_scores(row[1..]))
  }
}

spec fn are_scores(cells: [List<u8>]) -> Bool {
  every cell in cells {
    written = trimmed(cell)
    written.size == 0 or (is_text(written) and read_score(written) is not none)
  }
}

// Each row is a card, unless all of its cells are blank.
pub spec fn cards_on(rows: [Cells]) -> [Card] {
  rows.filter(row => is_card(row)).map(row => card_on(row))
}

pub spec fn is_card(row: [List<u8>]) -> Bool {
  any cell in row { trimmed(cell).size > 0 }
}

pub spec fn card_on(row: [List<u8>]) -> Card {
  if row.size == 0 { return Card { name: [], scores: [] } }
  Card { name: trimmed(row[0]), scores: scores_in(row[1..]) }
}

spec fn scores_in(cells: [List<u8>]) -> [Int] {
  cells.filter(cell => trimmed(cell).size > 0).map(cell => score_in(trimmed(cell)))
}

// A score that can't be read refuses the file, so its 0 here is never used.
spec fn score_in(cell: [u8]) -> Int {
  if is_text(cell) { read_score(cell) else 0 } else { 0 }
}

pub spec fn trimmed(cell: [u8]) -> [u8] {
  opaque
  if is_text(cell) { unicode.trim(cell) } else { cell }
}

spec fn is_text(bytes: [u8]) -> Bool { bytes.size <= Size.max_items() and is_utf8(bytes) }

pub type Problem =
  | not_utf8
  | too_few_dishes
  | too_many_dishes(limit: DishCount)
  | unnamed_dish(column: Int)
  | repeated_dish(name: Text)
  | too_many_cells
  | bad_score(dish: Text, cell: Text)
  | bad_time(cell: Text)
  | repeated_customer(name: Text, first_line: Int)
  | no_latest_card(name: Text, first_line: Int)
  | too_many_groups(limit: Int)

pub data InvalidLine { line: Int, problem: Problem }

pub fn InvalidLine.message(self) -> Text {
  reason: Text = match @problem {
    :not_utf8 => "the cards aren't UTF-8 text"
    :too_few_dishes =>
      "the header needs a column for customers and at least two dishes, separated by commas"
    :too_many_dishes(limit) => "there are more than {limit.with_commas()} dishes"
    :unnamed_dish(column) => "column {column} has no dish's name"
    :repeated_dish(name) => "\"{name}\" is on the menu twice"
    :too_many_cells => "this card has more cells than the header"
    :bad_score(dish, cell) =>
      "\"{cell}\" for {dish} isn't a score. Leave it blank, or write a number within 9 billion "
        + "of 0 that has at most 9 decimal places"
    :bad_time(cell) =>
      "\"{cell}\" isn't a time. Leave it blank, or write a date and a time that exist, as in "
        + "2027-01-04 10:05 or 2027-01-04 10:05:30"
    :repeated_customer(name, first_line) => "\"{name}\" already has a card, on line {first_line}"
    :no_latest_card(name, first_line) =>
      "\"{name}\" already has a card, on line {first_line}, and neither is later than the other"
    :too_many_groups(limit) => "there are more than {limit} groups"
  }

  "line {@line}: {reason}"
}

// Lines are counted as the CSV reader counts them, by every LF, even one that's inside quotes.
pub fn as_text(file: [u8]) -> Str {
  claim if succeeds { result == file }

  file.utf8() else {
    at = file.find_invalid_utf8() else panic("these bytes aren't UTF-8")
    fail InvalidLine { line: 1 + file[..at].count(byte => byte == '\n'), problem: :not_utf8 }
  }
}

// A menu, with no cards yet.
pub fn Cards.new(take dishes: List<Text>) -> Cards { Cards { dishes } }

pub fn Cards.dish_count(self) -> DishCount { @dishes.size }

// Adds rows from the middle of a file. It's left to the caller to look for repeated customers.
pub fn Cards.add_rows(edit self, text: Str) {
  claim if succeeds { fit_the_menu(csv_rows(text), @dishes.size) }
  claim if succeeds {
    is_csv(text) and @have_added(old self, cards_on(csv_rows(text)))
  }

  var reader = csv.reader(text, ','), card = List<Int>()
  spec var done: List<Cells> = []
  while reader.next() {
    invariant is_reading(reader, text, done)
    invariant @have_added(old self, cards_on(done)) and fit_the_menu(done, @dishes.size)

    _ = @add_row(reader.row, reader.line, edit card)
    proof cards_on_one_more(done, reader.row)
    spec done += [reader.row]
  }
}

// Returns true if the row is a complete card. `card` is scratch space.
pub fn Cards.add_row(edit self, row: [Text], line: Int, edit card: List<Int>) -> Bool {
  claim if succeeds { fit_the_menu([row], @dishes.size) }
  claim if succeeds { @have_added(old self, cards_on([row])) }
  claim if succeeds {
    @customers == if result { old @customers + [trimmed(row[0])] } else { old @customers }
  }

  proof one_row(row)
  if is_unused_row(row) { return false }

  parse_scores(row[1..], @dishes, line, edit card)
  @add(unicode.trim(row[0]), card)
}

// Spreadsheets save an unused row as a line of commas, which is nobody's card.
pub fn is_unused_row(row: [Text]) -> Bool {
  claim result == (cards_on([row]).size == 0)

  row.all(cell => unicode.trim(cell).is_empty())
}

// Keeps a card that has a score for every dish, and returns true. Any other is only counted.
fn Cards.add(edit self, customer: Str, card: [Int]) -> Bool {
  claim result == (card.size == @dishes.size)
  claim @scores == if result { old @scores + card } else { old @scores }
  claim @customers == if result { old @customers + [customer] } else { old @customers }
  claim @customers.size + @incomplete == old @customers.size + old @incomplete + 1
  claim @have_added(old self, [Card { name: customer, scores: card }])

  if card.size != @dishes.size {
    @incomplete += 1
    return false
  }

  @customers.push(customer)
  @scores.extend(card)

  true
}

// The dishes are the header's cells, after the first.
pub spec fn is_menu(dishes: [Text], header: [List<u8>]) -> Bool {
  header.size == dishes.size + 1 and every at, dish in dishes { dish == trimmed(header[at + 1]) }
}

// Fills `card` with the scores that were given, so a blank or missing cell leaves it short.
pub fn parse_scores(cells: [Text], dishes: [Text], line: Int, edit card: List<Int>) {
  claim if succeeds {
    cells.size <= dishes.size and are_scores(cells) and card == scores_in(cells)
  }

  if cells.size > dishes.size { fail InvalidLine { line, problem: :too_many_cells } }

  card.clear()
  for at, cell in cells {
    invariant are_scores(cells[..at]) and card == scores_in(cells[..at])

    written = unicode.trim(cell)
    if written.is_empty() { continue }
    score = read_score(written)
      else fail InvalidLine { line, problem: :bad_score(dishes[at], written) }
    card.push(score)
  }
}

fn read_score(written: Str) -> Int? { Score.read(written)?.units }

pub fn is_score(cell: Str) -> Bool { read_score(unicode.trim(cell)) is not none }
