// Reads the score cards from CSV. The header names the customers' column and then the dishes, and
// each later row is one customer's card.
import csv
import unicode
import ./ranks { DishCount, max_dishes }

// Scores are exact, so that two of them tie only if they're really equal.
type Score = Decimal(9)

// The complete cards, and a count of the others. `scores` holds one card after another.
pub type Cards {
  pub readonly dishes: List<Text>,
  pub readonly customers: List<Text> = [],
  pub readonly scores: List<Int> = [],
  pub readonly excluded: Size = 0,
} where 2 <= dishes.size <= max_dishes

pub type Problem =
  | too_few_dishes
  | too_many_dishes
  | unnamed_dish(column: Int)
  | repeated_dish(name: Text)
  | too_many_cells
  | bad_score(dish: Text, cell: Text)
  | repeated_customer(name: Text, first_line: Int)

pub data InvalidLine { line: Int, problem: Problem }

pub fn InvalidLine.message(self) -> Text {
  reason: Text = match @problem {
    :too_few_dishes =>
      "the header needs a column for customers and at least two dishes, separated by commas"
    :too_many_dishes => "there are more than {max_dishes.with_commas()} dishes"
    :unnamed_dish(column) => "column {column} has no dish's name"
    :repeated_dish(name) => "\"{name}\" is on the menu twice"
    :too_many_cells => "this card has more cells than the header"
    :bad_score(dish, cell) =>
      "\"{cell}\" for {dish} isn't a score. Leave it blank, or write a number within 9 billion "
        + "of 0 that has at most 9 decimal places"
    :repeated_customer(name, first_line) => "\"{name}\" already has a card, on line {first_line}"
  }

  "line {@line}: {reason}"
}

pub fn Cards.dish_count(self) -> DishCount { @dishes.size }

pub fn Cards.parse(text: Str) -> Cards {
  var reader = csv.reader(text, ',')
  if not reader.next() { fail InvalidLine { line: 1, problem: :too_few_dishes } }
  var cards = Cards { dishes: parse_menu(reader.row, reader.line) }
  var card = List<Int>(), first_lines = Map<Text, Int>()
  while reader.next() {
    line = reader.line
    if not cards.add_row(reader.row, line, edit card) { continue }

    name = unicode.trim(reader.row[0])
    if not name.is_empty() {
      first_line = first_lines.get_or_insert(name, line)
      if first_line != line {
        fail InvalidLine { line, problem: :repeated_customer(name, first_line) }
      }
    }
  }

  cards
}

// Adds rows from the middle of a file. It's left to the caller to look for repeated customers.
pub fn Cards.add_rows(edit self, text: Str) {
  var reader = csv.reader(text, ','), card = List<Int>()
  while reader.next() { _ = @add_row(reader.row, reader.line, edit card) }
}

// Returns true if the row is a complete card. `card` is scratch space.
fn Cards.add_row(edit self, row: [Text], line: Int, edit card: List<Int>) -> Bool {
  // Spreadsheets save an unused row as a line of commas, which is nobody's card.
  if row.all(cell => unicode.trim(cell).is_empty()) { return false }

  parse_scores(row[1..], @dishes, line, edit card)
  @add(unicode.trim(row[0]), card)
}

// Keeps a card that has a score for every dish, and returns true. Any other is only counted.
fn Cards.add(edit self, customer: Str, card: [Int]) -> Bool {
  claim result == (card.size == @dishes.size)
  claim @scores == if result { old @scores + card } else { old @scores }
  claim @customers.size == old @customers.size + Int(result)
  claim @customers.size + @excluded == old @customers.size + old @excluded + 1

  if card.size != @dishes.size {
    @excluded += 1
    return false
  }

  @customers.push(customer)
  @scores.extend(card)
  true
}

fn parse_menu(header: [Text], line: Int) -> List<Text> {
  if header.size - 1 < 2 { fail InvalidLine { line, problem: :too_few_dishes } }
  if header.size - 1 > max_dishes { fail InvalidLine { line, problem: :too_many_dishes } }

  var dishes = List<Text>(), seen = Set<Text>()
  for at, cell in header[1..] {
    name = unicode.trim(cell)
    if name.is_empty() { fail InvalidLine { line, problem: :unnamed_dish(at + 2) } }
    if not seen.add(name) { fail InvalidLine { line, problem: :repeated_dish(name) } }
    dishes.push(name)
  }

  dishes
}

// Fills `card` with the scores that were given, so a blank or missing cell leaves it short.
fn parse_scores(cells: [Text], dishes: [Text], line: Int, edit card: List<Int>) {
  if cells.size > dishes.size { fail InvalidLine { line, problem: :too_many_cells } }

  card.clear()
  for at, cell in cells {
    written = unicode.trim(cell)
    if written.is_empty() { continue }
    score = Score.read(written)
      else fail InvalidLine { line, problem: :bad_score(dishes[at], written) }
    card.push(score.units)
  }
}
