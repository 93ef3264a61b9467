// Writes what the command prints.
import csv
import printf
import ./cards { Cards }
import ./ranks { DoubledRank, halved_text }

pub fn card_counts(cards: Cards) -> Text {
  used = cards.customers.size
  "{used.with_commas()} used, {cards.excluded.with_commas()} excluded as incomplete"
}

// Returns CSV with a row of ranks for each complete card. Customers may have typed their own names,
// so none can run as a spreadsheet's formula or control a terminal.
pub fn ranks_csv(cards: Cards, doubled_ranks: [DoubledRank]) -> Text {
  var writer = csv.Writer.for_people(',', line_ending: :lf)
  writer.write_cell("customer")
  for dish in cards.dishes { writer.write_cell(printf.replace_control_chars(dish)) }
  writer.end_row()

  for at, card in doubled_ranks.chunks(cards.dish_count()) {
    writer.write_cell(printf.replace_control_chars(cards.customers[at]))
    for rank in card { writer.write_cell(halved_text(rank)) }
    writer.end_row()
  }

  writer.take_text()
}
