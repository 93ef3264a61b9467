// Reads a whole file in order, with the CSV reader. This decides every refusal of a file.
import unicode
import ./cards {
  Cards, Cells, InvalidLine, Problem, are_from_different_customers, as_text, cards_on, complete,
  count_incomplete, csv_rows, fit_the_menu, is_csv,
}
import ./columns { Choices, Columns }
import ./counts { Counts }
import ./file_spec { has_chosen_cards, is_whole_file }
import ./groups { Group }
import ./latest { Replaced, cleaned_remaining, find_replaced, reported_count, remaining_cards }
import ./piece { Piece }
import ./ranks { DishCount, max_dishes }
import ./sheet { Sheet }

// `whole` has all the cards that aren't replaced, as one piece.
pub data Contents { whole: Piece, counts: Counts, groups: List<Group> }

// Each step stops at the first mistake that it finds, and finishes before the next begins. So if a
// file has several mistakes, the earliest step's is reported, even if it's further down the file.
//
//   1. `as_text` refuses bytes that aren't UTF-8.
//   2. `Columns.of_file` refuses a column that can't be chosen.
//   3. `Sheet.open` refuses a missing header or a bad menu.
//   4. `find_replaced` refuses a long row, a bad score or a bad time, with --latest.
//   5. `read_cards` refuses a long row, a bad score or a customer's second card.
//   6. `groups.read` refuses too many groups, with --by.
//
// A row that isn't sound CSV is refused by the first step that reaches it.
pub fn read(file: [u8], choices: Choices, dish_limit: DishCount) -> Contents {
  claim if succeeds and choices.are_defaults() {
    is_whole_file(file, result.whole.others.dishes, result.whole.cards)
  }

  claim if succeeds and not choices.are_defaults() {
    (dishes, given) = (result.whole.others.dishes, result.whole.cards)
    has_chosen_cards(file, choices, dishes, given, result.counts.replaced, result.groups)
  }

  claim if succeeds {
    dish_count = result.whole.others.dishes.size
    dish_count <= dish_limit
      and result.counts.are_of(result.whole.cards, dish_count)
      and every group in result.groups { group.ledger.totals.size == dish_count }
  }

  claim if succeeds { are_from_different_customers(result.whole.kept()) }

  text = as_text(file)
  chosen = Columns.of_file(text, choices)
  sheet = Sheet.open(text, chosen, dish_limit)
  replaced = find_replaced(sheet)
  spec found = remaining_cards(sheet.rows(), sheet.rows(), sheet.columns)
  whole = Piece.of_cards(read_cards(sheet, replaced), proof_only(found))
  by_group = groups.read(sheet, replaced)

  // Without these two steps, the search for the proof is long.
  prove csv_rows(file)[1..] == sheet.rows() and is_csv(file)
  prove cleaned_remaining(sheet.rows(), sheet.rows(), none) == sheet.rows()
  proof latest.marks_are_counted(replaced, sheet)
  counts = Counts.of(whole, reported_count(sheet, replaced.count()))
  Contents { whole, counts, groups: by_group }
}

// Reads just the cards, from a text that has the default columns.
pub fn parse(text: Str, dish_limit: DishCount = max_dishes) -> Cards {
  sheet = Sheet.open(text, none, dish_limit)
  read_cards(sheet, find_replaced(sheet))
}

// Reads every card that isn't replaced.
fn read_cards(sheet: Sheet, replaced: Replaced) -> Cards {
  spec all = sheet.rows()
  spec dish_count = sheet.menu.dishes.size
  spec rows = cleaned_remaining(all, all, sheet.columns)
  proved require replaced.are_of(sheet)
  claim if succeeds { is_csv(sheet.text) and fit_the_menu(rows, dish_count) }
  claim if succeeds {
    result.dishes == sheet.menu.dishes
      and result.kept() == complete(cards_on(rows), dish_count)
      and result.incomplete == count_incomplete(cards_on(rows), dish_count)
  }

  claim if succeeds { are_from_different_customers(result.kept()) }

  var found = copy sheet.menu, card = List<Int>(), first_lines = Map<Text, Int>()
  spec var seen = 0, done: List<Cells> = []
  sheet.each_row_except(
    at => {
      invariant 0 <= seen <= all.size and done == cleaned_remaining(all[..seen], all, sheet.columns)
      invariant found.have_added(sheet.menu, cards_on(done)) and fit_the_menu(done, dish_count)
      invariant every name in found.customers { name.size == 0 or first_lines.has(name) }
      invariant are_from_different_customers(found.kept())

      prove all[..seen + 1] == all[..seen] + [all[at]]
      spec seen += 1
      replaced.has(at)
    },
    row => {
      is_complete = found.add_row(row.cells, row.line, edit card)
      proof cards.cards_on_one_more(done, row.cells)
      spec done += [row.cells]
      if not is_complete { return }

      name = unicode.trim(row.cells[0])
      if not name.is_empty() and first_lines.put(name, row.line) is some(first_line) {
        problem: Problem = if sheet.has_times() {
          :no_latest_card(name, first_line)
        } else {
          :repeated_customer(name, first_line)
        }

        fail InvalidLine { line: row.line, problem }
      }
    },
  )

  found
}
