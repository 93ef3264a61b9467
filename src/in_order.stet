// Reads a whole file in order, with the CSV reader. This decides every refusal of a file.
import unicode
import ./cards {
  Cards, Cells, InvalidLine, Problem, are_from_different_customers, as_text, cards_on, complete,
  count_incomplete, csv_rows, fit_the_menu, is_csv, is_menu,
}
import ./latest { Replaced, cleaned_standing }
import ./ranks { DishCount, max_dishes }
import ./sheet { Sheet }

// Reads a text that has the default columns.
pub fn parse(text: Str, dish_limit: DishCount = max_dishes) -> Cards {
  sheet = Sheet.open(text, none, dish_limit)
  read_cards(sheet, latest.find_replaced(sheet))
}

// Reads every card that isn't replaced.
pub fn read_cards(sheet: Sheet, replaced: Replaced) -> Cards {
  spec all = sheet.rows()
  spec dish_count = sheet.menu.dishes.size
  spec rows = cleaned_standing(all, all, sheet.columns)
  proved require replaced.are_of(sheet)
  claim if succeeds { is_csv(sheet.text) and fit_the_menu(rows, dish_count) }
  claim if succeeds {
    result.dishes == sheet.menu.dishes
      and result.kept() == complete(cards_on(rows), dish_count)
      and result.excluded == count_incomplete(cards_on(rows), dish_count)
  }

  claim if succeeds { are_from_different_customers(result.kept()) }

  var found = copy sheet.menu, card = List<Int>(), first_lines = Map<Text, Int>()
  spec var seen = 0, done: List<Cells> = []
  sheet.each_row(row => {
    invariant 0 <= seen <= all.size and done == cleaned_standing(all[..seen], all, sheet.columns)
    invariant found.have_added(sheet.menu, cards_on(done)) and fit_the_menu(done, dish_count)
    invariant every name in found.customers { name.size == 0 or first_lines.has(name) }
    invariant are_from_different_customers(found.kept())

    prove all[..seen + 1] == all[..seen] + [row.as_sent]
    spec seen += 1
    if replaced.has(row) { return }

    is_complete = found.add_row(row.cells, row.line, edit card)
    proof cards.cards_on_one_more(done, row.cells)
    spec done += [row.cells]
    if not is_complete { return }

    name = unicode.trim(row.cells[0])
    if not name.is_empty() and first_lines.put(name, row.line) is some(first_line) {
      problem: Problem = if sheet.has_times() {
        :no_latest_card(name, first_line)
      } else {
        :repeated_customer(name, first_line)
      }

      fail InvalidLine { line: row.line, problem }
    }
  })

  found
}
