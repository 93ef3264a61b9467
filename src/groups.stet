// Sorts a file's cards into groups, by what they say in one column.
import csv
import unicode
import ./cards {
  Card, Cards, Cells, InvalidLine, cards_on, csv_rows, is_reading, is_unused_row, trimmed,
}
import ./columns { Columns, cell_at, cell_in, cleaned }
import ./latest { counts_replaced, is_replaced, marks_replaced, standing_cards }
import ./ledger { Ledger }
import ./piece { Piece }
import ./tasting { Counts, has_ranks_of }

const max_groups = 100

// The cards that leave the column blank have an empty name.
pub type Group {
  pub readonly name: Text,
  pub readonly counts: Counts,
  pub readonly ledger: Ledger,
  pub readonly cards: ProofOnly<List<Card>>,
}
  claim @counts.are_of(@cards, @ledger.totals.size)
  claim has_ranks_of(@ledger, @cards, @ledger.totals.size)

spec fn naming(rows: [Cells], by: Int, name: [u8]) -> [Cells] {
  rows.filter(row => trimmed(cell_in(row, by)) == name)
}

// The cards on the rows that give this name in column `by`.
spec fn members(rows: [Cells], columns: Columns, by: Int, name: [u8]) -> [Card] {
  cards_on(naming(rows, by, name).map(row => cleaned(row, columns)))
}

// Cards are replaced across all the rows. The group has those that stand and give its name, and
// counts the replaced ones that give it.
spec fn Group.is_from(self, rows: [Cells], columns: Columns, by: Int) -> Bool {
  own = naming(rows, by, @name)
  @cards == standing_cards(own, rows, columns)
    and counts_replaced(@counts.replaced, own, rows, columns)
}

// The rule. Each name that a card gives has exactly one group, which has just the cards that give
// it.
pub spec fn are_groups_of(all: [Group], rows: [Cells], columns: Columns, by: Int) -> Bool {
  (every group in all { group.is_from(rows, columns, by) }) and every name: Text {
    all.count(group => group.name == name) == min(members(rows, columns, by, name).size, 1)
  }
}

// Returns the groups in the report's order, or an empty list if no column has them. `all` is what
// `Cards.parse` made of this text and `replaced`, so its cards have been checked.
pub fn read(text: Str, columns: Columns?, all: Cards, replaced: [Bool]? = none) -> List<Group> {
  spec rows = csv_rows(text)
  proved require rows.size > 0 and marks_replaced(replaced, rows[1..], columns)
  claim if succeeds {
    every group in result { group.ledger.totals.size == all.dishes.size }
  }

  claim if succeeds and columns is some(chosen) and chosen.by is some(by) {
    are_groups_of(result, rows[1..], chosen, by)
  }

  chosen = columns else return []
  by = chosen.by else return []
  by_name = split(text, chosen, by, all.menu(), replaced)
  var found = List<Group>()
  for name, part in by_name {
    invariant every group in found {
      group.is_from(rows[1..], chosen, by) and group.ledger.totals.size == all.dishes.size
    }

    invariant every other: Text {
      found.count(group => group.name == other)
        == if by_name.has(other) and not _rest.has(other) { 1 } else { 0 }
    }

    spec given = standing_cards(naming(rows[1..], by, name), rows[1..], chosen)
    remaining = Piece.of_cards(part.standing, proof_only(given))
    found.push(Group.of(name, remaining, replaced.map(_ => part.replaced)))
  }

  found.sort_by(group => (group.name.is_empty(), group.name[..]))
  found
}

fn Group.of(name: Str, part: Piece, replaced: Size?) -> Group {
  claim result.name == name and result.cards == part.cards and result.counts.replaced == replaced
  claim result.ledger.totals.size == part.others.dishes.size

  Group { name, counts: Counts.of(part, replaced), ledger: part.ledger(), cards: part.cards }
}

// The cards that give one name. Those that were replaced are only counted.
data Part { standing: Cards, replaced: Size = 0 }

spec fn Part.is_from(self, own: [Cells], all: [Cells], columns: Columns, menu: Cards) -> Bool {
  @standing.have_added(menu, standing_cards(own, all, columns))
    and @replaced == own.count(row => is_replaced(row, all, columns))
}

// Each name that has any members on these rows has an entry, with just those added to the menu.
spec fn are_split(
  by_name: Map<Text, Part>,
  rows: [Cells],
  all: [Cells],
  columns: Columns,
  by: Int,
  menu: Cards,
) -> Bool {
  every name: Text {
    part = by_name.get(name) else Part { standing: menu }
    by_name.has(name) == (members(rows, columns, by, name).size > 0)
      and part.is_from(naming(rows, by, name), all, columns, menu)
  }
}

// `menu` has the header and no cards.
fn split(text: Str, columns: Columns, by: Size, menu: Cards, replaced: [Bool]?) -> Map<Text, Part> {
  spec rows = csv_rows(text)
  proved require rows.size > 0 and marks_replaced(replaced, rows[1..], columns)
  claim if succeeds { are_split(result, rows[1..], rows[1..], columns, by, menu) }

  var reader = csv.reader(text, ','), by_name = Map<Text, Part>(), card = List<Int>(), rows_read = 0
  _ = reader.next()
  spec (header, all) = (reader.row, rows[1..])
  spec var done: List<Cells> = []
  while reader.next() {
    invariant is_reading(reader, text, [header] + done)
    invariant rows_read == done.size and are_split(by_name, done, all, columns, by, menu)

    (row, line) = (columns.clean(reader.row), reader.line)
    spec own = naming(done, by, trimmed(cell_in(reader.row, by)))
    prove all[rows_read] == reader.row
    proof one_more_row(done, reader.row, columns, by)
    proof latest.one_more_standing(own, reader.row, all, columns)
    spec done += [reader.row]
    rows_read += 1
    if is_unused_row(row) { continue }

    name = unicode.trim(cell_at(reader.row, by))
    edit part = by_name.get_or_insert_by(name, () => Part { standing: menu })
    prove part.is_from(own, all, columns, menu)
    if replaced is some(marks) and marks[rows_read - 1] {
      part.replaced += 1
    } else {
      _ = part.standing.add_row(row, line, edit card)
    }

    prove part.is_from(own + [reader.row], all, columns, menu)
    if by_name.size > max_groups {
      fail InvalidLine { line, problem: :too_many_groups(max_groups) }
    }
  }

  prove all == done
  by_name
}

proof fn one_more_row(rows: [Cells], row: Cells, columns: Columns, by: Int) {
  claim every name: Text {
    naming(rows + [row], by, name)
      == if trimmed(cell_in(row, by)) == name {
        naming(rows, by, name) + [row]
      } else {
        naming(rows, by, name)
      }
  }

  claim every name: Text {
    members(rows + [row], columns, by, name)
      == members(rows, columns, by, name)
        + if trimmed(cell_in(row, by)) == name { cards_on([cleaned(row, columns)]) } else { [] }
  }
}
