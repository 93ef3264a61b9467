// Sorts a file's cards into groups, by what they say in one column.
import unicode
import ./cards { Card, Cards, Cells, InvalidLine, cards_on, is_unused_row, trimmed }
import ./columns { Columns, cell_at, cell_in, cleaned }
import ./counts { Counts }
import ./latest { Replaced, counts_replaced, is_replaced, reported_count, remaining_cards }
import ./ledger { Ledger }
import ./piece { Piece, has_ranks_of }
import ./sheet { Sheet }

const max_groups = 100

// The cards that leave the column blank have an empty name.
pub type Group {
  pub readonly name: Text,
  pub readonly counts: Counts,
  pub readonly ledger: Ledger,
  pub readonly cards: ProofOnly<List<Card>>,
}
  claim @counts.are_of(@cards, @ledger.totals.size)
  claim has_ranks_of(@ledger, @cards, @ledger.totals.size)

spec fn naming(rows: [Cells], by: Int, name: [u8]) -> [Cells] {
  rows.filter(row => trimmed(cell_in(row, by)) == name)
}

// The cards on the rows that give this name in column `by`.
spec fn members(rows: [Cells], columns: Columns?, by: Int, name: [u8]) -> [Card] {
  cards_on(naming(rows, by, name).map(row => cleaned(row, columns)))
}

// Cards are replaced across all the rows. The group has those that remain and give its name, and
// counts the replaced ones that give it.
spec fn Group.is_from(self, rows: [Cells], columns: Columns?, by: Int) -> Bool {
  own = naming(rows, by, @name)
  @cards == remaining_cards(own, rows, columns)
    and counts_replaced(@counts.replaced, own, rows, columns)
}

// The rule. Each name that a card gives has exactly one group, which has just the cards that give
// it.
pub spec fn are_groups_of(all: [Group], rows: [Cells], columns: Columns?, by: Int) -> Bool {
  (every group in all { group.is_from(rows, columns, by) }) and every name: Text {
    all.count(group => group.name == name) == min(members(rows, columns, by, name).size, 1)
  }
}

// Returns the groups in the report's order, or an empty list if no column has them.
pub fn read(sheet: Sheet, replaced: Replaced) -> List<Group> {
  spec rows = sheet.rows()
  proved require replaced.are_of(sheet)
  claim if succeeds {
    every group in result { group.ledger.totals.size == sheet.menu.dishes.size }
  }

  claim if succeeds and sheet.columns is some(chosen) and chosen.by is some(by) {
    are_groups_of(result, rows, chosen, by)
  }

  chosen = sheet.columns else return []
  by = chosen.by else return []
  by_name = split(sheet, by, replaced)
  var found = List<Group>()
  for name, part in by_name {
    invariant every group in found {
      group.is_from(rows, chosen, by) and group.ledger.totals.size == sheet.menu.dishes.size
    }

    invariant every other: Text {
      found.count(group => group.name == other)
        == if by_name.has(other) and not _rest.has(other) { 1 } else { 0 }
    }

    spec given = remaining_cards(naming(rows, by, name), rows, chosen)
    remaining = Piece.of_cards(part.remaining, proof_only(given))
    found.push(Group.of(name, remaining, reported_count(sheet, part.replaced)))
  }

  found.sort_by(group => (group.name.is_empty(), group.name[..]))
  found
}

fn Group.of(name: Str, part: Piece, replaced: Size?) -> Group {
  claim result.name == name and result.cards == part.cards and result.counts.replaced == replaced
  claim result.ledger.totals.size == part.others.dishes.size

  Group { name, counts: Counts.of(part, replaced), ledger: part.ledger(), cards: part.cards }
}

// The cards that give one name. Those that were replaced are only counted.
data Part { remaining: Cards, replaced: Size = 0 }

spec fn Part.is_from(self, own: [Cells], all: [Cells], columns: Columns?, menu: Cards) -> Bool {
  @remaining.have_added(menu, remaining_cards(own, all, columns))
    and @replaced == own.count(row => is_replaced(row, all, columns))
}

// Each name that has any members on these rows has an entry, with just those added to the menu.
spec fn are_split(
  by_name: Map<Text, Part>,
  rows: [Cells],
  all: [Cells],
  columns: Columns?,
  by: Int,
  menu: Cards,
) -> Bool {
  every name: Text {
    part = by_name.get(name) else Part { remaining: menu }
    by_name.has(name) == (members(rows, columns, by, name).size > 0)
      and part.is_from(naming(rows, by, name), all, columns, menu)
  }
}

fn split(sheet: Sheet, by: Size, replaced: Replaced) -> Map<Text, Part> {
  spec all = sheet.rows()
  spec chosen = sheet.columns
  proved require replaced.are_of(sheet)
  claim if succeeds { are_split(result, all, all, chosen, by, sheet.menu) }

  var by_name = Map<Text, Part>(), card = List<Int>()
  spec var done = 0
  sheet.each_row(row => {
    invariant 0 <= done <= all.size and are_split(by_name, all[..done], all, chosen, by, sheet.menu)

    spec own = naming(all[..done], by, trimmed(cell_in(row.as_sent, by)))
    prove all[..done + 1] == all[..done] + [row.as_sent]
    proof one_more_row(all[..done], row.as_sent, chosen, by)
    proof latest.one_more_remaining(own, row.as_sent, all, chosen)
    spec done += 1
    if is_unused_row(row.cells) { return }

    name = unicode.trim(cell_at(row.as_sent, by))
    edit part = by_name.get_or_insert_by(name, () => Part { remaining: sheet.menu })
    prove part.is_from(own, all, chosen, sheet.menu)
    if replaced.has(row.at) {
      part.replaced += 1
    } else {
      _ = part.remaining.add_row(row.cells, row.line, edit card)
    }

    prove part.is_from(own + [row.as_sent], all, chosen, sheet.menu)
    if by_name.size > max_groups {
      fail InvalidLine { line: row.line, problem: :too_many_groups(max_groups) }
    }
  })

  by_name
}

proof fn one_more_row(rows: [Cells], row: Cells, columns: Columns?, by: Int) {
  claim every name: Text {
    naming(rows + [row], by, name)
      == if trimmed(cell_in(row, by)) == name {
        naming(rows, by, name) + [row]
      } else {
        naming(rows, by, name)
      }
  }

  claim every name: Text {
    members(rows + [row], columns, by, name)
      == members(rows, columns, by, name)
        + if trimmed(cell_in(row, by)) == name { cards_on([cleaned(row, columns)]) } else { [] }
  }
}
