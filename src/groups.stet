// Sorts a file's cards into groups, by what they say in one column.
import csv
import unicode
import ./cards { Cards, InvalidLine, is_unused_row }
import ./columns { Columns, cell_at }
import ./ledger { Ledger }
import ./piece { Piece }
import ./tasting { Counts }

pub const max_groups = 100

// The cards that leave the column blank have an empty name.
pub type Group { pub readonly name: Text, pub readonly counts: Counts, pub readonly ledger: Ledger }

// Returns the groups in the report's order, or an empty list if no column has them. `all` is what
// `Cards.parse` made of this text, so its cards have been checked.
pub fn read(text: Str, columns: Columns?, all: Cards) -> List<Group> {
  chosen = columns else return []
  by = chosen.by else return []
  var found = split(text, chosen, by, all.menu()).map((name, members) => Group.of(name, members))
  found.sort_by(group => (group.name.is_empty(), group.name[..]))
  found
}

fn Group.of(name: Str, members: Cards) -> Group {
  part = Piece.of_cards(members, proof_only([]))
  Group { name, counts: Counts.of(part), ledger: part.ledger() }
}

// `menu` has the header and no cards.
fn split(text: Str, columns: Columns, by: Size, menu: Cards) -> Map<Text, Cards> {
  var reader = csv.reader(text, ','), by_name = Map<Text, Cards>(), card = List<Int>()
  _ = reader.next()
  while reader.next() {
    (row, line) = (columns.clean(reader.row), reader.line)
    if is_unused_row(row) { continue }

    name = unicode.trim(cell_at(reader.row, by))
    _ = by_name.get_or_insert_by(name, () => copy menu).add_row(row, line, edit card)
    if by_name.size > max_groups {
      fail InvalidLine { line, problem: :too_many_groups(max_groups) }
    }
  }

  by_name
}
