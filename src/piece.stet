// The cards in a run of whole rows, which one core reads while the others read theirs.
import ./cards { Cards }
import ./quick { QuickCards, Span, padding }

// The rows can't be read by themselves. They may have a mistake, or begin or end inside a quote.
pub type Unreadable {}

// Each card is in `quick` or in `others`. For each of the others, `places` has the number of quick
// cards that came before it.
pub type Piece {
  pub readonly text: List<u8>,
  pub readonly quick: QuickCards,
  pub readonly others: Cards,
  pub readonly places: List<Int>,
}

// `text` begins with the LF before its first row, and `menu` has the header and no cards.
pub fn Piece.read(take text: List<u8>, menu: Cards) -> Piece {
  require text.first() == '\n'

  if text.utf8() is none { fail Unreadable {} }
  end = text.size
  text.grow_by(padding, 0)

  var quick = QuickCards(menu.dish_count()), others = copy menu, places = List<Int>()
  var at = quick.read_rows(text, 1)
  while at < end {
    // Find the run of rows that the quick reader leaves, and read on to the next such run.
    (start, place) = (at, quick.names.size)
    var run_end = at
    while at == run_end and at < end {
      run_end = row_end(text[..end], at)
      at = quick.read_rows(text, run_end)
    }

    // Without the LF, a name that starts like a byte-order mark would lose it.
    rows = text[start - 1..run_end].utf8() else panic("rows end between characters")
    others.add_rows(rows) catch _ { fail Unreadable {} }
    places.grow_to(others.customers.size, place)
  }

  Piece { text, quick, others, places }
}

pub fn Piece.of_cards(take others: Cards) -> Piece {
  places = List.filled(others.customers.size, 0)
  Piece { text: [], quick: QuickCards(others.dish_count()), others, places }
}

pub fn Piece.used(self) -> Size { @quick.names.size + @others.customers.size }

pub fn Piece.excluded(self) -> Size { @quick.excluded + @others.excluded }

pub inline fn Piece.name(self, span: Span) -> [u8] { @text[span.start..span.start + span.size] }

// Returns the offset after the first LF from `start` on that isn't inside quotes, or else the end.
pub fn row_end(text: [u8], start: Size) -> Size {
  var at = start, is_quoted = false
  while text[at..].find_in(quote_or_lf) is some(found) {
    at += found + 1
    if text[at - 1] == '"' { is_quoted = not is_quoted } else if not is_quoted { return at }
  }

  text.size
}

const quote_or_lf = ascii_set("\"\n")
