// The cards in a run of whole rows, which one core reads while the others read theirs.
import ./cards { Cards }
import ./fingerprints { Fingerprints, block_size, hash_name }
import ./ledger { Ledger }
import ./quick { QuickCards, Span, padding }
import ./ranks { cards_in, ranks_of }

// The rows can't be read by themselves. They may have a mistake, or begin or end inside a quote.
pub data Unreadable {}

// Each card is in `quick` or in `others`. For each of the others, `places` has the number of quick
// cards that came before it.
pub type Piece {
  pub readonly text: List<u8>,
  pub readonly quick: QuickCards,
  pub readonly others: Cards,
  pub readonly places: List<Int>,
}
  claim @quick.dish_count == @others.dishes.size

// Reads the rows that follow the first LF in `text`. `menu` has the header and no cards.
pub fn Piece.read(take text: List<u8>, menu: Cards) -> Piece {
  first_lf = text.find('\n') else return Piece.of_cards(menu)
  if text[first_lf..].utf8() is none { fail Unreadable {} }
  end = text.size
  text.grow_by(padding, 0)

  var quick = QuickCards(menu.dish_count(), end), others = copy menu, places = List<Int>()
  var at = quick.read_rows(text, first_lf + 1)
  while at < end {
    // Find the run of rows that the quick reader leaves, and read on to the next such run.
    (start, place) = (at, quick.names.size)
    var run_end = at
    while at == run_end and at < end {
      run_end = row_end(text[..end], at)
      at = quick.read_rows(text, run_end)
    }

    // Without the LF, a name that starts like a byte-order mark would lose it.
    rows = text[start - 1..run_end].utf8() else panic("rows end between characters")
    others.add_rows(rows) catch _ { fail Unreadable {} }
    places.grow_to(others.customers.size, place)
  }

  Piece { text, quick, others, places }
}

pub fn Piece.of_cards(take others: Cards) -> Piece {
  places = List.filled(others.customers.size, 0)
  Piece { text: [], quick: QuickCards(others.dish_count()), others, places }
}

pub fn Piece.used(self) -> Size { @quick.names.size + @others.customers.size }

pub fn Piece.excluded(self) -> Size { @quick.excluded + @others.excluded }

pub inline fn Piece.name(self, span: Span) -> [u8] { @text[span.start..span.start + span.size] }

// The ranks of each complete card, whichever reader took it.
pub spec fn Piece.ranked_cards(self) -> [List<Int>] {
  (cards_in(@others.scores, @others.dishes.size) + @quick.cards()).map(card => ranks_of(card))
}

pub fn Piece.ledger(self) -> Ledger {
  claim result.totals.size == @others.dishes.size and result.holds(@ranked_cards())

  dish_count = @others.dish_count()
  var whole = Ledger.of(ranks.rank_cards(@others.scores, dish_count), dish_count)
  rows = @quick.ranks()
  spec (before, in_lanes) = (whole, ledger.cards_in_lanes(rows, dish_count, @quick.names.size))
  prove in_lanes == @quick.cards().map(card => ranks_of(card))
  prove every card in @quick.cards() { ranks.is_ranking(ranks_of(card)) } by {
    ranks.ranks_are_a_ranking(card)
  }

  whole.add_lanes(rows, @quick.names.size)
  proof ledger.added_cards_are_held(
    before,
    cards_in(@others.scores, dish_count).map(card => ranks_of(card)),
    whole,
    in_lanes,
  )
  whole
}

// Cards with no name have no fingerprint, since any number of them may be counted.
pub fn Piece.fingerprints(self) -> Fingerprints {
  var hashes = List<u64>(), padded = List<u8>()
  hashes.reserve(@used())
  for name in @quick.names {
    if name.size > 0 { hashes.push(hash_name(@text[name.start..], name.size)) }
  }

  for name in @others.customers {
    padded.clear()
    padded.extend(name)
    padded.grow_by(block_size, 0)
    if name.size > 0 { hashes.push(hash_name(padded, name.size)) }
  }

  Fingerprints(hashes)
}

// Returns the offset after the first LF from `start` on that isn't inside quotes, or else the end.
pub fn row_end(text: [u8], start: Size) -> Size {
  var at = start, is_quoted = false
  while text[at..].find_in(quote_or_lf) is some(found) {
    at += found + 1
    if text[at - 1] == '"' { is_quoted = not is_quoted } else if not is_quoted { return at }
  }

  text.size
}

const quote_or_lf = ascii_set("\"\n")
