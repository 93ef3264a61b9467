// The cards in a run of whole rows, which one core reads while the others read theirs.
part proofs/piece

import ./cards { Card, Cards, complete, count_incomplete }
import ./fingerprints { Fingerprints, block_size, hash_name, name_hash }
import ./ledger { Ledger }
import ./quick { QuickCards, Span, padding }
import ./ranks { cards_in, ranks_of }
import ./row_spec { reads_as }

// The rows can't be read by themselves. They may have a mistake, or begin or end inside a quote.
pub data Unreadable {}

// Each card is in `quick` or in `others`. For each of the others, `places` has the number of quick
// cards that came before it.
pub type Piece {
  pub readonly text: List<u8>,
  pub readonly quick: QuickCards,
  pub readonly others: Cards,
  pub readonly places: List<Int>,
  pub readonly cards: ProofOnly<List<Card>>,
}
  claim @quick.dish_count == @others.dishes.size and @quick.are_named_in(@text)
  claim are_shared_out(@cards, @quick, @others)

// Each complete card was kept by one of the two readers, and each other card was counted by one.
spec fn are_shared_out(cards: [Card], quick: QuickCards, others: Cards) -> Bool {
  dish_count = others.dishes.size
  is_permutation(complete(cards, dish_count), others.kept() + complete(quick.seen, dish_count))
    and count_incomplete(cards, dish_count) == quick.incomplete + others.incomplete
}

// Where the line after the first LF from `start` on begins, or else the text's end.
pub spec fn next_line(text: [u8], start: Int) -> Int {
  decreases text.size - start
  claim min(start + 1, text.size) <= result <= text.size and result >= 0
  claim result == text.size or (result > 0 and text[result - 1] == '\n')

  if start >= text.size {
    text.size
  } else if text.get(start) == '\n' {
    start + 1
  } else {
    next_line(text, start + 1)
  }
}

pub spec fn after_first_lf(text: [u8]) -> [u8] { text[next_line(text, 0)..] }

// Reads the rows that follow the first LF in `text`. `menu` has the header and no cards.
pub fn Piece.read(take text: List<u8>, menu: Cards) -> Piece {
  proved require menu.customers.size == 0 and menu.incomplete == 0
  claim if succeeds {
    result.others.dishes == menu.dishes
      and reads_as(after_first_lf(old text), result.cards, menu.dishes.size)
  }

  proof next_line_is_found(text, 0, text.find('\n') else text.size)
  first_lf = text.find('\n') else return Piece.of_cards(menu, proof_only([]))
  if text[first_lf..].utf8() is none { fail Unreadable {} }
  end = text.size
  text.grow_by(padding, 0)

  var quick = QuickCards(menu.dish_count(), end), others = copy menu, places = List<Int>()
  var at = quick.read_rows(text, first_lf + 1)
  spec var found: List<Card> = quick.seen
  while at < end {
    invariant first_lf < at <= end and (at == end or text[at - 1] == '\n')

    // `found` is the cards before `at`, in the file's order.
    invariant reads_as(text[first_lf + 1..at], found, menu.dishes.size)
    invariant are_shared_out(found, quick, others)

    (start, place) = (at, quick.names.size)
    spec (quick_before, others_before) = (quick, others)
    (run_end, next) = skip_run(text, start, end, edit quick)

    // Without the LF, a name that starts like a byte-order mark would lose it.
    rows = text[start - 1..run_end].utf8() else panic("rows end between characters")
    others.add_rows(rows) catch _ { fail Unreadable {} }
    places.grow_to(others.customers.size, place)

    spec (in_run, after_run) =
      (cards_in_run(text, start, run_end), quick.seen[quick_before.seen.size..])
    proof run_is_read(text, first_lf + 1, start, run_end, next, found, after_run, menu.dishes.size)
    proof more_are_shared_out(found, in_run, after_run, quick_before, others_before, quick, others)
    spec found = found + in_run + after_run
    at = next
  }

  Piece { text, quick, others, places, cards: proof_only(found) }
}

// Passes over the run of rows at `start` that the quick reader leaves, and has it read on to the
// next such run. Returns where the first run ends, and where the next one starts.
fn skip_run(text: [u8], start: Size, end: Size, edit quick: QuickCards) -> (Size, Size) {
  proved require start < end <= text.size and quick.are_named_in(text)
  proved require every at in end..text.size { text[at] == 0 }
  claim start < result.0 <= result.1 <= end and (result.0 == end or text[result.0 - 1] == '\n')
  claim quick.has_read(old quick, text, result.0, result.1)

  var run_end = start
  loop {
    invariant start <= run_end < end and quick.seen == old quick.seen and quick.are_named_in(text)

    run_end = row_end(text[..end], run_end)
    next = quick.read_rows(text, run_end)
    if next > run_end or next == end { return (run_end, next) }
  }
}

// The CSV reader has read all of `cards`.
pub fn Piece.of_cards(take others: Cards, cards: ProofOnly<List<Card>>) -> Piece {
  proved require others.kept() == complete(cards, others.dishes.size)
    and others.incomplete == count_incomplete(cards, others.dishes.size)
  claim result.cards == cards and result.others.dishes == old others.dishes

  places = List.filled(others.customers.size, 0)
  Piece { text: [], quick: QuickCards(others.dish_count()), others, places, cards }
}

pub spec fn Piece.kept(self) -> [Card] { complete(@cards, @others.dishes.size) }

pub fn Piece.used(self) -> Size {
  claim result == @kept().size

  @quick.names.size + @others.customers.size
}

pub fn Piece.incomplete(self) -> Size {
  claim result == count_incomplete(@cards, @others.dishes.size)

  @quick.incomplete + @others.incomplete
}

pub inline fn Piece.name(self, span: Span) -> [u8] { @text[span.start..span.start + span.size] }

pub spec fn ranked(cards: [Card]) -> [List<Int>] { cards.map(card => ranks_of(card.scores)) }

// The ledger has the ranks of each complete card, and nothing of any other.
pub spec fn has_ranks_of(sums: Ledger, cards: [Card], dish_count: Int) -> Bool {
  sums.totals.size == dish_count and sums.holds(ranked(complete(cards, dish_count)))
}

pub fn Piece.ledger(self) -> Ledger {
  claim result.totals.size == @others.dishes.size and result.holds(ranked(@kept()))

  dish_count = @others.dish_count()
  var whole = Ledger.of(ranks.rank_cards(@others.scores, dish_count), dish_count)
  rows = @quick.ranks()
  spec (before, in_lanes) = (whole, ledger.cards_in_lanes(rows, dish_count, @quick.names.size))
  prove in_lanes == @quick.cards().map(card => ranks_of(card))
  prove every card in @quick.cards() { ranks.is_ranking(ranks_of(card)) } by {
    ranks.ranks_are_a_ranking(card)
  }

  whole.add_lanes(rows, @quick.names.size)
  proof ledger.added_cards_are_held(
    before,
    cards_in(@others.scores, dish_count).map(card => ranks_of(card)),
    whole,
    in_lanes,
  )
  prove ranked(@others.kept()) == cards_in(@others.scores, dish_count).map(card => ranks_of(card))
  prove ranked(complete(@quick.seen, dish_count)) == in_lanes
  proof order_changes_no_ledger(whole, @others.kept() + complete(@quick.seen, dish_count), @kept())
  whole
}

// Cards with no name have no fingerprint, since any number of them may be counted.
pub spec fn times_named(cards: [Card], hash: u64) -> Int {
  cards.count(card => card.name.size > 0 and name_hash(card.name) == hash)
}

pub fn Piece.fingerprints(self) -> Fingerprints {
  // A name has the same hash, whichever reader took its card.
  claim every hash: u64 { result.hashes.count_of(hash) == times_named(@kept(), hash) }

  spec quick_cards = complete(@quick.seen, @others.dishes.size)
  var hashes = List<u64>(), padded = List<u8>()
  hashes.reserve(@used())
  for at, name in @quick.names {
    invariant every hash: u64 {
      hashes.count_of(hash) == times_named(quick_cards[..at], hash)
    }

    if name.size > 0 { hashes.push(hash_name(@text[name.start..], name.size)) }
  }

  for at, name in @others.customers {
    invariant every hash: u64 {
      hashes.count_of(hash)
        == times_named(quick_cards, hash) + times_named(@others.kept()[..at], hash)
    }

    padded.clear()
    padded.extend(name)
    padded.grow_by(block_size, 0)
    if name.size > 0 { hashes.push(hash_name(padded, name.size)) }
  }

  prove every hash: u64 { hashes.count_of(hash) == times_named(@kept(), hash) } by {
    order_changes_no_names(@kept(), @others.kept() + quick_cards, hash)
  }

  Fingerprints(hashes)
}

// Returns the offset after the first LF from `start` on that isn't inside quotes, or else the end.
pub fn row_end(text: [u8], start: Size) -> Size {
  require start <= text.size
  claim result == text.size or (start < result < text.size and text[result - 1] == '\n')

  var at = start, is_quoted = false
  while text[at..].find_in(quote_or_lf) is some(found) {
    invariant start <= at <= text.size

    at += found + 1
    if text[at - 1] == '"' { is_quoted = not is_quoted } else if not is_quoted { return at }
  }

  text.size
}

const quote_or_lf = ascii_set("\"\n")
