// A file of cards, read in pieces if it can be, and otherwise in order. The pieces are faster, but
// they only know the default columns, and they leave every refusal to in_order.stet.
import ./cards { Card, are_from_different_customers, complete }
import ./columns { Choices }
import ./counts { Counts }
import ./file_spec { has_cards, has_chosen_cards, is_whole_file }
import ./groups { Group }
import ./in_order { Contents }
import ./in_pieces { Pieces, joined }
import ./input { Input }
import ./ledger { Ledger }
import ./piece { Piece, Unreadable, has_ranks_of }
import ./purpose { Purpose, ledger_for }

type Source = in_pieces(Input, Pieces) | whole(Piece)

// A file of cards that has been checked from end to end.
pub type Tasting {
  pub readonly dishes: List<Text>,
  pub readonly counts: Counts,
  pub readonly ledger: Ledger?,
  pub readonly groups: List<Group> = [],
  source: Source,
  pub readonly cards: ProofOnly<List<Card>>,
}
  claim @counts.are_of(@cards, @dishes.size)
  claim if @ledger is some(ledger) { has_ranks_of(ledger, @cards, @dishes.size) }
  claim are_from_different_customers(complete(@cards, @dishes.size))
  claim every group in @groups { group.ledger.totals.size == @dishes.size }

pub fn Tasting.read(
  take input: Input,
  purpose: Purpose,
  piece_size: Size? = none,
  choices: Choices = Choices {},
) -> Tasting {
  claim never uses files except [files.read]
  claim every file: List<u8> {
    if succeeds and (old input).holds(file) {
      if choices.are_defaults() {
        has_cards(file, result.dishes, result.cards)
      } else {
        has_chosen_cards(
          file, choices, result.dishes, result.cards, result.counts.replaced, result.groups,
        )
      }
    }
  }

  claim if succeeds and purpose is :report {
    result.ledger is not none and result.dishes.size <= 100
  }

  if not choices.are_defaults() {
    return Tasting.read_whole(input.into_bytes(), purpose, choices)
  }

  (pieces, subtotal) = in_pieces.read(input, purpose, piece_size) catch Unreadable(_) {
    return Tasting.read_whole(input.into_bytes(), purpose, choices)
  }

  Tasting {
    dishes: pieces.menu.dishes,
    counts: subtotal.counts,
    cards: proof_only(joined(subtotal.parts)),
    ledger: subtotal.into_ledger(),
    source: :in_pieces(input, pieces),
  }
}

fn Tasting.read_whole(file: [u8], purpose: Purpose, choices: Choices) -> Tasting {
  claim if succeeds and choices.are_defaults() { is_whole_file(file, result.dishes, result.cards) }
  claim if succeeds and not choices.are_defaults() {
    has_chosen_cards(
      file, choices, result.dishes, result.cards, result.counts.replaced, result.groups,
    )
  }

  claim if succeeds and purpose is :report { result.ledger is not none }
  claim if succeeds { result.dishes.size <= purpose.dish_limit }

  Contents { whole, counts, groups } = in_order.read(file, choices, purpose.dish_limit)
  Tasting {
    dishes: whole.others.dishes,
    counts,
    cards: whole.cards,
    ledger: ledger_for(whole, purpose),
    groups,
    source: :whole(whole),
  }
}

// Passes `write` the text that `format` makes of each piece, in order.
pub fn Tasting.list<E: Copy>(
  self,
  format: concurrent fn(Piece) -> List<u8>,
  write: concurrent fn([u8]) fails E,
) {
  match @source {
    :whole(whole) => write(format(whole))
    :in_pieces(input, pieces) => pieces.list(input, format, write)
  }
}
