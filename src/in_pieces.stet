// Reads a whole file of cards, a piece at a time on all cores.
//
// Pieces are cut at line endings, on the guess that none of those is inside quotes. If each piece
// can be read by itself, the guess was right. If one can't, or if two names may be the same, this
// fails with Unreadable, which doesn't yet mean that the file has a mistake.
part proofs/in_pieces

import cores
import ./cards { Card, Cards, are_from_different_customers, complete }
import ./counts { Counts }
import ./file_spec { has_cards, is_cut_file }
import ./fingerprints { Fingerprints, times_in }
import ./header { read_header }
import ./input { Input, piece_rows }
import ./ledger { Ledger }
import ./piece { Piece, Unreadable, has_ranks_of, next_line, ranked, times_named }
import ./purpose { Purpose, ledger_for }
import ./ranks { DishCount }
import ./row_spec { ends_a_line, reads_as }

// A piece and what's made of it should fit in a core's cache. With a long menu it has to be larger,
// to hold enough cards to fill the lanes.
const default_piece_size = 1 << 18
const piece_size_per_dish = 128

// The file cut into pieces, and its header as a menu with no cards.
pub type Pieces { pub readonly menu: Cards, starts: List<Size>, size: Size }
  claim @menu.customers.size == 0 and @menu.incomplete == 0

// What some pieces hold. `parts` has each one's cards.
pub type Subtotal {
  pub readonly dish_count: DishCount,
  pub readonly counts: Counts,
  pub readonly ledger: Ledger?,
  names: List<Fingerprints>,
  pub readonly parts: ProofOnly<List<List<Card>>>,
}
  claim @counts.are_of(joined(@parts), @dish_count) and @counts.replaced is none
  claim if @ledger is some(ledger) { has_ranks_of(ledger, joined(@parts), @dish_count) }
  claim every hash: u64 {
    times_in(@names, hash) == times_named(complete(joined(@parts), @dish_count), hash)
  }

pub spec fn joined(parts: [List<Card>]) -> [Card] { parts.flat_map(part => part) }

pub fn read(input: Input, purpose: Purpose, piece_size: Size?) -> (Pieces, Subtotal) {
  claim if succeeds { result.0.menu.dishes.size <= purpose.dish_limit }
  claim if succeeds {
    result.1.is_for(purpose) and result.1.dish_count == result.0.menu.dishes.size
  }

  claim if succeeds {
    are_from_different_customers(complete(joined(result.1.parts), result.0.menu.dishes.size))
  }

  claim every file: List<u8> {
    if succeeds and input.holds(file) {
      has_cards(file, result.0.menu.dishes, joined(result.1.parts))
    }
  }

  (menu, header_size) = read_header(input, purpose.dish_limit)
  size = piece_size else max(default_piece_size, piece_size_per_dish * menu.dish_count())
  pieces = Pieces { menu, starts: plan_starts(header_size - 1, input.size(), size), size }
  subtotal = pieces.add_up(input, purpose)
  if fingerprints.has_match(subtotal.names) { fail Unreadable {} }

  proof different_hashes_show_different_names(
    complete(joined(subtotal.parts), pieces.menu.dishes.size)
  )
  prove every file: List<u8> {
    if input.holds(file) {
      is_cut_file(file, header_size, pieces.menu.dishes, joined(subtotal.parts))
    }
  } by {
    pieces_cover_the_rest(
      file, header_size, pieces.starts, size, subtotal.parts, pieces.menu.dishes.size,
    )
  }

  (pieces, subtotal)
}

fn plan_starts(first: Size, end: Size, size: Size) -> List<Size> {
  require size > 0
  claim are_apart(result, first, size) and first + result.size * size >= end

  var starts = List<Size>(), start: Int = first
  while start < end {
    starts.push(start)
    start += size
  }

  starts
}

// The subtotals are merged in order, since only then can a proof tell that each is merged once.
fn Pieces.add_up(self, input: Input, purpose: Purpose) -> Subtotal {
  claim if succeeds {
    result.is_for(purpose) and result.dish_count == @menu.dishes.size
  }

  claim if succeeds { result.parts.size == @starts.size }
  claim every file: List<u8> {
    if succeeds and input.holds(file) {
      every at in 0..@starts.size {
        reads_as(piece_rows(file, @starts[at], @size), result.parts[at], @menu.dishes.size)
      }
    }
  }

  cores.fold(
    @starts,
    :in_order,
    Subtotal(@menu, purpose),
    start => Subtotal.of(@read(input, start), purpose),
    (edit whole, take part) => whole.merge(part),
  )
}

// Reading the pieces again takes about as long as keeping them would, and far less memory.
pub fn Pieces.list<E: Copy>(
  self,
  input: Input,
  format: concurrent fn(Piece) -> List<u8>,
  write: concurrent fn([u8]) fails E,
) {
  cores.fold(
    @starts,
    :in_order,
    (),
    start => {
      part = @read(input, start) catch Unreadable(_) { panic("these bytes were checked") }
      format(part)
    },
    (edit _, take text) => write(text),
  )
}

fn Pieces.read(self, input: Input, start: Size) -> Piece {
  claim if succeeds { result.others.dishes == @menu.dishes }
  claim every file: List<u8> {
    if succeeds and input.holds(file) {
      reads_as(piece_rows(file, start, @size), result.cards, @menu.dishes.size)
    }
  }

  Piece.read(input.read_piece(start, @size), @menu)
}

spec fn Subtotal.is_for(self, purpose: Purpose) -> Bool {
  (@ledger is not none) == (purpose is :report)
}

fn Subtotal.new(menu: Cards, purpose: Purpose) -> Subtotal {
  claim result.parts.size == 0 and result.is_for(purpose) and result.dish_count == menu.dishes.size

  Subtotal {
    dish_count: menu.dish_count(),
    counts: Counts {},
    ledger: if purpose is :report { Ledger(menu.dish_count()) } else { none },
    names: [],
    parts: proof_only([]),
  }
}

fn Subtotal.of(part: Piece, purpose: Purpose) -> Subtotal {
  claim result.parts == [part.cards]

  Subtotal {
    dish_count: part.others.dish_count(),
    counts: Counts.of(part),
    ledger: ledger_for(part, purpose),
    names: [part.fingerprints()],
    parts: proof_only([part.cards]),
  }
}

fn Subtotal.merge(edit self, take other: Subtotal) {
  require other.dish_count == @dish_count, (other.ledger is none) == (@ledger is none)
  claim @parts == old @parts + old other.parts
  claim @dish_count == old @dish_count and (@ledger is none) == (old @ledger is none)

  @counts.add(other.counts)
  if edit @ledger is some(ledger) and other.ledger is some(more) { ledger.merge(more) }
  proof subtotals_add_up(old self, other, @ledger)
  @parts = proof_only(@parts + other.parts)
  @names.append(take other.names)
}

pub fn Subtotal.into_ledger(take self) -> Ledger? { take @ledger }
