// Reads a whole file of cards, a piece at a time on all cores.
//
// Pieces are cut at line endings, on the guess that none of those is inside quotes. If each piece
// can be read by itself, the guess was right. If one can't, or if two names may be the same, then
// `Cards.parse` reads the whole file in order, and so it decides every refusal.
import cores
import ./cards { Cards, cards_on, csv_rows }
import ./fingerprints { Fingerprints }
import ./input { Input }
import ./ledger { Ledger }
import ./piece { Piece, Unreadable }

pub type NotUtf8 {}

// The file was rewritten after it was checked.
pub type Changed {}

pub data Counts { used: Size = 0, excluded: Size = 0 }

fn Counts.of(piece: Piece) -> Counts { Counts { used: piece.used(), excluded: piece.excluded() } }

fn Counts.add(edit self, more: Counts) {
  @used += more.used
  @excluded += more.excluded
}

// A report needs the ledger. A listing leaves it empty, and goes through the cards afterward.
pub type Purpose = report | listing

// The file cut into pieces, and its header as a menu with no cards.
type Pieces { menu: Cards, starts: List<Size>, size: Size }
  claim @menu.customers.size == 0 and @menu.excluded == 0

type Source = in_pieces(Input, Pieces) | whole(Piece)

// A file of cards that has been checked from end to end.
pub type Tasting {
  pub readonly dishes: List<Text>,
  pub readonly counts: Counts,
  pub readonly ledger: Ledger,
  source: Source,
}

// What some pieces hold.
data Survey { counts: Counts, ledger: Ledger, names: List<Fingerprints> = [] }

// A piece and what's made of it should fit in a core's cache. With a long menu it has to be larger,
// to hold enough cards to fill the lanes.
const default_piece_size = 1 << 18
const piece_size_per_dish = 128

pub fn Tasting.read(take input: Input, purpose: Purpose, piece_size: Size? = none) -> Tasting {
  (pieces, survey) = survey_in_pieces(input, purpose, piece_size) catch Unreadable(_) {
    bytes = input.into_bytes()
    text = bytes.utf8() else fail NotUtf8 {}
    whole = Piece.of_cards(Cards.parse(text), proof_only(cards_on(csv_rows(text)[1..])))
    Survey { counts, ledger, .. } = Survey.of(whole, purpose)
    return Tasting { dishes: whole.others.dishes, counts, ledger, source: :whole(whole) }
  }

  Tasting {
    dishes: pieces.menu.dishes,
    counts: survey.counts,
    ledger: take survey.ledger,
    source: :in_pieces(input, pieces),
  }
}

// Passes `write` the text that `format` makes of each piece, in order. Reading the pieces again
// takes about as long as keeping them would, and far less memory.
pub fn Tasting.list<E: Copy>(
  self,
  format: concurrent fn(Piece) -> List<u8>,
  write: concurrent fn([u8]) fails E,
) {
  match @source {
    :whole(whole) => write(format(whole))
    :in_pieces(input, pieces) => {
      listed = cores.fold(
        pieces.starts,
        :in_order,
        Counts {},
        start => {
          part = pieces.read(input, start) catch Unreadable(_) { fail Changed {} }
          (Counts.of(part), format(part))
        },
        (edit total, take listing) => {
          total.add(listing.0)
          write(listing.1)
        },
      )

      if listed != @counts { fail Changed {} }
    }
  }
}

fn Pieces.read(self, input: Input, start: Size) -> Piece {
  Piece.read(input.read_piece(start, @size), @menu)
}

fn Survey.of(part: Piece, purpose: Purpose) -> Survey {
  ledger = match purpose {
    :report => part.ledger()
    :listing => Ledger(part.others.dish_count())
  }

  Survey { counts: Counts.of(part), ledger }
}

fn Survey.merge(edit self, take other: Survey) {
  @counts.add(other.counts)
  @ledger.merge(other.ledger)
  @names.append(take other.names)
}

fn survey_in_pieces(input: Input, purpose: Purpose, piece_size: Size?) -> (Pieces, Survey) {
  (menu, header_size) = read_header(input)
  size = piece_size else max(default_piece_size, piece_size_per_dish * menu.dish_count())
  var starts = List<Size>()
  for start in header_size - 1..input.size() by size { starts.push(start) }

  pieces = Pieces { menu, starts, size }
  survey = cores.fold(
    pieces.starts,
    :any_order,
    Survey { counts: Counts {}, ledger: Ledger(pieces.menu.dish_count()) },
    start => {
      part = pieces.read(input, start)
      Survey { ..Survey.of(part, purpose), names: [part.fingerprints()] }
    },
    (edit whole, take part) => whole.merge(part),
  )

  if fingerprints.has_match(survey.names) { fail Unreadable {} }
  (pieces, survey)
}

// Returns the menu with no cards, and the number of bytes up to the end of the header's line.
fn read_header(input: Input) -> (Cards, Size) {
  var size = 4096
  loop {
    head = input.read(0, size)
    end = piece.row_end(head, head.skip(0, line_endings))
    if end < head.size or head.size == input.size() {
      header = head[..end].utf8() else fail Unreadable {}
      menu = Cards.parse(header) catch _ { fail Unreadable {} }
      if menu.customers.size + menu.excluded > 0 { fail Unreadable {} }
      return (menu, end)
    }

    size *= 2
  }
}

const line_endings = ascii_set("\r\n")
