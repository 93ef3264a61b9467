// Reads a whole file of cards, a piece at a time on all cores.
//
// Pieces are cut at line endings, on the guess that none of those is inside quotes. If each piece
// can be read by itself, the guess was right. If one can't, or if two names may be the same, then
// `Cards.parse` reads the whole file in order, and so it decides every refusal.
import cores
import ./cards { Cards }
import ./fingerprints { Fingerprints }
import ./input { Input }
import ./ledger { Ledger }
import ./piece { Piece, Unreadable }

pub type NotUtf8 {}

pub data Counts { used: Size = 0, excluded: Size = 0 }

fn Counts.of(piece: Piece) -> Counts { Counts { used: piece.used(), excluded: piece.excluded() } }

fn Counts.add(edit self, more: Counts) {
  @used += more.used
  @excluded += more.excluded
}

pub type Tasting {
  pub readonly dishes: List<Text>,
  pub readonly counts: Counts,
  pub readonly ledger: Ledger,
}

// A piece and what's made of it should fit in a core's cache. With a long menu it has to be larger,
// to hold enough cards to fill the lanes.
const default_piece_size = 1 << 17
const piece_size_per_dish = 128

pub fn Tasting.read(take input: Input, piece_size: Size? = none) -> Tasting {
  quickly: Tasting? = Tasting.read_in_pieces(input, piece_size) catch Unreadable(_) { none }
  if take quickly is some(tasting) { return tasting }

  bytes = input.into_bytes()
  whole = Piece.of_cards(Cards.parse(bytes.utf8() else fail NotUtf8 {}))
  Tasting { dishes: whole.others.dishes, counts: Counts.of(whole), ledger: whole.ledger() }
}

// What some pieces hold.
data Survey { counts: Counts, ledger: Ledger, names: List<Fingerprints> }

fn Survey.merge(edit self, take other: Survey) {
  @counts.add(other.counts)
  @ledger.merge(other.ledger)
  @names.append(take other.names)
}

fn Tasting.read_in_pieces(input: Input, piece_size: Size?) -> Tasting {
  (menu, header_size) = read_header(input)
  size = piece_size else max(default_piece_size, piece_size_per_dish * menu.dish_count())
  var starts = List<Int>()
  for start in header_size - 1..input.size() by size { starts.push(start) }

  survey = cores.fold(
    starts,
    :any_order,
    Survey { counts: Counts {}, ledger: Ledger(menu.dish_count()), names: [] },
    start => {
      piece = Piece.read(input.read_piece(start, size), menu)
      Survey { counts: Counts.of(piece), ledger: piece.ledger(), names: [piece.fingerprints()] }
    },
    (edit whole, take part) => whole.merge(part),
  )

  if fingerprints.has_match(survey.names) { fail Unreadable {} }
  Tasting { dishes: menu.dishes, counts: survey.counts, ledger: survey.ledger }
}

// Returns the menu with no cards, and the number of bytes up to the end of the header's line.
fn read_header(input: Input) -> (Cards, Size) {
  var size = 4096
  loop {
    head = input.read(0, size)
    end = piece.row_end(head, head.skip(0, line_endings))
    if end < head.size or head.size == input.size() {
      header = head[..end].utf8() else fail Unreadable {}
      return (Cards.parse(header) catch _ { fail Unreadable {} }, end)
    }

    size *= 2
  }
}

const line_endings = ascii_set("\r\n")
