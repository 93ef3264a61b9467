// Reads a whole file of cards, a piece at a time on all cores.
//
// Pieces are cut at line endings, on the guess that none of those is inside quotes. If each piece
// can be read by itself, the guess was right. If one can't, or if two names may be the same, then
// in_order.stet reads the whole file in order, and so it decides every refusal. It also reads any
// file whose columns were chosen, since the pieces only know the default ones.
part proofs/tasting

import cores
import ./cards {
  Card, Cards, are_from_different_customers, as_text, cards_on, complete, count_incomplete,
  csv_rows, fit_the_menu, is_csv, is_menu,
}
import ./columns { Choices, Columns, cleaned_header }
import ./counts { Counts }
import ./file_spec { has_cards, has_chosen_cards, is_cut_file, is_header, is_whole_file }
import ./fingerprints { Fingerprints, times_in }
import ./groups { Group, are_groups_of }
import ./header { read_header }
import ./in_order { Contents }
import ./input { Input, piece_rows }
import ./latest { are_sound, cleaned_standing, counts_replaced, standing_cards }
import ./ledger { Ledger }
import ./piece { Piece, Unreadable, has_ranks_of, next_line, ranked, times_named }
import ./purpose { Purpose, ledger_for }
import ./ranks { DishCount }
import ./rows { ends_a_line, reads_as }
import ./sheet { Sheet }

// The file cut into pieces, and its header as a menu with no cards.
type Pieces { menu: Cards, starts: List<Size>, size: Size }
  claim @menu.customers.size == 0 and @menu.excluded == 0

type Source = in_pieces(Input, Pieces) | whole(Piece)

// A file of cards that has been checked from end to end.
pub type Tasting {
  pub readonly dishes: List<Text>,
  pub readonly counts: Counts,
  pub readonly ledger: Ledger?,
  pub readonly groups: List<Group> = [],
  source: Source,
  pub readonly cards: ProofOnly<List<Card>>,
}
  claim @counts.are_of(@cards, @dishes.size)
  claim if @ledger is some(ledger) { has_ranks_of(ledger, @cards, @dishes.size) }
  claim are_from_different_customers(complete(@cards, @dishes.size))
  claim every group in @groups { group.ledger.totals.size == @dishes.size }

// What some pieces hold. `parts` has each one's cards.
type Survey {
  dish_count: DishCount,
  counts: Counts,
  ledger: Ledger?,
  names: List<Fingerprints>,
  parts: ProofOnly<List<List<Card>>>,
}
  claim @counts.are_of(joined(@parts), @dish_count) and @counts.replaced is none
  claim if @ledger is some(ledger) { has_ranks_of(ledger, joined(@parts), @dish_count) }
  claim every hash: u64 {
    times_in(@names, hash) == times_named(complete(joined(@parts), @dish_count), hash)
  }

// A piece and what's made of it should fit in a core's cache. With a long menu it has to be larger,
// to hold enough cards to fill the lanes.
const default_piece_size = 1 << 18
const piece_size_per_dish = 128

pub fn Tasting.read(
  take input: Input,
  purpose: Purpose,
  piece_size: Size? = none,
  choices: Choices = Choices {},
) -> Tasting {
  claim never uses files except [files.read]
  claim every file: List<u8> {
    if succeeds and (old input).holds(file) {
      if choices.are_defaults() {
        has_cards(file, result.dishes, result.cards)
      } else {
        has_chosen_cards(
          file, choices, result.dishes, result.cards, result.counts.replaced, result.groups,
        )
      }
    }
  }

  claim if succeeds and purpose is :report {
    result.ledger is not none and result.dishes.size <= 100
  }

  if not choices.are_defaults() {
    return Tasting.read_whole(input.into_bytes(), purpose, choices)
  }

  (pieces, survey) = survey_in_pieces(input, purpose, piece_size) catch Unreadable(_) {
    return Tasting.read_whole(input.into_bytes(), purpose, choices)
  }

  Tasting {
    dishes: pieces.menu.dishes,
    counts: survey.counts,
    cards: proof_only(joined(survey.parts)),
    ledger: take survey.ledger,
    source: :in_pieces(input, pieces),
  }
}

fn Tasting.read_whole(file: [u8], purpose: Purpose, choices: Choices) -> Tasting {
  claim if succeeds and choices.are_defaults() { is_whole_file(file, result.dishes, result.cards) }
  claim if succeeds and not choices.are_defaults() {
    has_chosen_cards(
      file, choices, result.dishes, result.cards, result.counts.replaced, result.groups,
    )
  }

  claim if succeeds and purpose is :report { result.ledger is not none }
  claim if succeeds { result.dishes.size <= purpose.dish_limit }

  Contents { whole, counts, groups } = in_order.read(file, choices, purpose.dish_limit)
  Tasting {
    dishes: whole.others.dishes,
    counts,
    cards: whole.cards,
    ledger: ledger_for(whole, purpose),
    groups,
    source: :whole(whole),
  }
}

// Passes `write` the text that `format` makes of each piece, in order. Reading the pieces again
// takes about as long as keeping them would, and far less memory.
pub fn Tasting.list<E: Copy>(
  self,
  format: concurrent fn(Piece) -> List<u8>,
  write: concurrent fn([u8]) fails E,
) {
  match @source {
    :whole(whole) => write(format(whole))
    :in_pieces(input, pieces) => cores.fold(
      pieces.starts,
      :in_order,
      (),
      start => {
        part = pieces.read(input, start) catch Unreadable(_) { panic("these bytes were checked") }
        format(part)
      },
      (edit _, take text) => write(text),
    )
  }
}

fn Pieces.read(self, input: Input, start: Size) -> Piece {
  claim if succeeds { result.others.dishes == @menu.dishes }
  claim every file: List<u8> {
    if succeeds and input.holds(file) {
      reads_as(piece_rows(file, start, @size), result.cards, @menu.dishes.size)
    }
  }

  Piece.read(input.read_piece(start, @size), @menu)
}

spec fn Survey.is_for(self, purpose: Purpose) -> Bool {
  (@ledger is not none) == (purpose is :report)
}

fn Survey.new(menu: Cards, purpose: Purpose) -> Survey {
  claim result.parts.size == 0 and result.is_for(purpose) and result.dish_count == menu.dishes.size

  Survey {
    dish_count: menu.dish_count(),
    counts: Counts {},
    ledger: if purpose is :report { Ledger(menu.dish_count()) } else { none },
    names: [],
    parts: proof_only([]),
  }
}

fn Survey.of(part: Piece, purpose: Purpose) -> Survey {
  claim result.parts == [part.cards]

  Survey {
    dish_count: part.others.dish_count(),
    counts: Counts.of(part),
    ledger: ledger_for(part, purpose),
    names: [part.fingerprints()],
    parts: proof_only([part.cards]),
  }
}

fn Survey.merge(edit self, take other: Survey) {
  require other.dish_count == @dish_count, (other.ledger is none) == (@ledger is none)
  claim @parts == old @parts + old other.parts
  claim @dish_count == old @dish_count and (@ledger is none) == (old @ledger is none)

  @counts.add(other.counts)
  if edit @ledger is some(ledger) and other.ledger is some(more) { ledger.merge(more) }
  proof surveys_add_up(old self, other, @ledger)
  @parts = proof_only(@parts + other.parts)
  @names.append(take other.names)
}

fn survey_in_pieces(input: Input, purpose: Purpose, piece_size: Size?) -> (Pieces, Survey) {
  claim if succeeds { result.0.menu.dishes.size <= purpose.dish_limit }
  claim if succeeds {
    result.1.is_for(purpose) and result.1.dish_count == result.0.menu.dishes.size
  }

  claim if succeeds {
    are_from_different_customers(complete(joined(result.1.parts), result.0.menu.dishes.size))
  }

  claim every file: List<u8> {
    if succeeds and input.holds(file) {
      has_cards(file, result.0.menu.dishes, joined(result.1.parts))
    }
  }

  (menu, header_size) = read_header(input, purpose.dish_limit)
  size = piece_size else max(default_piece_size, piece_size_per_dish * menu.dish_count())
  pieces = Pieces { menu, starts: plan_starts(header_size - 1, input.size(), size), size }
  survey = pieces.survey(input, purpose)
  if fingerprints.has_match(survey.names) { fail Unreadable {} }

  proof different_hashes_show_different_names(
    complete(joined(survey.parts), pieces.menu.dishes.size)
  )
  prove every file: List<u8> {
    if input.holds(file) {
      is_cut_file(file, header_size, pieces.menu.dishes, joined(survey.parts))
    }
  } by {
    pieces_cover_the_rest(
      file, header_size, pieces.starts, size, survey.parts, pieces.menu.dishes.size,
    )
  }

  (pieces, survey)
}

fn plan_starts(first: Size, end: Size, size: Size) -> List<Size> {
  require size > 0
  claim are_apart(result, first, size) and first + result.size * size >= end

  var starts = List<Size>(), start: Int = first
  while start < end {
    starts.push(start)
    start += size
  }

  starts
}

// The surveys are merged in order, since only then can a proof tell that each is merged once.
fn Pieces.survey(self, input: Input, purpose: Purpose) -> Survey {
  claim if succeeds {
    result.is_for(purpose) and result.dish_count == @menu.dishes.size
  }

  claim if succeeds { result.parts.size == @starts.size }
  claim every file: List<u8> {
    if succeeds and input.holds(file) {
      every at in 0..@starts.size {
        reads_as(piece_rows(file, @starts[at], @size), result.parts[at], @menu.dishes.size)
      }
    }
  }

  cores.fold(
    @starts,
    :in_order,
    Survey(@menu, purpose),
    start => Survey.of(@read(input, start), purpose),
    (edit whole, take part) => whole.merge(part),
  )
}
