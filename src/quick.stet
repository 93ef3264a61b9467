// Reads the commonest kind of card, 64 bytes at a time. Its scores are blank or have one or two
// digits, and its name needs no trimming and has no quote inside it. Any other row is left to
// cards.stet, which has the rules, so nothing here refuses a row.
part proofs/quick

import masks
import unicode
import ./cards { Card, complete, count_incomplete, trimmed }
import ./network { SmallRow, small_lanes }
import ./ranks { DishCount, ranks_of }
import ./row_spec { are_simple_cells, is_name_cell, numbers_before, numbers_in, reads_as }
import ./small_ranks { card_in_lanes }

const window_size = 64

// Text has to be followed by this many zeros, so that a load near its end needs no special case.
pub const padding = window_size + 2

// A complete card's scores and line ending have to fit in a window.
const max_quick_dishes = (window_size - 1) / 2

// Where a customer's name is in the text.
pub data Span { start: Size, size: Size }

// `digits` has a row for each dish of the first 32 cards, then of the next 32, and so on. A lane
// holds the two bytes that end a score, of which the first may be a comma.
pub type QuickCards {
  pub readonly dish_count: DishCount,
  pub readonly names: List<Span> = [],
  digits: List<SmallRow> = [],
  pub readonly incomplete: Size = 0,
  pub readonly seen: ProofOnly<List<Card>> = proof_only([]),
}
  // Each card that has been read was kept whole if it's complete, and otherwise only counted.
  claim @cards() == complete(@seen, @dish_count).map(card => card.scores)
  claim @incomplete == count_incomplete(@seen, @dish_count)
  claim @digits.size == @names.size.ceil_div(small_lanes) * @dish_count

// Makes room for as many cards as a text of this size could have.
pub fn QuickCards.new(dish_count: DishCount, text_size: Size = 0) -> QuickCards {
  claim result.dish_count == dish_count and result.seen.size == 0 and result.names.size == 0

  var cards = QuickCards { dish_count }
  if dish_count <= max_quick_dishes {
    most = text_size / (2 * dish_count + 1)
    cards.names.reserve(most)
    cards.digits.reserve(most.ceil_div(small_lanes) * dish_count)
  }

  cards
}

// A bit for each byte of a window that's of each kind.
data Window { commas: u64, digits: u64, lfs: u64, quotes_and_crs: u64 }

inline fn Window.new(text: [u8], at: Size) -> Window {
  claim result.describes(text, at)

  bytes = text[at..at + window_size]
  Window {
    commas: masks.bitmask_x64(i => bytes[i] == ','),
    digits: masks.bitmask_x64(i => bytes[i] -% '0' < 10),
    lfs: masks.bitmask_x64(i => bytes[i] == '\n'),
    quotes_and_crs: masks.bitmask_x64(i => (bytes[i] == '"') | (bytes[i] == '\r')),
  }
}

// The spans are where the complete cards' names are in this text.
pub spec fn QuickCards.are_named_in(self, text: [u8]) -> Bool {
  kept = complete(@seen, @dish_count)
  kept.size == @names.size and every at, name in @names {
    name.start + name.size <= text.size
      and kept[at].name == text[name.start..name.start + name.size]
  }
}

// Reads rows from `start`, which follows an LF, and returns the offset of the first that it leaves.
// The text has to be UTF-8.
pub simd fn QuickCards.read_rows(edit self, text: [u8], start: Size) -> Size {
  require start >= 1
  proved require start <= text.size and @are_named_in(text)
  claim @has_read(old self, text, start, result)

  dish_count = @dish_count
  proof nothing_is_read(self, text, start)
  if dish_count > max_quick_dishes { return start }

  var at = start
  loop {
    // Each row before `at` has been read, and nothing of the row there.
    invariant @has_read(old self, text, start, at)

    // The window is moved past a name that's quoted, or too long to leave room for the scores.
    var base = at, window = Window(text, at)
    var name = Span { start: at, size: window.commas.trailing_zeros() }
    if window.lfs == 0 or text[at] == '"' {
      (name, base) = find_name(text, at) else return at
      window = Window(text, base)
    }

    // Only the LF decides where the next row is, so the processor can start on that row early.
    if window.lfs == 0 { return at }
    lf = base + window.lfs.trailing_zeros()
    last_digits =
      window.last_digits(text[lf - 1] == '\r', dish_count, proof_only(text), proof_only(base))
    if last_digits == 0 or not is_trimmed(text, name) { return at }

    spec (before, card) = (
      self,
      Card {
        name: text[name.start..name.start + name.size],
        scores: endings(text, base, last_digits, window_size),
      },
    )
    proof row_is_simple(text, at, name, base, window, last_digits, card, dish_count)
    proof scores_are_counted(text, base, last_digits)
    if last_digits.count_ones() == dish_count {
      @add(name, text, base, last_digits, proof_only(card))
    } else {
      @exclude(proof_only(card))
    }

    proof one_more_is_read(old self, before, self, text, start, at, lf + 1, name, card)
    at = lf + 1
  }
}

// Returns a bit for the last digit of each of a row's scores, or 0 if the row isn't a simple one.
inline fn Window.last_digits(
  self,
  has_cr: Bool,
  dish_count: DishCount,
  text: ProofOnly<List<u8>>,
  base: ProofOnly<Int>,
) -> u64 {
  spec end = @lfs.trailing_zeros() - Int(has_cr)
  proved require @describes(text, base) and @lfs != 0
  claim result == 0
    or has_simple_cells(text, base, @commas.trailing_zeros(), end, result, dish_count)

  in_row = ((@lfs -% 1) & ~@lfs) >> Int(has_cr)
  commas = @commas & in_row
  in_cells = in_row & (commas | (0 -% commas))  // That's from the first comma on.
  digits = @digits & in_cells
  misfits = (@quotes_and_crs & in_row)
    | (in_cells & ~(commas | digits))
    | (digits & (digits >> 1) & (digits >> 2))
  if misfits != 0 or digits == 0 or commas.count_ones() > dish_count { return 0 }

  last_digits = digits & ~(digits >> 1)
  spec comma = @commas.trailing_zeros()
  prove every k in 0..64 { has_bit(in_row, k) == (k < end) } by bits
  prove every k in 0..64 { has_bit(in_cells, k) == (comma <= k < end) } by bits
  proof {
    misfits_by_bit(@quotes_and_crs & in_row, in_cells, commas, digits)
    last_bits_of_runs(digits)
  }

  proof masks_show_simple_cells(self, text, base, comma, end, commas, last_digits, dish_count)
  last_digits
}

// Returns the name that starts a row and the offset of the comma after it, if it's a simple one.
fn find_name(text: [u8], at: Size) -> (Span, Size)? {
  claim if result is some((name, comma)) { is_name_before(text, at, name, comma) }

  is_quoted = text[at] == '"'
  start = at + Int(is_quoted)
  size = try if is_quoted { text[start..].find('"') } else { text[start..].find_in(name_ends) }
  comma = start + size + Int(is_quoted)
  if text[comma] == ',' { (Span { start, size }, comma) } else { none }
}

const name_ends = ascii_set(",\"\r\n")

inline fn is_trimmed(text: [u8], name: Span) -> Bool {
  claim if result and name.start + name.size <= text.size {
    trimmed(text[name.start..name.start + name.size]) == text[name.start..name.start + name.size]
  }

  if name.size == 0 { return true }
  if text[name.start] is '!'..='~' and text[name.start + name.size - 1] is '!'..='~' { return true }

  written = text[name.start..name.start + name.size].utf8() else panic("the text is UTF-8")
  unicode.trim(written).size == name.size
}

inline fn QuickCards.exclude(edit self, card: ProofOnly<Card>) {
  proved require card.scores.size != @dish_count
  claim @seen == old @seen + [card] and @names == old @names

  @incomplete += 1
  @seen = proof_only(@seen + [card])
}

inline fn QuickCards.add(
  edit self,
  name: Span,
  text: [u8],
  base: Size,
  last_digits: u64,
  card: ProofOnly<Card>,
) {
  proved require card.scores.size == @dish_count
    and card.scores == endings(text, base, last_digits, window_size)
  claim @seen == old @seen + [card] and @names == old @names + [name]

  spec count = @names.size
  lane = @names.size % small_lanes
  if lane == 0 { @digits.grow_by(@dish_count, [0x3030; small_lanes]) }
  @names.push(name)

  first_row = @digits.size - @dish_count
  spec grown = @digits
  store_digits(edit @digits[first_row..], lane, text, base, last_digits)
  proof one_more_lane(old @digits, grown, @digits, @dish_count, count, card.scores)
  @seen = proof_only(@seen + [card])
  prove @cards() == (old self).cards() + [card.scores]
}

inline fn store_digits(edit rows: [SmallRow], lane: Int, text: [u8], base: Size, last_digits: u64) {
  spec scores = endings(text, base, last_digits, window_size)
  proved require 0 <= lane < small_lanes and scores.size == rows.size
  claim is_stored(rows, old rows, lane, scores, rows.size)

  // This starts one before the window, so the two bytes that end at a bit are at that bit's index.
  bytes = text[base - 1..base + window_size + 1]
  var rest = last_digits
  spec var from = 0
  for dish, edit row in rows {
    invariant 0 <= from <= 64 and endings(text, base, last_digits, from).size == dish
    invariant every k in 0..64 { has_bit(rest, k) == (k >= from and has_bit(last_digits, k)) }
    invariant is_stored(rows, old rows, lane, scores, dish)

    last = masks.first_set_bit(rest)
    proof next_ending(text, base, last_digits, from, last)
    row[lane] = bytes.load_be16(last)
    rest = masks.clear_first_set_bit(rest)
    spec from = last + 1
  }
}

// Returns the doubled ranks, with a row for each dish of the first 32 cards, then of the next 32.
// The last rows may have lanes that aren't cards.
pub simd fn QuickCards.ranks(self) -> List<SmallRow> {
  claim result.size == @digits.size
  claim every number in 0..@names.size {
    card_in_lanes(result, @dish_count, number) == ranks_of(@card(number))
  }

  var rows = copy @digits
  if rows.is_empty() { return rows }

  read_scores(edit rows)
  prove every number in 0..@names.size { card_in_lanes(rows, @dish_count, number) == @card(number) }
  small_ranks.rank_batches(edit rows, @dish_count)
  rows
}

pub spec fn QuickCards.cards(self) -> [List<Int>] {
  claim result.size == @names.size and every at in 0..@names.size { result[at] == @card(at) }

  range_list(0, @names.size).map(at => @card(at))
}

// A card's scores, in menu order.
pub spec fn QuickCards.card(self, number: Int) -> [Int] {
  card_in_lanes(@digits, @dish_count, number)
    .map(ending => score_ending_in(ending / 256, ending % 256))
}

spec fn score_ending_in(tens: Int, ones: Int) -> Int { 10 * (max(tens, '0') % 16) + ones % 16 }

inline fn read_scores(edit rows: [SmallRow]) {
  claim every at in 0..rows.size {
    every lane in 0..small_lanes {
      rows[at][lane] == score_ending_in((old rows)[at][lane] / 256, (old rows)[at][lane] % 256)
    }
  }

  for edit row in rows {
    var scores = copy row
    for lane in 0..small_lanes {
      scores[lane] = 10 * (max(scores[lane] >> 8, '0') & 15) + (scores[lane] & 15)
    }

    row = scores
  }
}
