// Reads the commonest kind of card, 64 bytes at a time. Its scores are blank or have one or two
// digits, and its name needs no trimming and has no quote inside it. Any other row is left to
// cards.stet, which has the rules, so nothing here refuses a row.
import masks
import unicode
import ./network { SmallRow, small_lanes }
import ./ranks { DishCount, ranks_of }
import ./small_ranks { card_in_lanes }

const window_size = 64

// Text has to be followed by this many zeros, so that a load near its end needs no special case.
pub const padding = window_size + 2

// A complete card's scores and line ending have to fit in a window.
const max_dishes = (window_size - 1) / 2

// Where a customer's name is in the text.
pub data Span { start: Size, size: Size }

// `digits` has a row for each dish of the first 32 cards, then of the next 32, and so on. A lane
// holds the two bytes that end a score, of which the first may be a comma.
pub type QuickCards {
  pub readonly dish_count: DishCount,
  pub readonly names: List<Span> = [],
  digits: List<SmallRow> = [],
  pub readonly excluded: Size = 0,
}
  claim @digits.size == @names.size.ceil_div(small_lanes) * @dish_count

// Makes room for as many cards as a text of this size could have.
pub fn QuickCards.new(dish_count: DishCount, text_size: Size = 0) -> QuickCards {
  var cards = QuickCards { dish_count }
  if dish_count <= max_dishes {
    most = text_size / (2 * dish_count + 1)
    cards.names.reserve(most)
    cards.digits.reserve(most.ceil_div(small_lanes) * dish_count)
  }

  cards
}

// A bit for each byte of a window that's of each kind.
data Window { commas: u64, digits: u64, lfs: u64, quotes_and_crs: u64 }

inline fn Window.new(text: [u8], at: Size) -> Window {
  bytes = text[at..at + window_size]
  Window {
    commas: masks.bitmask_x64(i => bytes[i] == ','),
    digits: masks.bitmask_x64(i => bytes[i] -% '0' < 10),
    lfs: masks.bitmask_x64(i => bytes[i] == '\n'),
    quotes_and_crs: masks.bitmask_x64(i => (bytes[i] == '"') | (bytes[i] == '\r')),
  }
}

// Reads rows from `start`, which follows an LF, and returns the offset of the first that it leaves.
// The text has to be UTF-8.
pub simd fn QuickCards.read_rows(edit self, text: [u8], start: Size) -> Size {
  require start >= 1

  dish_count = @dish_count
  if dish_count > max_dishes { return start }

  var at = start
  loop {
    // The window is moved past a name that's quoted, or too long to leave room for the scores.
    var base = at, window = Window(text, at)
    var name = Span { start: at, size: window.commas.trailing_zeros() }
    if window.lfs == 0 or text[at] == '"' {
      (name, base) = find_name(text, at) else return at
      window = Window(text, base)
    }

    // Only the LF decides where the next row is, so the processor can start on that row early.
    if window.lfs == 0 { return at }
    lf = base + window.lfs.trailing_zeros()
    in_row = ((window.lfs -% 1) & ~window.lfs) >> Int(text[lf - 1] == '\r')
    commas = window.commas & in_row
    in_cells = in_row & (commas | (0 -% commas))  // That's from the first comma on.
    digits = window.digits & in_cells
    misfits = (window.quotes_and_crs & in_row)
      | (in_cells & ~(commas | digits))
      | (digits & (digits >> 1) & (digits >> 2))
    if misfits != 0 or digits == 0 or commas.count_ones() > dish_count { return at }
    if not is_trimmed(text, name) { return at }

    last_digits = digits & ~(digits >> 1)
    if last_digits.count_ones() == dish_count {
      @add(name, text[base - 1..base + window_size + 1], last_digits)
    } else {
      @excluded += 1
    }

    at = lf + 1
  }
}

// Returns the name that starts a row and the offset of the comma after it, if it's a simple one.
fn find_name(text: [u8], at: Size) -> (Span, Size)? {
  is_quoted = text[at] == '"'
  start = at + Int(is_quoted)
  size = try if is_quoted { text[start..].find('"') } else { text[start..].find_in(name_ends) }
  comma = start + size + Int(is_quoted)
  if text[comma] == ',' { (Span { start, size }, comma) } else { none }
}

const name_ends = ascii_set(",\"\r\n")

inline fn is_trimmed(text: [u8], name: Span) -> Bool {
  if name.size == 0 { return true }
  if text[name.start] is '!'..='~' and text[name.start + name.size - 1] is '!'..='~' { return true }

  written = text[name.start..name.start + name.size].utf8() else panic("the text is UTF-8")
  unicode.trim(written).size == name.size
}

// `bytes` starts one before the window, so the two bytes that end at a bit are at that bit's index.
inline fn QuickCards.add(edit self, name: Span, bytes: [u8], last_digits: u64) {
  require bytes.size == window_size + 2

  lane = @names.size % small_lanes
  if lane == 0 { @digits.grow_by(@dish_count, [0x3030; small_lanes]) }
  @names.push(name)

  var rest = last_digits
  for edit row in @digits[@digits.size - @dish_count..] {
    row[lane] = bytes.load_be16(rest.trailing_zeros())
    rest &= rest -% 1
  }
}

// Returns the doubled ranks, with a row for each dish of the first 32 cards, then of the next 32.
// The last rows may have lanes that aren't cards.
pub simd fn QuickCards.ranks(self) -> List<SmallRow> {
  claim result.size == @digits.size
  claim every number in 0..@names.size {
    card_in_lanes(result, @dish_count, number) == ranks_of(@card(number))
  }

  var rows = copy @digits
  if rows.is_empty() { return rows }

  read_scores(edit rows)
  prove every number in 0..@names.size { card_in_lanes(rows, @dish_count, number) == @card(number) }
  small_ranks.rank_batches(edit rows, @dish_count)
  rows
}

pub spec fn QuickCards.cards(self) -> [List<Int>] {
  claim result.size == @names.size and every at in 0..@names.size { result[at] == @card(at) }

  range_list(0, @names.size).map(at => @card(at))
}

// A card's scores, in menu order.
pub spec fn QuickCards.card(self, number: Int) -> [Int] {
  card_in_lanes(@digits, @dish_count, number)
    .map(ending => score_ending_in(ending / 256, ending % 256))
}

spec fn score_ending_in(tens: Int, ones: Int) -> Int { 10 * (max(tens, '0') % 16) + ones % 16 }

inline fn read_scores(edit rows: [SmallRow]) {
  claim every at in 0..rows.size {
    every lane in 0..small_lanes {
      rows[at][lane] == score_ending_in((old rows)[at][lane] / 256, (old rows)[at][lane] % 256)
    }
  }

  for edit row in rows {
    var scores = copy row
    for lane in 0..small_lanes {
      scores[lane] = 10 * (max(scores[lane] >> 8, '0') & 15) + (scores[lane] & 15)
    }

    row = scores
  }
}
