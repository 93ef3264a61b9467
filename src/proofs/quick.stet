// Why a row that passes the scanner's tests is a simple one, and why its scores are stored whole.
part of quick

spec fn Window.describes(self, text: [u8], base: Int) -> Bool {
  0 <= base and base + window_size <= text.size and every k in 0..window_size {
    byte = text[base + k]
    has_bit(@commas, k) == (byte == ',')
      and has_bit(@digits, k) == (byte is '0'..='9')
      and has_bit(@lfs, k) == (byte == '\n')
      and has_bit(@quotes_and_crs, k) == (byte is '"' | '\r')
  }
}

// Since `before`, it has read the cards in `text[start..end]`.
pub spec fn QuickCards.has_read(
  self,
  before: QuickCards,
  text: [u8],
  start: Int,
  end: Int,
) -> Bool {
  @dish_count == before.dish_count
    and @are_named_in(text)
    and 0 <= start <= end <= text.size
    and before.seen.is_prefix_of(@seen)
    and reads_as(text[start..end], @seen[before.seen.size..], @dish_count)
    and if end == start { @seen == before.seen } else { text[end - 1] == '\n' }
}

proof fn nothing_is_read(quick: QuickCards, text: [u8], start: Size) {
  require start <= text.size, quick.are_named_in(text)
  claim quick.has_read(quick, text, start, start)

  row_spec.no_text_has_no_cards(quick.dish_count)
}

proof fn one_more_is_read(
  first: QuickCards,
  before: QuickCards,
  now: QuickCards,
  text: [u8],
  start: Int,
  at: Int,
  end: Int,
  name: Span,
  card: Card,
) {
  require before.has_read(first, text, start, at), at < end <= text.size, text[end - 1] == '\n'
  require now.dish_count == before.dish_count, now.seen == before.seen + [card]
  require now.names
    == if card.scores.size == now.dish_count { before.names + [name] } else { before.names }
  require name.start + name.size <= text.size, card.name == text[name.start..name.start + name.size]
  require row_spec.is_simple_row(text[at..end], card, now.dish_count)
  claim now.has_read(first, text, start, end)

  earlier = before.seen[first.seen.size..]
  row_spec.one_stretch(text[at..end], [card], now.dish_count)
  row_spec.texts_join(text[start..at], earlier, text[at..end], [card], now.dish_count)
}

spec fn is_name_before(text: [u8], at: Int, name: Span, comma: Int) -> Bool {
  0 <= at <= comma < text.size
    and text[comma] == ','
    and name.start + name.size <= text.size
    and is_name_cell(text[at..comma], text[name.start..name.start + name.size])
}

// The scores that end at a window's set bits below `end`.
spec fn endings(text: [u8], base: Int, bits: u64, end: Int) -> [Int] {
  decreases end

  if end <= 0 { return [] }
  earlier = endings(text, base, bits, end - 1)
  if has_bit(bits, end - 1) { earlier + [score_at(text, base + end - 1)] } else { earlier }
}

spec fn score_at(text: [u8], at: Int) -> Int {
  score_ending_in(text.get(at - 1) else 0, text.get(at) else 0)
}

proof fn no_endings_between(text: [u8], base: Int, bits: u64, from: Int, to: Int) {
  require 0 <= from <= to, every k in from..to { not has_bit(bits, k) }
  claim endings(text, base, bits, to) == endings(text, base, bits, from)
}

proof fn next_ending(text: [u8], base: Int, bits: u64, from: Int, next: Int) {
  spec done = endings(text, base, bits, from).size

  require 0 <= from <= next <= 64, every k in from..next { not has_bit(bits, k) }
  require next == 64 or has_bit(bits, next), done < endings(text, base, bits, 64).size

  claim next < 64 and endings(text, base, bits, next + 1).size == done + 1
  claim endings(text, base, bits, 64)[done] == score_at(text, base + next)

  no_endings_between(text, base, bits, from, next)
}

proof fn ones_are_counted(bits: u64) {
  claim bits.count_ones() == range_list(0, 64).count(k => has_bit(bits, k))
}

proof fn scores_are_counted(text: [u8], base: Int, bits: u64) {
  claim endings(text, base, bits, 64).size == bits.count_ones()
}

// The window has simple cells in `comma..end`, whose scores end at these bits, and no quote or CR.
spec fn has_simple_cells(
  text: [u8],
  base: Int,
  comma: Int,
  end: Int,
  bits: u64,
  dish_count: Int,
) -> Bool {
  0 <= base
    and 0 <= comma < end
    and base + end <= text.size
    and (every at in base..base + comma { text[at] is not '"' | '\r' })
    and are_simple_cells(text[base + comma..base + end], dish_count)
    and endings(text, base, bits, 64) == numbers_in(text[base + comma..base + end])
}

spec fn are_last_digits(text: [u8], base: Int, comma: Int, end: Int, bits: u64) -> Bool {
  0 <= base and 0 <= comma < end <= 64 and base + end <= text.size and every k in 0..64 {
    has_bit(bits, k)
      == (comma <= k < end
        and text[base + k] != ','
        and (k + 1 == end or text[base + k + 1] == ','))
  }
}

proof fn endings_are_numbers(text: [u8], base: Int, comma: Int, end: Int, bits: u64, size: Int) {
  require are_last_digits(text, base, comma, end, bits),
    text[base + comma] == ',',
    0 <= size <= end - comma
  require every k in comma..end { text[base + k] is ',' | '0'..='9' }
  decreases size
  claim endings(text, base, bits, comma + size)
    == numbers_before(text[base + comma..base + end], size)

  if size <= 1 {
    no_endings_between(text, base, bits, 0, comma + size)
  } else {
    endings_are_numbers(text, base, comma, end, bits, size - 1)
  }
}

proof fn commas_are_counted(text: [u8], base: Int, comma: Int, end: Int, commas: u64, done: Int) {
  require 0 <= base, 0 <= comma < end <= 64, base + end <= text.size, 0 <= done <= 64
  require every k in 0..64 {
    has_bit(commas, k) == (comma <= k < end and text[base + k] == ',')
  }

  decreases done
  claim range_list(0, done).count(k => has_bit(commas, k))
    == text[base + comma..base + done.clamp(comma, end)].count(byte => byte == ',')

  if done > 0 { commas_are_counted(text, base, comma, end, commas, done - 1) }
}

proof fn last_bits_of_runs(bits: u64) {
  claim every k in 0..64 {
    has_bit(bits & ~(bits >> 1), k) == (has_bit(bits, k) and not has_bit(bits, k + 1))
  }
}

proof fn misfits_by_bit(banned: u64, in_cells: u64, commas: u64, digits: u64) {
  require banned | (in_cells & ~(commas | digits)) | (digits & (digits >> 1) & (digits >> 2)) == 0
  claim every k in 0..64 { not has_bit(banned, k) }
  claim every k in 0..64 {
    not has_bit(in_cells, k) or has_bit(commas, k) or has_bit(digits, k)
  }

  claim every k in 0..62 {
    not (has_bit(digits, k) and has_bit(digits, k + 1) and has_bit(digits, k + 2))
  }
}

proof fn masks_show_simple_cells(
  window: Window,
  text: [u8],
  base: Int,
  comma: Int,
  end: Int,
  commas: u64,
  bits: u64,
  dish_count: Int,
) {
  require window.describes(text, base),
    0 <= comma < end <= 64,
    has_bit(window.commas, comma),
    commas.count_ones() <= dish_count
  require every k in 0..64 {
    has_bit(commas, k) == (comma <= k < end and has_bit(window.commas, k))
  }

  require every k in 0..end { not has_bit(window.quotes_and_crs, k) }
  require every k in comma..end { has_bit(window.commas, k) or has_bit(window.digits, k) }
  require every k in comma..end - 2 {
    not (has_bit(window.digits, k)
      and has_bit(window.digits, k + 1)
      and has_bit(window.digits, k + 2))
  }

  require every k in 0..64 {
    has_bit(bits, k)
      == (comma <= k < end
        and has_bit(window.digits, k)
        and not (k + 1 < end and has_bit(window.digits, k + 1)))
  }

  claim has_simple_cells(text, base, comma, end, bits, dish_count)

  cells = text[base + comma..base + end]
  prove every k in comma..end { text[base + k] is ',' | '0'..='9' }
  prove every at in base..base + comma { text[at] is not '"' | '\r' }

  prove every at in 2..cells.size {
    cells[at - 2] == ',' or cells[at - 1] == ',' or cells[at] == ','
  } by {
    k = comma + at - 2
    prove not (has_bit(window.digits, k)
      and has_bit(window.digits, k + 1)
      and has_bit(window.digits, k + 2))
  }

  ones_are_counted(commas)
  commas_are_counted(text, base, comma, end, commas, 64)
  endings_are_numbers(text, base, comma, end, bits, end - comma)
  no_endings_between(text, base, bits, end, 64)
}

proof fn first_bit(bits: u64) {
  claim bits == 0 or has_bit(bits, bits.trailing_zeros())
  claim every k in 0..64 { k >= bits.trailing_zeros() or not has_bit(bits, k) }
}

proof fn row_is_simple(
  text: [u8],
  at: Size,
  name: Span,
  base: Size,
  window: Window,
  bits: u64,
  card: Card,
  dish_count: Int,
) {
  spec (comma, lf) = (window.commas.trailing_zeros(), base + window.lfs.trailing_zeros())

  require window.describes(text, base), window.lfs != 0, base >= 1, bits != 0
  require has_simple_cells(
    text,
    base,
    comma,
    lf - base - Int(text[lf - 1] == '\r'),
    bits,
    dish_count,
  )
  require (base == at and name.start == at and name.size == comma)
    or is_name_before(text, at, name, base)
  require card.name == text[name.start..name.start + name.size], trimmed(card.name) == card.name
  require card.scores == endings(text, base, bits, 64)

  claim at <= lf < text.size
    and text[lf] == '\n'
    and row_spec.is_simple_row(text[at..lf + 1], card, dish_count)

  first_bit(window.commas)
  first_bit(window.lfs)
  first_bit(bits)
  scores_are_counted(text, base, bits)
  if is_name_before(text, at, name, base) { prove has_bit(window.commas, 0) and comma == 0 }

  prove is_name_cell(text[at..base + comma], card.name)
}

// The first `done` scores are in this lane, and nothing else has changed.
spec fn is_stored(
  rows: [SmallRow],
  before: [SmallRow],
  lane: Int,
  scores: [Int],
  done: Int,
) -> Bool {
  rows.size == before.size and rows.size == scores.size and every dish in 0..rows.size {
    every other in 0..small_lanes {
      if other == lane and dish < done {
        score_ending_in(rows[dish][other] / 256, rows[dish][other] % 256) == scores[dish]
      } else {
        rows[dish][other] == before[dish][other]
      }
    }
  }
}

proof fn one_more_lane(
  before: [SmallRow],
  grown: [SmallRow],
  now: [SmallRow],
  dish_count: DishCount,
  count: Size,
  scores: [Int],
) {
  spec first_row = count / small_lanes * dish_count

  require before.size == count.ceil_div(small_lanes) * dish_count, before.is_prefix_of(grown)
  require grown.size == first_row + dish_count,
    now.size == grown.size,
    now[..first_row] == grown[..first_row]
  require is_stored(now[first_row..], grown[first_row..], count % small_lanes, scores, dish_count)

  claim every number in 0..count {
    card_in_lanes(now, dish_count, number) == card_in_lanes(before, dish_count, number)
  }

  claim card_in_lanes(now, dish_count, count)
      .map(ending => score_ending_in(ending / 256, ending % 256))
    == scores
}
