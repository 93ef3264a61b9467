// Reshuffles a menu of up to eight dishes. It gets the totals that shuffle.stet's deal would get
// from the same rolls, with about a sixth of the work.
//
// Sort a card's ranks, and cut them after the best k. A dish's rank is the card's worst rank, less
// the rise at each cut that the dish is above. So it's enough to follow, for each cut, the set of
// positions that hold the ranks above it, and to count how often each position is in it. A set is
// one byte, tables move it through several of the deal's swaps at once, and a cut between tied
// ranks costs nothing.
//
// A vector's even bytes are the 32 reshuffles of one card, and its odd bytes those of the next.
import ./bit_counter { BitCounter, Block, BlockSize, Vector, block_size, width }
import ./dice { Choice, Dice, Row, lanes }
import ./shuffle { Pile, Totals }

pub const max_dishes = 8

pub type DishCount = Int where 2 <= it <= max_dishes

// A card's first roll decides the swaps at positions 1 to 4, and then those at 5 and 6.
const early_outcomes = 2 * 3 * 4 * 5
const late_outcomes = 6 * 7

// The swap at position 1 only matters to the first cut, so the others' tables leave it out, and
// then fit in a vector.
const early_rows = early_outcomes / 2

// Doubled ranks rise by the sizes of the two groups of ties together.
const min_rise = 2
const max_rise = max_dishes

// A bit for each cut that isn't between tied ranks. Bit 0, like index 0 of a table, is for cut 1.
type Cuts = u8

// Each table is a vector, so that one instruction looks up all of the lanes.
pub type Tables {
  dish_count: DishCount,
  choice: Choice,
  // By the early outcome, the sets of cuts 1 to 4 after the early swaps.
  early_sets: [Vector; 4],
  first_cut_if_unswapped: Vector,
  // By the late outcome, the sets of cuts 5 and 6 after the late swaps.
  late_sets: [Vector; 2],
  // By the late outcome, the early positions whose ranks the late swaps move, and their corner.
  leaving: Vector,
  corners: Vector,
}

// The late swaps move the ranks of up to two early positions, one to position 5 and one to 6. What
// that does to a set depends on more bits than a table has, so `moves` has a copy of the five early
// bits around each of four corners, which are too far apart to overlap. At a corner, the positions
// in `to_fifth` go to 5 and the rest to 6, and any two positions part that way at some corner.
table Corner | offset: u8 | to_fifth: u8 {
  first      | 0b00_0000  | 0b0_0111
  second     | 0b01_1111  | 0b1_1001
  third      | 0b10_0000  | 0b0_1010
  fourth     | 0b11_1111  | 0b1_0100
}

// The bits that flip in a set, by its members that are leaving, XORed with their corner's offset.
const moves: Vector = list_moves()

fn list_moves() -> Vector {
  var flips: Vector = [0; width]
  for corner in Corner.all {
    for leaving in u8(0)..32 {
      if leaving.count_ones() > 2 { continue }
      fifth = u8(leaving & corner.to_fifth != 0) << 5
      sixth = u8(leaving & ~corner.to_fifth != 0) << 6
      flips[leaving ^ corner.offset] = leaving | fifth | sixth
    }
  }

  flips
}

pub fn Tables.new(dish_count: DishCount, choice: Choice) -> Tables {
  var tables = Tables {
    dish_count,
    choice,
    early_sets: [[0; width]; 4],
    first_cut_if_unswapped: [0; width],
    late_sets: [[0; width]; 2],
    leaving: [0; width],
    corners: [0; width],
  }

  for row in 0..early_rows {
    hand = after_swaps(1, 4, row, dish_count)
    for cut in 1..=4 { tables.early_sets[cut - 1][row] = above(cut, hand) }
    tables.first_cut_if_unswapped[row] = above(1, after_swaps(1, 4, early_rows + row, dish_count))
  }

  for outcome in 0..late_outcomes {
    hand = after_swaps(5, 6, outcome, dish_count)
    for cut in 5..=6 { tables.late_sets[cut - 5][outcome] = above(cut, hand) }
    to_fifth = (u8(1) << hand[5]) & 0b1_1111
    leaving = to_fifth | ((u8(1) << hand[6]) & 0b1_1111)
    corner = Corner.all.first_where(corner => leaving & corner.to_fifth == to_fifth)
      else panic("any two positions part at some corner")
    tables.leaving[outcome] = leaving
    tables.corners[outcome] = corner.offset
  }

  tables
}

// Returns where each position's rank came from, after the swaps at `first..=last`. The outcome's
// digits pick their places. A position that isn't on the menu has a digit, but no swap.
fn after_swaps(first: Int, last: Int, outcome: Int, dish_count: DishCount) -> [Int; 7] {
  var hand = [0, 1, 2, 3, 4, 5, 6], weight = 1
  for at in first..=last { weight *= at + 1 }
  for at in first..=min(last, dish_count - 1) {
    weight /= at + 1
    hand.swap(at, outcome / weight % (at + 1))
  }

  hand
}

fn above(cut: Int, hand: [Int; 7]) -> u8 {
  var positions: u8 = 0
  for at, origin in hand { positions |= u8(origin < cut) << at }
  positions
}

// Returns each dish's total of doubled ranks, after a different reshuffle in each lane.
pub simd fn Tables.reshuffle(self, piles: [Pile], start: Dice) -> List<Totals> {
  var source = copy start, totals: List<Totals> = List.filled(@dish_count, [0; lanes])
  var sets: [Block; max_dishes - 1] = [[[0; width]; block_size]; max_dishes - 1]
  var counters = [BitCounter(); max_rise - min_rise + 1], worst_total = 0, card_count = 0
  for pile in piles {
    var cuts: Cuts = 0
    for at in 1..@dish_count { cuts |= u8(pile.ranks[at] != pile.ranks[at - 1]) << (at - 1) }
    worst_total += pile.count * pile.ranks[@dish_count - 1]
    card_count += pile.count

    for dealt in 0..pile.count by 2 * block_size {
      cards = min(pile.count - dealt, 2 * block_size)
      if @dish_count == 8 {
        @deal(cards, cuts, true, edit source, edit sets)
      } else {
        @deal(cards, cuts, false, edit source, edit sets)
      }

      // An odd card out was dealt as both cards of its pair, and has to count once.
      pairs = (cards + 1) / 2
      last_pair = bytes_of([if cards % 2 == 1 { 0x00ff } else { 0xffff }; lanes])
      var uncounted = cuts
      while uncounted != 0 {
        cut = uncounted.trailing_zeros()
        uncounted &= uncounted - 1
        rise = Int(pile.ranks[cut + 1] - pile.ranks[cut])
        sets[cut][pairs - 1] = intersect(sets[cut][pairs - 1], last_pair)
        edit counter = counters[rise - min_rise]
        counter.add(edit sets[cut], pairs)
        if counter.is_full() { subtract_rises(edit counter, rise, edit totals) }
      }
    }
  }

  for at, edit counter in counters {
    if not counter.is_empty() { subtract_rises(edit counter, at + min_rise, edit totals) }
  }

  for edit total in totals {
    for lane in 0..lanes { total[lane] += worst_total }
  }

  // No set follows the eighth position. It has what the others leave of each card's 72.
  if @dish_count == 8 {
    var rest: Totals = [8 * 9 * card_count; lanes]
    for total in totals[..7] {
      for lane in 0..lanes { rest[lane] -= total[lane] }
    }

    totals[7] = rest
  }

  totals
}

// The positions below 7 that keep their ranks, by the place that position 7 swaps with.
const kept_by_last_swap: Vector = list_kept()

fn list_kept() -> Vector {
  var kept: Vector = [0; width]
  for place in 0..8 { kept[place] = 0x7f & ~(u8(1) << place) }
  kept
}

// Deals some cards of one pile, two at a time, and writes the sets of each of `cuts`.
inline fn Tables.deal(
  self,
  cards: Int,
  cuts: Cuts,
  has_eighth: Bool,
  edit source: Dice,
  edit sets: [Block; max_dishes - 1],
) {
  require 1 <= cards <= 2 * block_size

  var dice = copy source
  for pair in 0..(cards + 1) / 2 {
    (first, first_last) = @roll_card(has_eighth, edit dice)
    (second, second_last) = if 2 * pair + 1 < cards {
      @roll_card(has_eighth, edit dice)
    } else {
      (first, first_last)
    }

    early = pick_for_both(first, second, 1, early_outcomes)
    late = pick_for_both(first, second, early_outcomes, late_outcomes)
    kept = if has_eighth { kept_for_both(first_last, second_last) } else { [255; width] }
    leaving = look_up(@leaving, late)
    corners = look_up(@corners, late)
    var rows = copy early
    for i in 0..width { rows[i] = min(early[i], early[i] -% early_rows) }

    for cut in 0..4 {
      if cuts & (u8(1) << cut) == 0 { continue }
      var set = look_up(@early_sets[cut], rows)
      if cut == 0 {
        unswapped = look_up(@first_cut_if_unswapped, rows)
        for i in 0..width {
          set[i] = if early[i] == rows[i] { set[i] } else { unswapped[i] }
        }
      }

      sets[cut][pair] = intersect(move_late(set, leaving, corners), kept)
    }

    for cut in 4..6 {
      if cuts & (u8(1) << cut) != 0 {
        sets[cut][pair] = intersect(look_up(@late_sets[cut - 4], late), kept)
      }
    }

    if has_eighth { sets[6][pair] = kept }
  }

  source = dice
}

// Returns a card's roll for the swaps at 1 to 6, and its roll for the swap at 7 if it has one.
inline fn Tables.roll_card(self, has_eighth: Bool, edit dice: Dice) -> (Row, Row) {
  if not has_eighth { return (dice.fair_rolls(@choice), [0; lanes]) }
  rolls = dice.fair_rolls_for_seven()
  (rolls, dice.roll())  // With eight outcomes, every roll is fair.
}

// Picks a number below `bound` for each of two cards, after earlier picks that had `used` outcomes.
inline fn pick_for_both(first: Row, second: Row, used: u16, bound: u8) -> Vector {
  var picks: Row = [0; lanes], high: Row = [0; lanes]
  for lane in 0..lanes {
    picks[lane] = u16((u32(first[lane] *% used) * u32(bound)) >> 16)
    high[lane] = u16((u32(second[lane] *% used) * (u32(bound) << 8)) >> 16)
  }

  for lane in 0..lanes { picks[lane] |= high[lane] & 0xff00 }
  bytes_of(picks)
}

inline fn kept_for_both(first: Row, second: Row) -> Vector {
  var picks: Row = [0; lanes]
  for lane in 0..lanes {
    picks[lane] = (first[lane] >> 13) | ((second[lane] >> 5) & 0xff00)
  }

  look_up(kept_by_last_swap, bytes_of(picks))
}

inline fn move_late(set: Vector, leaving: Vector, corners: Vector) -> Vector {
  var moved: Vector = [0; width]
  for i in 0..width {
    moved[i] = set[i] ^ moves[((set[i] & leaving[i]) ^ corners[i]) & 63]
  }

  moved
}

// Takes `rise` off a dish's total for each time that it was above a cut, and empties the counter.
simd fn subtract_rises(edit counter: BitCounter, rise: Int, edit totals: [Totals]) {
  require min_rise <= rise <= max_rise, totals.size <= max_dishes

  for dish, edit total in totals {
    counts = counter.counts(dish)
    for lane in 0..lanes {
      total[lane] -= rise * (Int(counts[2 * lane]) + counts[2 * lane + 1])
    }
  }

  counter = BitCounter()
}

// The rows are all below 64, and the mask is what lets the compiler see that.
inline fn look_up(entries: Vector, rows: Vector) -> Vector {
  var found: Vector = [0; width]
  for i in 0..width { found[i] = entries[rows[i] & 63] }
  found
}

inline fn intersect(a: Vector, b: Vector) -> Vector {
  var shared: Vector = [0; width]
  for i in 0..width { shared[i] = a[i] & b[i] }
  shared
}

inline fn bytes_of(row: Row) -> Vector {
  var bytes: Vector = [0; width]
  for lane in 0..lanes {
    bytes[2 * lane] = u8.wrap(row[lane])
    bytes[2 * lane + 1] = u8.wrap(row[lane] >> 8)
  }

  bytes
}
