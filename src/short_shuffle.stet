// Reshuffles a menu of up to eight dishes. It gets the totals that shuffle.stet's deal would get
// from the same rolls, with about a sixth of the work.
//
// Sort a card's ranks, and cut them after the best k. A dish's rank is the card's worst rank, less
// the rise at each cut that the dish is above. So it's enough to follow, for each cut, the set of
// positions that hold the ranks above it, and to count how often each position is in it. A set is
// one byte, tables move it through several of the deal's swaps at once, and a cut between tied
// ranks costs nothing.
//
// A vector's even bytes are the 32 reshuffles of one card, and its odd bytes those of the next.
part proofs/short_shuffle

import ./bit_counter { BitCounter, Block, BlockSize, Vector, block_size, one_if, times_set, width }
import ./dice { Choice, Dice, Row, lanes }
import ./ledger { is_ranked_card }
import ./ranks { DoubledRank }
import ./shuffle { Pile, Totals, cards_of, copies, is_reshuffle, totals_in }

pub const max_table_dishes = 8

pub type TableDishCount = Int where 2 <= it <= max_table_dishes

// A card's first roll decides the swaps at positions 1 to 4, and then those at 5 and 6.
const early_outcomes = 2 * 3 * 4 * 5
const late_outcomes = 6 * 7

// The swap at position 1 only matters to the first cut, so the others' tables leave it out, and
// then fit in a vector.
const early_rows = early_outcomes / 2

// Doubled ranks rise by the sizes of the two runs of ties together.
const min_rise = 2
const max_rise = max_table_dishes

// A bit for each cut that isn't between tied ranks. Bit 0, like index 0 of a table, is for cut 1.
type Cuts = u8

// Each table is a vector, so that one instruction looks up all of the lanes.
type Lookups {
  // By the early outcome, the sets of cuts 1 to 4 after the early swaps.
  early_sets: [Vector; 4],
  first_cut_if_unswapped: Vector,
  // By the late outcome, the sets of cuts 5 and 6 after the late swaps.
  late_sets: [Vector; 2],
  // By the late outcome, the early positions whose ranks the late swaps move, and their corner.
  leaving: Vector,
  corners: Vector,
}

pub type Tables { pub readonly dish_count: TableDishCount, choice: Choice, lookups: Lookups }
  // Whatever the outcome, the sets are those of some order of a card's ranks.
  claim are_right(@lookups, min(@dish_count, 7))

// The late swaps move the ranks of up to two early positions, one to position 5 and one to 6. What
// that does to a set depends on more bits than a table has, so `moves` has a copy of the five early
// bits around each of four corners, which are too far apart to overlap. At a corner, the positions
// in `to_fifth` go to 5 and the rest to 6, and any two positions part that way at some corner.
table Corner | offset: u8 | to_fifth: u8 {
  first      | 0b00_0000  | 0b0_0111
  second     | 0b01_1111  | 0b1_1001
  third      | 0b10_0000  | 0b0_1010
  fourth     | 0b11_1111  | 0b1_0100
}

// The bits that flip in a set, by its members that are leaving, XORed with their corner's offset.
const moves: Vector = list_moves()

fn list_moves() -> Vector {
  var flips: Vector = [0; width]
  for corner in Corner.all {
    for leaving in u8(0)..32 {
      if leaving.count_ones() > 2 { continue }
      fifth = u8(leaving & corner.to_fifth != 0) << 5
      sixth = u8(leaving & ~corner.to_fifth != 0) << 6
      flips[leaving ^ corner.offset] = leaving | fifth | sixth
    }
  }

  flips
}

// Each menu's tables are made and checked as the program is built, which fails if one is wrong.
const tables_by_size: List<Tables> =
  List.filled_by(max_table_dishes - 1, at => checked_tables(at + 2))

pub fn Tables.new(dish_count: TableDishCount, choice: Choice) -> Tables {
  claim result.dish_count == dish_count

  checked = tables_by_size.first_where(tables => tables.dish_count == dish_count)
    else panic("every short menu has tables")
  Tables { ..checked, choice }
}

fn checked_tables(dish_count: TableDishCount) -> Tables {
  lookups = Lookups(dish_count)
  for early in 0..early_outcomes {
    for late in 0..late_outcomes {
      if not lookups.match_the_swaps(min(dish_count, 7), early, late) { panic("a table is wrong") }
    }
  }

  Tables { dish_count, choice: Choice(1), lookups }
}

type Early = Int where 0 <= it < early_outcomes
type Late = Int where 0 <= it < late_outcomes
type Cut = Int where 0 <= it < 6

// Returns true if the sets for an outcome are what the deal's swaps would make of `size` ranks.
fn Lookups.match_the_swaps(self, size: Int, early: Early, late: Late) -> Bool {
  require 2 <= size <= 7
  claim if result { has_an_order(self, size, early, late) }

  var order = List.filled_by(size, at => at), weight = early_outcomes * late_outcomes
  for at in 1..size {
    invariant is_permutation(order, range_list(0, size))

    weight /= at + 1
    order.swap(at, (early * late_outcomes + late) / weight % (at + 1))
  }

  for cut in 0..size - 1 {
    invariant every done in 0..cut { is_above(@set(done, early, late), done, order) }

    set = @set(cut, early, late)
    for dish, origin in order {
      invariant is_above(set, cut, order[..dish])

      if ((set >> dish) & 1 == 1) != (origin <= cut) { return false }
    }
  }

  true
}

// What `deal_pair` looks up in one byte of a vector.
fn Lookups.set(self, cut: Cut, early: Early, late: Late) -> u8 {
  if cut >= 4 { return @late_sets[cut - 4][late] }
  row = early % early_rows
  set = if cut == 0 and early >= early_rows {
    @first_cut_if_unswapped[row]
  } else {
    @early_sets[cut][row]
  }

  set ^ moves[((set & @leaving[late]) ^ @corners[late]) & 63]
}

fn Lookups.new(dish_count: TableDishCount) -> Lookups {
  var tables = Lookups {
    early_sets: [[0; width]; 4],
    first_cut_if_unswapped: [0; width],
    late_sets: [[0; width]; 2],
    leaving: [0; width],
    corners: [0; width],
  }

  for row in 0..early_rows {
    hand = after_swaps(1, 4, row, dish_count)
    for cut in 1..=4 { tables.early_sets[cut - 1][row] = above(cut, hand) }
    tables.first_cut_if_unswapped[row] = above(1, after_swaps(1, 4, early_rows + row, dish_count))
  }

  for outcome in 0..late_outcomes {
    hand = after_swaps(5, 6, outcome, dish_count)
    for cut in 5..=6 { tables.late_sets[cut - 5][outcome] = above(cut, hand) }
    to_fifth = (u8(1) << hand[5]) & 0b1_1111
    leaving = to_fifth | ((u8(1) << hand[6]) & 0b1_1111)
    corner = Corner.all.first_where(corner => leaving & corner.to_fifth == to_fifth)
      else panic("any two positions part at some corner")
    tables.leaving[outcome] = leaving
    tables.corners[outcome] = corner.offset
  }

  tables
}

// Returns where each position's rank came from, after the swaps at `first..=last`. The outcome's
// digits pick their places. A position that isn't on the menu has a digit, but no swap.
fn after_swaps(first: Int, last: Int, outcome: Int, dish_count: TableDishCount) -> [Int; 7] {
  var hand = [0, 1, 2, 3, 4, 5, 6], weight = 1
  for at in first..=last { weight *= at + 1 }
  for at in first..=min(last, dish_count - 1) {
    weight /= at + 1
    hand.swap(at, outcome / weight % (at + 1))
  }

  hand
}

fn above(cut: Int, hand: [Int; 7]) -> u8 {
  var positions: u8 = 0
  for at, origin in hand { positions |= u8(origin < cut) << at }
  positions
}

// There's a counter for each rise.
type Counters = [BitCounter; max_rise - min_rise + 1]

// For each cut, a block of sets.
type Sets = [Block; max_table_dishes - 1]

// Returns each dish's total of doubled ranks, after a different reshuffle in each lane.
pub simd fn Tables.reshuffle(self, piles: [Pile], start: Dice) -> List<Totals> {
  proved require every pile in piles { is_ranked_card(pile.ranks, @dish_count) }
  claim result.size == @dish_count
  claim every lane in 0..lanes { is_reshuffle(totals_in(result, lane), cards_of(piles)) }

  var source = copy start, totals: List<Totals> = List.filled(@dish_count, [0; lanes])
  var sets: Sets = [[[0; width]; block_size]; max_table_dishes - 1]
  var counters: Counters = [BitCounter(); max_rise - min_rise + 1], worst_total = 0, card_count = 0
  proof nothing_is_followed(totals, counters)
  for at, pile in piles {
    invariant totals.size == @dish_count and card_count == cards_of(piles[..at]).size
    invariant have_followed(totals, counters, worst_total, cards_of(piles[..at]))

    cuts = find_cuts(pile.ranks, @dish_count)
    var dealt = 0
    while dealt < pile.count {
      spec done = cards_of(piles[..at]) + copies(pile.ranks, dealt)

      invariant dealt <= pile.count and totals.size == @dish_count and card_count == done.size
      invariant have_followed(totals, counters, worst_total, done)

      cards = min(pile.count - dealt, 2 * block_size)
      if @dish_count == 8 {
        @deal(cards, cuts, true, edit source, edit sets)
      } else {
        @deal(cards, cuts, false, edit source, edit sets)
      }

      spec (dealt_sets, totals_before, counters_before) = (sets, totals, counters)
      count_cuts(pile.ranks, cuts, cards, edit sets, edit counters, edit totals)
      proof block_is_followed(
        totals_before, counters_before, worst_total, done, dealt_sets, pile.ranks, cuts, cards,
        totals, counters,
      )
      proof copies_join(pile.ranks, dealt, cards)
      worst_total += cards * pile.ranks[@dish_count - 1]
      card_count += cards
      dealt += cards
    }
  }

  finish(edit counters, worst_total, card_count, edit totals)
  totals
}

inline fn find_cuts(sorted: [DoubledRank], dish_count: TableDishCount) -> Cuts {
  proved require sorted.size == dish_count
  claim are_cuts(result, sorted)

  var cuts: Cuts = 0
  for at in 1..dish_count { cuts |= u8(sorted[at] != sorted[at - 1]) << (at - 1) }

  cuts
}

// Counts how often each dish was above each cut, in a block of cards that have these ranks.
inline fn count_cuts(
  sorted: [DoubledRank],
  cuts: Cuts,
  cards: Int,
  edit sets: Sets,
  edit counters: Counters,
  edit totals: [Totals],
) {
  proved require 1 <= cards <= 2 * block_size
    and 2 <= sorted.size <= max_table_dishes
    and totals.size == sorted.size
    and are_cuts(cuts, sorted)
  claim every dish in 0..totals.size {
    every lane in 0..lanes {
      balance(totals, counters, dish, lane)
        == balance(old totals, old counters, dish, lane)
          - rises(old sets, sorted, sorted.size - 1, cards, dish, lane)
    }
  }

  // An odd card out was dealt as both cards of its pair, and has to count once.
  pairs = (cards + 1) / 2
  last_pair = bytes_of([if cards % 2 == 1 { 0x00ff } else { 0xffff }; lanes])
  var uncounted = cuts
  spec var from = 0
  while uncounted != 0 {
    invariant every cut in 0..8 {
      has_bit(uncounted, cut) == (cut >= from and has_bit(cuts, cut))
    }

    invariant every left in from..max_table_dishes - 1 { sets[left] == (old sets)[left] }
    invariant every dish in 0..totals.size {
      every lane in 0..lanes {
        balance(totals, counters, dish, lane)
          == balance(old totals, old counters, dish, lane)
            - rises(old sets, sorted, from, cards, dish, lane)
      }
    }

    cut = uncounted.trailing_zeros()
    proof ties_have_no_rise(old sets, sorted, from, cut, cards)
    uncounted &= uncounted - 1
    rise = Int(sorted[cut + 1] - sorted[cut])
    count_cut(rise, pairs, last_pair, proof_only(cards), edit sets[cut], edit counters, edit totals)
    spec from = cut + 1
  }

  proof ties_have_no_rise(old sets, sorted, from, sorted.size - 1, cards)
}

inline fn count_cut(
  rise: Int,
  pairs: Int,
  last_pair: Vector,
  cards: ProofOnly<Int>,
  edit block: Block,
  edit counters: Counters,
  edit totals: [Totals],
) {
  proved require 1 <= cards <= 2 * block_size
    and pairs == (cards + 1) / 2
    and totals.size <= max_table_dishes
  proved require is_last_pair(last_pair, cards)
  claim every dish in 0..totals.size {
    every lane in 0..lanes {
      balance(totals, counters, dish, lane)
        == balance(old totals, old counters, dish, lane)
          - rise * times_above(old block, cards, dish, lane)
    }
  }

  block[pairs - 1] = intersect(block[pairs - 1], last_pair)
  spec masked = block
  counters[rise - min_rise].add(edit block, pairs)
  prove every dish in 0..totals.size {
    every lane in 0..lanes {
      balance(totals, counters, dish, lane)
        == balance(old totals, old counters, dish, lane)
          - rise * times_above(old block, cards, dish, lane)
    }
  } by {
    pairs_count_each_card(old block, masked, last_pair, cards, dish, lane)
    one_counter_changes(old counters, counters, rise, dish, lane)
  }

  if counters[rise - min_rise].is_full() { empty_counter(rise, edit counters, edit totals) }
}

inline fn empty_counter(rise: Int, edit counters: Counters, edit totals: [Totals]) {
  proved require min_rise <= rise <= max_rise and totals.size <= max_table_dishes
  claim counters[rise - min_rise].has_none()
  claim every at in 0..counters.size { at == rise - min_rise or counters[at] == (old counters)[at] }
  claim every dish in 0..totals.size {
    every lane in 0..lanes {
      balance(totals, counters, dish, lane) == balance(old totals, old counters, dish, lane)
    }
  }

  subtract_rises(edit counters[rise - min_rise], rise, edit totals)
  prove every dish in 0..totals.size {
    every lane in 0..lanes {
      balance(totals, counters, dish, lane) == balance(old totals, old counters, dish, lane)
    }
  } by {
    one_counter_changes(old counters, counters, rise, dish, lane)
  }
}

// Turns what has been counted into each dish's total.
inline fn finish(
  edit counters: Counters,
  worst_total: Int,
  card_count: Int,
  edit totals: [Totals],
) {
  proved require totals.size <= max_table_dishes
  claim every lane in 0..lanes {
    totals_in(totals, lane)
      == with_eighth(followed(old totals, old counters, worst_total, lane), card_count)
  }

  for at in 0..counters.size {
    invariant every dish in 0..totals.size {
      every lane in 0..lanes {
        balance(totals, counters, dish, lane) == balance(old totals, old counters, dish, lane)
      }
    }

    if not counters[at].is_empty() { empty_counter(at + min_rise, edit counters, edit totals) }
  }

  prove every dish in 0..totals.size {
    every lane in 0..lanes {
      totals[dish][lane] == balance(old totals, old counters, dish, lane)
    }
  } by {
    empty_counters_hold_nothing(counters, dish, lane)
  }

  add_to_each(worst_total, edit totals)
  prove every lane in 0..lanes {
    totals_in(totals, lane) == followed(old totals, old counters, worst_total, lane)
  }

  if totals.size == 8 { fill_in_eighth(card_count, edit totals) }
}

inline fn add_to_each(amount: Int, edit totals: [Totals]) {
  claim every dish in 0..totals.size {
    every lane in 0..lanes { totals[dish][lane] == (old totals)[dish][lane] + amount }
  }

  for edit total in totals {
    for lane in 0..lanes { total[lane] += amount }
  }
}

// No set follows the eighth position. It has what the others leave of each card's 72.
inline fn fill_in_eighth(card_count: Int, edit totals: [Totals]) {
  proved require totals.size == 8
  claim every lane in 0..lanes {
    totals_in(totals, lane) == with_eighth(totals_in(old totals, lane), card_count)
  }

  var rest: Totals = [8 * 9 * card_count; lanes]
  for dish, total in totals[..7] {
    invariant every lane in 0..lanes {
      rest[lane] == 72 * card_count - totals_in(totals, lane)[..dish].sum()
    }

    for lane in 0..lanes { rest[lane] -= total[lane] }
  }

  totals[7] = rest
}

// The positions below 7 that keep their ranks, by the place that position 7 swaps with.
const kept_by_last_swap: Vector = list_kept()

fn list_kept() -> Vector {
  var kept: Vector = [0; width]
  for place in 0..8 { kept[place] = 0x7f & ~(u8(1) << place) }
  kept
}

// Deals some cards of one pile, two at a time, and writes the sets of each of `cuts`.
inline fn Tables.deal(
  self,
  cards: Int,
  cuts: Cuts,
  has_eighth: Bool,
  edit source: Dice,
  edit sets: Sets,
) {
  require 1 <= cards <= 2 * block_size
  proved require has_eighth == (@dish_count == 8)
  claim every pair in 0..(cards + 1) / 2 {
    every byte in 0..width {
      follow_an_order(sets_at(sets, pair, byte), cuts, @dish_count)
    }
  }

  var dice = copy source
  for pair in 0..(cards + 1) / 2 {
    invariant every done in 0..pair {
      every byte in 0..width {
        follow_an_order(sets_at(sets, done, byte), cuts, @dish_count)
      }
    }

    (first, first_last) = @roll_card(has_eighth, edit dice)
    (second, second_last) = if 2 * pair + 1 < cards {
      @roll_card(has_eighth, edit dice)
    } else {
      (first, first_last)
    }

    early = pick_for_both(first, second, 1, early_outcomes)
    late = pick_for_both(first, second, early_outcomes, late_outcomes)
    kept = if has_eighth { kept_for_both(first_last, second_last) } else { [255; width] }
    spec before = sets
    @lookups.deal_pair(early, late, kept, cuts, pair, edit sets)
    if has_eighth { sets[6][pair] = kept }
    prove every done in 0..pair {
      every byte in 0..width { sets_at(sets, done, byte) == sets_at(before, done, byte) }
    }

    prove every byte in 0..width {
      follow_an_order(sets_at(sets, pair, byte), cuts, @dish_count)
    } by {
      looked_up_sets_follow_an_order(
        self,
        early[byte],
        late[byte],
        kept[byte],
        cuts,
        sets_at(sets, pair, byte),
      )
    }
  }

  source = dice
}

// Writes one pair's sets for the first six cuts.
inline fn Lookups.deal_pair(
  self,
  early: Vector,
  late: Vector,
  kept: Vector,
  cuts: Cuts,
  pair: Int,
  edit sets: Sets,
) {
  proved require 0 <= pair < block_size
    and every i in 0..width { early[i] < early_outcomes and late[i] < late_outcomes }
  claim are_others_alone(sets, old sets, pair)
  claim @have_written(sets, 6, early, late, kept, cuts, pair)

  leaving = look_up(@leaving, late)
  corners = look_up(@corners, late)
  var rows = copy early
  for i in 0..width { rows[i] = min(early[i], early[i] -% early_rows) }

  for cut in 0..4 {
    invariant @have_written(sets, cut, early, late, kept, cuts, pair)

    if cuts & (u8(1) << cut) == 0 { continue }
    var set = look_up(@early_sets[cut], rows)
    if cut == 0 {
      unswapped = look_up(@first_cut_if_unswapped, rows)
      for i in 0..width {
        set[i] = if early[i] == rows[i] { set[i] } else { unswapped[i] }
      }
    }

    moved = move_late(set, leaving, corners)
    sets[cut][pair] = intersect(moved, kept)
  }

  for cut in 4..6 {
    if cuts & (u8(1) << cut) != 0 {
      sets[cut][pair] = intersect(look_up(@late_sets[cut - 4], late), kept)
    }
  }
}

// Returns a card's roll for the swaps at 1 to 6, and its roll for the swap at 7 if it has one.
inline fn Tables.roll_card(self, has_eighth: Bool, edit dice: Dice) -> (Row, Row) {
  if not has_eighth { return (dice.fair_rolls(@choice), [0; lanes]) }
  rolls = dice.fair_rolls_for_seven()
  (rolls, dice.roll())  // With eight outcomes, every roll is fair.
}

// Picks a number below `bound` for each of two cards, after earlier picks that had `used` outcomes.
inline fn pick_for_both(first: Row, second: Row, used: u16, bound: u8) -> Vector {
  proved require bound > 0
  claim every i in 0..width { result[i] < bound }

  var picks: Row = [0; lanes], high: Row = [0; lanes]
  for lane in 0..lanes {
    picks[lane] = u16((u32(first[lane] *% used) * u32(bound)) >> 16)
    high[lane] = u16((u32(second[lane] *% used) * (u32(bound) << 8)) >> 16)
  }

  for lane in 0..lanes { picks[lane] |= high[lane] & 0xff00 }
  bytes_of(picks)
}

inline fn kept_for_both(first: Row, second: Row) -> Vector {
  claim every i in 0..width {
    any place in 0..8 { result[i] == kept_by(place) }
  }

  var picks: Row = [0; lanes]
  for lane in 0..lanes {
    picks[lane] = (first[lane] >> 13) | ((second[lane] >> 5) & 0xff00)
  }

  look_up(kept_by_last_swap, bytes_of(picks))
}

inline fn move_late(set: Vector, leaving: Vector, corners: Vector) -> Vector {
  claim every i in 0..width {
    result[i] == set[i] ^ moves[((set[i] & leaving[i]) ^ corners[i]) & 63]
  }

  var moved: Vector = [0; width]
  for i in 0..width {
    moved[i] = set[i] ^ moves[((set[i] & leaving[i]) ^ corners[i]) & 63]
  }

  moved
}

// Takes `rise` off a dish's total for each time that it was above a cut, and empties the counter.
simd fn subtract_rises(edit counter: BitCounter, rise: Int, edit totals: [Totals]) {
  require min_rise <= rise <= max_rise, totals.size <= max_table_dishes
  claim counter.has_none()
  claim every dish in 0..totals.size {
    every lane in 0..lanes {
      totals[dish][lane] == (old totals)[dish][lane] - rise * in_lane(old counter, dish, lane)
    }
  }

  for dish, edit total in totals {
    counts = counter.counts(dish)
    for lane in 0..lanes {
      total[lane] -= rise * (Int(counts[2 * lane]) + counts[2 * lane + 1])
    }
  }

  counter = BitCounter()
}

// The rows are all below 64, and the mask is what lets the compiler see that.
inline fn look_up(entries: Vector, rows: Vector) -> Vector {
  claim every i in 0..width { result[i] == entries[rows[i] % 64] }

  var found: Vector = [0; width]
  for i in 0..width { found[i] = entries[rows[i] & 63] }
  found
}

inline fn intersect(a: Vector, b: Vector) -> Vector {
  claim every i in 0..width { result[i] == a[i] & b[i] }

  var shared: Vector = [0; width]
  for i in 0..width { shared[i] = a[i] & b[i] }
  shared
}

inline fn bytes_of(row: Row) -> Vector {
  claim every i in 0..width {
    result[i] == if i % 2 == 0 { row[i / 2] % 256 } else { row[i / 2] / 256 }
  }

  var bytes: Vector = [0; width]
  for lane in 0..lanes {
    bytes[2 * lane] = u8.wrap(row[lane])
    bytes[2 * lane + 1] = u8.wrap(row[lane] >> 8)
  }

  bytes
}
