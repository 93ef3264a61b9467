// How each dish does against each other one, card by card. The ranks are doubled, so a lead is
// twice what it would be in plain ranks, and a scatter four times.
import ./network { SmallRow, small_column, small_lanes }
import ./ranks { DishCount, DoubledRank }

pub const one_rank = 2

// How far dish `a` is ahead of dish `b` on a card. It's below 0 if `a` is behind.
pub spec fn lead_on(card: [Int], a: Int, b: Int) -> Int {
  (card.get(b) else 0) - (card.get(a) else 0)
}

// A win counts as just one rank. Ties and losses stay as they are.
spec fn steadied(lead: Int) -> Int {
  if lead > 0 { 2 } else { lead }
}

spec fn squared(lead: Int) -> Int { lead * lead }

// What the cards add up to for one dish against another.
pub data Sums { scatter: Int = 0, steady_lead: Int = 0, steady_scatter: Int = 0 }

// The rule. Each of these cards was added once to each sum for `a` against `b`.
pub spec fn Sums.have_added(self, before: Sums, a: Int, b: Int, cards: [List<Int>]) -> Bool {
  @scatter == before.scatter + cards.sum(card => squared(lead_on(card, a, b)))
    and @steady_lead == before.steady_lead + cards.sum(card => steadied(lead_on(card, a, b)))
    and @steady_scatter
      == before.steady_scatter + cards.sum(card => squared(steadied(lead_on(card, a, b))))
}

spec fn Sums.are_sum_of(self, a: Sums, b: Sums) -> Bool {
  @scatter == a.scatter + b.scatter
    and @steady_lead == a.steady_lead + b.steady_lead
    and @steady_scatter == a.steady_scatter + b.steady_scatter
}

inline fn Sums.of_card(own: DoubledRank, other: DoubledRank) -> Sums {
  lead = Int(other) - Int(own)
  steady = if lead > 0 { one_rank } else { lead }
  Sums { scatter: lead * lead, steady_lead: steady, steady_scatter: steady * steady }
}

inline fn Sums.add(edit self, more: Sums) {
  @scatter += more.scatter
  @steady_lead += more.steady_lead
  @steady_scatter += more.steady_scatter
}

// Each dish has a row, with its sums against every dish. Until all the cards are in, either of a
// pair's dishes may turn out to be its leader.
pub type PairSums { pub readonly rows: List<List<Sums>> }
  claim every row in @rows { row.size == @rows.size }

pub spec fn PairSums.are_of(self, cards: [List<Int>]) -> Bool {
  every a in 0..@rows.size {
    every b in 0..@rows.size { @rows[a][b].have_added(Sums {}, a, b, cards) }
  }
}

pub spec fn PairSums.have_added(self, before: PairSums, cards: [List<Int>]) -> Bool {
  @rows.size == before.rows.size and every a in 0..@rows.size {
    every b in 0..@rows.size { @rows[a][b].have_added(before.rows[a][b], a, b, cards) }
  }
}

pub spec fn PairSums.are_sum_of(self, first: PairSums, second: PairSums) -> Bool {
  @rows.size == first.rows.size and @rows.size == second.rows.size and every a in 0..@rows.size {
    every b in 0..@rows.size { @rows[a][b].are_sum_of(first.rows[a][b], second.rows[a][b]) }
  }
}

pub fn PairSums.new(dish_count: DishCount) -> PairSums {
  claim result.rows.size == dish_count and result.are_of([])

  PairSums { rows: List.filled(dish_count, List.filled(dish_count, Sums {})) }
}

pub spec fn PairSums.between(self, a: Int, b: Int) -> Sums {
  if 0 <= a < @rows.size and 0 <= b < @rows.size { @rows[a][b] } else { Sums {} }
}

pub fn PairSums.add_card(edit self, card: [DoubledRank]) {
  proved require card.size == @rows.size
  claim @have_added(old self, [card])

  @add_each((a, b) => Sums.of_card(card[a], card[b]))
}

// Adds the cards in the first lanes. `batch` has a row of ranks for each dish.
pub inline fn PairSums.add_lanes(edit self, batch: [SmallRow], used_lanes: Int) {
  proved require batch.size == @rows.size and 0 <= used_lanes <= small_lanes
  claim @have_added(old self, first_cards(batch, used_lanes))

  @add_each((a, b) => Sums.of_lanes(batch, a, b, used_lanes))
}

pub spec fn first_cards(batch: [SmallRow], count: Int) -> [List<Int>] {
  require 0 <= count <= small_lanes
  claim result.size == count
    and every lane in 0..count { result[lane] == small_column(batch, lane) }

  range_list(0, count).map(lane => small_column(batch, lane))
}

inline fn Sums.of_lanes(batch: [SmallRow], a: Int, b: Int, used_lanes: Int) -> Sums {
  spec cards = first_cards(batch, used_lanes)
  proved require 0 <= a < batch.size and 0 <= b < batch.size and 0 <= used_lanes <= small_lanes
  claim result.have_added(Sums {}, a, b, cards)

  var sums = Sums {}
  for lane in 0..used_lanes {
    invariant sums.have_added(Sums {}, a, b, cards[..lane])

    sums.add(Sums.of_card(batch[a][lane], batch[b][lane]))
  }

  sums
}

pub fn PairSums.merge(edit self, other: PairSums) {
  require other.rows.size == @rows.size
  claim @are_sum_of(old self, other)

  @add_each((a, b) => other.rows[a][b])
}

inline fn PairSums.add_each(edit self, more: fn(Int, Int) -> Sums) {
  for a, edit row in @rows {
    for b, edit sums in row { sums.add(more(a, b)) }
  }
}

pub proof fn additions_join(
  start: PairSums,
  cards: [List<Int>],
  middle: PairSums,
  more: [List<Int>],
  end: PairSums,
) {
  require middle.have_added(start, cards), end.have_added(middle, more)
  claim end.have_added(start, cards + more)
}
