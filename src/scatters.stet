// How far apart each pair of dishes is, card by card. The ranks are doubled, so each scatter is
// four times what it would be in plain ranks.
part proofs/scatters

import ./network { SmallRow, small_column, small_lanes }
import ./ranks { DishCount, DoubledRank }

// What a pair's scatter is.
pub spec fn scatter_for(a: Int, b: Int, cards: [List<Int>]) -> Int {
  cards.sum(card => squared_difference(card.get(a) else 0, card.get(b) else 0))
}

spec fn squared_difference(a: Int, b: Int) -> Int { (a - b) * (a - b) }

// Each dish has a row, with its scatter against each dish before it on the menu.
pub type Scatters { pub readonly rows: List<List<Int>> }
  claim every later, row in @rows { row.size == later }

pub spec fn Scatters.are_of(self, cards: [List<Int>]) -> Bool {
  every later in 0..@rows.size {
    every earlier in 0..later { @rows[later][earlier] == scatter_for(earlier, later, cards) }
  }
}

pub spec fn Scatters.have_added(self, before: Scatters, cards: [List<Int>]) -> Bool {
  @rows.size == before.rows.size and every later in 0..@rows.size {
    every earlier in 0..later {
      @rows[later][earlier] == before.rows[later][earlier] + scatter_for(earlier, later, cards)
    }
  }
}

pub spec fn Scatters.are_sum_of(self, a: Scatters, b: Scatters) -> Bool {
  @rows.size == a.rows.size and @rows.size == b.rows.size and every later in 0..@rows.size {
    every earlier in 0..later {
      @rows[later][earlier] == a.rows[later][earlier] + b.rows[later][earlier]
    }
  }
}

pub fn Scatters.new(dish_count: DishCount) -> Scatters {
  claim result.rows.size == dish_count and result.are_of([])

  Scatters { rows: List.filled_by(dish_count, later => List.filled(later, 0)) }
}

pub spec fn Scatters.between(self, a: Int, b: Int) -> Int {
  if 0 <= min(a, b) < max(a, b) < @rows.size { @rows[max(a, b)][min(a, b)] } else { 0 }
}

pub fn Scatters.of_pair(self, a: Size, b: Size) -> Int {
  claim result == @between(a, b)

  @rows[max(a, b)][min(a, b)]
}

pub fn Scatters.add_card(edit self, card: [DoubledRank]) {
  proved require card.size == @rows.size
  claim @have_added(old self, [card])

  @add_each((earlier, later) => squared_gap(card[earlier], card[later]))
}

// Adds the cards in the first lanes. `batch` has a row of ranks for each dish.
pub inline fn Scatters.add_lanes(edit self, batch: [SmallRow], used_lanes: Int) {
  proved require batch.size == @rows.size and 0 <= used_lanes <= small_lanes
  claim @have_added(old self, first_cards(batch, used_lanes))

  @add_each((earlier, later) => lanes_scatter(batch[earlier], batch[later], used_lanes))
  prove every later in 0..batch.size {
    every earlier in 0..later {
      scatter_in_lanes(batch[earlier], batch[later], used_lanes)
        == scatter_for(earlier, later, first_cards(batch, used_lanes))
    }
  } by {
    lanes_are_cards(batch, earlier, later, used_lanes)
  }
}

pub spec fn first_cards(batch: [SmallRow], count: Int) -> [List<Int>] {
  require 0 <= count <= small_lanes
  claim result.size == count
    and every lane in 0..count { result[lane] == small_column(batch, lane) }

  range_list(0, count).map(lane => small_column(batch, lane))
}

inline fn lanes_scatter(a: SmallRow, b: SmallRow, used_lanes: Int) -> Int {
  proved require 0 <= used_lanes <= small_lanes
  claim result == scatter_in_lanes(a, b, used_lanes)

  var scatter = 0
  for lane in 0..used_lanes { scatter += squared_gap(a[lane], b[lane]) }
  scatter
}

inline fn squared_gap(a: DoubledRank, b: DoubledRank) -> Int {
  gap = Int(a) - Int(b)
  gap * gap
}

pub fn Scatters.merge(edit self, other: Scatters) {
  require other.rows.size == @rows.size
  claim @are_sum_of(old self, other)

  @add_each((earlier, later) => other.rows[later][earlier])
}

inline fn Scatters.add_each(edit self, amount: fn(Int, Int) -> Int) {
  for later, edit row in @rows {
    for earlier, edit scatter in row { scatter += amount(earlier, later) }
  }
}
