// Sorting networks. A network's steps don't depend on the values that it sorts, so one run of it
// sorts a separate list in each lane of a vector.
part proofs/network

pub const lanes = 8

// One position of the lists that are being sorted, with an item from each list.
pub type Row = [Int; lanes]

// Compares two positions, and swaps them if they're out of order.
data Step { low: Size, high: Size } where low < high

pub type Network { pub readonly size: Size, steps: List<Step> }
  // It sorts every list of its size.
  claim every list: Items {
    if list.items.size == @size { is_rising(after(@steps, list.items)) }
  }

pub spec fn is_rising(items: [Int]) -> Bool {
  every later in 0..items.size {
    every earlier in 0..later { items[earlier] <= items[later] }
  }
}

// The list that's in one lane.
pub spec fn column(rows: [Row], lane: Int) -> [Int] {
  require 0 <= lane < lanes
  claim result.size == rows.size and every at in 0..rows.size { result[at] == rows[at][lane] }

  rows.map(row => row[lane])
}

// Builds Batcher's merge exchange, which sorts lists of any one size (Knuth, algorithm 5.2.2M).
pub fn Network.new(size: Size) -> Network {
  claim result.size == size

  var steps = List<Step>()
  levels = max(size - 1, 0).bit_width()
  for level in reverse 0..levels {
    // Each merge halves the distance at which items are in order, until neighbors are.
    invariant every list: Items {
      if list.items.size == size { is_ordered(after(steps, list.items), 1 << level) }
    }

    add_merge(edit steps, size, level, levels)
  }

  prove every list: Items {
    if list.items.size == size { is_rising(after(steps, list.items)) }
  } by {
    neighbors_in_order(after(steps, list.items))
  }

  Network { size, steps }
}

// Adds steps that put items `1 << level` apart in order, if those twice as far apart are.
fn add_merge(edit steps: List<Step>, size: Size, level: Int, levels: Int) {
  proved require 0 <= level < levels <= 57 and size <= 1 << levels
  proved require every list: Items {
    if list.items.size == size { is_ordered(after(steps, list.items), 2 << level) }
  }

  claim every list: Items {
    if list.items.size == size { is_ordered(after(steps, list.items), 1 << level) }
  }

  bit = 1 << level
  spec unmerged = steps
  proof bit_flips(level, level + 1, size)
  add_pass(edit steps, size, bit, false, bit)
  prove every list: Items {
    if list.items.size == size { is_merged_to(after(steps, list.items), bit, 1 << levels) }
  } by {
    first_pass(after(unmerged, list.items), after(steps, list.items), bit, 1 << levels)
  }

  for upper in reverse level + 1..levels {
    invariant every list: Items {
      if list.items.size == size { is_merged_to(after(steps, list.items), bit, 1 << upper) }
    }

    spec before = steps
    proof bit_flips(level, upper, size)
    add_pass(edit steps, size, bit, true, (1 << upper) - bit)
    prove every list: Items {
      if list.items.size == size { is_merged_to(after(steps, list.items), bit, 1 << upper) }
    } by {
      ordered_at_multiples(after(before, list.items), level + 1, upper)
      later_pass(after(before, list.items), after(steps, list.items), bit, 1 << upper)
    }
  }
}

// Adds a step from each position that has this bit, or each that lacks it, to one `distance` later.
fn add_pass(edit steps: List<Step>, size: Size, bit: Int, has_bit: Bool, distance: Int) {
  proved require distance > 0 and flips(bit, distance, size)
  claim every list: Items {
    if list.items.size == size {
      is_pass(
        after(old steps, list.items),
        after(steps, list.items),
        bit,
        has_bit,
        distance,
        size - distance,
      )
    }
  }

  for low in 0..size - distance {
    invariant every list: Items {
      if list.items.size == size {
        is_pass(after(old steps, list.items), after(steps, list.items), bit, has_bit, distance, low)
      }
    }

    spec before = steps
    if (low & bit != 0) == has_bit { steps.push(Step { low, high: low + distance }) }
    prove is_set(low, bit) == (low & bit != 0)
    prove every list: Items {
      if list.items.size == size {
        is_pass(
          after(old steps, list.items),
          after(steps, list.items),
          bit,
          has_bit,
          distance,
          low + 1,
        )
      }
    } by {
      pass_goes_on(
        after(old steps, list.items),
        after(before, list.items),
        after(steps, list.items),
        bit,
        has_bit,
        distance,
        low,
      )
    }
  }
}

// Sorts each lane of `keys`, smallest first. Each tag moves with its key.
pub simd fn Network.sort(self, edit keys: [Row], edit tags: [Row]) {
  require keys.size == @size, tags.size == @size
  claim every lane in 0..lanes { is_rising(column(keys, lane)) }
  claim every lane in 0..lanes {
    is_permutation(tagged(keys, tags, lane), tagged(old keys, old tags, lane))
  }

  for at, step in @steps {
    invariant every lane in 0..lanes {
      column(keys, lane) == after(@steps[..at], column(old keys, lane))
    }

    invariant every lane in 0..lanes {
      is_permutation(tagged(keys, tags, lane), tagged(old keys, old tags, lane))
    }

    exchange(step, edit keys, edit tags)
  }

  prove every lane in 0..lanes { is_rising(column(keys, lane)) } by {
    network_sorts(self, Items { items: column(old keys, lane) })
  }
}

// The keys in one lane, each with its tag.
pub spec fn tagged(keys: [Row], tags: [Row], lane: Int) -> [(Int, Int)] {
  require 0 <= lane < lanes, keys.size == tags.size
  claim result.size == keys.size
  claim every at in 0..keys.size { result[at] == (keys[at][lane], tags[at][lane]) }

  range_list(0, keys.size).map(at => (keys[at][lane], tags[at][lane]))
}

inline fn exchange(step: Step, edit keys: [Row], edit tags: [Row]) {
  proved require keys.size == tags.size
  claim every lane in 0..lanes {
    column(keys, lane) == exchanged(column(old keys, lane), step)
  }

  claim every lane in 0..lanes {
    is_permutation(tagged(keys, tags, lane), tagged(old keys, old tags, lane))
  }

  var low_keys = keys[step.low], high_keys = keys[step.high]
  var low_tags = tags[step.low], high_tags = tags[step.high]
  for lane in 0..lanes {
    swaps = low_keys[lane] > high_keys[lane]
    order(swaps, edit low_keys[lane], edit high_keys[lane])
    order(swaps, edit low_tags[lane], edit high_tags[lane])
  }

  keys[step.low] = low_keys
  keys[step.high] = high_keys
  tags[step.low] = low_tags
  tags[step.high] = high_tags
  prove every lane in 0..lanes {
    is_permutation(tagged(keys, tags, lane), tagged(old keys, old tags, lane))
  } by {
    swap_keeps_items(
      tagged(old keys, old tags, lane),
      tagged(keys, tags, lane),
      step.low,
      step.high,
    )
  }
}

// This chooses values instead of skipping the swap, so that it needs no branch.
inline fn order(swaps: Bool, edit low: Int, edit high: Int) {
  (low, high) = (if swaps { high } else { low }, if swaps { low } else { high })
}

pub const small_lanes = 32

// A row of items that are small enough to hold a key and its tag in 16 bits.
pub type SmallRow = [u16; small_lanes]

pub spec fn small_column(rows: [SmallRow], lane: Int) -> [Int] {
  require 0 <= lane < small_lanes
  claim result.size == rows.size and every at in 0..rows.size { result[at] == rows[at][lane] }

  rows.map(row => Int(row[lane]))
}

// Sorts each lane, smallest first.
pub simd fn Network.sort_small(self, edit rows: [SmallRow]) {
  require rows.size == @size
  claim every lane in 0..small_lanes { is_rising(small_column(rows, lane)) }
  claim every lane in 0..small_lanes {
    is_permutation(small_column(rows, lane), small_column(old rows, lane))
  }

  for at, step in @steps {
    invariant every lane in 0..small_lanes {
      small_column(rows, lane) == after(@steps[..at], small_column(old rows, lane))
    }

    exchange_small(step, edit rows)
  }

  prove every lane in 0..small_lanes { is_rising(small_column(rows, lane)) } by {
    network_sorts(self, Items { items: small_column(old rows, lane) })
  }
}

inline fn exchange_small(step: Step, edit rows: [SmallRow]) {
  claim every lane in 0..small_lanes {
    small_column(rows, lane) == exchanged(small_column(old rows, lane), step)
  }

  var low = rows[step.low], high = rows[step.high]
  for lane in 0..small_lanes {
    (low[lane], high[lane]) = (min(low[lane], high[lane]), max(low[lane], high[lane]))
  }

  rows[step.low] = low
  rows[step.high] = high
}
