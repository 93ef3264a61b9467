// Sorting networks. A network's steps don't depend on the values that it sorts, so one run of it
// sorts a separate list in each lane of a vector.

pub const lanes = 8

// One position of the lists that are being sorted, with an item from each list.
pub type Row = [Int; lanes]

// Compares two positions, and swaps them if they're out of order.
data Step { low: Size, high: Size } where low < high

pub type Network { pub readonly size: Size, steps: List<Step> }

// Builds Batcher's merge exchange, which sorts lists of any one size (Knuth, algorithm 5.2.2M).
pub fn Network.new(size: Size) -> Network {
  var steps = List<Step>()
  levels = max(size - 1, 0).bit_width()
  for level in reverse 0..levels {
    bit = 1 << level
    for low in 0..size - bit {
      if low & bit == 0 { steps.push(Step { low, high: low + bit }) }
    }

    for upper in reverse level + 1..levels {
      distance = (1 << upper) - bit
      for low in 0..size - distance {
        if low & bit != 0 { steps.push(Step { low, high: low + distance }) }
      }
    }
  }

  Network { size, steps }
}

// Sorts each lane of `keys`, smallest first. Each tag moves with its key.
pub simd fn Network.sort(self, edit keys: [Row], edit tags: [Row]) {
  require keys.size == @size, tags.size == @size

  for step in @steps {
    var low_keys = keys[step.low], high_keys = keys[step.high]
    var low_tags = tags[step.low], high_tags = tags[step.high]
    for lane in 0..lanes {
      swaps = low_keys[lane] > high_keys[lane]
      order(swaps, edit low_keys[lane], edit high_keys[lane])
      order(swaps, edit low_tags[lane], edit high_tags[lane])
    }

    keys[step.low] = low_keys
    keys[step.high] = high_keys
    tags[step.low] = low_tags
    tags[step.high] = high_tags
  }
}

// This chooses values instead of skipping the swap, so that it needs no branch.
inline fn order(swaps: Bool, edit low: Int, edit high: Int) {
  (low, high) = (if swaps { high } else { low }, if swaps { low } else { high })
}

pub const small_lanes = 32

// A row of items that are small enough to hold a key and its tag in 16 bits.
pub type SmallRow = [u16; small_lanes]

// Sorts each lane, smallest first.
pub simd fn Network.sort_small(self, edit rows: [SmallRow]) {
  require rows.size == @size

  for step in @steps {
    var low = rows[step.low], high = rows[step.high]
    for lane in 0..small_lanes {
      (low[lane], high[lane]) = (min(low[lane], high[lane]), max(low[lane], high[lane]))
    }

    rows[step.low] = low
    rows[step.high] = high
  }
}
