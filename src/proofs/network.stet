// Why the merge exchange sorts. Each merge starts with the items 2 * bit apart in order, which
// makes two interleaved runs, and its passes halve how far an item of one run can be from its
// place.
part of network

// A list of any size, which is what a claim about every list needs.
spec data Items { items: List<Int> }

spec fn exchanged(items: [Int], step: Step) -> [Int] {
  claim result.size == items.size
  claim is_permutation(result, items)

  if step.high >= items.size { return items }
  (low, high) = (items[step.low], items[step.high])
  items.with_item_at(step.low, min(low, high)).with_item_at(step.high, max(low, high))
}

spec fn after(steps: [Step], items: [Int]) -> [Int] {
  claim result.size == items.size
  claim is_permutation(result, items)

  last = steps.last() else return items
  exchanged(after(steps[..steps.size - 1], items), last)
}

proof fn network_sorts(network: Network, list: Items) {
  require list.items.size == network.size
  claim is_rising(after(network.steps, list.items))
}

proof fn swap_keeps_items<T: Exact>(before: [T], now: [T], low: Int, high: Int) {
  require 0 <= low < high < before.size, now.size == before.size
  require identical(now, before)
    or identical(now, before.with_item_at(low, before[high]).with_item_at(high, before[low]))
  claim is_permutation(now, before)
}

// Items that are this far apart are in order.
spec fn is_ordered(items: [Int], distance: Int) -> Bool {
  distance > 0 and every at in 0..items.size - distance { items[at] <= items[at + distance] }
}

proof fn neighbors_in_order(items: [Int]) {
  require is_ordered(items, 1)
  claim is_rising(items)
}

proof fn ordered_at_multiples(items: [Int], level: Int, upper: Int) {
  require 0 <= level <= upper < 60, is_ordered(items, 1 << level)
  decreases upper
  claim is_ordered(items, 1 << upper)

  if level < upper { ordered_at_multiples(items, level, upper - 1) }
}

spec fn is_set(position: Int, bit: Int) -> Bool {
  opaque
  0 <= position < 1 << 60 and 0 <= bit < 1 << 60 and position & bit != 0
}

// Positions that are this far apart differ in this bit.
spec fn flips(bit: Int, distance: Int, size: Int) -> Bool {
  0 < bit < 1 << 60
    and every at in 0..size - distance { is_set(at + distance, bit) != is_set(at, bit) }
}

spec fn keeps(bit: Int, distance: Int, size: Int) -> Bool {
  every at in 0..size - distance { is_set(at + distance, bit) == is_set(at, bit) }
}

proof fn bit_flips(level: Int, upper: Int, size: Size) {
  require 0 <= level < upper <= 57
  claim flips(1 << level, 1 << level, size) and flips(1 << level, (1 << upper) - (1 << level), size)
  claim keeps(1 << level, 2 << level, size)
  claim every at in 0..1 << level { not is_set(at, 1 << level) }

  bit = 1 << level
  prove every at in 0..size {
    is_set(at + bit, bit) != is_set(at, bit)
      and is_set(at + (1 << upper) - bit, bit) != is_set(at, bit)
      and is_set(at + 2 * bit, bit) == is_set(at, bit)
  } by {
    bit_flips_at(level, upper, at)
  }
}

proof fn bit_flips_at(level: Int, upper: Int, at: Size) {
  require 0 <= level < upper <= 57

  spec bit = 1 << level
  claim ((at + bit) & bit != 0) != (at & bit != 0) by bits
  claim ((at + (1 << upper) - bit) & bit != 0) != (at & bit != 0) by bits
  claim ((at + 2 * bit) & bit != 0) == (at & bit != 0) by bits
  claim at >= bit or at & bit == 0 by bits
}

// `now` is `before` after a pass's steps from the positions below `done`.
spec fn is_pass(
  before: [Int],
  now: [Int],
  bit: Int,
  has_bit: Bool,
  distance: Int,
  done: Int,
) -> Bool {
  now.size == before.size and distance > 0 and every at in 0..now.size {
    now[at]
      == if is_set(at, bit) == has_bit {
        if at < done and at + distance < now.size {
          min(before[at], before[at + distance])
        } else {
          before[at]
        }
      } else {
        if 0 <= at - distance < done { max(before[at - distance], before[at]) } else { before[at] }
      }
  }
}

proof fn pass_goes_on(
  start: [Int],
  before: [Int],
  now: [Int],
  bit: Int,
  has_bit: Bool,
  distance: Size,
  low: Size,
) {
  require is_pass(start, before, bit, has_bit, distance, low), flips(bit, distance, start.size)
  require low + distance < start.size <= 1 << 56
  require now
    == if is_set(low, bit) == has_bit {
      exchanged(before, Step { low, high: low + distance })
    } else {
      before
    }

  claim is_pass(start, now, bit, has_bit, distance, low + 1)
}

// Both runs are in order. An item of the first is at most the next one of the second, and an item
// of the second is at most the one of the first that's `reach - bit` later.
spec fn is_merged_to(items: [Int], bit: Int, reach: Int) -> Bool {
  is_ordered(items, 2 * bit)
    and reach > bit
    and (every at in 0..items.size - bit { is_set(at, bit) or items[at] <= items[at + bit] })
    and (every at in 0..items.size - (reach - bit) {
      not is_set(at, bit) or items[at] <= items[at + reach - bit]
    })
}

proof fn first_pass(before: [Int], now: [Int], bit: Int, reach: Int) {
  require is_ordered(before, 2 * bit), is_pass(before, now, bit, false, bit, before.size - bit)
  require flips(bit, bit, before.size), keeps(bit, 2 * bit, before.size)
  require before.size <= reach, bit < reach, every at in 0..bit { not is_set(at, bit) }
  claim is_merged_to(now, bit, reach)
}

proof fn later_pass(before: [Int], now: [Int], bit: Int, reach: Int) {
  require is_merged_to(before, bit, 2 * reach), is_ordered(before, reach), reach >= 2 * bit
  require is_pass(before, now, bit, true, reach - bit, before.size - (reach - bit))
  require flips(bit, bit, before.size),
    flips(bit, reach - bit, before.size),
    keeps(bit, 2 * bit, before.size)
  claim is_merged_to(now, bit, reach)
}
