// Judges whether a gap between two dishes' rank totals could be luck.
//
// If nobody preferred any dish, each card's ranks would be as likely in one order as in another. So
// a gap's chance is the share of reshuffles whose spread, from their best dish to their worst, is
// at least as wide. Using the spread allows for all the pairs of dishes that could be compared.
import cores
import decimal
import ./dice { Dice, lanes }
import ./shuffle { Deck, Totals }

pub type Threshold = Decimal(9) where 0 < it < 1, "has to be between 0 and 1, such as 0.05"
pub type ShuffleCount = Int where it >= 1, "has to be at least 1"

const units_in_one = 1_000_000_000

// Many jobs let the cores finish together, but each has to be worth handing out.
const max_jobs = 1024
const min_ranks_per_job = 20_000

// How many reshuffles had this spread, in doubled ranks.
pub data Tally { spread: Size, count: Size }

pub type Spreads { pub readonly shuffles: Size, tallies: List<Tally> }
  claim @shuffles == @tallies.sum(tally => tally.count)

pub fn Spreads.new(take tallies: List<Tally>) -> Spreads {
  Spreads { shuffles: tallies.sum(tally => tally.count), tallies }
}

// Reshuffles on all cores. Each batch has its own dice, so the number of cores doesn't matter.
pub fn Spreads.measure(deck: Deck, shuffles: ShuffleCount, seed: Int) -> Spreads {
  batches = shuffles.ceil_div(lanes)
  per_job = max(batches.ceil_div(max_jobs), min_ranks_per_job / (deck.rank_count() + 1) + 1)
  counts = cores.fold(
    List.filled_by(batches.ceil_div(per_job), job => job * per_job),
    :any_order,
    Map<Int, Int>(),
    first => count_spreads(deck, first, min(first + per_job, batches), shuffles, seed),
    (edit whole, take part) => {
      for spread, count in part { whole.get_or_insert(spread, 0) += count }
    },
  )

  Spreads(counts.map((spread, count) => Tally { spread, count }).sorted_by(tally => tally.spread))
}

// Counts how often each spread comes up in the batches `first..end`.
fn count_spreads(deck: Deck, first: Int, end: Int, shuffles: Int, seed: Int) -> Map<Int, Int> {
  var counts = Map<Int, Int>()
  for batch in first..end {
    spreads = spread_in_each_lane(deck.reshuffle(Dice(seed, batch)))
    for spread in spreads[..min(lanes, shuffles - batch * lanes)] { counts.increment(spread) }
  }

  counts
}

simd fn spread_in_each_lane(totals: [Totals]) -> Totals {
  var lowest = totals[0], highest = totals[0]
  for total in totals {
    for lane in 0..lanes {
      lowest[lane] = min(lowest[lane], total[lane])
      highest[lane] = max(highest[lane], total[lane])
    }
  }

  for lane in 0..lanes { highest[lane] -= lowest[lane] }
  highest
}

// The rule. The real tasting counts as one more arrangement, so that no chance is ever 0.
pub spec fn passes(spreads: Spreads, gap: Int, threshold: Threshold) -> Bool {
  as_wide = spreads.tallies.sum(tally => if tally.spread >= gap { tally.count } else { 0 })
  (as_wide + 1) * 1_000_000_000 <= threshold.units * (spreads.shuffles + 1)
}

// Returns true if the chance of this gap is at most the threshold.
pub fn Spreads.is_clear(self, gap: Int, threshold: Threshold) -> Bool {
  claim result == passes(self, gap, threshold)

  i128(@count_as_wide(gap) + 1) * units_in_one <= i128(threshold.units) * (@shuffles + 1)
}

// Writes a gap's chance with at least as many places as the threshold. It's rounded up, so it looks
// as if it passes only when it does.
pub fn Spreads.chance_text(self, gap: Int, threshold: Threshold) -> Text {
  claim any places in 4..10 {
    any shown: Size {
      result == fixed_point_text(shown, places)
        and (shown * pow10(9 - places) <= threshold.units) == passes(self, gap, threshold)
    }
  }

  places = places_for(threshold)
  shown = Int(10).pow(places).mul_div(@count_as_wide(gap) + 1, @shuffles + 1, :up)
    else panic("a chance is at most 1")
  proof rounding_up_is_honest(
    @count_as_wide(gap) + 1,
    @shuffles + 1,
    shown,
    places,
    threshold.units,
  )
  decimal.text(shown, places)
}

type Places = Int where 4 <= it <= 9

fn places_for(threshold: Threshold) -> Places {
  claim threshold.units % pow10(9 - result) == 0

  for places in 4..9 {
    if threshold.units % Int(10).pow(9 - places) == 0 { return places }
  }

  9
}

// A share that's rounded up to a limit's places, or more, stays on the same side of that limit.
proof fn rounding_up_is_honest(part: Int, whole: Int, shown: Int, places: Places, limit: Int) {
  require whole > 0, limit > 0, limit % pow10(9 - places) == 0
  require (shown - 1) * whole < part * pow10(places) <= shown * whole
  claim (shown * pow10(9 - places) <= limit) == (part * 1_000_000_000 <= limit * whole) by {
    cases places
  }

  scaling_keeps_order(shown, limit / pow10(9 - places), whole)
  scaling_keeps_order(limit / pow10(9 - places), shown - 1, whole)
}

fn Spreads.count_as_wide(self, gap: Int) -> Int {
  @tallies.sum(tally => if tally.spread >= gap { tally.count } else { 0 })
}

// With fewer reshuffles than this, no gap could pass the threshold, however wide it was.
pub fn fewest_shuffles(threshold: Threshold) -> Int {
  claim result * threshold.units < 1_000_000_000 <= (result + 1) * threshold.units

  units_in_one.ceil_div(threshold.units) - 1
}

pub proof fn a_tie_never_passes(spreads: Spreads, threshold: Threshold) {
  claim not passes(spreads, 0, threshold)
}

pub proof fn a_wider_gap_passes_too(spreads: Spreads, gap: Int, threshold: Threshold) {
  require passes(spreads, gap, threshold)
  claim every wider: Int {
    if wider >= gap { passes(spreads, wider, threshold) }
  }
}
