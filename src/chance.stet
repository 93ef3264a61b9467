// Judges whether a gap between two dishes' rank totals could be luck.
//
// If nobody preferred any dish, each card's ranks would be as likely in one order as in another. So
// a gap's chance is the share of reshuffles whose spread, from their best dish to their worst, is
// at least as wide. Using the spread allows for all the pairs of dishes that could be compared. The
// gap has to be adjusted first, since a reshuffle gives every pair the menu's scatter on average.
import cores
import decimal
import ./dice { Dice, lanes }
import ./shuffle { Deck, Totals, is_reshuffle, totals_in }

pub type ChosenThreshold = Decimal(9) where 0 < it < 1, "has to be between 0 and 1, such as 0.05"

// The three extra places hold a group's share of any threshold that can be chosen.
pub type Threshold = Decimal(12) where 0 < it < 1

pub type ShuffleCount = Int where it >= 1, "has to be at least 1"

const units_in_one = 1_000_000_000_000

// Many jobs let the cores finish together, but each has to be worth handing out.
const max_jobs = 1024
const min_ranks_per_job = 20_000

// How many reshuffles had this spread, in doubled ranks.
pub data Tally { spread: Size, count: Size }

pub type Spreads { pub readonly shuffles: Size, tallies: List<Tally> }
  claim @shuffles == @tallies.sum(tally => tally.count)

pub fn Spreads.new(take tallies: List<Tally>) -> Spreads {
  Spreads { shuffles: tallies.sum(tally => tally.count), tallies }
}

// Reshuffles on all cores. Each batch has its own dice, so the number of cores doesn't matter.
pub fn Spreads.measure(deck: Deck, shuffles: ShuffleCount, seed: Int) -> Spreads {
  // Each of the reshuffles that were asked for is counted once, by its own spread.
  claim result.shuffles == shuffles
  claim every gap: Int {
    result.as_wide(gap) == reshuffles_as_wide(deck, seed, 0, shuffles, gap)
  }

  batches = shuffles.ceil_div(lanes)
  per_job = max(batches.ceil_div(max_jobs), min_ranks_per_job / (deck.rank_count() + 1) + 1)
  jobs = plan_jobs(shuffles, per_job * lanes)
  counts = count_in_jobs(deck, seed, jobs)
  prove every gap: Int {
    counted_as_wide(counts, gap) == reshuffles_as_wide(deck, seed, 0, shuffles, gap)
  } by {
    jobs_add_up(deck, seed, jobs, shuffles, gap)
  }

  proof jobs_add_up(deck, seed, jobs, shuffles, 0)
  Spreads(counts.map((spread, count) => Tally { spread, count }).sorted_by(tally => tally.spread))
}

pub spec fn Spreads.as_wide(self, gap: Int) -> Int {
  @tallies.sum(tally => if tally.spread >= gap { tally.count } else { 0 })
}

// How many of the reshuffles `first..end` spread at least as wide as `gap`.
pub spec fn reshuffles_as_wide(deck: Deck, seed: Int, first: Int, end: Int, gap: Int) -> Int {
  range_list(first, end).count(number => nth_spread(deck, seed, number) >= gap)
}

spec fn nth_spread(deck: Deck, seed: Int, number: Int) -> Int {
  if not (0 <= number <= Int.max_value()) { return 0 }
  if batch_spreads(deck, seed, number / lanes) is some(spreads) {
    spreads[number % lanes]
  } else {
    0
  }
}

// This is never none. It's optional so that a claim can call it without knowing that it returns.
fn batch_spreads(deck: Deck, seed: Int, batch: Int) -> Totals? {
  claim result is some(spreads) and every lane in 0..lanes {
    any totals: List<Totals> {
      is_reshuffle(totals_in(totals, lane), deck.cards())
        and totals.size == deck.dish_count
        and is_spread(totals, lane, spreads[lane])
    }
  }

  spread_in_each_lane(deck.reshuffle(Dice(seed, batch)))
}

// The reshuffles `first..end`, which one core makes.
data Job { first: Int, end: Int } where 0 <= first < end and first % lanes == 0

spec fn cover(jobs: [Job], end: Int) -> Bool {
  decreases jobs.size

  last = jobs.last() else return end == 0
  last.end == end and cover(jobs[..jobs.size - 1], last.first)
}

fn plan_jobs(shuffles: ShuffleCount, per_job: Int) -> List<Job> {
  require per_job > 0, per_job % lanes == 0
  claim cover(result, shuffles)

  var jobs = List<Job>(), first = 0
  while first < shuffles {
    invariant cover(jobs, first) and first <= shuffles and (first == shuffles or first % lanes == 0)

    end = first + min(per_job, shuffles - first)
    jobs.push(Job { first, end })
    first = end
  }

  jobs
}

proof fn jobs_add_up(deck: Deck, seed: Int, jobs: [Job], end: Int, gap: Int) {
  require cover(jobs, end)
  decreases jobs.size
  claim jobs.sum(job => job.end - job.first) == end
  claim jobs.sum(job => reshuffles_as_wide(deck, seed, job.first, job.end, gap))
    == reshuffles_as_wide(deck, seed, 0, end, gap)

  if jobs.last() is some(last) {
    jobs_add_up(deck, seed, jobs[..jobs.size - 1], last.first, gap)
  }
}

spec fn counted_as_wide(counts: Map<Int, Int>, gap: Int) -> Int {
  counts.entry_list().sum(entry => if entry.key >= gap { entry.value } else { 0 })
}

spec fn counted(counts: Map<Int, Int>) -> Int { counts.entry_list().sum(entry => entry.value) }

// The results are merged in order, since only then can a proof tell that each is merged once.
fn count_in_jobs(deck: Deck, seed: Int, jobs: [Job]) -> Map<Int, Int> {
  claim counted(result) == jobs.sum(job => job.end - job.first)
  claim every gap: Int {
    counted_as_wide(result, gap)
      == jobs.sum(job => reshuffles_as_wide(deck, seed, job.first, job.end, gap))
  }

  cores.fold(
    jobs,
    :in_order,
    Map<Int, Int>(),
    job => count_spreads(deck, seed, job),
    (edit whole, take part) => add_counts(edit whole, part),
  )
}

fn add_counts(edit whole: Map<Int, Int>, part: Map<Int, Int>) {
  claim counted(whole) == counted(old whole) + counted(part)
  claim every gap: Int {
    counted_as_wide(whole, gap) == counted_as_wide(old whole, gap) + counted_as_wide(part, gap)
  }

  for spread, count in part { whole.get_or_insert(spread, 0) += count }
}

// Counts how often each spread comes up in a job's reshuffles.
fn count_spreads(deck: Deck, seed: Int, job: Job) -> Map<Int, Int> {
  claim counted(result) == job.end - job.first
  claim every gap: Int {
    counted_as_wide(result, gap) == reshuffles_as_wide(deck, seed, job.first, job.end, gap)
  }

  var counts = Map<Int, Int>()
  for batch in job.first / lanes..job.end.ceil_div(lanes) {
    invariant counted(counts) == min(batch * lanes, job.end) - job.first
    invariant every gap: Int {
      counted_as_wide(counts, gap)
        == reshuffles_as_wide(deck, seed, job.first, min(batch * lanes, job.end), gap)
    }

    spreads = batch_spreads(deck, seed, batch) else panic("every batch has its spreads")
    for lane in 0..min(lanes, job.end - batch * lanes) {
      invariant counted(counts) == batch * lanes + lane - job.first
      invariant every gap: Int {
        counted_as_wide(counts, gap)
          == reshuffles_as_wide(deck, seed, job.first, batch * lanes + lane, gap)
      }

      prove nth_spread(deck, seed, batch * lanes + lane) == spreads[lane]
      counts.get_or_insert(spreads[lane], 0) += 1
    }
  }

  counts
}

// A spread is the widest gap between any two dishes' totals.
spec fn is_spread(totals: [Totals], lane: Int, spread: Int) -> Bool {
  require 0 <= lane < lanes

  (every a in totals {
    every b in totals { a[lane] - b[lane] <= spread }
  })
    and any a in totals {
      any b in totals { a[lane] - b[lane] == spread }
    }
}

simd fn spread_in_each_lane(totals: [Totals]) -> Totals {
  claim every lane in 0..lanes { is_spread(totals, lane, result[lane]) }

  var lowest = totals[0], highest = totals[0]
  for at, total in totals {
    invariant every lane in 0..lanes {
      (every dish in 0..at { lowest[lane] <= totals[dish][lane] <= highest[lane] })
        and (any dish in 0..totals.size { totals[dish][lane] == lowest[lane] })
        and (any dish in 0..totals.size { totals[dish][lane] == highest[lane] })
    }

    for lane in 0..lanes {
      lowest[lane] = min(lowest[lane], total[lane])
      highest[lane] = max(highest[lane], total[lane])
    }
  }

  for lane in 0..lanes { highest[lane] -= lowest[lane] }
  highest
}

// The rule. The real tasting counts as one more arrangement, so that no chance is ever 0.
pub spec fn passes(spreads: Spreads, gap: Int, threshold: Threshold) -> Bool {
  (spreads.as_wide(gap) + 1) * 1_000_000_000_000 <= threshold.units * (spreads.shuffles + 1)
}

// Returns true if the chance of this gap is at most the threshold.
pub fn Spreads.is_clear(self, gap: Int, threshold: Threshold) -> Bool {
  claim result == passes(self, gap, threshold)

  i128(@count_as_wide(gap) + 1) * units_in_one <= i128(threshold.units) * (@shuffles + 1)
}

// Writes a gap's chance with at least as many places as the threshold. It's rounded up, so it looks
// as if it passes only when it does.
pub fn Spreads.chance_text(self, gap: Int, threshold: Threshold) -> Text {
  claim any places in 4..13 {
    any shown: Size {
      result == fixed_point_text(shown, places)
        and is_rounded_up(shown, (@as_wide(gap) + 1) * pow10(places), @shuffles + 1)
        and (shown * pow10(12 - places) <= threshold.units) == passes(self, gap, threshold)
    }
  }

  places = places_for(threshold)
  shown = Int(10).pow(places).mul_div(@count_as_wide(gap) + 1, @shuffles + 1, :up)
    else panic("a chance is at most 1")
  proof rounding_up_is_honest(
    @count_as_wide(gap) + 1,
    @shuffles + 1,
    shown,
    places,
    threshold.units,
  )
  decimal.text(shown, places)
}

spec fn is_rounded_up(rounded: Int, part: Int, whole: Int) -> Bool {
  (rounded - 1) * whole < part <= rounded * whole
}

type Places = Int where 4 <= it <= 12

fn places_for(threshold: Threshold) -> Places {
  claim threshold.units % pow10(12 - result) == 0

  for places in 4..12 {
    if threshold.units % Int(10).pow(12 - places) == 0 { return places }
  }

  12
}

// A share that's rounded up to a limit's places, or more, stays on the same side of that limit.
proof fn rounding_up_is_honest(part: Int, whole: Int, shown: Int, places: Places, limit: Int) {
  require whole > 0, limit > 0, limit % pow10(12 - places) == 0
  require is_rounded_up(shown, part * pow10(places), whole)
  claim (shown * pow10(12 - places) <= limit) == (part * 1_000_000_000_000 <= limit * whole) by {
    cases places
  }
}

fn Spreads.count_as_wide(self, gap: Int) -> Int {
  @tallies.sum(tally => if tally.spread >= gap { tally.count } else { 0 })
}

pub fn in_full(chosen: ChosenThreshold) -> Threshold {
  claim result.units == 1000 * chosen.units

  Threshold.units(1000 * chosen.units)
}

// Divides a threshold among groups, and rounds down to two significant digits.
pub fn share(chosen: ChosenThreshold, group_count: Int) -> Threshold {
  spec whole = 1000 * chosen.units
  require 1 <= group_count <= 100

  // The shares never add up to more than the threshold.
  claim result.units * group_count <= whole

  // Only two digits are kept, and the second couldn't be any higher.
  claim any zeros in 0..11 {
    step = pow10(zeros)
    result.units % step == 0
      and 10 * step <= result.units < 100 * step
      and whole < (result.units + step) * group_count
  }

  exact = in_full(chosen).units / group_count
  var digits = exact, scale = 1
  spec var zeros = 0
  while digits >= 100 {
    invariant 0 <= zeros <= 10 and scale == pow10(zeros) and digits >= 10
    invariant digits * scale <= exact < (digits + 1) * scale

    spec zeros += 1
    digits /= 10
    scale *= 10
  }

  Threshold.units(digits * scale)
}

// With fewer reshuffles than this, no gap could pass the threshold, however wide it was.
pub fn fewest_shuffles(threshold: Threshold) -> Int {
  claim result * threshold.units < 1_000_000_000_000 <= (result + 1) * threshold.units

  units_in_one.ceil_div(threshold.units) - 1
}

pub proof fn a_tie_never_passes(spreads: Spreads, threshold: Threshold) {
  claim not passes(spreads, 0, threshold)
}

pub proof fn a_wider_gap_passes_too(spreads: Spreads, gap: Int, threshold: Threshold) {
  require passes(spreads, gap, threshold)
  claim every wider: Int {
    if wider >= gap { passes(spreads, wider, threshold) }
  }
}
