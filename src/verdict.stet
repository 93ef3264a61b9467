// Decides which dishes are favorites, and which are too close to call.
import ./chance { Spreads, Threshold, passes }

// A dish and the total of its doubled ranks. A lower total is better.
pub data Standing { dish: Text, total: Size }

// The dishes in `standings[first..=last]`.
pub data Group { first: Size, last: Size }

// The favorites are the first `favorite_count` standings.
pub type Verdict {
  pub readonly standings: List<Standing>,
  pub readonly favorite_count: Size,
  pub readonly spreads: Spreads,
  pub readonly threshold: Threshold,
}
  claim is_best_first(@standings) and 2 * @favorite_count <= @standings.size

  // A favorite's lead over each dish that isn't one passes the threshold.
  claim every favorite in 0..@favorite_count {
    every other in @favorite_count..@standings.size {
      passes(@spreads, @standings[other].total - @standings[favorite].total, @threshold)
    }
  }

  // A favorite never did worse than a dish that was passed over, or only as well.
  claim every favorite in 0..@favorite_count {
    every other in @favorite_count..@standings.size {
      @standings[favorite].total < @standings[other].total
    }
  }

spec fn is_best_first(standings: [Standing]) -> Bool {
  every later in 0..standings.size {
    every earlier in 0..later { standings[earlier].total <= standings[later].total }
  }
}

pub fn Verdict.new(dishes: [Standing], take spreads: Spreads, threshold: Threshold) -> Verdict {
  claim is_permutation(result.standings, dishes)
  claim result.spreads == old spreads and result.threshold == threshold

  // A clear lead in the top half is never missed, and the favorites end at the first one.
  claim every next in 1..dishes.size / 2 + 1 {
    gap = result.standings[next].total - result.standings[next - 1].total
    if passes(result.spreads, gap, threshold) { 1 <= result.favorite_count <= next }
  }

  // Tied dishes go by name, so that the order of the columns doesn't show.
  standings = dishes.sorted_by(standing => (standing.total, standing.dish[..]))
  favorite_count = count_favorites(standings, spreads, threshold)
  Verdict { standings, favorite_count, spreads, threshold }
}

fn count_favorites(standings: [Standing], spreads: Spreads, threshold: Threshold) -> Size {
  for next in 1..standings.size / 2 + 1 {
    if spreads.is_clear(standings[next].total - standings[next - 1].total, threshold) {
      return next
    }
  }

  0
}

// Returns how far one standing is ahead of a later one, in doubled ranks.
pub fn Verdict.gap(self, ahead: Size, behind: Size) -> Int {
  @standings[behind].total - @standings[ahead].total
}

spec fn Verdict.are_close(self, ahead: Int, behind: Int) -> Bool {
  require 0 <= ahead <= behind < @standings.size

  not passes(@spreads, @standings[behind].total - @standings[ahead].total, @threshold)
}

spec fn share_a_group(groups: [Group], ahead: Int, behind: Int) -> Bool {
  any group in groups { group.first <= ahead and behind <= group.last }
}

// Returns each longest run of dishes in which no gap is clear. Runs can overlap, since a dish may
// be close to both of its neighbors while they're clearly apart.
pub fn Verdict.too_close_to_call(self) -> List<Group> {
  // Two dishes share a group exactly when the gap between them doesn't pass the threshold.
  claim every behind in 0..@standings.size {
    every ahead in 0..behind {
      share_a_group(result, ahead, behind) == @are_close(ahead, behind)
    }
  }

  // No group is a single dish, or a part of another group.
  claim every group in result { group.first < group.last < @standings.size }
  claim every later in 0..result.size {
    every earlier in 0..later {
      result[earlier].first < result[later].first and result[earlier].last < result[later].last
    }
  }

  var groups = List<Group>(), last = 0
  for first in 0..@standings.size {
    invariant every group in groups {
      group.first < first
        and group.first < group.last <= last
        and @are_close(group.first, group.last)
    }

    invariant every ahead in 0..first {
      every behind in ahead + 1..@standings.size {
        if @are_close(ahead, behind) { share_a_group(groups, ahead, behind) }
      }
    }

    invariant last < first
      or last == 0
      or (groups.size > 0 and groups[groups.size - 1].last == last)

    reached = max(last, first)
    last = reached
    while last + 1 < @standings.size and not @spreads.is_clear(@gap(first, last + 1), @threshold) {
      last += 1
    }

    if last > reached { groups.push(Group { first, last }) }
  }

  groups
}
