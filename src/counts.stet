// The numbers on a "Cards:" line.
import ./cards { Card, complete }
import ./piece { Piece }

// Every card is in just one of these counts. `replaced` is none unless a column has the times.
pub data Counts { used: Size = 0, incomplete: Size = 0, replaced: Size? = none }

// Each card that isn't replaced is counted once, as used if it has a score for each dish, and
// otherwise as incomplete. `latest.counts_replaced` has the rule for the third count.
pub spec fn Counts.are_of(self, remaining: [Card], dish_count: Int) -> Bool {
  @used == complete(remaining, dish_count).size and @used + @incomplete == remaining.size
}

pub fn Counts.of(part: Piece, replaced: Size? = none) -> Counts {
  claim result.are_of(part.cards, part.others.dishes.size) and result.replaced == replaced

  Counts { used: part.used(), incomplete: part.incomplete(), replaced }
}

// Only pieces are added up, and a file with times is never read in pieces.
pub fn Counts.add(edit self, more: Counts) {
  proved require @replaced is none and more.replaced is none

  @used += more.used
  @incomplete += more.incomplete
}
