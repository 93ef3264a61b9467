// A pair has two gaps. Each is adjusted by the square root of (the menu's scatter / the gap's own
// scatter), and the pair is judged by the larger of the two adjusted gaps.
//
// The plain gap is between the pair's totals. Adjusting it makes an even lead count for more than
// one that swings from card to card. But one wide win adds more to the scatter than to that gap. So
// in the steady gap, and its steady scatter, each of the leader's wins counts as just one rank.
import big { Integer }
import ./pair_sums { PairSums, Sums, lead_on, one_rank }

// The menu's scatter is the mean of its pairs', which is `sum / pairs`. Counting each pair both
// ways round doesn't change that.
pub data MenuScatter { sum: i128, pairs: Size }

pub spec fn MenuScatter.is_of(self, all: PairSums) -> Bool {
  @sum == all.rows.sum(row => row.sum(sums => sums.scatter))
    and @pairs == all.rows.size * (all.rows.size - 1)
}

pub fn MenuScatter.new(all: PairSums) -> MenuScatter {
  claim result.is_of(all)

  var sum: i128 = 0
  for row in all.rows {
    for sums in row { sum += sums.scatter }
  }

  MenuScatter { sum, pairs: all.rows.size * (all.rows.size - 1) }
}

// The rule. A spread is at least the adjusted gap. Both sides are squared and multiplied out, so
// there's no root or fraction, and any spread reaches a gap of 0.
spec fn reaches(spread: Int, gap: Int, scatter: Int, menu: MenuScatter) -> Bool {
  spread * spread * (scatter * menu.pairs) >= gap * gap * menu.sum
}

// Spreads are whole numbers, so this whole number can stand for the adjusted gap with no error.
spec fn stands_for(whole: Int, gap: Int, scatter: Int, menu: MenuScatter) -> Bool {
  opaque
  every spread: Size { (spread >= whole) == reaches(spread, gap, scatter, menu) }
}

// The steady gap is the leader's steady lead, less one rank. Equal totals have no leader.
spec fn steady_gap(gap: Int, leader: Sums) -> Int {
  if gap == 0 { 0 } else { max(leader.steady_lead - 2, 0) }
}

// The rule. A spread counts against a lead only if it's at least both of the pair's adjusted gaps.
pub spec fn stands_for_larger(whole: Int, gap: Int, leader: Sums, menu: MenuScatter) -> Bool {
  opaque
  every spread: Size {
    (spread >= whole)
      == (reaches(spread, gap, leader.scatter, menu)
        and reaches(spread, steady_gap(gap, leader), leader.steady_scatter, menu))
  }
}

// `leader` has the sums of the dish that's ahead by `gap`, against the other.
pub fn larger_adjusted_gap(gap: Size, leader: Sums, menu: MenuScatter) -> Size {
  claim stands_for_larger(result, gap, leader, menu)
  claim if gap == 0 { result == 0 }

  steady = if gap > 0 and leader.steady_lead > one_rank { leader.steady_lead - one_rank } else { 0 }
  max(adjusted_gap(gap, leader.scatter, menu), adjusted_gap(steady, leader.steady_scatter, menu))
}

// Returns the narrowest spread that's at least `gap`, once that's adjusted by `scatter`.
fn adjusted_gap(gap: Size, scatter: Int, menu: MenuScatter) -> Size {
  // There's only a gap if two dishes' ranks differ on some card.
  require scatter > 0 or (scatter == 0 and gap == 0)
  claim stands_for(result, gap, scatter, menu)
  claim if gap == 0 { result == 0 }

  // These products grow with the cube of the number of cards, so they can outgrow an i128.
  weight = Integer.from_int(scatter).mul_int(menu.pairs)
  goal = Integer.from_i128(menu.sum).mul_int(gap).mul_int(gap)

  var too_narrow = -1, enough = 0
  while not is_enough(enough, weight, goal) {
    invariant -1 <= too_narrow < enough
      and (too_narrow == -1 or not reaches(too_narrow, gap, scatter, menu))

    (too_narrow, enough) = (enough, 2 * enough + 1)
  }

  while too_narrow + 1 < enough {
    invariant -1 <= too_narrow < enough
      and (too_narrow == -1 or not reaches(too_narrow, gap, scatter, menu))
    invariant reaches(enough, gap, scatter, menu)

    middle = (too_narrow + enough) / 2
    if is_enough(middle, weight, goal) { enough = middle } else { too_narrow = middle }
  }

  enough
}

fn is_enough(spread: Int, weight: Integer, goal: Integer) -> Bool {
  claim result == (spread * spread * weight.value() >= goal.value())

  weight.mul_int(spread).mul_int(spread).compare(goal) >= 0
}

// With two dishes, the menu's scatter is the one pair's.
pub proof fn a_typical_scatter_changes_nothing(gap: Size, scatter: Int, menu: MenuScatter) {
  require scatter > 0, menu.pairs > 0, menu.sum == scatter * menu.pairs
  claim stands_for(gap, gap, scatter, menu)
}

// If no card opposes a lead, its steady gap goes by how many cards show it, whatever their margins.
pub proof fn wide_wins_never_hide_an_agreed_lead(
  cards: [List<Int>],
  a: Int,
  b: Int,
  leader: Sums,
  gap: Int,
  whole: Int,
  menu: MenuScatter,
) {
  spec wins = cards.count(card => lead_on(card, a, b) > 0)

  require leader.have_added(Sums {}, a, b, cards), gap > 0, wins > 0
  require stands_for_larger(whole, gap, leader, menu)
  require every card in cards { lead_on(card, a, b) >= 0 }

  claim every spread: Size {
    if spread >= whole { reaches(spread, 2 * (wins - 1), 4 * wins, menu) }
  }

  prove leader.steady_lead == 2 * wins and leader.steady_scatter == 4 * wins
}
