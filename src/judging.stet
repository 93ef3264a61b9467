// Reshuffles a tasting's cards, or each of its groups', and reaches a verdict on them.
import ./chance { ChosenThreshold, ShuffleCount, Spreads, Threshold }
import ./groups { Group }
import ./ledger { Ledger }
import ./shuffle { Deck }
import ./verdict { Standing, Verdict }

// What the options say about judging.
pub data Criteria { threshold: ChosenThreshold, shuffles: ShuffleCount, seed: Int }

pub data TooFewShuffles { needed: Int }

// Fails if no lead could pass the threshold with so few reshuffles.
pub fn check_shuffles(shuffles: ShuffleCount, threshold: Threshold) {
  claim succeeds == (chance.fewest_shuffles(threshold) <= shuffles)

  needed = chance.fewest_shuffles(threshold)
  if shuffles < needed { fail TooFewShuffles { needed } }
}

// Each dish's standing has its own total, and its own sums against the others.
spec fn rests_on(decided: Verdict, dishes: [Text], ledger: Ledger) -> Bool {
  ledger.totals.size == dishes.size
    and is_permutation(
      decided.standings.map(standing => (standing.dish, Int(standing.column), Int(standing.total))),
      range_list(0, dishes.size).map(at => (dishes[at], at, ledger.totals[at])),
    )
    and verdict.are_adjusted(decided.leads, decided.standings, ledger.pair_sums)
}

// `threshold` is the chosen one in full, or a group's share of it.
pub fn judge(dishes: [Text], ledger: Ledger, threshold: Threshold, criteria: Criteria) -> Verdict {
  proved require ledger.totals.size == dishes.size
  claim result.threshold == threshold and result.spreads.shuffles == criteria.shuffles
  claim rests_on(result, dishes, ledger)

  // It's judged by reshuffles of the same ledger.
  claim every gap: Int {
    result.spreads.as_wide(gap)
      == chance.reshuffles_as_wide(Deck(ledger), criteria.seed, 0, criteria.shuffles, gap)
  }

  standings = List.filled_by(dishes.size, at => Standing {
    dish: dishes[at],
    column: at,
    total: ledger.totals[at],
  })

  spreads = Spreads.measure(Deck(ledger), criteria.shuffles, criteria.seed)
  Verdict(standings, ledger.pair_sums, spreads, threshold)
}

// A group is judged by its own ledger and by the share, unless it has no complete card.
spec fn is_judged(group: Group, decided: Verdict?, dishes: [Text], share: Threshold) -> Bool {
  found = decided else return group.counts.used == 0
  group.counts.used > 0 and rests_on(found, dishes, group.ledger) and found.threshold == share
}

// The sum of the thresholds that were used, in a threshold's units.
spec fn total_share(verdicts: [Verdict?]) -> Int {
  verdicts.sum(decided => decided?.threshold.units else 0)
}

// Some group has to have a complete card.
pub fn judge_groups(dishes: [Text], all: [Group], criteria: Criteria) -> List<Verdict?> {
  proved require every group in all { group.ledger.totals.size == dishes.size }
  claim if succeeds {
    total_share(result) <= chance.in_full(criteria.threshold).units
  }

  claim before judge(_, _, _, chosen) { identical(chosen, criteria) }
  claim if succeeds {
    each_gets = chance.share(criteria.threshold, all.count(group => group.counts.used > 0))
    chance.fewest_shuffles(each_gets) <= criteria.shuffles
      and result.size == all.size
      and every at, group in all { is_judged(group, result[at], dishes, each_gets) }
  }

  share = chance.share(criteria.threshold, all.count(group => group.counts.used > 0))
  check_shuffles(criteria.shuffles, share)

  var verdicts = List<Verdict?>()
  for done, group in all {
    invariant verdicts.size == done
      and every at in 0..done { is_judged(all[at], verdicts[at], dishes, share) }
    invariant total_share(verdicts)
      == share.units * all[..done].count(other => other.counts.used > 0)

    has_cards = group.counts.used > 0
    verdicts.push(if has_cards { judge(dishes, group.ledger, share, criteria) } else { none })
  }

  verdicts
}
