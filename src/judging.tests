import random { Rng }
import ./columns { Choices }
import ./in_order
import ./ranks
import ./samples { csv_of }
import ./tasting { Tasting }

// Counts the false alarms in 200 tastings whose scores are pure luck. With a threshold of 0.1,
// there should be about 20, give or take 4.
fn count_false_alarms<E>(
  shuffles: ShuffleCount,
  raises_alarm: fn(edit Rng, Criteria) -> Bool fails E,
) -> Int {
  var luck = random.new(1), false_alarms = 0
  for seed in 0..200 {
    if raises_alarm(edit luck, Criteria { threshold: 0.1, shuffles, seed }) { false_alarms += 1 }
  }

  false_alarms
}

fn verdict_on(dishes: [Text], scores: [Int], criteria: Criteria) -> Verdict {
  ledger = Ledger.of(ranks.rank_cards(scores, dishes.size), dishes.size)
  judge(dishes, ledger, chance.in_full(criteria.threshold), criteria)
}

test "when scores are pure luck, a gap is called clear about as often as the threshold says" {
  false_alarms = count_false_alarms(99, (edit luck, criteria) => {
    var rows = List<List<Int>>()
    for _ in 0..30 { rows.push([luck.below(5), luck.below(5), luck.below(5)]) }
    cards = in_order.parse(csv_of(["A", "B", "C"], rows))
    verdict_on(cards.dishes, cards.scores, criteria).leads.too_close_to_call() != [[0, 1, 2]]
  })

  expect 8 <= false_alarms <= 32
}

// A steady gap differs most from the plain one on a long menu, where wins can be wide.
test "on a longer menu too, pure luck keeps to about the threshold" {
  names = List.filled_by(10, dish => "d{dish}")
  false_alarms = count_false_alarms(99, (edit luck, criteria) => {
    var scores = List<Int>()
    for _ in 0..20 * names.size { scores.push(luck.below(10)) }
    verdict_on(names, scores, criteria).leads.rows.any(row => row.any(lead => lead.is_clear))
  })

  expect 8 <= false_alarms <= 32
}

// The shares are rounded down and the groups are small, so there may be far fewer than 20.
test "when scores are pure luck, a dozen groups together keep to the threshold" {
  false_alarms = count_false_alarms(319, (edit luck, criteria) => {
    var text = "who,Town,A,B\n"
    for at in 0..12 * 15 { text.add(",{at % 12},{luck.below(10)},{luck.below(10)}\n") }
    tasting = Tasting.read(:memory(text.into_bytes()), :report, choices: Choices { by: "Town" })
    verdicts = judge_groups(tasting.dishes, tasting.groups, criteria)
    verdicts.any(decided => decided?.favorite_count == 1)
  })

  expect 1 <= false_alarms <= 32
}
