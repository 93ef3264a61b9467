import ./ledger { Ledger }
import ./ranks

fn deck_of(cards: Int, card: [u16]) -> Deck {
  Deck(Ledger.of(List.filled(cards, copy card).flat_map(ranks => ranks), card.size))
}

// Of 99 reshuffles, 4 spread as wide as 10, and 1 of those as wide as 12.
fn known_spreads() -> Spreads {
  Spreads([
    Tally { spread: 2, count: 95 },
    Tally { spread: 12, count: 1 },
    Tally { spread: 10, count: 3 },
  ])
}

test "a chance that's exactly the threshold passes, and one just above it doesn't" {
  expect known_spreads().is_clear(10, 0.05)
  expect not known_spreads().is_clear(10, 0.049999999)
  expect not known_spreads().is_clear(2, 0.999999999)
}

test "a chance counts the real tasting, and is rounded up" {
  expect [0, 2, 3, 10, 11, 13].map(gap => known_spreads().chance_text(gap, 0.05))
    == ["1.0000", "1.0000", "0.0500", "0.0500", "0.0200", "0.0100"]

  thirds = Spreads([Tally { spread: 0, count: 2 }])
  expect thirds.chance_text(1, 0.5) == "0.3334"
  expect thirds.chance_text(1, 0.333334) == "0.333334"
}

test "a chance has as many places as the threshold needs" {
  thirds = Spreads([Tally { spread: 0, count: 2 }])
  expect thirds.chance_text(1, 0.0001) == "0.3334" and thirds.chance_text(1, 0.00001) == "0.33334"
  expect thirds.chance_text(1, 0.33333333) == "0.33333334"
  expect thirds.chance_text(0, 0.999999999) == "1.000000000"
}

test "it reshuffles exactly as often as it's asked to" {
  shuffles = each(1, 31, 32, 33, 2100)
  expect Spreads.measure(deck_of(2, [2, 4]), shuffles, 1).shuffles == shuffles
}

test "the seed decides the reshuffles" {
  deck = deck_of(20, [2, 4, 6])
  expect Spreads.measure(deck, 64, 1) == Spreads.measure(deck, 64, 1)
  expect Spreads.measure(deck, 64, 1) != Spreads.measure(deck, 64, 2)
}

// A new version may change how a lead is judged, but never these. Menus of up to eight dishes are
// reshuffled by tables, and longer ones are dealt.
test "a seed's reshuffles keep the widest gaps that were recorded for it" {
  sums = [2, 5, 8, 9, 40].map(dish_count => {
    scores = List.filled_by(200 * dish_count, at => at * at % 11)
    deck = Deck(Ledger.of(ranks.rank_cards(scores, dish_count), dish_count))
    Spreads.measure(deck, 70, 7).tallies.sum(tally => tally.count * tally.spread * tally.spread)
  })

  expect sums == [43_104, 955_170, 2_603_451, 3_496_459, 133_503_027]
}

test "chances are near the exact ones, from every arrangement of three cards" {
  cards: List<List<u16>> = [[2, 4, 6], [3, 3, 6], [6, 2, 4]]
  orders = [[0, 1, 2], [0, 2, 1], [1, 0, 2], [1, 2, 0], [2, 0, 1], [2, 1, 0]]
  exact = List.filled_by(216, arrangement => {
    var totals = [0; 3]
    for at, card in cards {
      order = orders[arrangement / Int(6).pow(at) % 6]
      for dish in 0..3 { totals[dish] += card[order[dish]] }
    }

    totals.sort()
    totals[2] - totals[0]
  })

  // The margin is four standard errors.
  spreads = Spreads.measure(Deck(Ledger.of(cards.flat_map(card => card), 3)), 10_000, 1)
  for gap in 0..=12 {
    expected = F64(exact.count(spread => spread >= gap)) / 216.0
    margin = 4.0 * (expected * (1.0 - expected) / 10_000.0).sqrt()
    expect (F64(spreads.count_as_wide(gap)) / 10_000.0 - expected).abs() <= margin
  }
}

test "a threshold needs enough reshuffles" {
  expect fewest_shuffles(0.05) == 19 and fewest_shuffles(0.03) == 33 and fewest_shuffles(0.9) == 1
  expect Spreads([Tally { spread: 0, count: 33 }]).is_clear(1, 0.03)
  expect not Spreads([Tally { spread: 0, count: 32 }]).is_clear(1, 0.03)
}

test "a share is rounded down to two significant digits" {
  expect [1, 2, 3, 12, 100].map(groups => share(0.05, groups))
    == [0.05, 0.025, 0.016, 0.0041, 0.0005]
  expect share(0.125, 1) == 0.12 and share(0.999999999, 1) == 0.99 and share(0.3, 3) == 0.1
}

test "a share of the smallest threshold keeps both digits, and so does its chance" {
  expect share(0.000000001, 60) == 0.000000000016 and share(0.000000001, 100) == 0.00000000001
  expect fewest_shuffles(0.000000000016) == 62_499_999_999
  expect Spreads([Tally { spread: 0, count: 2 }]).chance_text(1, 0.000000000016) == "0.333333333334"
}
