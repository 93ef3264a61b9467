import ./ledger { Ledger }

test "the menu's scatter is the mean of every pair's" {
  expect MenuScatter(Ledger.of([2, 4, 6, 3, 6, 3], 3).pair_sums)
    == MenuScatter { sum: 2 * (13 + 16 + 13), pairs: 2 * 3 }
}

test "an even pair's gap grows, and a scattered pair's shrinks" {
  menu = MenuScatter { sum: 300, pairs: 3 }
  expect [25, 100, 400].map(scatter => adjusted_gap(10, scatter, menu)) == [20, 10, 5]
}

test "a spread that's just short of the adjusted gap doesn't reach it" {
  expect [2999, 3000, 3001].map(sum => adjusted_gap(10, 1000, MenuScatter { sum, pairs: 3 }))
    == [10, 10, 11]
}

test "equal totals have no gap, even with no scatter" {
  expect adjusted_gap(0, each(0, 8), MenuScatter { sum: each(0, 50), pairs: 3 }) == 0
}

// This is the size of a million million cards of 100 dishes. The products need 150 bits, and a
// float couldn't tell the three menus apart.
test "the comparison is exact, however many cards there are" {
  (gap, scatter) = (2_000_000_000_000, 4_000_000_000_000)
  sum = i128(scatter) * 4950 * 41 * 41
  expect [-1, 0, 1].map(more => {
    adjusted_gap(gap, scatter, MenuScatter { sum: sum + more, pairs: 4950 })
  }) == [41 * gap, 41 * gap, 41 * gap + 1]
}

// Eleven cards are one rank ahead and one is seven, so the steady gap is 11 ranks.
test "a pair goes by the larger of its two adjusted gaps" {
  menu = MenuScatter { sum: 4 * 12 * 25, pairs: 1 }
  uneven = Sums { scatter: 4 * (11 + 49), steady_lead: 2 * 12, steady_scatter: 4 * 12 }
  expect larger_adjusted_gap(2 * 18, uneven, menu) == 2 * 11 * 5

  // With every win the same, the plain one is larger, since it doesn't lose a rank.
  expect larger_adjusted_gap(2 * 12, Sums { ..uneven, scatter: 4 * 12 }, menu) == 2 * 12 * 5
}

test "a steady gap that isn't above 0 counts for nothing" {
  sums = Sums { scatter: 1000, steady_lead: each(2, 0, -500), steady_scatter: 4 }
  expect larger_adjusted_gap(10, sums, MenuScatter { sum: 3000, pairs: 3 }) == 10
}

test "the steady gap is exact too, even when it's only just the larger" {
  gap = 2_000_000_000_000
  sums = Sums { scatter: 2 * gap, steady_lead: gap + 2, steady_scatter: 2 * gap - 1 }
  menu = MenuScatter { sum: i128(sums.scatter) * 4950 * 41 * 41, pairs: 4950 }
  expect larger_adjusted_gap(gap, Sums { ..sums, steady_lead: 0 }, menu) == 41 * gap
  expect larger_adjusted_gap(gap, sums, menu) == 41 * gap + 11
}
