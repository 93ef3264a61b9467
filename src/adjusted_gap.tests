import ./ledger { Ledger }

test "the menu's scatter is the mean of every pair's" {
  expect MenuScatter(Ledger.of([2, 4, 6, 3, 6, 3], 3).pair_sums)
    == MenuScatter { sum: 2 * (13 + 16 + 13), pairs: 2 * 3 }
}

test "a steady pair's gap grows, and a scattered pair's shrinks" {
  menu = MenuScatter { sum: 300, pairs: 3 }
  expect [25, 100, 400].map(scatter => adjusted_gap(10, scatter, menu)) == [20, 10, 5]
}

test "a spread that's just short of the adjusted gap doesn't reach it" {
  expect [2999, 3000, 3001].map(sum => adjusted_gap(10, 1000, MenuScatter { sum, pairs: 3 }))
    == [10, 10, 11]
}

test "equal totals have no gap, even with no scatter" {
  expect adjusted_gap(0, each(0, 8), MenuScatter { sum: each(0, 50), pairs: 3 }) == 0
}

// This is the size of a million million cards of 100 dishes. The products need 150 bits, and a
// float couldn't tell the three menus apart.
test "the comparison is exact, however many cards there are" {
  (gap, scatter) = (2_000_000_000_000, 4_000_000_000_000)
  sum = i128(scatter) * 4950 * 41 * 41
  expect [-1, 0, 1].map(more => {
    adjusted_gap(gap, scatter, MenuScatter { sum: sum + more, pairs: 4950 })
  }) == [41 * gap, 41 * gap, 41 * gap + 1]
}
