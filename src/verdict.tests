import ./chance { Tally }

// The dishes are named A, B, C and so on. Every reshuffle spread by 9, and every pair has the
// same scatter, so a gap of 10 is clear.
fn verdict_on(totals: [Int]) -> Verdict {
  dishes =
    List.filled_by(totals.size, at => Standing { dish: letter(at), column: at, total: totals[at] })
  var pair_sums = PairSums(max(totals.size, 2))
  for at in 0..pair_sums.rows.size {
    pair_sums.add_card(List.filled_by(pair_sums.rows.size, dish => if dish == at { 2 } else { 4 }))
  }

  Verdict(dishes, pair_sums, Spreads([Tally { spread: 9, count: 99 }]), 0.05)
}

fn letter(at: Int) -> Text { "{Char(u8(65 + at))}" }

fn names(standings: [Standing]) -> Text { standings.map(standing => standing.dish).join("") }

fn favorites(totals: [Int]) -> Text {
  verdict = verdict_on(totals)
  names(verdict.standings[..verdict.favorite_count])
}

fn close_clusters(totals: [Int]) -> List<Text> {
  verdict = verdict_on(totals)
  verdict.leads.too_close_to_call().map(cluster => names(cluster.map(at => verdict.standings[at])))
}

test "a favorite has to be clear of even its nearest rival" {
  expect favorites([30, 20, 50]) == "B"
  expect favorites([29, 20, 50]) == ""
  expect favorites([20, 20]) == ""
}

test "close dishes can be favorites together, if they're at most half of the menu" {
  expect favorites([40, 21, 20, 40]) == "CB"
  expect favorites([20, 20, 40, 40]) == "AB"
  expect favorites([20, 20, 20, 40]) == ""
  expect favorites([10, 20, 30, 40]) == "A"
}

test "clusters that are too close to call may overlap" {
  expect close_clusters([0, 6, 12, 30, 30, 39, 60]) == ["AB", "BC", "DEF"]
  expect close_clusters([0, 10, 20]).is_empty()
}

test "two dishes share a cluster exactly when their gap isn't clear" (drawn: List<u8>) {
  verdict = verdict_on(drawn.first_items(12).map(total => Int(total % 50)))
  clusters = verdict.leads.too_close_to_call()
  for behind, standing in verdict.standings {
    for ahead in 0..behind {
      is_close = standing.total - verdict.standings[ahead].total < 10
      expect clusters.any(cluster => cluster.has(ahead) and cluster.has(behind)) == is_close
    }
  }

  // No cluster is a single dish, or a part of another cluster.
  for cluster in clusters {
    expect cluster.size >= 2
    expect clusters.count(other => cluster.all(dish => other.has(dish))) == 1
  }
}
