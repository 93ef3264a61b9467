// Decides which dishes are favorites, and which are too close to call.
import ./adjusted_gap { MenuScatter, larger_adjusted_gap, stands_for_larger }
import ./chance { Spreads, Threshold, passes }
import ./leads { Lead, Leads }
import ./pair_sums { PairSums }

// A dish, its position on the menu, and the total of its doubled ranks. A lower total is better.
pub data Standing { dish: Text, column: Size, total: Size }

// The favorites are the first `favorite_count` standings.
pub type Verdict {
  pub readonly standings: List<Standing>,
  pub readonly leads: Leads,
  pub readonly favorite_count: Size,
  pub readonly spreads: Spreads,
  pub readonly threshold: Threshold,
}
  claim is_best_first(@standings) and 2 * @favorite_count <= @standings.size

  // A lead is clear exactly when its own chance passes the threshold.
  claim @leads.rows.size == @standings.size and are_judged(@leads, @spreads, @threshold)

  // A favorite's lead over each dish that isn't one is clear.
  claim @leads.are_clear_after(@favorite_count)

  // A favorite never did worse than a dish that was passed over, or only as well.
  claim every favorite in 0..@favorite_count {
    every other in @favorite_count..@standings.size {
      @standings[favorite].total < @standings[other].total
    }
  }

spec fn is_best_first(standings: [Standing]) -> Bool {
  every later in 0..standings.size {
    every earlier in 0..later { standings[earlier].total <= standings[later].total }
  }
}

spec fn are_judged(leads: Leads, spreads: Spreads, threshold: Threshold) -> Bool {
  every behind in 0..leads.rows.size {
    every ahead in 0..behind {
      lead = leads.rows[behind][ahead]
      lead.is_clear == passes(spreads, lead.adjusted_gap, threshold)
    }
  }
}

// Each lead is adjusted by the sums of its own leader against the other dish.
pub spec fn are_adjusted(leads: Leads, standings: [Standing], pair_sums: PairSums) -> Bool {
  leads.rows.size == standings.size and any menu: MenuScatter {
    menu.is_of(pair_sums) and every behind in 0..standings.size {
      every ahead in 0..behind {
        stands_for_larger(
          leads.rows[behind][ahead].adjusted_gap,
          standings[behind].total - standings[ahead].total,
          pair_sums.between(standings[ahead].column, standings[behind].column),
          menu,
        )
      }
    }
  }
}

pub fn Verdict.new(
  dishes: [Standing],
  pair_sums: PairSums,
  take spreads: Spreads,
  threshold: Threshold,
) -> Verdict {
  claim is_permutation(result.standings, dishes)
  claim result.spreads == old spreads and result.threshold == threshold
  claim are_adjusted(result.leads, result.standings, pair_sums)

  // Leaders in the top half that are clear of the rest are never missed, and the fewest are chosen.
  claim every count in 1..dishes.size / 2 + 1 {
    if result.leads.are_clear_after(count) { 1 <= result.favorite_count <= count }
  }

  // Tied dishes go by name, so that the order of the columns doesn't show.
  standings = dishes.sorted_by(standing => (standing.total, standing.dish[..]))
  leads = judge_leads(standings, pair_sums, spreads, threshold)
  Verdict { standings, favorite_count: leads.count_favorites(), leads, spreads, threshold }
}

fn judge_leads(
  standings: [Standing],
  pair_sums: PairSums,
  spreads: Spreads,
  threshold: Threshold,
) -> Leads {
  claim are_adjusted(result, standings, pair_sums) and are_judged(result, spreads, threshold)
  claim every behind in 0..standings.size {
    every ahead in 0..behind {
      if result.rows[behind][ahead].is_clear { standings[ahead].total < standings[behind].total }
    }
  }

  menu = MenuScatter(pair_sums)
  Leads(List.filled_by(standings.size, behind => {
    List.filled_by(behind, ahead => {
      sums = pair_sums.rows[standings[ahead].column][standings[behind].column]
      gap = larger_adjusted_gap(standings[behind].total - standings[ahead].total, sums, menu)
      Lead { adjusted_gap: gap, is_clear: spreads.is_clear(gap, threshold) }
    })
  }))
}

// Returns how far one standing is ahead of a later one, in doubled ranks.
pub fn Verdict.gap(self, ahead: Size, behind: Size) -> Int {
  @standings[behind].total - @standings[ahead].total
}

pub fn Verdict.chance_text(self, ahead: Size, behind: Size) -> Text {
  @spreads.chance_text(@leads.rows[behind][ahead].adjusted_gap, @threshold)
}
