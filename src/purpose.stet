// What a file is read for.
import ./ledger { Ledger }
import ./piece { Piece, has_ranks_of }
import ./ranks { DishCount }

// A report needs the ledger. A listing has none, and goes through the cards afterward.
pub table Purpose | dish_limit: DishCount {
  report          | 100
  listing         | ranks.max_dishes
}

pub fn ledger_for(part: Piece, purpose: Purpose) -> Ledger? {
  claim (result is not none) == (purpose is :report)
  claim if result is some(ledger) { has_ranks_of(ledger, part.cards, part.others.dishes.size) }

  match purpose {
    :report => part.ledger()
    :listing => none
  }
}
