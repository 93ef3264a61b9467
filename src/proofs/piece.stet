// Why two readers that take turns read each of a piece's rows once.
part of piece

pub proof fn next_line_is_found(text: [u8], start: Int, lf: Int) {
  require 0 <= start <= lf <= text.size, every at in start..lf { text[at] != '\n' }
  require lf == text.size or text[lf] == '\n'
  decreases lf - start
  claim next_line(text, start) == min(lf + 1, text.size)

  if start < lf { next_line_is_found(text, start + 1, lf) }
}

pub proof fn next_line_skips(text: [u8], start: Int, end: Int) {
  require 0 <= start <= end <= text.size, every at in start..end { text[at] != '\n' }
  decreases end - start
  claim next_line(text, start) == next_line(text, end)

  if start < end { next_line_skips(text, start + 1, end) }
}

// The CSV reader is given a run with the LF before it.
spec fn cards_in_run(text: [u8], start: Int, end: Int) -> [Card] {
  require 1 <= start <= end <= text.size

  cards.cards_on(cards.csv_rows(text[start - 1..end]))
}

proof fn run_is_read(
  text: [u8],
  first: Int,
  start: Int,
  run_end: Int,
  next: Int,
  earlier: [Card],
  after_run: [Card],
  dish_count: Int,
) {
  spec given = text[start - 1..run_end]

  require 1 <= first <= start < run_end <= next <= text.size, text[start - 1] == '\n'
  require next == run_end or text[run_end - 1] == '\n'
  require reads_as(text[first..start], earlier, dish_count),
    reads_as(text[run_end..next], after_run, dish_count)
  require next > run_end or after_run.size == 0
  require cards.is_csv(given), cards.fit_the_menu(cards.csv_rows(given), dish_count)

  claim reads_as(
    text[first..next],
    earlier + cards_in_run(text, start, run_end) + after_run,
    dish_count,
  )

  (run, in_run) = (text[start..run_end], cards_in_run(text, start, run_end))
  row_spec.one_stretch(run, in_run, dish_count)
  row_spec.texts_join(text[first..start], earlier, run, in_run, dish_count)
}

proof fn more_are_shared_out(
  earlier: [Card],
  in_run: [Card],
  after_run: [Card],
  quick_before: QuickCards,
  others_before: Cards,
  quick_now: QuickCards,
  others: Cards,
) {
  require are_shared_out(earlier, quick_before, others_before),
    others.have_added(others_before, in_run)
  require quick_now.seen == quick_before.seen + after_run
  require quick_now.dish_count == others.dishes.size, quick_before.dish_count == others.dishes.size
  claim are_shared_out(earlier + in_run + after_run, quick_now, others)
}

proof fn order_changes_no_ledger(whole: Ledger, some_order: [Card], another: [Card]) {
  require whole.holds(ranked(some_order)), is_permutation(another, some_order)
  claim whole.holds(ranked(another))
}

proof fn order_changes_no_names(some_order: [Card], another: [Card], hash: u64) {
  require is_permutation(some_order, another)
  claim times_named(some_order, hash) == times_named(another, hash)
}
