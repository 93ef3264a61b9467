// tasting [OPTIONS] [FILE]
//
// Reads customers' scores for the dishes in a sample box, turns them into ranks, and reports which
// dishes are clear favorites and which are too close to call.
import cli
import csv
import io
import system
import ./cards { InvalidLine }
import ./chance { ChosenThreshold, ShuffleCount, Spreads, Threshold }
import ./columns { BadColumn, Choices }
import ./groups { Group }
import ./input { Input }
import ./ledger { Ledger }
import ./purpose { Purpose }
import ./ranks_csv
import ./report
import ./shuffle { Deck }
import ./tasting { Tasting }
import ./verdict { Standing, Verdict }

type Blank = Text where not cards.is_score(it), "can't be a valid score"

// Ranks each customer's dish scores, and reports the clear favorites.
data Options {
  file: cli.FileOrDash?,  // CSV with a column of customers, and a column of scores for each dish
  threshold: ChosenThreshold = 0.05,  // the highest chance of luck at which a lead is clear
  shuffles: ShuffleCount = 9999,  // how many times to reshuffle the ranks
  seed: Int = 1,  // the same seed gives the same reshuffles
  ranks: Bool,  // print each customer's ranks as CSV, in place of the report
  customer: Text? = none,  // the customers' column, if it isn't the first
  dishes: List<Text> = [],  // a dish's column. Give each, and other columns are ignored
  blanks: List<Blank> = [],  // what a score or a name may say in place of being blank, such as n/a
  by: Text? = none,  // a column that sorts the cards into groups, which get a report each
  latest: Text? = none,  // a column of times, so that only each customer's latest card counts
} where not (ranks and by is not none), "--ranks can't be used with --by"

Options is cli.Cli {
  file as "FILE",
  customer as "--customer COLUMN",
  dishes as "--dish COLUMN",
  blanks as "--blank TEXT",
  by as "--by COLUMN",
  latest as "--latest COLUMN"
}

fn Options.choices(self) -> Choices {
  Choices { customer: @customer, by: @by, latest: @latest, dishes: @dishes, blanks: @blanks }
}

// The ways that a run can fail. A Text is the message for the user.
type Failure =
  | bad_option(Text)
  | bad_cards(Text)
  | read_failed(Text)
  | write_failed(Text)
  | pipe_closed

fn read_tasting(file: cli.FileOrDash?, purpose: Purpose, choices: Choices) -> Tasting {
  Tasting.read(Input.open(file?.path()), purpose, choices: choices) catch e {
    fail match e {
      io.Error(error) => Failure.read_failed("{error}")
      BadColumn(bad) => Failure.bad_option(bad.message())
      InvalidLine(invalid) => Failure.bad_cards(invalid.message())
      csv.ParseError(invalid) => Failure.bad_cards("{invalid}")
    }
  }
}

fn print(output: [u8]) {
  io.write_stdout(output) catch e {
    fail if e.reason is :closed {
      Failure.pipe_closed
    } else {
      Failure.write_failed("output was lost: {e}")
    }
  }
}

fn print_ranks(tasting: Tasting) {
  claim before io.print_error(message) { message == "Cards: " + report.counts_text(tasting.counts) }
  claim if succeeds { io.print_error called }

  print(ranks_csv.header(tasting.dishes))
  tasting.list(ranks_csv.rows, print) catch e {
    fail match e {
      Failure(failure) => failure
      io.Error(error) => Failure.read_failed("{error}")
    }
  }

  io.print_error("Cards: {report.card_counts(tasting.counts)}")
}

// Each dish stands with its own total, and its own sums against the others.
spec fn stands_on(decided: Verdict, dishes: [Text], ledger: Ledger) -> Bool {
  ledger.totals.size == dishes.size
    and is_permutation(
      decided.standings.map(standing => (standing.dish, Int(standing.column), Int(standing.total))),
      range_list(0, dishes.size).map(at => (dishes[at], at, ledger.totals[at])),
    )
    and verdict.are_adjusted(decided.leads, decided.standings, ledger.pair_sums)
}

fn judge(dishes: [Text], ledger: Ledger, threshold: Threshold, options: Options) -> Verdict {
  proved require ledger.totals.size == dishes.size
  claim result.threshold == threshold and result.spreads.shuffles == options.shuffles
  claim stands_on(result, dishes, ledger)

  // It's judged by reshuffles of the same ledger.
  claim every gap: Int {
    result.spreads.as_wide(gap)
      == chance.reshuffles_as_wide(Deck(ledger), options.seed, 0, options.shuffles, gap)
  }

  standings = List.filled_by(dishes.size, at => Standing {
    dish: dishes[at],
    column: at,
    total: ledger.totals[at],
  })

  spreads = Spreads.measure(Deck(ledger), options.shuffles, options.seed)
  Verdict(standings, ledger.pair_sums, spreads, threshold)
}

fn print_report(tasting: Tasting, options: Options) {
  proved require tasting.ledger is not none
  claim if succeeds {
    io.printed() is some(output)
      and output.starts_with("Cards: " + report.counts_text(tasting.counts) + "\n")
  }

  claim before report.summary(_, shown, _) {
    any judge(dishes, ledger, threshold, chosen) returned verdict {
      shown == verdict
        and dishes == tasting.dishes
        and tasting.ledger is some(kept)
        and identical(ledger, kept)
        and threshold == chance.in_full(options.threshold)
        and identical(chosen, options)
    }
  }

  ledger = tasting.ledger else panic("a report's tasting has a ledger")
  decided = judge(tasting.dishes, ledger, chance.in_full(options.threshold), options)
  print(report.summary(tasting.counts, decided, options.seed))
}

// A group is judged by its own ledger and by the share, unless it has no complete card.
spec fn is_judged(group: Group, decided: Verdict?, dishes: [Text], share: Threshold) -> Bool {
  found = decided else return group.counts.used == 0
  group.counts.used > 0 and stands_on(found, dishes, group.ledger) and found.threshold == share
}

// The sum of the thresholds that were used, in a threshold's units.
spec fn total_share(verdicts: [Verdict?]) -> Int {
  verdicts.sum(decided => decided?.threshold.units else 0)
}

// Some group has to have a complete card.
fn judge_groups(dishes: [Text], all: [Group], options: Options) -> List<Verdict?> {
  proved require every group in all { group.ledger.totals.size == dishes.size }
  claim if succeeds {
    total_share(result) <= chance.in_full(options.threshold).units
  }

  claim before judge(_, _, _, chosen) { identical(chosen, options) }
  claim if succeeds {
    each_gets = chance.share(options.threshold, all.count(group => group.counts.used > 0))
    chance.fewest_shuffles(each_gets) <= options.shuffles
      and result.size == all.size
      and every at, group in all { is_judged(group, result[at], dishes, each_gets) }
  }

  share = chance.share(options.threshold, all.count(group => group.counts.used > 0))
  needed = chance.fewest_shuffles(share)
  if options.shuffles < needed {
    fail Failure.bad_option("the groups' share of this threshold needs --shuffles {needed} or more")
  }

  var verdicts = List<Verdict?>()
  for done, group in all {
    invariant verdicts.size == done
      and every at in 0..done { is_judged(all[at], verdicts[at], dishes, share) }
    invariant total_share(verdicts)
      == share.units * all[..done].count(other => other.counts.used > 0)

    has_cards = group.counts.used > 0
    verdicts.push(if has_cards { judge(dishes, group.ledger, share, options) } else { none })
  }

  verdicts
}

// The groups are judged first, so that nothing is printed if there are too few reshuffles for them.
fn print_with_groups(tasting: Tasting, column: Str, options: Options) {
  proved require tasting.ledger is not none
  claim before io.write_stdout(_) { judge_groups returned _ }

  verdicts = judge_groups(tasting.dishes, tasting.groups, options)
  print_report(tasting, options)
  for at, group in tasting.groups {
    print(report.group_section(column, group, verdicts[at], options.seed))
  }
}

fn run(options: Options) {
  // Whatever is printed comes from the tasting that was read.
  claim Tasting.read.calls.size <= 1
  claim before print_ranks(listed) {
    any Tasting.read() returned read { listed.counts == read.counts }
  }

  claim before print_report(judged, chosen) {
    chosen.threshold == options.threshold
      and chosen.shuffles == options.shuffles
      and any Tasting.read() returned read {
        judged.counts == read.counts and judged.dishes == read.dishes and judged.cards == read.cards
      }
  }

  claim before judge_groups(dishes, all, chosen) {
    identical(chosen, options)
      and any Tasting.read() returned read { dishes == read.dishes and identical(all, read.groups) }
  }

  claim if succeeds { print_ranks returned _ or print_report returned _ }

  purpose: Purpose = if options.ranks { :listing } else { :report }
  tasting = read_tasting(options.file, purpose, options.choices())
  if tasting.counts.used == 0 {
    fail Failure.bad_cards("there are no complete cards: {report.card_counts(tasting.counts)}")
  }

  if options.ranks {
    print_ranks(tasting)
  } else if options.by is some(column) {
    print_with_groups(tasting, column, options)
  } else {
    print_report(tasting, options)
  }
}

fn report_error(exit_code: u8, message: Str) -> u8 {
  io.report(exit_code, "tasting: {system.unquoted_line(message)}")
}

fn main() -> u8 {
  options = cli.read<Options>("tasting") catch e { return cli.report(e) }

  // Groups need at least this many, and how many more depends on the file.
  needed = chance.fewest_shuffles(chance.in_full(options.threshold))
  if options.by is none and options.shuffles < needed {
    return cli.report(cli.invalid("tasting", "this threshold needs --shuffles {needed} or more"))
  }

  run(options) catch failure {
    return match failure {
      :bad_cards(message) => report_error(1, message)
      :bad_option(message) | :read_failed(message) => report_error(2, message)
      :write_failed(message) => report_error(3, message)
      // As after `| head`. The shell gives this code to a program that SIGPIPE ends.
      :pipe_closed => 141
    }
  }

  0
}
