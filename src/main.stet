// tasting [OPTIONS] [FILE]
//
// Reads customers' scores for the dishes in a sample box, turns them into ranks, and reports which
// dishes are clear favorites and which are too close to call.
import cli
import csv
import io
import system
import ./cards { InvalidLine }
import ./chance { ChosenThreshold, ShuffleCount }
import ./columns { BadColumn, Choices }
import ./input { Input }
import ./judging { Criteria, check_shuffles, judge, judge_groups }
import ./purpose { Purpose }
import ./ranks_csv
import ./report
import ./tasting { Tasting }

type Blank = Text where not cards.is_score(it), "can't be a valid score"

// Ranks each customer's dish scores, and reports the clear favorites.
data Options {
  file: cli.FileOrDash?,  // CSV with a column of customers, and a column of scores for each dish
  threshold: ChosenThreshold = 0.05,  // the highest chance of luck at which a lead is clear
  shuffles: ShuffleCount = 9999,  // how many times to reshuffle the ranks
  seed: Int = 1,  // the same seed gives the same reshuffles
  ranks: Bool,  // print each customer's ranks as CSV, in place of the report
  customer: Text? = none,  // the customers' column, if it isn't the first
  dishes: List<Text> = [],  // a dish's column. Give each, and other columns are ignored
  blanks: List<Blank> = [],  // what a score or a name may say in place of being blank, such as n/a
  by: Text? = none,  // a column that sorts the cards into groups, which get a report each
  latest: Text? = none,  // a column of times, so that only each customer's latest card counts
} where not (ranks and by is not none), "--ranks can't be used with --by"

Options is cli.Cli {
  file as "FILE",
  customer as "--customer COLUMN",
  dishes as "--dish COLUMN",
  blanks as "--blank TEXT",
  by as "--by COLUMN",
  latest as "--latest COLUMN"
}

fn Options.choices(self) -> Choices {
  Choices { customer: @customer, by: @by, latest: @latest, dishes: @dishes, blanks: @blanks }
}

fn Options.criteria(self) -> Criteria {
  claim result.threshold == @threshold and result.shuffles == @shuffles and result.seed == @seed

  Criteria { threshold: @threshold, shuffles: @shuffles, seed: @seed }
}

// The ways that a run can fail. A Text is the message for the user.
type Failure =
  | bad_option(Text)
  | bad_cards(Text)
  | read_failed(Text)
  | write_failed(Text)
  | pipe_closed

fn read_tasting(file: cli.FileOrDash?, purpose: Purpose, choices: Choices) -> Tasting {
  Tasting.read(Input.open(file?.path()), purpose, choices: choices) catch e {
    fail match e {
      io.Error(error) => Failure.read_failed("{error}")
      BadColumn(bad) => Failure.bad_option(bad.message())
      InvalidLine(invalid) => Failure.bad_cards(invalid.message())
      csv.ParseError(invalid) => Failure.bad_cards("{invalid}")
    }
  }
}

fn print(output: [u8]) {
  io.write_stdout(output) catch e {
    fail if e.reason is :closed {
      Failure.pipe_closed
    } else {
      Failure.write_failed("output was lost: {e}")
    }
  }
}

fn print_ranks(tasting: Tasting) {
  claim before io.print_error(message) { message == "Cards: " + report.counts_text(tasting.counts) }
  claim if succeeds { io.print_error called }

  print(ranks_csv.header(tasting.dishes))
  tasting.list(ranks_csv.rows, print) catch e {
    fail match e {
      Failure(failure) => failure
      io.Error(error) => Failure.read_failed("{error}")
    }
  }

  io.print_error("Cards: {report.card_counts(tasting.counts)}")
}

fn print_report(tasting: Tasting, criteria: Criteria) {
  proved require tasting.ledger is not none
  claim if succeeds {
    io.printed() is some(output)
      and output.starts_with("Cards: " + report.counts_text(tasting.counts) + "\n")
  }

  claim before report.summary(_, shown, _) {
    any judge(dishes, ledger, threshold, chosen) returned verdict {
      shown == verdict
        and dishes == tasting.dishes
        and tasting.ledger is some(kept)
        and identical(ledger, kept)
        and threshold == chance.in_full(criteria.threshold)
        and chosen == criteria
    }
  }

  ledger = tasting.ledger else panic("a report's tasting has a ledger")
  decided = judge(tasting.dishes, ledger, chance.in_full(criteria.threshold), criteria)
  print(report.summary(tasting.counts, decided, criteria.seed))
}

// The groups are judged first, so that nothing is printed if there are too few reshuffles for them.
fn print_with_groups(tasting: Tasting, column: Str, criteria: Criteria) {
  proved require tasting.ledger is not none
  claim before io.write_stdout(_) { judge_groups returned _ }

  verdicts = judge_groups(tasting.dishes, tasting.groups, criteria) catch e {
    fail Failure.bad_option(
      "the groups' share of this threshold needs --shuffles {e.needed} or more"
    )
  }

  print_report(tasting, criteria)
  for at, group in tasting.groups {
    print(report.group_section(column, group, verdicts[at], criteria.seed))
  }
}

fn run(options: Options) {
  // Whatever is printed comes from the tasting that was read.
  claim Tasting.read.calls.size <= 1
  claim before print_ranks(listed) {
    any Tasting.read() returned read { listed.counts == read.counts }
  }

  claim before print_report(judged, chosen) {
    chosen.threshold == options.threshold
      and chosen.shuffles == options.shuffles
      and any Tasting.read() returned read {
        judged.counts == read.counts and judged.dishes == read.dishes and judged.cards == read.cards
      }
  }

  claim before judge_groups(dishes, all, chosen) {
    chosen == options.criteria()
      and any Tasting.read() returned read { dishes == read.dishes and identical(all, read.groups) }
  }

  claim if succeeds { print_ranks returned _ or print_report returned _ }

  purpose: Purpose = if options.ranks { :listing } else { :report }
  tasting = read_tasting(options.file, purpose, options.choices())
  if tasting.counts.used == 0 {
    fail Failure.bad_cards("there are no complete cards: {report.card_counts(tasting.counts)}")
  }

  if options.ranks {
    print_ranks(tasting)
  } else if options.by is some(column) {
    print_with_groups(tasting, column, options.criteria())
  } else {
    print_report(tasting, options.criteria())
  }
}

fn report_error(exit_code: u8, message: Str) -> u8 {
  io.report(exit_code, "tasting: {system.unquoted_line(message)}")
}

fn main() -> u8 {
  options = cli.read<Options>("tasting") catch e { return cli.report(e) }

  // With --by, the number that's needed depends on the file, so `judge_groups` makes this check.
  if options.by is none {
    check_shuffles(options.shuffles, chance.in_full(options.threshold)) catch e {
      return cli.report(
        cli.invalid("tasting", "this threshold needs --shuffles {e.needed} or more")
      )
    }
  }

  run(options) catch failure {
    return match failure {
      :bad_cards(message) => report_error(1, message)
      :bad_option(message) | :read_failed(message) => report_error(2, message)
      :write_failed(message) => report_error(3, message)
      // As after `| head`. The shell gives this code to a program that SIGPIPE ends.
      :pipe_closed => 141
    }
  }

  0
}
