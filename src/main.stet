// tasting [FILE]
//
// Reads customers' scores for the dishes in a sample box, and turns them into ranks.
import cli
import csv
import io
import system
import ./cards { Cards, InvalidLine }
import ./ranks
import ./report

// Ranks each customer's dish scores.
data Options {
  file: cli.FileOrDash?,  // CSV with a column of customers, and a column of scores for each dish
}

Options is cli.Cli { file as "FILE" }

// The ways that a run can fail. Each one holds the message for the user.
type Failure = bad_cards(Text) | read_failed(Text) | write_failed(Text)

fn read_cards(file: cli.FileOrDash?) -> Cards {
  bytes = io.reader_or_stdin(file?.path()).read_all() catch e { fail Failure.read_failed("{e}") }
  text = bytes.utf8() else fail Failure.bad_cards("the cards aren't UTF-8 text")
  Cards.parse(text) catch e {
    fail Failure.bad_cards(match e {
      InvalidLine(invalid) => invalid.message()
      csv.ParseError(invalid) => "{invalid}"
    })
  }
}

fn print(output: Str) {
  io.with_stdout(add => add(output)) catch e { fail Failure.write_failed("output was lost: {e}") }
}

fn run(options: Options) {
  tasting = read_cards(options.file)
  doubled_ranks = ranks.rank_cards(tasting.scores, tasting.dish_count())
  print(report.ranks_csv(tasting, doubled_ranks))
  io.print_error("Cards: {report.card_counts(tasting)}")
}

fn report_error(exit_code: u8, message: Str) -> u8 {
  io.report(exit_code, "tasting: {system.unquoted_line(message)}")
}

fn main() -> u8 {
  options = cli.read<Options>("tasting") catch e { return cli.report(e) }
  run(options) catch failure {
    return match failure {
      :bad_cards(message) => report_error(1, message)
      :read_failed(message) => report_error(2, message)
      :write_failed(message) => report_error(3, message)
    }
  }

  0
}
