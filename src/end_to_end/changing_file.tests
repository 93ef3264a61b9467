// A file that's rewritten during a run.
import sim
import server/scenarios { CommandResult, run_command, write_file }
import ../main { with_tool }

// Runs the command, and saves `saved` over cards.csv just before the run's nth file operation.
// Returns none if it has fewer operations than that.
fn run_while_saving(command: Str, operation: Int, saved: Str) -> CommandResult? {
  (ran, save) = sim.pause_at_file_operation(
    operation,
    1m,
    () => run_command(command),
    _ => write_file("cards.csv", saved),
  )

  if save is none { none } else { ran }
}

test "moving a column during a run never makes a favorite of the worse dish" with scenarios {
  names = List.filled_by(70, number => "{"n".repeat(1000)}{number}")
  before = "who,Good,Bad\n" + names.map(name => "{name},9,1\n").join("")
  after = "who,Bad,Good\n" + names.map(name => "{name},1,9\n").join("")
  with_tool(() => {
    for operation in 1..100 {
      write_file("cards.csv", before)
      ran = run_while_saving("--shuffles 19 cards.csv", operation, after) else return
      expect ran.stdout.ends_with("Clear favorite: Good\n")
        or (ran.exit_code == 2 and ran.stdout == "")
    }

    panic("a run has only a few file operations")
  })
}

type Rewrite = append | sort | change_scores | add_first_card | drop_first_card | empty

// The lines are a header and then cards, whose last score is 5.
fn rewritten(lines: [Text], rewrite: Rewrite) -> Text {
  var changed = copy lines
  match rewrite {
    :append => changed.push("Zoe,9,1\n")
    :sort => changed[1..].reverse()
    :change_scores => for edit line in changed { line = line.replace(",5\n", ",0\n") }
    :add_first_card => changed.insert(1, "{"Zoe".repeat(Sim.below(400))},9,1\n")
    :drop_first_card => _ = changed.remove(1)
    :empty => changed.clear()
  }

  changed.join("")
}

// The files are small, of one piece and of two. A byte-order mark on a line of its own makes the
// CSV reader go through the whole file.
test "whenever a file is rewritten, a run answers for one version of it or stops" (rewrite: Rewrite)
    with scenarios {
  command = sim.one_of(["--ranks cards.csv", "--shuffles 19 cards.csv"])
  header = sim.one_of(["who,A,B\n", "\u{feff}\nwho,A,B\n"])
  cards = List.filled_by(sim.one_of([3, 7, 27]), at => "{"n".repeat(9999)}{at},{at % 10},5\n")
  lines = [header] + cards
  (before, after) = (lines.join(""), rewritten(lines, rewrite))
  with_tool(() => {
    answers = [before, after].map(version => {
      write_file("cards.csv", version)
      run_command(command)
    })

    for operation in 1..100 {
      write_file("cards.csv", before)
      ran = run_while_saving(command, operation, after) else return
      if answers.has(ran) { continue }

      // Adding rows is no reason to stop, and any rows that were printed are right.
      expect rewrite is not :append and ran.exit_code == 2 and ran.stderr.contains("changed")
      expect answers[0].stdout.starts_with(ran.stdout)
    }

    panic("a run has only a few file operations")
  })
}
