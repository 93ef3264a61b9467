// Scores and names that --blank empties.
import random
import sim
import server/scenarios { CommandResult, run_command }
import ../main { expect_report, refusal, with_tool }
import ./generated_resends { any_sent, sent_csv }

test "an export's ranks leave out the cards with a --blank dish, and no others" with scenarios {
  input = """
    Dal,Salmon, Name ,Pie,Soup,Notes
    5,n/a,Ann,9,5,"good, hot"
    7,too salty,"Lee, Ben",2,3.5
    n/a,4,Cy,2,1,
    1,,n/a,2,3,

    """
  command = "--ranks --dish Pie --dish Dal --dish Soup --customer Name --blank n/a"
  with_tool(() => {
    expect run_command(command, input: input) == CommandResult {
      stdout: "customer,Dal,Pie,Soup\nAnn,2.5,1,2.5\n\"Lee, Ben\",1,3,2\n,3,2,1\n",
      stderr: "Cards: 3 used, 1 excluded as incomplete\n",
    }
  })
}

test "--blank can't hide a score" with scenarios {
  with_tool(() => {
    for score in ["0", "-99", "' 7.50 '", "1e1"] {
      expect run_command("few.csv --blank n/a --blank {score}")
        == refusal(2, "--blank: can't be a valid score (see --help)")
    }

    input = "who,A,B\nAnn,1,2\nBo,-,1\nCy,1,99999999999\n"
    expect run_command("--ranks --blank - --blank '' --blank 99999999999", input: input).stderr
      == "Cards: 1 used, 2 excluded as incomplete\n"
  })
}

test "people who write a --blank text for their name never replace each other" with scenarios {
  input = """
    customer,Dal,Pie,Sent
    n/a,9,1,2027-01-04 10:00
    Ann,9,1,2027-01-04 10:00
     n/a ,4,4,2027-01-05 10:00
    n/a,1,3,2027-01-06 10:00
    -,2,1,2027-01-06 10:00
    N/A,2,1,2027-01-04 10:00
    N/A,1,2,2027-01-05 10:00
    Ann,1,9,2027-01-05 10:00
    n/a,n/a,,not sent

    """
  with_tool(() => {
    expect run_command("--latest Sent --blank n/a --blank - --ranks", input: input)
      == CommandResult {
        stdout: "customer,Dal,Pie\n,1,2\n,1.5,1.5\n,2,1\n,1,2\nN/A,2,1\nAnn,2,1\n",
        stderr: "Cards: 6 used, 0 excluded as incomplete, 2 excluded as replaced\n",
      }
  })
}

test "a --blank name is never a repeat, though a group may have that name" with scenarios {
  input = "customer,Region,Dal,Pie\n"
    + "n/a,n/a,5,3\n".repeat(8)
    + "Ann,n/a,2,4\nn/a,n/a,n/a,4\nn/a,West,n/a,n/a\n"
  whole = """
    Cards: 9 used, 1 excluded as incomplete
    Chance threshold: 0.05, judged by 9,999 reshuffles with seed 1

    Dish  Mean rank  Rank total  Lead over next  Chance
    Dal        1.11          10               7  0.0413
    Pie        1.89          17

    Clear favorite: Dal

    """
  expect_report("--blank n/a --by Region", input, "{whole}\n== Region: n/a ==\n{whole}")
}

test "writing a --blank text in any empty name or score changes no answer" (size: u8, seed: Int)
    with scenarios {
  rows = any_sent(size % 12, seed)
  var luck = random.new(seed), filled = copy rows
  for edit row in filled {
    if row.name == "" { row.name = ["n/a", " n/a ", "-", ""][luck.below(4)] }
    for edit score in row.scores {
      if score == "" { score = ["n/a", "-", ""][luck.below(3)] }
    }
  }

  mode = sim.one_of(["--ranks", "", "--by Town"]) + sim.one_of(["", " --latest Sent"])
  options = "{mode} --dish A --dish B --dish C --threshold 0.5 --shuffles 39"
  with_tool(() => {
    expect run_command("{options} --blank n/a --blank -", input: sent_csv(filled))
      == run_command(options, input: sent_csv(rows))
  })
}
