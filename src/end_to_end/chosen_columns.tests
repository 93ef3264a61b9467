// Reading a survey's export, with --customer and --dish.
import server/scenarios { CommandResult, run_command }
import ../main { expect_report, refusal, with_tool }
import ../samples
import ./generated_exports { any_export }

const export: [u8] = embed "../../export.csv"

test "an export is read as it comes" with scenarios {
  expected = """
    Cards: 16 used, 3 excluded as incomplete
    Chance threshold: 0.05, judged by 9,999 reshuffles with seed 1

    Dish    Mean rank  Rank total  Lead over next  Chance
    Salmon       1.00          16              19  0.0006
    Dal          2.19          35              10  0.0084
    Pie          2.81          45

    Clear favorite: Salmon

    """
  columns = "--customer Email --dish Pie --dish Dal --dish Salmon"
  expect_report("{columns} --blank n/a --blank \"Didn't try\"", export.utf8_lossy(), expected)
}

test "only the chosen columns are read" with scenarios {
  input = "Notes,Pie,Email,Notes,Dal,\n\"late\n1,2\",1,a,x,2,\nnobody's,,,x,,x\n,1,b\n,9,c,,3\n"
  with_tool(() => {
    expect run_command("--ranks --customer Email --dish Dal --dish Pie", input: input)
      == CommandResult {
        stdout: "customer,Pie,Dal\na,2,1\nc,1,2\n",
        stderr: "Cards: 2 used, 1 excluded as incomplete\n",
      }

    expect run_command("--ranks --customer Email", input: "Dal,Email,Pie\n1,a,2\n").stdout
      == "customer,Dal,Pie\na,2,1\n"
  })
}

test "a column that can't be chosen is a bad option, whatever else is wrong" with scenarios {
  with_tool(() => {
    expect run_command("--dish Dal --dish pie", input: "customer,Dal,Pie,Soup\nAnn,1,2,3\n")
      == refusal(2, "the column \"pie\" isn't in the header")
    expect run_command("--dish who", input: "who,A,A\nAnn,x,\"")
      == refusal(2, "the column \"who\" has the customers, unless --customer names another")
  })
}

test "a menu's rules and limits apply to the dishes alone" with scenarios {
  wide = samples.header(32_768) + "Ann,1,2\n"
  too_few = "the header needs a column for customers and at least two dishes, separated by commas"
  with_tool(() => {
    expect run_command("--dish d0 --dish d1 --shuffles 19", input: wide).exit_code == 0
    expect run_command("--customer who", input: wide)
      == refusal(1, "line 1: there are more than 100 dishes")
    expect run_command("--dish Pie few.csv") == refusal(1, "line 1: {too_few}")
    expect run_command("--dish A --dish B") == refusal(1, "line 1: {too_few}")
  })
}

test "an error gives the line and the column in the file as it was sent" with scenarios {
  start = "Notes,A,who,B\n\"late\nand cold\",1,Ann,2\nnobody's\n"
  command = "--customer who --dish A --dish B"
  with_tool(() => {
    expect run_command(command, input: "{start},2,Ann,1\n")
      == refusal(1, "line 5: \"Ann\" already has a card, on line 2")
    expect run_command(command, input: "{start}good, hot,2,Bo,1\n")
      == refusal(1, "line 5: this card has more cells than the header")
    expect run_command(command, input: "{start},2,Bo,x\n").stderr
      .starts_with("tasting: line 5: \"x\" for B isn't a score")
    expect run_command("--customer who", input: "A,,who,B\n")
      == refusal(1, "line 1: column 2 has no dish's name")
  })
}

test "an export gives what cleaning it by hand gives" (size: u8, seed: Int) with scenarios {
  made = any_export(size % 30, seed)
  cleaned = made.header + made.by_hand.map(((_, line)) => line).join("")
  with_tool(() => {
    for mode in ["--ranks", "--threshold 0.3"] {
      expected = run_command("{mode} --shuffles 39", input: cleaned)
      expect run_command("{mode} {made.options}", input: made.flat_text()) == expected

      ran = run_command("{mode} {made.options}", input: made.text)
      expect ran.exit_code == expected.exit_code and ran.stdout == expected.stdout
    }
  })
}
