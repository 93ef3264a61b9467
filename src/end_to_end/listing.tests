// What --ranks prints.
import server/scenarios { CommandResult, run_command, write_file }
import ../main { few_cards, refusal, with_tool }

test "ranks are printed in menu order, from a file or standard input" with scenarios {
  with_tool(() => {
    expected = CommandResult {
      stdout: "customer,Soup,Pie,Salad\nAnn,2,1,3\nBo,1.5,1.5,3\n",
      stderr: "Cards: 2 used, 1 excluded as incomplete\n",
    }

    expect run_command("--ranks few.csv") == expected
    expect run_command("--ranks", input: few_cards) == expected
    expect run_command("--ranks -", input: few_cards) == expected
  })
}

test "ranks follow the exact scores, on any scale" with scenarios {
  input = "\u{feff}who,Dal,Pie,Soup,Wrap\r\nAnn,7,7.000,7.000000001,-2\r\n"
    + "Bo,107,107,107.000000001,98\r\n,,,,\r\nCy,-0.5,-0.25,-0.5,-0.5\r\nDi,1,2\r\n"
  with_tool(() => {
    expect run_command("--ranks -", input: input) == CommandResult {
      stdout: "customer,Dal,Pie,Soup,Wrap\nAnn,2.5,2.5,1,4\nBo,2.5,2.5,1,4\nCy,3,1,3,3\n",
      stderr: "Cards: 3 used, 1 excluded as incomplete\n",
    }
  })
}

test "a file of several pieces is listed in order, or not at all" with scenarios {
  names = List.filled_by(300, number => "{"n".repeat(1000)}{number}")
  input = "who,A,B\n" + names.map(name => "{name},1,2\n").join("")
  with_tool(() => {
    write_file("long.csv", input)
    expect run_command("--ranks long.csv") == CommandResult {
      stdout: "customer,A,B\n" + names.map(name => "{name},2,1\n").join(""),
      stderr: "Cards: 300 used, 0 excluded as incomplete\n",
    }

    write_file("long.csv", "{input}Ann,1,2,3\n")
    expect run_command("--ranks long.csv")
      == refusal(1, "line 302: this card has more cells than the header")
  })
}
