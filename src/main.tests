// These tests run the real main on a simulated machine.
import server/scenarios { CommandResult, run_command, write_file }

const few_cards = "who,Soup,Pie,Salad\nAnn,9,10,8\nBo,2,2,1\nCy,5,,7\n"

fn with_tool(scene: fn()) {
  scenarios.run(main, autostart: false, files: [("few.csv", few_cards)], scene)
}

fn refusal(exit_code: u8, message: Str) -> CommandResult {
  CommandResult { exit_code, stderr: "tasting: {message}\n" }
}

test "ranks are printed in menu order, from a file or standard input" with scenarios {
  with_tool(() => {
    expected = CommandResult {
      stdout: "customer,Soup,Pie,Salad\nAnn,2,1,3\nBo,1.5,1.5,3\n",
      stderr: "Cards: 2 used, 1 excluded as incomplete\n",
    }

    expect run_command("few.csv") == expected
    expect run_command("", input: few_cards) == expected
    expect run_command("-", input: few_cards) == expected
  })
}

test "a name can't run as a formula or control the terminal" with scenarios {
  with_tool(() => {
    expect run_command("", input: "who,=A,B\n=1+1,1,2\n\u{1b}[2J,2,1").stdout
      == "customer,\"'=A\",\"B\"\n\"'=1+1\",\"2\",\"1\"\n\u{fffd}[2J,1,2\n"
  })
}

test "input that can't be used is refused" with scenarios {
  with_tool(() => {
    expect run_command("x") == refusal(2, "\"x\": no such file or folder")
    expect run_command("", input: "who,A,A") == refusal(1, "line 1: \"A\" is on the menu twice")
    expect run_command("", input: "who,A,B\n\"Ann,1,2")
      == refusal(1, "a quote isn't closed, on line 2")
    write_file("latin.csv", [u8(0xe9)])
    expect run_command("latin.csv") == refusal(1, "the cards aren't UTF-8 text")
  })
}
