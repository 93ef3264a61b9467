// Names that could do harm, or mislead, if they were printed as they are.
import server/scenarios { run_command }
import ../main { expect_report, with_tool }

test "a name can't run as a formula or control the terminal" with scenarios {
  with_tool(() => {
    expect run_command("--ranks", input: "who,=A,B\n=1+1,1,2\n\u{1b}[2J,2,1").stdout
      == "customer,\"'=A\",\"B\"\n\"'=1+1\",\"2\",\"1\"\n\u{fffd}[2J,1,2\n"
  })
}

test "a direction mark in a dish's name is shown the same way throughout" with scenarios {
  mark = each("\u{200e}", "\u{200f}", "\u{61c}")
  input = "customer,Dal,Falafel{mark},Pie\u{200e}\n" + ",3,5,1\n".repeat(7) + ",1,5,3\n".repeat(5)
  expected = """
    Cards: 12 used, 0 excluded as incomplete
    Chance threshold: 0.05, judged by 9,999 reshuffles with seed 1

    Dish      Mean rank  Rank total  Lead over next  Chance
    Falafel\u{fffd}       1.00          12              17  0.0011
    Dal            2.42          29               2  0.8538
    Pie\u{fffd}           2.58          31

    Clear favorite: Falafel\u{fffd}
    Too close to call: Dal, Pie\u{fffd}

    """
  expect_report("", input, expected)
}

test "a group's heading can't control the terminal, or pass for other lines" with scenarios {
  input = "who, To\twn,A,B\nAnn,\"\u{1b}Ely, UK\nClear favorite: A\",1,2\nBo,,1,2\n"
  with_tool(() => {
    lines = run_command("--by 'To\twn ' --shuffles 39", input: input).stdout.lines()
    expect lines.filter(line => line.contains("==")) == [
      "== To\u{fffd}wn: \u{fffd}Ely, UK\u{fffd}Clear favorite: A ==",
      "== To\u{fffd}wn left blank ==",
    ]
  })
}
