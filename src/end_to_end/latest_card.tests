// The cards that --latest replaces.
import random
import server/scenarios { CommandResult, run_command }
import ../main { expect_report, refusal, with_tool }
import ./generated_resends { any_sent, run_by_hand, run_latest }

const resent: [u8] = embed "../../resent.csv"
const resent_columns = "--customer Email --dish Dal --dish Salmon --dish Pie --blank n/a"
const resent_report = """
  Cards: 12 used, 2 excluded as incomplete, 3 excluded as replaced
  Chance threshold: 0.05, judged by 9,999 reshuffles with seed 1

  Dish    Mean rank  Rank total  Lead over next  Chance
  Salmon       1.00          12            13.5  0.0014
  Dal          2.13        25.5               9  0.0162
  Pie          2.88        34.5

  Clear favorite: Salmon

  """

test "with --latest, a customer's latest card replaces their others" with scenarios {
  expect_report("{resent_columns} --latest Time", resent.utf8_lossy(), resent_report)
}

test "without --latest, a second card still refuses the file" with scenarios {
  with_tool(() => {
    expect run_command(resent_columns, input: resent.utf8_lossy())
      == refusal(1, "line 7: \"eve@example.org\" already has a card, on line 6")
  })
}

test "--ranks lists the cards that remain, in the file's order" with scenarios {
  input = """
    customer,A,B,C,Sent
    Ann,1,2,3,2027-01-04T09:00
    Bob,3,2,1,2027-01-04 10:05:01
    ,1,1,2,2027-01-04 10:00
    Ann,3,1,2,2027-01-04 10:00
    Cat,2,3,1,2026-12-31 23:59:59
    Bob,1,2,3,2027-01-04 10:05
    ,2,1,1,2027-01-04 11:00
    ann,5,5,5,2024-02-29 00:00
     Ann ,2,2,9, 2027-01-04T09:59:59 
    Cat,1,2,3,
    Dev,1,3,2,
    ,,,,not a card

    """
  with_tool(() => {
    expect run_command("--latest Sent --ranks", input: input) == CommandResult {
      stdout: "customer,A,B,C\nBob,1,2,3\n,2.5,2.5,1\nAnn,1,3,2\nCat,2,1,3\n,1,2.5,2.5\nann,2,2,2\nDev,3,1,2\n",
      stderr: "Cards: 7 used, 0 excluded as incomplete, 4 excluded as replaced\n",
    }
  })
}

test "the replaced cards are counted even if there are none" with scenarios {
  cards = List.filled_by(8, at => "c{at},2027-01-04 10:00,{3 + at % 3},{7 - at % 2}\n")
  expected = """
    Cards: 8 used, 0 excluded as incomplete, 0 excluded as replaced
    Chance threshold: 0.05, judged by 9,999 reshuffles with seed 1

    Dish  Mean rank  Rank total  Lead over next  Chance
    B          1.00           8               8  0.0094
    A          2.00          16

    Clear favorite: B

    """
  expect_report("--latest Sent", "customer,Sent,A,B\n" + cards.join(""), expected)
}

test "a later card that's incomplete doesn't replace the complete one" with scenarios {
  input = "who,Sent,A,B\nAnn,2027-01-04 10:00,1,2\nAnn,2027-01-05 10:00,9,\n"
  with_tool(() => {
    expect run_command("--latest Sent --ranks", input: input) == CommandResult {
      stdout: "customer,A,B\nAnn,2,1\n",
      stderr: "Cards: 1 used, 1 excluded as incomplete, 0 excluded as replaced\n",
    }
  })
}

test "cards are replaced across the whole file, and then sorted into groups" with scenarios {
  sections = """

    == Region: North ==
    Cards: 8 used, 1 excluded as incomplete, 2 excluded as replaced
    Chance threshold: 0.025, judged by 9,999 reshuffles with seed 1

    Dish    Mean rank  Rank total  Lead over next  Chance
    Salmon       1.00           8               9  0.0183
    Dal          2.13          17               6  0.0768
    Pie          2.88          23

    Clear favorite: Salmon
    Too close to call: Dal, Pie

    == Region: South ==
    Cards: 4 used, 1 excluded as incomplete, 0 excluded as replaced
    Chance threshold: 0.025, judged by 9,999 reshuffles with seed 1

    Dish    Mean rank  Rank total  Lead over next  Chance
    Salmon       1.00           4             4.5  0.1531
    Dal          2.13         8.5               3  0.1812
    Pie          2.88        11.5

    No clear favorite
    Too close to call: Salmon, Dal, Pie

    == Region: West ==
    Cards: 0 used, 0 excluded as incomplete, 1 excluded as replaced
    No complete cards

    """
  expect_report(
    "{resent_columns} --latest Time --by Region",
    resent.utf8_lossy(),
    resent_report + sections,
  )
}

test "a tie for a customer's latest time refuses the file" with scenarios {
  (first, second) = each(("", " "), ("2027-01-04 10:00", "2027-01-04T10:00:00"))
  input = "who,Sent,A,B\nBo,,1,2\nAnn,{first},1,2\nBo,2027-01-04 09:00,1,2\nAnn,{second},2,1\n"
  with_tool(() => {
    expect run_command("--latest Sent", input: input) == refusal(
      1,
      "line 5: \"Ann\" already has a card, on line 3, and neither is later than the other",
    )
  })
}

test "a time that can't be read gives its line, and no output" with scenarios {
  start = "customer,Sent,A,B\nAnn,2027-02-28 10:00,1,2\n"
  with_tool(() => {
    for (options, rows, error) in [
      ("", "Bob,2027-02-29 10:00,2,1\n", "line 3: \"2027-02-29 10:00\""),
      (
        "--ranks",
        "Bob,2027-01-04 10:01,1,2\nAnn,05/01/2027 10:00,2,1\n",
        "line 4: \"05/01/2027 10:00\"",
      ),
    ] {
      ran = run_command("--latest Sent {options}", input: start + rows)
      expect ran.exit_code == 1 and ran.stdout == ""
      expect ran.stderr.starts_with("tasting: {error} isn't a time.")
    }
  })
}

test "the times can't be in the customers' column" with scenarios {
  with_tool(() => {
    expect run_command("--latest Time", input: "Time,A,B\n2027-01-04 10:00,1,2\n")
      == refusal(2, "the column \"Time\" has the customers, unless --customer names another")
  })
}

test "--latest gives what deleting the replaced cards by hand gives" (size: u8, seed: Int)
    with scenarios {
  rows = any_sent(size % 24, seed)
  with_tool(() => {
    for options in ["--ranks", "--threshold 0.3 --shuffles 39"] {
      (ran, expected) = (run_latest(options, rows), run_by_hand(options, rows, rows))

      // Deleting rows changes the lines that an error gives.
      if expected.stderr.contains("already has a card") {
        expect ran.exit_code == 1 and ran.stdout == "" and ran.stderr.contains("neither is later")
      } else {
        expect ran == expected
      }
    }
  })
}

test "with --latest, neither the rows' order nor an incomplete card sways the result" (
  size: u8,
  seed: Int,
) with scenarios {
  rows = any_sent(size % 24, seed)
  var luck = random.new(seed), changed = rows.filter(row => row.is_complete())
  luck.shuffle(edit changed)
  with_tool(() => {
    (before, after) = (run_latest("--shuffles 39", rows), run_latest("--shuffles 39", changed))
    expect before.exit_code == after.exit_code
    expect before.stdout.cut('\n').1 == after.stdout.cut('\n').1
  })
}
