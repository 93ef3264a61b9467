// Helpers that run the real main on a simulated machine. The tests that use them are in
// end_to_end/, which has a file for each subject.
import random
import server/scenarios { CommandResult, run_command }
import ./end_to_end/generated_exports { any_export }
import ./end_to_end/generated_resends { any_sent, run_by_hand, run_latest, sent_towns }

pub const few_cards = "who,Soup,Pie,Salad\nAnn,9,10,8\nBo,2,2,1\nCy,5,,7\n"
const resent: [u8] = embed "../resent.csv"

pub fn with_tool(scene: fn()) {
  scenarios.run(main, autostart: false, files: [("few.csv", few_cards)], scene)
}

pub fn refusal(exit_code: u8, message: Str) -> CommandResult {
  CommandResult { exit_code, stderr: "tasting: {message}\n" }
}

pub fn expect_report(options: Str, input: Str, expected: Str) {
  with_tool(() => {
    expect run_command(options, input: input) == CommandResult { stdout: expected }
  })
}

test "each group follows the report on all cards, and is judged by its share" with scenarios {
  input = "customer,Region,Dal,Pie\n"
    + ",South,8,5\n".repeat(14)
    + ",South,5,8\n".repeat(4)
    + "x3,South,,3\n"
    + ",North,8,5\n".repeat(9)
    + ", North ,8,5\n".repeat(3)
    + ", North ,5,8\n"
    + ",,8,5\n"
    + ",,5,8\n".repeat(2)
    + "x1,east,4,\nx2,east,,\n,West,,\n"
  expected = """
    Cards: 34 used, 3 excluded as incomplete
    Chance threshold: 0.05, judged by 9,999 reshuffles with seed 1

    Dish  Mean rank  Rank total  Lead over next  Chance
    Dal        1.21          41              20  0.0007
    Pie        1.79          61

    Clear favorite: Dal

    == Region: North ==
    Cards: 13 used, 0 excluded as incomplete
    Chance threshold: 0.016, judged by 9,999 reshuffles with seed 1

    Dish  Mean rank  Rank total  Lead over next  Chance
    Dal        1.08          14              11  0.0041
    Pie        1.92          25

    Clear favorite: Dal

    == Region: South ==
    Cards: 18 used, 1 excluded as incomplete
    Chance threshold: 0.016, judged by 9,999 reshuffles with seed 1

    Dish  Mean rank  Rank total  Lead over next  Chance
    Dal        1.22          22              10  0.0356
    Pie        1.78          32

    No clear favorite
    Too close to call: Dal, Pie

    == Region: east ==
    Cards: 0 used, 2 excluded as incomplete
    No complete cards

    == Region left blank ==
    Cards: 3 used, 0 excluded as incomplete
    Chance threshold: 0.016, judged by 9,999 reshuffles with seed 1

    Dish  Mean rank  Rank total  Lead over next  Chance
    Pie        1.33           4               1  1.0000
    Dal        1.67           5

    No clear favorite
    Too close to call: Pie, Dal

    """
  expect_report("--by Region", input, expected)
}

test "groups use the chosen dishes, threshold and seed" with scenarios {
  input = """
    customer,Dal,Salmon,Pie,Salad,Diet
    v0,7,n/a,6,4,Vegetarian
    v1,10,n/a,4,3,Vegetarian
    v2,7,n/a,3,3,Vegetarian
    v3,8,n/a,7,4,Vegetarian
    v4,7,n/a,7,6,Vegetarian
    v5,8,n/a,5,3,Vegetarian
    v6,7,n/a,7,5,Vegetarian
    v7,10,n/a,4,6,Vegetarian
    v8,8,n/a,4,6,Vegetarian
    v9,10,n/a,6,3,Vegetarian
    v10,8,n/a,6,6,Vegetarian
    v11,8,n/a,6,4,Vegetarian
    v12,10,n/a,4,3,Vegetarian
    v13,7,n/a,5,5,Vegetarian
    m0,4,9,8,4,Any
    m1,6,9,9,4,Any
    m2,5,9,7,5,Any
    m3,7,9,7,7,Any
    m4,6,9,7,6,Any
    m5,6,9,7,6,Any
    m6,4,9,8,5,Any
    m7,5,9,10,5,Any
    m8,6,9,8,5,Any
    m9,5,9,10,6,Any
    m10,3,9,9,4,Any
    m11,3,9,10,7,Any
    m12,4,9,9,3,Any
    m13,4,9,10,7,Any
    m14,6,9,10,6,Any

    """
  expected = """
    Cards: 29 used, 0 excluded as incomplete
    Chance threshold: 0.1, judged by 9,999 reshuffles with seed 7

    Dish   Mean rank  Rank total  Lead over next  Chance
    Pie         1.60        46.5             6.5  0.6659
    Dal         1.83          53            21.5  0.0055
    Salad       2.57        74.5

    No clear favorite
    Too close to call: Pie, Dal

    == Diet: Any ==
    Cards: 15 used, 0 excluded as incomplete
    Chance threshold: 0.05, judged by 9,999 reshuffles with seed 7

    Dish   Mean rank  Rank total  Lead over next  Chance
    Pie         1.07          16              20  0.0007
    Salad       2.40          36               2  0.7441
    Dal         2.53          38

    Clear favorite: Pie
    Too close to call: Salad, Dal

    == Diet: Vegetarian ==
    Cards: 14 used, 0 excluded as incomplete
    Chance threshold: 0.05, judged by 9,999 reshuffles with seed 7

    Dish   Mean rank  Rank total  Lead over next  Chance
    Dal         1.07          15            15.5  0.0021
    Pie         2.18        30.5               8  0.0790
    Salad       2.75        38.5

    Clear favorite: Dal
    Too close to call: Pie, Salad

    """
  expect_report(
    "--by Diet --dish Dal --dish Pie --dish Salad --threshold 0.1 --seed 7",
    input,
    expected,
  )
}

test "too few reshuffles for the groups' share are refused, with the number that it needs"
    with scenarios {
  input = "customer,Region,Dal,Pie\nAnn,North,1,2\nBen,South,2,1\nCy,East,3,3\nDi,West,3,\n"
  with_tool(() => {
    for shuffles in [1, 18, 61] {
      expect run_command("--by Region --shuffles {shuffles}", input: input)
        == refusal(2, "the groups' share of this threshold needs --shuffles 62 or more")
    }

    expect run_command("--by Region --shuffles 62", input: input).exit_code == 0
    expect run_command("--by Region --threshold 0.000000001", input: input)
      == refusal(2, "the groups' share of this threshold needs --shuffles 3030303030 or more")
  })
}

test "what --by can't report on is refused" with scenarios {
  repeated = "Notes,Email,Region,Dal,Pie\n\"late\nand cold\",b@example.org,North,1,2\n"
    + ",a@example.org,North,3,2\n,a@example.org,South,1,5\n"
  towns = List.filled_by(101, at => "c{at},t{at},1,2\n")
  with_tool(() => {
    expect run_command("--customer Email --by Region --dish Dal --dish Pie", input: repeated)
      == refusal(1, "line 5: \"a@example.org\" already has a card, on line 4")
    expect run_command("--by Town", input: "customer,Town,Dal,Pie\n" + towns.join(""))
      == refusal(1, "line 102: there are more than 100 groups")
    expect run_command("--by Town", input: "customer,Town,Dal,Pie\nAnn,Ely,1\n")
      == refusal(1, "there are no complete cards: 0 used, 1 excluded as incomplete")
    expect run_command("--by Soup --ranks few.csv")
      == refusal(2, "--ranks can't be used with --by (see --help)")
  })
}

test "a report by group is the whole report, and then what each group's cards give alone" (
  size: u8,
  seed: Int,
) with scenarios {
  made = any_export(size % 30, seed)
  towns: List<Text> = ["Ely", "Rye", "ely", ""]
  members =
    towns.map(name => made.by_hand.filter(((town, _)) => town == name).map(((_, line)) => line))
  judged =
    members.count(lines => lines.any(line => not line.contains(",,") and not line.contains(",\n")))
  with_tool(() => {
    var expected = run_command("--threshold 0.5 {made.options}", input: made.text)
    for at, lines in members {
      if lines.is_empty() or expected.exit_code != 0 { continue }
      share = ["0.5", "0.25", "0.16", "0.12"][judged - 1]
      alone = run_command("--threshold {share} --shuffles 39", input: made.header + lines.join(""))
      expected.stdout.add(
        if at == 3 { "\n== Town left blank ==\n" } else { "\n== Town: {towns[at]} ==\n" }
      )
      expected.stdout.add(
        if alone.exit_code == 0 {
          alone.stdout
        } else {
          "Cards: 0 used, {lines.size} excluded as incomplete\nNo complete cards\n"
        }
      )
    }

    expect run_command("--by Town --threshold 0.5 {made.options}", input: made.text) == expected
  })
}

const resent_columns = "--customer Email --dish Dal --dish Salmon --dish Pie --blank n/a"
const resent_report = """
  Cards: 12 used, 2 excluded as incomplete, 3 excluded as replaced
  Chance threshold: 0.05, judged by 9,999 reshuffles with seed 1

  Dish    Mean rank  Rank total  Lead over next  Chance
  Salmon       1.00          12            13.5  0.0014
  Dal          2.13        25.5               9  0.0162
  Pie          2.88        34.5

  Clear favorite: Salmon

  """

test "with --latest, a customer's latest card replaces their others" with scenarios {
  expect_report("{resent_columns} --latest Time", resent.utf8_lossy(), resent_report)
}

test "without --latest, a second card still refuses the file" with scenarios {
  with_tool(() => {
    expect run_command(resent_columns, input: resent.utf8_lossy())
      == refusal(1, "line 7: \"eve@example.org\" already has a card, on line 6")
  })
}

test "--ranks lists the cards that stand, in the file's order" with scenarios {
  input = """
    customer,A,B,C,Sent
    Ann,1,2,3,2027-01-04T09:00
    Bob,3,2,1,2027-01-04 10:05:01
    ,1,1,2,2027-01-04 10:00
    Ann,3,1,2,2027-01-04 10:00
    Cat,2,3,1,2026-12-31 23:59:59
    Bob,1,2,3,2027-01-04 10:05
    ,2,1,1,2027-01-04 11:00
    ann,5,5,5,2024-02-29 00:00
     Ann ,2,2,9, 2027-01-04T09:59:59 
    Cat,1,2,3,
    Dev,1,3,2,
    ,,,,not a card

    """
  with_tool(() => {
    expect run_command("--latest Sent --ranks", input: input) == CommandResult {
      stdout: "customer,A,B,C\nBob,1,2,3\n,2.5,2.5,1\nAnn,1,3,2\nCat,2,1,3\n,1,2.5,2.5\nann,2,2,2\nDev,3,1,2\n",
      stderr: "Cards: 7 used, 0 excluded as incomplete, 4 excluded as replaced\n",
    }
  })
}

test "the replaced cards are counted even if there are none" with scenarios {
  cards = List.filled_by(8, at => "c{at},2027-01-04 10:00,{3 + at % 3},{7 - at % 2}\n")
  expected = """
    Cards: 8 used, 0 excluded as incomplete, 0 excluded as replaced
    Chance threshold: 0.05, judged by 9,999 reshuffles with seed 1

    Dish  Mean rank  Rank total  Lead over next  Chance
    B          1.00           8               8  0.0094
    A          2.00          16

    Clear favorite: B

    """
  expect_report("--latest Sent", "customer,Sent,A,B\n" + cards.join(""), expected)
}

test "a time that can't be read gives its line, and no output" with scenarios {
  start = "customer,Sent,A,B\nAnn,2027-02-28 10:00,1,2\n"
  with_tool(() => {
    for (options, rows, error) in [
      ("", "Bob,2027-02-29 10:00,2,1\n", "line 3: \"2027-02-29 10:00\""),
      (
        "--ranks",
        "Bob,2027-01-04 10:01,1,2\nAnn,05/01/2027 10:00,2,1\n",
        "line 4: \"05/01/2027 10:00\"",
      ),
    ] {
      ran = run_command("--latest Sent {options}", input: start + rows)
      expect ran.exit_code == 1 and ran.stdout == ""
      expect ran.stderr.starts_with("tasting: {error} isn't a time.")
    }
  })
}

test "the times can't be in the customers' column" with scenarios {
  with_tool(() => {
    expect run_command("--latest Time", input: "Time,A,B\n2027-01-04 10:00,1,2\n")
      == refusal(2, "the column \"Time\" has the customers, unless --customer names another")
  })
}

test "a later card that's incomplete leaves the complete one standing" with scenarios {
  input = "who,Sent,A,B\nAnn,2027-01-04 10:00,1,2\nAnn,2027-01-05 10:00,9,\n"
  with_tool(() => {
    expect run_command("--latest Sent --ranks", input: input) == CommandResult {
      stdout: "customer,A,B\nAnn,2,1\n",
      stderr: "Cards: 1 used, 1 excluded as incomplete, 0 excluded as replaced\n",
    }
  })
}

test "a tie for a customer's latest time refuses the file" with scenarios {
  (first, second) = each(("", " "), ("2027-01-04 10:00", "2027-01-04T10:00:00"))
  input = "who,Sent,A,B\nBo,,1,2\nAnn,{first},1,2\nBo,2027-01-04 09:00,1,2\nAnn,{second},2,1\n"
  with_tool(() => {
    expect run_command("--latest Sent", input: input) == refusal(
      1,
      "line 5: \"Ann\" already has a card, on line 3, and neither is later than the other",
    )
  })
}

test "cards are replaced across the whole file, and then sorted into groups" with scenarios {
  sections = """

    == Region: North ==
    Cards: 8 used, 1 excluded as incomplete, 2 excluded as replaced
    Chance threshold: 0.025, judged by 9,999 reshuffles with seed 1

    Dish    Mean rank  Rank total  Lead over next  Chance
    Salmon       1.00           8               9  0.0183
    Dal          2.13          17               6  0.0768
    Pie          2.88          23

    Clear favorite: Salmon
    Too close to call: Dal, Pie

    == Region: South ==
    Cards: 4 used, 1 excluded as incomplete, 0 excluded as replaced
    Chance threshold: 0.025, judged by 9,999 reshuffles with seed 1

    Dish    Mean rank  Rank total  Lead over next  Chance
    Salmon       1.00           4             4.5  0.1531
    Dal          2.13         8.5               3  0.1812
    Pie          2.88        11.5

    No clear favorite
    Too close to call: Salmon, Dal, Pie

    == Region: West ==
    Cards: 0 used, 0 excluded as incomplete, 1 excluded as replaced
    No complete cards

    """
  expect_report(
    "{resent_columns} --latest Time --by Region",
    resent.utf8_lossy(),
    resent_report + sections,
  )
}

test "--latest gives what deleting the replaced cards by hand gives" (size: u8, seed: Int)
    with scenarios {
  rows = any_sent(size % 24, seed)
  with_tool(() => {
    for options in ["--ranks", "--threshold 0.3 --shuffles 39"] {
      (ran, expected) = (run_latest(options, rows), run_by_hand(options, rows, rows))

      // Deleting rows changes the lines that an error gives.
      if expected.stderr.contains("already has a card") {
        expect ran.exit_code == 1 and ran.stdout == "" and ran.stderr.contains("neither is later")
      } else {
        expect ran == expected
      }
    }
  })
}

test "with --latest, a group's report is what its remaining cards give alone" (size: u8, seed: Int)
    with scenarios {
  rows = any_sent(size % 24, seed).filter(row => row.name != "" or row.scores != ["", "", ""])
  members = sent_towns.map(town => rows.filter(row => row.town == town))
  judged = members.count(cards => cards.any(row => row.is_complete() and not row.is_replaced(rows)))
  with_tool(() => {
    var expected = run_latest("--threshold 0.5 --shuffles 39", rows)
    for at, cards in members {
      if cards.is_empty() or expected.exit_code != 0 { continue }
      share = ["0.5", "0.25", "0.16"][judged - 1]
      alone = run_by_hand("--threshold {share} --shuffles 39", cards, rows)
      title: Text = if sent_towns[at] == "" { "Town left blank" } else { "Town: {sent_towns[at]}" }
      expected.stdout.add("\n== {title} ==\n")
      expected.stdout.add(match alone.stderr.strip_prefix("tasting: there are no complete cards") {
        some(counts) => "Cards{counts}No complete cards\n"
        none => alone.stdout
      })
    }

    expect run_latest("--by Town --threshold 0.5 --shuffles 39", rows) == expected
  })
}

test "with --latest, neither the rows' order nor an incomplete card sways the result" (
  size: u8,
  seed: Int,
) with scenarios {
  rows = any_sent(size % 24, seed)
  var luck = random.new(seed), changed = rows.filter(row => row.is_complete())
  luck.shuffle(edit changed)
  with_tool(() => {
    (before, after) = (run_latest("--shuffles 39", rows), run_latest("--shuffles 39", changed))
    expect before.exit_code == after.exit_code
    expect before.stdout.cut('\n').1 == after.stdout.cut('\n').1
  })
}

test "a group with only incomplete and replaced cards takes no share" with scenarios {
  input = "customer,Sent,Town,Dal,Pie\nc0,2027-01-04 10:00,Ely,3,5\n"
    + List.filled_by(11, at => "c{at + 1},2027-01-04 10:00,Ely,8,5\n").join("")
    + "c1,2027-01-05 10:00,Rye,,9\nc0,2027-01-05 10:00,Ely,9,5\n"
    + "c2,2027-01-03 10:00,Rye,1,9\nc3,2027-01-03 10:00,Ely,1,\n"
  expected = """
    Cards: 12 used, 2 excluded as incomplete, 2 excluded as replaced
    Chance threshold: 0.05, judged by 9,999 reshuffles with seed 1

    Dish  Mean rank  Rank total  Lead over next  Chance
    Dal        1.00          12              12  0.0004
    Pie        2.00          24

    Clear favorite: Dal

    == Town: Ely ==
    Cards: 12 used, 1 excluded as incomplete, 1 excluded as replaced
    Chance threshold: 0.05, judged by 9,999 reshuffles with seed 1

    Dish  Mean rank  Rank total  Lead over next  Chance
    Dal        1.00          12              12  0.0004
    Pie        2.00          24

    Clear favorite: Dal

    == Town: Rye ==
    Cards: 0 used, 1 excluded as incomplete, 1 excluded as replaced
    No complete cards

    """
  expect_report("--latest Sent --by Town", input, expected)
}
