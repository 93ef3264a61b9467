// The reports that --by adds.
import server/scenarios { CommandResult, run_command }
import ../main { expect_report, refusal, with_tool }
import ./generated_exports { any_export, export_towns }
import ./generated_resends { any_sent, run_by_hand, run_latest, sent_towns }

test "each group follows the report on all cards, and is judged by its share" with scenarios {
  input = "customer,Region,Dal,Pie\n"
    + ",South,8,5\n".repeat(14)
    + ",South,5,8\n".repeat(4)
    + "x3,South,,3\n"
    + ",North,8,5\n".repeat(9)
    + ", North ,8,5\n".repeat(3)
    + ", North ,5,8\n"
    + ",,8,5\n"
    + ",,5,8\n".repeat(2)
    + "x1,east,4,\nx2,east,,\n,West,,\n"
  expected = """
    Cards: 34 used, 3 excluded as incomplete
    Chance threshold: 0.05, judged by 9,999 reshuffles with seed 1

    Dish  Mean rank  Rank total  Lead over next  Chance
    Dal        1.21          41              20  0.0007
    Pie        1.79          61

    Clear favorite: Dal

    == Region: North ==
    Cards: 13 used, 0 excluded as incomplete
    Chance threshold: 0.016, judged by 9,999 reshuffles with seed 1

    Dish  Mean rank  Rank total  Lead over next  Chance
    Dal        1.08          14              11  0.0041
    Pie        1.92          25

    Clear favorite: Dal

    == Region: South ==
    Cards: 18 used, 1 excluded as incomplete
    Chance threshold: 0.016, judged by 9,999 reshuffles with seed 1

    Dish  Mean rank  Rank total  Lead over next  Chance
    Dal        1.22          22              10  0.0356
    Pie        1.78          32

    No clear favorite
    Too close to call: Dal, Pie

    == Region: east ==
    Cards: 0 used, 2 excluded as incomplete
    No complete cards

    == Region left blank ==
    Cards: 3 used, 0 excluded as incomplete
    Chance threshold: 0.016, judged by 9,999 reshuffles with seed 1

    Dish  Mean rank  Rank total  Lead over next  Chance
    Pie        1.33           4               1  1.0000
    Dal        1.67           5

    No clear favorite
    Too close to call: Pie, Dal

    """
  expect_report("--by Region", input, expected)
}

test "groups use the chosen dishes, threshold and seed" with scenarios {
  input = """
    customer,Dal,Salmon,Pie,Salad,Diet
    v0,7,n/a,6,4,Vegetarian
    v1,10,n/a,4,3,Vegetarian
    v2,7,n/a,3,3,Vegetarian
    v3,8,n/a,7,4,Vegetarian
    v4,7,n/a,7,6,Vegetarian
    v5,8,n/a,5,3,Vegetarian
    v6,7,n/a,7,5,Vegetarian
    v7,10,n/a,4,6,Vegetarian
    v8,8,n/a,4,6,Vegetarian
    v9,10,n/a,6,3,Vegetarian
    v10,8,n/a,6,6,Vegetarian
    v11,8,n/a,6,4,Vegetarian
    v12,10,n/a,4,3,Vegetarian
    v13,7,n/a,5,5,Vegetarian
    m0,4,9,8,4,Any
    m1,6,9,9,4,Any
    m2,5,9,7,5,Any
    m3,7,9,7,7,Any
    m4,6,9,7,6,Any
    m5,6,9,7,6,Any
    m6,4,9,8,5,Any
    m7,5,9,10,5,Any
    m8,6,9,8,5,Any
    m9,5,9,10,6,Any
    m10,3,9,9,4,Any
    m11,3,9,10,7,Any
    m12,4,9,9,3,Any
    m13,4,9,10,7,Any
    m14,6,9,10,6,Any

    """
  expected = """
    Cards: 29 used, 0 excluded as incomplete
    Chance threshold: 0.1, judged by 9,999 reshuffles with seed 7

    Dish   Mean rank  Rank total  Lead over next  Chance
    Pie         1.60        46.5             6.5  0.6659
    Dal         1.83          53            21.5  0.0055
    Salad       2.57        74.5

    No clear favorite
    Too close to call: Pie, Dal

    == Diet: Any ==
    Cards: 15 used, 0 excluded as incomplete
    Chance threshold: 0.05, judged by 9,999 reshuffles with seed 7

    Dish   Mean rank  Rank total  Lead over next  Chance
    Pie         1.07          16              20  0.0007
    Salad       2.40          36               2  0.7441
    Dal         2.53          38

    Clear favorite: Pie
    Too close to call: Salad, Dal

    == Diet: Vegetarian ==
    Cards: 14 used, 0 excluded as incomplete
    Chance threshold: 0.05, judged by 9,999 reshuffles with seed 7

    Dish   Mean rank  Rank total  Lead over next  Chance
    Dal         1.07          15            15.5  0.0021
    Pie         2.18        30.5               8  0.0790
    Salad       2.75        38.5

    Clear favorite: Dal
    Too close to call: Pie, Salad

    """
  expect_report(
    "--by Diet --dish Dal --dish Pie --dish Salad --threshold 0.1 --seed 7",
    input,
    expected,
  )
}

test "a group with only incomplete and replaced cards takes no share" with scenarios {
  input = "customer,Sent,Town,Dal,Pie\nc0,2027-01-04 10:00,Ely,3,5\n"
    + List.filled_by(11, at => "c{at + 1},2027-01-04 10:00,Ely,8,5\n").join("")
    + "c1,2027-01-05 10:00,Rye,,9\nc0,2027-01-05 10:00,Ely,9,5\n"
    + "c2,2027-01-03 10:00,Rye,1,9\nc3,2027-01-03 10:00,Ely,1,\n"
  expected = """
    Cards: 12 used, 2 excluded as incomplete, 2 excluded as replaced
    Chance threshold: 0.05, judged by 9,999 reshuffles with seed 1

    Dish  Mean rank  Rank total  Lead over next  Chance
    Dal        1.00          12              12  0.0004
    Pie        2.00          24

    Clear favorite: Dal

    == Town: Ely ==
    Cards: 12 used, 1 excluded as incomplete, 1 excluded as replaced
    Chance threshold: 0.05, judged by 9,999 reshuffles with seed 1

    Dish  Mean rank  Rank total  Lead over next  Chance
    Dal        1.00          12              12  0.0004
    Pie        2.00          24

    Clear favorite: Dal

    == Town: Rye ==
    Cards: 0 used, 1 excluded as incomplete, 1 excluded as replaced
    No complete cards

    """
  expect_report("--latest Sent --by Town", input, expected)
}

test "too few reshuffles for the groups' share are refused, with the number that it needs"
    with scenarios {
  input = "customer,Region,Dal,Pie\nAnn,North,1,2\nBen,South,2,1\nCy,East,3,3\nDi,West,3,\n"
  with_tool(() => {
    for shuffles in [1, 18, 61] {
      expect run_command("--by Region --shuffles {shuffles}", input: input)
        == refusal(2, "the groups' share of this threshold needs --shuffles 62 or more")
    }

    expect run_command("--by Region --shuffles 62", input: input).exit_code == 0
    expect run_command("--by Region --threshold 0.000000001", input: input)
      == refusal(2, "the groups' share of this threshold needs --shuffles 3030303030 or more")
  })
}

test "what --by can't report on is refused" with scenarios {
  repeated = "Notes,Email,Region,Dal,Pie\n\"late\nand cold\",b@example.org,North,1,2\n"
    + ",a@example.org,North,3,2\n,a@example.org,South,1,5\n"
  towns = List.filled_by(101, at => "c{at},t{at},1,2\n")
  with_tool(() => {
    expect run_command("--customer Email --by Region --dish Dal --dish Pie", input: repeated)
      == refusal(1, "line 5: \"a@example.org\" already has a card, on line 4")
    expect run_command("--by Town", input: "customer,Town,Dal,Pie\n" + towns.join(""))
      == refusal(1, "line 102: there are more than 100 groups")
    expect run_command("--by Town", input: "customer,Town,Dal,Pie\nAnn,Ely,1\n")
      == refusal(1, "there are no complete cards: 0 used, 1 excluded as incomplete")
    expect run_command("--by Soup --ranks few.csv")
      == refusal(2, "--ranks can't be used with --by (see --help)")
  })
}

// Builds what `--by Town --threshold 0.5` should give, from the report on all cards. `towns` are
// those that have a card, and `run_alone` reports on one town's cards at the given threshold.
fn with_sections(
  take whole: CommandResult,
  towns: [Text],
  judged_count: Int,
  run_alone: fn(Str, Str) -> CommandResult,
) -> CommandResult {
  if whole.exit_code != 0 { return whole }

  share = ["0.5", "0.25", "0.16", "0.12"][judged_count - 1]
  for town in towns {
    alone = run_alone(town, share)
    title: Text = if town == "" { "Town left blank" } else { "Town: {town}" }
    whole.stdout.add("\n== {title} ==\n")
    whole.stdout.add(match alone.stderr.strip_prefix("tasting: there are no complete cards") {
      some(counts) => "Cards{counts}No complete cards\n"
      none => alone.stdout
    })
  }

  whole
}

test "a report by group is the whole report, and then what each group's cards give alone" (
  size: u8,
  seed: Int,
) with scenarios {
  made = any_export(size % 30, seed)
  towns = export_towns.filter(town => not made.lines_in(town).is_empty())
  judged_count = towns.count(town => made.lines_in(town).any(line => is_complete(line)))
  with_tool(() => {
    whole = run_command("--threshold 0.5 {made.options}", input: made.text)
    expected = with_sections(whole, towns, judged_count, (town, share) => {
      lines = made.lines_in(town)
      alone = run_command("--threshold {share} --shuffles 39", input: made.header + lines.join(""))
      counts = "0 used, {lines.size} excluded as incomplete"
      expect alone.exit_code == 0 or alone == refusal(1, "there are no complete cards: {counts}")
      alone
    })

    expect run_command("--by Town --threshold 0.5 {made.options}", input: made.text) == expected
  })
}

fn is_complete(line: Str) -> Bool { not line.contains(",,") and not line.contains(",\n") }

test "with --latest, a group's report is what its remaining cards give alone" (size: u8, seed: Int)
    with scenarios {
  rows = any_sent(size % 24, seed).filter(row => row.name != "" or row.scores != ["", "", ""])
  used = rows.filter(row => row.is_complete() and not row.is_replaced(rows))
  towns = sent_towns.filter(town => rows.any(row => row.town == town))
  judged_count = towns.count(town => used.any(row => row.town == town))
  with_tool(() => {
    whole = run_latest("--threshold 0.5 --shuffles 39", rows)
    expected = with_sections(whole, towns, judged_count, (town, share) => {
      run_by_hand("--threshold {share} --shuffles 39", rows.filter(row => row.town == town), rows)
    })

    expect run_latest("--by Town --threshold 0.5 --shuffles 39", rows) == expected
  })
}
