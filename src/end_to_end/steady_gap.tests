// The steady gap, which keeps a lead clear when the cards agree on it but its wins are uneven.
import random
import server/scenarios { run_command }
import ../main { expect_report, with_tool }
import ../samples { csv_of }

// Everyone puts the first dish first. All but one put the second next, and that one puts it last.
fn with_one_dislike(card_count: Int, dish_count: Int) -> List<List<Int>> {
  List.filled_by(card_count, at => {
    [5, if at == card_count - 1 { 1 } else { 4 }] + List.filled(dish_count - 2, 3)
  })
}

test "disliking the runner-up doesn't cost the favorite its place" with scenarios {
  dishes: List<Text> = ["Salmon", "Dal", "Pie", "Noodles", "Salad", "Soup", "Tacos", "Wrap"]
  expected = """
    Cards: 12 used, 0 excluded as incomplete
    Chance threshold: 0.05, judged by 9,999 reshuffles with seed 1

    Dish     Mean rank  Rank total  Lead over next  Chance
    Salmon        1.00          12              18  0.0252
    Dal           2.50          30              35  0.0638
    Noodles       5.42          65               0  1.0000
    Pie           5.42          65               0  1.0000
    Salad         5.42          65               0  1.0000
    Soup          5.42          65               0  1.0000
    Tacos         5.42          65               0  1.0000
    Wrap          5.42          65

    Clear favorite: Salmon
    Too close to call: Dal, Noodles, Pie, Salad, Soup, Tacos, Wrap

    """
  expect_report("", csv_of(dishes, with_one_dislike(12, 8)), expected)
}

test "disliking the runner-up doesn't make it a favorite too" with scenarios {
  others = List.filled_by(18, at => "Dish {Char(u8(65 + at))}")
  expected = """
    Cards: 50 used, 0 excluded as incomplete
    Chance threshold: 0.05, judged by 9,999 reshuffles with seed 1

    Dish    Mean rank  Rank total  Lead over next  Chance
    Salmon       1.00          50              68  0.0001
    Dal          2.36         118             456  0.0001
    {others[..17].map(dish => "{dish}      11.48         574               0  1.0000").join("\n")}
    Dish R      11.48         574

    Clear favorite: Salmon
    Too close to call: {others.join(", ")}

    """
  expect_report("", csv_of(["Salmon", "Dal"] + others, with_one_dislike(50, 20)), expected)
}

test "a steady gap keeps its ties and losses, and leaves out an incomplete card" with scenarios {
  input = """
    customer,Wrap,Tacos,Soup,Salad,Noodles,Pie,Dal,Salmon
    c1,4,5,3,6,6,4,8,9
    c2,3,3,3,6,5,3,8,9
    c3,4,5,5,4,3,5,8,9
    c4,4,3,5,5,4,4,8,9
    c5,5,5,5,3,5,6,8,9
    c6,4,4,4,6,5,3,8,9
    c7,5,3,5,5,4,6,8,9
    c8,6,5,6,6,4,4,8,9
    c9,5,5,3,3,3,6,8,9
    c10,5,6,5,4,4,3,8,9
    c11,6,4,6,5,4,5,8,9
    c12,6,5,4,5,3,3,8,9
    c13,4,5,4,3,5,4,8,9
    c14,5,6,3,3,5,3,8,9
    c15,5,5,3,5,5,5,8,9
    c16,4,6,3,5,4,6,8,9
    c17,5,4,5,6,4,5,8,9
    c18,3,5,3,6,4,5,8,9
    c19,5,5,3,6,4,6,8,9
    c20,4,3,3,3,3,4,1,9
    c21,4,3,6,4,5,3,1,9
    c22,3,5,6,4,6,4,9,8
    c23,4,6,6,6,3,4,9,9
    c24,4,6,6,6,3,4,9,9
    c25,5,5,5,5,9,9,10,8
    c26,,5,5,5,5,5,10,1

    """
  expected = """
    Cards: 25 used, 1 excluded as incomplete
    Chance threshold: 0.05, judged by 9,999 reshuffles with seed 7

    Dish     Mean rank  Rank total  Lead over next  Chance
    Salmon        1.20          30              29  0.0679
    Dal           2.36          59            66.5  0.0029
    Salad         5.02       125.5               7  0.9993
    Tacos         5.30       132.5             1.5  1.0000
    Pie           5.36         134               2  1.0000
    Wrap          5.44         136             2.5  0.9999
    Soup          5.54       138.5               6  0.9998
    Noodles       5.78       144.5

    Clear favorites: Salmon, Dal
    Too close to call: Salmon, Dal
    Too close to call: Salad, Tacos, Pie, Wrap, Soup, Noodles

    """
  expect_report("--seed 7", input, expected)
}

test "a group's steady gaps come from its own remaining cards" with scenarios {
  input = """
    Email,Time,Region,Salmon,Dal,Pie,Noodles,Salad
    n0,2027-01-04 10:00,North,9,8,6,6,4
    n1,2027-01-04 10:00,North,9,8,6,4,6
    n2,2027-01-04 10:00,North,9,8,4,3,3
    n3,2027-01-04 10:00,North,9,8,5,5,4
    n4,2027-01-04 10:00,North,9,8,4,4,6
    n5,2027-01-04 10:00,North,9,8,5,4,5
    n6,2027-01-04 10:00,North,9,8,3,5,3
    n7,2027-01-04 10:00,North,9,8,6,3,6
    n8,2027-01-04 10:00,North,9,8,6,3,6
    n9,2027-01-04 10:00,North,9,8,4,4,5
    n10,2027-01-04 10:00,North,9,8,5,6,5
    n11,2027-01-04 10:00,North,9,1,6,4,5
    n12,2027-01-04 10:00,North,9,1,5,6,6
    n0,2027-01-03 09:00,North,1,9,5,5,5
    s0,2027-01-04 11:00,South,9,8,3,5,4
    s1,2027-01-04 11:00,South,9,8,3,6,4
    s2,2027-01-04 11:00,South,9,8,5,3,4
    s3,2027-01-04 11:00,South,9,8,6,6,6
    s4,2027-01-04 11:00,South,9,8,6,4,3
    s5,2027-01-04 11:00,South,9,8,4,4,3
    s6,2027-01-04 11:00,South,9,8,5,3,6
    s7,2027-01-04 11:00,South,9,1,6,4,3

    """
  expected = """
    Cards: 21 used, 0 excluded as incomplete, 1 excluded as replaced
    Chance threshold: 0.05, judged by 9,999 reshuffles with seed 1

    Dish     Mean rank  Rank total  Lead over next  Chance
    Salmon        1.00          21              30  0.0001
    Dal           2.43          51            26.5  0.0366
    Pie           3.69        77.5             4.5  0.9279
    Salad         3.90          82             1.5  0.9985
    Noodles       3.98        83.5

    Clear favorite: Salmon
    Too close to call: Pie, Salad, Noodles

    == Region: North ==
    Cards: 13 used, 0 excluded as incomplete, 1 excluded as replaced
    Chance threshold: 0.025, judged by 9,999 reshuffles with seed 1

    Dish     Mean rank  Rank total  Lead over next  Chance
    Salmon        1.00          13              19  0.0057
    Dal           2.46          32              16  0.1539
    Pie           3.69          48               1  0.9987
    Salad         3.77          49               4  0.9387
    Noodles       4.08          53

    Clear favorite: Salmon
    Too close to call: Dal, Pie, Salad, Noodles

    == Region: South ==
    Cards: 8 used, 0 excluded as incomplete, 0 excluded as replaced
    Chance threshold: 0.025, judged by 9,999 reshuffles with seed 1

    Dish     Mean rank  Rank total  Lead over next  Chance
    Salmon        1.00           8              11  0.0937
    Dal           2.38          19            10.5  0.4886
    Pie           3.69        29.5               1  0.9991
    Noodles       3.81        30.5             2.5  0.9466
    Salad         4.13          33

    No clear favorite
    Too close to call: Salmon, Dal, Pie, Noodles, Salad

    """
  expect_report("--latest Time --by Region", input, expected)
}

type Menu = Int where 2 <= it <= 40

// The dishes are named d0, d1 and so on, each with a full stop so that no name is part of another.
fn report_on(rows: [List<Int>], seed: Int) -> Text {
  input = csv_of(List.filled_by(rows[0].size, dish => "d{dish}."), rows)
  ran = run_command("--shuffles 319 --seed={seed}", input: input)
  expect ran.exit_code == 0
  ran.stdout
}

// The first dish beats the second on 30 cards, of which `wide_count` may be wide wins, and then
// `tie_count` more cards tie them. Each other dish gets one of `levels` scores.
fn agreed_lead(
  take luck: random.Rng,
  dish_count: Menu,
  levels: Int,
  wide_count: Int = 0,
  tie_count: Int = 0,
) -> List<List<Int>> {
  List.filled_by(30 + tie_count, at => {
    between = 3 * luck.below(levels)
    pair: List<Int> = if at < wide_count {
      [between + 1 + luck.below(3 * levels), between - 1 - luck.below(3 * levels)]
    } else {
      [between + 2, between + if at < 30 { 1 } else { 2 }]
    }

    pair + List.filled_by(dish_count - 2, _ => 3 * luck.below(levels))
  })
}

// A lead is hardest to see when just a few wins are wide, and the other dishes may all tie or
// differ freely.
test "a lead that 30 cards show and none opposes is clear, however narrow or uneven it is" (
  dish_count: Menu,
  seed: Int,
) with scenarios {
  narrow = agreed_lead(random.new(seed), dish_count, levels: 10)

  var luck = random.new(seed)
  (wide_count, levels) = (1 + luck.below(1 + luck.below(30)), 1 + luck.below(4).pow(3))
  tie_count = luck.below(4).pow(2)
  uneven = agreed_lead(luck, dish_count, levels, wide_count, tie_count)
  with_tool(() => {
    for rows in [narrow, uneven] {
      report = report_on(rows, seed)
      expect not report.lines().any(line => line.contains("d0.") and line.contains("d1."))
    }
  })
}

// A coin's lead is as large as the square root of twice its tosses about one time in six.
test "a lead that a coin often gives is never clear, however strongly people feel" (
  dish_count: Menu,
  size: u8,
  seed: Int,
) with scenarios {
  card_count = 10 + Int(size % 30)
  lovers = (card_count + (2 * card_count).isqrt()) / 2
  rows = List.filled_by(card_count, at => {
    [if at < lovers { 9 } else { 1 }] + List.filled(dish_count - 1, 5)
  })

  with_tool(() => {
    expect report_on(rows, seed).contains("\nNo clear favorite\nToo close to call: d0., d1.")
  })
}
