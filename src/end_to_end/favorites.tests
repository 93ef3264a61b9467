// Whole reports, and the favorites that they name.
import server/scenarios { CommandResult, run_command, write_file }
import ../main { expect_report, with_tool }
import ../samples { csv_of }

const sample: [u8] = embed "../../sample.csv"
const many_cards: [u8] = embed "240_cards.csv"

test "the sample's report" with scenarios {
  expected = """
    Cards: 22 used, 2 excluded as incomplete
    Chance threshold: 0.05, judged by 9,999 reshuffles with seed 1

    Dish          Mean rank  Rank total  Lead over next  Chance
    Miso salmon        1.07        23.5            44.5  0.0001
    Pad thai           3.09          68               3  0.9957
    Mushroom pie       3.23          71             4.5  0.9728
    Lentil dal         3.43        75.5            16.5  0.2254
    Kale salad         4.18          92

    Clear favorite: Miso salmon
    Too close to call: Pad thai, Mushroom pie, Lentil dal
    Too close to call: Pad thai, Lentil dal, Kale salad

    """
  with_tool(() => {
    expect run_command("", input: sample.utf8_lossy()) == CommandResult { stdout: expected }
  })
}

test "a tasting that's large enough to be reshuffled by tables keeps its report" with scenarios {
  expected = """
    Cards: 236 used, 4 excluded as incomplete
    Chance threshold: 0.05, judged by 9,999 reshuffles with seed 3

    Dish     Mean rank  Rank total  Lead over next  Chance
    Salmon        2.39       563.5              71  0.1287
    Dal           2.69       634.5            97.5  0.0086
    Noodles       3.10         732            10.5  0.9970
    Pie           3.15       742.5             125  0.0012
    Salad         3.68       867.5

    Clear favorites: Salmon, Dal
    Too close to call: Salmon, Dal
    Too close to call: Noodles, Pie

    """
  with_tool(() => {
    write_file("cards.csv", many_cards)
    expect run_command("--seed 3 cards.csv") == CommandResult { stdout: expected }
  })
}

// Five people agree by luck once in 16 tastings, which is a chance of 0.0625.
test "the chosen threshold decides whether a favorite is named" with scenarios {
  input = "who,A,B\n" + ",1,2\n".repeat(5)
  with_tool(() => {
    expect run_command("", input: input).stdout
      .ends_with("\n\nNo clear favorite\nToo close to call: B, A\n")
    expect run_command("--threshold 0.1", input: input).stdout.ends_with("\n\nClear favorite: B\n")
  })
}

test "two dishes can be favorites together" with scenarios {
  input = "who,\"Mac, cheese\",Pie\u{1b},Soup,Salad\n" + ",9,9,2,2\n".repeat(20)
  with_tool(() => {
    output = run_command("--shuffles 99 --seed 5", input: input).stdout
    expect output.contains("judged by 99 reshuffles with seed 5") and not output.has('\u{1b}')
    expect output.lines().last_items(3) == [
      "Clear favorites: \"Mac, cheese\", Pie\u{fffd}",
      "Too close to call: \"Mac, cheese\", Pie\u{fffd}",
      "Too close to call: Salad, Soup",
    ]
  })
}

test "if everyone agrees, their first dish is the favorite" with scenarios {
  input = csv_of(["Salmon", "Dal", "Pie", "Noodles", "Salad"], List.filled(22, [5, 4, 3, 2, 1]))
  expected = """
    Cards: 22 used, 0 excluded as incomplete
    Chance threshold: 0.05, judged by 9,999 reshuffles with seed 1

    Dish     Mean rank  Rank total  Lead over next  Chance
    Salmon        1.00          22              22  0.0001
    Dal           2.00          44              22  0.0001
    Pie           3.00          66              22  0.0001
    Noodles       4.00          88              22  0.0001
    Salad         5.00         110

    Clear favorite: Salmon

    """
  expect_report("", input, expected)
}

test "a dish that 13 people love and 7 hate isn't a favorite" with scenarios {
  others = List.filled_by(19, at => "Dish {Char(u8(65 + at))}")
  rows = List.filled_by(20, at => [if at < 13 { 9 } else { 1 }] + List.filled(19, 5))
  expected = """
    Cards: 20 used, 0 excluded as incomplete
    Chance threshold: 0.05, judged by 9,999 reshuffles with seed 1

    Dish    Mean rank  Rank total  Lead over next  Chance
    Durian       7.65         153              60  0.9991
    {others[..18].map(dish => "{dish}      10.65         213               0  1.0000").join("\n")}
    Dish S      10.65         213

    No clear favorite
    Too close to call: Durian, {others.join(", ")}

    """
  expect_report("", csv_of(["Durian"] + others, rows), expected)
}

test "a favorite can be just ahead of a dish that's far ahead of the rest" with scenarios {
  rows = List.filled_by(54, at => {
    best: List<Int> = if at < 42 { [10, 9] } else { [9, 10] }
    best + List.filled_by(6, dish => 3 + (at + dish) % 6)
  })

  dishes: List<Text> = ["Salmon", "Dal", "Pie", "Noodles", "Salad", "Soup", "Tacos", "Wrap"]
  expected = """
    Cards: 54 used, 1 excluded as incomplete
    Chance threshold: 0.05, judged by 9,999 reshuffles with seed 1

    Dish     Mean rank  Rank total  Lead over next  Chance
    Salmon        1.22          66              30  0.0014
    Dal           1.78          96             201  0.0001
    Noodles       5.50         297               0  1.0000
    Pie           5.50         297               0  1.0000
    Salad         5.50         297               0  1.0000
    Soup          5.50         297               0  1.0000
    Tacos         5.50         297               0  1.0000
    Wrap          5.50         297

    Clear favorite: Salmon
    Too close to call: Noodles, Pie, Salad, Soup, Tacos, Wrap

    """
  expect_report("", csv_of(dishes, rows) + "late,1,10,,4,5,6,7,8\n", expected)
}

test "a dish that beats the next one isn't a favorite while another is too close" with scenarios {
  rows: List<List<Int>> = List.filled_by(30, at => [8, 7, 6, 5, if at < 17 { 10 } else { 1 }])
  expected = """
    Cards: 30 used, 0 excluded as incomplete
    Chance threshold: 0.05, judged by 9,999 reshuffles with seed 1

    Dish      Mean rank  Rank total  Lead over next  Chance
    Salmon         1.57          47              30  0.0001
    Dal            2.57          77               5  0.9970
    Vindaloo       2.73          82              25  0.4094
    Pie            3.57         107              30  0.0001
    Salad          4.57         137

    No clear favorite
    Too close to call: Salmon, Vindaloo
    Too close to call: Dal, Vindaloo
    Too close to call: Vindaloo, Pie

    """
  expect_report("", csv_of(["Salmon", "Dal", "Pie", "Salad", "Vindaloo"], rows), expected)
}

test "two dishes are judged by their plain gap" with scenarios {
  input = "who,Salmon,Dal\n" + ",5,3\n".repeat(11) + ",2,4\n".repeat(3) + ",3,3\n".repeat(2)
  expected = """
    Cards: 16 used, 0 excluded as incomplete
    Chance threshold: 0.1, judged by 9,999 reshuffles with seed 7

    Dish    Mean rank  Rank total  Lead over next  Chance
    Salmon       1.25          20               8  0.0566
    Dal          1.75          28

    Clear favorite: Salmon

    """
  expect_report("--seed 7 --threshold 0.1", input, expected)
}

test "cards that tie every dish have no scatter, and no clear lead" with scenarios {
  expected = """
    Cards: 2 used, 0 excluded as incomplete
    Chance threshold: 0.05, judged by 9,999 reshuffles with seed 1

    Dish    Mean rank  Rank total  Lead over next  Chance
    Dal          2.00           4               0  1.0000
    Pie          2.00           4               0  1.0000
    Salmon       2.00           4

    No clear favorite
    Too close to call: Dal, Pie, Salmon

    """
  expect_report("", "who,Salmon,Dal,Pie\nc1,3,3,3\nc2,9,9,9\n", expected)
}
