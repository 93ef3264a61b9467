// Reports on generated cards, compared with each other and with a plain version.
import random
import server/scenarios { run_command }
import ../chance { Spreads }
import ../ledger { Ledger }
import ../main { with_tool }
import ../ranks
import ../samples { csv_of }
import ../shuffle { Deck }

// Returns the report below its count of cards.
fn findings(input: Str) -> Text {
  ran = run_command("--shuffles 64 --threshold 0.3", input: input)
  expect ran.exit_code == 0
  ran.stdout.lines()[1..].join("\n")
}

test "generosity, incomplete cards and sorting don't change the findings" (
  drawn: List<([u8; 3], i32)>,
) with scenarios {
  people = drawn.first_items(12) + [([1, 2, 2], 5)]
  rows = people.map(((card, _)) => card.map(score => Int(score % 4)))
  raised = people.map(((card, raise)) => card.map(score => Int(score % 4) + raise))
  with_tool(() => {
    expected = findings(csv_of(["A", "B", "C"], rows))
    expect findings(csv_of(["A", "B", "C"], raised)) == expected
    expect findings(csv_of(["A", "B", "C"], rows) + "Ann,9,,1\nBo,9,1\n") == expected
    expect findings(csv_of(["C", "B", "A"], rows.reversed().map(row => row.reversed()))) == expected
  })
}

// The proofs stop at the verdict, so this checks that the printed report agrees with itself.
test "the printed chances, favorites and clusters tell the same story" (
  drawn: List<[u8; 4]>,
  seed: Int,
) with scenarios {
  rows = (drawn.first_items(12) + [[0, 1, 2, 3]]).map(card => {
    List.filled_by(4, dish => card[dish] % 3 + dish)
  })

  with_tool(() => {
    input = csv_of(["A", "B", "C", "D"], rows)
    ran = run_command("--shuffles 79 --threshold 0.25 --seed={seed}", input: input)
    lines = ran.stdout.lines()
    table = lines[4..8].map(line => line.words().list())
    clusters = lines.filter_map(line => line.strip_prefix("Too close to call: "))
    dishes = table.map(row => row[0])
    var favorites = "No clear favorite"
    for at in reverse 0..3 {
      (dish, next) = (dishes[at], dishes[at + 1])
      looks_clear = (table[at][4].to_float() else panic("a chance is a number")) <= 0.25
      expect clusters.any(cluster => cluster.contains(dish) and cluster.contains(next))
        != looks_clear

      is_clear_of_the_rest = not clusters.any(cluster => {
        dishes[..at + 1].any(ahead => cluster.contains(ahead))
          and dishes[at + 1..].any(behind => cluster.contains(behind))
      })

      if is_clear_of_the_rest and at == 1 { favorites = "Clear favorites: {dishes[0]}, {dish}" }
      if is_clear_of_the_rest and at == 0 { favorites = "Clear favorite: {dish}" }
    }

    expect lines[9] == favorites
  })
}

// The plain version follows the words of NOTES.md. It shares only the ranks and the reshuffles with
// the program. Returns a pair's chance, as it's printed.
fn plain_chance(cards: [List<Int>], a: Int, b: Int, spreads: Spreads) -> Text {
  var scatters = List<Int>()
  for later in 0..cards[0].size {
    for earlier in 0..later { scatters.push(plain_scatter(cards, earlier, later)) }
  }

  total = cards.sum(card => card[b] - card[a])
  leads = cards.map(card => total.sign() * (card[b] - card[a]))
  steady = leads.map(lead => min(lead, 2))
  var spread = 0
  for (gap, scatter) in [
    (leads.sum(), plain_scatter(cards, a, b)),
    (max(steady.sum() - 2, 0), steady.sum(lead => lead.pow(2))),
  ] {
    while spread.pow(2) * scatter * scatters.size < gap.pow(2) * scatters.sum() { spread += 1 }
  }

  spreads.chance_text(spread, 0.25)
}

fn plain_scatter(cards: [List<Int>], a: Int, b: Int) -> Int {
  cards.sum(card => (card[a] - card[b]).pow(2))
}

// Returns the report's lines below the table. `chances` has every pair's, in table order.
fn plain_verdict(names: [Text], chances: [List<Text>]) -> Text {
  close = chances.map(row => row.map(chance => chance > "0.2500"))
  var lines: List<Text> = ["No clear favorite"]
  for count in reverse 1..names.size / 2 + 1 {
    if not close[..count].any(row => row[count..].has(true)) {
      lines[0] = "Clear favorite{if count > 1 { "s" } else { "" }}: {names[..count].join(", ")}"
    }
  }

  var clusters = List<List<Int>>()
  for a in 0..names.size {
    for b in a + 1..names.size {
      if not close[a][b] or clusters.any(cluster => cluster.has(a) and cluster.has(b)) { continue }
      var cluster: List<Int> = [a, b]
      for other in 0..names.size {
        if not cluster.has(other) and cluster.all(dish => close[dish][other]) {
          cluster.push(other)
        }
      }

      lines.push("Too close to call: {cluster.sorted().map(dish => names[dish]).join(", ")}")
      clusters.push(cluster)
    }
  }

  lines.join("\n")
}

type SmallMenu = Int where 2 <= it <= 7

test "the report has the plain version's chances, favorites and clusters" (
  dish_count: SmallMenu,
  size: u8,
  seed: Int,
) with scenarios {
  // Each dish has its own lowest score, and some dishes' scores swing far more than others'.
  var luck = random.new(seed)
  tastes = List.filled_by(dish_count, _ => (luck.below(6), 1 + luck.below(4).pow(2)))
  rows = List.filled_by(1 + size % 40, _ => tastes.map(((low, swing)) => low + luck.below(swing)))
  names = List.filled_by(dish_count, dish => "d{dish}")

  doubled_ranks = ranks.rank_cards(rows.flat_map(row => row), dish_count)
  spreads = Spreads.measure(Deck(Ledger.of(doubled_ranks, dish_count)), 79, seed)
  cards = doubled_ranks.chunks(dish_count).map(card => card.map(rank => Int(rank)))
  order = List.filled_by(dish_count, dish => dish).sorted_by(dish => cards.sum(card => card[dish]))
  chances = order.map(a => order.map(b => plain_chance(cards, a, b, spreads)))

  with_tool(() => {
    input = csv_of(names, rows) + "Ann,9\n"
    lines = run_command("--shuffles 79 --threshold 0.25 --seed={seed}", input: input).stdout.lines()
    for at in 0..dish_count - 1 { expect lines[4 + at].ends_with(chances[at][at + 1]) }
    expect lines[5 + dish_count..].join("\n")
      == plain_verdict(order.map(dish => names[dish]), chances)
  })
}
