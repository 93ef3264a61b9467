// Generates a survey's export, for the tests of several subjects.
import random

// A survey's export, and what a person would make of it by hand. Each line of `by_hand` has its
// row's town beside it, or none if the row isn't a card.
pub data Export { text: Text, options: Text, header: Text, by_hand: List<(Text?, Text)> }

// These are in the report's order.
pub const export_towns: List<Text> = ["Ely", "Rye", "ely", ""]

const ignored_cells: List<Text> = ["", "7", "n/a", "A", "\"good, hot\"", "\"late\n1,2,3\""]
const dish_cells: List<Text> = ["1", "2", "3", "1", "2", "3", "2.5", " 4 ", "", "n/a", " skip "]

pub fn any_export(row_count: Int, seed: Int) -> Export {
  var luck = random.new(seed), headings: List<Text> = ["who", "Town", "A", "B", "C", "x", "x", ""]
  luck.shuffle(edit headings)
  dishes = headings.filter(heading => heading is "A" | "B" | "C")
  var text = "{headings.join(",")}\n", by_hand = List<(Text?, Text)>()
  for number in 0..row_count {
    size = if luck.below(6) == 0 { 1 + luck.below(headings.size) } else { headings.size }
    cells = headings[..size].map(heading => {
      pool: List<Text> = match heading {
        "who" => ["c{number}", "c{number}", "", "c{luck.below(200)}", "n/a", " skip "]
        "Town" => ["Ely", " Ely ", "Rye", "ely", ""]
        "A" | "B" | "C" => dish_cells
        else => ignored_cells
      }

      copy pool[luck.below(pool.size)]
    })

    text.add("{cells.join(",")}\n")
    row = Map.of_pairs(List.filled_by(size, at => (copy headings[at], copy cells[at].trim())))
    kept = (["who"] + dishes).map(heading => copy (row.get(heading) else ""))
    line = "{kept.join(",").replace("n/a", "").replace("skip", "")}\n"
    by_hand.push((if line == ",,,\n" { none } else { row.get("Town") else "" }, line))
  }

  options = "--customer who --dish C --dish A --dish B --blank n/a --blank skip --shuffles 39"
  Export { text, options, header: "who,{dishes.join(",")}\n", by_hand }
}

// With no line breaks in its comments, an export's errors give the same lines as the cleaned
// file's.
pub fn Export.flat_text(self) -> Text { @text.replace("late\n", "late") }

// Returns the cleaned lines of one town's cards.
pub fn Export.lines_in(self, name: Str) -> List<Text> {
  @by_hand.filter(((town, _)) => town == name).map(((_, line)) => line)
}
