// Writes the report.
import printf
import unicode
import ./counts { Counts }
import ./groups { Group }
import ./ranks { halved_text }
import ./verdict { Standing, Verdict }

type MeanRank = Decimal(2)

pub spec fn counts_text(counts: Counts) -> [u8] {
  decimal_with_commas(counts.used)
    + " used, "
    + decimal_with_commas(counts.incomplete)
    + " excluded as incomplete"
    + if counts.replaced is some(count) {
      ", " + decimal_with_commas(count) + " excluded as replaced"
    } else {
      []
    }
}

pub fn card_counts(counts: Counts) -> Text {
  claim result == counts_text(counts)

  text =
    "{counts.used.with_commas()} used, {counts.incomplete.with_commas()} excluded as incomplete"
  replaced = counts.replaced else return text
  "{text}, {replaced.with_commas()} excluded as replaced"
}

pub fn summary(counts: Counts, decided: Verdict, seed: Int) -> Text {
  claim result.starts_with("Cards: " + counts_text(counts) + "\n")

  threshold = decided.threshold.text().without_trailing_zeros()
  shuffles = decided.spreads.shuffles.with_noun("reshuffle")
  var text = "Cards: {card_counts(counts)}\n"
  text.add("Chance threshold: {threshold}, judged by {shuffles} with seed {seed}\n\n")
  text.add(standings_table(decided, counts.used))
  text.add("\n{favorites_line(decided)}\n")
  for cluster in decided.leads.too_close_to_call() {
    text.add("Too close to call: {dish_names(cluster.map(at => decided.standings[at]))}\n")
  }

  text
}

// A group with no complete card has no verdict.
pub fn group_section(column: Str, group: Group, decided: Verdict?, seed: Int) -> Text {
  title = unicode.trim(column)
    + if group.name.is_empty() { " left blank" } else { ": {group.name}" }
  body = match decided {
    some(judged) => summary(group.counts, judged, seed)
    none => "Cards: {card_counts(group.counts)}\nNo complete cards\n"
  }

  "\n== {printf.replace_control_chars(title)} ==\n{body}"
}

fn standings_table(decided: Verdict, card_count: Size) -> Text {
  var rows: List<List<Text>> = [["Dish", "Mean rank", "Rank total", "Lead over next", "Chance"]]
  for at, standing in decided.standings {
    mean = MeanRank.from_ratio(standing.total, 2 * card_count, :half_up)
      else panic("a verdict needs a card")

    // Left to itself, `format_table` would drop a direction mark that the other lines show.
    name = printf.replace_control_chars(standing.dish)
    var row: List<Text> = [name, mean.text(), halved_text(standing.total)]
    if at + 1 < decided.standings.size {
      row.push(halved_text(decided.gap(at, at + 1)))
      row.push(decided.chance_text(at, at + 1))
    }

    rows.push(row)
  }

  unicode.format_table(rows, [:left, :right, :right, :right, :right])
}

fn favorites_line(decided: Verdict) -> Text {
  names = dish_names(decided.standings[..decided.favorite_count])
  match decided.favorite_count {
    0 => "No clear favorite"
    1 => "Clear favorite: {names}"
    else => "Clear favorites: {names}"
  }
}

// A name that has a comma is quoted, so that it doesn't read as two dishes.
fn dish_names(standings: [Standing]) -> Text {
  names = standings.map(standing => printf.replace_control_chars(standing.dish))
  names.map(name => if name.has(',') { "\"{name}\"" } else { name }).join(", ")
}
