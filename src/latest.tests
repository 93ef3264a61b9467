import ./columns { Choices }

fn marks_in(text: Str, choices: Choices) -> List<Bool> {
  find_replaced(Sheet.open(text, Columns.of_file(text, choices), 100)).marks
}

// The rows have a name, a time and two scores.
fn replaced_in(rows: Str) -> List<Bool> {
  marks_in("who,Sent,A,B\n{rows}", Choices { latest: "Sent", blanks: ["n/a"] })
}

fn problem_in(rows: Str) -> Text {
  _ = replaced_in(rows) catch InvalidLine(invalid) { return invalid.message() }
  "none"
}

const early = "2027-01-04 10:05"
const late = "2027-01-04 10:05:01"

test "the latest card replaces the others, wherever it is" {
  expect replaced_in("Ann,{early},1,2\nBo,,1,2\n Ann , {late} ,2,1\nAnn,,1,1\nann,{early},1,2")
    == [true, false, false, true, false]
}

test "cards with no name never replace each other" {
  expect replaced_in(",{early},1,2\n ,{late},1,2\n,{late},1,2") == [false, false, false]
}

test "an incomplete card neither replaces nor is replaced" {
  scores = each(",1,", ",n/a,2", ",1", "")
  expect replaced_in("Ann,{early},1,2\nAnn,{late}{scores}\nAnn,{scores}") == [false, false, false]
}

test "cards that tie are replaced only by a later one" {
  expect replaced_in("Ann,{early},1,2\nAnn,{early}:00,2,1") == [false, false]
  expect replaced_in("Ann,{early},1,2\nAnn,{early},2,1\nAnn,{late},2,1") == [true, true, false]
}

test "every card's time is checked, and no other row's" {
  expect problem_in("\n{each("Ann,n/a,1,2", "Ann,n/a", ",n/a,,2")}")
    == "line 3: \"n/a\" isn't a time. Leave it blank, or write a date and a time that exist, as in "
      + "2027-01-04 10:05 or 2027-01-04 10:05:30"
  expect replaced_in(",soon,,n/a\nAnn") == [false, false]
}

test "a replaced card's mistakes still refuse the file" {
  expect problem_in("Ann,{early},1,x\nAnn,{late},1,2").starts_with("line 2: \"x\" for B isn't")
  expect problem_in("Ann,{early},1,2,3\nAnn,{late},1,2")
    == "line 2: this card has more cells than the header"
}

test "nothing is looked for if no column has the times" {
  text = "who,A,B\nAnn,1,2\nAnn,x"
  choices = each(Choices {}, Choices { customer: "who" })
  expect marks_in(text, choices).is_empty()
}
