const header: List<Text> = ["Time", " Email ", "Dal", "Notes", "Pie", "Notes", ""]

fn refusal(choices: Choices) -> Text {
  _ = Columns.find(header, choices) catch BadColumn(bad) { return bad.message() }
  "none"
}

test "by default, the customers come first and every other column is a dish" {
  expect Columns.find(header, Choices {}) == Columns {
    customer: 0,
    by: none,
    latest: none,
    dishes: [1, 2, 3, 4, 5, 6],
    width: 7,
    blanks: [],
  }

  expect Columns.find(header, Choices { customer: "Email" }).dishes == [0, 2, 3, 4, 5, 6]
}

test "chosen dishes keep the file's order, and spaces around a name don't matter" {
  expect Columns.find(header, Choices { customer: "Email\u{a0}", dishes: [" Pie", "Dal"] })
    == Columns { customer: 1, by: none, latest: none, dishes: [2, 4], width: 7, blanks: [] }
}

test "a name has to match exactly one heading" {
  expect refusal(Choices { dishes: ["Dal", "pie"] }) == "the column \"pie\" isn't in the header"
  expect refusal(Choices { customer: "Name" }) == "the column \"Name\" isn't in the header"
  expect refusal(each(Choices { dishes: ["Notes"] }, Choices { customer: "Notes" }))
    == "the column \"Notes\" is in the header more than once"
}

test "no column is taken twice, even as the default" {
  expect refusal(Choices { dishes: ["Dal", "Pie", "Dal "] }) == "the column \"Dal\" is chosen twice"
  expect refusal(Choices { customer: "Time", dishes: ["Time"] })
    == "the column \"Time\" is chosen twice"
  expect refusal(Choices { dishes: ["Time"] })
    == "the column \"Time\" has the customers, unless --customer names another"
}

test "a cleaned row has the customer, the dishes and any cells past the header" {
  columns = Columns.find(header, Choices { customer: "Email", dishes: ["Pie", "Dal"] })
  expect columns.clean(["9:00", "Ann", "5", "hot", "7", "", "x"]) == ["Ann", "5", "7"]
  expect columns.clean(["9:00", "Ann", "5"]) == ["Ann", "5", ""]
  expect columns.clean(["9:00"]) == ["", "", ""]
  expect columns.clean(["9:00", "Ann", "5", "hot", "7", "", "", "8"]) == ["Ann", "5", "7", "8"]
}

test "only a customer's or a dish's cell that says exactly a blank's text is emptied" {
  columns = Columns.find(["who", "n/a", "B", "C"], Choices { blanks: ["-", " n/a "] })
  expect columns.clean(["n/a", "n/a\u{a0}", "N/A", " -", "n/a"]) == ["", "", "N/A", "", "n/a"]
  expect columns.clean_header(["who", "n/a", "B", "C"]) == ["who", "n/a", "B", "C"]
}

test "the groups' column is found like the others, and is never a dish or the customers'" {
  columns = Columns.find(header, Choices { customer: "Email", by: "Time" })
  expect columns.by == 0 and columns.dishes == [2, 3, 4, 5, 6]
  expect refusal(Choices { by: "Town" }) == "the column \"Town\" isn't in the header"
  expect refusal(Choices { by: "Notes" }) == "the column \"Notes\" is in the header more than once"
  expect refusal(Choices { by: "Dal", dishes: ["Dal"] }) == "the column \"Dal\" is chosen twice"
  expect refusal(Choices { by: "Dal", customer: "Dal" }) == "the column \"Dal\" is chosen twice"
  expect refusal(Choices { by: "Time" })
    == "the column \"Time\" has the customers, unless --customer names another"
}

test "the times' column is found like the others, and is never used for anything else" {
  columns = Columns.find(header, Choices { customer: "Email", latest: " Time" })
  expect columns.latest == 0 and columns.dishes == [2, 3, 4, 5, 6]
  expect refusal(Choices { latest: "Sent" }) == "the column \"Sent\" isn't in the header"
  expect refusal(Choices { latest: "Notes" })
    == "the column \"Notes\" is in the header more than once"
  expect refusal(Choices { latest: "Time" })
    == "the column \"Time\" has the customers, unless --customer names another"

  other = each(Choices { customer: "Dal" }, Choices { by: "Dal" }, Choices { dishes: ["Dal"] })
  expect refusal(Choices { ..other, latest: "Dal" }) == "the column \"Dal\" is chosen twice"
}
