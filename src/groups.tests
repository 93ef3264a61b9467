import ./columns { Choices }
import ./latest { find_replaced }

fn groups_in(text: Str, times: Text? = none) -> List<Group> {
  chosen = Columns.of_file(text, Choices { by: "Town", latest: times, blanks: ["n/a"] })
  sheet = Sheet.open(text, chosen, 100)
  read(sheet, find_replaced(sheet))
}

test "a group has its own cards' counts and ranks" {
  text = "who,Town,A,B\nAnn,Ely,1,2\nBo,Rye,2,1\nCy, Ely ,1,1\nDi,Ely,n/a,1\nEd,Wye\n"
  expect groups_in(text).map(group => (group.name, group.counts, group.ledger.totals)) == [
    ("Ely", Counts { used: 2, incomplete: 1 }, [4 + 3, 2 + 3]),
    ("Rye", Counts { used: 1, incomplete: 0 }, [2, 4]),
    ("Wye", Counts { used: 0, incomplete: 1 }, [0, 0]),
  ]
}

test "groups go by their exact names, and the cards with none come last" {
  text = "who,A,B,Town\n,1,2, \n,1,2,ely\n,1,2,n/a\n,1,2,Évry\n,1,2,Rye\n,1,2\n,1,2,Ely\n"
  expect groups_in(text).map(group => (group.name, group.counts.used))
    == [("Ely", 1), ("Rye", 1), ("ely", 1), ("n/a", 1), ("Évry", 1), ("", 2)]
}

test "a row that isn't a card makes no group" {
  expect groups_in("who,Town,A,B\n,Ely,,\n,Rye,n/a, \n,,,\n").is_empty()
}

test "there are at most 100 groups, counting the blank one and those with no complete card" {
  text = "who,Town,A,B\n" + List.filled_by(100, at => ",t{at},1,2\n").join("") + ",t0,1,2\n,Ely,,\n"
  expect groups_in(text).size == 100
  expect groups_in(text + each(",Ely,1,2", ",,1,2", "Ann,Ely")) fails InvalidLine {
    line: 104,
    problem: :too_many_groups(100),
  }
}

test "a replaced card is counted in the group that it names, and adds nothing to it" {
  text = "who,Town,A,B,Sent\n,Wye\nAnn,Ely,1,2\nBo,,1,2\nCy,Ely,2,1\nAnn,Rye,1,1,2027-01-04 10:00\n"
    + "Bo,Rye,1,1,2027-01-04 10:00\nCy,Rye,1,,2027-01-04 10:00\n"
  expect groups_in(text, "Sent").map(group => (group.name, group.counts, group.ledger.totals)) == [
    ("Ely", Counts { used: 1, incomplete: 0, replaced: 1 }, [2, 4]),
    ("Rye", Counts { used: 2, incomplete: 1, replaced: 0 }, [6, 6]),
    ("", Counts { used: 0, incomplete: 0, replaced: 1 }, [0, 0]),
  ]
}

test "a group whose cards were all replaced counts toward the limit" {
  moves = List.filled_by(101, at => "Ann,t{at},1,2,{2000 + at}-01-04 10:00\n")
  expect groups_in("who,Town,A,B,Sent\n" + moves[..100].join(""), "Sent").size == 100
  expect groups_in("who,Town,A,B,Sent\n" + moves.join(""), "Sent") fails InvalidLine {
    line: 102,
    problem: :too_many_groups(100),
  }
}
