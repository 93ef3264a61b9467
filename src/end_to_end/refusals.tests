// Which files and options are refused, and which of several mistakes is reported.
import sim
import server/scenarios { run_command, write_file }
import ../main { refusal, with_tool }
import ../samples

test "input that can't be used is refused" with scenarios {
  with_tool(() => {
    expect run_command("x") == refusal(2, "\"x\": no such file or folder")
    expect run_command("", input: "who,A,A") == refusal(1, "line 1: \"A\" is on the menu twice")
    expect run_command("", input: "who,A,B\n\"Ann,1,2")
      == refusal(1, "a quote isn't closed, on line 2")
    write_file("latin.csv", [u8(0xe9)])
    expect run_command("latin.csv") == refusal(1, "line 1: the cards aren't UTF-8 text")
  })
}

test "there's no report without a complete card" with scenarios {
  with_tool(() => {
    expect run_command("", input: "who,A,B\nAnn,1,")
      == refusal(1, "there are no complete cards: 0 used, 1 excluded as incomplete")
  })
}

test "a report takes at most 100 dishes, and --ranks takes more" with scenarios {
  too_long = refusal(1, "line 1: there are more than 100 dishes")
  scores = List.filled_by(101, dish => ",{101 - dish}")
  ranked = List.filled_by(101, dish => ",{dish + 1}")
  input = samples.header(101) + "c1{scores.join("")}\n"
  with_tool(() => {
    expect run_command("", input: input) == too_long
    expect run_command("--ranks", input: input).stdout
      == samples.header(101).replace("who", "customer") + "c1{ranked.join("")}\n"

    longest = samples.header(100) + "c1{scores[1..].join("")}\n"
    expect run_command("--shuffles 19", input: longest).exit_code == 0

    // The report's limit is the one to give, whatever else is wrong.
    expect run_command("", input: samples.header(101)) == too_long
    expect run_command("", input: input + "c2,n/a\n") == too_long
    expect run_command("", input: samples.header(32_768)) == too_long
  })
}

test "options that can't give an answer are refused" with scenarios {
  with_tool(() => {
    for threshold in ["0", "1"] {
      expect run_command("few.csv --threshold {threshold}")
        == refusal(2, "--threshold: has to be between 0 and 1, such as 0.05 (see --help)")
    }

    expect run_command("few.csv --shuffles 0")
      == refusal(2, "--shuffles: has to be at least 1 (see --help)")
    expect run_command("few.csv --shuffles 18")
      == refusal(2, "this threshold needs --shuffles 19 or more (see --help)")
    expect run_command("few.csv --shuffles 19").exit_code == 0
  })
}

test "a name that isn't saved as UTF-8 is refused with its line" with scenarios {
  input = concat(["who,A,B\nAnn,1,2\nJos", [u8(0xe9)], ",2,1\n"])
  with_tool(() => {
    expect run_command("", input: input) == refusal(1, "line 3: the cards aren't UTF-8 text")
  })
}

// A Latin-1 letter, a stray continuation, a cut-off character, an overlong LF and a surrogate.
const not_utf8: List<List<u8>> = [[0xe9], [0x80], [0xe2, 0x82], [0xc0, 0x8a], [0xed, 0xa0, 0x80]]

// The rows have blank lines, CRLFs and quoted line breaks. A long first name makes the file too
// large to be read at once.
test "wherever bytes aren't UTF-8, the error gives the first such line" (rows: u8) with scenarios {
  long_row = "{"n".repeat(sim.one_of([1, 1, 1, 70_000]))},1,2,3\n"
  start = sim.one_of(["", "\u{feff}", "\r\n\n"]) + samples.header(3) + long_row
  var lines = (start + samples.any_rows(3, rows % 20)).bytes.split('\n').map(line => copy line)
  for _ in 0..=Sim.below(3) {
    edit line = lines[Sim.below(lines.size)]
    at = Sim.below(line.size + 1)
    line = concat([line[..at], sim.one_of(not_utf8), line[at..]])
  }

  first = lines.find_where(line => line.utf8() is none) else return
  input = lines.join("\n")
  command = sim.one_of(["", "--ranks", "--dish d0 --dish d1", "--by d2"])
  with_tool(() => {
    expected = refusal(1, "line {first + 1}: the cards aren't UTF-8 text")
    write_file("cards.csv", input)
    expect run_command("{command} cards.csv") == expected
    expect run_command(command, input: input) == expected
  })
}

test "without --by, too few reshuffles are refused before the cards are read" with scenarios {
  with_tool(() => {
    for options in ["--shuffles 18", "--shuffles 18 --ranks"] {
      expect run_command(options, input: "customer,Dal,Pie\nAnn,1,yum\n")
        == refusal(2, "this threshold needs --shuffles 19 or more (see --help)")
    }
  })
}

test "with --latest, a bad score is refused before a tie that's above it" with scenarios {
  tied = "customer,Sent,Dal,Pie\n"
    + "Ann,2027-01-04 10:00,1,2\nBo,2027-01-04 10:00,1,2\nAnn,2027-01-04T10:00:00,2,1\n"
  with_tool(() => {
    expect run_command("--latest Sent", input: tied) == refusal(
      1,
      "line 4: \"Ann\" already has a card, on line 2, and neither is later than the other",
    )

    ran = run_command("--latest Sent --ranks", input: tied + "Bo,2027-01-03 10:00,1,yum\n")
    expect ran.exit_code == 1 and ran.stdout == ""
    expect ran.stderr.starts_with("tasting: line 5: \"yum\" for Pie isn't a score")
  })
}

test "a repeated customer is refused before a 101st group that's above it" with scenarios {
  towns = List.filled_by(101, at => "c{at},t{at},1,2\n")
  with_tool(() => {
    expect run_command("--by Town", input: "customer,Town,Dal,Pie\n{towns.join("")}c0,t0,2,1\n")
      == refusal(1, "line 103: \"c0\" already has a card, on line 2")
  })
}

test "with --by, having no complete card is refused before too few reshuffles" with scenarios {
  input = "customer,Sent,Town,Dal,Pie\nAnn,2027-01-04 10:00,Ely,1,\nAnn,2027-01-05 10:00,Ely,,2\n"
  with_tool(() => {
    expect run_command("--latest Sent --by Town --shuffles 1", input: input) == refusal(
      1,
      "there are no complete cards: 0 used, 2 excluded as incomplete, 0 excluded as replaced",
    )
  })
}

// README.md warns of each of these.
test "a mistake that can't be told from a sound file is accepted" with scenarios {
  with_tool(() => {
    for (options, input, listed) in [
      ("--latest T", "who,A,B,T\nAnn,9,1,2027-01-04 10:00\nAnn,1,9", "A,B\nAnn,1,2\n"),
      ("", "who,A,B\nAnn,1,2\nAverage,1.0,2.0\n", "A,B\nAnn,2,1\nAverage,2,1\n"),
      ("", "who,Age,A,B\nAnn,40,1,2\n", "Age,A,B\nAnn,1,3,2\n"),
      ("--dish A --dish B", "who,A,B,x\nAnn,1,2,\"ok\nBo,2,1,\nCy,2,1,12\"\n", "A,B\nAnn,2,1\n"),
      ("--dish A --dish B", "id,who,A,B\n7,Ann,1,2\n8,Ann,1,2\n", "A,B\n7,2,1\n8,2,1\n"),
      ("", "customer,A,B\nAnn,2,1\n", "A,B\nAnn,1,2\n"),
    ] {
      expect run_command("--ranks {options}", input: input).stdout == "customer,{listed}"
    }

    expect run_command("--by Town", input: "who,A,B,Town\nAnn,1,2,North\nBo,1,2,Nor").stdout
      .contains("== Town: Nor ==")
  })
}
