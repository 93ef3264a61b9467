// Generates cards that some people send again, and deletes the replaced ones as one would by hand.
import random
import server/scenarios { CommandResult, run_command }

// A row of a survey that some people fill in again. `minute` is below 0 if the time is blank.
pub data Sent { name: Text, town: Text, minute: Int, scores: List<Text> }

pub const sent_towns: List<Text> = ["Ely", "Rye", ""]

pub fn any_sent(row_count: Int, seed: Int) -> List<Sent> {
  var luck = random.new(seed), rows = List<Sent>()
  for _ in 0..row_count {
    rows.push(Sent {
      name: ["Ann", "ann", "Bo", "Cy", "Di", "Ed", ""][luck.below(7)],
      town: sent_towns[luck.below(3)],
      minute: luck.below(23) - 3,
      scores: List.filled_by(3, _ => copy ["1", "2", "3", "2.5", "1", "2", ""][luck.below(7)]),
    })
  }

  rows
}

// A time can be written in several ways, whose text doesn't sort as the times do.
pub fn sent_csv(rows: [Sent]) -> Text {
  var text = "who,A,Sent,B,C,Town\n"
  for at, row in rows {
    time = "2027-01-04{[" ", "T"][at % 2]}10:{row.minute.zero_pad(2)}{["", ":00", " "][at % 3]}"
    cells: List<Text> = [row.name, row.scores[0], if row.minute < 0 { "" } else { time }]
    text.add("{(cells + row.scores[1..]).join(",")},{row.town}\n")
  }

  text
}

pub fn Sent.is_complete(self) -> Bool { not @scores.has("") }

pub fn Sent.is_replaced(self, all: [Sent]) -> Bool {
  @is_complete() and @name != "" and all.any(other => {
    other.is_complete() and other.name == @name and other.minute >= 0 and other.minute > @minute
  })
}

// Runs without --latest on what's left of these rows, and then writes in how many were deleted.
pub fn run_by_hand(options: Str, rows: [Sent], all: [Sent]) -> CommandResult {
  left = rows.filter(row => not row.is_replaced(all))
  ran = run_command("{options} --dish A --dish B --dish C", input: sent_csv(left))
  counts = "incomplete, {rows.size - left.size} excluded as replaced\n"
  CommandResult {
    ..ran,
    stdout: ran.stdout.replace("incomplete\n", counts),
    stderr: ran.stderr.replace("incomplete\n", counts),
  }
}

pub fn run_latest(options: Str, rows: [Sent]) -> CommandResult {
  run_command("{options} --dish A --dish B --dish C --latest Sent", input: sent_csv(rows))
}
