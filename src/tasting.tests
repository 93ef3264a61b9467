import csv
import io
import sim
import system { FakeDisk }
import ./in_order
import ./cards { InvalidLine }
import ./pinned_file { PinnedFile }
import ./ranks
import ./samples

type SmallMenu = Int where 2 <= it <= 9
type PieceSize = Int where 1 <= it <= 400

// The plain version reads the whole file in order, and ranks every card the general way.
fn expect_the_plain_tasting(bytes: [u8], piece_size: Size) {
  text = bytes.utf8() else {
    sound_lines = bytes.split('\n').list().find_where(line => line.utf8() is none)
    expect Tasting.read(Input.memory(copy bytes), :report, piece_size) fails InvalidLine(found)
      and found.problem is :not_utf8
      and sound_lines == found.line - 1
    return
  }

  plain = in_order.parse(text) catch e {
    match e {
      InvalidLine(expected) => expect Tasting.read(
        Input.memory(copy bytes),
        :report,
        piece_size,
      ) fails InvalidLine(found) and found == expected
      csv.ParseError(expected) => expect Tasting.read(
        Input.memory(copy bytes),
        :report,
        piece_size,
      ) fails csv.ParseError(found) and found == expected
    }

    return
  }

  tasting = Tasting.read(Input.memory(copy bytes), :report, piece_size)
  dish_count = plain.dish_count()
  expect tasting.dishes == plain.dishes
  expect tasting.counts == Counts { used: plain.customers.size, incomplete: plain.incomplete }
  expect tasting.ledger == Ledger.of(ranks.rank_cards(plain.scores, dish_count), dish_count)
}

test "any file gives the plain version's tasting" (dishes: SmallMenu, rows: u8, size: PieceSize) {
  start = sim.one_of(["", "", "\u{feff}", "\r\n\n", "\u{feff}\n"])
  expect_the_plain_tasting(
    start + samples.header(dishes) + samples.any_rows(dishes, rows % 50),
    size,
  )
}

test "a damaged file gets the plain version's answer" (rows: u8, size: PieceSize) {
  var bytes = (samples.header(3) + samples.any_rows(3, rows % 20)).into_bytes()
  for _ in 0..=Sim.below(2) { samples.damage(edit bytes) }
  expect_the_plain_tasting(bytes, size)
}

test "a repeated customer is found, however each card is written and wherever pieces end" {
  spellings = ["Ann,1,2", "\"Ann\",1,2", " Ann ,1,2", "Ann,1.5,2"]
  text = "who,A,B\n{spellings[each(0..4)]}\nBo,1,2\n{spellings[each(0..4)]}\n"
  expect Tasting.read(
    :memory(text.into_bytes()),
    each(Purpose.all),
    each(1, 100),
  ) fails InvalidLine { line: 4, problem: :repeated_customer("Ann", 2) }
}

test "a quoted line that looks like a card isn't one, wherever pieces end" {
  expect_the_plain_tasting("who,A,B\n\"Ann\nBo,1,2\nCy\",2,1\n\"\nDi,1,2\n\",2,1\n", each(1..40))
}

test "an ordinary file is read in pieces, and not again in order" {
  text = "\r\nwho,A,{"B".repeat(5000)}\r\nAnn,1,2\r\n,1,2\r\n,2.5,1\r\nAnn,,1\r\n\"Bo, Lee\",3,3"
  (_, subtotal) = in_pieces.read(:memory(text.into_bytes()), :report, each(1..60))
  expect subtotal.counts == Counts { used: 4, incomplete: 1 }
    and subtotal.ledger?.totals == [13, 11]
}

test "a pair's sums have each used card once, from either reader, and no excluded card" {
  text = "who,A,B,C\nAnn,3,2,1\nBo,9,1,\nCy,1.5,2,2\nDi,1.5,,9\n,1,2,3\n"
  tasting = Tasting.read(:memory(copy text.bytes), :report, each(1..60))
  rows = tasting.ledger?.pair_sums.rows else panic("a report's tasting has a ledger")
  expect rows.map(row => row.map(sums => sums.scatter))
    == [[0, 4 + 9 + 4, 16 + 9 + 16], [4 + 9 + 4, 0, 4 + 0 + 4], [16 + 9 + 16, 4 + 0 + 4, 0]]
  expect rows[2].map(sums => (sums.steady_lead, sums.steady_scatter))
    == [(-4 + 2 + 2, 16 + 4 + 4), (-2 + 0 + 2, 4 + 0 + 4), (0, 0)]
}

test "a listing has no ledger, whether it's read in pieces or in order" {
  text = "{each("", "\u{feff}\n")}who,A,B\nAnn,1,2\nBo,1,2\n"
  expect Tasting.read(:memory(text.into_bytes()), :listing, 8).ledger is none
}

test "a listing fails if the cards are no longer the ones that were checked"
    with Fs, Disk, FileInfo, FileControl = FakeDisk.new() {
  Fs.write_file("cards.csv", "who,A,B\nAnn,1,2\nBo,1,2\n")
  tasting = Tasting.read(:file(PinnedFile(io.open("cards.csv"))), :listing, 8)
  tasting.list(_ => [], _ => {})

  Fs.write_file("cards.csv", "who,A,B\nAnn,1,2\n{each("Bo,1, ", "Bo,1,x", "Bo,2,1")}\n")
  expect tasting.list(_ => [], _ => {}) fails io.Error { reason: :changed, .. }
}
