// Why the pieces have each of a file's rows once, and why their subtotals add up.
part of in_pieces

proof fn subtotals_add_up(first: Subtotal, second: Subtotal, merged: Ledger?) {
  spec (size, all) = (first.dish_count, joined(first.parts + second.parts))

  require second.dish_count == size
  require if merged is some(sum) {
    first.ledger is some(a) and second.ledger is some(b) and sum.is_sum_of(a, b)
  }

  claim all == joined(first.parts) + joined(second.parts)
  claim complete(all, size)
    == complete(joined(first.parts), size) + complete(joined(second.parts), size)
  claim if merged is some(sum) { has_ranks_of(sum, all, size) }

  if merged is some(sum) and first.ledger is some(a) and second.ledger is some(b) {
    ledger.merged_cards_are_held(
      a,
      ranked(complete(joined(first.parts), first.dish_count)),
      b,
      ranked(complete(joined(second.parts), first.dish_count)),
      sum,
    )
  }
}

proof fn different_hashes_show_different_names(kept: [Card]) {
  require every hash: u64 { times_named(kept, hash) <= 1 }
  claim are_from_different_customers(kept)

  prove every later in 0..kept.size {
    every earlier in 0..later {
      kept[later].name.size == 0 or kept[earlier].name != kept[later].name
    }
  } by {
    hash = fingerprints.name_hash(kept[later].name)
    prove times_named(kept[..later], hash) >= 1 and times_named(kept[later..], hash) >= 1
  }
}

spec fn are_apart(starts: [Int], first: Int, size: Int) -> Bool {
  every at, start in starts { start == first + at * size }
}

// The first `count` pieces have the lines up to where the next piece's begin.
proof fn pieces_join(
  file: [u8],
  first: Size,
  starts: [Int],
  size: Size,
  parts: [List<Card>],
  dish_count: Int,
  count: Int,
) {
  spec (from, to) = (next_line(file, first), next_line(file, first + count * size))

  require 0 <= count <= starts.size, parts.size == starts.size, are_apart(starts, first, size)
  require every at in 0..starts.size {
    reads_as(piece_rows(file, starts[at], size), parts[at], dish_count)
  }

  decreases count

  claim from <= to and reads_as(file[from..to], joined(parts[..count]), dish_count)

  begin = next_line(file, first)
  if count > 0 {
    last = count - 1
    pieces_join(file, first, starts, size, parts, dish_count, last)
    (start, middle, end) =
      (starts[last], next_line(file, starts[last]), next_line(file, starts[last] + size))
    row_spec.texts_join(
      file[begin..middle],
      joined(parts[..last]),
      file[middle..end],
      parts[last],
      dish_count,
    )
  }
}

proof fn pieces_cover_the_rest(
  file: [u8],
  header_size: Size,
  starts: [Int],
  size: Size,
  parts: [List<Card>],
  dish_count: Int,
) {
  require 1 <= header_size <= file.size,
    header_size == file.size or ends_a_line(file[..header_size])
  require are_apart(starts, header_size - 1, size),
    header_size - 1 + starts.size * size >= file.size
  require parts.size == starts.size
  require every at in 0..starts.size {
    reads_as(piece_rows(file, starts[at], size), parts[at], dish_count)
  }

  claim reads_as(file[header_size..], joined(parts), dish_count)

  pieces_join(file, header_size - 1, starts, size, parts, dish_count, starts.size)
}
