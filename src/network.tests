// A network that sorts every list of zeros and ones sorts every list (Knuth, theorem 5.3.4Z). Each
// u64 holds one position of 64 such lists.
fn sorts_zeros_and_ones(network: Network) -> Bool {
  first_six: [u64; 6] = [
    0xaaaa_aaaa_aaaa_aaaa,
    0xcccc_cccc_cccc_cccc,
    0xf0f0_f0f0_f0f0_f0f0,
    0xff00_ff00_ff00_ff00,
    0xffff_0000_ffff_0000,
    0xffff_ffff_0000_0000,
  ]
  for rest in 0..1 << max(network.size - 6, 0) {
    var bits = List.filled_by(network.size, at => {
      if at < 6 { first_six[at] } else { u64.max_value() * u64((rest >> (at - 6)) & 1) }
    })

    for step in network.steps {
      (low, high) = (bits[step.low], bits[step.high])
      bits[step.low] = low & high
      bits[step.high] = low | high
    }

    for at in 1..bits.size {
      if bits[at - 1] & ~bits[at] != 0 { return false }
    }
  }

  true
}

test "the networks for up to 20 items sort every list" {
  expect sorts_zeros_and_ones(Network(each(0..=20)))
}

test "a network that lacks a step is caught" {
  var network = Network(8)
  _ = network.steps.remove(each(0..19))
  expect not sorts_zeros_and_ones(network)
}

test "the networks for up to 8 items are as short as any can be" {
  expect List.filled_by(9, size => Network(size).steps.size) == [0, 0, 1, 3, 5, 9, 12, 16, 19]
}

test "each lane is sorted by itself, and tags stay with their keys" (rows: List<Row>) {
  var keys = copy rows, tags: List<Row> = List.filled_by(rows.size, at => [at; lanes])
  Network(rows.size).sort(edit keys, edit tags)
  for lane in 0..lanes {
    expect keys.map(row => row[lane]) == rows.map(row => row[lane]).sorted()
    expect tags.map(row => rows[row[lane]][lane]) == keys.map(row => row[lane])
    expect Set.of(tags.map(row => row[lane])).size == rows.size
  }
}

test "each lane of small items is sorted by itself" (rows: List<SmallRow>) {
  var sorted = copy rows
  Network(rows.size).sort_small(edit sorted)
  for lane in 0..small_lanes {
    expect sorted.map(row => row[lane]) == rows.map(row => row[lane]).sorted()
  }
}
