fn hash_of(name: [u8]) -> u64 { hash_name(concat([name, [u8(0); block_size]]), name.size) }

test "what follows a name doesn't change its hash" (name: List<u8>, after: [u8; block_size]) {
  expect hash_name(concat([name, after]), name.size) == hash_of(name)
}

test "every byte of a name counts, and so does its size" {
  var hashes = List<u64>()
  for size in 0..=70 {
    hashes.push(hash_of(List.filled(size, u8(0))))
    for changed in 0..size {
      hashes.push(hash_of(List.filled_by(size, at => u8(at == changed))))
    }
  }

  expect not has_match([Fingerprints(hashes)])
}

test "a match is found exactly when the stored bits repeat" (parts: List<List<u64>>) {
  kept = parts.flatten().map(hash => hash & 0xff00_ffff_ffff_ffff)
  expect has_match(parts.map(hashes => Fingerprints(hashes))) == (Set.of(kept).size < kept.size)
}

test "one repeat among many names is found, in the same part or another" {
  hashes = List.filled_by(3000, number => hash_of("customer {number}"))
  (first, rest) = (Fingerprints(hashes[..1000]), hashes[1000..])
  expect not has_match([first, Fingerprints(rest)])
  expect has_match([first, Fingerprints(rest + [hashes[each(0, 999, 1000, 2999)]])])
}
