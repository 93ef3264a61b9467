// Why equal names have equal hashes, and why no hash is lost on its way into a bucket.
part of fingerprints

// A name's hash, which depends on nothing but its bytes.
pub spec fn name_hash(name: [u8]) -> u64 {
  opaque
  hash_from(name, 0, u64.wrap(min(name.size, 1 << 56)))
}

spec fn hash_from(name: [u8], at: Int, hash: u64) -> u64 {
  decreases name.size - at

  mixed = mix_block(hash, [
    word_in(name, at),
    word_in(name, at + 8),
    word_in(name, at + 16),
    word_in(name, at + 24),
  ])
  if name.size - at <= block_size { mixed } else { hash_from(name, at + block_size, mixed) }
}

// Eight bytes of a name, with zeros after its end.
spec fn word_in(name: [u8], at: Int) -> u64 {
  opaque

  claim every k in 0..8 { byte_of(result, k) == (name.get(at + k) else 0) } by {
    loaded_word_has_bytes(eight_bytes(name, at), 0)
  }

  eight_bytes(name, at).load_le64(0)
}

spec fn eight_bytes(name: [u8], at: Int) -> [u8] {
  claim result.size == 8 and every k in 0..8 { result[k] == (name.get(at + k) else 0) }

  range_list(0, 8).map(k => name.get(at + k) else 0)
}

proof fn same_eight_bytes(a: u64, b: u64) {
  require every k in 0..8 { byte_of(a, k) == byte_of(b, k) }
  claim a == b by bits
}

proof fn bytes_are_masked(a: u64, mask: u64) {
  claim every k in 0..8 { byte_of(a & mask, k) == byte_of(a, k) & byte_of(mask, k) } by bits
}

proof fn word_is_masked(name: [u8], start: Int, block: [u8], mask: [u8], at: Int) {
  require is_block_of(name, start, block, mask), 0 <= at <= block_size - 8
  claim word(block, mask, at) == word_in(name, start + at)

  loaded_word_has_bytes(block, at)
  loaded_word_has_bytes(mask, at)
  bytes_are_masked(block.load_le64(at), mask.load_le64(at))
  prove every k in 0..8 {
    block[at + k] & mask[at + k] == (name.get(start + at + k) else 0)
  }

  same_eight_bytes(word(block, mask, at), word_in(name, start + at))
}

spec fn is_block_of(name: [u8], start: Int, block: [u8], mask: [u8]) -> Bool {
  0 <= start and block.size == block_size and mask.size == block_size and every k in 0..block_size {
    if start + k < name.size {
      mask[k] == 255 and block[k] == name[start + k]
    } else {
      mask[k] == 0
    }
  }
}

proof fn block_is_masked(name: [u8], start: Int, block: [u8], mask: [u8]) {
  require is_block_of(name, start, block, mask)
  claim word(block, mask, 0) == word_in(name, start)
    and word(block, mask, 8) == word_in(name, start + 8)
  claim word(block, mask, 16) == word_in(name, start + 16)
    and word(block, mask, 24) == word_in(name, start + 24)

  // The block's other three words go the same way.
  word_is_masked(name, start, block, mask, 0)
}

spec fn bucket_of(hash: u64) -> Int { Int(hash >> 56) }

// The stored bits of each entry.
spec fn stored(entries: [u8]) -> [u64] {
  claim result.size == max(entries.size - 2, 0) / stored_bytes
  claim every at in 0..result.size {
    result[at] == entries.load_le64(at * stored_bytes) & stored_bits
  }

  range_list(0, max(entries.size - 2, 0) / stored_bytes)
    .map(at => entries.load_le64(at * stored_bytes) & stored_bits)
}

spec fn entries_in(entries: [u64], start: Int, end: Int) -> [u64] {
  if 0 <= start <= end <= entries.size { entries[start..end] } else { [] }
}

spec fn Fingerprints.bucket(self, bucket: Int) -> [u64] {
  entries_in(stored(@entries), @starts.get(bucket) else 0, @starts.get(bucket + 1) else 0)
}

spec fn bucket_size(hashes: [u64], bucket: Int) -> Int {
  hashes.count(hash => bucket_of(hash) == bucket)
}

spec fn bucket_start(hashes: [u64], bucket: Int) -> Int {
  decreases bucket
  claim result == hashes.count(hash => bucket_of(hash) < bucket)

  if bucket <= 0 {
    0
  } else {
    bucket_start(hashes, bucket - 1) + bucket_size(hashes, bucket - 1)
  }
}

// Each bucket is filled from its end, and has its share of the first `done` hashes.
spec fn are_filed(hashes: [u64], done: Int, starts: [u32], entries: [u64]) -> Bool {
  0 <= done <= hashes.size
    and entries.size == hashes.size
    and starts.size == bucket_count + 1
    and (every bucket, start in starts {
      start == bucket_start(hashes, bucket + 1) - bucket_size(hashes[..done], bucket)
    })
    and every hash: u64 {
      filed(hashes, starts, entries, hash) >= hashes[..done].count_of(hash)
    }
}

spec fn filed(hashes: [u64], starts: [u32], entries: [u64], hash: u64) -> Int {
  bucket = bucket_of(hash)
  entries_in(entries, starts.get(bucket) else 0, bucket_start(hashes, bucket + 1))
    .count_of(hash & stored_bits)
}

proof fn buckets_are_in_order(hashes: [u64], low: Int, high: Int) {
  claim if low <= high { bucket_start(hashes, low) <= bucket_start(hashes, high) }
}

proof fn one_more_is_filed(
  hashes: [u64],
  done: Int,
  starts_before: [u32],
  before: [u64],
  starts: [u32],
  entries: [u64],
) {
  spec its_bucket = bucket_of(hashes[done])

  require 0 <= done < hashes.size,
    are_filed(hashes, done, starts_before, before),
    starts.size == starts_before.size
  require every at, start in starts { start == starts_before[at] - Int(at == its_bucket) }
  require starts[its_bucket] < before.size,
    entries == before.with_item_at(starts[its_bucket], hashes[done] & stored_bits)

  claim are_filed(hashes, done + 1, starts, entries)

  changed = bucket_of(hashes[done])
  prove every hash: u64 {
    filed(hashes, starts, entries, hash) >= hashes[..done + 1].count_of(hash)
  } by {
    bucket = bucket_of(hash)
    end = bucket_start(hashes, bucket + 1)
    prove bucket_size(hashes[..done], bucket) <= bucket_size(hashes, bucket)
    prove bucket_start(hashes, bucket) <= starts_before[bucket] <= end <= hashes.size
    if bucket == changed {
      prove entries[starts[bucket]..end]
        == [hashes[done] & stored_bits] + before[starts_before[bucket]..end]
    } else {
      buckets_are_in_order(hashes, bucket + 1, changed)
      buckets_are_in_order(hashes, changed + 1, bucket)
      prove entries[starts[bucket]..end] == before[starts_before[bucket]..end]
    }
  }
}

proof fn all_are_filed(hashes: [u64], starts: [u32], entries: [u64]) {
  require are_filed(hashes, hashes.size, starts, entries)
  claim every bucket, start in starts { start == bucket_start(hashes, bucket) }
}

proof fn rising_values_differ(values: [u64], value: u64) {
  require every at in 1..values.size { values[at - 1] < values[at] }
  decreases values.size
  claim values.count_of(value) <= Int(values.size > 0 and value <= values[values.size - 1])

  if values.size > 0 { rising_values_differ(values[..values.size - 1], value) }
}
