// Shows that no two customers have the same name, in six bytes a name. Equal names have equal
// fingerprints, so if the fingerprints all differ, the names do too. Two million different names
// share a fingerprint in about one file in 36,000, so a match is only a reason to look at the
// names.
part proofs/fingerprints

import parallel

// A fingerprint has 56 bits. Eight choose its bucket, and the rest are stored.
const bucket_count = 256
const stored_bytes = 6
const stored_bits: u64 = 0xffff_ffff_ffff

// A name is read this many bytes at a time.
pub const block_size = 32

// The fingerprints of some names. Bucket b has the entries `starts[b]..starts[b + 1]`.
pub type Fingerprints {
  starts: List<u32>,
  entries: List<u8>,
  pub readonly hashes: ProofOnly<List<u64>>,
}
  // Each hash's bucket has an entry for each time that it came up.
  claim every hash: u64 {
    @bucket(bucket_of(hash)).count_of(hash & stored_bits) >= @hashes.count_of(hash)
  }

pub fn Fingerprints.new(hashes: [u64]) -> Fingerprints {
  claim result.hashes == hashes

  var starts = bucket_ends(hashes)

  // The spare bytes at the end let the last entry be loaded as eight.
  var entries = List.filled(hashes.size * stored_bytes + 2, u8(0))
  for done, hash in hashes {
    // Each bucket fills from its end, so `starts` moves down to where the buckets start.
    invariant are_filed(hashes, done, starts, stored(entries))

    spec (starts_before, before) = (starts, stored(entries))
    starts[hash >> 56] -= 1
    store(edit entries, Int(starts[hash >> 56]), hash)
    proof one_more_is_filed(hashes, done, starts_before, before, starts, stored(entries))
  }

  proof all_are_filed(hashes, starts, stored(entries))
  Fingerprints { starts, entries, hashes: proof_only(hashes) }
}

// Returns where each bucket's entries will end.
fn bucket_ends(hashes: [u64]) -> List<u32> {
  claim result.size == bucket_count + 1
  claim every bucket, end in result { end == bucket_start(hashes, bucket + 1) }

  var ends = List.filled(bucket_count + 1, u32(0))
  for hash in hashes { ends[hash >> 56] += 1 }

  for next in 1..bucket_count + 1 {
    invariant every bucket, end in ends {
      end
        == if bucket < next {
          bucket_start(hashes, bucket + 1)
        } else {
          bucket_size(hashes, bucket)
        }
    }

    ends[next] += ends[next - 1]
  }

  ends
}

inline fn store(edit entries: [u8], entry: Int, hash: u64) {
  proved require 0 <= entry < stored(entries).size
  claim stored(entries) == stored(old entries).with_item_at(entry, hash & stored_bits)

  at = entry * stored_bytes
  entries.store_le32(at, u32.wrap(hash))
  entries.store_le16(at + 4, u16.wrap(hash >> 32))
}

// Loaded from `block_size - n`, this keeps the first n bytes of a block.
const byte_masks: List<u8> =
  List.filled_by(2 * block_size, at => if at < block_size { 255 } else { 0 })

// Hashes the name in the first `size` bytes. A whole block has to follow it, whose bytes don't
// matter, so that a short name takes no branches. The constants are digits of pi.
pub inline fn hash_name(bytes: [u8], size: Size) -> u64 {
  require size + block_size <= bytes.size
  claim result == name_hash(bytes[..size])

  var hash = u64(size), at: Size = 0
  loop {
    invariant at <= size and hash_from(bytes[..size], at, hash) == name_hash(bytes[..size])

    block = bytes[at..at + block_size]
    mask = byte_masks[max(block_size - (size - at), 0)..][..block_size]
    proof block_is_masked(bytes[..size], at, block, mask)
    hash = mix_block(hash, [
      word(block, mask, 0),
      word(block, mask, 8),
      word(block, mask, 16),
      word(block, mask, 24),
    ])
    if size - at <= block_size { return hash }
    at += block_size
  }
}

inline fn word(block: [u8], mask: [u8], at: Int) -> u64 { block.load_le64(at) & mask.load_le64(at) }

inline fn mix_block(hash: u64, words: [u64; 4]) -> u64 {
  low = mix(words[0] ^ 0x243f_6a88_85a3_08d3, words[1] ^ 0x1319_8a2e_0370_7344)
  high = mix(words[2] ^ 0xa409_3822_299f_31d0, words[3] ^ 0x082e_fa98_ec4e_6c89)
  mix(low ^ 0x4528_21e6_38d0_1377, high ^ (hash *% 0xbe54_66cf_34e9_0c6d))
}

inline fn mix(a: u64, b: u64) -> u64 { (a *% b) ^ a.mul_high(b) }

// Returns true if a fingerprint comes up twice, in one part or in two.
pub fn has_match(parts: [Fingerprints]) -> Bool {
  claim result or every hash: u64 { times_in(parts, hash) <= 1 }

  matches = parallel.filled_by(bucket_count, bucket => has_match_in(parts, bucket))
  prove every hash: u64 { matches[bucket_of(hash)] or times_in(parts, hash) <= 1 }
  matches.has(true)
}

pub spec fn times_in(parts: [Fingerprints], hash: u64) -> Int {
  parts.sum(part => part.hashes.count_of(hash))
}

fn has_match_in(parts: [Fingerprints], bucket: Int) -> Bool {
  claim result or every hash: u64 { bucket_of(hash) != bucket or times_in(parts, hash) <= 1 }

  var found = List<u64>()
  for done, part in parts {
    invariant every hash: u64 {
      bucket_of(hash) != bucket
        or times_in(parts[..done], hash) <= found.count_of(hash & stored_bits)
    }

    part.gather(bucket, edit found)
  }

  has_repeat(found)
}

inline fn Fingerprints.gather(self, bucket: Int, edit found: List<u64>) {
  claim found == old found + @bucket(bucket)

  for entry in Int(@starts[bucket])..Int(@starts[bucket + 1]) {
    found.push(@entries.load_le64(entry * stored_bytes) & stored_bits)
  }
}

// A table of bits rules out nearly all of the values, so only the few that share a bit are sorted.
fn has_repeat(values: [u64]) -> Bool {
  claim result or every value: u64 { values.count_of(value) <= 1 }

  words = 1 << (values.size / 2).bit_width()
  var seen = List.filled(words, u64(0)), seen_twice = List.filled(words, u64(0))
  for done, value in values {
    invariant every other: u64 {
      times = values[..done].count_of(other)
      (times < 1 or is_marked(seen, other)) and (times < 2 or is_marked(seen_twice, other))
    }

    mark(value, edit seen, edit seen_twice)
  }

  var suspects = values.filter(value => is_marked(seen_twice, value))

  suspects.sort()
  for at in 1..suspects.size {
    if suspects[at - 1] == suspects[at] { return true }
  }

  prove every value: u64 { suspects.count_of(value) <= 1 } by {
    rising_values_differ(suspects, value)
  }

  false
}

inline fn is_marked(marks: [u64], value: u64) -> Bool {
  marks.size > 0 and (marks[Int(value >> 6) & (marks.size - 1)] >> (value & 63)) & 1 == 1
}

inline fn mark(value: u64, edit seen: [u64], edit seen_twice: [u64]) {
  proved require seen.size == seen_twice.size and seen.size > 0
  claim is_marked(seen, value) and (is_marked(seen_twice, value) or not is_marked(old seen, value))
  claim every other: u64 {
    (is_marked(seen, other) or not is_marked(old seen, other))
      and (is_marked(seen_twice, other) or not is_marked(old seen_twice, other))
  }

  (at, bit) = (Int(value >> 6) & (seen.size - 1), u64(1) << (value & 63))
  seen_twice[at] |= seen[at] & bit
  seen[at] |= bit
}
