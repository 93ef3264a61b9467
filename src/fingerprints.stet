// Shows that no two customers have the same name, in six bytes a name. Equal names have equal
// fingerprints, so if the fingerprints all differ, the names do too. Two million different names
// share a fingerprint in about one file in 36,000, so a match is only a reason to look at the
// names.
import parallel

// A fingerprint has 56 bits. Eight choose its bucket, and the rest are stored.
const bucket_count = 256
const stored_bytes = 6
const stored_bits: u64 = 0xffff_ffff_ffff

// A name is read this many bytes at a time.
pub const block_size = 32

// The fingerprints of some names. Bucket b has the entries `starts[b]..starts[b + 1]`.
pub type Fingerprints { starts: List<u32>, entries: List<u8> }

pub fn Fingerprints.new(hashes: [u64]) -> Fingerprints {
  var starts = List.filled(bucket_count + 1, u32(0))
  for hash in hashes { starts[hash >> 56] += 1 }
  for bucket in 1..=bucket_count { starts[bucket] += starts[bucket - 1] }

  // The spare bytes at the end let the last entry be loaded as eight.
  var entries = List.filled(hashes.size * stored_bytes + 2, u8(0))
  for hash in hashes {
    starts[hash >> 56] -= 1
    at = Int(starts[hash >> 56]) * stored_bytes
    entries.store_le32(at, u32.wrap(hash))
    entries.store_le16(at + 4, u16.wrap(hash >> 32))
  }

  Fingerprints { starts, entries }
}

// Loaded from `block_size - n`, this keeps the first n bytes of a block.
const byte_masks: List<u8> =
  List.filled_by(2 * block_size, at => if at < block_size { 255 } else { 0 })

// Hashes the name in the first `size` bytes. A whole block has to follow it, whose bytes don't
// matter, so that a short name takes no branches. The constants are digits of pi.
pub inline fn hash_name(bytes: [u8], size: Size) -> u64 {
  require size + block_size <= bytes.size

  var hash = u64(size), at: Size = 0
  loop {
    block = bytes[at..at + block_size]
    mask = byte_masks[max(block_size - (size - at), 0)..][..block_size]
    low = mix(
      word(block, mask, 0) ^ 0x243f_6a88_85a3_08d3,
      word(block, mask, 8) ^ 0x1319_8a2e_0370_7344,
    )
    high = mix(
      word(block, mask, 16) ^ 0xa409_3822_299f_31d0,
      word(block, mask, 24) ^ 0x082e_fa98_ec4e_6c89,
    )
    hash = mix(low ^ 0x4528_21e6_38d0_1377, high ^ (hash *% 0xbe54_66cf_34e9_0c6d))
    if size - at <= block_size { return hash }
    at += block_size
  }
}

inline fn word(block: [u8], mask: [u8], at: Int) -> u64 { block.load_le64(at) & mask.load_le64(at) }

inline fn mix(a: u64, b: u64) -> u64 { (a *% b) ^ a.mul_high(b) }

// Returns true if a fingerprint comes up twice, in one part or in two.
pub fn has_match(parts: [Fingerprints]) -> Bool {
  buckets = List.filled_by(bucket_count, bucket => bucket)
  parallel.find_where(buckets, bucket => has_repeat(gather(parts, bucket))) is not none
}

fn gather(parts: [Fingerprints], bucket: Int) -> List<u64> {
  var found = List<u64>()
  for part in parts {
    for entry in Int(part.starts[bucket])..Int(part.starts[bucket + 1]) {
      found.push(part.entries.load_le64(entry * stored_bytes) & stored_bits)
    }
  }

  found
}

// A table of bits rules out nearly all of the values, so only the few that share a bit are sorted.
fn has_repeat(values: [u64]) -> Bool {
  words = 1 << (values.size / 2).bit_width()
  var seen = List.filled(words, u64(0)), seen_twice = List.filled(words, u64(0))
  for value in values {
    (at, bit) = (Int(value >> 6) & (words - 1), u64(1) << (value & 63))
    seen_twice[at] |= seen[at] & bit
    seen[at] |= bit
  }

  var suspects =
    values.filter(value => (seen_twice[Int(value >> 6) & (words - 1)] >> (value & 63)) & 1 == 1)
  suspects.sort()
  for at in 1..suspects.size {
    if suspects[at - 1] == suspects[at] { return true }
  }

  false
}
