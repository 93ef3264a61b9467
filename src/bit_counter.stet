// Counts how often each bit is set, separately in each byte of a vector. The counts are kept one
// binary digit to a vector, so that adding 512 bits takes about two operations (Harley and Seal).

pub const width = 64
pub const block_size = 64

// Vectors are added this many at a time, so a block's unused ones only cost time up to here.
const round_size = 8

const digit_count = 6

pub type Vector = [u8; width]
pub type Block = [Vector; block_size]
pub type BlockSize = Int where 0 <= it <= block_size
type Digits = [Vector; digit_count]
pub type Bit = Int where 0 <= it < 8

// A bit's count is 64 times its overflows, plus the number that its six digits spell.
pub type BitCounter {
  digits: Digits = [[0; width]; digit_count],
  overflows: [Vector; 8] = [[0; width]; 8],
  blocks: u8 = 0,
  padding: [u8; width - 1] = [0; width - 1],  // This keeps an array of counters on cache lines.
}
  // So the overflows never wrap.
  claim every bit in 0..8 {
    every byte in 0..width { @count(bit, byte) <= block_size * @blocks }
  }

// How often this bit of this byte was set.
pub spec fn BitCounter.count(self, bit: Int, byte: Int) -> Int {
  require 0 <= bit < 8, 0 <= byte < width

  block_size * @overflows[bit][byte] + spelled(@digits, bit, byte)
}

spec fn spelled(digits: Digits, bit: Int, byte: Int) -> Int {
  require 0 <= byte < width

  one_if(digits[0][byte], bit)
    + 2 * one_if(digits[1][byte], bit)
    + 4 * one_if(digits[2][byte], bit)
    + 8 * one_if(digits[3][byte], bit)
    + 16 * one_if(digits[4][byte], bit)
    + 32 * one_if(digits[5][byte], bit)
}

pub spec fn one_if(bits: u8, bit: Int) -> Int {
  opaque

  claim 0 <= result <= 1 and (bits != 0 or result == 0)

  Int(has_bit(bits, bit))
}

// How many of the block's first `size` vectors have this bit of this byte set.
pub spec fn times_set(block: Block, size: Int, bit: Int, byte: Int) -> Int {
  require 0 <= size <= block_size, 0 <= byte < width
  decreases size
  claim 0 <= result <= size

  if size == 0 {
    0
  } else {
    times_set(block, size - 1, bit, byte) + one_if(block[size - 1][byte], bit)
  }
}

pub fn BitCounter.new() -> BitCounter {
  claim result.has_none()

  BitCounter {}
}

pub spec fn BitCounter.has_none(self) -> Bool {
  every bit in 0..8 {
    every byte in 0..width { @count(bit, byte) == 0 }
  }
}

pub fn BitCounter.is_empty(self) -> Bool {
  claim if result { @has_none() }

  @blocks == 0
}

// A block overflows each count at most once, so the overflows fit for as long as `blocks` does.
pub fn BitCounter.is_full(self) -> Bool { @blocks == 255 }

// Counts the bits of the block's first `size` vectors, and may clear the vectors after them.
pub inline fn BitCounter.add(edit self, edit block: Block, size: BlockSize) {
  require not @is_full()
  claim every bit in 0..8 {
    every byte in 0..width {
      @count(bit, byte) == (old self).count(bit, byte) + times_set(old block, size, bit, byte)
    }
  }

  // Clearing a fixed number is quicker than a loop whose end can't be predicted.
  if size < block_size {
    for at in 0..round_size - 1 { block[min(size + at, block_size - 1)] = [0; width] }
  }

  var digits = copy @digits, thirty_twos: [Vector; 2] = [[0; width]; 2]
  for half in 0..2 {
    invariant every bit in 0..8 {
      every byte in 0..width {
        spelled(digits, bit, byte)
            + 32 * one_if(thirty_twos[0][byte], bit)
            + 32 * one_if(thirty_twos[1][byte], bit)
          == spelled(@digits, bit, byte) + times_set(block, min(32 * half, size), bit, byte)
      }
    }

    if 32 * half >= size { continue }
    thirty_twos[half] = add_thirty_two(edit digits, block, 32 * half, size)
  }

  overflowed = add_two(edit digits[5], thirty_twos[0], thirty_twos[1])
  prove every bit in 0..8 {
    every byte in 0..width {
      spelled(digits, bit, byte) + 64 * one_if(overflowed[byte], bit)
        == spelled(@digits, bit, byte) + times_set(old block, size, bit, byte)
    }
  }

  add_overflows(edit @overflows, overflowed)
  @digits = digits
  @blocks += 1
}

pub proof fn same_vectors_count_alike(a: Block, b: Block, size: BlockSize, bit: Int) {
  require every at in 0..size { a[at] == b[at] }
  decreases size
  claim every byte in 0..width {
    times_set(a, size, bit, byte) == times_set(b, size, bit, byte)
  }

  if size > 0 { same_vectors_count_alike(a, b, size - 1, bit) }
}

// The last round of vectors is filled up with zeros.
spec fn is_padded(block: Block, size: BlockSize) -> Bool {
  every at in size..min(size + round_size - 1, block_size) { block[at] == [0; width] }
}

// The vectors `first..end` were added to the digits, and each carry stands for `weight` of them.
spec fn adds_up(
  digits: Digits,
  before: Digits,
  carries: Vector,
  weight: Int,
  block: Block,
  first: Int,
  end: Int,
) -> Bool {
  0 <= first <= end <= block_size and every bit in 0..8 {
    every byte in 0..width {
      spelled(digits, bit, byte) + weight * one_if(carries[byte], bit)
        == spelled(before, bit, byte)
          + times_set(block, end, bit, byte)
          - times_set(block, first, bit, byte)
    }
  }
}

// Each of these adds the vectors from `at` on to the lowest digits, and returns the carries.
inline fn add_thirty_two(edit digits: Digits, block: Block, at: Int, size: BlockSize) -> Vector {
  proved require 0 <= at <= block_size - 32 and is_padded(block, size)
  claim adds_up(digits, old digits, result, 32, block, min(at, size), min(at + 32, size))

  first_sixteens = add_sixteen(edit digits, block, at, size)
  second_sixteens = add_sixteen(edit digits, block, at + 16, size)
  add_two(edit digits[4], first_sixteens, second_sixteens)
}

inline fn add_sixteen(edit digits: Digits, block: Block, at: Int, size: BlockSize) -> Vector {
  proved require 0 <= at <= block_size - 16 and is_padded(block, size)
  claim adds_up(digits, old digits, result, 16, block, min(at, size), min(at + 16, size))

  first_eights = add_eight(edit digits, block, at, size)
  second_eights = add_eight(edit digits, block, at + 8, size)
  add_two(edit digits[3], first_eights, second_eights)
}

inline fn add_eight(edit digits: Digits, block: Block, at: Int, size: BlockSize) -> Vector {
  proved require 0 <= at <= block_size - 8 and is_padded(block, size)
  claim adds_up(digits, old digits, result, 8, block, min(at, size), min(at + 8, size))

  if at >= size { return [0; width] }
  proof padding_adds_nothing(block, min(at + 8, size), at + 8)
  first_fours = add_four(edit digits, block, at)
  second_fours = add_four(edit digits, block, at + 4)
  add_two(edit digits[2], first_fours, second_fours)
}

proof fn padding_adds_nothing(block: Block, size: BlockSize, end: BlockSize) {
  require size <= end, every at in size..end { block[at] == [0; width] }
  decreases end
  claim every bit in 0..8 {
    every byte in 0..width {
      times_set(block, end, bit, byte) == times_set(block, size, bit, byte)
    }
  }

  if size < end { padding_adds_nothing(block, size, end - 1) }
}

inline fn add_four(edit digits: Digits, block: Block, at: Int) -> Vector {
  proved require 0 <= at <= block_size - 4
  claim adds_up(digits, old digits, result, 4, block, at, at + 4)

  first_twos = add_two(edit digits[0], block[at], block[at + 1])
  second_twos = add_two(edit digits[0], block[at + 2], block[at + 3])
  add_two(edit digits[1], first_twos, second_twos)
}

// Adds two bits to each bit of `digit`, and returns the carries.
inline fn add_two(edit digit: Vector, a: Vector, b: Vector) -> Vector {
  claim every bit in 0..8 {
    every i in 0..width {
      one_if(digit[i], bit) + 2 * one_if(result[i], bit)
        == one_if((old digit)[i], bit) + one_if(a[i], bit) + one_if(b[i], bit)
    }
  }

  var carries: Vector = [0; width]
  for i in 0..width {
    carries[i] = (digit[i] & a[i]) | (digit[i] & b[i]) | (a[i] & b[i])
    digit[i] = digit[i] ^ a[i] ^ b[i]
  }

  carries
}

inline fn add_overflows(edit overflows: [Vector; 8], overflowed: Vector) {
  proved require every bit in 0..8 {
    every i in 0..width { overflows[bit][i] < 255 }
  }

  claim every bit in 0..8 {
    every i in 0..width {
      overflows[bit][i] == (old overflows)[bit][i] + one_if(overflowed[i], bit)
    }
  }

  for bit in 0..8 { add_where_set(edit overflows[bit], 1, overflowed, bit) }
}

// The sums never wrap.
inline fn add_where_set(edit sums: Vector, amount: u8, bits: Vector, bit: Bit) {
  proved require every i in 0..width { sums[i] + amount <= 255 }
  claim every i in 0..width {
    sums[i] == (old sums)[i] + if one_if(bits[i], bit) == 1 { amount } else { 0 }
  }

  var added = copy sums
  for i in 0..width {
    added[i] = if bits[i] & (u8(1) << bit) != 0 { added[i] +% amount } else { added[i] }
  }

  sums = added
}

// Returns how often this bit was set in each byte.
pub inline fn BitCounter.counts(self, bit: Bit) -> [u16; width] {
  claim every byte in 0..width { result[byte] == @count(bit, byte) }

  var rest: Vector = [0; width], counts: [u16; width] = [0; width]
  for digit in 0..digit_count {
    invariant every i in 0..width { rest[i] == spelled(@digits, bit, i) % (1 << digit) }

    add_where_set(edit rest, u8(1) << digit, @digits[digit], bit)
    prove every i in 0..width { rest[i] == spelled(@digits, bit, i) % (2 << digit) }
  }

  for i in 0..width { counts[i] = u16(@overflows[bit][i]) * block_size + rest[i] }
  counts
}
