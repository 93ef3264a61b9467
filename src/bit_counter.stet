// Counts how often each bit is set, separately in each byte of a vector. The counts are kept one
// binary digit to a vector, so that adding 512 bits takes about two operations (Harley and Seal).

pub const width = 64
pub const block_size = 64

// Vectors are added this many at a time, so a block's unused ones only cost time up to here.
const group_size = 8

const digit_count = 6

pub type Vector = [u8; width]
pub type Block = [Vector; block_size]
pub type BlockSize = Int where 0 <= it <= block_size
type Digits = [Vector; digit_count]
pub type Bit = Int where 0 <= it < 8

// A bit's count is 64 times its overflows, plus the number that its six digits spell.
pub type BitCounter {
  digits: Digits = [[0; width]; digit_count],
  overflows: [Vector; 8] = [[0; width]; 8],
  blocks: u8 = 0,
  padding: [u8; width - 1] = [0; width - 1],  // This keeps an array of counters on cache lines.
}

pub fn BitCounter.new() -> BitCounter { BitCounter {} }

pub fn BitCounter.is_empty(self) -> Bool { @blocks == 0 }

// A block overflows each count at most once, so the overflows fit for as long as `blocks` does.
pub fn BitCounter.is_full(self) -> Bool { @blocks == 255 }

// Counts the bits of the block's first `size` vectors, and may clear the vectors after them.
pub inline fn BitCounter.add(edit self, edit block: Block, size: BlockSize) {
  require not @is_full()

  // Clearing a fixed number is quicker than a loop whose end can't be predicted.
  if size < block_size {
    for at in 0..group_size - 1 { block[min(size + at, block_size - 1)] = [0; width] }
  }

  var digits = copy @digits, thirty_twos: [Vector; 2] = [[0; width]; 2]
  for half in 0..2 {
    if 32 * half >= size { continue }
    first_sixteens = add_sixteen(edit digits, block, 32 * half, size)
    second_sixteens = add_sixteen(edit digits, block, 32 * half + 16, size)
    thirty_twos[half] = add_two(edit digits[4], first_sixteens, second_sixteens)
  }

  overflowed = add_two(edit digits[5], thirty_twos[0], thirty_twos[1])
  for bit in 0..8 { add_where_set(edit @overflows[bit], 1, overflowed, bit) }
  @digits = digits
  @blocks += 1
}

// Each of these adds the vectors from `at` on to the lowest digits, and returns the carries.
inline fn add_sixteen(edit digits: Digits, block: Block, at: Int, size: BlockSize) -> Vector {
  first_eights = if at < size { add_eight(edit digits, block, at) } else { [0; width] }
  second_eights = if at + 8 < size { add_eight(edit digits, block, at + 8) } else { [0; width] }
  add_two(edit digits[3], first_eights, second_eights)
}

inline fn add_eight(edit digits: Digits, block: Block, at: Int) -> Vector {
  first_fours = add_four(edit digits, block, at)
  second_fours = add_four(edit digits, block, at + 4)
  add_two(edit digits[2], first_fours, second_fours)
}

inline fn add_four(edit digits: Digits, block: Block, at: Int) -> Vector {
  first_twos = add_two(edit digits[0], block[at], block[at + 1])
  second_twos = add_two(edit digits[0], block[at + 2], block[at + 3])
  add_two(edit digits[1], first_twos, second_twos)
}

// Adds two bits to each bit of `digit`, and returns the carries.
inline fn add_two(edit digit: Vector, a: Vector, b: Vector) -> Vector {
  var carries: Vector = [0; width]
  for i in 0..width {
    carries[i] = (digit[i] & a[i]) | (digit[i] & b[i]) | (a[i] & b[i])
    digit[i] = digit[i] ^ a[i] ^ b[i]
  }

  carries
}

inline fn add_where_set(edit sums: Vector, amount: u8, bits: Vector, bit: Bit) {
  var added = copy sums
  for i in 0..width {
    added[i] = if bits[i] & (u8(1) << bit) != 0 { added[i] +% amount } else { added[i] }
  }

  sums = added
}

// Returns how often this bit was set in each byte.
pub inline fn BitCounter.counts(self, bit: Bit) -> [u16; width] {
  var rest: Vector = [0; width], counts: [u16; width] = [0; width]
  for digit in 0..digit_count {
    add_where_set(edit rest, u8(1) << digit, @digits[digit], bit)
  }

  for i in 0..width { counts[i] = u16(@overflows[bit][i]) * block_size + rest[i] }
  counts
}
