// Random numbers, a vector at a time. These are 16 xoshiro128++ generators side by side
// (prng.di.unimi.it), and each one's result is split between two lanes.
import masks
import random

pub const lanes = 32
const generators = lanes / 2

pub type Row = [u16; lanes]
type Words = [u32; generators]

// xoshiro's third word only serves to make the next b. Keeping that b instead saves an operation.
pub type Dice { a: Words, b: Words, next_b: Words, d: Words }

// Returns one of a seed's many independent sets of dice.
pub fn Dice.new(seed: Int, stream: Int) -> Dice {
  var source = random.stream(seed, stream)
  a = seed_words(edit source)
  b = seed_words(edit source)
  c = seed_words(edit source)
  Dice.of_words(a, b, c, seed_words(edit source))
}

fn Dice.of_words(a: Words, b: Words, c: Words, d: Words) -> Dice {
  var next_b: Words = [0; generators]
  for i in 0..generators { next_b[i] = a[i] ^ b[i] ^ c[i] }
  Dice { a, b, next_b, d }
}

// No word is 0, because a generator whose words were all 0 would be stuck there.
fn seed_words(edit source: random.Rng) -> Words {
  var words: Words = [0; generators]
  for edit word in words { word = u32(source.between(1, u32.max_value())) }
  words
}

// Returns 16 random bits in each lane.
pub inline fn Dice.roll(edit self) -> Row {
  var words: Words = [0; generators]
  for i in 0..generators {
    (a, b, d) = (@a[i], @b[i], @d[i])
    words[i] = (a +% d).rotate_left(7) +% a
    mixed = b ^ d
    @a[i] = a ^ mixed
    @b[i] = @next_b[i]
    @next_b[i] = @a[i] ^ b ^ (b <<% 9)
    @d[i] = mixed.rotate_left(11)
  }

  var row: Row = [0; lanes]
  for i in 0..generators {
    row[2 * i] = u16.wrap(words[i])
    row[2 * i + 1] = u16.wrap(words[i] >> 16)
  }

  row
}

// A choice among equally likely outcomes. The 65,536 rolls seldom divide evenly among them, and the
// spare ones have to be rolled again (Lemire, "Fast Random Integer Generation in an Interval").
pub type Choice { outcomes: u16, spare_rolls: u16 }

pub fn Choice.new(outcomes: u16) -> Choice {
  require outcomes >= 1

  Choice { outcomes, spare_rolls: u16(65_536 % Int(outcomes)) }
}

pub inline fn Choice.is_fair(self, roll: u16) -> Bool { roll *% @outcomes >= @spare_rolls }

// Returns a roll in each lane that's fair for this choice. `pick` turns those into outcomes.
pub inline fn Dice.fair_rolls(edit self, choice: Choice) -> Row {
  @rolls_where(roll => choice.is_fair(roll))
}

// The same, for the 5,040 orders of seven ranks.
pub inline fn Dice.fair_rolls_for_seven(edit self) -> Row { @rolls_where(is_fair_for_seven) }

// 5,040 is 16 times an odd number and has 16 spare rolls, so those are the multiples of 4,096.
inline fn is_fair_for_seven(roll: u16) -> Bool { roll & 4095 != 0 }

// Rolls, and rolls again in the lanes that aren't fair until they all are.
inline fn Dice.rolls_where(edit self, is_fair: fn(u16) -> Bool) -> Row {
  var rolls = @roll()
  var unfair = masks.bitmask_x32(lane => not is_fair(rolls[lane]))
  while unfair != 0 {
    fresh = @roll()
    for lane in 0..lanes {
      rolls[lane] = if unfair & (u32(1) << lane) == 0 { rolls[lane] } else { fresh[lane] }
    }

    unfair = masks.bitmask_x32(lane => not is_fair(rolls[lane]))
  }

  rolls
}

// Picks a number below `bound` in each lane, and leaves the rest of the roll for later picks. The
// picks are fair and independent if their bounds multiply to the choice's outcomes.
pub inline fn pick(edit rolls: Row, bound: u16) -> Row {
  claim if bound > 0 {
    every picked in result { picked < bound }
  }

  var picks: Row = [0; lanes]
  for lane in 0..lanes {
    picks[lane] = u16((u32(rolls[lane]) * u32(bound)) >> 16)
    rolls[lane] = rolls[lane] *% bound
  }

  picks
}
