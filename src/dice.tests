test "a generator gives xoshiro128++'s published results" {
  var dice = Dice.of_words([1; 16], [2; 16], [3; 16], [4; 16])
  for expected in [641, 1_573_767, 3_222_811_527, 3_517_856_514, 836_907_274, 4_247_214_768] {
    row = dice.roll()
    for i in 0..generators {
      expect Int(row[2 * i]) + 65_536 * Int(row[2 * i + 1]) == expected
    }
  }
}

// The plain version is xoshiro128++ as it's published.
fn plain_next(edit state: [u32; 4]) -> u32 {
  output = (state[0] +% state[3]).rotate_left(7) +% state[0]
  shifted = state[1] <<% 9
  state[2] ^= state[0]
  state[3] ^= state[1]
  state[1] ^= state[2]
  state[0] ^= state[3]
  state[2] ^= shifted
  state[3] = state[3].rotate_left(11)
  output
}

test "from any state, the rolls are the plain version's" (a: Words, b: Words, c: Words, d: Words) {
  var dice = Dice.of_words(a, b, c, d)
  var states = List.filled_by(generators, i => [a[i], b[i], c[i], d[i]])
  for _ in 0..8 {
    row = dice.roll()
    for i, edit state in states {
      expect Int(row[2 * i]) + 65_536 * Int(row[2 * i + 1]) == plain_next(edit state)
    }
  }
}

test "seeds, streams and lanes all differ, and a seed repeats" {
  var sequences = Set<List<u16>>()
  for (seed, stream) in [(1, 0), (1, 1), (2, 0), (-1, 0), (1, 0)] {
    var dice = Dice(seed, stream), rows = List<Row>()
    for _ in 0..4 { rows.push(dice.roll()) }
    for lane in 0..lanes { sequences.add(rows.map(row => row[lane])) }
  }

  expect sequences.size == 4 * lanes
}

test "over all fair rolls, every pair of picks comes up equally often" {
  (first, second) = each((1, 1), (2, 3), (7, 720), (99, 331))
  choice = Choice(u16(first * second))
  var counts = List.filled(first * second, 0)
  for start in 0..65_536 by lanes {
    var rolls: Row = [0; lanes]
    for lane in 0..lanes { rolls[lane] = u16(start + lane) }
    first_picks = pick(edit rolls, u16(first))
    second_picks = pick(edit rolls, u16(second))
    for lane in 0..lanes {
      outcome = Int(first_picks[lane]) * second + second_picks[lane]
      if choice.is_fair(u16(start + lane)) { counts[outcome] += 1 }
    }
  }

  expect counts.all(count => count == 65_536 / counts.size)
}

test "no unfair roll is returned" (seed: Int) {
  choice = Choice(each(6, 5040, 21_846, 32_769))  // The last has the most spare rolls of any.
  var dice = Dice(seed, 0)
  expect dice.fair_rolls(choice).all(roll => choice.is_fair(roll))
}

test "the quick test for seven ranks turns down the same rolls" {
  choice = Choice(5040)
  for roll in u16(0)..=65_535 { expect choice.is_fair(roll) == is_fair_for_seven(roll) }
}

test "the lanes with unfair rolls take the next rolls, until they're fair" (seed: Int) {
  choice = Choice(32_769)
  var dice = Dice(seed, 0), plain = Dice(seed, 0)
  var expected = plain.roll()
  while expected.any(roll => not choice.is_fair(roll)) {
    for lane, roll in plain.roll() {
      if not choice.is_fair(expected[lane]) { expected[lane] = roll }
    }
  }

  expect dice.fair_rolls(choice) == expected and dice == plain
}
