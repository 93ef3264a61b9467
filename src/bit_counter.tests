import random

test "it counts each bit of each byte, in blocks of any size" (sizes: [BlockSize; 3], seed: Int) {
  var luck = random.new(seed), counter = BitCounter(), added = List<Vector>()
  var block: Block = [[255; width]; block_size]
  for size in sizes {
    for at in 0..size {
      block[at].copy_from(luck.bytes(width))
      added.push(block[at])
    }

    counter.add(edit block, size)
  }

  for bit in 0..8 {
    for i, count in counter.counts(bit) {
      expect count == added.count(vector => (vector[i] >> bit) & 1 == 1)
    }
  }
}

test "the largest counts fit" {
  var counter = BitCounter(), block: Block = [[255; width]; block_size]
  counter.add(edit block, block_size - 1)
  block[block_size - 1] = [255; width]
  while not counter.is_full() { counter.add(edit block, block_size) }
  for bit in 0..8 { expect counter.counts(bit) == [255 * block_size - 1; width] }
}
