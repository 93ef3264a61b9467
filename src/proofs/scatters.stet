// Why adding up two rows' lanes gives the scatter of the cards in them.
part of scatters

spec fn scatter_in_lanes(a: SmallRow, b: SmallRow, count: Int) -> Int {
  decreases count

  if not (0 < count <= small_lanes) { return 0 }
  scatter_in_lanes(a, b, count - 1) + squared_difference(a[count - 1], b[count - 1])
}

proof fn lanes_are_cards(batch: [SmallRow], a: Int, b: Int, count: Int) {
  require 0 <= a < b < batch.size, 0 <= count <= small_lanes
  decreases count
  claim scatter_in_lanes(batch[a], batch[b], count) == scatter_for(a, b, first_cards(batch, count))

  if count > 0 {
    lanes_are_cards(batch, a, b, count - 1)
    prove first_cards(batch, count)
      == first_cards(batch, count - 1) + [small_column(batch, count - 1)]
  }
}
