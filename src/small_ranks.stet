// Ranks 32 cards at once, if their scores fit in a byte. It takes the steps that ranks.stet does,
// but a lane holds a key in its high byte and the key's tag in its low one, so a step of the
// network is only a minimum and a maximum.
import ./network { Network, SmallRow, small_lanes }

// This is the most dishes whose doubled ranks fit in a byte.
pub const max_dishes = 127

// `rows` has a row for each dish, and a card in each lane. Replaces the scores with doubled ranks.
pub simd fn rank_lanes(network: Network, edit rows: [SmallRow]) {
  require rows.size == network.size, 1 <= rows.size <= max_dishes

  size = rows.size
  for dish, edit row in rows {
    var tagged = copy row
    for lane in 0..small_lanes { tagged[lane] = (tagged[lane] << 8) | u16(dish) }
    row = tagged
  }

  network.sort_small(edit rows)

  // This sweep swaps each score for the last place of its ties, and makes the dish the key.
  var places: SmallRow = [u16(size); small_lanes], previous = copy rows[0]
  for at, edit row in rows {
    var placed = copy row
    for lane in 0..small_lanes {
      is_tied = placed[lane] >> 8 == previous[lane] >> 8
      places[lane] = if is_tied { places[lane] } else { u16(size - at) }
      previous[lane] = placed[lane]
      placed[lane] = ((placed[lane] & 255) << 8) | places[lane]
    }

    row = placed
  }

  // Ties now share a last place, and their first place follows the last place of the better ones.
  places = [1; small_lanes]
  previous = copy rows[size - 1]
  for at in reverse 0..size {
    var ranked = rows[at]
    for lane in 0..small_lanes {
      is_tied = ranked[lane] & 255 == previous[lane] & 255
      places[lane] = if is_tied { places[lane] } else { u16(size - at) }
      previous[lane] = ranked[lane]
      ranked[lane] += places[lane]
    }

    rows[at] = ranked
  }

  network.sort_small(edit rows)  // Sorting by dish brings back the menu's order.
  for edit row in rows {
    var ranks = copy row
    for lane in 0..small_lanes { ranks[lane] &= 255 }
    row = ranks
  }
}
