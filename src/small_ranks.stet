// Ranks 32 cards at once, if their scores fit in a byte. It takes the steps that ranks.stet does,
// but a lane holds a key in its high byte and the key's tag in its low one, so a step of the
// network is only a minimum and a maximum.
part proofs/small_ranks

import ./network { Network, SmallRow, is_rising, small_column, small_lanes }
import ./ranks { DishCount, first_place, last_place, move_together, ranks_of }

// This is the most dishes whose doubled ranks fit in a byte.
pub const max_small_dishes = 127

// One of the cards in rows that have each dish of the first 32 cards, then of the next 32, and so
// on.
pub spec fn card_in_lanes(rows: [SmallRow], dish_count: Int, number: Int) -> [Int] {
  start = number / small_lanes * dish_count
  if number < 0 or not (0 <= start <= start + dish_count <= rows.size) { return [] }
  small_column(rows[start..start + dish_count], number % small_lanes)
}

// Replaces the scores of any number of cards, which are laid out that way, with doubled ranks.
pub inline fn rank_batches(edit rows: [SmallRow], dish_count: DishCount) {
  proved require every row in rows {
    every score in row { score <= 255 }
  }

  claim every number in 0..rows.size / dish_count * small_lanes {
    card_in_lanes(rows, dish_count, number) == ranks_of(card_in_lanes(old rows, dish_count, number))
  }

  network = Network(dish_count)
  for batch in 0..rows.size / dish_count {
    invariant every left in batch * dish_count..rows.size { rows[left] == (old rows)[left] }
    invariant every number in 0..batch * small_lanes {
      card_in_lanes(rows, dish_count, number)
        == ranks_of(card_in_lanes(old rows, dish_count, number))
    }

    spec before = rows
    rank_lanes(network, edit rows.chunk(batch, dish_count))

    prove before[batch * dish_count..(batch + 1) * dish_count]
      == (old rows)[batch * dish_count..(batch + 1) * dish_count]
  }
}

// `rows` has a row for each dish, and a card in each lane. Replaces the scores with doubled ranks.
simd fn rank_lanes(network: Network, edit rows: [SmallRow]) {
  require rows.size == network.size, 1 <= rows.size <= max_small_dishes
  proved require every row in rows {
    every score in row { score <= 255 }
  }

  claim every lane in 0..small_lanes {
    small_column(rows, lane) == ranks_of(small_column(old rows, lane))
  }

  tag_with_dishes(edit rows)
  spec tagged = rows
  network.sort_small(edit rows)
  spec sorted = rows
  find_last_places(edit rows)
  spec placed = rows
  add_first_places(edit rows)
  spec ranked = rows
  network.sort_small(edit rows)  // Sorting by dish brings back the menu's order.
  spec in_menu_order = rows
  drop_keys(edit rows)
  prove every lane in 0..small_lanes {
    small_column(rows, lane) == ranks_of(small_column(old rows, lane))
  } by {
    stages_give_ranks(
      small_column(old rows, lane),
      small_column(tagged, lane),
      small_column(sorted, lane),
      small_column(placed, lane),
      small_column(ranked, lane),
      small_column(in_menu_order, lane),
    )
  }
}

inline fn tag_with_dishes(edit rows: [SmallRow]) {
  proved require rows.size <= max_small_dishes and every row in rows {
    every score in row { score <= 255 }
  }

  claim every lane in 0..small_lanes {
    is_packed(small_column(rows, lane), small_column(old rows, lane), range_list(0, rows.size))
  }

  for dish, edit row in rows {
    var tagged = copy row
    for lane in 0..small_lanes { tagged[lane] = (tagged[lane] << 8) | u16(dish) }
    row = tagged
  }
}

// This sweep swaps each score for the last place of its ties, and makes the dish the key.
inline fn find_last_places(edit rows: [SmallRow]) {
  proved require 1 <= rows.size <= max_small_dishes
  claim every lane in 0..small_lanes {
    every at in 0..rows.size {
      rows[at][lane] == with_last_place(small_column(old rows, lane), at)
    }
  }

  size = rows.size
  var places: SmallRow = [u16(size); small_lanes], previous = copy rows[0]
  for at, edit row in rows {
    invariant previous == (old rows)[max(at - 1, 0)]
    invariant every lane in 0..small_lanes {
      places[lane] == last_place(keys(small_column(old rows, lane)), max(at - 1, 0))
    }

    invariant every lane in 0..small_lanes {
      every done in 0..at {
        rows[done][lane] == with_last_place(small_column(old rows, lane), done)
      }
    }

    place_row(edit row, edit places, edit previous, u16(size - at))
  }
}

inline fn place_row(
  edit row: SmallRow,
  edit places: SmallRow,
  edit previous: SmallRow,
  place: u16,
) {
  proved require place < 256 and every kept in places { kept < 256 }
  claim previous == old row
  claim every lane in 0..small_lanes {
    is_tied = (old row)[lane] / 256 == (old previous)[lane] / 256
    places[lane] == (if is_tied { (old places)[lane] } else { place })
      and row[lane] == 256 * ((old row)[lane] % 256) + places[lane]
  }

  var placed = copy row
  for lane in 0..small_lanes {
    is_tied = placed[lane] >> 8 == previous[lane] >> 8
    places[lane] = if is_tied { places[lane] } else { place }
    previous[lane] = placed[lane]
    placed[lane] = ((placed[lane] & 255) << 8) | places[lane]
  }

  row = placed
}

// Ties now share a last place, and their first place follows the last place of the better ones.
inline fn add_first_places(edit rows: [SmallRow]) {
  proved require 1 <= rows.size <= max_small_dishes
  claim every lane in 0..small_lanes {
    every at in 0..rows.size {
      rows[at][lane] == with_first_place(small_column(old rows, lane), at)
    }
  }

  size = rows.size
  var places: SmallRow = [1; small_lanes], previous = copy rows[size - 1]
  for at in reverse 0..size {
    invariant previous == (old rows)[min(at, size - 1)]
    invariant every lane in 0..small_lanes {
      places[lane] == first_place(tags(small_column(old rows, lane)), min(at, size - 1))
    }

    var ranked = rows[at]
    for lane in 0..small_lanes {
      is_tied = ranked[lane] & 255 == previous[lane] & 255
      places[lane] = if is_tied { places[lane] } else { u16(size - at) }
      previous[lane] = ranked[lane]
      ranked[lane] += places[lane]
    }

    rows[at] = ranked
  }
}

inline fn drop_keys(edit rows: [SmallRow]) {
  claim every at in 0..rows.size {
    every lane in 0..small_lanes { rows[at][lane] == (old rows)[at][lane] % 256 }
  }

  for edit row in rows {
    var untagged = copy row
    for lane in 0..small_lanes { untagged[lane] &= 255 }
    row = untagged
  }
}
