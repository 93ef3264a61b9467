fn time_of(written: Str) -> Time { read_time(written) else panic("{written} is a time") }

test "a time has a space or a T in the middle, and missing seconds are 00" {
  written = each("2027-01-04 10:05", "2027-01-04T10:05", "2027-01-04T10:05:00")
  expect time_of(written) == time_of("2027-01-04 10:05:00")
}

test "times go in order, and a blank comes before them all" {
  in_order = [
    "",
    "0000-01-01 00:00",
    "1969-12-31 23:59:59",
    "1970-01-01 00:00",
    "2000-02-29 00:00",
    "2026-12-31 23:59:59",
    "2027-01-04T09:59:59",
    "2027-01-04 10:00",
    "2027-01-04 10:00:01",
    "2027-02-01 00:00",
    "9999-12-31 23:59:59",
  ]

  for at in 1..in_order.size { expect time_of(in_order[at - 1]) < time_of(in_order[at]) }
}

test "a date or a time that doesn't exist is refused" {
  for date in ["2027-02-29", "2100-02-29", "2027-04-31", "2027-13-01", "2027-00-01", "2027-01-00"] {
    expect read_time("{date} 10:05") is none
  }

  for clock in ["24:00", "24:00:00", "10:60", "23:59:60"] {
    expect read_time("2027-01-04 {clock}") is none
  }
}

test "any other way of writing a time is refused" {
  written = each(
    "2027-01-04",
    "10:05",
    "05/01/2027 10:00",
    "2027-1-4 10:05",
    "2027-01-04 9:05",
    "2027-01-04  9:05",
    "2027-01-04 9:05:30Z",
    "2027-01-04 10:05 PM",
    "2027-01-04 10:05+01",
    "2027-01-04 10:05:30.5",
    "2027-01-04T10:05:30Z",
  )

  expect read_time(written) is none
}

test "only a digit can stand for a digit, and only a T for the space" {
  sound = each("2027-01-04 10:05", "2027-01-04 10:05:30")
  for at, was in sound.bytes {
    for byte in u8(0)..=255 {
      if byte == was or (was.is_digit() and byte.is_digit()) { continue }
      var changed = copy sound.bytes
      changed[at] = byte
      expect (read_time(changed) is not none) == (was == ' ' and byte == 'T')
    }
  }
}
