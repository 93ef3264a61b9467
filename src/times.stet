// Reads the times at which cards were sent.
import time { Date, TimeOfDay }

// Milliseconds since 1970, as if on a clock that's never put back.
pub type Time = Int

// This is before the year 0, so it's earlier than any time that can be written.
const blank = time.min_millis - 1

// Returns none unless the text is empty, or is a time that exists, written as 2027-01-04 10:05 or
// 2027-01-04 10:05:30, with a space or a T in the middle.
pub fn read_time(written: [u8]) -> Time? {
  if written.is_empty() { return blank }

  // TimeOfDay would also take a fraction of a second.
  if written.size is not 16 | 19 or written[10] is not ' ' | 'T' { return none }
  date = try Date.parse(written[..10])
  date.at(try TimeOfDay.parse(written[11..])).ms()
}
