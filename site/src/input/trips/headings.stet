// Reads a heading of the start times, which gives its days to the rows below it.
import ../../rules/timetable { Day }
import ../day_words { check_joined, days_meant }
import ./rows { Row }
import ./shifts

pub fn read_heading(row: Row, below: read Row?) -> List<Day> {
  Row { line, named, rest, .. } = row
  if rest.first() is some(word) {
    if shifts.is_signed(word) {
      fail word.mistake(
        "A shift can't be on a heading or a line with no times. Write it at the end of each line of trips that it should move."
      )
    }

    fail word.mistake("“{word.text}” isn't a day type or a route.")
  }

  // Different day types side by side may each head a column of their own.
  are_different = named.any(day_type => day_type.days != named[0].days)
  for at in 1..named.size {
    if are_different and line.has_column_gap(named[at - 1].piece, named[at].piece) {
      fail named[at].piece.mistake(
        "Day types can't head columns. Give each day type its own heading, or join them with a comma if they share their trips."
      )
    }
  }

  days = days_meant(named, [])
  check_joined(line, named, rest)
  if below is some(next) and next.is_heading and not next.named.is_empty() {
    fail line.spanning(named[0].piece, named[named.size - 1].piece).mistake(
      "This heading has no trips, since another follows it. If they share their trips, join them on one line with a comma. Otherwise give this one its trips, or remove it."
    )
  }

  days
}
