// A series gives every trip that it names.
import ../../testing/pastes { starts_of, starts_on }

test "a series runs through midnight, and stops at its end" {
  expect starts_on(:sunday, "Daily A 6:00-6:45 po 20 23:30–0:30 every 30") == [
    "A 6:00",
    "A 6:20",
    "A 6:40",
    "A 23:30",
    "A 0:00 (after midnight)",
    "A 0:30 (after midnight)",
  ]
}

test "a mistake in a series is explained, and its word is pointed at" {
  (text, mistake) = each(
    ("Daily A 6:00-7:00", "7:00|Say how often in minutes, as in “6:00-7:00 every 10”."),
    ("Daily A 6:00-7:00 every 0", "7:00|Say how often in minutes, as in “6:00-7:00 every 10”."),
    (
      "Daily A 2:00-4:00 every 5",
      "4:00|This series ends before it starts, in a day that begins at 3:00.",
    ),
    (
      "Daily A 0:00-24:00 every 30",
      "24:00|This series runs through 3:00, when a new day begins. Split it there.",
    ),
  )

  expect starts_on(:saturday, text) == [mistake]
}

test "a series for the whole calendar day isn't cut down to its night runs" {
  expect starts_of(each("0:00-24:00 every 30", "0:10-24:50 every 20"), 3) is none
  expect starts_of("0:00-24:00 every 720", 0) == some([0, 720, 1440])
}

test "a series around the clock isn't cut down to one trip" {
  expect starts_of(each("0:00-0:00 every 30", "3:00-3:00 every 30"), 3) is none
}

// The next test draws the ends, the interval and the service day, and compares the trips with a
// count on the clock.
type WrittenHour = Int where 0 <= it < 30
type Interval = Int where 1 <= it <= 90

test "a series has each of its trips, unless it doesn't fit in one service day" (
  first: WrittenHour,
  last: WrittenHour,
  interval: Interval,
  day_start: DayStart,
) {
  // The hours that pass from the first time to the last, which may be written as the clock shows
  // it.
  length = if last < first and last < day_start { last + 24 - first } else { last - first }
  crosses_the_handover = first < day_start <= first + length
  begins = if first < day_start { first + 24 } else { first }

  // Nobody writes a series for one trip, so equal ends mean a whole turn of the clock. That can't
  // fit.
  trips = starts_of("{first}:00-{last}:00 every {interval}", day_start)
  if length <= 0 or crosses_the_handover {
    expect trips is none
  } else {
    minutes = List.filled_by(length * 60 + 1, minute => minute).filter(it => it % interval == 0)
    expect trips == minutes.map(minute => begins * 60 + minute)
  }
}
